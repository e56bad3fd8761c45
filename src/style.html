<style>
@page { size: A4; margin: 0 }
text { font-family: Helvetica, Arial, "Liberation Sans", sans-serif; font-size: 13px; fill: #22283a }
line { stroke: #22283a; stroke-width: 2; stroke-linecap: round }
circle { stroke: #22283a; stroke-width: 2; fill: #fff }
.paper { fill: #fff }
.middle { text-anchor: middle }
.label { font-size: 14px; font-weight: bold }
.filament { stroke-width: 1.5 }
.junction { fill: #22283a; stroke: none }
.lever { stroke-width: 3 }
.glowing { fill: #ffd84a }
.halo { fill: #ffd84a; fill-opacity: 0.4; stroke: none }
.live { stroke: #d9530b; stroke-width: 3.5 }
.idle { stroke: #9aa0ae; stroke-width: 1.5 }
.arrow { fill: #8f2f00 }
.end { text-anchor: end }
.title { font-size: 28px; font-weight: bold }
.heading { font-size: 16px; font-weight: bold }
.strong { font-weight: bold }
.small { font-size: 12px }
.quiet { fill: #596075 }
.story { font-style: italic; fill: #596075 }
.card { fill: none; stroke: #c5c9d4 }
.rules { fill: #fff7dc }
.tick { fill: #fff; stroke: #22283a; stroke-width: 1.3 }
.blank { stroke: #9aa0ae; stroke-width: 1 }
.beam { fill: #ffd84a; fill-opacity: 0.55 }
.screen { fill: #22283a }
.answer { fill: #a83c00 }
.bar { fill: #ffc61a; stroke: #22283a; stroke-width: 0.6 }
</style>
