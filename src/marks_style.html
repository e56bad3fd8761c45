<style>
body { margin: 0; font: 12px/15px Helvetica, Arial, "Liberation Sans", sans-serif; color: #22283a }
section { display: flex; flex-direction: column; gap: 4px; box-sizing: border-box; width: 210mm; height: 296mm; padding: 20px 29px 23px; overflow: hidden }
section + section { break-before: page }
h1 { flex: none; max-height: 50%; margin: 0 -6px; padding: 0 6px; font-size: 20px; line-height: 1.9; overflow: hidden; overflow-wrap: anywhere }
h1 span { white-space: pre-wrap }
p { margin: 0 }
svg { min-height: 0 }
.summary { display: flex; justify-content: space-between; font-size: 14px }
.legend { padding: 6px 12px; border-radius: 8px; background: #fff7dc; print-color-adjust: exact }
.ring { stroke: #1662c4; stroke-width: 3.5; stroke-dasharray: 6 4; stroke-linecap: butt }
.short { stroke: #c4001d; stroke-width: 6 }
</style>
