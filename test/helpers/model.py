"""The scripts' own solver, which works by loop currents, where the program uses node voltages.

`parts` is a circuit as pictures.read_diagram returns it, and `closed` is a set of its switches.
"""
import itertools
from fractions import Fraction


def is_bulb(name):
    return name in list("ABCDEF")


def is_switch(name):
    return str(name).startswith("S")


def solve(parts, closed, ohms=None):
    """Returns each part's current, or None if no currents will do, which is a short circuit."""
    present = {name: pair for name, pair in parts.items() if name in closed or not is_switch(name)}
    route, tree = {}, set()  # How a spanning tree reaches each point, as {part: direction}.
    for start, _ in present.values():
        waiting = [] if start in route else [start]
        route.setdefault(start, {})
        for here in waiting:
            for name, (a, b) in present.items():
                for source, target, way in (a, b, 1), (b, a, -1):
                    if source == here and target not in route:
                        route[target] = {**route[here], name: way}
                        tree.add(name)
                        waiting.append(target)
    loops = [
        {part: route[a].get(part, 0) - route[b].get(part, 0) + (part == name) for part in parts}
        for name, (a, b) in present.items() if name not in tree
    ]

    # Round each loop, the resistances drop what the generator gives.
    ohms = ohms or {name: 1 for name in parts if is_bulb(name)}
    rows = [
        [Fraction(sum(ohms[name] * loop[name] * other[name] for name in ohms)) for other in loops]
        + [loop["G"]]
        for loop in loops
    ]
    for at in range(len(rows)):
        pivot = rows[at]
        if pivot[at] != 0:
            rows = [[x - y * row[at] / pivot[at] for x, y in zip(row, pivot)] for row in rows]
            rows[at] = [x / pivot[at] for x in pivot]
    if any(row[at] == 0 and row[-1] != 0 for at, row in enumerate(rows)):
        return None
    return {name: sum(row[-1] * loop[name] for row, loop in zip(rows, loops)) for name in parts}


def lit(currents):
    return {name for name, current in currents.items() if is_bulb(name) and current != 0}


def loops(parts, closed):
    """Returns the parts on each way that a pupil could trace from + to -, with or without current."""
    minus, plus = parts["G"]
    usable = [name for name in parts if name != "G" and (name in closed or not is_switch(name))]

    def onward(here, visited):
        if here == minus:
            return [set()]
        return [
            rest | {name}
            for name in usable
            for source, target in (parts[name], parts[name][::-1])
            if source == here and target not in visited
            for rest in onward(target, visited | {target})
        ]

    return onward(plus, {plus})


def why_dark(parts, closed, bulb):
    """Tells the reasons apart by what would light the bulb, where the program searches for loops."""
    uneven = {name: 1000 + at**3 for at, name in enumerate(parts) if name != "G"}

    # A balance needs the bulbs to be equal, and a bypass needs the wires to be ideal.
    if solve(parts, closed, {name: uneven[name] for name in parts if is_bulb(name)})[bulb] != 0:
        return "balanced"
    return "bypassed" if solve(parts, closed, uneven)[bulb] != 0 else "cut off"


def ideas(parts, closed):
    """Returns which of the two ideas there are to notice in a setting."""
    currents, found = solve(parts, closed), set()
    for switch in closed:
        woken = lit(solve(parts, closed - {switch})) - lit(currents)
        if any(why_dark(parts, closed, bulb) == "bypassed" for bulb in woken):
            found.add("Bypass")
    for trunk in lit(currents):
        unscrewed = {name: pair for name, pair in parts.items() if name != trunk}
        shares = [abs(currents[bulb]) for bulb in lit(currents) - lit(solve(unscrewed, closed))]
        for count in range(2, len(shares)):
            if abs(currents[trunk]) in map(sum, itertools.combinations(shares, count)):
                found.add("Shared path")
    return found
