"""The checks of a puzzle's card that several scripts share. Each compares a picture with model.py."""
import itertools
import math
from fractions import Fraction

from .model import ideas, is_bulb, is_switch, lit, loops, solve, why_dark
from .pictures import distance, find, goal_of, is_on, point, read_diagram, texts

BULBS_AND_SWITCHES = {"Easy": (4, 3), "Medium": (5, 4), "Hard": (6, 5)}


def check_choice(parts, answer, survey):
    """Checks the rules for choosing circuits and goals. `survey` has each setting's currents."""
    bulbs, switches = set(filter(is_bulb, parts)), set(filter(is_switch, parts))
    lights = {closed: lit(currents or {}) for closed, currents in survey.items()}
    histories = {tuple(bulb in glowing for glowing in lights.values()) for bulb in bulbs}
    assert len(histories) == len(bulbs) and all(map(any, histories)), "a bulb is dull"
    for switch in switches:
        assert {switch in closed for closed in lights if lights[closed]} == {True, False}

    def is_fair(closed):
        is_unique = list(lights.values()).count(lights[closed]) == 1
        return is_unique and 2 <= len(lights[closed]) < len(bulbs) and set() < closed < switches

    def levels(closed):
        return len({abs(survey[closed][bulb]) for bulb in lights[closed]})

    taught = ideas(parts, answer)
    assert is_fair(answer) and taught
    for rival in filter(is_fair, survey):
        assert levels(rival) <= levels(answer) or not taught <= ideas(parts, rival), "a better goal"


def check_puzzle(card, table):
    """Checks a sheet's card against its table of currents, and returns its parts and its one answer."""
    parts, drawn_closed = read_diagram(card)
    assert not drawn_closed and not find(card, "live") and not find(card, "arrow")
    wishes = {label: wish for label, _, wish in map(texts, find(card, "wish"))}
    assert sorted(wishes) == sorted(filter(is_bulb, parts))
    goal = goal_of(card)
    for row in find(card, "wish"):
        [icon] = find(row, "bulb")
        assert texts(row)[2] == ("must glow" if find(icon, "glowing") else "must be dark")
    switches = sorted(filter(is_switch, parts))
    assert [choice.text for choice in find(card, "choice")] == switches
    assert (len(wishes), len(switches)) == BULBS_AND_SWITCHES[texts(card)[1]]

    expected, answers, survey = [switches + sorted(wishes)], [], {}
    for backward in itertools.product(["open", "closed"], repeat=len(switches)):
        row = list(reversed(backward))
        closed = frozenset(name for name, position in zip(switches, row) if position == "closed")
        currents = survey[closed] = solve(parts, closed)
        if currents is None:
            row += ["short", "circuit"]
        else:
            row += [str(abs(currents[bulb])) for bulb in sorted(wishes)]
            if lit(currents) == goal:
                answers.append(closed)
                row += ["<-", "answer"]
        expected.append(row)
    assert [line.split() for line in table.strip().splitlines()] == expected
    [answer] = answers
    check_choice(parts, answer, survey)
    return parts, answer


def check_flow(card, parts, currents):
    """Checks that just the wires with current are marked, and that their arrows follow it."""
    for at, line in enumerate(find(card, "wire")):
        assert bool(find(line, "live")) == (currents[at] != 0)

    # Each live part has one arrow, and a symbol has a lead on both sides.
    live_symbols = sum(currents[name] != 0 for name in parts if isinstance(name, str))
    assert len(find(card, "arrow")) == len(find(card, "live")) - live_symbols
    assert bool(find(card, "arrow")) == bool(lit(currents))
    for arrow in find(card, "arrow"):
        tip, left, right = [tuple(map(int, pair.split(","))) for pair in arrow.get("points").split()]
        tail = ((left[0] + right[0]) / 2, (left[1] + right[1]) / 2)
        [wire] = [name for name in parts if is_on(tip, *parts[name]) and is_on(tail, *parts[name])]
        start = parts[wire][0]
        assert (distance(start, tip) - distance(start, tail)) * currents[wire] > 0
    halos = {point(halo, "cx", "cy"): int(halo.get("r")) for halo in find(card, "halo")}
    sizes = []
    for circle in find(find(card, "diagram")[0], "bulb"):
        center = point(circle, "cx", "cy")
        [bulb] = [name for name in parts if is_on(center, *parts[name])]
        assert bool(find(circle, "glowing")) == (center in halos) == (currents[bulb] != 0)
        if center in halos:
            assert halos[center] > int(circle.get("r"))
            sizes.append((abs(currents[bulb]), halos[center]))

    # Halos are rounded to whole pixels, so close currents may have the same size.
    for (dim, small), (bright, large) in itertools.combinations(sorted(sizes), 2):
        assert small < large if bright - dim >= Fraction(1, 8) else small <= large


def check_ranking(card, parts, closed, currents):
    """Checks each bulb's rank, current and brightness, or the reason that it's dark."""
    power = {name: current**2 for name, current in currents.items() if is_bulb(name)}
    places = find(card, "place")
    assert [texts(row)[1] for row in places] == sorted(power, key=lambda bulb: (-power[bulb], bulb))
    heights = [int(row[0].get("y")) for row in places]
    assert heights == sorted(set(heights))
    headings = {shape.get("x"): shape.text for shape in find(card, "quiet")}
    for row in places:
        assert [headings[cell.get("x")] for cell in row[:4]] == ["Rank", "Bulb", "Current", "Brightness"]
        rank, bulb, current, brightness = texts(row)
        bars = [int(bar.get("width")) for bar in find(row, "bar")]
        assert current == str(abs(currents[bulb]))
        if power[bulb] == 0:
            assert (rank, brightness, bars) == ("dark", why_dark(parts, closed, bulb), [])
            assert (brightness != "cut off") == any(bulb in loop for loop in loops(parts, closed))
        else:
            assert int(rank) == 1 + sum(other > power[bulb] for other in power.values())
            assert brightness == str(power[bulb])
            assert bars == [math.ceil(90 * power[bulb])]
