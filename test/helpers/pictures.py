"""Reads the saved pages as a pupil would. A circuit is read from where its lines and circles are."""
import itertools
import re
import xml.etree.ElementTree as xml


def find(parent, name):
    return [shape for shape in parent.iter() if name in shape.get("class", "").split()]


def point(shape, x, y):
    return int(shape.get(x)), int(shape.get(y))


def ends(line):
    return point(line, "x1", "y1"), point(line, "x2", "y2")


def distance(a, b):
    return abs(a[0] - b[0]) + abs(a[1] - b[1])


def is_on(spot, a, b):
    return distance(a, spot) + distance(spot, b) == distance(a, b)


def texts(group):
    return [shape.text for shape in group if shape.tag.endswith("text")]


def read_diagram(card):
    """Returns the parts as {name: (end, end)}, with G running from - to +, and the closed switches."""
    [diagram] = find(card, "diagram")
    labels = {label.text: point(label, "x", "y") for label in find(diagram, "label")}
    wires = [ends(line) for line in find(diagram, "wire")]
    tips = [tip for wire in wires for tip in wire]
    for a, b in wires:
        assert a[0] == b[0] or a[1] == b[1], "a wire slants"
        assert all(tip in (a, b) for tip in tips if is_on(tip, a, b)), "a wire ends inside another"
    for (a, b), (c, d) in itertools.permutations(wires, 2):
        crossing = (a[0], c[1])
        if a[0] == b[0] and c[1] == d[1] and is_on(crossing, a, b) and is_on(crossing, c, d):
            assert crossing in (a, b) and crossing in (c, d), "two wires cross"
    dots = {point(dot, "cx", "cy") for dot in find(diagram, "junction")}
    assert dots == {tip for tip in tips if tips.count(tip) >= 3}

    parts, closed = dict(enumerate(wires)), set()

    def add(a, b):
        middle = ((a[0] + b[0]) / 2, (a[1] + b[1]) / 2)
        name = min(labels, key=lambda name: distance(labels[name], middle))
        assert name not in parts, f"two symbols are nearest to {name}"
        parts[name] = (a, b)
        return name

    for circle in find(diagram, "bulb") + find(diagram, "generator"):
        center = point(circle, "cx", "cy")
        a, b = [tip for tip in tips if distance(tip, center) == int(circle.get("r"))]
        add(*sorted((a, b), key=lambda tip: distance(tip, labels["−"])))
    contacts = [point(contact, "cx", "cy") for contact in find(diagram, "contact")]
    for lever, a, b in zip(find(diagram, "lever"), contacts[::2], contacts[1::2]):
        name = add(a, b)
        if ends(lever) == (a, b):
            closed.add(name)
        else:
            assert ends(lever)[0] == a and distance(ends(lever)[1], b) >= 10, "it looks closed"
    minus, plus = parts["G"]
    assert distance(labels["+"], plus) < distance(labels["+"], minus)
    return parts, closed


def goal_of(card):
    """Returns the bulbs that a sheet's card says must glow."""
    return {label for label, _, wish in map(texts, find(card, "wish")) if wish == "must glow"}


def dark_bulbs(card):
    """Returns each bulb that a card's ranking calls dark, with the reason that it gives."""
    return [(bulb, reason) for rank, bulb, _, reason in map(texts, find(card, "place")) if rank == "dark"]


def pupil_pages(marks):
    """Returns each pupil's page in the text of marks.html."""
    return [xml.fromstring(page) for page in re.findall(r"<section>.*?</section>", marks, re.S)]
