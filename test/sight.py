"""Works out how much of something in a Picture can be seen past all that's painted over it."""
import itertools
import math
import re
from functools import cached_property

from viewer import SVG, distance_to_line, limb_line, numbers, points

UNPAINTED = {SVG + tag for tag in ("defs", "title", "desc", "animate", "animateTransform")}
WAYS_TO_HIDE = {"display", "visibility", "style", "clip-path", "mask", "filter"}
THREAD = 3.5  # A line that's no wider than this hides nothing.


class Patch:
    """A filled shape or a wide line, at one moment."""

    def __init__(self, corners, reach, is_filled):
        self.corners, self.reach, self.is_filled = corners, reach, is_filled
        xs, ys = [each.real for each in corners], [each.imag for each in corners]
        self.box = (min(xs) - reach, min(ys) - reach, max(xs) + reach, max(ys) + reach)

    def meets(self, box):
        left, top, right, bottom = self.box
        return left <= box[2] and box[0] <= right and top <= box[3] and box[1] <= bottom

    def covers(self, point):
        x, y = point.real, point.imag
        if not self.meets((x, y, x, y)):
            return False
        if not self.is_filled:
            return distance_to_line(point, self.corners) <= self.reach
        is_inside = False
        for a, b in zip(self.corners, self.corners[1:] + self.corners[:1]):
            if (a.imag <= y) != (b.imag <= y):
                is_inside ^= x < a.real + (b.real - a.real) * (y - a.imag) / (b.imag - a.imag)
        return is_inside


class Mark:
    """A shape as it's painted. `lineage` leads to it from the root, through any <use>."""

    def __init__(self, picture, lineage):
        self.picture, self.lineage, self.element = picture, lineage, lineage[-1]
        style = {name: value for each in lineage for name, value in each.attrib.items()}
        assert not WAYS_TO_HIDE & style.keys(), style
        self.is_filled = style["fill"] != "none" and float(style.get("fill-opacity", 1)) > 0.5
        self.width = float(style["stroke-width"]) if "stroke" in style else 0
        self.fades = [each for each in lineage if "opacity" in each.attrib]
        self.moves = tuple(each for each in lineage if "transform" in each.attrib)

    @cached_property
    def outline(self):
        if self.element.tag == SVG + "circle":
            x, y, radius = (float(self.element.get(name)) for name in ("cx", "cy", "r"))
            return [complex(x, y) + radius * 1j ** (n / 3) for n in range(12)]
        path = self.element.get("d", "")
        assert re.fullmatch(r"M[-\d. ]+Z?", path), f"can't tell what this hides: {self.element.attrib}"
        return points(numbers(path))

    def patch(self, phase):
        """What it covers on the cloth, or None if it can be seen through."""
        if math.prod(self.picture.opacity(each, phase) for each in self.fades) <= 0.5:
            return None
        is_limb = self.element in self.picture.tracks
        local = limb_line(self.picture.value(self.element, phase)) if is_limb else self.outline
        factor, offset = self.picture.transform(self.moves, phase)
        reach = 0 if self.is_filled else abs(factor) * self.width / 2
        return Patch([point * factor + offset for point in local], reach, self.is_filled)


def painted(picture, lineage):
    element = lineage[-1]
    if element.tag == SVG + "use":
        yield from painted(picture, lineage + [picture.named[element.get("href")[1:]]])
    elif element.tag in (SVG + "svg", SVG + "g"):
        for child in element:
            yield from painted(picture, lineage + [child])
    elif element.tag not in UNPAINTED:
        mark = Mark(picture, lineage)
        if mark.is_filled or mark.width > THREAD:
            yield mark


class Sight:
    """Watches some elements of a picture, or `within` one part of it as if that were all there is."""

    def __init__(self, picture, watched, within=None):
        marks = painted(picture, list(picture.lineage(picture.root if within is None else within)))
        watched = set(watched)
        self.marks = list(itertools.dropwhile(lambda mark: watched.isdisjoint(mark.lineage), marks))
        self.own = {each: [] for each in watched}
        for depth, mark in enumerate(self.marks):
            for each in self.own.keys() & mark.lineage:
                self.own[each].append(depth)
        self.cloth = numbers(picture.root.get("viewBox"))

    def shares(self, phase, elements):
        """How much of each one's area shows, from 0 to 1."""
        patches = [mark.patch(phase) for mark in self.marks]
        return [self.share(self.own[each], patches) for each in elements]

    def share(self, own, patches):
        mine = [(n, patches[n]) for n in reversed(own) if patches[n]]
        if not mine:
            return 0
        lefts, tops, rights, bottoms = zip(*(patch.box for _, patch in mine))
        box = left, top, right, bottom = min(lefts), min(tops), max(rights), max(bottoms)
        others = [(n, p) for n, p in enumerate(patches) if p and p.meets(box) and n not in own]
        area = seen = 0
        for across, down in itertools.product(range(12), repeat=2):
            x, y = left + (right - left) * (across + 0.5) / 12, top + (bottom - top) * (down + 0.5) / 12
            point = complex(x, y)
            depth = next((n for n, patch in mine if patch.covers(point)), None)
            if depth is not None:
                area += 1
                is_on_cloth = 0 < x < self.cloth[2] and 0 < y < self.cloth[3]
                seen += is_on_cloth and not any(n > depth and p.covers(point) for n, p in others)
        return seen / max(area, 1)
