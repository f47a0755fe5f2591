"""Plays the built program's SVG as a viewer would. Points are complex numbers."""
import cmath
import math
import os
import re
import subprocess
import xml.etree.ElementTree as ET
from functools import lru_cache

SVG = "{http://www.w3.org/2000/svg}"


def numbers(text):
    return [float(n) for n in re.findall(r"-?[\d.]+", text)]


def points(flat):
    return [complex(x, y) for x, y in zip(flat[::2], flat[1::2])]


def corners_of(path):
    return points(numbers(path.get("d")))


def shadow_of(element):
    """The shadow of an element's first shape. That's its outline, moved about 2 down and right."""
    return corners_of(element.findall(SVG + "path")[0])


def outline_of(element):
    """The edge of an element's first shape, which is painted straight after its shadow."""
    return corners_of(element.findall(SVG + "path")[1])


def distance_to_line(point, corners):
    def to_segment(a, b):
        along = ((point - a) / (b - a)).real if a != b else 0
        return abs(point - a - (b - a) * min(max(along, 0), 1))

    return min(map(to_segment, corners, corners[1:]))


def limb_line(path):
    root, before, joint, after, tip = points(path)
    return [root, before, (before + 2 * joint + after) / 4, after, tip]


class Picture:
    def __init__(self, items, seed, *options):
        command = [os.environ["PROGRAM"], "--seed", str(seed), *options]
        self.root = ET.fromstring(subprocess.check_output(command, input="\n".join(items).encode()))
        self.parent = {child: parent for parent in self.root.iter() for child in parent}
        self.animations = self.root.findall(".//*[@values]")
        self.seconds = float(self.animations[0].get("dur").removesuffix("s"))
        self.tracks = {
            self.parent[each]: (each.get("type"), each.get("values").split(";"))
            for each in self.animations
            if each.get("calcMode") != "discrete"
        }
        self.ticks = max(len(values) - 1 for _, values in self.tracks.values())
        self.named = {each.get("id"): each for each in self.root.findall(".//*[@id]")}
        self.frame = self.root.find("*[@stroke-linejoin='miter']")  # Nothing else has sharp corners.

    def all(self, name):
        return self.root.findall(f".//*[@class='{name}']")

    def half_ticks(self):
        """The phase of each keyframe, and of each moment that's halfway between two."""
        return [n / (2 * self.ticks) for n in range(2 * self.ticks)]

    def value(self, element, phase):
        values = self.tracks[element][1]
        index, part = divmod(phase * (len(values) - 1), 1)
        before, after = numbers(values[int(index)]), numbers(values[int(index) + 1])
        return [a + (b - a) * part for a, b in zip(before, after)]

    def opacity(self, element, phase):
        is_fading = element in self.tracks and self.tracks[element][0] is None
        return self.value(element, phase)[0] if is_fading else float(element.get("opacity"))

    def can_point_at(self, lineage, phase):
        """Whether the last of some nested elements takes the pointer, even if it can't be seen."""
        for element in reversed(lineage):
            setting = element.get("pointer-events")
            for switch in element.iterfind("*[@attributeName='pointer-events']"):
                steps = zip(numbers(switch.get("keyTimes")), switch.get("values").split(";"))
                setting = [value for start, value in steps if start <= phase][-1]
            if setting is not None:
                return setting != "none"
        return True

    @lru_cache(maxsize=1024)
    def transform(self, lineage, phase):
        """The factor and the offset that some nested elements apply, outermost first."""
        if not lineage:
            return 1, 0
        factor, offset = self.transform(lineage[:-1], phase)
        element = lineage[-1]
        for kind, fixed in re.findall(r"(\w+)\((.*?)\)", element.get("transform", "")):
            value = self.value(element, phase) if element in self.tracks else numbers(fixed)
            if kind == "translate":
                offset += factor * complex(*value)
            else:
                factor *= cmath.rect(1, math.radians(value[0])) if kind == "rotate" else value[0]
        return factor, offset

    def lineage(self, element):
        return (element,) if element is self.root else (*self.lineage(self.parent[element]), element)

    def place(self, element, phase, local=(0j,)):
        """Where some points of an element are on the cloth, that far through the loop."""
        factor, offset = self.transform(self.lineage(element), phase)
        return [point * factor + offset for point in local]

    def limb(self, name, phase):
        path = self.named[name][0]
        return self.place(path, phase, limb_line(self.value(path, phase)))

    def puckers_toward(self, carrier):
        """Whether the pucker stays near the middle of a bag or the melon, all through the loop."""
        shadow = shadow_of(carrier)
        return all(
            abs(self.place(self.named["pucker"], phase)[0] - middle) < 12
            for phase in (n / 50 for n in range(50))
            for middle in self.place(carrier, phase, [sum(shadow) / len(shadow)])
        )
