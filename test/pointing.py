#!/usr/bin/env python3
"""Checks that pointing at the built program's SVG finds what's seen there."""
import math

from lists import drawn_list
from sight import painted
from viewer import Picture


def check_bag_in_front_takes_the_pointer(picture):
    [copy] = picture.root.findall(".//*[@href='#bag-0']")
    phase = next(n / 200 for n in range(200) if picture.opacity(picture.parent[copy], n / 200) == 1)
    assert picture.can_point_at(picture.lineage(copy), phase)


def check_only_what_shows_takes_the_pointer(picture):
    """A browser finds what has faded out just as it finds the rest, unless it's told not to."""
    faded = [each for each in picture.tracks if "opacity" in each.attrib]
    ticks = picture.ticks

    # Most marks share all that bears on this with many others.
    bearing = set(faded) | set(picture.root.findall(".//*[@pointer-events]"))
    marks = painted(picture, [picture.root])
    layers = {tuple(each for each in mark.lineage if each in bearing) for mark in marks}
    for layer in layers:
        for tick in range(ticks):
            opacity = math.prod(picture.opacity(each, tick / ticks) for each in layer if each in faded)
            if not 0.1 < opacity < 0.9:
                is_found = picture.can_point_at(layer, (tick + 0.1) / ticks)
                assert is_found == (opacity > 0.5), (tick, [each.attrib for each in layer])


check_bag_in_front_takes_the_pointer(Picture(["milk", "leeks", "wine"], 1))
for seed, size in enumerate([1, 3, 5, 12, 16, 40]):
    check_only_what_shows_takes_the_pointer(Picture(drawn_list(size, seed), seed))
