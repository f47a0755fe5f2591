#!/usr/bin/env python3
"""Checks that pointing at the built program's SVG finds what's seen there."""
from viewer import Picture


def check_bag_in_front_takes_the_pointer(picture):
    [copy] = picture.root.findall(".//*[@href='#bag-0']")
    phase = next(n / 200 for n in range(200) if picture.opacity(picture.parent[copy], n / 200) == 1)
    assert picture.can_point_at(picture.lineage(copy), phase)


check_bag_in_front_takes_the_pointer(Picture(["milk", "leeks", "wine"], 1))
