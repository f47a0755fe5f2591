#!/usr/bin/env python3
"""Checks that nothing in the built program's SVG is lost behind its bag or what's packed with it."""
from lists import THINGS, drawn_list, name_of
from sight import Sight
from viewer import Picture


def check_no_bag_hides_its_own_things(picture, least=0.1):
    for bag in picture.all("bag"):
        things = bag.findall(".//*[@class='item']")
        for thing, share in zip(things, Sight(picture, things, within=bag).shares(0, things)):
            assert share >= least, (name_of(thing), share, [name_of(each) for each in things])


for size in [1, 2, 7, 16, 24, 33, 41, 49, 65, 100, 200]:
    for seed in range(4):
        check_no_bag_hides_its_own_things(Picture(drawn_list(size, seed), seed))

check_no_bag_hides_its_own_things(Picture(drawn_list(1000, 0), 0), least=0.05)

# Each drawing is packed among the tallest, the widest and the leafiest, in two orders.
for crowd in ["leeks", "melon", "flowers", "baguette"]:
    for first in range(0, len(THINGS), 4):
        items = ["melon"]
        for thing in (THINGS * 2)[first : first + 4]:
            items += [thing] + [crowd] * 11 + [crowd] * 5 + [thing] + [crowd] * 6
        check_no_bag_hides_its_own_things(Picture(items, 1))
