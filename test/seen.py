#!/usr/bin/env python3
"""Checks that everything that's carried comes into view in the built program's SVG."""
import random

from lists import drawn_list, name_of
from sight import Sight
from viewer import Picture


def check_everything_comes_into_view(picture):
    """Each thing shows, past the other bags and the person too, for a second of the loop in all."""
    things = picture.all("item")
    sight, looks_per_second = Sight(picture, things), 4
    looks = round(looks_per_second * picture.seconds)
    wanted = dict.fromkeys(things, looks_per_second)
    for look in random.Random(0).sample(range(looks), looks):  # Out of order, it's done sooner.
        unseen = [thing for thing in things if wanted[thing] > 0]
        if not unseen:
            return
        for thing, share in zip(unseen, sight.shares(look / looks, unseen)):
            wanted[thing] -= share >= 0.1
    assert not any(wanted.values()), [name_of(thing) for thing in things if wanted[thing]]


# In each of these, something was hidden by another bag until bags were passed in front.
for size, seed in [(33, 29), (49, 14), (65, 7), (100, 6)]:
    check_everything_comes_into_view(Picture(drawn_list(size, seed), seed))

for size in [1, 2, 5, 16, 25, 33, 49, 65, 100]:
    for seed in range(4):
        check_everything_comes_into_view(Picture(drawn_list(size, seed), seed))
