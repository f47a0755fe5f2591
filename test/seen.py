#!/usr/bin/env python3
"""Checks that what's carried can be seen in the built program's SVG."""
import random

from sight import Sight
from viewer import SVG, Picture

# One of each drawing, and two parcels.
THINGS = """melon baguette bread milk eggs cheese carrots leeks lettuce potatoes onions tomatoes apples
    oranges lemons bananas grapes pineapple fish sausages wine water tins jam flour tea tissues
    flowers quince shoelaces""".split()


def drawn_list(size, seed):
    """The amounts give bags of every size, from the smallest to nearly the biggest."""
    rng = random.Random(seed)
    amounts = rng.choice([[""], ["1 g "], ["90 kg "], ["", "", "1 g ", "9 kg "]])
    return [rng.choice(amounts) + rng.choice(THINGS) for _ in range(size)]


def name_of(thing):
    return thing.findtext(SVG + "title")


def check_no_bag_hides_its_own_things(picture, least=0.1):
    for bag in picture.all("bag"):
        things = bag.findall(".//*[@class='item']")
        for thing, share in zip(things, Sight(picture, things, within=bag).shares(0, things)):
            assert share >= least, (name_of(thing), share, [name_of(each) for each in things])


def check_everything_comes_into_view(picture):
    """Each thing shows, past the other bags and the person too, for a second of the loop in all."""
    things = picture.all("item")
    sight, looks_per_second = Sight(picture, things), 4
    looks = round(looks_per_second * picture.seconds)
    wanted = dict.fromkeys(things, looks_per_second)
    for look in random.Random(0).sample(range(looks), looks):  # Out of order, it's done sooner.
        unseen = [thing for thing in things if wanted[thing] > 0]
        if not unseen:
            return
        for thing, share in zip(unseen, sight.shares(look / looks, unseen)):
            wanted[thing] -= share >= 0.1
    assert not any(wanted.values()), [name_of(thing) for thing in things if wanted[thing]]


# In each of these, something was hidden by another bag until bags were passed in front.
for size, seed in [(33, 29), (49, 14), (65, 7), (100, 6)]:
    check_everything_comes_into_view(Picture(drawn_list(size, seed), seed))

for size in [1, 2, 5, 16, 25, 33, 49, 65, 100]:
    for seed in range(4):
        check_everything_comes_into_view(Picture(drawn_list(size, seed), seed))

for size in [1, 2, 7, 16, 24, 33, 41, 49, 65, 100, 200]:
    for seed in range(4):
        check_no_bag_hides_its_own_things(Picture(drawn_list(size, seed), seed))

check_no_bag_hides_its_own_things(Picture(drawn_list(1000, 0), 0), least=0.05)

# Each drawing is packed among the tallest, the widest and the leafiest, in two orders.
for crowd in ["leeks", "melon", "flowers", "baguette"]:
    for first in range(0, len(THINGS), 4):
        items = ["melon"]
        for thing in (THINGS * 2)[first : first + 4]:
            items += [thing] + [crowd] * 11 + [crowd] * 5 + [thing] + [crowd] * 6
        check_no_bag_hides_its_own_things(Picture(items, 1))
