#!/usr/bin/env python3
"""Checks the rules about bags, the face, the loop and the pucker on what's really drawn."""
import math

from viewer import SVG, Picture, distance_to_line, numbers, shadow_of

GROUND = 968
WEEKLY = ["milk", "6 eggs", "leeks", "90 kg potatoes", "a melon", "wine", "M&M's <3", "豆腐"] * 2


def check_everything_is_carried(picture, items):
    carried = [title.text for bag in picture.all("bag") for title in bag.iter(SVG + "title")]
    if any("melon" in item for item in items):
        carried.append(picture.named["melon"].findtext(SVG + "title"))
    assert sorted(carried) == sorted(items)


def check_loop_closes(picture):
    assert len({(each.get("dur"), each.get("repeatCount")) for each in picture.animations}) == 1
    for kind, written in picture.tracks.values():
        values = [numbers(value) for value in written]
        assert len({len(value) for value in values}) == 1
        if kind == "rotate":
            assert abs(math.remainder(values[-1][0] - values[0][0], 360)) < 1e-6
        else:
            assert values[-1] == values[0]


def check_nothing_jumps_at_the_join(picture):
    """Any animation can be made to end where it began, by a leap in its last step."""
    last_step = 1 - 1 / picture.ticks
    props = [picture.named[name] for name in ("face", "key", "melon", "lining", "pucker")]
    for element in props + picture.all("bag") + picture.all("hand"):
        before, after = (picture.place(element, phase, [0j, 100j]) for phase in (last_step, 0))
        assert all(abs(end - start) < 2 for start, end in zip(before, after)), element.attrib


def check_face_and_bags_never_change(picture):
    for element in [picture.named["face"], picture.named["melon"]] + picture.all("bag"):
        assert not any(part in picture.tracks for part in element.iter())


def check_bags_are_held_up(picture):
    bags, handles, hands = picture.all("bag"), picture.all("handle"), picture.all("hand")
    assert len(bags) == len(handles) >= 2
    shadows = [shadow_of(bag) for bag in bags]  # A bag's shadow would reach the ground before it did.

    for phase in picture.half_ticks():
        limbs = [picture.limb(name, phase) for name in ("arm-left", "arm-right", "leg-left")]
        fists = [picture.place(hand, phase)[0] for hand in hands]
        [mouth] = picture.place(picture.named["face"], phase, [-23j])
        [throat] = picture.place(picture.named["arm-left"], phase, [-196j])
        for bag, handle, shadow in zip(bags, handles, shadows):
            assert picture.place(bag, phase, shadow) == picture.place(handle, phase, shadow)
            assert max(point.imag for point in picture.place(bag, phase, shadow)) < GROUND, phase
            [hook] = picture.place(handle, phase)
            assert (
                any(abs(hook - point) < 1 for point in fists + [mouth, throat])
                or any(distance_to_line(hook, limb) < 16 for limb in limbs)
            ), (phase, [distance_to_line(hook, limb) for limb in limbs])


def check_pucker_follows(picture, name):
    burdens = picture.all("bag") + [picture.named["melon"]]
    [heaviest] = [each for each in burdens if name in "".join(each.itertext())]
    assert picture.puckers_toward(heaviest)


for seed, items in enumerate([["melon"], ["tea"], WEEKLY[:4], WEEKLY[:11], WEEKLY, ["900 kg flour"] * 16]):
    picture = Picture(items, seed)
    check_everything_is_carried(picture, items)
    check_loop_closes(picture)
    check_nothing_jumps_at_the_join(picture)
    check_face_and_bags_never_change(picture)
    check_bags_are_held_up(picture)

check_pucker_follows(Picture(["tea", "5 kg flour", "jam", "melon"], 1), "flour")
check_pucker_follows(Picture(["tea", "5 kg flour", "jam", "6 kg melon"], 1), "melon")
check_pucker_follows(Picture(["6 kg watermelon", "1 kg flour", "1 kg sugar £2.50"], 1), "watermelon")

# Two things share a bag, and together outweigh the heaviest single thing and the melon.
check_pucker_follows(Picture(["5 kg flour", "tea", "3 kg rice", "3 kg oats", "4 kg melon"] + ["jam"] * 6, 1), "rice")

for heaviest, items in [
    ("5 kg potatoes", ["80 tea bags", "24 fish fingers", "5 kg potatoes"]),
    ("2 kg flour", ["wine £12.99", "wine 8,50 €", "2 kg flour"]),
    ("1 kg flour", ["500mg aspirin", "200gr cheese", "12 fl oz cream", "1 kg flour"]),
    ("1,500 g rice", ["1,500 g rice", "1,200 kg flour"]),
    ("1 1/2 kg flour", ["1 1/2 kg flour", "1.2 kg rice"]),
    ("1½ kg flour", ["1½ kg flour", "1.2 kg rice", "½ kg potatoes"]),
    ("30 eggs", ["30 eggs", "1.5 kg flour"]),
    ("24 x 330 ml beer", ["24 x 330 ml beer", "5 kg potatoes"]),
    ("2 kg flour", ["12 eggs 700g", "80 tea bags 250 g", "wine 2019 75cl", "2 kg flour"]),
    ("8 kg potatoes", ["24 beers 330 ml x24", "80 tea bags 250 g x2", "8 kg potatoes"]),
    ("2 x 6 beers 330 ml", ["2-3 kg potatoes", "2 x 6 beers 330 ml", "3*1/2 kg flour"]),
    ("2.5 kg potatoes", ["bananas 99p", "milk 2 l 99p", "lemons 50¢", "2.5 kg potatoes"]),
    ("2€ 30 eggs", ["wine 3€50", "2€ 30 eggs"]),
    ("apples x6 £2 per 100 g", ["eggs x6 £3/dozen", "apples x6 £2 per 100 g"]),
    ("half a gallon of milk", ["half a dozen oranges", "12 fluid ounces cream", "half a gallon of milk"]),
    ("2 lb 8 oz mince", ["1 kg flour", "500 millilitres cream", "2 lb 8 oz mince"]),
]:
    picture = Picture(items, 1)
    check_everything_is_carried(picture, items)
    check_pucker_follows(picture, heaviest)

# What's written is what's carried, however the list is laid out.
untidy = Picture(["\ufeff1. milk\r", "2) 1,5\u00a0kg  flour; - [x] jam, jam\r", "", "• 7-Up,melon"], 1)
check_everything_is_carried(untidy, ["milk", "1,5 kg flour", "jam", "jam", "7-Up", "melon"])

wholesale = [f"{n} {WEEKLY[n % len(WEEKLY)]}" for n in range(20_000)]
check_everything_is_carried(Picture(wholesale, 1), wholesale)
