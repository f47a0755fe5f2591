#!/usr/bin/env python3
"""Checks the rules about bags, the face, the loop and the pucker on what's really drawn."""
import math

from carrying import check_everything_is_carried, check_pucker_follows
from viewer import Picture, distance_to_line, numbers, shadow_of

GROUND = 968

# This has a very heavy bag, markup, a parcel and two of everything.
AWKWARD = ["milk", "6 eggs", "leeks", "90 kg potatoes", "a melon", "wine", "M&M's <3", "豆腐"] * 2


def check_loop_closes(picture):
    assert len({(each.get("dur"), each.get("repeatCount")) for each in picture.animations}) == 1
    for kind, written in picture.tracks.values():
        values = [numbers(value) for value in written]
        assert len({len(value) for value in values}) == 1
        if kind == "rotate":
            assert abs(math.remainder(values[-1][0] - values[0][0], 360)) < 1e-6
        else:
            assert values[-1] == values[0]


def check_nothing_jumps_at_the_join(picture):
    """Any animation can be made to end where it began, by a leap in its last step."""
    last_step = 1 - 1 / picture.ticks
    props = [picture.named[name] for name in ("face", "key", "melon", "lining", "pucker")]
    for element in props + picture.all("bag") + picture.all("hand"):
        before, after = (picture.place(element, phase, [0j, 100j]) for phase in (last_step, 0))
        assert all(abs(end - start) < 2 for start, end in zip(before, after)), element.attrib


def check_face_and_bags_never_change(picture):
    for element in [picture.named["face"], picture.named["melon"]] + picture.all("bag"):
        assert not any(part in picture.tracks for part in element.iter())


def check_bags_are_held_up(picture):
    bags, handles, hands = picture.all("bag"), picture.all("handle"), picture.all("hand")
    assert len(bags) == len(handles) >= 2
    shadows = [shadow_of(bag) for bag in bags]  # A bag's shadow would reach the ground before it did.

    for phase in picture.half_ticks():
        limbs = [picture.limb(name, phase) for name in ("arm-left", "arm-right", "leg-left")]
        fists = [picture.place(hand, phase)[0] for hand in hands]
        [mouth] = picture.place(picture.named["face"], phase, [-23j])
        [throat] = picture.place(picture.named["arm-left"], phase, [-196j])
        for bag, handle, shadow in zip(bags, handles, shadows):
            assert picture.place(bag, phase, shadow) == picture.place(handle, phase, shadow)
            assert max(point.imag for point in picture.place(bag, phase, shadow)) < GROUND, phase
            [hook] = picture.place(handle, phase)
            assert (
                any(abs(hook - point) < 1 for point in fists + [mouth, throat])
                or any(distance_to_line(hook, limb) < 16 for limb in limbs)
            ), (phase, [distance_to_line(hook, limb) for limb in limbs])


for seed, items in enumerate([["melon"], ["tea"], AWKWARD[:4], AWKWARD[:11], AWKWARD, ["900 kg flour"] * 16]):
    picture = Picture(items, seed)
    check_everything_is_carried(picture, items)
    check_loop_closes(picture)
    check_nothing_jumps_at_the_join(picture)
    check_face_and_bags_never_change(picture)
    check_bags_are_held_up(picture)

check_pucker_follows(Picture(["tea", "5 kg flour", "jam", "melon"], 1), "flour")
check_pucker_follows(Picture(["tea", "5 kg flour", "jam", "6 kg melon"], 1), "melon")
check_pucker_follows(Picture(["6 kg watermelon", "1 kg flour", "1 kg sugar £2.50"], 1), "watermelon")

# Two things share a bag, and together outweigh the heaviest single thing and the melon.
check_pucker_follows(Picture(["5 kg flour", "tea", "3 kg rice", "3 kg oats", "4 kg melon"] + ["jam"] * 6, 1), "rice")

# What's written is what's carried, however the list is laid out.
untidy = Picture(["\ufeff1. milk\r", "2) 1,5\u00a0kg  flour; - [x] jam, jam\r", "", "• 7-Up,melon"], 1)
check_everything_is_carried(untidy, ["milk", "1,5 kg flour", "jam", "jam", "7-Up", "melon"])

wholesale = [f"{n} {AWKWARD[n % len(AWKWARD)]}" for n in range(20_000)]
check_everything_is_carried(Picture(wholesale, 1), wholesale)
