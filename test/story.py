#!/usr/bin/env python3
"""Follows the pockets, the key and the melon through the built program's SVG."""
import itertools

from sight import Sight
from viewer import Picture, corners_of, distance_to_line, shadow_of

LOOKS_PER_SECOND = 30  # That's at each keyframe, and halfway between.


class Moment:
    """Where things are. All that's on the person is measured from their right pocket."""

    def __init__(self, picture, phase):
        named = picture.named
        factor, offset = picture.transform(picture.lineage(named["pocket-right"]), phase)

        def on_person(on_cloth):
            return [(point - offset) / factor for point in on_cloth]

        def place(element, local=0j):
            return on_person(picture.place(element, phase, [local]))[0]

        def scale(name):
            return abs(place(named[name], 1) - place(named[name]))

        self.phase = phase
        self.face, self.lock = place(named["face"]), place(named["lock"])
        self.left_pocket, self.lining = place(named["pocket-left"]), place(named["lining"])
        self.left_hand, self.right_hand = place(named["hand-left"]), place(named["hand-right"])
        self.left_fist_size, self.lining_size = scale("fist-left"), scale("lining")
        self.right_arm = on_person(picture.limb("arm-right", phase)) + [self.right_hand]
        self.hooks = [place(handle) for handle in picture.all("handle")]
        key_length = max(point.imag for point in corners_of(named["key"][0]))
        self.key, self.key_tip = place(named["key"]), place(named["key"], key_length * 1j)
        self.melon = place(named["melon"])
        self.melon_depth = picture.place(named["melon"], phase)[0].imag

    def has_bag_in(self, hand):
        return any(abs(hook - hand) < 15 for hook in self.hooks)


class Story:
    def __init__(self, items, seed):
        self.picture = Picture(items, seed)
        looks = round(LOOKS_PER_SECOND * self.picture.seconds)
        self.moments = [Moment(self.picture, look / looks) for look in range(looks)]
        self.opening = self.moments[0]
        watched = [self.picture.named[name] for name in ("key", "lining", "melon")]
        self.sight = Sight(self.picture, watched)

    def only_time(self, happens):
        """The moments in which something happens, which has to be once in the loop."""
        spells = [list(run) for is_on, run in itertools.groupby(self.moments, happens) if is_on]
        assert len(spells) == 1, len(spells)
        return spells[0]

    def shown(self, name, moment):
        return self.sight.shares(moment.phase, [self.picture.named[name]])[0]


def check_left_pocket_proves_empty(story):
    """Returns when the search is over."""
    # They face us, so their left is our right.
    assert 0 < story.opening.face.real < story.opening.left_pocket.real

    inside_out = story.only_time(lambda now: now.lining_size > 0.99)
    assert len(inside_out) >= LOOKS_PER_SECOND
    assert story.shown("lining", inside_out[len(inside_out) // 2]) > 0.9

    rummaging = [now for now in story.moments if now.left_fist_size < 0.01]
    assert rummaging[0].phase < inside_out[0].phase
    assert all(abs(now.left_hand - now.left_pocket) < 25 for now in rummaging)

    search = [now for now in story.moments if now.left_fist_size < 0.99 or now.lining_size > 0.01]
    for now in search:
        assert abs(now.lining - now.left_pocket) < 1
        assert not now.has_bag_in(now.left_hand)
    return search[-1].phase


def check_key_goes_back_where_it_was(story):
    """Returns when it's drawn, when it's nearest the lock, and when it's put back."""
    home = story.opening
    pocket = shadow_of(story.picture.named["pocket-right"])
    assert abs(home.key_tip.real) < max(corner.real for corner in pocket)
    assert 0 < home.key_tip.imag < max(corner.imag for corner in pocket)
    assert story.shown("key", home) < 0.8  # Its shank is inside the pocket, and not on top.

    drawn = story.only_time(lambda now: abs(now.key - home.key) + abs(now.key_tip - home.key_tip) > 1)
    for now in drawn:
        assert abs(now.key - now.right_hand) < 1
        assert not now.has_bag_in(now.right_hand)

    nearest = min(drawn, key=lambda now: abs(now.key_tip - now.lock))
    assert 5 < abs(nearest.key_tip - nearest.lock) < 25
    assert story.shown("key", nearest) > 0.5
    return drawn[0].phase, nearest.phase, drawn[-1].phase


def check_melon_slips_and_is_caught(story):
    """Returns when it slips and when it's caught."""
    radius = max(map(abs, shadow_of(story.picture.named["melon"]))) - 2  # The shadow reaches 2 further.
    touching = radius + 15  # That's half a sleeve.
    home = story.opening
    assert abs(home.melon - home.right_arm[0]) < touching and home.melon.imag < home.right_arm[0].imag
    for now in story.moments:
        assert distance_to_line(now.melon, now.right_arm) < touching, now.phase

    loose = story.only_time(lambda now: abs(now.melon - home.melon) > 1)
    for now, following in zip(loose, loose[1:]):
        assert distance_to_line(now.melon, now.right_arm) > radius  # It rolls on top of the arm.
        assert abs(following.melon - now.melon) < 20
        assert all(distance_to_line(hook, now.right_arm) > 16 for hook in now.hooks)

    assert all(story.shown("melon", now) > 0.5 for now in loose[:: LOOKS_PER_SECOND // 2])

    in_hand = [now for now in loose if abs(now.melon - (now.right_hand - 1j * touching)) < 8]
    assert len(in_hand) >= LOOKS_PER_SECOND
    assert in_hand[0].melon_depth > home.melon_depth + 100
    return loose[0].phase, in_hand[0].phase


# These have from two to eight bags, and light ones and heavy ones.
for seed, size in enumerate([1, 3, 4, 5, 12, 14, 16, 40]):
    story = Story(["90 kg flour" if seed % 2 else "leeks"] * size + ["melon"] * (seed % 3), seed)
    searched = check_left_pocket_proves_empty(story)
    drawn, at_lock, stowed = check_key_goes_back_where_it_was(story)
    slips, caught = check_melon_slips_and_is_caught(story)
    assert searched < drawn < slips < stowed < caught
    assert drawn < at_lock < stowed
