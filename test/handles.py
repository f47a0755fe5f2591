#!/usr/bin/env python3
"""Measures the handles in the built program's SVG, and checks that they change nothing else."""
import hashlib

from lists import drawn_list
from viewer import SVG, Picture, numbers, outline_of, points

GRADED = ["500 g rice", "1 kg flour", "2 kg carrots", "3 kg apples", "5 kg potatoes"]
ALL_OPTIONS = ["--inventory", "--motto", "It Will Hold.", "--signed", "2027"]
EMPTY_DROP = 76


def drop_of(picture, bag, handle):
    """From the hook to the bag's mouth, which one taut thread has to span all through the loop."""
    cloth = outline_of(bag)
    mouth = (cloth[0] + cloth[-1]) / 2
    [thread] = {path.get("d") for path in handle.findall(SVG + "path")}
    left, hook, right = points(numbers(thread))
    assert abs((left + right) / 2 - mouth - 3j) < 0.11  # It's knotted to the hem.
    assert not any(part in picture.tracks for part in handle.iter())
    for phase in (n / 100 for n in range(100)):
        [top], [bottom] = picture.place(handle, phase, [hook]), picture.place(bag, phase, [mouth])
        assert abs(abs(bottom - top) - abs(mouth)) < 1e-6
    return abs(mouth)


def stretches(items, seed=1, *options):
    picture = Picture(items, seed, *options)
    pairs = zip(picture.all("bag"), picture.all("handle"), strict=True)
    return [round(drop_of(picture, bag, handle) - EMPTY_DROP, 1) for bag, handle in pairs]


assert stretches(GRADED) == stretches(GRADED, 7, *ALL_OPTIONS) == [5, 10, 20, 30, 50]
assert stretches(["4 kg potatoes"]) == [40, 0]
assert stretches(["1.5 kg flour, 2 x 750 g rice, 200 g tea, 3 kg onions, 100 g butter, 1 kg sugar"]) == [30, 2, 30, 1, 10]
assert stretches(["6 kg watermelon", "1 kg flour", "1 kg sugar £2.50"]) == [10, 10]
assert stretches(["melon", "2 kg melon"]) == [20, 0]  # Only the first melon is loose.
assert stretches(["90 kg flour", "4.99 kg rice", "5.01 kg oats", "10 g tea", "9" * 300 + " kg"]) == [50, 49.9, 50, 0.1, 50]


def digest_apart_from_handles(picture, is_near_frame):
    """Leaves out all that a handle's length may change. That's the pucker, which follows a bag, and
    where the parts of a bag are below its hook. Near the frame, it's also how far a bag can swing."""
    layers = list(picture.root)
    cloth = layers.index(picture.root.find(SVG + "rect"))
    frame = layers.index(picture.frame)
    hung = {part for each in picture.all("bag") + picture.all("handle") for part in each.iter()}
    turns = {picture.parent[each] for each in picture.all("bag") + picture.all("handle")}
    swings = turns | {turn[0] for turn in turns} if is_near_frame else set()
    digest = hashlib.sha256()
    for layer in layers[: cloth + 1] + layers[frame:]:
        for part in layer.iter():
            moved = {"d", "cy", "transform"} if part in hung else {"transform", "values"} if part in swings else set()
            kept = sorted(pair for pair in part.items() if pair[0] not in moved)
            digest.update(repr((part.tag, kept, part.text)).encode())
    return digest.hexdigest()[:12]


# These pin what mustn't depend on the handles: the packing, the movements, the colours, the border,
# the motto, and the inventory with its likenesses. A change to the handles alone has to keep them.
for items, seed, options, is_near_frame, digest in [
    (GRADED, 1, [], False, "0cbfc42d4173"),
    (GRADED, 7, ALL_OPTIONS, False, "d241ddf52870"),
    (["4 kg potatoes"], 2, [], False, "511ca33e3fdd"),
    (["90 kg flour"] * 16, 3, ["--inventory"], True, "507e89f41f9e"),
    (drawn_list(12, 4), 4, [], False, "cd23493f6ce3"),
    (drawn_list(100, 5), 5, [], True, "b3d59a25e23d"),
]:
    assert digest_apart_from_handles(Picture(items, seed, *options), is_near_frame) == digest, (items, seed)
