#!/usr/bin/env python3
"""Checks that the handles in the built program's SVG change nothing else in it."""
import hashlib

from lists import drawn_list
from viewer import SVG, Picture

GRADED = ["500 g rice", "1 kg flour", "2 kg carrots", "3 kg apples", "5 kg potatoes"]
ALL_OPTIONS = ["--inventory", "--motto", "It Will Hold.", "--signed", "2027"]


def digest_apart_from_handles(picture):
    """Leaves out the pucker, which follows a bag, and where the parts of a bag are below its hook."""
    layers = list(picture.root)
    cloth = layers.index(picture.root.find(SVG + "rect"))
    frame = layers.index(picture.root.find("*[@stroke-linejoin='miter']"))
    hung = {part for each in picture.all("bag") + picture.all("handle") for part in each.iter()}
    digest = hashlib.sha256()
    for layer in layers[: cloth + 1] + layers[frame:]:
        for part in layer.iter():
            moved = {"d", "cy", "transform"} if part in hung else set()
            kept = sorted(pair for pair in part.items() if pair[0] not in moved)
            digest.update(repr((part.tag, kept, part.text)).encode())
    return digest.hexdigest()[:12]


# These were taken before the handles stretched. They cover the packing, every movement, the colours,
# the border, the motto, and the inventory with its likenesses.
for items, seed, options, digest in [
    (GRADED, 1, [], "0cbfc42d4173"),
    (GRADED, 7, ALL_OPTIONS, "d241ddf52870"),
    (["4 kg potatoes"], 2, [], "511ca33e3fdd"),
    (["90 kg flour"] * 16, 3, ["--inventory"], "e2f254ac2d3e"),
    (drawn_list(12, 4), 4, [], "cd23493f6ce3"),
    (drawn_list(100, 5), 5, [], "ed0c40173ffc"),
]:
    assert digest_apart_from_handles(Picture(items, seed, *options)) == digest, (items, seed)
