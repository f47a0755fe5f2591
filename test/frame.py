#!/usr/bin/env python3
"""Checks that the bags, and the things in them, stay inside the frame and off the ground."""
from lists import THINGS, drawn_list
from sight import UNPAINTED
from viewer import SVG, Picture, corners_of

FRAME, WIDTH, GROUND = 14, 1000, 968
EVERYDAY = """2 l water, 6 apples, 6 x 330 ml beer, butter, jam, wine, soup, 2 l milk, 1 l juice, coffee,
    pasta, tea, bananas, 1 kg carrots, 1.5 kg flour, 2.5 kg potatoes, chicken, onions, bread, 1 kg rice,
    6 eggs, salmon, cheese, yoghurt, leeks""".split(",")


def stitches_in(picture, lineage, width=2.3):
    """The corners of all that's painted, as measured in the first of some nested elements."""
    element = lineage[-1]
    width = float(element.get("stroke-width", width))
    if element.tag in (SVG + "use", SVG + "g"):
        parts = [picture.named[element.get("href")[1:]]] if element.get("href") else element
        return [corner for part in parts for corner in stitches_in(picture, (*lineage, part), width)]
    if element.tag in UNPAINTED:
        return []
    if element.tag == SVG + "circle":
        x, y, radius = (float(element.get(name)) for name in ("cx", "cy", "r"))
        corners, reach = [complex(x, y)], radius + width / 2
    else:
        corners, reach = corners_of(element), width / 2
    factor, offset = picture.transform(lineage, 0)
    square = [reach * complex(x, y) for x in (-1, 1) for y in (-1, 1)]
    return hull([(corner + edge) * factor + offset for corner in hull(corners) for edge in square])


def hull(corners):
    """Only the outermost corners can be the first to touch anything."""

    def half(ordered):
        kept = []
        for corner in ordered:
            while len(kept) > 1 and ((kept[-1] - kept[-2]).conjugate() * (corner - kept[-2])).imag <= 0:
                kept.pop()
            kept.append(corner)
        return kept

    ordered = sorted(corners, key=lambda corner: (corner.real, corner.imag))
    return half(ordered) + half(reversed(ordered))


def is_inside(point, by=0):
    return FRAME + by < point.real < WIDTH - FRAME - by and FRAME + by < point.imag < GROUND - by


def check_bags_stay_inside(items, seed):
    picture = Picture(items, seed)
    for bag in picture.all("bag"):
        edge = hull(stitches_in(picture, (bag,)))
        reach = max(map(abs, edge))
        turn = picture.parent[bag]
        for phase in picture.half_ticks():
            if is_inside(complex(*picture.value(picture.parent[turn], phase)), reach):
                continue  # From this hook, it's inside however it swings.
            for point in picture.place(bag, phase, edge):
                assert is_inside(point), (items[:3], seed, picture.seconds * phase, point)


check_bags_stay_inside(EVERYDAY, 12)
check_bags_stay_inside(["25 kg flour"] * 16, 22)

for seed in range(40):
    check_bags_stay_inside(drawn_list([2, 7, 12, 16, 25, 40, 100, 1000][seed % 8], seed), seed)

# Each drawing fills the biggest bags, three to a bag, which is when a heap spreads widest.
for seed, thing in enumerate(THINGS):
    check_bags_stay_inside(["melon"] + [f"900 kg {thing}"] * 24, seed)
