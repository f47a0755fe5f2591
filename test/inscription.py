"""Checks the motto, the inventory and the signature of a Picture, as read from their crosses."""
import itertools
import re
import xml.etree.ElementTree as ET

from lists import name_of
from reader import LOZENGE, REPERTOIRE, lines_in
from viewer import SVG, Picture, corners_of, numbers

IMPULSE = "Melon (On Impulse)"
GRASS = 989  # The scene ends here.

# The border is an inner line, then its motifs clockwise from the top left, and last the band under
# the alphabet. Only the top row of motifs, with both its corners, and the band stay where they are
# on a longer cloth. The band has no name, so it's known by where its top left corner is.
TOP_MOTIFS = 25
BAND = "translate(97.5 162)"


def as_stitched(written):
    plain = written.translate(str.maketrans("‘’“”–—⁄", "''\"\"--/"))
    return "".join(c if c in REPERTOIRE + " " else LOZENGE for c in " ".join(plain.split()))


def read(picture, element):
    return [line.text() for line in lines_in(picture, element)]


def read_inventory(picture):
    return [[" ".join(read(picture, words)) for words in group[1:]] for group in picture.all("group")]


def passages(picture):
    """The motto and then any signature, which are the titled groups at the top level."""
    return picture.root.findall(f"{SVG}g[{SVG}title]")


def check_wrapped(lines, written_lines, room):
    """The lines spell what was written, and break it only where they have to."""
    lines = iter(lines)
    for written in written_lines:
        rest = as_stitched(written)
        while rest:
            line = next(lines)
            text = line.text()
            assert rest.startswith(text), (written, text)
            rest = rest[len(text) :]
            if rest and not rest.startswith(" "):
                assert len(line.columns) + 12 > room, f"{text} was split too soon"
            rest = rest.lstrip()
    assert next(lines, None) is None


def check_passage(picture, element, written, square):
    lines = lines_in(picture, element)
    assert name_of(element) == written
    assert all(line.square == square and line.left + line.right == 1000 for line in lines)
    check_wrapped(lines, written.split("|"), 816 // square)


def colours(element):
    return {part.get("fill") for part in element.iter(SVG + "path")} - {None}


def check_inventory(picture):
    """Each group is held to the bag in the scene that has its likeness's colours."""
    bags = [bag for bag in picture.all("bag") if bag.find(f".//{SVG}title") is not None]
    melon = picture.named["melon"]
    for group, carrier in zip(picture.all("group"), bags + [melon], strict=True):
        likeness, heading, *things = group
        if carrier is melon:
            carried = [name_of(melon).replace("a melon that wasn't on the list", IMPULSE)]
            assert colours(likeness) == colours(melon)
        else:
            carried = [title.text for title in carrier.iter(SVG + "title")]
            assert colours(likeness) == set().union(*map(colours, carrier[1:]))
        assert sorted(map(name_of, things)) == sorted(carried)

        weight = "".join(read(picture, heading)).replace(" ", "")
        assert re.fullmatch(r"(\d+g|\d+\.\dkg)" + "Heaviest" * picture.puckers_toward(carrier), weight), weight

        for thing in things:
            first, *wrapped = lines = lines_in(picture, thing)
            check_wrapped(lines, [name_of(thing)], 121)
            assert all(line.square == 3 for line in lines)
            assert all(line.left > first.left + 10 for line in wrapped)


def box_of_likeness(picture, likeness):
    outlines = [path for path in likeness.iter(SVG + "path") if path.get("d")]
    ends = [end for path in outlines for end in picture.place(path, 0, corners_of(path))]
    xs, ys = [end.real for end in ends], [end.imag for end in ends]
    return min(xs), min(ys), max(xs), max(ys)


def boxes_in(picture, element):
    if element.get("class") == "likeness":
        return [box_of_likeness(picture, element)]
    if element.tag == SVG + "path":
        return [(line.left, line.top, line.right, line.bottom) for line in lines_in(picture, element)]
    return [box for child in element for box in boxes_in(picture, child)]


def check_layout(picture):
    """All of it is inside the border and under the scene, in order, and nothing overlaps."""
    _, _, width, height = numbers(picture.root.get("viewBox"))
    size = (None, None) if height == 1260 else ("1000", str(int(height)))
    assert width == 1000 and (picture.root.get("width"), picture.root.get("height")) == size
    assert float(picture.root.find(SVG + "rect").get("height")) == height
    assert picture.root.find(f".//{SVG}rect[@x='7'][@height='{int(height) - 14}']") is not None
    assert picture.root.find(f"{SVG}path[@d='M80 80 920 80 920 {int(height) - 80} 80 {int(height) - 80} 80 80']") is not None

    motto, *signature = passages(picture)
    inventory = picture.root.findall(f"{SVG}g[@id='inventory']")
    floor = GRASS
    for part in [motto] + inventory + signature:
        boxes = sorted(boxes_in(picture, part), key=lambda box: box[1])
        assert boxes[0][1] > floor and all(82 < left and right < 918 for left, _, right, _ in boxes)
        for n, (left, _, right, bottom) in enumerate(boxes):
            level = itertools.takewhile(lambda box: box[1] <= bottom, itertools.islice(boxes, n + 1, None))
            assert all(other[0] > right or other[2] < left for other in level)
        floor = max(box[3] for box in boxes)
    assert floor < height - 82 and (height == 1260 or floor > height - 160)

    corners = [picture.place(group, 0)[0] for group in picture.all("group")]
    order = [(corner.real, corner.imag) for corner in corners]
    assert order == sorted(order) and len({x for x, _ in order}) == min(len(order), 2)


def scene_of(picture):
    """All that the options mustn't change: the top of the border, the house, the alphabet, the person
    with the bags, the pucker, and the motto's thread."""
    layers = list(picture.root)
    motto = passages(picture)[0]
    own = passages(picture) + picture.root.findall(f"{SVG}g[@id='inventory']")
    _frame, _inner_line, *motifs = layers[layers.index(picture.frame) :]
    band = next(n for n, each in enumerate(layers) if each.get("transform", "").startswith(BAND))
    from_band_on = [each for each in layers[band:] if each not in own]
    kept = motifs[:TOP_MOTIFS] + from_band_on + [picture.parent[picture.named["pucker"]]]
    return [ET.tostring(each).strip() for each in kept], lines_in(picture, motto)[0].thread


def checked(items, seed=1, motto=None, signed=None, inventory=False):
    """Stitches a sampler with some words, and checks all that has to hold of any."""
    options = ["--motto", motto] * bool(motto) + ["--signed", signed] * bool(signed) + ["--inventory"] * inventory
    picture, plain = Picture(items, seed, *options), Picture(items, seed)
    assert scene_of(picture) == scene_of(plain)
    assert len(passages(picture)) == 1 + bool(signed) and bool(picture.all("group")) == inventory
    if motto:
        check_passage(picture, passages(picture)[0], motto, 8)
    else:
        assert ET.tostring(passages(picture)[0]) == ET.tostring(passages(plain)[0])
    if signed:
        check_passage(picture, passages(picture)[1], signed, 5)
    if inventory:
        check_inventory(picture)
    check_layout(picture)
    return picture
