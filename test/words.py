#!/usr/bin/env python3
"""Reads the motto, the inventory and the signature back from the built program's crosses."""
import itertools
import random
import re
import xml.etree.ElementTree as ET

from lists import drawn_list, name_of
from reader import LOZENGE, REPERTOIRE, lines_in
from viewer import SVG, Picture, corners_of, numbers

GRASS = 989  # The scene ends here.

# The border is an inner line, then its motifs clockwise from the top left, and last the band under
# the alphabet. Only the top row of motifs, with both its corners, and the band stay where they are
# on a longer cloth. The band has no name, so it's known by where its top left corner is.
TOP_MOTIFS = 25
BAND = "translate(97.5 162)"

WEEKLY = ["milk", "6 eggs", "leeks", "5 kg potatoes", "wine", "a melon", "quince paste"]
IMPULSE = "Melon (On Impulse)"


def as_stitched(written):
    plain = written.translate(str.maketrans("‘’“”–—⁄", "''\"\"--/"))
    return "".join(c if c in REPERTOIRE + " " else LOZENGE for c in " ".join(plain.split()))


def read(picture, element):
    return [line.text() for line in lines_in(picture, element)]


def read_inventory(picture):
    return [[" ".join(read(picture, words)) for words in group[1:]] for group in picture.all("group")]


def passages(picture):
    """The motto and then any signature, which are the titled groups at the top level."""
    return picture.root.findall(f"{SVG}g[{SVG}title]")


def check_wrapped(lines, written_lines, room):
    """The lines spell what was written, and break it only where they have to."""
    lines = iter(lines)
    for written in written_lines:
        rest = as_stitched(written)
        while rest:
            line = next(lines)
            text = line.text()
            assert rest.startswith(text), (written, text)
            rest = rest[len(text) :]
            if rest and not rest.startswith(" "):
                assert len(line.columns) + 12 > room, f"{text} was split too soon"
            rest = rest.lstrip()
    assert next(lines, None) is None


def check_passage(picture, element, written, square):
    lines = lines_in(picture, element)
    assert name_of(element) == written
    assert all(line.square == square and line.left + line.right == 1000 for line in lines)
    check_wrapped(lines, written.split("|"), 816 // square)


def colours(element):
    return {part.get("fill") for part in element.iter(SVG + "path")} - {None}


def check_inventory(picture):
    """Each group is held to the bag in the scene that has its likeness's colours."""
    bags = [bag for bag in picture.all("bag") if bag.find(f".//{SVG}title") is not None]
    melon = picture.named["melon"]
    for group, carrier in zip(picture.all("group"), bags + [melon], strict=True):
        likeness, heading, *things = group
        if carrier is melon:
            carried = [name_of(melon).replace("a melon that wasn't on the list", IMPULSE)]
            assert colours(likeness) == colours(melon)
        else:
            carried = [title.text for title in carrier.iter(SVG + "title")]
            assert colours(likeness) == set().union(*map(colours, carrier[1:]))
        assert sorted(map(name_of, things)) == sorted(carried)

        weight = "".join(read(picture, heading)).replace(" ", "")
        assert re.fullmatch(r"(\d+g|\d+\.\dkg)" + "Heaviest" * picture.puckers_toward(carrier), weight), weight

        for thing in things:
            first, *wrapped = lines = lines_in(picture, thing)
            check_wrapped(lines, [name_of(thing)], 121)
            assert all(line.square == 3 for line in lines)
            assert all(line.left > first.left + 10 for line in wrapped)


def box_of_likeness(picture, likeness):
    outlines = [path for path in likeness.iter(SVG + "path") if path.get("d")]
    ends = [end for path in outlines for end in picture.place(path, 0, corners_of(path))]
    xs, ys = [end.real for end in ends], [end.imag for end in ends]
    return min(xs), min(ys), max(xs), max(ys)


def boxes_in(picture, element):
    if element.get("class") == "likeness":
        return [box_of_likeness(picture, element)]
    if element.tag == SVG + "path":
        return [(line.left, line.top, line.right, line.bottom) for line in lines_in(picture, element)]
    return [box for child in element for box in boxes_in(picture, child)]


def check_layout(picture):
    """All of it is inside the border and under the scene, in order, and nothing overlaps."""
    _, _, width, height = numbers(picture.root.get("viewBox"))
    size = (None, None) if height == 1260 else ("1000", str(int(height)))
    assert width == 1000 and (picture.root.get("width"), picture.root.get("height")) == size
    assert float(picture.root.find(SVG + "rect").get("height")) == height
    assert picture.root.find(f".//{SVG}rect[@x='7'][@height='{int(height) - 14}']") is not None
    assert picture.root.find(f"{SVG}path[@d='M80 80 920 80 920 {int(height) - 80} 80 {int(height) - 80} 80 80']") is not None

    motto, *signature = passages(picture)
    inventory = picture.root.findall(f"{SVG}g[@id='inventory']")
    floor = GRASS
    for part in [motto] + inventory + signature:
        boxes = sorted(boxes_in(picture, part), key=lambda box: box[1])
        assert boxes[0][1] > floor and all(82 < left and right < 918 for left, _, right, _ in boxes)
        for n, (left, _, right, bottom) in enumerate(boxes):
            level = itertools.takewhile(lambda box: box[1] <= bottom, itertools.islice(boxes, n + 1, None))
            assert all(other[0] > right or other[2] < left for other in level)
        floor = max(box[3] for box in boxes)
    assert floor < height - 82 and (height == 1260 or floor > height - 160)

    corners = [picture.place(group, 0)[0] for group in picture.all("group")]
    order = [(corner.real, corner.imag) for corner in corners]
    assert order == sorted(order) and len({x for x, _ in order}) == min(len(order), 2)


def scene_of(picture):
    """All that the options mustn't change: the top of the border, the house, the alphabet, the person
    with the bags, the pucker, and the motto's thread."""
    layers = list(picture.root)
    motto = passages(picture)[0]
    own = passages(picture) + picture.root.findall(f"{SVG}g[@id='inventory']")
    _frame, _inner_line, *motifs = layers[layers.index(picture.frame) :]
    band = next(n for n, each in enumerate(layers) if each.get("transform", "").startswith(BAND))
    from_band_on = [each for each in layers[band:] if each not in own]
    kept = motifs[:TOP_MOTIFS] + from_band_on + [picture.parent[picture.named["pucker"]]]
    return [ET.tostring(each).strip() for each in kept], lines_in(picture, motto)[0].thread


def checked(items, seed=1, motto=None, signed=None, inventory=False):
    options = ["--motto", motto] * bool(motto) + ["--signed", signed] * bool(signed) + ["--inventory"] * inventory
    picture, plain = Picture(items, seed, *options), Picture(items, seed)
    assert scene_of(picture) == scene_of(plain)
    assert len(passages(picture)) == 1 + bool(signed) and bool(picture.all("group")) == inventory
    if motto:
        check_passage(picture, passages(picture)[0], motto, 8)
    else:
        assert ET.tostring(passages(picture)[0]) == ET.tostring(passages(plain)[0])
    if signed:
        check_passage(picture, passages(picture)[1], signed, 5)
    if inventory:
        check_inventory(picture)
    check_layout(picture)
    return picture


picture = checked(WEEKLY, motto="Home Is Where|The Key Is.", signed="Worked At No. 12, 2027")
assert [read(picture, each) for each in passages(picture)] == [
    ["Home Is Where", "The Key Is."],
    ["Worked At No. 12, 2027"],
]

assert read_inventory(checked(WEEKLY, inventory=True)) == [
    ["1.4 kg", "milk", "6 eggs"],
    ["450 g", "leeks"],
    ["5.0 kg Heaviest", "5 kg potatoes"],
    ["1.3 kg", "wine"],
    ["500 g", "quince paste"],
    ["1.8 kg", "a melon"],
]

assert read_inventory(checked(["900 g rice"], inventory=True)) == [["900 g", "900 g rice"], ["900 g Heaviest", IMPULSE]]
assert read_inventory(checked(["melon"], inventory=True)) == [["1.8 kg Heaviest", "melon"]]
assert read_inventory(checked(["999.5 g rice", "999.4 g flour"], inventory=True)) == [
    ["1.0 kg Heaviest", "999.5 g rice"],
    ["999 g", "999.4 g flour"],
    ["900 g", IMPULSE],
]

foreign = ["- crème fraîche 200 g", "- 豆腐 300 g", "- ½ kg jalapeños £1.20", "- M&M’s <big bag> 1049 g"]
picture = checked(foreign, 7, "Crème  Brûlée Won’t Wait", "Café No. 9 || 2027", inventory=True)
assert [read(picture, each) for each in passages(picture)] == [["Crème Brûlée Won't", "Wait"], ["Café No. 9", "2027"]]
assert read_inventory(picture) == [
    ["200 g", "crème fraîche 200 g"],
    ["300 g", "◆◆ 300 g"],
    ["500 g", "½ kg jalapeños £1.20"],
    ["1.0 kg Heaviest", "M&M's <big bag> 1049 g"],
    ["900 g", IMPULSE],
]


def headings(picture):
    return [group[0] for group in read_inventory(picture)]


joined = ["2.5kg/5lb 8oz potatoes", "500g/1lb 2oz mince", "onions approx.3kg", "eggs x30...£5", ".5 kg flour"]
assert headings(checked(joined, inventory=True)) == ["2.5 kg", "510 g", "3.0 kg Heaviest", "1.8 kg", "500 g", "900 g"]

dozens = ["12 eggs (a dozen)", "half a dozen eggs or a dozen", "a dozen eggs x2", "2 boxes of a dozen eggs", "5 kg potatoes"]
assert headings(checked(dozens, inventory=True)) == ["720 g", "360 g", "1.4 kg", "720 g", "5.0 kg Heaviest", "900 g"]

for items, expected in [
    (["1/2 a dozen eggs", "500 g mince", "400 g melon"], ["360 g", "500 g Heaviest", "400 g"]),
    (
        ["½ a dozen eggs", "1⁄2 a dozen eggs", "¼ of a dozen eggs", "half of a dozen eggs", "1½ a dozen eggs"],
        ["360 g", "360 g", "180 g", "360 g", "1.1 kg Heaviest", "900 g"],
    ),
    (
        ["1/2 a gallon milk", "1/2 a kilo mince", "1/4 of a pound of ham", "½ an ounce yeast", "3/4 of a pint cream"],
        ["1.9 kg Heaviest", "500 g", "114 g", "14 g", "426 g", "900 g"],
    ),
    (
        ["eggs x4 £2 per 1/2 a dozen", "apples x6 £2 per ½ a kilo", "1/2 a dozen eggs £2", "2 x 1/2 a dozen eggs"],
        ["240 g", "960 g Heaviest", "360 g", "720 g", "900 g"],
    ),
    (
        ["12 eggs (a dozen)", "2 boxes of a dozen eggs", "eggs £3½ a dozen", "1/2 a loaf", "half a dozen eggs"],
        ["720 g", "720 g", "720 g", "350 g", "360 g", "900 g Heaviest"],
    ),
    (
        ["melon ½ £2 a kilo", "eggs £3 1/2 a dozen", "wine £3 1/2", "2 € (6 eggs)", "bananas £1.99p"],
        ["360 g", "1.3 kg Heaviest", "360 g", "750 g", "500 g"],
    ),
    (
        ["12 eggs (2 x 6)", "6 x 330 ml beer (6 x 330 ml)", "1 lb (16 oz) mince", "20 plums", "2% milk"],
        ["720 g", "2.0 kg", "448 g", "5.0 kg Heaviest", "1.0 kg", "900 g"],
    ),
]:
    assert headings(checked(items, inventory=True)) == expected

assert read_inventory(checked(["2 kg melon; 2 kg watermelon; tinned tomatoes"], inventory=True)) == [
    ["2.0 kg", "2 kg watermelon"],
    ["420 g", "tinned tomatoes"],
    ["2.0 kg Heaviest", "2 kg melon"],
]

assert read_inventory(checked(["1. milk\r", "- [x] 6 eggs\r", "\r", "• 3) jam\r", ""], inventory=True)) == [
    ["1.0 kg Heaviest", "milk"],
    ["360 g", "6 eggs"],
    ["450 g", "jam"],
    ["900 g", IMPULSE],
]

pasted = ["1⁄4 lb ham", "1 1⁄2 lb mince", "1⁄2 kg rice", "1 kg flour"]
picture = checked(pasted, motto="1⁄2 Way Home", signed="7⁄1⁄2027", inventory=True)
assert headings(picture) == ["114 g", "681 g", "500 g", "1.0 kg Heaviest", "900 g"]
assert [read(picture, each) for each in passages(picture)] == [["1/2 Way Home"], ["7/1/2027"]]

picture = checked(WEEKLY, motto="W" * 200)
assert read(picture, passages(picture)[0]) == ["W" * 12] * 16 + ["W" * 8]


def scribble(rng, letters, size):
    spaces = rng.choice([0, 10, 60])
    return "Å" + "".join(rng.choices(letters + " " * spaces, k=size - 2)) + "ç"


for seed, size in enumerate([1, 2, 3, 6, 11, 17, 40, 90]):
    rng = random.Random(seed)
    unparted = re.sub("[,;]", "", REPERTOIRE) + "豆÷’—"
    items = drawn_list(size, seed) + [scribble(rng, unparted, rng.randint(2, 200)) for _ in range(seed)]
    motto, signed = (scribble(rng, REPERTOIRE + "|||“–", rng.randint(2, 200)) for _ in range(2))
    checked(items, seed, motto, signed, inventory=True)

# The most that the limits allow, in the widest and the tallest letters, with a weight that wraps.
largest = ["9" * 197 + " kg"] + [f"É{n:03}" + "½Å" * 98 for n in range(199)]
picture = checked(largest, 1, "Å|" * 100, "¾" * 200, inventory=True)
assert [name_of(thing) for group in picture.all("group") for thing in group[2:]] == largest + [IMPULSE]
