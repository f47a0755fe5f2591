#!/usr/bin/env python3
"""Reads the motto, the inventory and the signature back from the built program's crosses."""
import random
import re

from inscription import IMPULSE, checked, passages, read, read_inventory
from lists import drawn_list, name_of
from reader import REPERTOIRE

WEEKLY = ["milk", "6 eggs", "leeks", "5 kg potatoes", "wine", "a melon", "quince paste"]

picture = checked(WEEKLY, motto="Home Is Where|The Key Is.", signed="Worked At No. 12, 2027")
assert [read(picture, each) for each in passages(picture)] == [
    ["Home Is Where", "The Key Is."],
    ["Worked At No. 12, 2027"],
]

assert read_inventory(checked(WEEKLY, inventory=True)) == [
    ["1.4 kg", "milk", "6 eggs"],
    ["450 g", "leeks"],
    ["5.0 kg Heaviest", "5 kg potatoes"],
    ["1.3 kg", "wine"],
    ["500 g", "quince paste"],
    ["1.8 kg", "a melon"],
]

assert read_inventory(checked(["900 g rice"], inventory=True)) == [["900 g", "900 g rice"], ["900 g Heaviest", IMPULSE]]
assert read_inventory(checked(["melon"], inventory=True)) == [["1.8 kg Heaviest", "melon"]]
assert read_inventory(checked(["999.5 g rice", "999.4 g flour"], inventory=True)) == [
    ["1.0 kg Heaviest", "999.5 g rice"],
    ["999 g", "999.4 g flour"],
    ["900 g", IMPULSE],
]

foreign = ["- crème fraîche 200 g", "- 豆腐 300 g", "- ½ kg jalapeños £1.20", "- M&M’s <big bag> 1049 g"]
picture = checked(foreign, 7, "Crème  Brûlée Won’t Wait", "Café No. 9 || 2027", inventory=True)
assert [read(picture, each) for each in passages(picture)] == [["Crème Brûlée Won't", "Wait"], ["Café No. 9", "2027"]]
assert read_inventory(picture) == [
    ["200 g", "crème fraîche 200 g"],
    ["300 g", "◆◆ 300 g"],
    ["500 g", "½ kg jalapeños £1.20"],
    ["1.0 kg Heaviest", "M&M's <big bag> 1049 g"],
    ["900 g", IMPULSE],
]

assert read_inventory(checked(["2 kg melon; 2 kg watermelon; tinned tomatoes"], inventory=True)) == [
    ["2.0 kg", "2 kg watermelon"],
    ["420 g", "tinned tomatoes"],
    ["2.0 kg Heaviest", "2 kg melon"],
]

assert read_inventory(checked(["1. milk\r", "- [x] 6 eggs\r", "\r", "• 3) jam\r", ""], inventory=True)) == [
    ["1.0 kg Heaviest", "milk"],
    ["360 g", "6 eggs"],
    ["450 g", "jam"],
    ["900 g", IMPULSE],
]

picture = checked(["1⁄4 lb ham"], motto="1⁄2 Way Home", signed="7⁄1⁄2027", inventory=True)
assert [read(picture, each) for each in passages(picture)] == [["1/2 Way Home"], ["7/1/2027"]]

picture = checked(WEEKLY, motto="W" * 200)
assert read(picture, passages(picture)[0]) == ["W" * 12] * 16 + ["W" * 8]


def scribble(rng, letters, size):
    spaces = rng.choice([0, 10, 60])
    return "Å" + "".join(rng.choices(letters + " " * spaces, k=size - 2)) + "ç"


for seed, size in enumerate([1, 2, 3, 6, 11, 17, 40, 90]):
    rng = random.Random(seed)
    unparted = re.sub("[,;]", "", REPERTOIRE) + "豆÷’—"
    items = drawn_list(size, seed) + [scribble(rng, unparted, rng.randint(2, 200)) for _ in range(seed)]
    motto, signed = (scribble(rng, REPERTOIRE + "|||“–", rng.randint(2, 200)) for _ in range(2))
    checked(items, seed, motto, signed, inventory=True)

# The most that the limits allow, in the widest and the tallest letters, with a weight that wraps.
largest = ["9" * 197 + " kg"] + [f"É{n:03}" + "½Å" * 98 for n in range(199)]
picture = checked(largest, 1, "Å|" * 100, "¾" * 200, inventory=True)
assert [name_of(thing) for group in picture.all("group") for thing in group[2:]] == largest + [IMPULSE]
