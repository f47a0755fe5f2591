"""Checks what's carried in a Picture, and which of it the linen puckers toward."""
from viewer import SVG


def check_everything_is_carried(picture, items):
    carried = [title.text for bag in picture.all("bag") for title in bag.iter(SVG + "title")]
    if any("melon" in item for item in items):
        carried.append(picture.named["melon"].findtext(SVG + "title"))
    assert sorted(carried) == sorted(items)


def check_pucker_follows(picture, name):
    burdens = picture.all("bag") + [picture.named["melon"]]
    [heaviest] = [each for each in burdens if name in "".join(each.itertext())]
    assert picture.puckers_toward(heaviest)
