"""Reads words back from the crosses in a Picture, without looking at their titles."""
import re
from functools import cache

from viewer import SVG, Picture

ASCII = "".join(map(chr, range(33, 127)))
LATIN = "".join(chr(code) for code in range(0xC0, 0x100) if chr(code).isalpha())
REPERTOIRE = ASCII + "£€¢×½¼¾" + LATIN
LOZENGE = "◆"


class Line:
    """One line of lettering. Each of its `columns` has a bit for each row with a cross in it."""

    def __init__(self, picture, path):
        self.thread = path.get("fill")
        assert self.thread.startswith("url(#cross-")
        assert not any(each in picture.tracks for each in picture.lineage(path))
        columns = {}
        for x, y, run in re.findall(r"M(\d+) (\d+)h(\d+)v1H\1z", path.get("d")):
            for column in range(int(x), int(x) + int(run)):
                columns[column] = columns.get(column, 0) | 1 << int(y)
        self.columns = tuple(columns.get(x, 0) for x in range(max(columns) + 1))
        rows = [y for y in range(16) if any(column >> y & 1 for column in columns.values())]
        corners = [complex(0, rows[0]), complex(len(self.columns), rows[-1] + 1)]
        start, end = picture.place(path, 0, corners)
        self.left, self.top, self.right, self.bottom = start.real, start.imag, end.real, end.imag
        self.square = (self.right - self.left) / len(self.columns)

    def text(self):
        # A line starts at its highest accent, or else at the top of the capitals.
        readings = {
            reading
            for lowered in range(4)
            if lowered == 3 or any(column & 1 for column in self.columns)
            for reading in spellings(tuple(column << lowered for column in self.columns))
            if lowered == 3 or set(reading) & set(LATIN)
        }
        assert len(readings) == 1, readings
        return readings.pop()


def lines_in(picture, element):
    return [Line(picture, path) for path in element.iter(SVG + "path")]


@cache
def alphabet():
    """Learns each letter's columns by having it stitched after an H, which shows where the line is."""
    samples = {}
    lettered = REPERTOIRE.replace("|", "")
    for start in range(0, len(lettered), 60):
        batch = lettered[start : start + 60]
        picture = Picture(["tea"], 1, "--motto", "|".join("H" + c for c in batch))
        samples.update(zip(batch, lines_in(picture, picture.all("words")[0]), strict=True))

    picture = Picture(["H|", "H豆"], 1, "--inventory")
    for c, group in zip("|" + LOZENGE, picture.all("group")):
        [samples[c]] = lines_in(picture, group[-1])

    letters = {}
    for c, line in samples.items():
        lowered = 10 - line.columns[0].bit_length()
        letters[tuple(column << lowered for column in line.columns[6:])] = c
    assert len(letters) == len(REPERTOIRE) + 1, "two letters look the same"
    return letters


@cache
def spellings(columns):
    """Every way to read some columns, with one bare one between letters and four between words."""
    found = []
    for width in range(1, min(len(columns), 11) + 1):
        letter, rest = alphabet().get(columns[:width]), columns[width:]
        if letter and not rest:
            found.append(letter)
        for gap, space in (1, ""), (4, " "):
            if letter and len(rest) > gap and not any(rest[:gap]) and rest[gap]:
                found += [letter + space + more for more in spellings(rest[gap:])]
    return found
