const repertoire = """
  !"#$%&'()*+,-./0123456789:;<=>?@ABCDEFGHIJKLMNOPQRSTUVWXYZ[\\]^_`abcdefghijklmnopqrstuvwxyz\{|}~ £€¢×½¼¾ÀÁÂÃÄÅÆÇÈÉÊËÌÍÎÏÐÑÒÓÔÕÖØÙÚÛÜÝÞßàáâãäåæçèéêëìíîïðñòóôõöøùúûüýþÿ
  """

fn letters() -> List<Letter> {
  repertoire.char_list().map(c => letter_for(c) else panic("there's no letter for {c}"))
    + [lozenge()]
}

// Its rows from the first cross to the last, so that two aren't told apart by their height alone.
fn Letter.shape(self) -> Text {
  rows = @chart.words().list()
  first = rows.find_where(row => row.has('#')) else return ""
  last = rows.find_last_where(row => row.has('#')) else return ""
  rows[first..=last].join(" ")
}

test "ASCII, the seven signs, the letters of Latin-1 and the lozenge all look different" {
  expect Set.of(letters().map(letter => letter.shape())).size == 95 + 7 + 62 + 1
}

test "every chart is a rectangle of one height, and only the space has a bare side" {
  for letter in letters() {
    rows = letter.chart.words().list()
    expect rows.size == 12 and rows.all(row => row.size == letter.width)
    has_sides = rows.any(row => row.starts_with("#")) and rows.any(row => row.ends_with("#"))
    expect has_sides == (letter != letter_for(' '))
  }
}

test "an accent sits above its letter, and takes the place of a dot" {
  expect letter_for('é')?.shape() == "..#. .#.. .... .##. #..# #### #... .###"
  expect letter_for('Ï')?.shape() == "#.# ... ### .#. .#. .#. .#. .#. ###"
  expect letter_for('î')?.shape() == ".#. #.# ... ##. .#. .#. .#. ###"
}

test "curly quotes and long dashes are stitched as plain ones" {
  (fancy, usual) = each(('‘', '\''), ('’', '\''), ('“', '"'), ('”', '"'), ('–', '-'), ('—', '-'))
  expect letter_for(fancy) == letter_for(usual)
}

test "nothing else can be stitched" {
  for code in 0..0x3000 {
    c = Char.of(u32(code)) else continue
    is_known = repertoire.contains("{c}") or "‘’‚‛“”„\u{201f}‒–—―\u{2044}".contains("{c}")
    expect (letter_for(c) is not none) == is_known
  }
}
