fn words_of(text: Str) -> List<Word> {
  text.words().map(word => word.char_list().filter_map(c => glyphs.letter_for(c)))
}

fn lines_of(texts: [Str]) -> List<Line> { texts.map(text => words_of(text)) }

// An H is five crosses wide, so "HH" is 11, and "HH HH" is 26.
test "a line wraps at a space, and only once it's too wide" {
  expect wrap(words_of("HH HH H"), 26) == lines_of(["HH HH", "H"])
  expect wrap(words_of("HH HH H"), 25) == lines_of(["HH", "HH H"])
}

test "a word is split only if it's too wide for a line of its own" {
  expect wrap(words_of("A BCDE F"), 23) == lines_of(["A", "BCDE", "F"])
  expect wrap(words_of("A BCDE F"), 22) == lines_of(["A", "BCD", "E F"])
}

test "the widest letter fits the narrowest line" {
  expect wrap(words_of("½¾"), 11) == lines_of(["½", "¾"])
}

test "the pieces of a word never share a line" (word: Word, room: Room) {
  expect wrap([word], room).all(line => line.size == 1)
}
