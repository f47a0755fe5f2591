test "a bar starts a line, empty lines are dropped, and white space only parts words" {
  passage = read("| Home \t\n Is\u{a0}Where || |The Key|")
  expect passage.lines.map(line => line.map(word => word.size)) == [[4, 2, 5], [3, 3]]
  expect passage.lines == read("Home Is Where|The Key").lines
}

test "what was written is kept, for the pointer" {
  expect read("Won’t  |Wait").written == "Won’t  |Wait"
}

test "an accent may be typed apart from its letter" {
  expect read("Cafe\u{301}").lines == read("Café").lines
}

test "the fraction slash is stitched as a slash, and kept for the pointer" {
  written = "1\u{2044}2 Way Home"
  expect each(name(written), read(written)) == Passage { ..read("1/2 Way Home"), written }
}

test "there has to be something to stitch" {
  expect read(each("", " ", " | ", "||\u{3000}\n")) fails :nothing_to_stitch
}

test "the first character that can't be stitched is named" {
  character = each("豆", "÷", "ő", "x\u{301}", "\u{1}", "\u{200b}", "🇬🇧")
  _ = read("Mind|The {character} 腐") catch problem {
    expect problem == :unstitchable(character)
    return
  }

  panic("it wasn't refused")
}

test "the limit is 200 characters as typed, whatever their bytes" {
  character = each("W", "é", "e\u{301}", "€")
  expect read(character.repeat(200)).lines[0][0].size == 200
  expect read(character.repeat(200) + each("W", " ", "|")) fails :too_long
}

test "in a thing, each character that can't be stitched is one lozenge" {
  lozenge = glyphs.lozenge()
  expect name("豆腐 300 g").lines == [[[lozenge, lozenge]] + read("300 g").lines[0]]
  expect name(each("÷", "ő", "\u{1}", "🇬🇧", "\u{2764}\u{fe0f}")).lines == [[[lozenge]]]
}

test "a bar in a thing is stitched" { expect name("a|b").lines[0][0][1] == glyphs.letter_for('|') }

test "a letter isn't lost to an invisible mark after it" {
  expect name("milk{each("\u{200c}", "\u{200d}", "\u{fe0f}")}").lines == name("milk").lines
}
