test "lines, commas and semicolons all separate things" {
  expect parse("milk\r\neggs, brown  bread;tea\n") == ["milk", "eggs", "brown bread", "tea"]
}

test "bullets, boxes and numbering aren't groceries" {
  expect parse("\u{feff}- milk\n* [x] eggs\n12. jam\n3) tea\n• figs\n-")
    == ["milk", "eggs", "jam", "tea", "figs"]
}

test "amounts and repeats are kept" {
  expect parse("1,5 kg flour,2 eggs,2 eggs") == ["1,5 kg flour", "2 eggs", "2 eggs"]
}

expect parse(" \n,\t;\u{a0}").is_empty()
expect parse("•\u{feff}").is_empty()

test "no thing is blank, whatever is written" (text: Text) {
  expect parse(text).all(item => not item.is_blank())
}
