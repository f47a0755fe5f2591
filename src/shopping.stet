// Reads a shopping list as people write one.
import unicode

// Returns the things on the list, in order, without their bullets.
pub fn parse(text: Str) -> List<Text> {
  var items = List<Text>()
  for entry in entries(text.trim_prefix("\u{feff}")) {
    words = unicode.split_where(entry, c => c.is_space()).filter(word => not word.is_empty())
    item = without_bullet(words.join(" "))
    if not item.is_blank() { items.push(item) }
  }

  items
}

fn entries(text: Str) -> List<Str> {
  var found = List<Str>(), start = 0
  for at in 0..text.size {
    if is_separator(text.bytes, at) {
      found.push(text[start..at])
      start = at + 1
    }
  }

  found.push(text[start..])
  found
}

fn is_separator(text: [u8], at: Size) -> Bool {
  match text[at] {
    '\n' | '\r' | ';' => true
    // The comma in "1,5 kg" belongs to its number.
    ',' => not (0 < at < text.size - 1 and text[at - 1].is_digit() and text[at + 1].is_digit())
    else => false
  }
}

fn without_bullet(entry: Str) -> Text {
  var rest = entry
  if entry.cut(' ') is (first, some(after)) and is_numbering(first) { rest = after }
  for bullet in ["-", "*", "•", "[ ]", "[]", "[x]", "[X]"] {
    rest = rest.trim_prefix(bullet).trim()
  }

  rest
}

fn is_numbering(word: Str) -> Bool {
  digits = word.strip_suffix(".") else word.strip_suffix(")") else return false
  digits.to_u64() is not none
}
