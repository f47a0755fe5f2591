// Reads a shopping list as people write one.

// Returns the things on the list, in order, without their bullets.
pub fn parse(text: Str) -> List<Text> {
  // Each entry gives one thing, unless there's nothing to it but a bullet and spaces. The claims
  // below say that none of these four steps loses anything else.
  claim result
    == entries(with_line_feeds(text.trim_prefix("\u{feff}")))
      .map(entry => without_bullet(single_spaced(entry)))
      .filter(item => not item.is_blank())

  var items = List<Text>()
  for entry in entries(with_line_feeds(text.trim_prefix("\u{feff}"))) {
    item = without_bullet(single_spaced(entry))
    if not item.is_blank() { items.push(item) }
  }

  items
}

// Turns the rarer ways to end a line into the usual one.
fn with_line_feeds(text: Str) -> Text {
  claim utf8_chars(result) == utf8_chars(text).map(c => as_read(c))

  var plain = ""
  for c in text.chars {
    invariant utf8_chars(plain) + utf8_chars(_rest).map(each => as_read(each))
      == utf8_chars(text).map(each => as_read(each))

    ends_line = c is '\u{b}' | '\u{c}' | '\u{85}' | '\u{2028}' | '\u{2029}'
    plain.push_char(if ends_line { '\n' } else { c })
  }

  plain
}

fn entries(text: Str) -> List<Str> {
  claim result == written(text, text.size)

  var found = List<Str>(), start = 0
  for at in 0..text.size {
    invariant found + [text.bytes[start..at]] == written(text, at)

    if is_separator(text.bytes, at) {
      found.push(text[start..at])
      start = at + 1
    }
  }

  found.push(text[start..])
  found
}

fn is_separator(text: [u8], at: Size) -> Bool {
  match text[at] {
    '\n' | '\r' | ';' => true
    // The comma in "1,5 kg" belongs to its number.
    ',' => not (0 < at < text.size - 1 and text[at - 1].is_digit() and text[at + 1].is_digit())
    else => false
  }
}

fn single_spaced(entry: Str) -> Text {
  claim words_in(utf8_chars(result)) == words_in(utf8_chars(entry))

  var spaced = "", is_in_word = false
  spec var done: [Int] = []
  for c in entry.chars {
    invariant done + utf8_chars(_rest) == utf8_chars(entry)
    invariant words_in(utf8_chars(spaced)) == words_in(done)
    invariant is_in_word == ends_in_word(done)
    invariant if spaced.is_empty() { not is_in_word } else { ends_in_word(utf8_chars(spaced)) }

    spec done = done + [Int(c)]
    if not c.is_space() {
      if not is_in_word and not spaced.is_empty() { spaced.push(' ') }
      spaced.push_char(c)
    }

    is_in_word = not c.is_space()
  }

  spaced
}

fn without_bullet(entry: Str) -> Text {
  claim entry.bytes.ends_with(result) and is_lead_in(entry, entry.size - result.size)

  var rest = entry
  while after_marker(rest) is some(unmarked) {
    // All that has gone so far is lead-in, and each turn adds a marker and the spaces after it.
    invariant entry.bytes.ends_with(rest) and is_lead_in(entry, entry.size - rest.size)

    rest = unmarked.trim_start()
    proof lead_in_grows(entry, entry.size - unmarked.size, entry.size - rest.size)
  }

  rest
}

const bullets: List<Text> = ["-", "*", "+", "•", "◦", "·", "\u{2013}", "\u{2014}"]
const boxes: List<Text> = ["[ ]", "[]", "[x]", "[X]", "☐", "☑", "✓"]
const digits = ascii_set("0123456789")

// What follows the bullet, box or numbering that the text starts with, if it has one.
fn after_marker(text: Str) -> Str? {
  claim if result is some(rest) {
    text.bytes.ends_with(rest) and is_marker(text, text.size - rest.size)
  }

  for mark in bullets + boxes {
    if text.strip_prefix(mark) is some(rest) { return rest }
  }

  end = text.bytes.skip(0, digits)
  is_amount = text.get(end + 1) is some('0'..='9' | '.')  // as in "1.5 kg" and "6...eggs"
  match text.get(end) {
    some(')') if end > 0 => text[end + 1..]
    some('.') if end > 0 and not is_amount => text[end + 1..]
    else => none
  }
}

// The rest says, for the claims above, what reading a list may and may not drop.

// Besides LF and CR, Unicode ends a line at VT, FF, NEL, LS and PS.
spec fn as_read(c: Int) -> Int {
  if c is 0xb | 0xc | 0x85 | 0x2028 | 0x2029 { 0xa } else { c }
}

// What the shopper wrote between separators, in the first `end` bytes. Each byte either starts a
// new entry or is added to the last one.
spec fn written(text: [u8], end: Int) -> [[u8]] {
  claim result.size > 0

  if end <= 0 or end > text.size { return [[]] }
  before = written(text, end - 1)
  last = before.size - 1
  if separates(text, end - 1) {
    before + [[]]
  } else {
    before[..last] + [before[last] + [text[end - 1]]]
  }
}

spec fn separates(text: [u8], at: Int) -> Bool {
  is_in_number = text.get(at - 1) is some('0'..='9') and text.get(at + 1) is some('0'..='9')
  text.get(at) is some('\n' | '\r' | ';') or (text.get(at) is some(',') and not is_in_number)
}

// The runs of characters between spaces.
spec fn words_in(chars: [Int]) -> [[Int]] {
  claim if ends_in_word(chars) { result.size > 0 }

  last = chars.last() else return []
  earlier = chars[..chars.size - 1]
  words = words_in(earlier)
  if is_white_space(last) { return words }
  if not ends_in_word(earlier) { return words + [[last]] }
  words[..words.size - 1] + [words[words.size - 1] + [last]]
}

spec fn ends_in_word(chars: [Int]) -> Bool {
  chars.last() is some(last) and not is_white_space(last)
}

spec fn is_white_space(c: Int) -> Bool {
  is_blank_char(c) and c is not 0x200b..=0x200d | 0x2060 | 0xfeff
}

// The first `end` bytes are nothing but numbering, bullets, boxes and spaces.
spec fn is_lead_in(text: [u8], end: Int) -> Bool {
  decreases end

  if end <= 0 or end > text.size { return end == 0 }
  any at in 0..end {
    is_marker_or_space(text[at..], end - at) and is_lead_in(text, at)
  }
}

spec fn is_marker_or_space(text: [u8], end: Int) -> Bool {
  0 <= end <= text.size and (is_marker(text, end) or every c in text[..end] { c.is_space() })
}

spec fn is_marker(text: [u8], end: Int) -> Bool {
  0 < end <= text.size and (is_bullet_or_box(text[..end]) or is_item_number(text, end))
}

// Such as "12." or "3)", but not the "1." of "1.5 kg" or the "6." of "6...eggs".
spec fn is_item_number(text: [u8], end: Int) -> Bool {
  1 < end <= text.size
    and (text[end - 1] == ')'
      or (text[end - 1] == '.' and text.get(end) is not some('0'..='9' | '.')))
    and every c in text[..end - 1] { '0' <= c <= '9' }
}

spec fn is_bullet_or_box(text: [u8]) -> Bool {
  ["-", "*", "+", "•", "◦", "·", "\u{2013}", "\u{2014}"].any(bullet => text == bullet)
    or ["[ ]", "[]", "[x]", "[X]", "☐", "☑", "✓"].any(box => text == box)
}

proof fn lead_in_grows(text: [u8], from: Int, to: Int) {
  require 0 <= from <= to <= text.size
  require is_lead_in(text, from), is_marker_or_space(text[from..], to - from)
  claim is_lead_in(text, to)
}
