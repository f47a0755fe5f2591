// Reads a number that may take several words, such as "1 1/2", "half a" or "a dozen". An amount and
// what a price is per are both read by `number_from`.
import ./figures { ends_in_fraction, is_fraction, is_whole }
import ./measures { unit_at }
import ./splitting { is_figure, is_punctuation, past_marks, past_punctuation }

// `figure` is the number as one word, and `end` is where the words that gave it end.
pub data Number { figure: Text, end: Int, has_fraction: Bool }

// The number that `first` begins, if it begins one. The words after it start at `next`.
pub fn number_from(first: Str, words: [Text], next: Int) -> Number? {
  if is_figure(first) {
    if mixed_number(first, words, next) is some(mixed) { return mixed }
    return Number { figure: first, end: next, has_fraction: ends_in_fraction(first) }
  }

  if first is not "a" | "half" { return none }
  after = past_marks(words, next)
  is_dozen_next = words.get(after) is some("dozen")
  if first == "a" {
    return if is_dozen_next { Number { figure: "1", end: next, has_fraction: false } } else { none }
  }

  // This is "half dozen", "half a kilo" or "half of an ounce".
  end = if is_dozen_next { after } else { try article_end(words, after) }
  Number { figure: "½", end, has_fraction: true }
}

// A whole number with the fraction that's at `next`, as in "1 1/2".
pub fn mixed_number(whole: Str, words: [Text], next: Int) -> Number? {
  fraction = try words.get(next)
  if not (is_fraction(fraction) and is_whole(whole)) { return none }
  Number { figure: "{whole} {fraction}", end: next + 1, has_fraction: true }
}

// Where the "a", "an", "of a" or "of an" at `from` ends, if a unit or "dozen" comes next.
pub fn article_end(words: [Text], from: Int) -> Int? {
  at = if words.get(from) is some("of") { past_marks(words, from + 1) } else { from }
  if words.get(at) is not some("a" | "an") { return none }
  if unit_or_dozen_end(words, at + 1) is none { none } else { at + 1 }
}

pub fn unit_or_dozen_end(words: [Text], from: Int) -> Int? {
  at = past_marks(words, from)
  if words.get(at) is some("dozen") { at + 1 } else { unit_at(words, at)?.1 }
}

// Writes each amount in the one way that measures and counts are read: as a single figure, with no
// article before its unit. So "2 * half a dozen" becomes "2", "x", "½" and "dozen".
pub fn in_figures(words: [Text]) -> List<Text> {
  var plain = List<Text>(), at = 0
  while words.get(at) is some(word) {
    number = amount_at(words, at) else {
      // Every "dozen" gets a number of its own, so that it never takes an earlier count for one.
      if word == "dozen" and not ends_in_figure(plain) { plain.push("1") }
      plain.push(word)
      at += 1
      continue
    }

    plain.push(number.figure)
    at = number.end
    if words.get(at) is some("*") and amount_at(words, at + 1) is not none {
      plain.push("x")
      at += 1
    } else if number.has_fraction {
      gap_end = past_punctuation(words, at)
      plain.extend(words[at..gap_end])
      at = article_end(words, gap_end) else gap_end
    }
  }

  plain
}

// In an amount, a "half" adds to a whole number just as a ½ does, so "2 half a gallon" is 2½.
fn amount_at(words: [Text], at: Int) -> Number? {
  number = try number_from(try words.get(at), words, at + 1)
  if words.get(number.end) is some("half")
      and is_whole(number.figure)
      and number_from("half", words, number.end + 1) is some(half) {
    return Number { ..half, figure: "{number.figure} {half.figure}" }
  }

  number
}

fn ends_in_figure(words: [Text]) -> Bool {
  words.last_where(word => not is_punctuation(word)) is some(last) and is_figure(last)
}
