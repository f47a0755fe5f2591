// Takes the prices out of an entry, along with what they're per.
import ./figures { ends_in_fraction, is_digits, is_fraction, is_mixed_number, ungrouped }
import ./numbers { article_end, half_end, is_a_dozen, unit_or_dozen_end }
import ./splitting { Entry, is_figure, is_letters, past_marks }

pub fn without_prices(entry: Entry) -> List<Text> {
  var prices = Set<Int>(), next_price = entry.words.size, last_letters: Int? = none

  // This goes backward, so that in "9 € 8€" the first sign finds the 8 already taken.
  for at, word in reverse entry.words {
    if last_letters is none and is_letters(word) { last_letters = at }
    (start, sum_end) = sum_at(entry, at, next_price, last_letters is not none) else continue
    end = price_end(entry.words[..next_price], sum_end)
    for part in start..end { prices.add(part) }
    next_price = start

    // Letters in a price, as in "99p per kg", don't count.
    if last_letters is some(last) and last < end { last_letters = none }
  }

  var rest = List<Text>()
  for at, word in entry.words {
    if not prices.has(at) { rest.push(word) }
  }

  rest
}

// Where the sum of money starts and ends, if the word at `at` is the sign of one.
fn sum_at(entry: Entry, at: Size, next_price: Int, letters_follow: Bool) -> (Int, Int)? {
  if is_small_change(entry, at) { return (number_start(entry.words, at), at + 1) }
  if entry.words[at] is not "£" | "$" | "€" { return none }

  next = entry.words.get(at + 1) else ""
  touches_next = entry.attached.has(at + 1)
  if entry.words[at] == "€"
      and touches_number(entry, at)
      and touches_next
      and next.get(0) is some('0'..='9') {
    return (number_start(entry.words, at), at + 2)
  }

  // In "£1.99p", both signs have the same number.
  is_next_free = at + 1 < next_price or (touches_next and is_small_change(entry, at + 2))
  looks_ahead = touches_next or not touches_number(entry, at)
  if looks_ahead and is_next_free and is_figure(next) {
    has_fraction = is_digits(ungrouped(next))
      and is_price_fraction(entry.words[..next_price], at + 2, letters_follow)
    return (at, if has_fraction { at + 3 } else { at + 2 })
  }

  if is_figure(entry.words.get(at - 1) else "") {
    (number_start(entry.words, at), at + 1)
  } else {
    none
  }
}

// The half is part of the price in "wine £3 1/2", "£3 1/2 per kg" and "£3 1/2/100g", but not in
// "£3 1/2 kg flour".
fn is_price_fraction(words: [Text], at: Int, letters_follow: Bool) -> Bool {
  word = words.get(at) else return false
  if is_fraction(word) {
    return not letters_follow or rate_end(words, at + 1) is not none
  }

  word.cut_last('/') is (fraction, some(_)) and is_fraction(fraction)
}

fn is_small_change(entry: Entry, at: Int) -> Bool {
  entry.words.get(at) is some("p" | "¢") and touches_number(entry, at)
}

// Whether the word at `at` is written straight after a digit or a fraction.
fn touches_number(entry: Entry, at: Int) -> Bool {
  entry.attached.has(at)
    and entry.words.get(at - 1)?.chars.last() is some('0'..='9' | '¼' | '½' | '¾')
}

// Where the number starts that ends at `end`.
fn number_start(words: [Text], end: Int) -> Int {
  if is_mixed_number(words, end - 2) { end - 2 } else { end - 1 }
}

// Where a price ends, with whatever it's per, given where its sum of money does.
fn price_end(words: [Text], sum_end: Int) -> Int {
  if rate_end(words, sum_end) is some(end) { return end }

  // A slash between digits is part of their word, as in "£2/100g". The first slash of
  // "£3 1/2/100g" is the sum's own.
  last = words.get(sum_end - 1) else ""
  has_fraction = is_figure(words.get(sum_end - 2) else "")
  (_, per) = if has_fraction { last.cut_last('/') } else { last.cut('/') }
  if per is some(number) { counted_quantity_end(words, sum_end - 1, number) } else { sum_end }
}

// Where a "per 100 g" or a "/dozen" ends, if one starts at `from`.
fn rate_end(words: [Text], from: Int) -> Int? {
  at = past_marks(words, from)
  if words.get(at) is some("per" | "/") { quantity_end(words, at + 1) } else { none }
}

// Where a number, a unit or "dozen", or a number with one of those, ends.
fn quantity_end(words: [Text], from: Int) -> Int? {
  at = past_marks(words, from)
  word = try words.get(at)
  if is_a_dozen(words, at) { return unit_or_dozen_end(words, at + 1) }
  if not is_figure(word) { return unit_or_dozen_end(words, half_end(words, at) else at) }
  counted_quantity_end(words, at, word)
}

// The same, for one that starts with `number`, which is all or the end of the word at `at`.
fn counted_quantity_end(words: [Text], at: Int, number: Str) -> Int {
  (_, after_slash) = number.cut_last('/')
  is_mixed =
    is_digits(ungrouped(after_slash else number)) and is_fraction(words.get(at + 1) else "")
  end = if is_mixed { at + 2 } else { at + 1 }
  has_fraction = is_mixed or ends_in_fraction(number)
  article = if has_fraction { article_end(words, past_marks(words, end)) } else { none }
  unit_or_dozen_end(words, article else end) else end
}
