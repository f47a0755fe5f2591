// Takes the prices out of an entry, along with what they're per.
import ./figures { is_fraction, is_whole }
import ./numbers { article_end, mixed_number, number_from, unit_or_dozen_end }
import ./splitting { Entry, is_figure, is_letters, past_marks }

pub fn without_prices(entry: Entry) -> List<Text> {
  var prices = Set<Int>(), next_price = entry.words.size, last_letters: Int? = none

  // This goes backward, so that in "9 € 8€" the first sign finds the 8 already taken.
  for at, word in reverse entry.words {
    if last_letters is none and is_letters(word) { last_letters = at }
    sum = sum_at(entry, at, next_price, last_letters is not none) else continue
    end = price_end(entry.words[..next_price], sum)
    for part in sum.start..end { prices.add(part) }
    next_price = sum.start

    // Letters in a price, as in "99p per kg", don't count.
    if last_letters is some(last) and last < end { last_letters = none }
  }

  var rest = List<Text>()
  for at, word in entry.words {
    if not prices.has(at) { rest.push(word) }
  }

  rest
}

// Where a sum of money is among the words. A slash between digits doesn't end a word, so its last
// one may run on into what it's per. Then `per` is that part, such as the 100 of "£2/100g".
data Sum { start: Int, end: Int, per: Str? = none }

// The sum of money whose sign is the word at `at`, if that's a sign.
fn sum_at(entry: Entry, at: Size, next_price: Int, letters_follow: Bool) -> Sum? {
  words = entry.words[..]
  if is_small_change(entry, at) { return Sum { start: number_start(words, at), end: at + 1 } }
  if words[at] is not "£" | "$" | "€" { return none }

  next = words.get(at + 1) else ""
  touches_next = entry.attached.has(at + 1)
  touches_both = touches_next and touches_number(entry, at)
  if words[at] == "€" and touches_both and next.get(0) is some('0'..='9') {
    return Sum { start: number_start(words, at), end: at + 2, per: next.cut('/').1 }
  }

  // In "£1.99p", both signs have the same number.
  is_next_free = at + 1 < next_price or (touches_next and is_small_change(entry, at + 2))
  looks_ahead = touches_next or not touches_number(entry, at)
  if looks_ahead and is_next_free and is_figure(next) {
    if is_whole(next) and is_price_fraction(words[..next_price], at + 2, letters_follow) {
      // The first slash of "£3 1/2/100g" is the fraction's own.
      return Sum { start: at, end: at + 3, per: words[at + 2].cut_last('/').1 }
    }

    return Sum { start: at, end: at + 2, per: next.cut('/').1 }
  }

  if not is_figure(words.get(at - 1) else "") { return none }
  Sum { start: number_start(words, at), end: at + 1 }
}

// The half is part of the price in "wine £3 1/2", "£3 1/2 per kg" and "£3 1/2/100g", but not in
// "£3 1/2 kg flour".
fn is_price_fraction(words: [Text], at: Int, letters_follow: Bool) -> Bool {
  word = words.get(at) else return false
  if is_fraction(word) {
    return not letters_follow or rate_end(words, at + 1) is not none
  }

  word.cut_last('/') is (fraction, some(_)) and is_fraction(fraction)
}

fn is_small_change(entry: Entry, at: Int) -> Bool {
  entry.words.get(at) is some("p" | "¢") and touches_number(entry, at)
}

// Whether the word at `at` is written straight after a digit or a fraction.
fn touches_number(entry: Entry, at: Int) -> Bool {
  entry.attached.has(at)
    and entry.words.get(at - 1)?.chars.last() is some('0'..='9' | '¼' | '½' | '¾')
}

// Where the figures start that end at `end`.
fn number_start(words: [Text], end: Int) -> Int {
  is_mixed = words.get(end - 2) is some(whole) and mixed_number(whole, words, end - 1) is not none
  if is_mixed { end - 2 } else { end - 1 }
}

// Where a price ends, with whatever it's per.
fn price_end(words: [Text], sum: Sum) -> Int {
  if rate_end(words, sum.end) is some(end) { return end }
  per = sum.per else return sum.end
  quantity_end(per, words, sum.end - 1) else sum.end
}

// Where a "per 100 g" or a "/dozen" ends, if one starts at `from`.
fn rate_end(words: [Text], from: Int) -> Int? {
  joint = past_marks(words, from)
  if words.get(joint) is not some("per" | "/") { return none }
  at = past_marks(words, joint + 1)
  quantity_end(try words.get(at), words, at)
}

// Where a number, a unit or "dozen", or a number with one of those, ends. It begins with `first`,
// which is all or the end of the word at `at`.
fn quantity_end(first: Str, words: [Text], at: Int) -> Int? {
  // Here any slash may mean per, so a mixed number can start after one, as in "£1/2/1 1/2 kg".
  (_, after_slash) = first.cut_last('/')
  mixed = if after_slash is some(whole) { mixed_number(whole, words, at + 1) } else { none }
  number = (mixed else number_from(first, words, at + 1)) else return unit_or_dozen_end(words, at)

  // Dots end a price, though they don't part an amount's fraction from its article.
  article = if number.has_fraction {
    article_end(words, past_marks(words, number.end))
  } else {
    none
  }

  unit_or_dozen_end(words, article else number.end) else number.end
}
