// Works out how many of a thing an entry asks for.
import ./figures { number_in }
import ./measures { unit_at }
import ./splitting { is_figure }

// A bigger number is taken to describe the packet, as in "80 tea bags".
const max_bare_count = 12.0

// A number that goes with an x multiplies the count so far. Any other replaces it, unless it's in
// dozens. With `needs_x`, a count that has no x next to it is passed over.
pub fn count_in(words: [Text], is_limited: Bool, needs_x: Bool) -> F64? {
  claim if result is some(count) { count > 0.0 }

  var count: F64? = none, is_in_dozens = false, follows_x = false
  for at, word in words {
    invariant if count is some(number) { number > 0.0 }

    if word == "x" { follows_x = true }
    if word != "dozen" and not is_figure(word) { continue }
    next = words.get(at + 1) else ""
    if is_figure(word) and (next == "%" or unit_at(words, at + 1) is not none) {
      follows_x = false
      continue
    }

    if needs_x and not is_next_to_x(words, at) { continue }
    if word == "dozen" {
      count = (count else 1.0) * 12.0
      is_in_dozens = true
      follows_x = false
      continue
    }

    multiplies = follows_x or words[at + 1..] is ["x"]
    follows_x = false
    number = number_in(word) else continue
    if is_limited and number > max_bare_count and next != "dozen" { continue }
    if is_in_dozens and not multiplies { break }
    total = if multiplies { (count else 1.0) * number } else { number }
    if total > 0.0 { count = total }  // Two tiny numbers can multiply to nothing.
  }

  count
}

// Whether an x stands next to the count that the word at `at` is part of, such as "2 dozen".
fn is_next_to_x(words: [Text], at: Size) -> Bool {
  last = if words.get(at + 1) is some("dozen") { at + 1 } else { at }
  var first = last
  if words[last] == "dozen" {
    first -= 1
    if words.get(first - 1) is some("a") { first -= 1 }  // as in "a half dozen"
  }

  words.get(first - 1) is some("x") or words.get(last + 1) is some("x")
}
