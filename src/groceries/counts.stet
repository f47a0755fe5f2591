// Works out how many of a thing an entry asks for.
import ./figures { number_in }
import ./measures { unit_at }
import ./splitting { is_figure }

// Which of an entry's numbers are counts, apart from any measure or percentage.
pub type Counted = next_to_x | small_or_in_dozens | all

// A bigger number is taken to describe the packet, as in "80 tea bags".
const max_small_count = 12.0

// What a word does to the count so far.
type Step = times(F64) | instead(F64) | dozen

pub fn count_in(words: [Text], counted: Counted) -> F64? {
  claim if result is some(count) { count > 0.0 }

  var count: F64? = none, is_in_dozens = false
  for step in steps_in(words, counted) {
    invariant if count is some(number) { number > 0.0 }

    if step is :dozen { is_in_dozens = true }
    total = match step {
      :dozen => (count else 1.0) * 12.0
      :times(number) => (count else 1.0) * number
      :instead(_) if is_in_dozens => break  // As in "a dozen eggs size 2", that's final.
      :instead(number) => number
    }

    if total > 0.0 { count = total }  // Two tiny numbers can multiply to nothing.
  }

  count
}

// An x goes with the next number, or with the one before it if it ends the entry.
fn steps_in(words: [Text], counted: Counted) -> List<Step> {
  var steps = List<Step>(), follows_x = false
  for at, word in words {
    if word == "x" { follows_x = true }
    if word != "dozen" and not is_figure(word) { continue }
    if is_measure_or_percentage(words, at) {
      follows_x = false
      continue
    }

    // A number that's passed over here leaves any x for the next one.
    if counted == :next_to_x and not is_next_to_x(words, at) { continue }
    if word == "dozen" {
      steps.push(:dozen)
    } else if number_counted(words, at, counted) is some(number) {
      has_x = follows_x or words[at + 1..] is ["x"]
      steps.push(if has_x { :times(number) } else { :instead(number) })
    }

    follows_x = false
  }

  steps
}

fn is_measure_or_percentage(words: [Text], at: Size) -> Bool {
  is_figure(words[at]) and (words.get(at + 1) is some("%") or unit_at(words, at + 1) is not none)
}

fn number_counted(words: [Text], at: Size, counted: Counted) -> F64? {
  number = try number_in(words[at])
  is_small_or_in_dozens = number <= max_small_count or words.get(at + 1) is some("dozen")
  if counted == :small_or_in_dozens and not is_small_or_in_dozens { none } else { number }
}

// Whether an x stands next to the count that the word at `at` is part of, such as "2 dozen".
fn is_next_to_x(words: [Text], at: Size) -> Bool {
  last = if words.get(at + 1) is some("dozen") { at + 1 } else { at }
  var first = last
  if words[last] == "dozen" {
    first -= 1
    if words.get(first - 1) is some("a") { first -= 1 }  // as in "a half dozen"
  }

  words.get(first - 1) is some("x") or words.get(last + 1) is some("x")
}
