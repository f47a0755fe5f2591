// Guesses what a thing on the list is, and what it weighs.
import ./groceries/counts { Counted, count_in }
import ./groceries/kinds { Kind, is_sold_singly, kind_in }
import ./groceries/measures { measure_in }
import ./groceries/numbers { in_figures }
import ./groceries/prices { without_prices }
import ./groceries/splitting { entry_of, is_mark }

pub fn kind_of(item: Str) -> Kind { kind_in(entry_of(item).words) }

// Understands "potatoes", "6 eggs", "a dozen eggs", "1½kg flour" and "2 x 1.5 l water".
pub fn grams_of(item: Str) -> F64 {
  // So it's never NaN, which would be neither heavier nor lighter than anything.
  claim result >= 0.0

  // Prices go first. Then what's on either side of one reads as if it weren't there, and a price's
  // own fraction can't take the "a dozen" after it.
  marked = in_figures(without_prices(entry_of(item)))

  // Marks go last. They part a whole number from a fraction and pounds from ounces, but they don't
  // part a count from its x.
  words = marked.filter(word => not is_mark(word))
  kind = kind_in(words)
  measure = measure_in(marked)
  match count_in(words, counted_in(words, kind, measure)) {
    some(count) => count * (measure else kind.each)
    none => measure else kind.usual
  }
}

// "12 eggs 700g" are 700 g, and "80 tea bags" are one packet, but "30 eggs" are thirty.
fn counted_in(words: [Text], kind: Kind, measure: F64?) -> Counted {
  if measure is not none { return :next_to_x }
  if is_sold_singly(kind, words) { :all } else { :small_or_in_dozens }
}
