// Reads units, and the weight that a number with a unit stands for.
import ./figures { number_in, ungrouped }
import ./splitting { is_among, is_figure, past_marks, past_stop }

// Before a unit that `groups` thousands, 1,500 is 1500. Before any other, it's one and a half.
pub table Unit | grams: F64 | groups: Bool | words: Str {
  milligram    | 0.001      | true         | "mg"
  gram         | 1          | true         | "g gr gram ml millilitre milliliter"
  centilitre   | 10         | false        | "cl"
  kilogram     | 1000       | false        | "kg kilo kilogram l litre liter"
  ounce        | 28         | false        | "oz ounce"
  fluid_ounce  | 28         | false        | "floz fluidounce"
  pound        | 454        | false        | "lb pound"
  pint         | 568        | false        | "pt pint"
  gallon       | 3785       | false        | "gal gallon"
}

// The grams of the last number that has a unit. Ounces straight after pounds add to them. This
// needs the marks, to tell "1 lb 8 oz" from "1 lb (16 oz)".
pub fn measure_in(words: [Text]) -> F64? {
  claim if result is some(grams) { grams > 0.0 }

  var measure: F64? = none, pounds_end: Int? = none
  for at, word in words {
    if not is_figure(word) { continue }
    (unit, end) = unit_at(words, at + 1) else continue
    number = number_in(if unit.groups { ungrouped(word) } else { word }) else continue
    pounds = if unit == :ounce and pounds_end == at { measure } else { none }
    grams = (pounds else 0.0) + number * unit.grams
    if grams > 0.0 {
      measure = grams
      pounds_end = if unit == :pound { end } else { none }
    }
  }

  measure
}

// The unit that's named next, and where its name ends, with any full stop.
pub fn unit_at(words: [Text], from: Int) -> (Unit, Int)? {
  first = past_marks(words, from)
  word = try words.get(first)
  last = if word is "fl" | "fluid" { past_marks(words, past_stop(words, first + 1)) } else { first }
  name = if last == first { word } else { "{word}{try words.get(last)}" }
  unit = try Unit.all.first_where(each => is_among(name, each.words))
  (unit, past_stop(words, last + 1))
}
