// Reads a number that's written in figures, such as "1,5", "1/2" or "1½".

pub fn number_in(figure: Str) -> F64? {
  claim if result is some(number) { number > 0.0 }

  spelled = figure.replace("¼", " 1/4").replace("½", " 1/2").replace("¾", " 3/4")
  number = spelled.words().filter_map(term => quotient_in(term)).sum()
  if number > 0.0 and number.is_finite() { number } else { none }
}

fn quotient_in(term: Str) -> F64? {
  (above, below) = term.cut('/')
  (try above.replace(",", ".").to_float()) / (try (below else "1").to_float())
}

const digits = ascii_set("0123456789")

// Drops each comma that has exactly three digits after it.
pub fn ungrouped(figure: Str) -> Text {
  var plain = ""
  for at, piece in figure.split(',').list() {
    if at > 0 and piece.bytes.skip(0, digits) != 3 { plain.push(',') }
    plain.add(piece)
  }

  plain
}

// As "12" and "1,500" are.
pub fn is_whole(word: Str) -> Bool { is_digits(ungrouped(word)) }

fn is_digits(word: Str) -> Bool {
  not word.is_empty() and word.bytes.all(byte => byte.is_digit())
}

pub fn is_fraction(word: Str) -> Bool {
  if word is "¼" | "½" | "¾" { return true }
  (above, some(below)) = word.cut('/') else return false
  is_digits(above) and is_digits(below.trim_suffix(".")) and number_in(word) is not none
}

// As "1/2" and "1½" do.
pub fn ends_in_fraction(word: Str) -> Bool {
  word.chars.last() is some('¼' | '½' | '¾') or is_fraction(word)
}
