// Reads a number that takes several words, such as "1 1/2", "half a" or "a dozen".
import ./figures { ends_in_fraction, is_mixed_number }
import ./measures { unit_at }
import ./splitting { is_figure, is_punctuation, past_marks }

// Makes "1/2 dozen" of "1/2 a dozen", and "¼ pound" of "¼ of a pound".
pub fn without_articles(words: [Text]) -> List<Text> {
  var rest = List<Text>(), kept_from = 0
  for at, word in words {
    if not ends_in_fraction(word) { continue }
    if words.get(at + 1) is some("*") and is_a_dozen(words, at + 2) { continue }  // That's an x.
    var start = at + 1
    while words.get(start) is some(next) and is_punctuation(next) { start += 1 }
    end = article_end(words, start) else continue
    rest.extend(words[kept_from..start])
    kept_from = end
  }

  rest.extend(words[kept_from..])
  rest
}

pub fn with_halves_read(words: [Text]) -> List<Text> {
  var rest = List<Text>(), at = 0
  while at < words.size {
    end = half_end(words, at)
    rest.push(if end is none { words[at] } else { "½" })
    at = end else (at + 1)
  }

  rest
}

// Gives every "dozen" a number of its own, so that it never takes an earlier count for one. That's
// 1 in "a dozen", and after any other word.
pub fn with_dozens_numbered(words: [Text]) -> List<Text> {
  var numbered = List<Text>(), follows_figure = false
  for at, written in words {
    word = if is_a_dozen(words, at) { "1" } else { written[..] }
    if word == "dozen" and not follows_figure { numbered.push("1") }
    numbered.push(word)
    if not is_punctuation(word) { follows_figure = is_figure(word) }
  }

  numbered
}

// Makes one word of "1" and "1/2".
pub fn with_fractions_joined(words: [Text]) -> List<Text> {
  var joined = List<Text>()
  for at, word in words {
    if is_mixed_number(words, at - 1) { continue }
    joined.push(if is_mixed_number(words, at) { "{word} {words[at + 1]}" } else { word })
  }

  joined
}

// Makes an x of each * that's between two numbers.
pub fn with_stars_read(words: [Text]) -> List<Text> {
  List.filled_by(words.size, at => {
    is_times = words[at] == "*" and [at - 1, at + 1].all(side => is_figure(words.get(side) else ""))
    if is_times { "x" } else { words[at] }
  })
}

// Where the words end that stand for ½ in "half a kilo", "half of an ounce" or "half dozen".
pub fn half_end(words: [Text], at: Int) -> Int? {
  if words.get(at) is not some("half") { return none }
  next = past_marks(words, at + 1)
  if words.get(next) is some("dozen") { next } else { article_end(words, next) }
}

pub fn is_a_dozen(words: [Text], at: Int) -> Bool {
  words.get(at) is some("a") and words.get(past_marks(words, at + 1)) is some("dozen")
}

// Where the "a", "an", "of a" or "of an" at `from` ends, if a unit or "dozen" comes next.
pub fn article_end(words: [Text], from: Int) -> Int? {
  at = if words.get(from) is some("of") { past_marks(words, from + 1) } else { from }
  if words.get(at) is not some("a" | "an") { return none }
  if unit_or_dozen_end(words, at + 1) is none { none } else { at + 1 }
}

pub fn unit_or_dozen_end(words: [Text], from: Int) -> Int? {
  at = past_marks(words, from)
  if words.get(at) is some("dozen") { at + 1 } else { unit_at(words, at)?.1 }
}
