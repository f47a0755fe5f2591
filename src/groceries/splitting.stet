// Splits an entry into words, and tells the sorts of word apart.
import text_search
import unicode

// `attached` has the position of each word that has no space before it.
pub data Entry { words: List<Text> = [], attached: Set<Int> = Set() }

const fraction_slash = "\u{2044}"

// Splits "2× 1½l Crème" into "2", "x", "1½", "l" and "creme". Each mark is a word of its own, which
// is how "2-1/2" differs from "2 1/2".
pub fn entry_of(item: Str) -> Entry {
  plain = text_search.fold(item).replace("×", " x ").replace(fraction_slash, "/")
  var entry = Entry {}, previous = CharClass.space
  for c in with_punctuation_spaced(plain).chars {
    class = class_of(c)
    continues = class == previous or (previous == :numeral and class == :fraction)
    if class != :space {
      if class == :mark or not continues {
        if previous != :space { entry.attached.add(entry.words.size) }
        entry.words.push("")
      }

      entry.words[entry.words.size - 1].push_char(c)
    }

    previous = class
  }

  entry
}

// Parts a number from a slash or full stops that aren't its own, as in "500g/1lb", "rice...5kg" and
// "approx.5kg".
fn with_punctuation_spaced(text: Str) -> Text {
  chars = text.char_list()
  var spaced = ""
  for at, c in chars {
    (before, after) = (chars.get(at - 1) else ' ', chars.get(at + 1) else ' ')
    match c {
      '/' if not (before.is_digit() and after.is_digit()) => spaced.add(" / ")
      '.' if before != '.' and after == '.' => spaced.add(" .")
      '.' if before == '.' and after != '.' => spaced.add(". ")
      '.' if after.is_digit() and may_be_abbreviation(chars[..at]) => spaced.add(". ")
      else => spaced.push_char(c)
    }
  }

  spaced
}

// Whether a full stop after these could end one, as in "approx.". The x of "2x.5kg" is a sign.
fn may_be_abbreviation(chars: [Char]) -> Bool {
  match chars.last_items(2) {
    [before, 'x'] => unicode.is_letter(before)
    [.., last] => last != 'x' and unicode.is_letter(last)
    else => false
  }
}

type CharClass = letter | numeral | fraction | percent | space | mark

fn class_of(c: Char) -> CharClass {
  match c {
    '0'..='9' | '.' | ',' | '/' => :numeral
    '¼' | '½' | '¾' => :fraction
    '%' => :percent
    else => if unicode.is_letter(c) { :letter } else if c.is_space() { :space } else { :mark }
  }
}

pub fn is_letters(word: Str) -> Bool { word.chars.all(c => class_of(c) == :letter) }

pub fn is_mark(word: Str) -> Bool { word.chars.all(c => class_of(c) == :mark) }

pub fn is_punctuation(word: Str) -> Bool { is_mark(word) or word.chars.all(c => c is '.' | ',') }

// Whether it's written as a number, even as one that's no amount, such as "0" or "1.2.3".
pub fn is_figure(word: Str) -> Bool {
  word.chars.any(c => c.is_digit() or class_of(c) == :fraction)
}

pub fn is_among(word: Str, singulars: Str) -> Bool {
  singulars.words().any(singular => {
    if word.strip_prefix(singular) is some(ending) { return ending is "" | "s" | "es" }
    singular.strip_suffix("y") is some(stem) and word.strip_suffix("ies") == stem
  })
}

pub fn past_marks(words: [Text], from: Int) -> Int {
  var at = from
  while words.get(at) is some(word) and is_mark(word) { at += 1 }
  at
}

pub fn past_punctuation(words: [Text], from: Int) -> Int {
  var at = from
  while words.get(at) is some(word) and is_punctuation(word) { at += 1 }
  at
}

pub fn past_stop(words: [Text], at: Int) -> Int {
  if words.get(at) is some(".") { at + 1 } else { at }
}
