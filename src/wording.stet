// Spells out what the user wrote in the letters that there are charts for.
import unicode
import ./glyphs { Letter }
import ./wrapping { Line, Word }

pub const max_characters = 200

// The lines are as they were written, and haven't been wrapped.
pub data Passage { written: Text, lines: List<Line> }

pub type Problem = too_long | nothing_to_stitch | unstitchable(Text)

// Reads a motto or a signature.
pub fn read(written: Str) -> Passage {
  if is_too_long(written) { fail Problem.too_long }
  var lines = List<Line>()
  for line in written.split('|') {
    words = unicode.words(line).map(word => spelled(word))
    if not words.is_empty() { lines.push(words) }
  }

  if lines.is_empty() { fail Problem.nothing_to_stitch }
  Passage { written, lines }
}

// Spells a thing on the list. A bar is just a bar there, and nothing is refused.
pub fn name(written: Str) -> Passage {
  words = unicode.words(written).map(word => {
    unicode.graphemes(word).map(character => letter_for(character) else glyphs.lozenge())
  })

  Passage { written, lines: [words] }
}

// Here a character is what a reader sees as one, such as a letter with its accent.
pub fn is_too_long(written: Str) -> Bool { unicode.grapheme_count(written) > max_characters }

fn spelled(word: Str) -> Word {
  unicode.graphemes(word).map(character => {
    letter_for(character) else fail Problem.unstitchable(character)
  })
}

// Some keyboards type an accent apart from its letter. Pasted text may have an invisible joiner
// after a letter, which counts as part of it, and mustn't turn it into a lozenge.
fn letter_for(character: Str) -> Letter? {
  visible = unicode.nfc(character).char_list().filter(c => not unicode.is_default_ignorable(c))
  [c] = visible else return none
  glyphs.letter_for(c)
}
