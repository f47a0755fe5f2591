// Breaks words into lines. All widths are in crosses.
import ./glyphs { Letter }

pub type Word = List<Letter>
pub type Line = List<Word>

// There's always room for one letter.
pub type Room = Int where glyphs.widest_letter <= it <= 1000

// The bare linen between two letters, and between two words.
pub const letter_gap = 1
pub const word_gap = 4

pub fn wrap(words: [Word], room: Room) -> List<Line> {
  // Every letter is kept, in order, and a word is split only as `pieces_of` says.
  claim letters_in(words_in(result)) == letters_in(words)
  claim words_in(result) == words.flat_map(word => pieces_of(word, room))

  // No line is empty or too wide.
  claim every line in result { line.size > 0 and line_width(line) <= room }

  var pieces = List<Word>()
  for at, word in words {
    invariant pieces == words[..at].flat_map(earlier => pieces_of(earlier, room))
    invariant letters_in(pieces) == letters_in(words[..at])

    pieces.append(pieces_of(word, room))
  }

  fill(pieces, room)
}

fn pieces_of(word: Word, room: Room) -> List<Word> {
  claim letters_in(result) == word
  claim every piece in result { word_width(piece) <= room }

  // A word is split only if it's too wide for a line of its own.
  claim if word_width(word) <= room { result == [word] }

  var pieces = List<Word>(), piece = Word()
  for letter in word {
    if width_of(piece) + letter_gap + letter.width > room { pieces.push(replace(edit piece, [])) }
    piece.push(letter)
  }

  pieces.push(piece)
  pieces
}

fn fill(words: [Word], room: Room) -> List<Line> {
  proved require every word in words { word_width(word) <= room }
  claim words_in(result) == words
  claim every line in result { line.size > 0 and line_width(line) <= room }

  var lines = List<Line>(), line = Line(), width = -word_gap
  for at, word in words {
    invariant words_in(lines) + line == words[..at]
    invariant width == line_width(line)

    if width + word_gap + width_of(word) > room {
      lines.push(replace(edit line, []))
      width = -word_gap
    }

    line.push(word)
    width += word_gap + width_of(word)
  }

  if not line.is_empty() { lines.push(line) }
  lines
}

fn width_of(word: Word) -> Int { word.sum(letter => letter.width + letter_gap) - letter_gap }

spec fn word_width(word: [Letter]) -> Int { word.sum(letter => letter.width + 1) - 1 }
spec fn line_width(line: [Word]) -> Int { line.sum(word => word_width(word) + 4) - 4 }
spec fn letters_in(words: [Word]) -> [Letter] { words.flat_map(word => word) }
spec fn words_in(lines: [Line]) -> [Word] { lines.flat_map(line => line) }
