// Cross-stitches the alphabet, and lines of words.
import markup
import ./cross_stitch
import ./geometry { at }
import ./glyphs
import ./linen
import ./stitches { Floss }
import ./wording { Passage }
import ./wrapping { Line }

pub table Motto | first_line: Str    | second_line: Str {
  quicker       | "It Is Quicker"    | "This Way."
  one_trip      | "Blessed Are They" | "Who Make One Trip."
  manage        | "No Thank You."    | "I Can Manage."
  system        | "There Is"         | "A System."
  no_need       | "No Need To Put"   | "Anything Down."
  nearly        | "Home Sweet"       | "Very Nearly Home."
}

// Words keep to this much of the cloth's width, which is clear of the border.
pub const left_edge = 92
pub const full_width = linen.width - 2 * left_edge

// In a hanging layout, lines start at the left, and those that were wrapped are indented.
pub type Layout = centered | hanging

// In crosses.
const indent = 7

// `square` is the size of one cross.
pub data Setting {
  square: Int,
  floss: Floss,
  left: Int = left_edge,
  width: Int = full_width,
  layout: Layout = :centered,
}

// Some stitches, and how far down the cloth they reach.
pub data Worked { stitches: Html, bottom: Int }

// Takes in something that was worked lower down.
pub fn Worked.add(edit self, lower: Worked) {
  @stitches.add(lower.stitches)
  @bottom = lower.bottom
}

const motto_top = 1018
const motto_square = 8

pub fn motto(own: Passage?, chosen: Motto, floss: Floss) -> Worked {
  setting = Setting { square: motto_square, floss }
  if own is some(words) { passage(words, setting, motto_top) } else { stock_motto(chosen, setting) }
}

// This differs from a `passage` in having no class and no rectangle. Those are for pointing at
// words to see them as the user wrote them, and a sampler with no such words has to keep its bytes.
fn stock_motto(chosen: Motto, setting: Setting) -> Worked {
  words = wording.read("{chosen.first_line}|{chosen.second_line}") catch _ {
    panic("every chosen motto can be stitched")
  }

  lines = work_lines(words.lines, setting, motto_top)
  title = "{chosen.first_line} {chosen.second_line}"
  Worked { stitches: "<g><title>{title}</title>{lines.stitches}</g>", bottom: lines.bottom }
}

pub fn signature(words: Passage, floss: Floss, top: Int) -> Worked {
  passage(words, Setting { square: 5, floss }, top)
}

// The unpainted rectangle takes the pointer, which would otherwise have to be right on a cross.
pub fn passage(words: Passage, setting: Setting, top: Int) -> Worked {
  lines = work_lines(words.lines, setting, top)
  area: Html = """
    <rect x='{setting.left}' y='{top}' width='{setting.width}' height='{lines.bottom - top}' pointer-events='all'/>
    """
  Worked {
    stitches: "<g class='words'><title>{words.written}</title>{area}{lines.stitches}</g>",
    bottom: lines.bottom,
  }
}

// Each line has a little bare linen under it, which counts toward `bottom`.
fn work_lines(written: [Line], setting: Setting, top: Int) -> Worked {
  square = F64(setting.square)

  // A first line is no wider than an indented one, so whether a word fits doesn't depend on which.
  room = setting.width / setting.square - if setting.layout == :hanging { indent } else { 0 }
  var lines = List<Html>(), bottom = top
  for words in written {
    for index, line in wrapping.wrap(words, room) {
      chart = chart_of(line)
      left = F64(setting.left) + match setting.layout {
        :centered => (F64(setting.width) - cross_stitch.size_of(chart).x * square) / 2.0
        :hanging => if index > 0 { F64(indent) * square } else { 0.0 }
      }

      lines.push(cross_stitch.work(chart, at(left, F64(bottom)), square, setting.floss))
      bottom += chart.words().count() * setting.square + min(setting.square, 6)
    }
  }

  Worked { stitches: Html.join(lines), bottom }
}

// The rows for accents are left out, as far down as they're bare.
fn chart_of(line: Line) -> Text {
  words = line.map(word => {
    cross_stitch.beside(word.map(letter => letter.chart[..]), ".".repeat(wrapping.letter_gap))
  })

  chart = cross_stitch.beside(words.map(word => word[..]), ".".repeat(wrapping.word_gap))
  rows = chart.words().list()
  top = rows[..glyphs.accent_rows].find_where(row => row.has('#')) else glyphs.accent_rows
  rows[top..].join(" ")
}

pub fn alphabet(flosses: [Floss]) -> Html {
  var letters = List<Html>()
  for index, letter in "ABCDEFGHIJKLMNOPQRSTUVWXYZ".bytes {
    center = at(112.5 + 31.0 * F64(index), 124)
    chart = glyphs.chart_for(Char(letter)) else panic("every capital has a chart")
    letters.push(cross_stitch.centered(chart, center, 4.5, flosses[index / 2 % flosses.size]))
  }

  Html.join(letters)
}
