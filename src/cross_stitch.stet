// Works charts in cross stitch.
//
// A chart is rows of symbols, with whitespace between the rows. A dot is bare linen, # is whichever
// thread the caller chooses, and each letter is one particular thread.
import markup
import random
import ./geometry { Point, at }
import ./stitches { Floss }
import ./svg

table floss_for(symbol: u8, chosen: Floss) -> Floss {
  '#' | _ => chosen
  'r' | _ => :madder
  'p' | _ => :rose
  'G' | _ => :pine
  'g' | _ => :leaf
  'y' | _ => :gold
  'b' | _ => :butter
  'o' | _ => :orange
  'n' | _ => :walnut
  'w' | _ => :white
  'k' | _ => :charcoal
  _   | _ => panic("a chart has an unknown symbol")
}

// A cross in each thread, as a pattern to fill runs of squares with. That's much quicker to redraw
// than thousands of separate crosses. A tile has nine that differ slightly, as a hand's would.
pub fn definitions() -> Html {
  var hand = random.new(0), under = "", over = ""
  for square in 0..9 {
    corner = at(F64(square % 3), F64(square / 3)) * 10.0
    under.add(uneven_leg(corner + at(2, 2), corner + at(8, 8), edit hand))
    over.add(uneven_leg(corner + at(2, 8), corner + at(8, 2), edit hand))
  }

  var patterns = List<Html>()
  for floss in Floss.all {
    patterns.push("""
      <pattern id='cross-{floss}' width='3' height='3' viewBox='0 0 30 30' patternUnits='userSpaceOnUse'>
      <path d='{under}{over}' stroke='{floss.color(-0.5)}' stroke-width='4.3' opacity='.55'/>
      <path d='{under}' stroke='{floss.color(-0.12)}' stroke-width='3.2'/>
      <path d='{over}' stroke='{floss.color()}' stroke-width='3.2'/>
      <path d='{over}' stroke='{floss.color(0.25)}' stroke-width='.9'/></pattern>
      """)
  }

  Html.join(patterns)
}

fn uneven_leg(from: Point, to: Point, edit hand: random.Rng) -> Text {
  svg.line([from, to].map(end => end + (at(hand.float(), hand.float()) - 0.5) * 0.8))
}

// `corner` is the chart's top left, and `square` is the size of one cross.
pub fn work(chart: Str, corner: Point, square: F64, chosen: Floss = :madder) -> Html {
  var runs = Map<Floss, Text>()
  for y, row in chart.words().list() {
    var x = 0
    for run in row.bytes.chunks_by(symbol => symbol) {
      if run[0] != '.' {
        runs.get_or_insert(floss_for(run[0], chosen), "").add("M{x} {y}h{run.size}v1H{x}z")
      }

      x += run.size
    }
  }

  var paths = List<Html>()
  for floss, path in runs { paths.push("<path d='{path}' fill='url(#cross-{floss})'/>") }
  svg.placed(Html.join(paths), corner, scale: square)
}

pub fn centered(chart: Str, center: Point, square: F64, chosen: Floss = :madder) -> Html {
  work(chart, center - size_of(chart) * square / 2.0, square, chosen)
}

// In squares.
pub fn size_of(chart: Str) -> Point {
  rows = chart.words().list()
  at(F64(rows[0].size), F64(rows.size))
}

// Joins charts of one height from left to right, with `gap` between them in each row.
pub fn beside(charts: [Str], gap: Str = "") -> Text {
  columns = charts.map(chart => chart.words().list())
  List.filled_by(columns[0].size, y => columns.map(rows => rows[y]).join(gap)).join(" ")
}

pub fn repeated(chart: Str, across: Size, down: Size = 1) -> Text {
  "{beside(List.filled(across, chart))} ".repeat(down)
}

expect beside(["#. .#", "r g"], ".") == "#..r .#.g"
expect size_of(repeated("#. .#", 3, 2)) == at(6, 4)

test "each run of a thread is one strip of crosses" {
  worked = work("##.g .#..", at(0, 0), 5, :plum).text()
  expect worked.contains("d='M0 0h2v1H0zM1 1h1v1H1z' fill='url(#cross-plum)'")
  expect worked.contains("d='M3 0h1v1H3z' fill='url(#cross-leaf)'")
}
