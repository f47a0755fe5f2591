// Embroidery threads, and the stitches that fill and outline shapes.
import markup
import random
import ./geometry { Point, at, heading, turned }
import ./svg

pub table Floss | rgb: Int {
  madder        | 0xb23432
  rose          | 0xd9808a
  plum          | 0x74406e
  indigo        | 0x2f4673
  sky           | 0x7ba6c4
  teal          | 0x2e827f
  pine          | 0x35603f
  leaf          | 0x78a048
  gold          | 0xe2ab26
  butter        | 0xf0d668
  orange        | 0xe0762a
  wheat         | 0xcc9d5c
  walnut        | 0x74492c
  peach         | 0xeab690
  white         | 0xfbf8ee
  silver        | 0xa3a6a6
  charcoal      | 0x383338
}

// The thread's colour where it catches light, up to 1, or lies in shade, down to -1.
pub fn Floss.color(self, light: F64 = 0) -> Text {
  toward = if light > 0.0 { 255.0 } else { 0.0 }
  var color = "#"
  for shift in [16, 8, 0] {
    channel = F64((@rgb >> shift) & 255)
    color.add((channel + (toward - channel) * light.abs()).to_int_clamped(0, 255).hex(2))
  }

  color
}

// Reads x, y, x, y and so on.
pub fn points(coordinates: [F64]) -> List<Point> {
  require coordinates.size % 2 == 0

  List.filled_by(coordinates.size / 2, n => at(coordinates[2 * n], coordinates[2 * n + 1]))
}

// Completes a shape from its right half.
pub fn symmetric(half: [F64]) -> List<Point> {
  right = points(half)
  right + right.reversed().map(point => at(-point.x, point.y))
}

pub fn oval(x: F64, y: F64, half_width: F64, half_height: F64) -> List<Point> {
  List.filled_by(24, n => at(x, y) + heading(15.0 * F64(n)) * at(half_width, half_height))
}

pub fn block(left: F64, top: F64, right: F64, bottom: F64) -> List<Point> {
  points([left, top, right, top, right, bottom, left, bottom])
}

const thread_spacing = 2.9

// Fills a shape with threads laid side by side at an angle, each with a glint along its middle.
pub fn satin(shape: [Point], angle: F64, floss: Floss) -> Html {
  var hand = random.new(shape.size + floss.rgb)
  var dull = "", bright = "", glints = ""
  for (from, to) in threads_across(shape, angle) {
    slip = heading(angle) * (hand.float() - 0.5) * 1.3
    thread = svg.line([from + slip, to + slip])
    if hand.chance(0.4) { dull.add(thread) } else { bright.add(thread) }
    glints.add(svg.line([
      from.mix(to, 0.16 + 0.14 * hand.float()),
      from.mix(to, 0.44 + 0.2 * hand.float()),
    ]))
  }

  shadow = svg.line(shape.map(point => point + at(1.4, 2.2)))
  """
    <path d='{shadow}Z' fill='#32200f' opacity='.3'/><path d='{svg.line(shape)}Z' fill='{floss.color(-0.3)}'/>
    <path d='{dull}' stroke='{floss.color(-0.07)}'/><path d='{bright}' stroke='{floss.color(0.03)}'/>
    <path d='{glints}' stroke='{floss.color(0.3)}' stroke-width='1.1'/>
    """
}

// Each thread runs from one edge of the shape to the next.
fn threads_across(shape: [Point], angle: F64) -> List<(Point, Point)> {
  level = shape.map(point => turned(point, -angle))
  heights = level.map(point => point.y).sorted_by(y => y)
  var threads = List<(Point, Point)>(), y = heights[0] + 1.0
  while y < heights[heights.size - 1] {
    var crossings = List<Point>()
    for corner, from in level {
      to = level[(corner + 1) % level.size]
      if (from.y <= y) != (to.y <= y) {
        crossings.push(from.mix(to, (y - from.y) / (to.y - from.y)))
      }
    }

    crossings.sort_by(point => point.x)
    for ends in crossings.chunks(2) {
      threads.push((turned(ends[0], angle), turned(ends[1], angle)))
    }

    y += thread_spacing
  }

  threads
}

pub fn backstitch(path: [Point], floss: Floss, width: F64 = 2.2) -> Html {
  dashes = "5 {svg.number(width + 0.2)}"
  "<path d='{svg.line(path)}' stroke='{floss.color()}' stroke-width='{width}' stroke-dasharray='{dashes}'/>"
}

pub fn outline(shape: [Point], floss: Floss, width: F64 = 1.6) -> Html {
  backstitch(shape + [shape[0]], floss, width)
}

pub fn french_knot(x: F64, y: F64, floss: Floss, radius: F64 = 3) -> Html {
  """
    <circle cx='{svg.number(x)}' cy='{svg.number(y)}' r='{radius}' fill='{floss.color(0.08)}' stroke='{floss.color(-0.3)}' stroke-width='1'/>
    """
}

test "satin threads stop at a notch and start again after it" {
  notched = points([0, 0, 10, 0, 10, 3, 20, 3, 20, 0, 30, 0, 30, 6, 0, 6])
  spans = threads_across(notched, 0).map(((from, to)) => (from.x.round(), to.x.round()))
  expect spans == [(0.0, 10.0), (20.0, 30.0), (0.0, 30.0)]
}

expect Floss.madder.color() == "#b23432" and Floss.madder.color(-1) == "#000000"
