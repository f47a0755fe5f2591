// The cloth, and how it puckers toward a weight.
import markup
import random
import ./geometry { Point, angle_of, at, distance }
import ./stitches { block }
import ./svg { Loop }

pub const width = 1000

// The wooden frame covers this much of each edge.
pub const frame_width = 14

// The cloth is this long, unless its lettering needs more.
pub const usual_height = 1260
pub type Height = Int where it >= usual_height

pub fn cloth(height: Height) -> Html {
  var loom = random.new(0), threads = List<Html>()
  for n in 0..30 {
    offset = 2 + 4 * n
    for path in ["M{offset} 0v120", "M0 {offset}h120"] {
      shade = svg.number(0.07 + 0.13 * loom.float(), 2)
      threads.push("<path d='{path}' stroke='#8a7248' stroke-width='1.1' opacity='{shade}'/>")
    }
  }

  """
    <defs><pattern id='weave' width='120' height='120' patternUnits='userSpaceOnUse'>
    <rect width='120' height='120' fill='#efe5cf'/>{threads}</pattern></defs>
    <rect width='{width}' height='{height}' fill='url(#weave)'/>
    """
}

pub fn wooden_frame(height: Height) -> Html {
  // How far each of its lines is from the edge of the cloth.
  (middle, grain, shadow) = (frame_width / 2, frame_width / 2 - 1, frame_width + 2)
  """
    <g stroke-linejoin='miter'><rect x='{middle}' y='{middle}' width='{width - 2 * middle}' height='{height - 2 * middle}' stroke='#55361f' stroke-width='{frame_width}'/>
    <rect x='{grain}' y='{grain}' width='{width - 2 * grain}' height='{height - 2 * grain}' stroke='#7d5533' stroke-width='3'/>
    <rect x='{shadow}' y='{shadow}' width='{width - 2 * shadow}' height='{height - 2 * shadow}' stroke='#32200f' stroke-width='4' stroke-opacity='.2'/></g>
    """
}

// A soft ridge along the x axis from 0 to 100, lit on one side and shaded on the other.
const fold: Html = """
  <radialGradient id='trough'><stop stop-color='#5e4522' stop-opacity='.34'/><stop offset='1' stop-color='#5e4522' stop-opacity='0'/></radialGradient>
  <radialGradient id='crest'><stop stop-color='#fffdf4' stop-opacity='.6'/><stop offset='1' stop-color='#fffdf4' stop-opacity='0'/></radialGradient>
  <g id='fold'><ellipse cx='50' cy='5' rx='50' ry='9' fill='url(#trough)'/><ellipse cx='50' cy='-4' rx='50' ry='7' fill='url(#crest)'/></g>
  """

// `weight` is where the heaviest thing is at each tick.
pub fn pucker(weight: [Point], height: Height, time: Loop) -> Html {
  // The far parts of the cloth need fewer steps, and at full rate would be most of the file.
  steps = weight.size / 5
  roughly = List.filled_by(steps, step => weight[step * weight.size / steps])
  near = time.moving("<g id='pucker'>{gathers()}</g>", weight)
  threads = strained_threads(roughly, height, time)
  "<defs>{fold}</defs>{threads}{long_folds(roughly, time)}{near}"
}

// Short, tight creases all round the weight.
fn gathers() -> Html {
  var rng = random.new(1), creases = List<Html>()
  for n in 0..22 {
    angle = svg.number(360.0 * (F64(n) + 0.7 * rng.float()) / 22.0)
    scale = svg.pair(at(1.2 + 1.3 * rng.float(), 0.45 + 0.4 * rng.float()), 2)
    creases.push("<use href='#fold' transform='rotate({angle}) translate(8) scale({scale})'/>")
  }

  Html.join(creases)
}

// Each is fixed to the cloth near its edge, and runs from there to the weight.
fn long_folds(weight: [Point], time: Loop) -> Html {
  corners = block(20, 100, F64(width - 20), 1100)
  var folds = List<Html>()
  for side, corner in corners {
    for along in [0.04, 0.33, 0.71] {
      anchor = corner.mix(corners[(side + 1) % 4], along)
      lengths = weight.map(place => at(distance(anchor, place) / 100.0, 1.1))
      stretched = time.stretching("<use href='#fold' x='6' fill-opacity='.7'/>", lengths)
      aimed = time.turning(stretched, weight.map(place => angle_of(place - anchor)))
      folds.push(svg.placed(aimed, anchor))
    }
  }

  Html.join(folds)
}

// This far down, no weight in the scene moves a thread by as much as half a unit.
const out_of_reach = 2100

// The coarser threads of the warp and the weft, which bend in toward the weight as they pass it.
fn strained_threads(weight: [Point], height: Height, time: Loop) -> Html {
  var threads = List<Html>()
  for offset in 40..width by 48 {
    x = F64(offset)

    // It bends the same way on any cloth, and runs straight down the rest of a longer one.
    rest = if height > usual_height { "L{offset} {height}" } else { "" }
    bends = weight.map(place => strained(at(x, 0), at(x, F64(usual_height)), place) + rest)
    threads.push(time.morphing(bends))
  }

  for offset in 30..height by 48 {
    (left, right) = (at(0, F64(offset)), at(F64(width), F64(offset)))
    if offset < out_of_reach {
      threads.push(time.morphing(weight.map(place => strained(left, right, place))))
    } else {
      threads.push("<path d='{svg.line([left, right])}'/>")
    }
  }

  "<g stroke='#8a7248' stroke-opacity='.26' stroke-width='1.3'>{threads}</g>"
}

fn strained(from: Point, to: Point, weight: Point) -> Text {
  along = (to - from).normalize_or_zero()
  nearest = from + along * (weight - from).dot(along)
  pinch = pulled(nearest, weight)
  curve = [
    from,
    nearest - along * 90.0,
    pinch - along * 110.0,
    pinch,
    nearest + along * 90.0,
    to,
  ].map(point => svg.pair(point, 0))
  "M{curve[0]}C{curve[1..4].join(" ")}S{curve[4..].join(" ")}"
}

// Where a point of the cloth is dragged to. The pull dies away with distance.
fn pulled(point: Point, weight: Point) -> Point {
  point.mix(weight, 0.7 * (-distance(point, weight) / 150.0).exp())
}

test "the cloth is pulled toward the weight, and never past it" (x: u8, y: u8) {
  point = at(F64(x), F64(y))
  weight = at(300, 300)
  moved = pulled(point, weight)
  expect distance(moved, weight) < distance(point, weight)
  expect distance(point, moved) < distance(point, weight)
}

test "a thread that's out of reach wouldn't be seen to move" {
  point = at(500, F64(out_of_reach))
  expect distance(point, pulled(point, at(500, 968))) < 0.5
}

test "the threads run to the end of a longer cloth" {
  threads = strained_threads([at(300, 700)], 3000, Loop { seconds: 1 }).text()
  expect threads.contains("40 1260L40 3000'") and threads.contains("M0 2958 1000 2958'")
}
