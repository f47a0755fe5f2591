// Writes numbers, paths and looping animations in SVG's syntax.
import markup
import ./geometry { Point }

pub fn number(value: F64, places: Int = 1) -> Text {
  require value.is_finite()

  "{value.round_to(places) + 0.0}"  // Adding zero turns -0 into 0.
}

pub fn pair(point: Point, places: Int = 1) -> Text {
  "{number(point.x, places)} {number(point.y, places)}"
}

pub fn line(points: [Point]) -> Text { "M" + points.map(point => pair(point)).join(" ") }

pub fn placed(content: Html, place: Point, turn: F64 = 0, scale: F64 = 1) -> Html {
  transform = "translate({pair(place)}) rotate({number(turn)}) scale({number(scale, 3)})"
  "<g transform='{transform}'>{content}</g>\n"
}

// Each method takes values that are evenly spread over the loop. A viewer that can't animate shows
// the first of them.
pub data Loop { seconds: F64 }

pub fn Loop.moving(self, content: Html, places: [Point]) -> Html {
  @transformed(content, :translate, closed(places).map(place => pair(place)))
}

pub fn Loop.turning(self, content: Html, angles: [F64]) -> Html {
  @transformed(content, :rotate, unwound(closed(angles)).map(angle => number(angle, 2)))
}

pub fn Loop.stretching(self, content: Html, scales: [Point]) -> Html {
  @transformed(content, :scale, closed(scales).map(scale => pair(scale, 2)))
}

pub fn Loop.fading(self, content: Html, opacities: [F64]) -> Html {
  values = closed(opacities).map(opacity => number(opacity, 2))
  fade = @animation("animate attributeName='opacity'", values)
  faded: Html = "<g opacity='{values[0]}'>{fade}{content}</g>"
  @pointable(faded, opacities.map(opacity => opacity > 0.5))
}

// What has faded out would still take the pointer, and hide the names of the things behind it.
fn Loop.pointable(self, content: Html, shows: [Bool]) -> Html {
  var times = List<Text>(), values = List<Text>()
  for step, is_shown in shows {
    if step > 0 and is_shown == shows[step - 1] { continue }
    times.push(number(F64(step) / F64(shows.size), 5))
    values.push(if is_shown { "visiblePainted" } else { "none" })
  }

  timing = "calcMode='discrete' keyTimes='{times.join(";")}'"
  animation = @animation("animate attributeName='pointer-events' {timing}", values)
  first: Literal = if shows[0] { "visiblePainted" } else { "none" }
  "<g pointer-events='{first}'>{animation}{content}</g>"
}

// The paths have to differ only in their numbers. Dashes are measured as if each were `length`
// long, so they keep their places on a path that stretches.
pub fn Loop.morphing(self, paths: [Text], length: Int = 100) -> Html {
  animation = @animation("animate attributeName='d'", closed(paths))
  "<path pathLength='{length}' d='{paths[0]}'>{animation}</path>"
}

type Transform = translate | rotate | scale

fn Loop.transformed(self, content: Html, kind: Transform, values: [Text]) -> Html {
  animation = @animation("animateTransform attributeName='transform' type='{kind.name}'", values)
  "<g transform='{kind.name}({values[0]})'>{animation}{content}</g>"
}

// Html's templates take no data in an animation's values, so this is the one element that's written
// without escaping. Only numbers, path commands and keywords may come here, and never the list's
// text.
fn Loop.animation(self, opening: Str, values: [Text]) -> Html {
  timing = "dur='{number(@seconds, 3)}s' repeatCount='indefinite'"
  markup.any_html("<{opening} {timing} values='{values.join(";")}'/>\n")
}

fn closed<T: Copy>(values: [T]) -> List<T> {
  require values.size > 0

  var all = copy values
  all.push(values[0])
  all
}

// Adds whole turns where they're needed for each step to go the short way round.
fn unwound(take angles: List<F64>) -> List<F64> {
  for at in 1..angles.size {
    angles[at] -= 360.0 * ((angles[at] - angles[at - 1]) / 360.0).round()
  }

  angles
}

expect number(-0.01) == "0" and number(2.26) == "2.3"
expect unwound([170, -170, 175]) == [170.0, 190.0, 175.0]

test "an animation ends on the value that it starts with" {
  expect Loop { seconds: 2 }.fading("", [0.5, 1.0]).text().contains("values='0.5;1;0.5'")
}
