// Points on the cloth. As in SVG, y runs down and angles are degrees clockwise.
import vectors { Vec2 }

pub type Point = Vec2<F64>

pub fn at(x: F64, y: F64) -> Point { vectors.vec2(x, y) }
pub fn distance(from: Point, to: Point) -> F64 { (to - from).length() }
pub fn heading(degrees: F64) -> Point { at(degrees.to_radians().cos(), degrees.to_radians().sin()) }
pub fn angle_of(direction: Point) -> F64 { direction.y.atan2(direction.x).to_degrees() }
pub fn turned(point: Point, degrees: F64) -> Point { point.rotate(heading(degrees)) }

// The unit vector that's a quarter turn clockwise from the way between two points.
pub fn across(from: Point, to: Point) -> Point { heading(angle_of(to - from) + 90.0) }

// Rises from 0 to 1 as its argument does, starting and stopping gently, and is level outside that.
pub fn ease(progress: F64) -> F64 {
  t = progress.clamp(0.0, 1.0)
  t * t * (3.0 - 2.0 * t)
}

// Where a limb of two equal bones bends. `bend` is 1 or -1 for the two sides, and less than that
// for a joint that points partly at the viewer. A limb at full stretch is straight.
pub fn joint(from: Point, to: Point, bone: F64, bend: F64) -> Point {
  half = distance(from, to) / 2.0
  from.mix(to, 0.5) + across(from, to) * bend * max(bone * bone - half * half, 0.0).sqrt()
}

expect distance(turned(at(2, 0), 90), at(0, 2)) < 1e-9
expect distance(joint(at(0, 0), at(8, 0), 5, 1), at(4, 3)) < 1e-9
