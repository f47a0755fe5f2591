// How the bags hang: each is a pendulum on its hook, pushed aside by those that it hangs with.
import ./choreography { Frame, Support }
import ./geometry { Point }
import ./linen
import ./stitches

// `handle` is the drop from the hook to the bag's mouth.
pub data BagSize { width: F64, height: F64, handle: F64 }

// A heavier bag is bigger, but by less and less.
pub fn size_for(grams: F64) -> BagSize {
  // An empty bag's drop is 76, and each kilo adds 10, up to 5 kg.
  claim if 0.0 <= grams <= 5000.0 {
    (result.handle - (76.0 + 10.0 * grams / 1000.0)).abs() <= 1e-9
  }

  claim if grams >= 5000.0 { result.handle == 126.0 }

  // No bag is bigger or hangs lower than the infinitely heavy one, which is tested against the
  // ground.
  claim if grams >= 0.0 {
    result.handle <= 126.0 and result.height <= 100.0 and result.width <= 100.0
  }

  heft = 1.0 - 2500.0 / (grams + 2500.0)
  BagSize { width: 56.0 + 44.0 * heft, height: 50.0 + 50.0 * heft, handle: drop_for(grams) }
}

const empty_drop = 76.0
const grams_per_unit = 100.0

// A thread gives no more after this, which keeps the biggest bag on the knee clear of the ground.
const full_stretch_grams = 5000.0

fn drop_for(grams: F64) -> F64 { empty_drop + min(grams, full_stretch_grams) / grams_per_unit }

pub proof fn heavier_is_never_shorter(lighter: F64, heavier: F64) {
  require 0.0 <= lighter <= heavier
  claim size_for(lighter).handle <= size_for(heavier).handle
}

// The bag's edge, measured from its hook as it hangs straight down.
pub fn BagSize.shape(self) -> List<Point> {
  stitches.symmetric([0.46, 0, 0.48, 0.3, 0.54, 0.7, 0.5, 0.9, 0.3, 0.99])
    .map(point => geometry.at(point.x * @width, @handle + point.y * @height))
}

// A hook and an angle for each frame.
pub data Hanging { size: BagSize, hooks: List<Point>, angles: List<F64> }

pub fn Hanging.on_cloth(self, tick: Size, on_bag: Point) -> Point {
  @hooks[tick] + geometry.turned(on_bag, @angles[tick])
}

// These are per tick, and were chosen by eye.
const stiffness = 0.13
const damping = 0.26
const degrees_per_jolt = 0.2

pub fn hang(bag: Size, size: BagSize, frames: [Frame]) -> Hanging {
  hooks = frames.map(frame => frame.hook(bag))
  edge = size.shape()
  var angles = List.filled(frames.size, 0.0), angle = 0.0, spin = 0.0

  // The second lap starts with the swing that the first ended with, so that the loop closes.
  for _ in 0..2 {
    for tick, frame in frames {
      before = hooks[(tick - 1).floor_mod(hooks.size)]
      after = hooks[(tick + 1) % hooks.size]
      jolt = after.x - 2.0 * hooks[tick].x + before.x
      pull = resting_angle(bag, frame.supports) - angle
      spin += stiffness * pull + degrees_per_jolt * jolt - damping * spin
      angle += spin
      angles[tick] = eased_off(angle, least_angle(edge, hooks[tick]))
    }
  }

  Hanging { size, hooks, angles }
}

// This leaves room for the frame's shadow and for a bag's loose threads.
const frame_clearance = 12

// The person stands right of the middle, so no bag can reach the other side.
const furthest_x = F64(linen.width - linen.frame_width - frame_clearance)

// The angle at which a bag, swinging to our right, would first reach `furthest_x`. The things in a
// bag are so much nearer its hook that they never get there first.
fn least_angle(edge: [Point], hook: Point) -> F64 {
  room = furthest_x - hook.x
  var least = -90.0
  for corner in edge {
    if corner.length() <= room { continue }
    least = max(least, (corner.x.atan2(corner.y) - (room / corner.length()).asin()).to_degrees())
  }

  least
}

const easing_degrees = 10.0

// A swing slows down over its last few degrees, so it never gets to `least` or seems to hit a wall.
fn eased_off(angle: F64, least: F64) -> F64 {
  spare = (angle - least) / easing_degrees
  if spare >= 1.0 { angle } else { least + easing_degrees * (spare - 1.0).exp() }
}

// Bags that hang together fan out, so that some of each shows.
fn resting_angle(bag: Size, supports: [Support]) -> F64 {
  neighbours = supports.count(other => jostles(supports[bag], other)) - 1
  if neighbours == 0 { return 0.0 }
  rank = supports[..bag].count(other => jostles(supports[bag], other))
  (F64(rank) - F64(neighbours) / 2.0) * min(33.0, 84.0 / F64(neighbours))
}

fn jostles(first: Support, second: Support) -> Bool {
  first == second or (first is :hold(:neck | :teeth) and second is :hold(:neck | :teeth))
}
