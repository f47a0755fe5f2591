import ./geometry { distance }
import ./helpers { performed }
import ./packing { BagCount }

// Visits each frame with the one after it, including across the join of the loop.
fn each_step(frames: [Frame], check: fn(Frame, Frame)) {
  for tick, frame in frames { check(frame, frames[(tick + 1) % frames.size]) }
}

fn distance_to_bone(point: Point, from: Point, to: Point) -> F64 {
  along = (point - from).dot(to - from) / (to - from).length_squared()
  distance(point, from.mix(to, along.clamp(0.0, 1.0)))
}

fn distance_to_arm(point: Point, pose: Pose, side: Side) -> F64 {
  arm = pose.arm(side)
  min(
    distance_to_bone(point, side.shoulder(), arm.elbow),
    distance_to_bone(point, arm.elbow, arm.hand),
  )
}

test "every handle is always on an arm, a raised knee, the neck or the mouth" (
  bags: BagCount,
  seed: Int,
) {
  for frame in performed(bags, seed) {
    pose = frame.pose
    leg = pose.leg(:left)
    for bag in 0..bags {
      hook = pose.on_torso(frame.hook(bag))
      expect Side.all.any(side => distance_to_arm(hook, pose, side) < 13.0)
        or (distance(frame.hook(bag), leg.knee) < 16.0 and leg.knee.y < leg.top.y + 8.0)
        or distance(hook, at(0, -196)) < 1.0
        or distance(hook, body.nape + geometry.turned(at(0, -23), pose.head_tilt)) < 1.0
    }
  }
}

test "bags change support one at a time, and only where the two supports touch" (
  bags: BagCount,
  seed: Int,
) {
  each_step(performed(bags, seed), (frame, next) => {
    var changes = 0
    for bag in 0..bags {
      if frame.supports[bag] == next.supports[bag] { continue }
      changes += 1
      unchanged = Frame { ..next, supports: frame.supports }
      if next.supports[bag] is :forearm(_, _) {
        expect next.hook(bag).y > unchanged.hook(bag).y  // It slides downhill.
        expect distance(next.hook(bag), unchanged.hook(bag)) < 25.0
      } else {
        expect distance(next.hook(bag), unchanged.hook(bag)) < 1e-6
      }
    }

    expect changes <= 1
  })
}

test "the bag that goes in front is the one that's handed over, and each has a turn" (
  bags: BagCount,
  seed: Int,
) {
  frames = performed(bags, seed)
  for bag in 0..bags {
    expect frames.count(frame => frame.passing == bag) >= 2 * ticks_per_second
    each_step(frames, (frame, next) => {
      expect frame.supports[bag] == next.supports[bag] or next.passing == bag
    })
  }

  expect frames.last_items(ticks_per_second).all(frame => frame.passing is none)
}

fn landmarks(frame: Frame) -> List<Point> {
  Hold.all.map(hold => frame.pose.on_cloth(frame.pose.hook(hold)))
}

test "the body never jumps, and is all but still where the loop joins" (bags: BagCount, seed: Int) {
  frames = performed(bags, seed)
  each_step(frames, (frame, next) => { expect largest_move(frame, next) < 60.0 })
  expect largest_move(frames[frames.size - 1], frames[0]) < 1.0
  expect frames[frames.size - 1].supports == frames[0].supports
}

fn largest_move(frame: Frame, next: Frame) -> F64 {
  later = landmarks(next)
  var largest = 0.0
  for index, point in landmarks(frame) { largest = max(largest, distance(point, later[index])) }
  largest
}

fn first_tick(frames: [Frame], happens: fn(Frame) -> Bool) -> Int {
  frames.find_where(happens) else panic("it never happens")
}

test "the pocket is empty, the key is found, the melon slips, and the key goes back" (
  bags: BagCount,
  seed: Int,
) {
  frames = performed(bags, seed)
  empty = first_tick(frames, frame => frame.pose.lining > 0.99)
  found = first_tick(frames, frame => frame.holds_key)
  slips = first_tick(frames, frame => frame.pose.melon_roll > 0.0)
  caught = first_tick(frames, frame => frame.pose.melon_roll > 1.99)
  expect empty < found < slips < caught
  expect frames[slips].holds_key and frames[caught..].all(frame => not frame.holds_key)
}

test "a hand that's busy with a pocket, the key or the melon has no bag" (
  bags: BagCount,
  seed: Int,
) {
  for frame in performed(bags, seed) {
    if frame.pose.left.tucked > 0.0 or frame.pose.lining > 0.0 {
      expect not frame.supports.has(:hold(:left_hand))
    }

    if frame.holds_key or frame.pose.melon_roll > 0.0 {
      expect not frame.supports.has(:hold(:right_hand))
    }
  }
}

test "no bag hangs in the rolling melon's way" (bags: BagCount, seed: Int) {
  for frame in performed(bags, seed).filter(frame => frame.pose.melon_roll > 0.0) {
    for support in frame.supports {
      expect support is not :hold(:right_hand | :right_elbow) | :forearm(:right, _)
    }
  }
}

test "the key changes hands only at its pocket, and the melon never leaves the arm" (
  bags: BagCount,
  seed: Int,
) {
  each_step(performed(bags, seed), (frame, next) => {
    if frame.holds_key != next.holds_key {
      expect distance(frame.pose.right.hand, body.pocketed_key) < 1e-6
    }

    gap = distance_to_arm(frame.pose.melon(), frame.pose, :right) - body.melon_radius
    expect gap < body.sleeve_width / 2.0
    expect distance(frame.pose.melon(), next.pose.melon()) < 40.0
  })
}
