import ./body
import ./geometry { distance }
import ./helpers { performed }
import ./packing { BagCount }

test "each kilo adds 10 to a handle's drop, up to 5 kg" {
  weights = [0.0, 50.0, 500.0, 1000.0, 4950.0, 5000.0, 5001.0, 90_000.0, F64.infinity()]
  expect weights.map(grams => size_for(grams).handle)
    == [76.0, 76.5, 81.0, 86.0, 125.5, 126.0, 126.0, 126.0, 126.0]
}

test "a bag goes on growing after its handle has stopped" {
  expect size_for(2500) == BagSize { width: 78, height: 75, handle: 101 }
  expect size_for(7500) == BagSize { width: 89, height: 87.5, handle: 126 }
  expect size_for(F64.infinity()) == BagSize { width: 100, height: 100, handle: 126 }
}

test "not even an infinitely heavy bag touches the ground" (bags: BagCount, seed: Int) {
  frames = performed(bags, seed)
  size = size_for(F64.infinity())
  edge = size.shape()
  for bag in 0..bags {
    hanging = hang(bag, size, frames)
    for tick in 0..frames.size {
      expect edge.all(point => hanging.on_cloth(tick, point).y < body.ground - 10.0)
      expect hanging.angles[tick].abs() < 80.0  // A thread can only hold up what's below it.
    }
  }
}

type Grams = Int where 0 <= it <= 30_000

// The corners of a bag, and of more room than the things in its mouth ever take.
fn BagSize.with_things(self) -> List<Point> {
  @shape() + stitches.block(-0.9 * @width, @handle - 120.0, 0.9 * @width, @handle + 20.0)
}

test "no bag, and nothing in one, comes near the frame or the ground" (
  bags: BagCount,
  seed: Int,
  grams: Grams,
) {
  frames = performed(bags, seed)
  size = size_for(each(F64(grams), F64.infinity()))
  corners = size.with_things()
  for bag in 0..bags {
    hanging = hang(bag, size, frames)
    for tick in 0..frames.size {
      for corner in corners {
        // The frame is 14 wide, and a bag's threads and shadow spread a little past its corners.
        point = hanging.on_cloth(tick, corner)
        expect 20.0 < point.x < 980.0 and 20.0 < point.y < body.ground - 6.0
      }
    }
  }
}

test "no bag jumps where the loop joins" (bags: BagCount, seed: Int) {
  frames = performed(bags, seed)
  size = size_for(each(3000.0, F64.infinity()))
  for bag in 0..bags {
    hanging = hang(bag, size, frames)
    for point in size.shape() {
      expect distance(hanging.on_cloth(frames.size - 1, point), hanging.on_cloth(0, point)) < 1.0
    }
  }
}

test "bags that hang together fan out, and a lone one hangs straight" {
  supports: List<Support> = [:hold(:neck), :hold(:knee), :hold(:teeth)]
  expect List.filled_by(3, bag => resting_angle(bag, supports)) == [-16.5, 0.0, 16.5]
}
