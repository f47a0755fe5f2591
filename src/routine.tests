fn planned(bags: BagCount, seed: Int) -> Routine {
  var rng = random.new(seed)
  plan(bags, edit rng)
}

fn Routine.passes(self) -> List<Pass> {
  @freeing_left.passes + @freeing_right.passes + @restoring.passes
}

test "freeing the left hand takes an elbow, a knee, the neck and the teeth" (
  bags: BagCount,
  seed: Int,
) {
  used = planned(bags, seed).freeing_left.passes.map(pass => pass.to)
  expect used.has(:left_elbow) or used.has(:right_elbow)
  expect used.has(:knee) and used.has(:neck) and used.has(:teeth)
}

test "every bag is rearranged" (bags: BagCount, seed: Int) {
  passes = planned(bags, seed).passes()
  for bag in 0..bags { expect passes.any(pass => pass.bag == bag) }
}

test "a hundred seeds give a hundred orders, even with two bags" {
  bags: BagCount = each(2, 5, 8)
  orders = List.filled_by(100, seed => planned(bags, seed).passes())
  for at, order in orders { expect not orders[..at].has(order) }
}
