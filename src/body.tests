import ./geometry { distance }

test "the person stands on one leg only for a bag on the knee" {
  standing = at_rest([:left_hand, :right_hand])
  balancing = at_rest([:knee, :right_hand])
  expect standing.leg(:left).ankle.y == standing.leg(:right).ankle.y
  expect balancing.leg(:right).ankle == standing.leg(:right).ankle
  expect balancing.leg(:left).knee.y < balancing.hip.y
}

test "the person leans away from the load" {
  expect at_rest([:left_hand, :knee]).lean < 0.0 < at_rest([:right_hand, :neck]).lean
}

test "a point goes to the cloth and back" {
  pose = at_rest([:left_hand, :knee])
  expect distance(pose.on_cloth(pose.on_torso(keyhole)), keyhole) < 1e-9
}

test "a hand at its pocket has its elbow out" {
  side = each(Side.all)
  elbow = at_rest([]).reaching(side, side.pocket()).arm(side).elbow
  expect side.sign * (elbow.x - side.shoulder().x) > 30.0
}
