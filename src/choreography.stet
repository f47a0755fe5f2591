// Acts a routine out, as one pose for each tick of the loop.
import math { tau }
import ./body { Pose, Side, at_rest }
import ./geometry { Point, at, ease }
import ./routine { Act, Hold, Pass, Routine }

pub const ticks_per_second = 15

// A bag on a forearm is sliding between the hand, at 0, and the elbow, at 1.
pub type Support = hold(Hold) | forearm(Side, F64)

pub data Frame {
  pose: Pose,
  supports: List<Support>,
  passing: Size? = none,  // the bag that's being handed over
  holds_key: Bool = false,
}

// Where on the cloth a bag hangs from. A bag has no position but this one.
pub fn Frame.hook(self, bag: Size) -> Point {
  @pose.on_cloth(match @supports[bag] {
    :hold(hold) => @pose.hook(hold)
    :forearm(side, along) => @pose.hook(side.hand).mix(@pose.hook(side.elbow), along)
  })
}

// Where on the torso the top of the key is.
pub fn Frame.key(self) -> Point {
  if @holds_key { @pose.right.hand } else { body.pocketed_key }
}

// The frame that follows the last one is the first.
pub fn perform(routine: Routine) -> List<Frame> {
  var stage = Stage(routine.freeing_left.start)
  stage.wait(12)
  stage.act_out(routine.freeing_left)
  stage.search_left_pocket()
  stage.act_out(routine.freeing_right)
  stage.find_key()
  stage.save_melon()
  stage.act_out(routine.restoring)
  stage.sigh()
  with_wobble(take stage.frames)
}

type Stage { holds: List<Hold>, now: Frame, frames: List<Frame> = [] }

fn Stage.new(holds: [Hold]) -> Stage {
  Stage {
    holds,
    now: Frame { pose: at_rest(holds), supports: holds.map(hold => Support.hold(hold)) },
  }
}

fn Stage.wait(edit self, ticks: Int) {
  for _ in 0..ticks { @frames.push(@now) }
}

fn Stage.move_to(edit self, pose: Pose, ticks: Int) {
  start = @now.pose
  for tick in 1..=ticks {
    @now.pose = start + (pose - start) * ease(F64(tick) / F64(ticks))
    @wait(1)
  }
}

fn Stage.act_out(edit self, act: Act) {
  proved require @holds == act.start
  claim @holds == act.end

  for made, pass in act.passes {
    invariant @holds == routine.after(act.start, act.passes[..made])

    @hand_over(pass)
  }

  proof routine.passes_lead_to_end(act)
}

fn Stage.hand_over(edit self, pass: Pass) {
  before = @holds
  @holds[pass.bag] = pass.to
  @now.passing = pass.bag
  (hand, other) = if pass.from.is_hand { (pass.from, pass.to) } else { (pass.to, pass.from) }
  side = if hand == :left_hand { Side.left } else { Side.right }

  // Both the giver and the taker have to be held out, and everything else has to stay held up.
  ready = at_rest(before + [pass.to])
  if other == side.elbow {
    @slide(pass, side, ready)
  } else {
    overhead = ready.with_arm(side, side.at(118, -288), side.at(18, -356))
    if pass.to == :neck { @move_to(overhead.sagging(8), 13) }
    @move_to(meeting(ready, side, other), 11)
    @wait(2)
    @now.supports[pass.bag] = :hold(pass.to)
    @wait(1)
    if pass.from == :neck { @move_to(overhead.sagging(8), 9) }
  }

  @move_to(at_rest(@holds).sagging(7), 11)
  @move_to(at_rest(@holds), 4)
  @now.passing = none
}

// The pose in which one side's hand touches another hold.
fn meeting(ready: Pose, side: Side, hold: Hold) -> Pose {
  far = side.other()
  match hold {
    :teeth => ready.with_arm(side, side.at(96, -160), ready.hook(hold))
    :neck => ready.with_arm(side, side.at(102, -128), ready.hook(hold))
    :knee => {
      offered = Pose {
        ..ready,
        raised_knee: if side == :left { at(130, -26) } else { at(78, -34) },
      }

      Pose { ..offered.reaching(side, offered.hook(hold)), lean: 6 }
    }
    :left_elbow | :right_elbow => {
      offered = ready.with_arm(far, far.at(72, -94), far.at(168, -150))
      offered.with_arm(side, side.at(38, -92), offered.hook(hold))
    }
    :left_hand | :right_hand => ready
      .with_arm(side, side.at(96, -102), at(0, -52))
      .with_arm(far, far.at(96, -102), at(0, -52))
  }
}

// No hand can reach its own elbow, so the forearm is tipped and the bag slides down it.
fn Stage.slide(edit self, pass: Pass, side: Side, ready: Pose) {
  to_elbow = pass.to == side.elbow
  hand = if to_elbow { side.at(222, -272) } else { side.at(222, -84) }
  @move_to(ready.with_arm(side, side.at(160, -176), hand), 10)

  ticks = 8
  for tick in 1..=ticks {
    slid = ease(F64(tick) / F64(ticks))
    @now.supports[pass.bag] = :forearm(side, if to_elbow { slid } else { 1.0 - slid })
    @wait(1)
  }

  @now.supports[pass.bag] = :hold(pass.to)
}

// Rummages, turns the pocket inside out, considers it, and tucks it back in.
fn Stage.search_left_pocket(edit self) {
  proved require not @holds.has(:left_hand)

  rest = at_rest(@holds)
  peering = Pose { ..rest, head_tilt: 12 }
  pocket = Side.left.pocket()
  above = peering.reaching(:left, pocket + at(12, -34))
  inside = peering.reaching(:left, pocket + at(-6, 8), tucked: 1)
  deeper = peering.reaching(:left, pocket + at(-12, 17), tucked: 1).sagging(5)
  pulling = Pose { ..peering.reaching(:left, pocket + body.lining_tip), lining: 1 }

  @move_to(above, 10)
  @move_to(inside, 5)
  for _ in 0..3 {
    @move_to(deeper, 3)
    @move_to(inside, 3)
  }

  @move_to(pulling, 10)
  @move_to(Pose { ..peering, lining: 1 }, 8)
  @wait(22)
  @move_to(pulling, 7)
  @move_to(inside, 7)
  @move_to(above, 4)
  @move_to(rest, 9)
}

// The right hand on the key in its pocket, or that far above it.
fn at_key(pose: Pose, height: F64 = 0) -> Pose {
  pose.reaching(:right, body.pocketed_key - at(0, height))
}

// Draws the key, holds it up, and very nearly gets it into the lock.
fn Stage.find_key(edit self) {
  proved require not @holds.has(:right_hand)

  rest = at_rest(@holds)
  @move_to(at_key(rest), 11)
  @now.holds_key = true
  @wait(4)
  @move_to(at_key(rest, 48), 8)
  @move_to(Pose { ..rest, key_turn: 110 }, 8)
  @move_to(Pose { ..rest.with_arm(:right, at(-140, -126), at(-170, -230)), key_turn: 180 }, 7)
  @wait(16)

  // Craning away from the melon is what lets it go.
  eager = Pose { ..rest, head_tilt: 9, key_turn: 90.0 - rest.lean }
  for (gap, ticks) in [(46.0, 12), (16.0, 20)] {
    hand = eager.on_torso(body.keyhole + at(body.key_length + gap, 0))
    elbow = geometry.joint(Side.right.shoulder(), hand, body.arm_bone, -0.25)
    @move_to(eager.with_arm(:right, elbow, hand), ticks)
  }
}

// The melon sets off down the arm. The hand has to be empty to catch it, and the nearest place to
// put a key is a pocket.
fn Stage.save_melon(edit self) {
  proved require not @holds.has(:right_hand) and not @holds.has(:right_elbow)

  for (roll, ticks) in [(0.16, 4), (0.04, 4), (0.3, 5)] {
    @move_to(Pose { ..@now.pose, melon_roll: roll }, ticks)
  }

  rest = at_rest(@holds)
  alarmed = Pose { ..rest, head_tilt: -15 }
  @move_to(Pose { ..@now.pose, head_tilt: -15, melon_roll: 0.4 }, 4)
  @move_to(Pose { ..at_key(alarmed, 48), melon_roll: 0.65 }, 6)
  @move_to(Pose { ..at_key(alarmed), melon_roll: 0.8 }, 3)
  @now.holds_key = false

  lunging = Pose { ..alarmed.with_arm(:right, at(-146, -140), at(-250, -108)), lean: -10 }
  @move_to(Pose { ..lunging.sagging(10), melon_roll: 1.3 }, 7)
  caught = Pose {
    ..lunging.with_arm(:right, at(-132, -122), at(-240, -92)),
    lean: -17,
    melon_roll: 2,
  }

  @move_to(caught.sagging(30), 5)
  @move_to(Pose { ..caught.sagging(20), lean: -13 }, 6)
  @wait(18)

  raised = rest.with_arm(:right, at(-164, -208), at(-268, -246))
  @move_to(Pose { ..raised, melon_roll: 2 }, 16)
  @move_to(raised, 16)
  @move_to(rest, 10)
  @wait(8)
}

fn Stage.sigh(edit self) {
  @wait(6)
  @move_to(at_rest(@holds).sagging(12), 12)
  @move_to(at_rest(@holds), 12)
}

// Sways the person, most of all on one leg, a whole number of times in the loop.
fn with_wobble(take frames: List<Frame>) -> List<Frame> {
  sways_per_tick = F64(frames.size / 26) / F64(frames.size)
  for tick, edit frame in frames {
    frame.pose.lean += (0.3 + 1.4 * frame.pose.knee_lift) * (tau * sways_per_tick * F64(tick)).sin()
  }

  frames
}
