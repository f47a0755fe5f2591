// The person as a jointed puppet. They face us, so their left is toward +x.
//
// "On the torso" means measured from the hip, along axes that lean with the person. Every hold is
// placed that way, so a hand that meets one stays with it however the person sways.
import ./geometry { Point, across, at, ease, joint, turned }
import ./routine { Hold }

pub const ground = 968.0
pub const keyhole = at(284, 652)
pub const standing_hip = at(560, 722)
pub const melon_radius = 37.0
pub const sleeve_width = 27.0
pub const arm_bone = 112.0
const leg_bone = 115.0
pub const key_length = 66.0
pub const lining_tip = at(72, -58)  // from the mouth of its pocket, when that's inside out

// These are on the torso.
pub const nape = at(0, -218)
pub const throat = at(0, -196)
pub const pocketed_key = at(-47, -42)
const mouth = at(0, -241)

pub table Side | sign: F64 | hand: Hold  | elbow: Hold {
  left         | 1         | :left_hand  | :left_elbow
  right        | -1        | :right_hand | :right_elbow
}

pub fn Side.other(self) -> Side {
  if self == :left { :right } else { :left }
}

// A point on the torso that's `outward` from the middle on this side.
pub fn Side.at(self, outward: F64, y: F64) -> Point { at(@sign * outward, y) }
pub fn Side.shoulder(self) -> Point { @at(54, -200) }
pub fn Side.pocket(self) -> Point { @at(47, -12) }

// On the torso. `tucked` goes from 0 to 1 as the hand disappears into a pocket.
pub data Arm { elbow: Point, hand: Point, tucked: F64 = 0 }
pub Arm is vector

pub data Pose {
  hip: Point = standing_hip,
  lean: F64 = 0,
  head_tilt: F64 = 0,
  left: Arm,
  right: Arm,
  raised_knee: Point = at(132, -8),  // on the torso: where the left knee is when it's up
  knee_lift: F64 = 0,                // from 0, standing on both feet, to 1
  lining: F64 = 0,                   // from 0 to 1, when the left pocket is inside out
  key_turn: F64 = 0,                 // 0 is pointing down
  melon_roll: F64 = 0,               // 0 on the right shoulder, 1 at the elbow and 2 in the hand
}

pub Pose is vector

pub fn Pose.arm(self, side: Side) -> Arm {
  if side == :left { @left } else { @right }
}

pub fn Pose.with_arm(self, side: Side, elbow: Point, hand: Point, tucked: F64 = 0) -> Pose {
  arm = Arm { elbow, hand, tucked }
  if side == :left { Pose { ..self, left: arm } } else { Pose { ..self, right: arm } }
}

// Puts a hand somewhere, with its elbow turned outward.
pub fn Pose.reaching(self, side: Side, hand: Point, tucked: F64 = 0) -> Pose {
  @with_arm(side, joint(side.shoulder(), hand, arm_bone, -side.sign), hand, tucked)
}

pub fn Pose.sagging(self, depth: F64) -> Pose { Pose { ..self, hip: @hip + at(0, depth) } }

pub fn Pose.on_cloth(self, on_torso: Point) -> Point { @hip + turned(on_torso, @lean) }
pub fn Pose.on_torso(self, on_cloth: Point) -> Point { turned(on_cloth - @hip, -@lean) }

// Where on the torso a handle hangs from this hold.
pub fn Pose.hook(self, hold: Hold) -> Point {
  match hold {
    :left_hand => @left.hand
    :right_hand => @right.hand
    :left_elbow => @left.elbow + at(0, -11)
    :right_elbow => @right.elbow + at(0, -11)
    :knee => @on_torso(@leg(:left).knee) + at(-11, -8)
    :neck => throat
    :teeth => nape + turned(mouth - nape, @head_tilt)
  }
}

// On the cloth.
pub data Leg { top: Point, knee: Point, ankle: Point }

pub fn Pose.leg(self, side: Side) -> Leg {
  top = @on_cloth(side.at(24, 0))
  ankle = at(standing_hip.x + side.sign * 28.0, ground - 18.0)
  knee = joint(top, ankle, leg_bone, -0.55 * side.sign)
  if side == :right { return Leg { top, knee, ankle } }

  raised = @on_cloth(@raised_knee)
  Leg {
    top,
    knee: knee.mix(raised, @knee_lift),
    ankle: ankle.mix(raised + at(-52, 100), @knee_lift),
  }
}

// Where on the torso the melon's centre is. It rolls along the top of the right arm.
pub fn Pose.melon(self) -> Point {
  shoulder = Side.right.shoulder()
  Arm { elbow, hand, .. } = @right
  roll = @melon_roll
  contact = if roll < 1.0 { shoulder.mix(elbow, roll) } else { elbow.mix(hand, roll - 1.0) }
  outward = at(-0.42, -0.91)
    .mix(across(shoulder, elbow), ease(roll / 0.4))
    .mix(across(elbow, hand), ease((roll - 0.7) / 0.6))
    .mix(at(0, -1), ease((roll - 1.6) / 0.4))
  contact + outward.normalize_or_zero() * (melon_radius + sleeve_width / 2.0 - 3.0)
}

// How the person stands between manoeuvres, with the bags hanging from these holds.
pub fn at_rest(holds: [Hold]) -> Pose {
  on_left = holds.count(hold => hold is :left_hand | :left_elbow | :knee)
  on_right = holds.count(hold => hold is :right_hand | :right_elbow)
  on_one_leg = holds.has(:knee)
  Pose {
    hip: standing_hip + at(if on_one_leg { -12 } else { 0 }, 0),
    lean: 1.1 * F64(on_right - on_left),
    head_tilt: if holds.has(:teeth) { 3 } else { -5 },
    left: resting_arm(:left, holds),
    right: resting_arm(:right, holds),
    knee_lift: if on_one_leg { 1 } else { 0 },
  }
}

fn resting_arm(side: Side, holds: [Hold]) -> Arm {
  if holds.has(side.elbow) {
    Arm { elbow: side.at(162, -180), hand: side.at(250, -244) }
  } else if not holds.has(side.hand) {
    Arm { elbow: side.at(112, -108), hand: side.at(196, -164) }
  } else if side == :left and holds.has(:knee) {
    Arm { elbow: side.at(148, -142), hand: side.at(254, -122) }
  } else {
    Arm { elbow: side.at(104, -100), hand: side.at(190, -36) }
  }
}
