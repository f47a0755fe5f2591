// Stitches the person, in layers that the shopping goes between.
import markup
import ./body { Pose, Side }
import ./geometry { Point, angle_of, at }
import ./stitches { Floss, backstitch, block, french_knot, outline, oval, points, satin, symmetric }
import ./svg { Loop }

pub data Outfit { coat: Floss, trim: Floss, hair: Floss, skin: Floss }

pub data Figure { outfit: Outfit, poses: List<Pose>, time: Loop }

// Makes something that's drawn on the torso move with it.
pub fn Figure.on_torso(self, content: Html) -> Html {
  @time.moving(@time.turning(content, @poses.map(pose => pose.lean)), @poses.map(pose => pose.hip))
}

pub fn Figure.leg(self, side: Side) -> Html {
  legs = @poses.map(pose => pose.leg(side))
  path = @time.morphing(legs.map(leg => limb(leg.top, leg.knee, leg.ankle)), length: 230)
  shape = points([-16, -10, 14, -10, 20, 0, 42, 7, 45, 18, -17, 18]).map(p => side.at(p.x, p.y))
  droop = @poses.map(pose => if side == :left { 35.0 * pose.knee_lift } else { 0.0 })
  shoe = @time.moving(@time.turning(satin(shape, 80, :walnut), droop), legs.map(leg => leg.ankle))
  column = satin_column("<use href='#leg-{side}'/>", 31, :indigo)
  "<defs><g id='leg-{side}'>{path}</g></defs>{column}{shoe}"
}

pub fn Figure.sleeve(self, side: Side) -> Html {
  arms = @poses.map(pose => pose.arm(side))
  path = @time.morphing(arms.map(arm => limb(side.shoulder(), arm.elbow, wrist(arm))), length: 220)
  column = satin_column("<use href='#arm-{side}'/>", body.sleeve_width, @outfit.coat)
  cap = satin(oval(side.shoulder().x, side.shoulder().y, 17, 17), 90, @outfit.coat)
  "<defs><g id='arm-{side}'>{path}</g></defs>{column}{cap}"
}

fn wrist(arm: body.Arm) -> Point { arm.hand - (arm.hand - arm.elbow).normalize_or_zero() * 15.0 }

fn limb(root: Point, joint: Point, tip: Point) -> Text {
  bend = "Q{svg.pair(joint)} {svg.pair(joint.mix(tip, 0.13))}"
  "{svg.line([root, joint.mix(root, 0.13)])}{bend}L{svg.pair(tip)}"
}

// The dashes of a wide stroke are threads laid across it, which fan out at a bend as real ones do.
fn satin_column(path: Html, width: F64, floss: Floss) -> Html {
  """
    <g stroke-linecap='butt'><g stroke='{floss.color(-0.45)}' stroke-width='{width + 3.0}'>{path}</g>
    <g stroke='{floss.color()}' stroke-width='{width}' stroke-dasharray='2.4 .6 2.6 .4 2.3 .7'>{path}</g>
    <g stroke='{floss.color(0.28)}' stroke-width='{width / 2.0}' stroke-dasharray='1.2 1.8'>{path}</g></g>
    """
}

pub fn Figure.hand(self, side: Side) -> Html {
  arms = @poses.map(pose => pose.arm(side))
  palm = oval(3, 0, 17, 14)
  thumb = oval(0, -14.0 * side.sign, 6, 8)
  var fist = Html.join([
    satin(thumb, 90, @outfit.skin),
    outline(thumb, :walnut, 1.2),
    satin(palm, 0, @outfit.skin),
    outline(palm, :walnut, 1.2),
  ])
  for y in [-6.0, 0.0, 6.0] { fist.add(backstitch(points([18, y, 8, y]), :walnut, 1.2)) }
  cuff = satin(block(-22, -16, -12, 16), 0, @outfit.trim)

  // A hand goes into a pocket by shrinking into its cuff.
  hand = @time.stretching(
    "<g id='fist-{side}'>{fist}</g>",
    arms.map(arm => at(1, 1) * (1.0 - arm.tucked)),
  )
  aimed = @time.turning(
    "<g class='hand' id='hand-{side}'>{hand}{cuff}</g>",
    arms.map(arm => angle_of(arm.hand - arm.elbow)),
  )
  @time.moving(aimed, arms.map(arm => arm.hand))
}

pub fn Figure.coat(self) -> Html {
  var coat = satin(block(-14, -232, 14, -196), 0, @outfit.skin)
  for side in Side.all {
    bodice = points([0, -198, 16, -214, 58, -210, 62, -150, 54, -72, 0, -72])
    skirt = points([0, -72, 54, -72, 74, -20, 84, 56, 0, 60])
    collar = points([0, -196, 15, -219, 36, -211, 24, -180])
    for (shape, angle, floss) in [
      (bodice, 40.0, @outfit.coat),
      (skirt, 78.0, @outfit.coat),
      (collar, -30.0, @outfit.trim),
    ] {
      coat.add(
        satin(
          shape.map(point => side.at(point.x, point.y)),
          90.0 + side.sign * (angle - 90.0),
          floss,
        )
      )
    }
  }

  coat.add(satin(block(-56, -80, 56, -66), 90, @outfit.trim))
  for y in [-166.0, -136.0, -106.0, -40.0, -10.0] { coat.add(french_knot(0, y, :walnut, 4.5)) }
  coat
}

pub fn Figure.head(self) -> Html {
  svg.placed(@time.turning(face(@outfit), @poses.map(pose => pose.head_tilt)), body.nape)
}

// The face is told nothing of what's going on, so it can't change.
fn face(outfit: Outfit) -> Html {
  features = Html.join([
    satin(symmetric([30, -88, 46, -70, 51, -40, 44, -22]), 90, outfit.hair),
    satin(oval(0, -48, 39, 45), 90, outfit.skin),
    outline(oval(0, -48, 39, 45), :walnut, 1.2),
    satin(oval(-24, -36, 7, 6), 45, :rose),
    satin(oval(24, -36, 7, 6), 45, :rose),
    french_knot(-15, -53, :charcoal, 3.4),
    french_knot(15, -53, :charcoal, 3.4),
    "<path d='M-23-56.5h15M8-56.5h15M-12-23h24' stroke='{Floss.charcoal.color()}' stroke-width='2.6'/>",
    backstitch(points([1, -50, -4, -36, 3, -35]), :walnut, 1.6),
    satin(symmetric([14, -120, 30, -112, 37, -96, 38, -82]), 90, :charcoal),
    satin(block(-38, -93, 38, -82), 0, outfit.trim),
    satin(symmetric([48, -84, 57, -82, 52, -74]), 80, :charcoal),
  ])
  "<g id='face'>{features}</g>"
}
