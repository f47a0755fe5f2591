// Stitches the pockets, the key and the melon, all on the torso.
import markup
import ./body { Side }
import ./choreography { Frame }
import ./geometry { at, heading }
import ./stitches { Floss, block, outline, oval, points, satin, symmetric }
import ./svg { Loop }

pub fn pocket(side: Side, floss: Floss) -> Html {
  shape = symmetric([23, 0, 23, 34, 12, 48])
  parts = [
    satin(shape, 0, floss),
    outline(shape, :white, 1.3),
    satin(block(-24, -1, 24, 6), 90, :white),
  ]
  svg.placed("<g id='pocket-{side}'>{parts}</g>", side.pocket())
}

pub fn lining(frames: [Frame], time: Loop) -> Html {
  shape = points([-20, 2, -6, -24, 24, -50, 56, -66, 74, -60, 78, -42, 58, -24, 34, -12, 20, 2])
  cloth: Html = "<g id='lining'>{satin(shape, -38, :white)}{outline(shape, :charcoal)}</g>"
  svg.placed(
    time.stretching(cloth, frames.map(frame => at(1, 1) * frame.pose.lining)),
    Side.left.pocket(),
  )
}

// It goes under the pocket, where its bow shows to everyone but its owner.
pub fn key(frames: [Frame], time: Loop) -> Html {
  tip = body.key_length
  shank = points([-4, 30, 4, 30, 4, 48, 16, 48, 16, 54, 10, 54, 10, 58, 16, 58, 16, tip, -4, tip])
  outside = List.filled_by(25, n => at(0, 19) + heading(15.0 * F64(n)) * 14.0)
  bow = outside + outside.reversed().map(point => point.mix(at(0, 19), 0.58))
  brass = Html.join([
    outline(shank, :walnut, 3),
    outline(outside, :walnut, 3),
    satin(shank, 0, :butter),
    satin(bow, 45, :butter),
  ])
  as_key_moves("<g id='key'>{brass}</g>", frames, time)
}

// The same key again, to go in front of the bags while it's clear of its pocket.
pub fn drawn_key(frames: [Frame], time: Loop) -> Html {
  is_clear = frames.map(frame => geometry.distance(frame.key(), body.pocketed_key) > 40.0)
  moving = as_key_moves("<use href='#key'/>", frames, time)
  time.fading(moving, is_clear.map(clear => if clear { 1.0 } else { 0.0 }))
}

fn as_key_moves(content: Html, frames: [Frame], time: Loop) -> Html {
  turned = time.turning(content, frames.map(frame => frame.pose.key_turn))
  time.moving(turned, frames.map(frame => frame.key()))
}

pub fn melon(name: Str, frames: [Frame], time: Loop) -> Html {
  turn_per_bone = (body.arm_bone / body.melon_radius).to_degrees()
  turns = frames.map(frame => -25.0 - turn_per_bone * frame.pose.melon_roll)
  rolling = time.turning("<g id='melon'><title>{name}</title>{striped_rind()}</g>", turns)
  time.moving(rolling, frames.map(frame => frame.pose.melon()))
}

// The melon in small. Its top is at the origin, and it's `height` across.
pub fn melon_likeness(height: F64) -> Html {
  svg.placed(striped_rind(), at(0, height / 2.0), -25, height / 2.0 / body.melon_radius)
}

fn striped_rind() -> Html {
  radius = body.melon_radius
  var rind = satin(oval(0, 0, radius, radius), 90, :leaf)
  for (share, floss) in [
    (0.8, Floss.pine),
    (0.58, Floss.leaf),
    (0.34, Floss.pine),
    (0.12, Floss.leaf),
  ] {
    rind.add(satin(oval(0, 0, share * radius, radius), if floss == :pine { 20 } else { 90 }, floss))
  }

  rind
}
