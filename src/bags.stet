// Stitches the bags and their handles.
import markup
import random { Rng }
import ./body
import ./choreography { Frame }
import ./geometry { Point, at }
import ./grocery_stitches
import ./stitches { Floss, block, french_knot, points, satin, symmetric }
import ./svg { Loop }
import ./swing { BagSize, Hanging }

type Ornament = stripes | spots | diamond | heart

pub type Style { cloth: Floss, trim: Floss, ornament: Ornament }

const colorways: List<(Floss, Floss)> = [
  (:madder, :white),
  (:gold, :walnut),
  (:teal, :butter),
  (:plum, :rose),
  (:orange, :white),
  (:pine, :gold),
  (:white, :madder),
  (:wheat, :indigo),
]

// Returns enough for the most bags, no two in one colour, so that the eye can follow each.
pub fn choose_styles(edit rng: Rng) -> List<Style> {
  var styles = colorways.map(((cloth, trim)) => {
    Style { cloth, trim, ornament: Ornament.all[rng.below(Ornament.all.size)] }
  })

  rng.shuffle(edit styles)
  styles
}

pub fn bag(items: [Text], hanging: Hanging, style: Style, time: Loop) -> Html {
  size = hanging.size
  contents = svg.placed(grocery_stitches.heap(items, size.width), at(0, size.handle))
  hung("<g class='bag'>{contents}{empty_bag(size, style)}</g>", hanging, time)
}

fn empty_bag(size: BagSize, style: Style) -> Html {
  half = 0.47 * size.width
  cloth = satin(size.shape(), 90, style.cloth)
  hem = satin(block(-half, size.handle - 1.0, half, size.handle + 8.0), 55, style.trim)
  badge = svg.placed(ornament(style, size), at(0, size.handle + 0.56 * size.height))
  "{cloth}{hem}{badge}"
}

// The bag in small, with a short handle. It hangs from the origin, and is `height` long.
pub fn likeness(full_size: BagSize, style: Style, height: F64) -> Html {
  size = BagSize { ..full_size, handle: 0.3 * full_size.height }
  scale = height / (size.handle + size.height)
  svg.placed("{empty_bag(size, style)}{knotted_thread(size)}", at(0, 0), scale: scale)
}

// The same bags again, each to go in front of the others while it's handed over. Otherwise a bag
// that always hangs in a bunch could have some of its things hidden for the whole loop.
pub fn with_passes_in_front(bags: [Html], frames: [Frame], time: Loop) -> Html {
  var behind = List<Html>(), in_front = List<Html>()
  for bag, stitched in bags {
    behind.push("<g id='bag-{bag}'>{stitched}</g>")
    opacities = List.filled_by(frames.size, tick => {
      F64(frames[..=tick].last_items(fade_ticks).count(frame => frame.passing == bag))
        / F64(fade_ticks)
    })

    in_front.push(time.fading("<use href='#bag-{bag}'/>", opacities))
  }

  "{behind}{in_front}"
}

const fade_ticks = 4

fn ornament(style: Style, size: BagSize) -> Html {
  half = 0.49 * size.width
  match style.ornament {
    :stripes =>
      Html.join([-8.0, 6.0].map(y => satin(block(-half, y, half, y + 6.0), 90, style.trim)))
    :spots => {
      spots = points([-18, -9, 0, -9, 18, -9, -9, 2, 9, 2, -18, 13, 0, 13, 18, 13])
      Html.join(spots.map(spot => french_knot(spot.x, spot.y, style.trim)))
    }
    :diamond => satin(points([0, -16, 13, 0, 0, 16, -13, 0]), 0, style.trim)
    :heart => satin(symmetric([0, -6, 5, -12, 12, -11, 15, -4, 11, 4, 0, 15]), 0, style.trim)
  }
}

pub fn handle(hanging: Hanging, time: Loop) -> Html {
  hung("<g class='handle'>{knotted_thread(hanging.size)}</g>", hanging, time)
}

// One thread, pulled dead straight from the bag's corners to the hook.
fn knotted_thread(size: BagSize) -> Html {
  corner = at(0.42 * size.width, size.handle + 3.0)
  thread = taut_thread([at(-corner.x, corner.y), at(0, 0), corner])
  knots = [-corner.x, corner.x].map(x => french_knot(x, corner.y, :charcoal, 2))
  "{thread}{knots}"
}

fn hung(content: Html, hanging: Hanging, time: Loop) -> Html {
  time.moving(time.turning(content, hanging.angles), hanging.hooks)
}

// The part of a handle that goes round the neck, on the torso. It shows while a bag hangs there.
pub fn neck_loop(frames: [Frame], time: Loop) -> Html {
  thread = taut_thread([at(-18, -224), body.throat, at(18, -224)])
  time.fading(thread, frames.map(frame => if frame.supports.has(:hold(:neck)) { 1.0 } else { 0.0 }))
}

// It has a pale edge, so that it shows against the door and the trousers.
fn taut_thread(corners: [Point]) -> Html {
  path = svg.line(corners)
  """
    <path d='{path}' stroke='{Floss.white.color()}' stroke-width='3' stroke-opacity='.55'/>
    <path d='{path}' stroke='{Floss.madder.color(-0.45)}' stroke-width='1.6'/>
    """
}
