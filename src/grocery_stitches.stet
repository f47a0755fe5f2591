// Stitches groceries. Each stands at the origin, with its last few threads below that, in the bag.
import fnv
import markup
import random
import ./geometry { Point, at }
import ./groceries
import ./groceries/kinds { Kind }
import ./stitches { Floss, backstitch, block, french_knot, outline, oval, points, satin, symmetric }
import ./svg

// Each familiar kind on the list is stitched once, for `heap` to refer to.
pub fn definitions(items: [Text]) -> Html {
  var drawings = List<Html>()
  for kind in Set.of(items.map(item => groceries.kind_of(item))) {
    if kind != :unfamiliar {
      drawings.push("<g id='grocery-{kind}'>{familiar(kind)}</g>\n")
    }
  }

  Html.join(drawings)
}

// Piles things in the mouth of a bag, with the tallest at the back so that they hide nothing. The
// more there are, the smaller each is stitched.
pub fn heap(items: [Text], width: F64) -> Html {
  columns = min(items.size, (2 * items.size).isqrt() + 1)
  var things = items.map(item => (item[..], groceries.kind_of(item)))
  things.sort_by_int(((_, kind)) => height_of(kind))
  var pile = List<Html>()
  for index, (item, kind) in reverse things {
    row = index / columns
    in_row = min(columns, items.size - row * columns)
    spacing = 0.84 * width / F64(columns)
    scale = min(1.0, spacing / 26.0)
    x = (F64(index % columns) - F64(in_row - 1) / 2.0) * spacing
    named: Html = "<g class='item'><title>{item}</title>{drawing(item, kind)}</g>"
    pile.push(svg.placed(named, at(x, -22.0 * scale * F64(row)), 44.0 * x / width, scale))
  }

  Html.join(pile)
}

// Roughly how far a drawing rises above the mouth of its bag.
table height_of(kind: Kind) -> Int {
  :eggs or :tomato or :orange or :grapes     => 28
  :apple or :lemon or :tin                   => 33
  :melon or :loaf or :cheese or :greens or :potato or :onion or :jar or :paper => 38
  :meat or :sack or :box or :unfamiliar      => 44
  :milk or :banana                           => 52
  :carrot or :pineapple or :fish or :flowers => 60
  :baguette or :leek or :wine or :water      => 70
}

fn drawing(item: Str, kind: Kind) -> Html {
  if kind == :unfamiliar { parcel(item) } else { "<use href='#grocery-{kind}'/>" }
}

// Anything unfamiliar comes wrapped and tied, in a shape and a paper that depend on its name.
fn parcel(item: Str) -> Html {
  var rng = random.new(fnv.hash_64(item))
  papers: List<Floss> = [:wheat, :rose, :plum, :teal, :leaf, :orange, :indigo]
  height = F64(rng.between(26, 46))
  shoulder = F64(rng.between(5, 16))
  waist = F64(rng.between(11, 18))
  shape = symmetric([shoulder, -height, waist, -0.6 * height, 12, 10])
  bow = points([0, 0, -10, -9, -11, -1, 0, 0, 10, -9, 11, -1, 0, 0]).map(p => p + at(0, -height))
  Html.join([
    satin(shape, F64(rng.below(180)), papers[rng.below(papers.size)]),
    backstitch(points([0, 6, 0, -height]), :white),
    backstitch(points([-waist, -0.55 * height, waist, -0.55 * height]), :white),
    backstitch(bow, :walnut, 1.8),
  ])
}

// Pale things get an outline, or they'd be lost on the linen.
fn edged(shape: [Point], angle: F64, floss: Floss) -> Html {
  "{satin(shape, angle, floss)}{outline(shape, :walnut, 1.1)}"
}

fn knots(coordinates: [F64], floss: Floss, radius: F64) -> Html {
  Html.join(points(coordinates).map(knot => french_knot(knot.x, knot.y, floss, radius)))
}

// Each two points are the ends of a line.
fn strokes(coordinates: [F64], floss: Floss, width: F64 = 2.2) -> Html {
  Html.join(points(coordinates).chunks(2).map(ends => backstitch(ends, floss, width)))
}

fn fruit(floss: Floss) -> Html { satin(oval(0, -12, 16, 16), 80, floss) }
fn sprig() -> Html { satin(points([0, -27, 4, -36, 14, -38, 10, -29]), 45, :pine) }

fn bottle(glass: Floss, cap: Floss) -> List<Html> {
  [
    satin(symmetric([4, -62, 5, -45, 12, -35, 12, 10]), 90, glass),
    satin(block(-5, -66, 5, -54), 0, cap),
    satin(block(-11, -26, 11, -9), 0, :white),
  ]
}

fn familiar(kind: Kind) -> List<Html> {
  match kind {
    :melon => [
      satin(oval(0, -16, 22, 23), 20, :pine),
      satin(oval(0, -16, 14, 23), 90, :leaf),
      satin(oval(0, -16, 5, 23), 20, :pine),
    ]
    :baguette => [
      edged(symmetric([3, -76, 9, -68, 10, 10]), 20, :wheat),
      strokes([-5, -56, 5, -63, -5, -38, 5, -45, -5, -20, 5, -27], :white, 3),
    ]
    :loaf => [
      satin(symmetric([9, -38, 19, -33, 21, -23, 16, -18, 16, 10]), 0, :walnut),
      satin(symmetric([8, -34, 15, -30, 16, -24, 12, -19, 12, 10]), 90, :butter),
    ]
    :milk => [
      edged(symmetric([9, -50, 9, -44, 14, -34, 14, 10]), 90, :white),
      satin(block(-14, -26, 14, -12), 0, :indigo),
      satin(block(-9, -52, 9, -45), 90, :indigo),
    ]
    :eggs => [edged(oval(-8, -10, 10, 14), 70, :peach), edged(oval(8, -12, 10, 14), 100, :white)]
    :cheese => [
      edged(points([-17, 8, -17, -18, 17, -40, 17, 8]), 0, :butter),
      knots([-8, -11, 8, -23, 7, -8], :gold, 3.4),
    ]
    :carrot => [
      strokes([0, -34, -12, -56, 0, -34, 0, -62, 0, -34, 12, -56], :leaf, 4),
      satin(symmetric([6, -38, 10, -33, 5, 10]), 0, :orange),
    ]
    :leek => [
      edged(block(-7, -30, 7, 10), 90, :white),
      satin(symmetric([0, -44, 13, -72, 21, -64, 7, -26]), 90, :pine),
      satin(symmetric([3, -74, 6, -24]), 90, :leaf),
    ]
    :greens => [
      satin(oval(-10, -16, 12, 19), 45, :pine),
      satin(oval(10, -16, 12, 19), 135, :pine),
      satin(oval(0, -18, 13, 22), 0, :leaf),
      strokes([0, 0, 0, -34], :butter),
    ]
    :potato => [
      edged(oval(4, -22, 13, 15), 60, :wheat),
      edged(oval(-3, -7, 18, 12), 10, :wheat),
      knots([6, -28, -10, -10, 4, -7], :walnut, 1.5),
    ]
    :onion => [
      satin(symmetric([2, -40, 5, -28, 16, -18, 16, -5, 8, 5]), 90, :plum),
      strokes([-3, -26, -8, -4, 3, -26, 8, -4], :rose, 1.4),
    ]
    :tomato => [
      fruit(:madder),
      strokes([-8, -28, 8, -22, 8, -28, -8, -22, 0, -32, 0, -24], :leaf, 3),
    ]
    :apple => [fruit(:leaf), satin(oval(5, -13, 9, 12), 80, :madder), sprig()]
    :orange => [fruit(:orange), sprig()]
    :lemon => [edged(symmetric([2, -36, 5, -30, 13, -20, 13, -7, 5, 5]), 30, :butter)]
    :banana => {
      finger =
        edged(points([-8, 8, -12, -16, -7, -38, 7, -52, 9, -48, 3, -32, 2, -14, 5, 8]), 20, :butter)
      tipped: Html = "{finger}{french_knot(8, -51, :walnut, 2.4)}"
      [svg.placed(tipped, at(-3, 0), -10), svg.placed(tipped, at(5, 2), 14)]
    }
    :grapes => [
      sprig(),
      knots([-5, -25, 5, -24, -10, -15, 0, -15, 10, -15, -6, -5, 5, -5], :plum, 5.6),
    ]
    :pineapple => [
      satin(symmetric([0, -64, 4, -48, 15, -58, 10, -44, 19, -44, 6, -30]), 90, :pine),
      satin(oval(0, -14, 16, 22), 45, :gold),
      strokes(
        [-12, -26, 12, -2, -3, -33, 15, -15, 12, -26, -12, -2, 3, -33, -15, -15],
        :walnut,
        1.3,
      ),
    ]
    :fish => [
      edged(symmetric([0, -52, 5, -60, 13, -40, 14, -20, 7, 10]), 30, :silver),
      backstitch(points([-12, -34, 0, -28, 12, -34]), :indigo),
      satin(points([0, -22, 7, -8, -4, -10]), 90, :teal),
      french_knot(3, -43, :white, 4.4),
      french_knot(3, -43, :charcoal, 1.8),
    ]
    :meat => [
      edged(oval(-3, -12, 9, 20), 10, :rose),
      svg.placed(edged(oval(0, -18, 8, 18), 10, :rose), at(-3, -31), 115),
      french_knot(-3, -32, :white, 2.4),
    ]
    :wine => bottle(:pine, :madder)
    :water => bottle(:teal, :indigo)
    :tin => [
      edged(block(-13, -32, 13, 10), 0, :silver),
      satin(block(-13, -26, 13, -3), 90, :teal),
      french_knot(0, -14, :orange, 5),
    ]
    :jar => [
      satin(symmetric([10, -30, 14, -22, 14, 10]), 90, :madder),
      edged(symmetric([11, -37, 12, -30, 17, -24]), 0, :white),
      satin(oval(0, -11, 8, 6), 0, :butter),
    ]
    :sack => [
      edged(symmetric([12, -44, 6, -33, 17, -20, 17, 10]), 80, :white),
      strokes([-7, -33, 8, -33], :madder, 3),
      strokes([-14, -15, 15, -15, -14, -8, 15, -8], :indigo),
    ]
    :box => [satin(block(-15, -44, 15, 10), 0, :indigo), satin(oval(0, -24, 10, 10), 90, :gold)]
    :paper => [
      edged(block(-15, -30, 15, 10), 0, :white),
      edged(oval(0, -30, 15, 7), 90, :white),
      satin(oval(0, -30, 5, 3), 0, :walnut),
    ]
    :flowers => {
      tulip = symmetric([0, -62, 3, -55, 8, -61, 8, -48, 3, -42])
      [(-20.0, Floss.rose), (20.0, Floss.gold), (0.0, Floss.madder)].map(((lean, floss)) => {
        svg.placed("{strokes([0, 6, 0, -44], :pine, 3)}{satin(tulip, 90, floss)}", at(0, 0), lean)
      })
    }
    :unfamiliar => panic("an unfamiliar thing is stitched as a parcel")
  }
}
