// Everything that keeps still: the house front and the border.
import markup
import random { Rng }
import ./body
import ./cross_stitch { centered, repeated, work }
import ./geometry { Point, at }
import ./linen { Height }
import ./stitches { Floss, block, french_knot, outline, oval, satin, symmetric }
import ./svg

pub table Motif | chart: Str {
  strawberry    | "....G.... .GG.G.GG. ..GGGGG.. .rrrGrrr. .rbrrrbr. .rrrbrrr. ..rrrrr.. ...rbr... ....r...."
  key           | "...yyy... ..y...y.. ..y...y.. ...yyy... ....y.... ....y.... ....yyy.. ....y.... ....yyy.."
  melon         | "......... ......... GrrrrrrrG GrkrrrkrG GgrrkrrgG .GgrrrgG. ..GgggG.. ...GGG... ........."
  tulip         | "..p.p.p.. ..ppppp.. ..pprpp.. ...ppp... G...G...G GG..G..GG .GG.G.GG. ..GGGGG.. ....G...."
  basket        | "...nnn... ..n...n.. .n.....n. .nrrgyyn. nnnnnnnnn .nynynyn. .ynynyny. ..ynyny.. ..nnnnn.."
  heart         | "......... .rr...rr. rprr.rrrr rprrrrrrr rrrrrrrrr .rrrrrrr. ..rrrrr.. ...rrr... ....r...."
}

pub fn choose_motifs(edit rng: Rng) -> List<Motif> { rng.sample(Motif.all, 2) }

// Two motifs take turns all the way round, with a leaf between each pair.
pub fn border(motifs: [Motif], height: Height) -> Html {
  corners = block(48, 48, F64(linen.width - 48), F64(height - 48))
  var worked = outline(block(80, 80, F64(linen.width - 80), F64(height - 80)), :madder, 2)
  for side, corner in corners {
    steps = if side % 2 == 0 { 24 } else { steps_down(height) }
    for step in 0..steps {
      chart = if step % 2 == 0 { motifs[step / 2 % 2].chart } else { ".g. gGg .g." }
      worked.add(centered(chart, corner.mix(corners[(side + 1) % 4], F64(step) / F64(steps)), 5))
    }
  }

  band = repeated("r..G... ..G.G.. .G...G. G..p..G", 23)
  worked.add(centered(band, at(F64(linen.width / 2), 172), 5))
  worked
}

// The pattern repeats every four steps, and has to come out even at the corners. A longer side gets
// as many repeats as keep it closest to the usual eight's spacing.
fn steps_down(height: Height) -> Int {
  usual_side = linen.usual_height - 96
  4 * ((8 * (height - 96) + usual_side / 2) / usual_side)
}

// The size of a cross in the house.
const square = 7.0

// `brickwork` has the middle of each patch of bricks that shows on the wall.
pub data House { paint: Floss, brickwork: List<Point> }

pub fn choose_brickwork(edit rng: Rng) -> List<Point> {
  stitches.points([392, 246, 600, 228, 372, 520, 846, 620, 356, 850, 800, 780])
    .map(place => place + at(20, 30.0 * rng.float()))
}

pub fn House.stitched(self) -> Html {
  Html.join(
    @brickwork.map(place => centered(bricks, place, 5, :wheat)) + [
      door(@paint),
      work(gable(), at(90, 274), square),
      work(lantern, at(338, 366), 5),
      window(@paint),
      work(repeated(Motif.tulip.chart, 2), at(812, body.ground - 45.0), 5),
      work(repeated("GGG ggG .g.", 39), at(90.5, body.ground), square),
      work(repeated("nn #n n#", 16), at(447.5, body.ground), square, :wheat),
    ]
  )
}

fn door(paint: Floss) -> Html {
  rail = "nn{"#".repeat(28)}nn "
  moulding = "nn####kkkkkkkk####kkkkkkkk####nn "
  panels = moulding + "nn####k######w####k######w####nn ".repeat(26) + moulding.replace("k", "w")
  chart = "{"n".repeat(32)} ".repeat(2)
    + rail.repeat(5)
    + panels
    + rail.repeat(16)
    + panels
    + rail.repeat(7)
  lock = Html.join([
    satin(oval(0, 0, 13, 19), 0, :gold),
    french_knot(0, -4, :charcoal, 4.5),
    satin(symmetric([1, -2, 4, 10]), 90, :charcoal),
  ])
  letterbox: Html =
    "{satin(block(-44, -12, 44, 12), 90, :gold)}{outline(block(-35, -4, 35, 4), :walnut, 2)}"
  Html.join([
    work(chart, at(104, body.ground - square * cross_stitch.size_of(chart).y), square, paint),
    svg.placed("<g id='lock'>{lock}</g>", body.keyhole),
    svg.placed(letterbox, at(204, 668)),
  ])
}

fn gable() -> Text {
  var chart = ""
  for row in 0..13 {
    half = 1 + row * 17 / 12
    tiles = if row % 3 == 2 { "rp" } else { "rr" }
    chart.add("{".".repeat(18 - half)}{tiles.repeat(half)} ")
  }

  chart
}

// The cat could let them in, if it were a different sort of animal.
fn window(curtains: Floss) -> Html {
  var chart = ".{"n".repeat(28)}. "
  for row in 0..29 {
    drape = if row < 20 { 9 - row * row / 50 } else { 3 }
    chart.add(".n{"#".repeat(drape)}{".".repeat(26 - 2 * drape)}{"#".repeat(drape)}n. ")
  }

  chart.add("{"n".repeat(30)} ".repeat(2))
  "{work(chart, at(716, 222), 6, curtains)}{work(cat, at(770, 312), 6)}"
}

const bricks = """
  ...#####.#####...
  ...#####.#####...
  .................
  #####.#####.#####
  #####.#####.#####
  .................
  .........#####...
  .........#####...
  """

const lantern = """
  kkkkkkk...
  k.k...k...
  kk...kkk..
  k...kkkkk.
  ...kkkkkkk
  ...kbbbbbk
  ...kbbybbk
  ...kbyoybk
  ....kbobk.
  ....kkkkk.
  ......k...
  """

const cat = """
  .k.....k....
  .kk...kk....
  .kkkkkkk....
  .kbbkbbk....
  .kkkkkkk....
  .kkkpkkk....
  ..kkkkk.....
  ..kwwwk...k.
  .kkwwwkk...k
  .kkkwkkk...k
  kkkkkkkkk..k
  kkkkkkkkk..k
  kkkkkkkkk.kk
  kkkkkkkkkkk.
  .kwwkwwkk...
  """

test "every motif is nine crosses square" {
  rows = each(Motif.all).chart.words().list()
  expect rows.size == 9 and rows.all(row => row.size == 9)
}

test "the border's motifs keep their spacing on a cloth of any length" (extra: u16) {
  height = linen.usual_height + Int(extra)
  expect steps_down(height) % 4 == 0
  expect 34.0 < F64(height - 96) / F64(steps_down(height)) < 39.0
}
