// Puts the whole sampler together.
import fnv
import markup
import random { Rng }
import ./bags
import ./choreography { Frame }
import ./cross_stitch
import ./decoration { Decoration }
import ./figure { Figure }
import ./geometry { Point, at }
import ./grocery_stitches
import ./inventory
import ./inventory_stitches
import ./lettering { Worked }
import ./linen { Height }
import ./packing { Burden, Load }
import ./props
import ./routine { Routine }
import ./scenery
import ./svg { Loop }
import ./swing { Hanging }
import ./wording { Passage }

// What the user asked to have stitched under the scene.
pub data Inscription {
  motto: Passage? = none,
  has_inventory: Bool = false,
  signature: Passage? = none,
}

// Each draws its own random numbers, so a new ornament doesn't change anyone's manoeuvres.
type Choice = manoeuvres | decoration

fn chooser(items: [Text], seed: Int, choice: Choice) -> Rng {
  random.stream(fnv.hash_64("{seed}\n{items.join("\n")}"), Int(choice))
}

// Returns the SVG file's text.
pub fn stitch(items: [Text], seed: Int, inscription: Inscription = Inscription {}) -> Text
    uses markup.any_html {
  var whim = chooser(items, seed, :manoeuvres), taste = chooser(items, seed, :decoration)
  load = packing.pack(items)
  plan = routine.plan(load.bags.size, edit whim)
  scene = stage(load, plan)
  look = decoration.choose(edit taste)
  words = inscribe(inscription, scene.load, look)
  height = max(words.bottom + foot, linen.usual_height)
  var layers = background(scene, look, height)
  layers.push(words.stitches)
  layers.append(foreground(scene, look))
  document(items, layers, height).xml()
}

// What's carried, and where the person and each bag are at each tick.
data Scene { load: Load, frames: List<Frame>, hangings: List<Hanging>, time: Loop }

fn stage(take load: Load, plan: Routine) -> Scene {
  frames = choreography.perform(plan)
  var hangings = List<Hanging>()
  for bag, grams in load.bag_grams() {
    hangings.push(swing.hang(bag, swing.size_for(grams), frames))
  }

  time = Loop { seconds: F64(frames.size) / F64(choreography.ticks_per_second) }
  Scene { load, frames, hangings, time }
}

// Where on the cloth the middle of a bag or the melon is at each tick.
fn path_of(burden: Burden, frames: [Frame], hangings: [Hanging]) -> List<Point> {
  match burden {
    :melon => frames.map(frame => frame.pose.on_cloth(frame.pose.melon()))
    :bag(bag) => {
      size = hangings[bag].size
      middle = at(0, size.handle + size.height / 2.0)
      List.filled_by(frames.size, tick => hangings[bag].on_cloth(tick, middle))
    }
  }
}

// The bare linen between one part of the inscription and the next.
const part_gap = 24

// From the bottom of the lettering to the edge of the cloth, with the border in between.
const foot = 86

// The motto, and under it any inventory and signature.
fn inscribe(inscription: Inscription, load: Load, look: Decoration) -> Worked {
  var words = lettering.motto(inscription.motto, look.motto, look.thread)
  if inscription.has_inventory {
    groups = inventory.groups_of(load)
    words.add(inventory_stitches.work(groups, look.styles, look.thread, words.bottom + part_gap))
  }

  if inscription.signature is some(signature) {
    words.add(lettering.signature(signature, look.thread, words.bottom + part_gap))
  }

  words
}

// The cloth and the scenery, from back to front.
fn background(scene: Scene, look: Decoration, height: Height) -> List<Html> {
  [
    linen.cloth(height),
    linen.pucker(path_of(scene.load.heaviest(), scene.frames, scene.hangings), height, scene.time),
    linen.wooden_frame(height),
    scenery.border(look.motifs, height),
    look.house.stitched(),
    lettering.alphabet([:madder, :indigo, :pine]),
  ]
}

// The person and all that they carry, from back to front.
fn foreground(scene: Scene, look: Decoration) -> List<Html> {
  Scene { load, frames, hangings, time } = scene
  person = Figure { outfit: look.outfit, poses: frames.map(frame => frame.pose), time }
  carried = List.filled_by(hangings.size, bag => {
    bags.bag(load.bags[bag], hangings[bag], look.styles[bag], time)
  })

  [
    person.leg(:right),
    person.leg(:left),
    person.on_torso(Html.join([
      person.coat(),
      props.key(frames, time),
      props.pocket(:left, person.outfit.trim),
      props.pocket(:right, person.outfit.trim),
      bags.neck_loop(frames, time),
      person.head(),
      props.melon(load.listed_melon else "a melon that wasn't on the list", frames, time),
    ])),
    bags.with_passes_in_front(carried, frames, time),
    person.on_torso("{props.lining(frames, time)}{props.drawn_key(frames, time)}"),
    person.on_torso("{person.sleeve(:left)}{person.sleeve(:right)}"),
    Html.join(hangings.map(hanging => bags.handle(hanging, time))),
    person.on_torso("{person.hand(:left)}{person.hand(:right)}"),
  ]
}

// This takes the layers, so that their memory is free again before the text is written.
fn document(items: [Text], take layers: List<Html>, height: Height) -> Html {
  // With no size, a browser fits the picture to its window. A longer one has to scroll instead.
  size = if height > linen.usual_height { some((linen.width, height)) } else { none }
  """
    <svg xmlns='http://www.w3.org/2000/svg' width='{size?.0}' height='{size?.1}' viewBox='0 0 {linen.width} {height}' role='img' fill='none' stroke-width='2.3' stroke-linecap='round' stroke-linejoin='round'>
    <title>The Other Pocket</title>
    <desc>An embroidered person looks for the key to their front door while carrying: {items.join(", ")}.</desc>
    <defs>{cross_stitch.definitions()}{grocery_stitches.definitions(items)}</defs>
    {layers}
    </svg>

    """
}
