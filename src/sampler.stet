// Puts the whole sampler together.
import fnv
import markup
import random { Rng }
import ./bags
import ./choreography { Frame }
import ./cross_stitch
import ./figure { Figure, Outfit }
import ./geometry { Point, at }
import ./inventory
import ./lettering { Motto }
import ./linen
import ./listing
import ./packing { Burden }
import ./produce
import ./props
import ./routine
import ./scenery
import ./stitches { Floss }
import ./svg { Loop }
import ./swing
import ./wording { Passage }

// What the user asked to have stitched under the scene.
pub data Inscription {
  motto: Passage? = none,
  has_inventory: Bool = false,
  signature: Passage? = none,
}

// Each draws its own random numbers, so a new ornament doesn't change anyone's manoeuvres.
type Choice = manoeuvres | decoration

fn chooser(items: [Text], seed: Int, choice: Choice) -> Rng {
  random.stream(fnv.hash_64("{seed}\n{items.join("\n")}"), Int(choice))
}

fn one_of<T: Copy>(options: [T], edit rng: Rng) -> T { options[rng.below(options.size)] }

fn choose_outfit(edit rng: Rng) -> Outfit {
  Outfit {
    coat: one_of([Floss.sky, :silver, :rose], edit rng),
    trim: one_of([Floss.madder, :plum, :teal], edit rng),
    hair: one_of([Floss.walnut, :orange, :silver], edit rng),
    skin: one_of([Floss.peach, :wheat], edit rng),
  }
}

fn choose_motto(edit rng: Rng) -> Motto {
  if rng.chance(0.3) { :quicker } else { one_of(Motto.all, edit rng) }
}

// Where on the cloth the middle of a bag or the melon is at each tick.
fn path_of(burden: Burden, frames: [Frame], hangings: [swing.Hanging]) -> List<Point> {
  match burden {
    :melon => frames.map(frame => frame.pose.on_cloth(frame.pose.melon()))
    :bag(bag) => {
      size = hangings[bag].size
      middle = at(0, size.handle + size.height / 2.0)
      List.filled_by(frames.size, tick => hangings[bag].on_cloth(tick, middle))
    }
  }
}

// The bare linen between one part of the inscription and the next.
const part_gap = 24

// From the bottom of the lettering to the edge of the cloth, with the border in between.
const foot = 86

// Returns the SVG file's text.
pub fn stitch(items: [Text], seed: Int, inscription: Inscription = Inscription {}) -> Text
    uses markup.any_html {
  var whim = chooser(items, seed, :manoeuvres), taste = chooser(items, seed, :decoration)
  load = packing.pack(items)
  frames = choreography.perform(routine.plan(load.bags.size, edit whim))
  time = Loop { seconds: F64(frames.size) / F64(choreography.ticks_per_second) }
  person = Figure {
    outfit: choose_outfit(edit taste),
    poses: frames.map(frame => frame.pose),
    time,
  }

  var hangings = List<swing.Hanging>(), carried = List<Html>()
  styles = bags.choose_styles(edit taste)
  for bag, grams in load.bag_grams() {
    hanging = swing.hang(bag, swing.size_for(grams), frames)
    carried.push(bags.bag(load.bags[bag], hanging, styles[bag], time))
    hangings.push(hanging)
  }

  // A motto is chosen even if it isn't used, so that the same thread is chosen after it.
  motifs = scenery.choose_motifs(edit taste)
  house = scenery.house(one_of([Floss.teal, :indigo, :madder, :plum], edit taste), edit taste)
  chosen = choose_motto(edit taste)
  floss = one_of([Floss.madder, :indigo], edit taste)

  var words = lettering.motto(inscription.motto, chosen, floss)
  if inscription.has_inventory {
    words.add(listing.listing(inventory.groups_of(load), styles, floss, words.bottom + part_gap))
  }

  if inscription.signature is some(signature) {
    words.add(lettering.signature(signature, floss, words.bottom + part_gap))
  }

  height = max(words.bottom + foot, linen.usual_height)
  layers: List<Html> = [
    linen.cloth(height),
    linen.pucker(path_of(load.heaviest(), frames, hangings), height, time),
    linen.wooden_frame(height),
    scenery.border(motifs, height),
    house,
    lettering.alphabet([:madder, :indigo, :pine]),
    words.stitches,
    person.leg(:right),
    person.leg(:left),
    person.on_torso(Html.join([
      person.coat(),
      props.key(frames, time),
      props.pocket(:left, person.outfit.trim),
      props.pocket(:right, person.outfit.trim),
      bags.neck_loop(frames, time),
      person.head(),
      props.melon(load.listed_melon else "a melon that wasn't on the list", frames, time),
    ])),
    bags.with_passes_in_front(carried, frames, time),
    person.on_torso("{props.lining(frames, time)}{props.drawn_key(frames, time)}"),
    person.on_torso("{person.sleeve(:left)}{person.sleeve(:right)}"),
    Html.join(hangings.map(hanging => bags.handle(hanging, time))),
    person.on_torso("{person.hand(:left)}{person.hand(:right)}"),
  ]

  // With no size, a browser fits the picture to its window. A longer one has to scroll instead.
  size = if height > linen.usual_height { some((1000, height)) } else { none }
  picture: Html = """
    <svg xmlns='http://www.w3.org/2000/svg' width='{size?.0}' height='{size?.1}' viewBox='0 0 1000 {height}' role='img' fill='none' stroke-width='2.3' stroke-linecap='round' stroke-linejoin='round'>
    <title>The Other Pocket</title>
    <desc>An embroidered person looks for the key to their front door while carrying: {items.join(", ")}.</desc>
    <defs>{cross_stitch.definitions()}{produce.definitions(items)}</defs>
    {layers}
    </svg>

    """
  picture.xml()
}
