// Chooses all that's a matter of taste: the colours, the border and the motto.
import random { Rng }
import ./bags { Style }
import ./figure { Outfit }
import ./lettering { Motto }
import ./scenery { House, Motif }
import ./stitches { Floss }

// `thread` is for the motto, the signature and the inventory's weights.
pub data Decoration {
  outfit: Outfit,
  styles: List<Style>,
  motifs: List<Motif>,
  house: House,
  motto: Motto,
  thread: Floss,
}

// The order of these draws decides the picture, so a new one goes last. All are made whatever the
// options, so that the user's own motto doesn't change the thread that's chosen after it.
pub fn choose(edit rng: Rng) -> Decoration {
  outfit = choose_outfit(edit rng)
  styles = bags.choose_styles(edit rng)
  motifs = scenery.choose_motifs(edit rng)
  paint = one_of([Floss.teal, :indigo, :madder, :plum], edit rng)
  house = House { paint, brickwork: scenery.choose_brickwork(edit rng) }
  motto = choose_motto(edit rng)
  thread = one_of([Floss.madder, :indigo], edit rng)
  Decoration { outfit, styles, motifs, house, motto, thread }
}

fn one_of<T: Copy>(options: [T], edit rng: Rng) -> T { options[rng.below(options.size)] }

fn choose_outfit(edit rng: Rng) -> Outfit {
  Outfit {
    coat: one_of([Floss.sky, :silver, :rose], edit rng),
    trim: one_of([Floss.madder, :plum, :teal], edit rng),
    hair: one_of([Floss.walnut, :orange, :silver], edit rng),
    skin: one_of([Floss.peach, :wheat], edit rng),
  }
}

fn choose_motto(edit rng: Rng) -> Motto {
  if rng.chance(0.3) { :quicker } else { one_of(Motto.all, edit rng) }
}
