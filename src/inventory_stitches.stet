// Stitches the inventory, in two columns.
import markup
import ./bags { Style }
import ./geometry { at }
import ./inventory { Group }
import ./lettering { Setting, Worked }
import ./props
import ./stitches { Floss }
import ./svg
import ./swing
import ./wording

const square = 3
const column_width = 384
const column_lefts = [104, 518]
const group_gap = 20

// A likeness fills a square of this size, and the weight is level with its foot.
const likeness_size = 54
const heading_left = 66
const heading_top = 27

// The weights are in `floss`.
pub fn work(groups: [Group], styles: [Style], floss: Floss, top: Int) -> Worked {
  worked = groups.map(group => work_group(group, styles, floss))
  on_left = inventory.left_count(worked.map(group => group.bottom + group_gap))
  var placed = List<Html>(), bottom = top
  for side, column in [worked[..on_left], worked[on_left..]] {
    var y = top
    for group in column {
      placed.push(svg.placed(group.stitches, at(F64(column_lefts[side]), F64(y))))
      bottom = max(bottom, y + group.bottom)
      y += group.bottom + group_gap
    }
  }

  Worked { stitches: "<g id='inventory'>{placed}</g>", bottom }
}

// Its top left corner is at the origin.
fn work_group(group: Group, styles: [Style], floss: Floss) -> Worked {
  things = Setting { square, floss: :charcoal, left: 0, width: column_width, layout: :hanging }
  heading = Setting { ..things, floss, left: heading_left, width: column_width - heading_left }
  var worked = lettering.passage(wording.name(group.heading()), heading, heading_top)
  for thing in group.things {
    worked.add(lettering.passage(wording.name(thing), things, worked.bottom + square))
  }

  size = F64(likeness_size)
  drawing = match group.burden {
    :bag(bag) => bags.likeness(swing.size_for(group.grams), styles[bag], size)
    :melon => props.melon_likeness(size)
  }

  likeness = svg.placed("<g class='likeness'>{drawing}</g>", at(size / 2.0, 0))
  Worked { stitches: "<g class='group'>{likeness}{worked.stitches}</g>", bottom: worked.bottom }
}
