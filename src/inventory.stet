// Says what the inventory holds, and in which column. inventory_stitches.stet stitches it.
import ./packing { Burden, Load }

pub const max_things = 200

// A bag that holds something, or the loose melon.
pub data Group { burden: Burden, things: List<Text>, grams: F64, is_heaviest: Bool }

const impulse_melon = "Melon (On Impulse)"

pub fn groups_of(load: Load) -> List<Group> {
  // Each thing is shown as often as it's carried: the bags' in order, and then the melon.
  claim things_in(result) == packing.unpacked(load.bags) + [melon_name(load)]

  // Each group has just what its own bag holds, and that bag's weight.
  claim every group in result { is_true_of(group, load) }

  // No bag has two groups, even where two hold the same things, and the melon's is last.
  claim every at in 1..result.size { comes_before(result[at - 1].burden, result[at].burden) }
  claim result.last()?.burden == :melon

  // One group is marked, and it's the one that the linen puckers toward.
  claim result.count(group => group.is_heaviest) == 1
  claim every group in result { group.is_heaviest == (group.burden == load.heaviest()) }

  heaviest = load.heaviest()
  var groups = List<Group>()
  for bag, grams in load.bag_grams() {
    invariant things_in(groups) == packing.unpacked(load.bags[..bag])
    invariant every group in groups { group.burden is :bag(earlier) and earlier < bag }
    invariant groups.count(group => group.is_heaviest)
      == if heaviest is :bag(chosen) and chosen < bag { 1 } else { 0 }

    things = load.bags[bag]
    if things.is_empty() { continue }
    groups.push(Group { burden: :bag(bag), things, grams, is_heaviest: heaviest == :bag(bag) })
  }

  groups.push(Group {
    burden: :melon,
    things: [load.listed_melon else impulse_melon],
    grams: load.melon_grams(),
    is_heaviest: heaviest == :melon,
  })

  groups
}

spec fn things_in(groups: [Group]) -> [Text] { groups.flat_map(group => group.things) }
spec fn melon_name(load: Load) -> Text { load.listed_melon else "Melon (On Impulse)" }

spec fn comes_before(first: Burden, second: Burden) -> Bool {
  first is :bag(earlier) and if second is :bag(later) { earlier < later } else { true }
}

spec fn is_true_of(group: Group, load: Load) -> Bool {
  identical(group.grams, load.weight_of(group.burden)) and match group.burden {
    :bag(bag) => bag < load.bags.size and group.things == load.bags[bag] and group.things.size > 0
    :melon => group.things == [melon_name(load)]
  }
}

pub fn Group.heading(self) -> Text {
  if @is_heaviest { "{weight(@grams)} Heaviest" } else { weight(@grams) }
}

fn weight(grams: F64) -> Text {
  // In floating point, 2.05 kg comes to a hair under 2,050 g, which wouldn't round up.
  exact = grams.round_to(6)
  if exact.round() < 1000.0 { return "{exact.to_fixed(0)} g" }
  "{((exact / 100.0).round() / 10.0).to_fixed(1)} kg"
}

// How many of the groups go on the left, for the longer column to be as short as it can be.
pub fn left_count(heights: [Int]) -> Size {
  require heights.size > 0

  counts = List.filled_by(heights.size, on_right => heights.size - on_right)
  counts.min_by(count => max(heights[..count].sum(), heights[count..].sum()))
    else panic("there's a count for each group")
}
