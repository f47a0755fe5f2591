// Packs the shopping into bags.
import ./groceries

// As many as one person has places for. A longer list makes fuller bags.
pub const max_bags = 8

// There's a bag for each hand, even if there's nothing to put in it.
pub type BagCount = Int where 2 <= it <= max_bags

const impulse_melon_grams = 900.0

// The melon rides loose on a shoulder. If the list has none, one is bought on impulse.
pub data Load { bags: List<List<Text>>, listed_melon: Text? }

pub type Burden = bag(Size) | melon

pub fn pack(items: [Text]) -> Load {
  claim 2 <= result.bags.size <= max_bags

  // Each thing is carried exactly as many times as it's on the list.
  claim every name: Text {
    times_in(items, name)
      == times_in(unpacked(result.bags), name) + if result.listed_melon == name { 1 } else { 0 }
  }

  match items.find_where(item => groceries.kind_of(item) == :melon) {
    some(at) => {
      var rest = copy items
      melon = rest.remove(at)
      Load { bags: share_out(rest), listed_melon: melon }
    }
    none => Load { bags: share_out(items), listed_melon: none }
  }
}

spec fn times_in(items: [Text], name: Text) -> Int { items.count(item => item == name) }
pub spec fn unpacked(bags: [List<Text>]) -> [Text] { bags.flat_map(bag => bag) }

fn bag_count(items: Size) -> BagCount { max(min(items, 5), items.ceil_div(2)).clamp(2, max_bags) }

fn share_out(items: [Text]) -> List<List<Text>> {
  claim 2 <= result.size <= max_bags
  claim unpacked(result) == items

  count = bag_count(items.size)
  var bags = List<List<Text>>(), packed = 0
  for bag in 0..count {
    invariant unpacked(bags) == items[..packed]

    share = (items.size - packed).ceil_div(count - bag)
    bags.push(copy items[packed..packed + share])
    packed += share
  }

  bags
}

// What a bag weighs, with everything that's in it, or what the melon does.
pub spec fn Load.weight_of(self, burden: Burden) -> F64 {
  match burden {
    :bag(bag) => if bag < @bags.size {
      @bags[bag].sum(item => groceries.grams_of(item))
    } else {
      0.0
    }
    :melon => if @listed_melon is some(melon) { groceries.grams_of(melon) } else { 900.0 }
  }
}

pub fn Load.bag_grams(self) -> List<F64> {
  claim result.size == @bags.size
  claim every bag, grams in result { identical(grams, @weight_of(:bag(bag))) }
  claim every grams in result { grams >= 0.0 }

  @bags.map(bag => bag.sum(item => groceries.grams_of(item)))
}

pub fn Load.melon_grams(self) -> F64 {
  @listed_melon.map(melon => groceries.grams_of(melon)) else impulse_melon_grams
}

pub fn Load.heaviest(self) -> Burden {
  // Nothing that's carried outweighs it.
  claim every bag in 0..@bags.size { @weight_of(:bag(bag)) <= @weight_of(result) }
  claim @weight_of(:melon) <= @weight_of(result)

  // A bag has to outweigh the melon and every earlier bag, so a tie goes to those.
  claim if result is :bag(chosen) {
    chosen < @bags.size
      and @weight_of(result) > @weight_of(:melon)
      and every bag in 0..chosen { @weight_of(:bag(bag)) < @weight_of(result) }
  }

  var heaviest = Burden.melon
  var most = @melon_grams()
  for bag, grams in @bag_grams() {
    invariant identical(most, @weight_of(heaviest))

    if grams > most {
      heaviest = :bag(bag)
      most = grams
    }
  }

  heaviest
}
