// Decides which bag goes where, and in what order. Nothing here knows what that looks like.
import random { Rng }
import ./packing { BagCount }

// The places where a bag can hang. The ground isn't one. `room` is how many bags it takes in
// comfort.
pub table Hold | is_hand: Bool | room: F64 {
  left_hand    | true          | 2.5
  right_hand   | true          | 2.5
  left_elbow   | false         | 2
  right_elbow  | false         | 2
  knee         | false         | 2
  neck         | false         | 1.2
  teeth        | false         | 1
}

// A bag changes places only by way of a hand, which either gives it or takes it.
pub type Pass { pub readonly bag: Size, pub readonly from: Hold, pub readonly to: Hold }
  claim @from != @to and (@from is :left_hand | :right_hand or @to is :left_hand | :right_hand)

// A run of passes. `start` and `end` say where each bag hangs before and after them.
pub type Act {
  pub readonly start: List<Hold>,
  pub readonly passes: List<Pass>,
  pub readonly end: List<Hold>,
}
  claim leads_to(@start, @passes, @end)

// Where the bags hang once these passes have been made.
pub spec fn after(start: [Hold], passes: [Pass]) -> [Hold] {
  claim result.size == start.size

  last = passes.last() else return start
  before = after(start, passes[..passes.size - 1])
  if last.bag < before.size { before.with_item_at(last.bag, last.to) } else { before }
}

// Whoever makes an act's passes leaves the bags where the act says.
pub proof fn passes_lead_to_end(act: Act) {
  claim after(act.start, act.passes) == act.end

  prove every bag in 0..act.start.size { after(act.start, act.passes)[bag] == act.end[bag] } by {
    bag_arrives(bag, act.start, act.passes, act.end[bag])
  }
}

proof fn bag_arrives(bag: Int, start: [Hold], passes: [Pass], end: Hold) {
  require 0 <= bag < start.size, bag_travels(bag, start[bag], passes, end)
  claim after(start, passes)[bag] == end
}

// Each pass takes its bag from where it really hangs, and no other bag moves meanwhile.
spec fn leads_to(start: [Hold], passes: [Pass], end: [Hold]) -> Bool {
  start.size == end.size
    and every bag in 0..start.size { bag_travels(bag, start[bag], passes, end[bag]) }
}

spec fn bag_travels(bag: Int, start: Hold, passes: [Pass], end: Hold) -> Bool {
  last = passes.last() else return start == end
  earlier = passes[..passes.size - 1]
  if last.bag != bag { return bag_travels(bag, start, earlier, end) }
  last.to == end and bag_travels(bag, start, earlier, last.from)
}

pub type Routine {
  pub readonly freeing_left: Act,
  pub readonly freeing_right: Act,
  pub readonly restoring: Act,
}
  claim @freeing_left.start.has(:left_hand) and @freeing_left.start.has(:right_hand)

  // Each hand is free by the time it's wanted.
  claim not @freeing_left.end.has(:left_hand)
  claim not @freeing_right.end.has(:right_hand)

  // So is the right elbow, which the melon rolls over.
  claim not @freeing_right.end.has(:right_elbow)

  // Each act takes up where the one before left off, and that includes the first.
  claim @freeing_right.start == @freeing_left.end
  claim @restoring.start == @freeing_right.end
  claim @freeing_left.start == @restoring.end

pub fn plan(bags: BagCount, edit rng: Rng) -> Routine {
  claim result.freeing_left.start.size == bags
  claim terminates

  home = List.filled_by(bags, bag => if bag % 2 == 0 { Hold.left_hand } else { Hold.right_hand })
  prove home[0] == :left_hand and home[1] == :right_hand
  freeing_left = free_left_hand(home, edit rng)
  freeing_right = free_right_arm(freeing_left.end, edit rng)
  restoring = restore(freeing_right.end, home, edit rng)
  Routine { freeing_left, freeing_right, restoring }
}

// Tries an elbow, the knee, the neck and the teeth once each. When there aren't enough bags for
// that, and sometimes when there are, one that was already parked is thought better of.
fn free_left_hand(start: [Hold], edit rng: Rng) -> Act {
  require start.has(:left_hand)
  claim result.start == start and not result.end.has(:left_hand)

  var act = Act(start)
  var perches: List<Hold> = [either(:left_elbow, :right_elbow, edit rng), :knee, :neck, :teeth]
  rng.shuffle(edit perches)
  for tried, perch in perches {
    fresh = act.pick(edit rng, bag => act.end[bag] == :left_hand)
    parked = act.pick(edit rng, bag => not act.end[bag].is_hand)
    dithers = act.count_on(:left_hand) <= perches.size - tried and rng.chance(0.25)
    chosen = if dithers { parked else fresh } else { fresh else parked }
    act.carry(chosen else panic("the left hand's bags are in it or parked"), perch, edit rng)
  }

  while act.pick(edit rng, bag => act.end[bag] == :left_hand) is some(bag) {
    decreases act.end.count(hold => hold == :left_hand)

    act.pass(bag, :right_hand)
  }

  act
}

// Clears the elbow as well as the hand, since the melon is going to need the whole arm.
fn free_right_arm(start: [Hold], edit rng: Rng) -> Act {
  claim result.start == start
  claim not result.end.has(:right_hand) and not result.end.has(:right_elbow)

  var act = Act(start)
  while act.pick(edit rng, bag => act.end[bag] is :right_hand | :right_elbow) is some(bag) {
    decreases act.end.count(hold => hold is :right_hand | :right_elbow)

    if rng.chance(0.3) and act.pick(edit rng, other => not act.end[other].is_hand) is some(parked) {
      act.carry(parked, act.roomy_hold(edit rng), edit rng)
    }

    act.carry(bag, act.roomy_hold(edit rng), edit rng)
  }

  act
}

fn restore(start: [Hold], home: [Hold], edit rng: Rng) -> Act {
  require start.size == home.size
  claim result.start == start and result.end == home

  var act = Act(start)
  while act.pick(edit rng, bag => act.end[bag] != home[bag]) is some(bag) {
    decreases strays(act.end, home, home.size)

    if rng.chance(0.3) { act.pass(bag, either(:left_hand, :right_hand, edit rng)) }
    act.pass(bag, home[bag])
  }

  act
}

// How many of the first `bags` aren't at home.
spec fn strays(holds: [Hold], home: [Hold], bags: Int) -> Int {
  claim result >= 0

  if bags <= 0 { return 0 }
  strays(holds, home, bags - 1) + if holds.get(bags - 1) == home.get(bags - 1) { 0 } else { 1 }
}

fn either(first: Hold, second: Hold, edit rng: Rng) -> Hold {
  if rng.chance(0.5) { first } else { second }
}

fn Act.new(start: [Hold]) -> Act { Act { start, passes: [], end: start } }

fn Act.count_on(self, hold: Hold) -> Int { @end.count(each => each == hold) }

// Returns any one of the bags that suit.
fn Act.pick(self, edit rng: Rng, suits: fn(Size) -> Bool) -> Size? {
  claim match result {
    some(bag) => bag < @end.size and suits(bag)
    none => every bag in 0..@end.size { not suits(bag) }
  }

  var picked: Size? = none, seen = 0
  for bag in 0..@end.size {
    if not suits(bag) { continue }
    seen += 1
    if picked is none or rng.below(seen) == 0 { picked = bag }
  }

  picked
}

// Returns a place that's off the right arm, and not one of the most crowded.
fn Act.roomy_hold(self, edit rng: Rng) -> Hold {
  holds: List<Hold> = [:left_hand, :left_elbow, :knee, :neck, :teeth]
  crowding = holds.map(hold => F64(@count_on(hold)) / hold.room + 0.5 * rng.float())
  holds[crowding.find_min_by(each => each) else panic("there are five holds")]
}

// Takes a bag anywhere, with the help of a hand if it needs one.
fn Act.carry(edit self, bag: Size, to: Hold, edit rng: Rng) {
  claim @start == old @start

  from = @end[bag]
  if from != to and not from.is_hand and not to.is_hand {
    @pass(bag, either(:left_hand, :right_hand, edit rng))
  }

  @pass(bag, to)
}

fn Act.pass(edit self, bag: Size, to: Hold) {
  require bag < @end.size
  require @end[bag] == to or @end[bag].is_hand or to.is_hand
  claim @start == old @start

  if @end[bag] == to { return }
  @passes.push(Pass { bag, from: @end[bag], to })
  @end[bag] = to
}
