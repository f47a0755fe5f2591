import random
import ./choreography { Frame }
import ./packing { BagCount }
import ./routine

pub fn performed(bags: BagCount, seed: Int) -> List<Frame> {
  var rng = random.new(seed)
  choreography.perform(routine.plan(bags, edit rng))
}
