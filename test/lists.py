"""Shopping lists for the scripts that check what can be seen."""
import random

from viewer import SVG

# One of each drawing, and two parcels.
THINGS = """melon baguette bread milk eggs cheese carrots leeks lettuce potatoes onions tomatoes apples
    oranges lemons bananas grapes pineapple fish sausages wine water tins jam flour tea tissues
    flowers quince shoelaces""".split()


def drawn_list(size, seed):
    """The amounts give bags of every size, from the smallest to nearly the biggest."""
    rng = random.Random(seed)
    amounts = rng.choice([[""], ["1 g "], ["90 kg "], ["", "", "1 g ", "9 kg "]])
    return [rng.choice(amounts) + rng.choice(THINGS) for _ in range(size)]


def name_of(thing):
    return thing.findtext(SVG + "title")
