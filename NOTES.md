# Notes

## Open questions
- **What slips if the list has no melon?** A melon anyway, bought on impulse. If the list has
  melons, the first is the one that slips, and the others go in bags.
- **Whose left?** The person's. They face us, so their left pocket is on our right.
- **Can every list and seed have an order of its own?** Not strictly, since a loop of about a minute
  has only so many. The order is drawn from the whole list and the seed, so two match only by
  chance, which is likeliest with a list of one or two things.

## What must always hold
1. Everything on my list is carried, from the first moment to the last.
2. No bag ever touches the ground.
3. No bag moves without something visibly holding it, and bags change places one at a time.
4. A hand is free before it goes to its pocket. The left pocket is empty, and the key goes back
   into the right one.
5. The loop closes without a jump, with everything hanging as it began.
6. The face never changes.
7. The same list and seed give me the same sampler, and another list or seed gives another order of
   manoeuvres.

## Other rules
- A comma always separates two things, unless it's between digits, as in "1,5 kg".
- Each entry is stitched once, whatever its amount. An amount changes only the weight.
- An entry's last familiar English word decides what it looks like, but anything in a tin or a jar
  is a tin or a jar.
- There are two to eight bags, filled evenly in the list's order. A bag is empty only if there are
  fewer than two things to bag.
- "Whatever is heaviest" is the heaviest whole bag, or the melon if no bag outweighs it.
- Freeing the left hand always uses an elbow, the knee, the neck and the teeth, even if one bag has
  to try all four.
- The melon rolls down the arm without ever leaving it, so it too is carried throughout. The key is
  pocketed on the way to the catch.
- A list that's empty or isn't UTF-8 is refused, and so is saving over the list's own file.
