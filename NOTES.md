# Notes

## Open questions
- **What slips if the list has no melon?** A melon anyway, bought on impulse. If the list has
  melons, the first is the one that slips, and the others go in bags.
- **Whose left?** The person's. They face us, so their left pocket is on our right.
- **Can every list and seed have an order of its own?** Not strictly, since a loop of about a minute
  has only so many. The order is drawn from the whole list and the seed, so two match only by
  chance, which is likeliest with a list of one or two things.

## What must always hold
1. Everything on my list is carried, from the first moment to the last.
2. No bag ever touches the ground.
3. No bag moves without something visibly holding it, and bags change places one at a time.
4. A hand is free before it goes to its pocket. The left pocket is empty, and the key goes back
   into the right one.
5. The loop closes without a jump, with everything hanging as it began.
6. The face never changes.
7. The same list and seed give me the same sampler, and another list or seed gives another order of
   manoeuvres.

## Other rules
