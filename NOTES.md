# Notes

## What must always hold
1. Everything on my list is carried, from the first moment to the last.
2. No bag, and nothing in one, ever touches the frame or the ground.
3. No bag moves without something visibly holding it, and bags change places one at a time.
4. A hand is free before it goes to its pocket. The left pocket is empty, and the key goes back
   into the right one.
5. The loop closes without a jump, with everything hanging as it began.
6. The face never changes.
7. The same list and seed give me the same sampler. The order of manoeuvres is drawn from the whole
   list and the seed, so another list or seed gives another order, unless the two match by chance.
8. The linen puckers toward whatever is heaviest, with my amounts read by the rules in README.md.
9. Adding a price in any of README.md's forms never changes what an entry weighs, except that a sign
   with a space on both sides takes the number after it, and a fraction next to a price's number
   goes with the price.
10. Everything on my list can be seen at some point in the loop, and is never lost behind its own
    bag or the things packed with it.
11. Every word that I give is stitched whole and in order, inside the border, and never overlaps
    anything else that's stitched.
12. The inventory shows each thing exactly as often as it's listed, under the bag that really
    carries it.
13. `--motto`, `--inventory`, `--signed` and how far the handles stretch never change the packing,
    the manoeuvres, the colours or the border's motifs. Nor does the stretch change the rest of the
    border, or the choice of motto.
14. A heavier bag never has a shorter handle than a lighter one, in the same sampler or another.
15. `--out` never destroys a file that isn't an SVG.

## Other rules
### The list
- Any of Unicode's line breaks ends a line: LF, CR, VT, FF, U+0085, U+2028 and U+2029.
- An entry loses any run of numbering, bullets and boxes from its front. The `.` of numbering has no
  digit or second `.` after it, so "30...eggs" are thirty. Bullets are `-`, `*`, `+`, `•`, `◦`, `·`
  and dashes, and boxes are `[ ]`, `[]`, `[x]`, `[X]`, `☐`, `☑` and `✓`.
- Each entry is stitched once, whatever its amount. An amount changes only the weight.
- An entry's last familiar English word decides what it looks like, but any word for a tin or a jar,
  or for what usually comes in one, such as "tuna" or "honey", makes it a tin or a jar.
- Whatever is stitched as eggs, fruit or a vegetable is counted as that, even "20 apple pies". So are
  common ones that come as parcels, such as plums. One that the program doesn't know isn't.

### Amounts and prices
- Of two counts with no `x` to join them, the later one is used, unless the earlier is in dozens. So
  "12 eggs (2 x 6)" and "a dozen eggs size 2" are twelve, and so are "2 boxes of 12 eggs".
  In an entry with a unit, that's of the counts that are next to an `x`, so "6 x 330 ml beer
  (6 x 330 ml)" is six bottles. "2 dozen" and "a dozen" are each one count.
- Of two measures, the later one is used. Ounces add to pounds only with nothing but a space or a
  full stop between, and fluid ounces never do. So "1 lb (16 oz)" is 16 oz.
- An entry has a unit only if a number comes before it, so "200 napkins size L" has none.
- Brackets and other marks don't part a count from its `x`, or a price from what it's per, as in
  "(24) x 330 ml", "£2 (per 100 g)" and "$5 per 5-lb bag".
- Marks, dots and prices don't part a number from its `dozen`, or a fraction from the `a` or `of a`
  before its unit or `dozen`. So "2-dozen" and "2 £3 dozen" are 24, "1/2 (a dozen)" and
  "eggs ½ £3 a dozen" are six, and "melon ½ £2 a kilo" is 500 g. A slash does part them, so
  "eggs 3.50/dozen" are twelve, and the `*` of "1/2 * a dozen" is an `x`.
- Only a space may come between a whole number and its fraction, or a price and its sign. So
  "2 × 1/2 kg" is 1 kg, and "2 € (6 eggs)" is six eggs.
- In "9 € 8€" and "9 € 99p", both numbers are prices. "£1.99p" is one price.
- A fraction after a sign, a whole number and a space is part of the price only if no word comes
  later, as in "wine £3 1/2", or it's per something. In "£3 1/2 kg flour" it's the amount, and
  "eggs £3 1/2 a dozen" are six.
- A price can be per "a dozen", and one that's per a fraction takes an "a dozen" or "a kilo" that
  comes next, so "£2 per ½ a dozen eggs" has no count. What it's per ends at dots, and at a "half"
  that follows its number.

### The picture
- There are two to eight bags, filled evenly in the list's order. A bag is empty only if there are
  fewer than two things to bag. Within a bag, the tallest things stand at the back.
- If the list has no melon, one of 900 g is bought on impulse. If it has several, the first is the
  one that slips, and the others go in bags.
- A bag that nears the frame slows down and stops short of it. It may pass over the border.
- A bag comes in front of the others while it's handed over.
- Left is the person's left. They face us, so their left pocket is on our right.
- To free the left hand, one bag may have to try all of an elbow, the knee, the neck and the teeth.
- The key is pocketed on the way to catching the melon.

### The words
- A character is what a reader sees as one, for the limits of 200 and for lozenges. So an `e` with a
  combining accent is `é`, an emoji that's made of several is one lozenge, and an invisible joiner or
  variation selector after a letter is passed over. A thing's characters are counted in its name,
  without its bullet or spare spaces.
- Curly quotes are U+2018 to U+201F, and long dashes are U+2012 to U+2015. `÷` isn't a letter, so it
  can't be stitched.
- A line break in a motto or signature is white space. Pointing at either shows all of it, with any
  `|` and spare spaces.
- A line with accents that rise above the capitals is set lower, to make room for them.
- A word that's split gets no hyphen.
- A weight that rounds to 1,000 g, such as 999.5 g, is stitched as `1.0 kg`.
- A group is never parted between the columns. They're as even as that allows, and of two ways that
  are as even, the left column is the longer.
- The signature and the weights are in the motto's thread, and the things are in charcoal.
- The cloth is never shorter than it is with the chosen motto. That size fits a browser's window,
  and a longer one is 1,000 pixels wide.

### The command line
- The argument after `--motto` or `--signed` is its text, even if it starts with a dash.
- A list that's empty or isn't UTF-8 is refused, and so is an `--out` that's the list's own file,
  whether the list is named or comes by `<`. Those refusals come after that of a motto or signature,
  and before that of a file that isn't an SVG.
- `--out /dev/stdout` is a link like any other, so with `>> log.txt` it's judged by `log.txt`. An
  `--out` that can't even be looked at, such as a loop of links, is a file that can't be read.
