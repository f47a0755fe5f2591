# The Other Pocket

This program turns a shopping list into a looping embroidered sampler, as an animated SVG. In it,
someone at their front door rearranges every bag to reach a key that is always in the other pocket.

## Making a sampler
Run these commands in this folder, and then open sampler.svg in a web browser.

    stet build
    echo "milk, 6 eggs, leeks, 5 kg potatoes, wine, a melon, quince paste" > list.txt
    tmp/main list.txt --out sampler.svg

A loop lasts about a minute, and the file is about a megabyte, with no scripts or fonts. A viewer
that can't animate shows the opening pose.

Put things on separate lines, or between commas or semicolons. Bullets and numbering are ignored. The
linen puckers toward whatever is heaviest, and amounts such as `6 eggs`, `5 kg potatoes` and
`2 x 1.5 l water` count. Unfamiliar groceries come as parcels, and you can point at anything in a bag
to see its name.

With no list named, the program reads standard input, and with no `--out`, it prints the sampler.

    tmp/main --seed 7 < list.txt > another.svg
    tmp/main list.txt --motto "Home Is Where|The Key Is." --inventory --signed "Ann, 2027" -o gift.svg

- The list and `--seed` (1 by default) choose the manoeuvres, the colours, the border and the motto.
- `--motto TEXT` takes the place of the chosen motto.
- `--inventory` stitches the list under the motto, in two columns. Each bag's things are headed by
  its likeness and its weight, and the one that the linen puckers toward is marked `Heaviest`.
- `--signed TEXT` stitches a signature last of all, in smaller crosses.
- `--out` replaces an ordinary file only if it's empty or begins with `<svg`, as every sampler does.
  A link is judged by what it leads to. Any other file, or one that can't be read, is refused.

The program exits with 2 for a list or an option that it can't use, and with 3 if it can't write the
sampler.

## What's proved
These hold for every list and seed, unless the program stops with a panic. Each is about one step in
making a sampler. **Nothing about the picture itself is proved.** That the steps are joined up
rightly, and that the SVG shows what they worked out, is only tested.
- **Reading.** The list is cut at every separator and nowhere else. Each entry gives one thing, in
  order and with its words unchanged, except that numbering, bullets and boxes may go from its
  front. An entry is dropped only if nothing but blanks is left.
- **Packing.** Each thing that was read is packed exactly as often as it's listed, in a bag or as
  the loose melon.
- **Weights.** A bag's weight is the sum of its things' weights, and none is below 0. That a thing
  gets the weight that you wrote is only tested, and the rules below use whatever weight it got.
- **The heaviest.** No bag or melon outweighs the one that's chosen. A tie goes to the melon, and
  then to the earlier bag. Rounding can break a tie, as between `2.01 kg` and `2010 g`.
- **The handles.** A handle's drop is 76, plus 10 for each kilo up to 5 kg. A greater weight never
  gives a shorter drop. That the bags clear the frame and the ground is only tested.
- **The plan.** Bags move one at a time, each from where it hangs, and always to or from a hand.
  Both hands start with bags, and every bag ends where it began. Planning always finishes.
- **Free hands.** In the plan, no bag is in the left hand when its pocket is searched, or in the
  right hand when the key is drawn. None is on the right hand or elbow when the melon slips.
- **The inventory's groups.** Each bag that holds anything has a group, in order, with just that
  bag's things and weight, and the melon's is last. The heaviest group is marked, and no other.
  Writing the headings, with their rounded weights, is only tested.
- **Wrapping.** Breaking words into lines keeps every letter, in order, and splits no word that fits
  on a line of its own. No line is wider than the room it's given. Turning your text into those
  letters is only tested.
- **Saving.** The program saves at most one file, and replaces an ordinary one only after finding
  that it's empty or begins with `<svg`. Another program could still change that file while the
  sampler is being stitched. That the sampler does get saved at `--out` is only tested.

## What's only tested
Everything about how the plan is acted out and drawn is only tested, and so are these:
- Nothing panics.
- An entry weighs what the rules under "Amounts" say, and a price doesn't change a weight.
- Bullets and spare spaces are really removed, and the loose thing is a melon.
- Freeing the left hand uses an elbow, the knee, the neck and the teeth, and every act and scene is
  played.
- Different lists and seeds give different orders of manoeuvres, though two may match by chance.
- What can't be used is refused, and a list isn't saved over by its own sampler.
- For six seeds, a sampler with no `--motto`, `--inventory` or `--signed` stays the same to the byte.

Drawn seeds check these on the frames:
- No bag touches the frame or the ground, however heavy it is, and nor does a box around its things.
- Every handle is on an arm, a hand, the raised knee, the neck or the mouth. It changes support only
  where two touch, or by sliding down a forearm.
- The pocket, the key and the melon come in the right order. The melon never leaves the arm, and no
  bag is in its way.

Nine scripts in test/ play the built program's SVG, for fixed lists and seeds. They use a small
player of their own, and not a browser.
- amounts.py: amounts and prices give the right weights in the inventory, and the right pucker.
- picture.py: everything on the list is in the picture, every bag is held up and off the ground, the
  face never changes, the pucker follows the heaviest, and the loop closes without a jump.
- frame.py: every stitch of every bag, and of the things in it, stays inside the frame and off the
  ground.
- handles.py: each handle is one taut thread, with its bag's drop all through the loop. In six
  samplers, all that mustn't depend on the handles is held to a recorded digest: the packing, the
  movements, the colours, the border and the words.
- story.py: the left pocket is searched and turned out. The key goes from the right pocket nearly to
  the lock and back, in a hand with no bag. The melon rolls down the arm and is caught after that.
  The lining, the key and the melon can each be seen when it matters.
- heaps.py: at least a tenth of each thing shows above its own bag and past the other things in it,
  in lists of up to 200, and a twentieth in one of 1,000. In longer ones, things are too small to
  make out.
- seen.py: in lists of up to 100, a tenth of each thing also shows past the other bags and the
  person, for about a second of the loop or more. It may be hidden at other times.
- pointing.py: a bag that comes in front can be pointed at, and what has faded out can't.
- words.py: the motto, the inventory and the signature read back from their crosses, up to the
  largest that's allowed. They're inside the border and overlap nothing, each thing is under the
  likeness of its own bag, and the scene is the same as without them.

To run every check, run `stet prove --thorough` and then `stet test --thorough --scripts`.

## The fine print
### The handles
A handle's drop is the distance from where it hangs to its bag's mouth. On a cloth that's 1,000 wide,
an empty bag's drop is 76, and **each kilo in the bag adds 10, up to 5 kg.** So 500 g adds 5, and 3 kg
adds 30. A heavier bag's handle stays at 126, which keeps even the biggest off the ground.

It's the whole bag's weight that counts, and the loose melon stretches nothing. A handle keeps its
length all through the loop. The likenesses in the inventory have short handles, whatever they weigh.

### Your own words
In a motto or signature, `|` starts a new line. Long lines wrap, and the cloth grows downward to hold
them, so a longer sampler scrolls in a browser. Point at any of your words to see them as you wrote
them. The motto, the inventory and the signature change nothing in the scene.

The lettering has printable ASCII, `£ € ¢ × ½ ¼ ¾`, and the Latin-1 letters from `À` to `ÿ`. Curly
quotes, long dashes and the fraction slash are stitched as plain ones. Any other character is a
lozenge in the inventory, and is refused in a motto or signature. A motto or signature needs
something to stitch, and may have up to 200 characters. An inventory takes up to 200 things, of up to
200 characters each.

### Amounts
- The units are `mg`, `g`, `gr`, `kg`, `oz`, `lb`, `ml`, `cl`, `l`, `fl oz`, `pt` and `gal`, and most
  can be spelled out, as in `millilitres` and `fluid ounces`. A fluid ounce weighs an ounce.
- Ounces straight after pounds add to them, so `1 lb 8 oz` is 678 g.
- `½`, `¼`, `¾` and `1/2` are fractions. After a whole number they add to it, as in `1½` or `1 1/2`.
  The fraction slash, `⁄` (U+2044), is read as `/`.
- With `a`, `an`, `of a` or `of an` between a fraction and a unit or `dozen`, an entry weighs as it
  would without those words. So `1/2 a dozen eggs` are six, and `1/4 of a pound of ham` is 114 g.
- Before a unit or `dozen`, `half a`, `half an`, `half of a` and `half of an` read as `½`. So does
  the `half` in `half dozen`.
- Any other `a dozen` reads as `1 dozen`, and so does `dozen` after any word but a number. So
  `12 eggs (a dozen)` are twelve.
- Before `mg`, `g`, `gr`, `gram`, `ml`, `millilitre` or `milliliter`, a comma with exactly three
  digits after it groups thousands, so `1,500 g` is 1.5 kg. Any other comma in a number is a
  decimal point.
- A slash that isn't between two digits reads as if it had a space on each side, and so does a run
  of full stops. So `500g/1lb 2oz` is 510 g, by its later measure, and `potatoes...5kg` are 5 kg.
- A full stop between a letter and a digit is no decimal point, unless the letter is a lone `x`. So
  `approx.5kg` is 5 kg, but `.5 kg` is 500 g and `2x.5kg` is 1 kg.
- An `x` or `×` multiplies, so `2 x 6 eggs` are twelve, and `a dozen eggs x2` are twenty-four. A `*`
  between two numbers is an `x`.
- **In an entry with a unit, a count multiplies the measure only if an `x` stands next to that
  count.** So `24 x 330 ml beer` is 7.92 kg, but `12 eggs 700g` and `a dozen eggs 700g` are 700 g.
- A price is no amount. It's a number beside `£`, `$` or `€`, or one that touches a `p` or `¢` after
  it, as in `99p`. `3€50` is one price. A sign takes the number after it, unless there's none, or it
  touches only the one before, so `2€ 6 eggs` are six.
- After a price and `per` or `/`, one number, one unit or `dozen`, or a number with its unit or
  `dozen`, is part of the price, as in `£3/dozen`, `£2 per 100 g` and `£2 per 1/2 a dozen`.
- A fraction that's part of a price's own number stays with the price, so `eggs £3½ a dozen` are
  twelve.
- **In an entry with no unit, a number above 12 counts only eggs, fruit and vegetables.** So `30 eggs`
  are thirty eggs, but `80 tea bags` weigh the same as `tea bags`. There, dozens always count.

### Limits
- `2 tins 400 g` is 400 g, since a list can't say whether a measure is of each or of all. For two
  tins of that size, write `2 x 400 g tins`.
- An `x` between two counts multiplies a measure by both, so `wine 75cl 2019 x6` is 9 tonnes and
  `2 x 80 tea bags 250 g` is 40 kg. Write `2019 wine 75cl x6` and `80 tea bags 250 g x2`.
- A word parts a count from its `x`, and a `*` beside a unit is no `x`. So `4 bottles x 2 l water` is
  one bottle, and `330 ml * 24` is one can. Write `4 x 2 l water` and `330 ml x 24`.
- `half a` adds to a number before it, so `milk x2 half a gallon` is 2½ gallons. Write
  `half a gallon of milk x2`.
- A fraction next to a price's number goes with the price, so `melon £3 ½` is a whole melon,
  `eggs 6 ½p` has no count, and `£2 per 6 ½ kg flour` has no measure. Write `½ melon £3`,
  `6 eggs ½p` and `½ kg flour £2 per 6`.
- `a dozen` after a price is a count, so `eggs x6 £3 a dozen` are twelve eggs. Write
  `eggs x6 £3 per dozen`.
- `a dozen` takes the place of a count before it, so `2 boxes of a dozen eggs` are twelve. Write
  `2 x a dozen eggs`.
- A sign with a space on both sides takes the number after it, so `2 € 6 eggs` are two eggs. Write
  `2€ 6 eggs`.
- An `x` in a size multiplies too, so `frame 8 x 10` is 80 frames. Leave the size out.
- `1-1/2` and `⅓` aren't read as such: `1-1/2 lb` is ½ lb, and `⅓ kg` is no amount. Write `1 1/2 lb`
  and `1/3 kg`.
- A number in a name is a count, so `V8 juice` is eight juices. Leave the number out.
- Half of a price range is a count, so `wine £8-10` is ten bottles. Write `wine £8-£10`.
- A unit with `es` after it is that unit, so `2 Gales honey` is two gallons. Write `2 Gale's honey`.
- Only `9.` and `9)` are numbering, so `9 - milk` is nine milks. Write `9. milk`.
- Only pounds and ounces add up, so `1 kg 500 g flour` is 500 g. Write `1.5 kg flour`.
- Numbers in words aren't read, so `two dozen eggs` are twelve. Write `2 dozen eggs`.
- A comma separates things, so `flour, 2 kg` is flour and a 2 kg parcel. Write `flour 2 kg`.
- A comma between digits doesn't, so `eggs 6,2 leeks` is one thing, 6.2 leeks. Write
  `eggs 6, 2 leeks`.
- `honey dew melon` is a jar, because of the word `honey`.
- `，` and `、` don't separate things.
- Printing with `>> list.txt` adds the sampler to your list. Only `--out` looks before it writes.
- A thing needn't be in view all the time. It may be behind another bag for most of the loop.

## The code
- `shopping` reads the list, `groceries` weighs each thing on it, and `packing` fills the bags.
- Each step of weighing has a module in src/groceries/, with the tests of its rules beside it.
- `routine` plans the manoeuvres, and `body`, `choreography` and `swing` turn the plan into movement.
- `glyphs`, `wording` and `wrapping` turn text into lines of letters, and `inventory` groups the list.
- `decoration` chooses the colours, the border and the motto.
- `sampler` layers the picture, whose parts the other modules stitch.
