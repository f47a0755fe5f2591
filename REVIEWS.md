# Reviews

## 2027-01-07, at 5308de7

### What I tried
- About 250 entries as shoppers and recipes write them, and 1,050 with a price before or after the
  amount, with each weight read from the inventory.
- Control characters, markup, emoji, loose accents, UTF-16, huge numbers, and mottos and signatures
  at their limits. Nothing panicked, and every sampler was well-formed XML.
- 100,000 entries (4 s), single entries of up to a megabyte (about 1 s), and the program piped into
  itself.
- `--out` through a link, to a folder, and with a refused motto, and printing to a full disk.
- 400 seeds for each of five lists, from one thing to eight 1,800 kg bags. No bag came within 11 of
  the ground. I looked at one sampler's opening pose in Chromium.

### Bugs
All are wrong weights, given without warning. Put each list in a file, and run
`tmp/main list.txt --inventory`. In each example with two entries, the linen puckers toward the wrong
one, and that one is marked `Heaviest`.

1. **A metric and an imperial measure with a slash between them, as recipes give them, can lose most
   of the weight.** The list is `2.5kg/5lb 8oz potatoes` and `1 kg flour`. Both measures say 2.5 kg,
   and NOTES.md uses the later one, with its ounces added to its pounds. The potatoes are **224 g**,
   and get a shorter handle than the flour. With spaces round the slash, such entries are right.

   | Entry | Right | Given |
   |-|-|-|
   | `500g/1lb 2oz mince` | 510 g | 56 g |
   | `2.5kg/5½lb potatoes` | 2.5 kg | 227 g |
   | `100g/3½oz sugar` | 98 g | 14 g |
   | `1 litre/1¾ pints milk` | 994 g | 426 g |

2. **Dots or a slash that touch a number lose the amount, or shrink it.** The list is
   `potatoes approx.5kg` and `3 kg flour`. The potatoes should be 5 kg, as `potatoes approx. 5kg` is,
   but they're **500 g**.

   | Entry | Right | Given |
   |-|-|-|
   | `potatoes...5kg`, `potatoes/5kg` | 5.0 kg, as `potatoes…5kg` is | 2.5 kg, as with no amount |
   | `eggs x30...£5`, `eggs x30/£5` | 1.8 kg, as `eggs x30` is (rule 9) | 400 g, as with no amount |
   | `1lb.8oz mince` | 678 g, since NOTES.md allows a full stop between | 476 g |

3. **A number in a product's name is taken for an amount.** The list is `V8 juice` and
   `5 kg potatoes`. That's one juice, of about 1 kg, but it's **8.2 kg**. Likewise `vitamin B12` is
   3.0 kg, and outweighs `2 kg flour`. Nobody means a count by digits that end a name, and
   README.md's limits don't warn of it.

4. **Half of a price range is taken for a count.** The list is `wine £8-10` and `5 kg potatoes`. A
   price is no amount, so the wine should be 1.3 kg, but it's **12.5 kg**. `wine 8-10€` is 10.0 kg,
   and `eggs 50-60p` are 3.0 kg in place of 400 g. README.md doesn't list a range among a price's
   forms, but no shopper means ten bottles by it.

5. **A few exact ties go the wrong way (minor).** The list is `2.01 kg flour` and `2010 g rice`.
   NOTES.md gives a tie to the first bag, but the rice is chosen. It also beats `2.01 kg melon`,
   though a tie goes to the melon.

### For the owner to decide
README.md or NOTES.md allows each of these. I tried them, and they could hurt a user.
- **`cat list.txt | tmp/main -o list.txt` replaces the list with the sampler,** and exits with 0. The
  list then survives only as names inside the SVG. Should `--out` refuse a file that isn't an SVG?
- **Every bag of 5 kg or more has the same handle,** so 6 kg and 25 kg hang alike. One bag of an
  ordinary 30-thing list, with `5 kg potatoes` in it, was 6.8 kg. This is NOTES.md's open question.
- **Ordinary shopping can swing a bag past the cloth's edge,** though README.md says it takes very
  heavy bags. With that same list, whose bags were 1.4 to 6.8 kg, it happened for 8 seeds in 400, by
  up to 7, for under half a second. With the biggest bags it was 183 in 400, by up to 20.
- **The amount rules give some ordinary entries absurd weights,** which the inventory and the handles
  now show. `12 year old whisky` is 15 kg, `20 basil leaves` 8 kg, `12 L eggs` 12 kg, `2 x 7up 2l`
  28 kg and `wine 75cl 2019 x6` 9 tonnes. `3 G&Ts` are 3 g, `1,000 eggs` 60 g and `1-1/2 lb mince`
  227 g.
- **`flour, 2 kg` is two things:** flour, and a 2 kg parcel in another bag. A list with `，` or `、`
  between its things is just one.

## 2027-01-07, a second review, at 3948ed6
The program hasn't changed since the review above, so its findings stand, and aren't repeated here.

### What I tried
- **The animation in Chromium:** 72 poses across the loops of two samplers, with five bags and eight,
  and pointing at every thing in their bags. In three samplers, nothing moved by half a pixel across
  the join of the loop, even at the hundredth.
- **The lettering in Chromium:** every letter, and the largest inventory, motto and signature
  together (10 MB and 57,550 long, made in 0.2 s).
- **The scripts' checks on 600 new lists and seeds,** of 1 to 100 things: the pocket, the key, the
  melon, the bags' support, the join, and that each thing comes into view. All passed, and so did
  the last check on 16 lists of 150 or 200.
- **Orders of manoeuvres,** for 300 seeds on each of four lists. Only `milk` alone had repeats (6).
- **The command line:** odd seeds, repeated options, mottos that look like options, and closed input
  and output. `--out` to a FIFO, a device, a dangling link and a private file. A write that was cut
  short left the old file whole.
- **About 230 more entries:** counts in words, pasted Unicode, dates, brand names, other currencies,
  other numbering, and rows from Markdown and spreadsheets.

### Bugs
I found none in the picture or the command line. These three are wrong weights, given without
warning. Put each list in a file, and run `tmp/main list.txt --inventory`. In each list of two
entries, the linen puckers toward the wrong one, and that one is marked `Heaviest`.

1. **`a dozen` multiplies an earlier count, with no `x` between them.** The list is
   `12 eggs (a dozen)` and `5 kg potatoes`. NOTES.md says that `a dozen` is one count, and that of two
   counts with no `x`, only one is used. So the eggs should be 720 g, as `12 eggs (1 dozen)` are, but
   they're **8.6 kg**, which is 144 eggs.

   | Entry | Right | Given |
   |-|-|-|
   | `6 eggs or a dozen` | 720 g, as `6 eggs or 1 dozen` is | 4.3 kg |
   | `24 eggs (two dozen)` | 1.4 kg, as `24 eggs (2 dozen)` is | 17.3 kg |
   | `half a dozen eggs or a dozen` | 360 g, since the earlier count is in dozens | 4.3 kg |

   Two nearby answers may be worth keeping: `2 boxes of a dozen eggs` are 24 today, and README.md
   gives `eggs x6 £3 a dozen` as 72.

2. **A fraction that's written with the fraction slash, `⁄` (U+2044), is read as its bottom number.**
   Recipes that are pasted from the web can have it. The list is `1⁄4 lb ham` and `1 kg flour`. The
   ham should be 114 g, as `1/4 lb ham` and a quarter of a pound are, but it's **1.8 kg**, which is
   4 lb. Likewise `1⁄2 kg flour` is 2.0 kg in place of 500 g, and `1 1⁄2 lb mince` is 908 g in place
   of 681 g. README.md's limits don't warn of it.

3. **A name that's a unit with `es` after it is taken for that unit (minor).** The list is
   `2 Gales honey` and `5 kg potatoes`. That's two jars, or 900 g, as `2 Gale's honey` is, but it's
   **7.6 kg**, which is two gallons. Likewise `2 Les Dauphins wine` is two litres, and not two
   bottles. Neither `gales` nor `les` spells one of README.md's units.

### For the owner to decide
README.md or NOTES.md allows each of these. I tried them, and they could hurt a user.
- **Numbering other than `1.` and `1)` is a count,** though README.md says that numbering is ignored.
  `(9) milk` and `9 - milk` are 9.3 kg. In a list from `1 - bread` to `10 - milk`, the bags grew from
  1.5 kg to 13.0 kg. The bullets `●`, `▪` and `‣` aren't removed either, and so are lozenges.
- **Swapping the two files loses the list.** `tmp/main sampler.svg -o list.txt` reads the sampler as
  shopping, replaces the list with 56 MB, and exits with 0. The review above asks whether `--out`
  should refuse a file that isn't an SVG, which would stop this too.
- **`1 kg 500 g flour` is 500 g,** and lighter than `1 kg sugar`, though `1 lb 8 oz` adds up.
- **`a gallon of milk` is 1.0 kg, and `half a gallon of milk` is 1.9 kg,** so the half is the heavier.
  Other amounts in words are passed over too: `two dozen eggs` are twelve.
- **Eggs, fruit and vegetables take any number as a count.** `bananas 99c` are 12.9 kg,
  `apples ₹200` are 32 kg, and `bananas PLU 4011` are 521 kg.
- **A size is taken for a weight.** `50 l bin bags` are 50 kg, and `13 gallon trash bags x 80` are
  nearly 4 tonnes.
- **A note after a thing can change what it is.** `30 eggs for cake` is a 700 g loaf.
  `melon for fruit salad` is greens, and another melon is bought on impulse. `bread (no melon)` is
  the melon that slips.
- **`bread x2,6 eggs` is one thing,** 2.6 eggs of 156 g, and no bread is stitched in a bag.
