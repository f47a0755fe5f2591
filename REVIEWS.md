# Reviews

## 2027-01-07, at 5308de7

### What I tried
- About 250 entries as shoppers and recipes write them, and 1,050 with a price before or after the
  amount, with each weight read from the inventory.
- Control characters, markup, emoji, loose accents, UTF-16, huge numbers, and mottos and signatures
  at their limits. Nothing panicked, and every sampler was well-formed XML.
- 100,000 entries (4 s), single entries of up to a megabyte (about 1 s), and the program piped into
  itself.
- `--out` through a link, to a folder, and with a refused motto, and printing to a full disk.
- 400 seeds for each of five lists, from one thing to eight 1,800 kg bags. No bag came within 11 of
  the ground. I looked at one sampler's opening pose in Chromium.

### Bugs
All are wrong weights, given without warning. Put each list in a file, and run
`tmp/main list.txt --inventory`. In each example with two entries, the linen puckers toward the wrong
one, and that one is marked `Heaviest`.

1. **A metric and an imperial measure with a slash between them, as recipes give them, can lose most
   of the weight.** The list is `2.5kg/5lb 8oz potatoes` and `1 kg flour`. Both measures say 2.5 kg,
   and NOTES.md uses the later one, with its ounces added to its pounds. The potatoes are **224 g**,
   and get a shorter handle than the flour. With spaces round the slash, such entries are right.

   | Entry | Right | Given |
   |-|-|-|
   | `500g/1lb 2oz mince` | 510 g | 56 g |
   | `2.5kg/5½lb potatoes` | 2.5 kg | 227 g |
   | `100g/3½oz sugar` | 98 g | 14 g |
   | `1 litre/1¾ pints milk` | 994 g | 426 g |

2. **Dots or a slash that touch a number lose the amount, or shrink it.** The list is
   `potatoes approx.5kg` and `3 kg flour`. The potatoes should be 5 kg, as `potatoes approx. 5kg` is,
   but they're **500 g**.

   | Entry | Right | Given |
   |-|-|-|
   | `potatoes...5kg`, `potatoes/5kg` | 5.0 kg, as `potatoes…5kg` is | 2.5 kg, as with no amount |
   | `eggs x30...£5`, `eggs x30/£5` | 1.8 kg, as `eggs x30` is (rule 9) | 400 g, as with no amount |
   | `1lb.8oz mince` | 678 g, since NOTES.md allows a full stop between | 476 g |

3. **A number in a product's name is taken for an amount.** The list is `V8 juice` and
   `5 kg potatoes`. That's one juice, of about 1 kg, but it's **8.2 kg**. Likewise `vitamin B12` is
   3.0 kg, and outweighs `2 kg flour`. Nobody means a count by digits that end a name, and
   README.md's limits don't warn of it.

4. **Half of a price range is taken for a count.** The list is `wine £8-10` and `5 kg potatoes`. A
   price is no amount, so the wine should be 1.3 kg, but it's **12.5 kg**. `wine 8-10€` is 10.0 kg,
   and `eggs 50-60p` are 3.0 kg in place of 400 g. README.md doesn't list a range among a price's
   forms, but no shopper means ten bottles by it.

5. **A few exact ties go the wrong way (minor).** The list is `2.01 kg flour` and `2010 g rice`.
   NOTES.md gives a tie to the first bag, but the rice is chosen. It also beats `2.01 kg melon`,
   though a tie goes to the melon.

### For the owner to decide
README.md or NOTES.md allows each of these. I tried them, and they could hurt a user.
- **`cat list.txt | tmp/main -o list.txt` replaces the list with the sampler,** and exits with 0. The
  list then survives only as names inside the SVG. Should `--out` refuse a file that isn't an SVG?
- **Every bag of 5 kg or more has the same handle,** so 6 kg and 25 kg hang alike. One bag of an
  ordinary 30-thing list, with `5 kg potatoes` in it, was 6.8 kg. This is NOTES.md's open question.
- **Ordinary shopping can swing a bag past the cloth's edge,** though README.md says it takes very
  heavy bags. With that same list, whose bags were 1.4 to 6.8 kg, it happened for 8 seeds in 400, by
  up to 7, for under half a second. With the biggest bags it was 183 in 400, by up to 20.
- **The amount rules give some ordinary entries absurd weights,** which the inventory and the handles
  now show. `12 year old whisky` is 15 kg, `20 basil leaves` 8 kg, `12 L eggs` 12 kg, `2 x 7up 2l`
  28 kg and `wine 75cl 2019 x6` 9 tonnes. `3 G&Ts` are 3 g, `1,000 eggs` 60 g and `1-1/2 lb mince`
  227 g.
- **`flour, 2 kg` is two things:** flour, and a 2 kg parcel in another bag. A list with `，` or `、`
  between its things is just one.
