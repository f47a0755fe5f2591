#!/usr/bin/env python3
"""Checks that amounts reach the built program's SVG, in the pucker and the inventory's weights."""
from carrying import check_everything_is_carried, check_pucker_follows
from inscription import checked, read_inventory
from viewer import Picture

for heaviest, items in [
    ("5 kg potatoes", ["80 tea bags", "24 fish fingers", "5 kg potatoes"]),
    ("2 kg flour", ["wine £12.99", "wine 8,50 €", "2 kg flour"]),
    ("1 kg flour", ["500mg aspirin", "200gr cheese", "12 fl oz cream", "1 kg flour"]),
    ("1,500 g rice", ["1,500 g rice", "1,200 kg flour"]),
    ("1 1/2 kg flour", ["1 1/2 kg flour", "1.2 kg rice"]),
    ("1½ kg flour", ["1½ kg flour", "1.2 kg rice", "½ kg potatoes"]),
    ("30 eggs", ["30 eggs", "1.5 kg flour"]),
    ("24 x 330 ml beer", ["24 x 330 ml beer", "5 kg potatoes"]),
    ("2 kg flour", ["12 eggs 700g", "80 tea bags 250 g", "wine 2019 75cl", "2 kg flour"]),
    ("8 kg potatoes", ["24 beers 330 ml x24", "80 tea bags 250 g x2", "8 kg potatoes"]),
    ("2 x 6 beers 330 ml", ["2-3 kg potatoes", "2 x 6 beers 330 ml", "3*1/2 kg flour"]),
    ("2.5 kg potatoes", ["bananas 99p", "milk 2 l 99p", "lemons 50¢", "2.5 kg potatoes"]),
    ("2€ 30 eggs", ["wine 3€50", "2€ 30 eggs"]),
    ("apples x6 £2 per 100 g", ["eggs x6 £3/dozen", "apples x6 £2 per 100 g"]),
    ("half a gallon of milk", ["half a dozen oranges", "12 fluid ounces cream", "half a gallon of milk"]),
    ("2 lb 8 oz mince", ["1 kg flour", "500 millilitres cream", "2 lb 8 oz mince"]),
]:
    picture = Picture(items, 1)
    check_everything_is_carried(picture, items)
    check_pucker_follows(picture, heaviest)

# Each list has the headings of its inventory, with the melon's last.
for items, headings in [
    (
        ["2.5kg/5lb 8oz potatoes", "500g/1lb 2oz mince", "onions approx.3kg", "eggs x30...£5", ".5 kg flour"],
        ["2.5 kg", "510 g", "3.0 kg Heaviest", "1.8 kg", "500 g", "900 g"],
    ),
    (
        ["1⁄4 lb ham", "1 1⁄2 lb mince", "1⁄2 kg rice", "1 kg flour"],
        ["114 g", "681 g", "500 g", "1.0 kg Heaviest", "900 g"],
    ),
    (
        ["12 eggs (a dozen)", "half a dozen eggs or a dozen", "a dozen eggs x2", "2 boxes of a dozen eggs", "5 kg potatoes"],
        ["720 g", "360 g", "1.4 kg", "720 g", "5.0 kg Heaviest", "900 g"],
    ),
    (["1/2 a dozen eggs", "500 g mince", "400 g melon"], ["360 g", "500 g Heaviest", "400 g"]),
    (
        ["½ a dozen eggs", "1⁄2 a dozen eggs", "¼ of a dozen eggs", "half of a dozen eggs", "1½ a dozen eggs"],
        ["360 g", "360 g", "180 g", "360 g", "1.1 kg Heaviest", "900 g"],
    ),
    (
        ["1/2 a gallon milk", "1/2 a kilo mince", "1/4 of a pound of ham", "½ an ounce yeast", "3/4 of a pint cream"],
        ["1.9 kg Heaviest", "500 g", "114 g", "14 g", "426 g", "900 g"],
    ),
    (
        ["eggs x4 £2 per 1/2 a dozen", "apples x6 £2 per ½ a kilo", "1/2 a dozen eggs £2", "2 x 1/2 a dozen eggs"],
        ["240 g", "960 g Heaviest", "360 g", "720 g", "900 g"],
    ),
    (
        ["12 eggs (a dozen)", "2 boxes of a dozen eggs", "eggs £3½ a dozen", "1/2 a loaf", "half a dozen eggs"],
        ["720 g", "720 g", "720 g", "350 g", "360 g", "900 g Heaviest"],
    ),
    (
        ["melon ½ £2 a kilo", "eggs £3 1/2 a dozen", "wine £3 1/2", "2 € (6 eggs)", "bananas £1.99p"],
        ["360 g", "1.3 kg Heaviest", "360 g", "750 g", "500 g"],
    ),
    (
        ["12 eggs (2 x 6)", "6 x 330 ml beer (6 x 330 ml)", "1 lb (16 oz) mince", "20 plums", "2% milk"],
        ["720 g", "2.0 kg", "448 g", "5.0 kg Heaviest", "1.0 kg", "900 g"],
    ),
]:
    assert [group[0] for group in read_inventory(checked(items, inventory=True))] == headings
