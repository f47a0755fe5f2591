test "things are known in any case, and in the plural" {
  expect kind_of("POTATOES") == :potato
  expect kind_of("blueberries") == :grapes
  expect kind_of("a ripe Melón!") == :melon
  expect kind_of("teapot") == :unfamiliar
  expect kind_of("豆腐") == :unfamiliar
}

test "the last word decides, unless it comes in a tin or a jar" {
  expect kind_of("melon juice") == :milk
  expect kind_of("tinned tomatoes") == :tin
  expect kind_of("jar of onions") == :jar
}

test "an amount sets the weight" {
  expect grams_of("potatoes") == 2500.0
  expect grams_of("6 eggs") == 360.0
  expect grams_of("2 dozen eggs") == 1440.0
  expect grams_of("milk x2") == 2060.0
  expect grams_of("1,5kg flour") == 1500.0
  expect grams_of("1/2 lb cheese") == 227.0
  expect grams_of("6 x 1.5 litres water") == 9000.0
}

test "mg, gr and fl oz are units" {
  expect grams_of("500mg aspirin") == 0.5
  expect grams_of("200gr cheese") == 200.0
  expect grams_of(each("12 fl oz cream", "cream 12 FL. OZ.")) == grams_of("12 oz cream")
}

test "fluid ounces and millilitres can be spelled out" {
  expect grams_of("12 fluid ounce{each("", "s")} cream") == grams_of("12 fl oz cream")
  expect grams_of("500 millilitres cream") == 500.0
  expect grams_of("1,500 {each("millilitre", "milliliters")} cream") == 1500.0
}

test "half a unit or a dozen is ½ of it" {
  expect grams_of("{each("half a dozen", "half dozen", "a half-dozen")} eggs") == 360.0
  expect grams_of("half a gallon of milk") == 1892.5
  expect grams_of(each("Half an ounce of yeast", "half a fl oz vanilla")) == 14.0
  expect grams_of(each("2 x half a kilo rice", "2 * half a kilo rice")) == 1000.0
  expect grams_of(each("half a dozen x 330 ml", "330 ml x a half dozen")) == 1980.0
  expect grams_of("eggs x12 £2{each(" per ", "/")}{each("half dozen", "half a kilo")}") == 720.0
}

test "any other half is no amount" {
  expect grams_of(each("half a melon", "half melon", "half kilo melon", "melon half a")) == 1800.0
}

test "an a between a fraction and its unit or dozen changes nothing" {
  (entry, grams) = each(
    ("1/2 a dozen eggs", 360.0),
    ("¼ of a dozen eggs", 180.0),
    ("half of a dozen eggs", 360.0),
    ("1/2 a gallon milk", 1892.5),
    ("1/4 of a pound of ham", 113.5),
    ("1 lb ½ an ounce yeast", 468.0),
  )

  expect grams_of(entry) == grams
}

test "marks and dots don't part a fraction from its a, but an x does" {
  expect grams_of("{each("1/2 (a dozen)", "**½** a dozen", "½...a dozen", "½. A dozen")} eggs")
    == 360.0
  expect grams_of("1/2 {each("x", "*")} a dozen 330 ml beers") == 1980.0
}

test "an a that isn't between a fraction and a unit or dozen stays" {
  expect grams_of(each("1/2 a loaf", "½ of a loaf")) == 350.0
  expect grams_of("{each("0.5", "2 of", "⅓", "1/0", "½ box of", "½ a")} a dozen eggs") == 720.0
  expect grams_of("2 a gallon milk") == grams_of("2 milk")
  expect grams_of("half of a melon") == grams_of("melon")
}

test "ounces straight after pounds add to them" {
  expect grams_of("{each("1 lb 8 oz", "1lb8oz", "1 lb. 8 oz.", "1-lb 8-oz")} mince") == 678.0
  expect grams_of(each("2 x 1 lb 8 oz mince", "3 packs mince 1 lb 8 oz x2")) == 1356.0
}

test "of any other two measures, the later one is used" {
  expect grams_of("1 lb {each("(16 oz)", "- 16 oz", "mince 16 oz", "16 fl oz")}") == 448.0
  expect grams_of(each("1 kg 16 oz", "1 lb 8 oz 16 oz")) == 448.0
  expect grams_of(each("8 oz 1 lb", "2 lb 1 lb")) == 454.0
}

test "a comma groups thousands only before three digits and a small unit" {
  expect grams_of(each("1,500 g rice", "1,500ml milk", "1,500,000 mg salt")) == 1500.0
  expect grams_of("1,500.5 grams rice") == 1500.5
  expect grams_of(each("1,50 g yeast", "1,5000 g yeast")) == 1.5
  expect grams_of("1,200 kg flour") == 1200.0
  expect grams_of("1,500 cl wine") == 15.0
  expect grams_of("1,500 melons") == 2700.0
}

test "a whole number and a fraction are their sum" {
  expect grams_of(each("1 1/2 kg flour", "1½ kg flour", "1 ½kg flour")) == 1500.0
  expect grams_of("½ kg potatoes") == 500.0
  expect grams_of("melon ¼.") == 450.0
  expect grams_of("2 1/2 dozen eggs") == 1800.0
  expect grams_of("1 1/2% milk") == grams_of("milk")
}

test "the fraction slash is a slash" {
  expect grams_of("1\u{2044}4 lb ham") == 113.5
  expect grams_of("1 1\u{2044}2 lb mince") == 681.0
}

test "a fraction isn't added to a number that isn't whole, or isn't next to it" {
  expect grams_of("3{each(" x ", " × ", "*")}{each("1/2", "½")} kg flour") == 1500.0
  expect grams_of("{each("3 (", "1-", "2.5 ")}{each("1/2", "½")} kg flour") == 500.0
}

test "a slash or dots beside a number don't lose the amount" {
  (entry, grams) = each(
    ("500g/1lb 2oz mince", 510.0),
    ("2.5kg/5lb 8oz potatoes", 2494.0),
    ("100g/3½oz sugar", 98.0),
    ("potatoes approx.5kg", 5000.0),
    ("potatoes...5kg", 5000.0),
    ("eggs x30/£5", 1800.0),
    ("eggs x30...£5", 1800.0),
    ("1lb.8oz mince", 678.0),
  )

  expect grams_of(entry) == grams
}

test "a full stop is a decimal point after a space or a lone x" {
  expect grams_of(each(".5 kg flour", "flour .5kg", "flour (.5kg)", "flour/.5kg")) == 500.0
  expect grams_of(each("2x.5kg flour", "2 X.5kg flour", "2×.5kg flour")) == 1000.0
  expect grams_of("cake mix.5kg") == 5000.0
}

test "other numbers don't set the weight" {
  expect grams_of(each("2% milk", "0 milk", "1/0 milk", "milk...", "infinity milk")) == 1030.0
}

test "with no unit, a number above 12 describes the packet" {
  expect grams_of("{each("80", "13", "12½", "12.5")} tea bags") == grams_of("tea bags")
  expect grams_of("24 fish fingers") == grams_of("fish fingers")
  expect grams_of("200 napkins size L") == grams_of("napkins")
  expect grams_of("20 tins of tomatoes") == grams_of("tins of tomatoes")
  expect grams_of(each("2 x 80 tea bags", "80 tea bags x2")) == 800.0
}

test "smaller counts, dozens, measured packs, eggs, fruit and vegetables are counted" {
  expect grams_of("12 tea bags") == 4800.0
  expect grams_of("13 dozen biscuits") == 62400.0
  expect grams_of(each("24 x 330 ml beer", "330 ml beer x24")) == 7920.0
  expect grams_of("30 eggs") == 1800.0
  expect grams_of(each("20 plums", "20 mushrooms")) == 5000.0
}

test "an x multiplies a count, and a later number doesn't replace dozens" {
  expect grams_of(each("2 x 6 eggs", "6 eggs ×2", "6 eggs 2x", "a dozen eggs size 2")) == 720.0
  expect grams_of("a dozen eggs x2") == 1440.0
  expect grams_of(each("24 x 330 ml beer x2", "2 x beer 24 x 330 ml")) == 15840.0
}

test "a count that's given twice counts once" {
  expect grams_of(each("12 eggs (2 x 6)", "a dozen eggs (2 x 6)", "2 x 6 eggs (12)")) == 720.0
  expect grams_of(each("6 beers (6 x 330 ml)", "6 x 330 ml beer 6 pack")) == 1980.0
}

test "a dozen is one dozen, and multiplies nothing without an x" {
  expect grams_of(each("12 eggs (a dozen)", "6 eggs or a dozen", "24 eggs (two dozen)")) == 720.0
  expect grams_of(each("2 boxes of a dozen eggs", "eggs x6 £3 a dozen")) == 720.0
  expect grams_of("half a dozen eggs or a dozen") == 360.0
  expect grams_of("2{each(" x a ", " * a ", " x ", "-", "...", " £3 ")}dozen eggs") == 1440.0
  expect grams_of("eggs 3.50/dozen") == 720.0
  expect grams_of("eggs x6 £3 per {each("", "a ", "1 ")}dozen") == 360.0
}

test "a count with no x next to it leaves a measure alone" {
  expect grams_of(each("12 eggs 700g", "a dozen eggs 700g", "2 dozen eggs 700g")) == 700.0
  expect grams_of("80 tea bags 250 g") == 250.0
  expect grams_of("wine 2019 75cl") == 750.0
  expect grams_of("2-3 kg potatoes") == 3000.0
  expect grams_of(each("2 tins 400 g", "2 tins x 400 g", "400 g * 2")) == 400.0
}

test "a count with an x next to it multiplies a measure" {
  expect grams_of(each("24 beers 330 ml x24", "2 dozen x 330 ml", "330 ml x 2 dozen")) == 7920.0
  expect grams_of(each("2 x 6 beers 330 ml", "330 ml x a dozen", "(12) x 330 ml")) == 3960.0
  expect grams_of(each("80 tea bags 250 g x2", "2 x tea 80 bags 250 g")) == 500.0
  expect grams_of("6 x 330 ml beer (6 x 330 ml)") == 1980.0
}

test "a * between two numbers is an x" {
  expect grams_of(each("2*6 eggs", "2 * 6 eggs", "2 * eggs 12", "2 eggs * 12")) == 720.0
  expect grams_of("24*330ml beer") == 7920.0
}

test "a price is no amount" {
  price = each("£12.99", "$ 3", "8,50 €", "3€", "(£1,299.99)", "€0", "£2½", "£2 1/2", "2 ½ €")
  expect grams_of("wine {price}") == grams_of("wine")
  expect grams_of("eggs 6 {price}") == 360.0
}

test "an amount beside a price still counts" {
  expect grams_of(each("£3 1/2 kg flour", "£3 ½kg flour", "£1½ 500 g flour")) == 500.0
  expect grams_of(each("eggs 6 € 2", "2 € (6 eggs)", "2€ - 6 eggs", "eggs 6 3€ 2€")) == 360.0
  expect grams_of("apples x6 {each("£2/kg", "£1.20/100g", "2€/kg", "2€/100g")}") == 960.0
}

test "a sign takes the number after it, unless it touches only the one before" {
  expect grams_of("2{each(" €", " € ", "£", "$")}6 eggs") == grams_of("2 eggs")
  expect grams_of("2{each("€ ", "£ ", "$ ", "½€ ")}6 eggs") == grams_of("6 eggs")
}

test "pence, cents and a € between digits are prices" {
  price = each("99p", "99P", "50¢", "2½p", "£1.99p", "3€50", "3€50¢")
  expect grams_of("bananas {price}") == grams_of("bananas")
  expect grams_of("wine {price}") == grams_of("wine")
  expect grams_of(each("eggs 6 {price}", "{price} 6 eggs", "{price} eggs 6 9 €")) == 360.0
  expect grams_of("wine £3 1/2 {price}") == grams_of("wine")
}

test "a p or a ¢ has to touch its number, and a p has to be the whole word" {
  expect grams_of("eggs {each("6 p", "6 ¢", "¢6", "p6", "6pk", "6pcs")}") == 360.0
  expect grams_of("milk 2pt") == 1136.0
}

test "what a price is per is part of the price" {
  expect grams_of("eggs x6 £3/dozen") == grams_of("eggs x6")
  rate = each("per 100 g", "/ 100g", "(per 100 g)", "per 5-lb bag", "per 2 dozen", "per 4", "/4")
  expect grams_of("apples x6 {each("£2", "99p", "2 €", "3€50", "£2 1/2")} {rate}") == 960.0
  expect grams_of("wine £3 1/2 {each("per litre", "£4/l")}") == grams_of("wine")
  expect grams_of("eggs x6 £3 1/2{each("/dozen", "/ 100 g", "/1 1/2 kg")}") == 360.0
}

test "a price can be per a fraction of a unit or a dozen" {
  expect grams_of("eggs x4 £2 per 1/2 a dozen") == 240.0
  expect grams_of("apples x6 £2 per ½ a kilo") == 960.0
}

test "a fraction goes with a dozen unless it's part of a price" {
  expect grams_of(each("eggs £3½ a dozen", "eggs £1/2 a dozen", "eggs x4 £2 per 6 a dozen"))
    == 720.0
  expect grams_of(each("eggs £3 1/2 a dozen", "eggs ½ £3 a dozen", "eggs ½ £3½ a dozen")) == 360.0
}

test "what a price is per stops at dots and before half, though an amount wouldn't" {
  expect grams_of("eggs x4 £2 per ½...a dozen") == 720.0
  expect grams_of("£2 per 2 half a kilo rice") == 500.0
}

test "what a price is per takes a * and a mixed number that starts after a slash" {
  expect grams_of("eggs x4 £2 per ½ * a dozen") == 240.0
  expect grams_of("eggs x4 {each("£2/1", "£1/2/1", "£2 per 3/1")} 1/2 kg") == 240.0
}

test "a price is per one thing, and only a price is" {
  expect grams_of("{each("£2/kg", "£2 per 100 g", "£2 per 4", "£2 per bag")} 500 g rice") == 500.0
  expect grams_of("£2/£3 1/2 kg rice") == 500.0
  expect grams_of(each("rice per 500 g", "£2 rice per 500 g", "rice £ per 500 g")) == 500.0
}

test "the limits that README.md gives" {
  expect grams_of("frame 8 x 10") == 80.0 * grams_of("1 frame")
  expect grams_of("1-1/2 lb mince") == 227.0
  expect grams_of("⅓ kg mince") == grams_of("mince")
  expect kind_of("honey dew melon") == :jar
}

test "an entry that meets a limit can be written another way" {
  (entry, grams, instead, meant) = each(
    ("wine 75cl 2019 x6", 9_085_500.0, "2019 wine 75cl x6", 4500.0),
    ("2 x 80 tea bags 250 g", 40_000.0, "80 tea bags 250 g x2", 500.0),
    ("4 bottles x 2 l water", 2000.0, "4 x 2 l water", 8000.0),
    ("330 ml * 24", 330.0, "330 ml x 24", 7920.0),
    ("milk x2 half a gallon", 9462.5, "half a gallon of milk x2", 3785.0),
    ("melon £3 ½", 1800.0, "½ melon £3", 900.0),
    ("eggs 6 ½p", 400.0, "6 eggs ½p", 360.0),
    ("£2 per 6 ½ kg flour", 1000.0, "½ kg flour £2 per 6", 500.0),
    ("eggs x6 £3 a dozen", 720.0, "eggs x6 £3 per dozen", 360.0),
    ("2 boxes of a dozen eggs", 720.0, "2 x a dozen eggs", 1440.0),
    ("2 € 6 eggs", 120.0, "2€ 6 eggs", 360.0),
    ("1-1/2 lb", 227.0, "1 1/2 lb", 681.0),
    ("V8 juice", 8240.0, "juice", 1030.0),
    ("wine £8-10", 12_500.0, "wine £8-£10", 1250.0),
    ("2 Gales honey", 7570.0, "2 Gale's honey", 900.0),
    ("1 kg 500 g flour", 500.0, "1.5 kg flour", 1500.0),
    ("two dozen eggs", 720.0, "2 dozen eggs", 1440.0),
    ("⅓ kg", 500.0, "1/3 kg", 1000.0 / 3.0),
  )

  expect grams_of(entry) == grams and grams_of(instead).is_near(meant, 1e-9)
}

test "every word names just one kind" {
  kind = each(Kind.all)
  for word in kind.words.words() { expect kind_of(word) == kind }
}

test "anything has a weight" (item: Text) { expect grams_of(item) >= 0.0 }

test "so does an endless count of an amount that rounds to nothing" {
  expect grams_of("0.{"0".repeat(322)}1 mg x 1{"0".repeat(308)} dozen") > 0.0
}
