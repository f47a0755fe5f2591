// The entries that README.md warns are misread.
import ../groceries { grams_of, kind_of }
import ../shopping

fn weights_in(list: Str) -> List<F64> { shopping.parse(list).map(item => grams_of(item)) }

// These are in README.md's order. Each has what's written and how it's read, and then what to write
// instead.
test "each limit is as README.md says, and so is the way round it" {
  (written, misread, instead, meant): (Str, List<F64>, Str, List<F64>) = each(
    ("2 tins 400 g", [400.0], "2 x 400 g tins", [800.0]),
    ("wine 75cl 2019 x6", [9_085_500.0], "2019 wine 75cl x6", [4500.0]),
    ("2 x 80 tea bags 250 g", [40_000.0], "80 tea bags 250 g x2", [500.0]),
    ("4 bottles x 2 l water", [2000.0], "4 x 2 l water", [8000.0]),
    ("330 ml * 24", [330.0], "330 ml x 24", [7920.0]),
    ("milk x2 half a gallon", [9462.5], "half a gallon of milk x2", [3785.0]),
    ("melon £3 ½", [1800.0], "½ melon £3", [900.0]),
    ("eggs 6 ½p", [400.0], "6 eggs ½p", [360.0]),
    ("£2 per 6 ½ kg flour", [1000.0], "½ kg flour £2 per 6", [500.0]),
    ("eggs x6 £3 a dozen", [720.0], "eggs x6 £3 per dozen", [360.0]),
    ("2 boxes of a dozen eggs", [720.0], "2 x a dozen eggs", [1440.0]),
    ("2 € 6 eggs", [120.0], "2€ 6 eggs", [360.0]),
    ("frame 8 x 10", [20_000.0], "1 frame", [250.0]),
    ("1-1/2 lb mince", [227.0], "1 1/2 lb mince", [681.0]),
    ("⅓ kg mince", [600.0], "1/3 kg mince", [1000.0 / 3.0]),
    ("V8 juice", [8240.0], "juice", [1030.0]),
    ("wine £8-10", [12_500.0], "wine £8-£10", [1250.0]),
    ("2 Gales honey", [7570.0], "2 Gale's honey", [900.0]),
    ("9 - milk", [9270.0], "9. milk", [1030.0]),
    ("1 kg 500 g flour", [500.0], "1.5 kg flour", [1500.0]),
    ("two dozen eggs", [720.0], "2 dozen eggs", [1440.0]),
    ("flour, 2 kg", [1000.0, 2000.0], "flour 2 kg", [2000.0]),
    ("eggs 6,2 leeks", [1240.0], "eggs 6, 2 leeks", [360.0, 400.0]),
  )

  expect weights_in(written) == misread and weights_in(instead) == meant
}

expect kind_of("honey dew melon") == :jar
