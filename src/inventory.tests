// Each group's heading and things, between bars.
fn read_out(items: [Text]) -> List<Text> {
  groups_of(packing.pack(items)).map(group => "{group.heading()}|{group.things.join("|")}")
}

test "each bag has a group, in the list's order, and the melon's is last" {
  expect read_out(["milk", "6 eggs", "leeks", "5 kg potatoes", "wine", "a melon", "quince paste"])
    == [
      "1.4 kg|milk|6 eggs",
      "450 g|leeks",
      "5.0 kg Heaviest|5 kg potatoes",
      "1.3 kg|wine",
      "500 g|quince paste",
      "1.8 kg|a melon",
    ]
}

test "an empty bag has no group, and a tie goes to the melon" {
  expect read_out(["900 g rice"]) == ["900 g|900 g rice", "900 g Heaviest|Melon (On Impulse)"]
  expect read_out(["melon"]) == ["1.8 kg Heaviest|melon"]
}

test "a weight is in whole grams if those are under a kilo, and otherwise in tenths of a kilo" {
  expect [0.001, 0.5, 2.5, 450.49, 999.4, 999.5, 1000.0, 1049.5, 1050.0, 9950.0].map(weight)
    == ["0 g", "1 g", "3 g", "450 g", "999 g", "1.0 kg", "1.0 kg", "1.0 kg", "1.1 kg", "10.0 kg"]
}

fn weight_of(entry: Str) -> Text { weight(packing.pack([entry]).bag_grams()[0]) }

test "every half rounds up, however floating point has it" {
  for n in 10..1000 {
    expect weight_of("{n / 10}.{n % 10}5 kg") == "{(n + 1) / 10}.{(n + 1) % 10} kg"
    expect weight_of("0.{n.zero_pad(3)}5 kg") == if n == 999 { "1.0 kg" } else { "{n + 1} g" }
  }
}

test "the heaviest thing that 200 characters can name still has a weight in figures" {
  entry = each("{"9".repeat(197)}gal", "1/0.{"0".repeat(192)}1gal", "dozen ".repeat(33))
  expect weight_of(entry).replace(".", "").trim_suffix(" kg").bytes.all(b => b.is_digit())
}

test "the columns are as even as they can be, and the left is filled first" {
  expect left_count([5]) == 1 and left_count([1, 9]) == 1 and left_count([9, 1]) == 1
  expect left_count([2, 2, 2]) == 2 and left_count([9, 2, 2, 2]) == 1
  expect left_count([2, 2, 2, 9]) == 3
}
