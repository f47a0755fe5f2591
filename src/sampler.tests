const groceries: List<Text> = ["milk", "6 eggs", "leeks", "a melon", "potatoes", "quince paste"]

test "the same list and seed give the same sampler" {
  expect stitch(groceries, 7) == stitch(groceries, 7)
}

fn manoeuvres(items: [Text], seed: Int) -> routine.Routine {
  var whim = chooser(items, seed, :manoeuvres)
  routine.plan(packing.pack(items).bags.size, edit whim)
}

test "another seed, or another list of the same length, gives other manoeuvres" {
  expect manoeuvres(groceries, 1) != manoeuvres(groceries, 2)
  expect manoeuvres(["tea", "jam"], 1) != manoeuvres(["tea", "ham"], 1)
}

test "markup on the list is only text" {
  picture = stitch(["<script>M&M's\u{1}"], 1)
  expect picture.contains("&lt;script&gt;M&amp;M")
  expect not picture.contains("<script") and not picture.contains("\u{1}")
}

test "everything on the list is stitched once, and so is one face" {
  picture = stitch(groceries, each(1, 2))
  for item in groceries { expect picture.count("<title>{item}</title>") == 1 }
  expect picture.count("id='face'") == 1
}

test "the pucker's path stays under the hook of the bag that it follows" {
  frames = choreography.perform(manoeuvres(["tea", "potatoes"], 1))
  hangings = List.filled_by(2, bag => swing.hang(bag, swing.size_for(0), frames))
  for tick, place in path_of(:bag(1), frames, hangings) {
    expect geometry.distance(place, frames[tick].hook(1)).is_near(101.0, 1e-6)
  }
}

// A list and a seed have to go on giving the same sampler, so these hashes fail for any change to a
// stitch, a movement or the order of the random draws. Each seed chooses another motto.
test "a sampler with no words of my own keeps every byte" {
  (seed, hash) = each(
    (1, u64(9621807959420541870)),
    (2, u64(8930117859914231091)),
    (3, u64(8380756991248059756)),
    (5, u64(6117149033405074297)),
    (14, u64(332368024276509999)),
    (15, u64(17521247494901791745)),
  )

  expect fnv.hash_64(stitch(groceries, seed)) == hash
}

fn root_of(motto: Str) -> Text {
  stitch(groceries, 1, Inscription { motto: wording.read(motto) }).lines()[0]
}

test "the cloth grows only as far as the words need, and then has a size of its own" {
  expect root_of(each("One", "One|Two")) == stitch(groceries, 1).lines()[0]
  expect root_of("One|Two|Three").contains("width='1000' height='1338' viewBox='0 0 1000 1338'")
}
