fn titles(seed: Int, band: Band, host: Species) -> List<Text> {
  life(seed, band, host).map(scene => "{scene.title}")
}

test "each host's second scene has its own title" (seed: Int) {
  seconds = Band.all.flat_map(band => {
    passersby(band).map(host => "{host.title}: {titles(seed, band, host)[1]}")
  })

  expect seconds == [
    "Allosaurus: The hunt",
    "Brachiosaurus: The highest leaves",
    "Stegosaurus: A tail full of spikes",
    "Amargasaurus: Guarding the calf",
    "Spinosaurus: Fishing",
    "Iguanodon: Up on two legs",
    "Styracosaurus: A wall of horns",
    "Parasaurolophus: The call",
    "Gallimimus: The race",
    "Tyrannosaurus: The ambush",
    "Triceratops: Locked horns",
    "Ankylosaurus: The club",
  ]
}

test "three pebbles give the Allosaurus each pair in turn, and the Stegosaurus the same" {
  (first, third) = [
    ("A drink at the falls", "Out with the young"),
    ("Under the tall trees", "Out with the young"),
    ("Under the tall trees", "A drink at the falls"),
  ][each(0..3)]
  expect [0, 1, 2].count(seed => {
    titles(seed, :green, :allosaurus) == [first, "The hunt", third, "A cough by the river"]
      and titles(seed, :green, :stegosaurus)
        == [first, "A tail full of spikes", third, "A cough by the river"]
  }) == 1
}

test "the Ankylosaurus starts among flowers or nests, and always sees the new star" (seed: Int) {
  scenes = titles(seed, :violet, :ankylosaurus)
  expect scenes[0] == "The first flowers" or scenes[0] == "The nesting ground"
  expect scenes[1..] == ["The club", "A new star", "Under the silt"]
}

test "the Diplodocus's life is the same with any pebble" (seed: Int) {
  expect life(seed, :ochre, :diplodocus) == [:fern_plain, :nesting_ground, :flood, :bones]
}

test "54 pebbles in a row all go different ways" {
  start = each(-20, 0, 999_999)
  ways = List.filled_by(54, k => Band.all.flat_map(band => {
    passersby(band).flat_map(host => titles(start + k, band, host))
  }))

  expect Set.of(ways).size == 54
}
