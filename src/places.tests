import random
import ./samples { sample_places }

test "any one word of a name picks out its place" {
  words = Place.all.flat_map(place => [place.first, place.second])
  expect Set.of(words).size == words.size
  expect not words.has("the")
}

test "a week has three whole pairs" (seed: Int) {
  var rng = random.new(seed)
  places = draw(edit rng)
  expect Set.of(places).size == 6
  expect places.all(place => places.count(other => Int(other) / 2 == Int(place) / 2) == 2)
}

// Listed as they're drawn, the look-alikes would sit side by side.
test "a week's places are in alphabetical order" (seed: Int) {
  var rng = random.new(seed)
  expect draw(edit rng).map(place => place.title()).is_sorted()
}

expect find(sample_places, ["the", "bell", "loft"]) == 0
expect find(sample_places, ["baths"]) == 2
expect find(sample_places, ["bell", "baths"]) is none
expect find(sample_places, ["gallows"]) is none
expect find(sample_places, ["the"]) is none
