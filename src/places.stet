// The hiding places. They come in pairs that are easy to confuse, so that one vague hint won't do.
import random { Rng }
import ./speech { Word }

pub const places_per_week = 6

// `instead` is what a shopkeeper finds there when their jar is somewhere else.
pub table Place      | first: Word   | second: Word | instead: Str {
  bell_loft          | "bell"        | "loft"       | "a pigeon who was expecting someone else"
  stopped_clock      | "stopped"     | "clock"      | "ten past four"
  drained_baths      | "drained"     | "baths"      | "a lifeguard, still on duty"
  dry_fountain       | "dry"         | "fountain"   | "eleven pennies and a retracted wish"
  puppet_theatre     | "puppet"      | "theatre"    | "a crocodile on its break"
  wax_museum         | "wax"         | "museum"     | "one more figure than yesterday"
  ice_house          | "ice"         | "house"      | "last February"
  cheese_cellar      | "cheese"      | "cellar"     | "something blue and nearly ready"
  sunken_ferry       | "sunken"      | "ferry"      | "an eel with a season ticket"
  inland_lighthouse  | "inland"      | "lighthouse" | "a keeper who has never lost a ship"
  holy_beehive       | "holy"        | "beehive"    | "nine thousand devout bees"
  moth_sanctuary     | "moth"        | "sanctuary"  | "most of a cardigan"
  lost_luggage       | "lost"        | "luggage"    | "a suitcase packed in their own size"
  undelivered_post   | "undelivered" | "post"       | "a proposal of marriage, fifty years late"
  unfinished_tomb    | "unfinished"  | "tomb"       | "the words HERE LIES, and a sandwich"
  spare_gallows      | "spare"       | "gallows"    | "somebody's washing"
  rusted_carousel    | "rusted"      | "carousel"   | "a horse facing the other way"
  ghost_train        | "ghost"       | "train"      | "a skeleton apologising for the delay"
  overgrown_maze     | "overgrown"   | "maze"       | "the remains of a picnic, three times"
  rhubarb_shed       | "rhubarb"     | "shed"       | "a creaking in the dark"
  organ_pipes        | "organ"       | "pipes"      | "a low note left over from Easter"
  flooded_bandstand  | "flooded"     | "bandstand"  | "a tuba full of newts"
  municipal_wardrobe | "municipal"   | "wardrobe"   | "the previous mayor"
  wig_laundry        | "wig"         | "laundry"    | "a judge, from the ears up"
}

// The places of one week.
pub type Places = [Place; places_per_week]

// A position in a week's places.
pub type Spot = Int where 0 <= it < places_per_week

pub fn Place.title(self) -> Text { "{@first} {@second}" }

// Draws three pairs, in alphabetical order.
pub fn draw(edit rng: Rng) -> Places {
  var pairs = Place.all.chunks(2).map(pair => copy pair)
  rng.shuffle(edit pairs)
  drawn = (pairs[0] + pairs[1] + pairs[2]).sorted_by(place => place.title())
  [drawn[0], drawn[1], drawn[2], drawn[3], drawn[4], drawn[5]]
}

// Finds the place that's named in full or by one of its words, with or without "the".
pub fn find(places: Places, words: [Word]) -> Spot? {
  claim if result is some(spot) { is_named(places[spot], words) }
  claim if result is none {
    every place in places { not is_named(place, words) }
  }

  name = words.filter(word => word != "the")
  if name.is_empty() { return none }
  places.find_where(place => name.all(word => word == place.first or word == place.second))
}

spec fn is_named(place: Place, words: [Word]) -> Bool {
  (words.has(place.first) or words.has(place.second))
    and every word in words { word == place.first or word == place.second or word == "the" }
}
