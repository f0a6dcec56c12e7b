// What the tests of several modules share.
import ./commands
import ./places { Places }
import ./speech { Word }
import ./town { Client, Letter, Town }
import ./week { Deal, ShopCount }

pub const names: List<Text> = ["Ann", "Bo", "Cy", "Di", "Ed", "Flo"]

pub const sample_places: Places = [
  :bell_loft,
  :cheese_cellar,
  :drained_baths,
  :dry_fountain,
  :ice_house,
  :stopped_clock,
]

// Every night, each shop's jar is in the place that has the number of its seat.
pub const sample_deal: Deal = Deal { places: sample_places, hiding: [[0, 1, 2, 3, 4, 5]; 7] }

// A word that's different for each night and seat, and is in no place's name.
pub fn fresh_word(night: Int, seat: Int) -> Word {
  "zq{Char(u8(night) + 'a')}{Char(u8(seat) + 'a')}"
}

// A town that's ready to begin a week. Each client has the number of its seat.
pub fn joined(shop_count: ShopCount = 3) -> Town {
  var town = Town(seed: 1)
  for seat, name in names[..shop_count] {
    _ = town.act(Client(seat), :join(name, "key-{name}", Clock.monotonic()))
  }

  town
}

// The same town, once its week has begun.
pub fn started(deal: Deal = sample_deal, shop_count: ShopCount = 3) -> Town {
  var town = joined(shop_count)
  _ = town.act(Client(0), :start(deal))
  town
}

pub fn text_for(client: Client, letters: [Letter]) -> Text {
  letters.filter(letter => letter.to == client).map(letter => letter.text).join("\n")
}

pub fn type_line(edit town: Town, seat: Int, line: Str) -> List<Letter> {
  commands.run(edit town, Client(seat), line)
}

// Has a shopkeeper type a line, and returns what they read.
pub fn ask(edit town: Town, seat: Int, line: Str) -> Text {
  text_for(Client(seat), type_line(edit town, seat, line))
}

// The key that's shown to someone who has just joined.
pub fn key_in(welcome: Str) -> Text { between(welcome, "  back ", "\n") }

// Returns the text between two markers.
pub fn between(text: Str, before: Str, after: Str) -> Text {
  rest = text.cut_text(before).1 else panic("no \"{before}\" in: {text}")
  rest.cut_text(after).0
}
