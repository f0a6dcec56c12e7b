// What the tests of several modules share.
import ./places { Places }
import ./speech { Word }
import ./week { Deal }

pub const sample_places: Places = [
  :bell_loft,
  :cheese_cellar,
  :drained_baths,
  :dry_fountain,
  :ice_house,
  :stopped_clock,
]

// Every night, each shop's jar is in the place that has the number of its seat.
pub const sample_deal: Deal = Deal { places: sample_places, hiding: [[0, 1, 2, 3, 4, 5]; 7] }

// A word that's different for each night and seat, and is in no place's name.
pub fn fresh_word(night: Int, seat: Int) -> Word {
  "zq{Char(u8(night) + 'a')}{Char(u8(seat) + 'a')}"
}
