// What shopkeepers do in the tests that draw their steps. Each action comes with the seat that
// takes it, and is for a week of `loft_deal`.
import ./samples { names, sample_places }
import ./town { Action }
import ./week { Deal, Seat }

// Every jar is in the bell loft, even if a night starts again, so no search misses.
pub const loft_deal: Deal = Deal { places: sample_places, hiding: [[0; 6]; 7] }

pub const search_loft: Action = :search("loft")

// What a shopkeeper may do besides whispering and searching.
pub type Aside = excuses(Seat) | excuses_self | resumes | resumes_and_excuses_self | drops_out

pub fn aside_by(seat: Int, aside: Aside) -> List<(Int, Action)> {
  match aside {
    :excuses(other) => excusal_by([seat], other)
    :excuses_self => excusal_by([seat], seat)
    :resumes => [(seat, :resume)]
    :resumes_and_excuses_self => aside_by(seat, :resumes) + excusal_by([seat], seat)
    :drops_out => [(seat, :disconnect(Clock.monotonic()))]
  }
}

// Each of `askers` asks to excuse the shopkeeper in `seat`.
pub fn excusal_by(askers: [Int], seat: Int) -> List<(Int, Action)> {
  askers.map(asker => (asker, Action.excuse(names[seat], loft_deal.hiding)))
}

// Each of them whispers, and then each searches.
pub fn round_by(seats: [Int], hint: Str) -> List<(Int, Action)> {
  seats.map(seat => (seat, Action.whisper(hint))) + seats.map(seat => (seat, search_loft))
}

pub fn come_back(seat: Int) -> Action { :come_back("key-{names[seat]}") }
