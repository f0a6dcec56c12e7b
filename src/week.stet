// The rules of one week. The hiding places and tonight's whispers are private to this module, and
// `Week.view` is the only way to read them before dawn.
import ./places { Places, Spot }
import ./speech { Whisper }

pub const min_shops = 3
pub const max_shops = 6
pub const last_night = 7

pub type ShopCount = Int where min_shops <= it <= max_shops
pub type Seat = Int where 0 <= it < max_shops
pub type Night = Int where 1 <= it <= last_night

// All that chance decides. `hiding` has the place of each shop's jar on each night.
pub data Deal { places: Places, hiding: [[Spot; max_shops]; last_night] }

// `whispered` and `searched` are what its keeper has done tonight.
type Shop { whispered: Whisper? = none, searched: Spot? = none }

pub type Week { deal: Deal, pub readonly night: Night, shops: List<Shop> }
  claim min_shops <= @shops.size <= max_shops

pub table Misstep   | reason: Str {
  already_whispered | "You have had your one whisper tonight."
  nothing_heard     | "Wait for your guide's whisper before you search."
  already_searched  | "You have had your one search tonight."
}

// What one shopkeeper knows of tonight.
pub data View {
  colleague: Seat,
  colleagues_jar: Spot,
  whispered: Whisper?,
  guide: Seat,
  heard: Whisper?,
  searched: Spot?,
}

pub fn Week.new(deal: Deal, shop_count: ShopCount) -> Week {
  claim result.night == 1 and result.shops.size == shop_count and result.deal == deal
  claim every shop in result.shops { shop.whispered is none and shop.searched is none }

  Week { deal, night: 1, shops: List.filled(shop_count, Shop {}) }
}

pub fn Week.shop_count(self) -> ShopCount { @shops.size }

pub fn Week.places(self) -> Places { @deal.places }

// How many seats along each guide's colleague sits. It changes nightly, so everyone guides
// everyone.
fn Week.stride(self) -> Int {
  claim 1 <= result < @shops.size

  1 + (@night - 1) % (@shops.size - 1)
}

// Whom this shopkeeper guides tonight.
pub fn Week.colleague_of(self, seat: Seat) -> Seat {
  require seat < @shops.size
  claim result < @shops.size and result != seat

  ahead = seat + @stride()
  if ahead < @shops.size { ahead } else { ahead - @shops.size }
}

// Who guides this shopkeeper tonight.
pub fn Week.guide_of(self, seat: Seat) -> Seat {
  require seat < @shops.size
  claim result < @shops.size and result != seat
  claim every other in 0..@shops.size { (@colleague_of(other) == seat) == (other == result) }

  behind = seat - @stride()
  if behind >= 0 { behind } else { behind + @shops.size }
}

fn Week.jar_of(self, seat: Seat) -> Spot { @deal.hiding[@night - 1][seat] }

pub fn Week.view(self, seat: Seat) -> View {
  require seat < @shops.size
  claim result.colleague == @colleague_of(seat) and result.guide == @guide_of(seat)
  claim result.colleagues_jar == @jar_of(result.colleague)
  claim result.heard == @shops[result.guide].whispered

  colleague = @colleague_of(seat)
  guide = @guide_of(seat)
  View {
    colleague,
    colleagues_jar: @jar_of(colleague),
    whispered: @shops[seat].whispered,
    guide,
    heard: @shops[guide].whispered,
    searched: @shops[seat].searched,
  }
}

// Move any jar but my colleague's, even my own, and change any whisper but mine and my guide's: I
// can't tell the difference.
pub proof fn secrets_reach_only_their_owners(a: Week, b: Week, seat: Seat) {
  require a.night == b.night and a.shops.size == b.shops.size and seat < a.shops.size
  require a.shops[seat] == b.shops[seat]
  require a.shops[a.guide_of(seat)].whispered == b.shops[a.guide_of(seat)].whispered
  require a.jar_of(a.colleague_of(seat)) == b.jar_of(a.colleague_of(seat))

  claim a.view(seat) == b.view(seat)
}

pub fn Week.whisper(edit self, seat: Seat, words: Whisper) fails Misstep {
  require seat < @shops.size
  claim succeeds == (old @shops[seat].whispered is none)
  claim if fails { identical(self, old self) }
  claim if succeeds {
    @shops[seat] == Shop { ..old @shops[seat], whispered: words }
  }

  claim @differs_only_at(seat, old self)

  if @shops[seat].whispered is not none { fail Misstep.already_whispered }
  @shops[seat].whispered = words
}

pub fn Week.search(edit self, seat: Seat, spot: Spot) fails Misstep {
  require seat < @shops.size
  claim succeeds == ((old self).view(seat).heard is not none and old @shops[seat].searched is none)
  claim if fails { identical(self, old self) }
  claim if succeeds { @shops[seat] == Shop { ..old @shops[seat], searched: spot } }
  claim @differs_only_at(seat, old self)

  if @shops[@guide_of(seat)].whispered is none { fail Misstep.nothing_heard }
  if @shops[seat].searched is not none { fail Misstep.already_searched }
  @shops[seat].searched = spot
}

spec fn Week.differs_only_at(self, seat: Seat, before: Week) -> Bool {
  @deal == before.deal
    and @night == before.night
    and @shops.size == before.shops.size
    and every other in 0..@shops.size { other == seat or @shops[other] == before.shops[other] }
}
