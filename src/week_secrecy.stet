// Says who may know what about a week, by saying when two weeks must look alike to them.
// town_secrecy.stet proves that nobody is sent any more than this.
part of week

// Everyone may know the places, the night, the vocabulary, the diary, the shelves and who has
// acted.
pub spec fn Week.agrees_in_public(self, other: Week) -> Bool {
  @deal.places == other.deal.places
    and @night == other.night
    and identical(@vocabulary, other.vocabulary)
    and @diary == other.diary
    and @ending == other.ending
    and @shops.size == other.shops.size
    and every seat, shop in @shops {
      shop.jars == other.shops[seat].jars
        and (shop.whispered is none) == (other.shops[seat].whispered is none)
        and (shop.searched is none) == (other.shops[seat].searched is none)
    }
}

// A shopkeeper may also know what they've done tonight, their guide's whisper and their colleague's
// jar.
pub spec fn Week.agrees_for(self, other: Week, seat: Seat) -> Bool {
  @agrees_in_public(other)
    and seat < @shops.size
    and @shops[seat] == other.shops[seat]
    and @shops[@guide_of(seat)].whispered == other.shops[@guide_of(seat)].whispered
    and shows_same_jar(@deal, other.deal, @night, seat, @shops.size)
}

pub spec fn shows_same_jar(
  a: Deal,
  b: Deal,
  night: Night,
  seat: Seat,
  shop_count: ShopCount,
) -> Bool {
  colleague = colleague_on(night, seat, shop_count)
  a.hiding[night - 1][colleague] == b.hiding[night - 1][colleague]
}

// At dawn everyone may know each whisper, each search, and whether the jar was there.
pub spec fn Week.agrees_at_dawn(self, other: Week) -> Bool {
  @agrees_in_public(other) and every seat, shop in @shops {
    shop == other.shops[seat]
      and (shop.searched == @jar_of(seat)) == (shop.searched == other.jar_of(seat))
  }
}

// Whether this shopkeeper's search would be accepted, and is the only one that's left.
pub spec fn Week.can_end_night(self, seat: Seat) -> Bool {
  seat < @shops.size
    and @shops[@guide_of(seat)].whispered is not none
    and every other, shop in @shops { (shop.searched is none) == (other == seat) }
}

// The last search of a night is told at dawn along with the rest.
pub spec fn Week.ends_night_alike(
  self,
  other: Week,
  seat: Seat,
  spot: Spot,
  other_spot: Spot,
) -> Bool {
  @agrees_at_dawn(other)
    and spot == other_spot
    and (spot == @jar_of(seat)) == (spot == other.jar_of(seat))
}

pub spec fn Week.shows_same_jar_tomorrow(self, other: Week, watched: Seat?) -> Bool {
  if watched is some(seat) and @night < 7 {
    shows_same_jar(@deal, other.deal, @night + 1, seat, @shops.size)
  }
}
