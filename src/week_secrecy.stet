// Says who may know what about a week, by saying when two weeks must look alike to them.
// town_secrecy.stet proves that nobody is sent any more than this.
part of week

// Everyone may know the places, the night, the vocabulary, the diary, the shelves, who guides whom,
// who has acted, who is excused and who has asked for that.
pub spec fn Week.agrees_in_public(self, other: Week) -> Bool {
  @deal.places == other.deal.places
    and @night == other.night
    and identical(@vocabulary, other.vocabulary)
    and @diary == other.diary
    and @ending == other.ending
    and @shops.size == other.shops.size
    and every seat, shop in @shops {
      shop.jars == other.shops[seat].jars
        and shop.standing == other.shops[seat].standing
        and shop.asker == other.shops[seat].asker
        and shop.partners == other.shops[seat].partners
        and (shop.whispered is none) == (other.shops[seat].whispered is none)
        and (shop.searched is none) == (other.shops[seat].searched is none)
    }
}

// A shopkeeper who is playing may also know what they've done tonight, their guide's whisper and
// their colleague's jar. One who is excused may know no more than everyone does.
pub spec fn Week.agrees_for(self, other: Week, seat: Seat) -> Bool {
  @agrees_in_public(other)
    and seat < @shops.size
    and if @shops[seat].standing is :playing
        and @shops[seat].partners is some(Partners { colleague, guide }) {
          @shops[seat] == other.shops[seat]
            and @shops[guide].whispered == other.shops[guide].whispered
            and @jar_of(colleague) == other.jar_of(colleague)
        }
}

// Move any jar but my colleague's, even my own, and change any whisper but mine and my guide's: I
// can't tell the difference from my view. This is only about `Week.view`, but it holds even for two
// weeks that differ in public, which the proof in town_secrecy.stet doesn't compare.
pub proof fn a_view_depends_on_no_other_secret(a: Week, b: Week, seat: Seat) {
  require a.night == b.night and a.shops.size == b.shops.size and seat < a.shops.size
  require every other, shop in a.shops { shop.standing == b.shops[other].standing }
  require a.shops[seat] == b.shops[seat] and a.heard_by(seat) == b.heard_by(seat)
  require if a.colleague_of(seat) is some(colleague) { a.jar_of(colleague) == b.jar_of(colleague) }

  claim a.view(seat) == b.view(seat)
}

// Whether the jar that this shopkeeper is shown at nightfall, if any, is in the same place.
pub spec fn shows_same_jar(
  a: Hiding,
  b: Hiding,
  night: Night,
  players: [Seat],
  seat: Seat,
) -> Bool {
  every colleague in 0..max_shops {
    if guides(night, players, seat, colleague) {
      a[night - 1][colleague] == b[night - 1][colleague]
    }
  }
}

// At dawn everyone may know each whisper, each search, and whether the jar was there.
pub spec fn Week.agrees_at_dawn(self, other: Week) -> Bool {
  @agrees_in_public(other) and every seat, shop in @shops {
    shop == other.shops[seat]
      and (shop.searched == @jar_of(seat)) == (shop.searched == other.jar_of(seat))
  }
}

// Whether this shopkeeper's search would be accepted, and is the only one that's left.
pub spec fn Week.can_end_night(self, seat: Seat) -> Bool {
  seat < @shops.size and every other in 0..@shops.size {
    not @can_whisper(other) and @can_search(other) == (other == seat)
  }
}

// The last search of a night is told at dawn along with the rest.
pub spec fn Week.ends_night_alike(
  self,
  other: Week,
  seat: Seat,
  spot: Spot,
  other_spot: Spot,
) -> Bool {
  @agrees_at_dawn(other)
    and spot == other_spot
    and (spot == @jar_of(seat)) == (spot == other.jar_of(seat))
}

pub spec fn Week.shows_same_jar_tomorrow(self, other: Week, watched: Seat?) -> Bool {
  if watched is some(seat) and @night < 7 {
    shows_same_jar(@deal.hiding, other.deal.hiding, @night + 1, next_players(@shops), seat)
  }
}

// If an excusal has ended the night, everyone may learn what dawn tells, or nothing if the night
// starts again with `hiding`. Either way, one who then plays may learn their colleague's jar.
pub spec fn Week.goes_on_alike(
  self,
  other: Week,
  hiding: Hiding,
  other_hiding: Hiding,
  watched: Seat?,
) -> Bool {
  if not @is_night_over() { return true }
  if @has_whisper() {
    return @agrees_at_dawn(other) and @shows_same_jar_tomorrow(other, watched)
  }

  if watched is some(seat) {
    shows_same_jar(hiding, other_hiding, @night, next_players(@shops), seat)
  }
}
