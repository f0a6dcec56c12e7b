// Lemmas about two weeks that agree, for the proof in town_secrecy.stet.
part of week

pub proof fn street_is_public(a: Week, b: Week) {
  require a.agrees_in_public(b)

  claim a.street() == b.street()
  claim a.is_night_over() == b.is_night_over() and a.has_whisper() == b.has_whisper()
}

pub proof fn moves_are_public(a: Week, b: Week, seat: Seat) {
  require a.agrees_in_public(b) and seat < a.shops.size

  claim (a.view(seat) is none) == (b.view(seat) is none)
  claim if a.view(seat) is some(view) and b.view(seat) is some(other) {
    view.colleague == other.colleague
      and view.guide == other.guide
      and (view.whispered is none) == (other.whispered is none)
      and (view.heard is none) == (other.heard is none)
      and (view.searched is none) == (other.searched is none)
      and view.is_let_off_whispering == other.is_let_off_whispering
      and view.is_let_off_searching == other.is_let_off_searching
  }
}

pub proof fn players_are_public(a: Week, b: Week) {
  require a.agrees_in_public(b)

  claim next_players(a.shops) == next_players(b.shops)

  filter_same(
    all_seats(a.shops.size),
    seat => a.shops[seat].standing.plays_next_night,
    seat => b.shops[seat].standing.plays_next_night,
  )
}

pub proof fn objections_are_public(a: Week, b: Week, seat: Seat) {
  require a.agrees_in_public(b) and seat < a.shops.size

  claim every asker in 0..a.shops.size { a.objection(asker, seat) == b.objection(asker, seat) }

  players_are_public(a, b)
}

proof fn reports_are_public(a: Week, b: Week) {
  require a.ending is none and a.is_night_over() and a.agrees_at_dawn(b)

  claim if a.reports() returns reports and b.reports() returns other_reports {
    reports == other_reports
  }

  claim a.overheard() == b.overheard()
}

pub fn dawn_keeps_secrets(take a: Week, take b: Week, watched: Seat?) -> ProofOnly<Bool> {
  proved require a.ending is none and a.is_night_over() and a.agrees_at_dawn(b)
  proved require a.has_whisper() and a.shows_same_jar_tomorrow(b, watched)
  proved require if watched is some(seat) { seat < a.shops.size }

  claim result

  proof players_are_public(a, b)
  proof reports_are_public(a, b)
  a.dawn()
  b.dawn()
  prove a.agrees_in_public(b)
  proof_only(
    a.agrees_in_public(b)
      and if a.ending is none and watched is some(seat) { a.agrees_for(b, seat) }
  )
}

pub fn starting_again_keeps_secrets(
  take a: Week,
  take b: Week,
  hiding: Hiding,
  other_hiding: Hiding,
  watched: Seat?,
) -> ProofOnly<Bool> {
  proved require a.ending is none and a.is_night_over() and not a.has_whisper()
  proved require a.agrees_in_public(b) and a.goes_on_alike(b, hiding, other_hiding, watched)
  proved require if watched is some(seat) { seat < a.shops.size }

  claim result

  proof players_are_public(a, b)
  prove identical(a.shops.map(shop => shop.jars), b.shops.map(shop => shop.jars))
  a.start_night_again(hiding)
  b.start_night_again(other_hiding)
  prove a.shops == b.shops
  prove a.agrees_in_public(b)
  proof_only(a.agrees_in_public(b) and if watched is some(seat) { a.agrees_for(b, seat) })
}

pub fn excusing_keeps_secrets(
  take a: Week,
  take b: Week,
  asker: Seat,
  seat: Seat,
  watched: Seat?,
) -> ProofOnly<Bool> {
  proved require a.agrees_in_public(b) and asker < a.shops.size and seat < a.shops.size
  proved require a.objection(asker, seat) is none and b.objection(asker, seat) is none
  proved require if watched is some(own) { a.agrees_for(b, own) }

  claim result

  _ = a.excuse(asker, seat) catch _ { return proof_only(false) }
  _ = b.excuse(asker, seat) catch _ { return proof_only(false) }
  prove a.agrees_in_public(b)
  proof_only(a.agrees_in_public(b) and if watched is some(own) { a.agrees_for(b, own) })
}

pub proof fn new_weeks_agree(deal: Deal, other: Deal, shop_count: ShopCount, watched: Seat?) {
  require deal.places == other.places
  require if watched is some(seat) {
    seat < shop_count and shows_same_jar(deal.hiding, other.hiding, 1, all_seats(shop_count), seat)
  }

  claim if Week(deal, shop_count) returns a and Week(other, shop_count) returns b {
    a.agrees_in_public(b) and if watched is some(seat) { a.agrees_for(b, seat) }
  }
}

pub fn search_keeps_secrets(
  take a: Week,
  take b: Week,
  seat: Seat,
  spot: Spot,
  other_spot: Spot,
  watched: Seat?,
) -> ProofOnly<Bool> {
  proved require a.agrees_in_public(b) and seat < a.shops.size and a.can_search(seat)
  proved require if watched is some(own) {
    a.agrees_for(b, own) and (spot == other_spot or own != seat)
  }

  proved require if a.can_end_night(seat) {
    a.ends_night_alike(b, seat, spot, other_spot) and a.shows_same_jar_tomorrow(b, watched)
  }

  claim result

  before = copy a
  a.search(seat, spot) catch _ { return proof_only(false) }
  b.search(seat, other_spot) catch _ { return proof_only(false) }
  prove a.agrees_in_public(b)
  prove every other in 0..a.shops.size {
    a.can_whisper(other) == before.can_whisper(other)
      and (other == seat or a.can_search(other) == before.can_search(other))
  }

  proof filter_same(
    all_seats(a.shops.size),
    each => a.shops[each].standing.plays_next_night,
    each => before.shops[each].standing.plays_next_night,
  )
  prove if watched is some(own) { a.agrees_for(b, own) }
  proof_only(
    a.agrees_in_public(b)
      and a.has_whisper()
      and (if watched is some(own) { a.agrees_for(b, own) })
      and if a.is_night_over() {
        a.agrees_at_dawn(b) and a.shows_same_jar_tomorrow(b, watched)
      }
  )
}
