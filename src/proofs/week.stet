// Lemmas about two weeks that agree, for the proof in town_secrecy.stet.
part of week

pub proof fn street_is_public(a: Week, b: Week) {
  require a.agrees_in_public(b)

  claim a.street() == b.street()
  claim a.is_night_over() == b.is_night_over()
}

pub proof fn view_is_owned(a: Week, b: Week, seat: Seat) {
  require a.agrees_for(b, seat)

  claim a.view(seat) == b.view(seat)
}

proof fn reports_are_public(a: Week, b: Week) {
  require a.ending is none and a.is_night_over() and a.agrees_at_dawn(b)

  claim if a.reports() returns reports and b.reports() returns other_reports {
    reports == other_reports
  }

  claim a.overheard() == b.overheard()
}

pub proof fn new_weeks_agree(a: Deal, b: Deal, shop_count: ShopCount) {
  require a.places == b.places

  claim Week(a, shop_count).agrees_in_public(Week(b, shop_count))
  claim every seat in 0..shop_count {
    if shows_same_jar(a, b, 1, seat, shop_count) {
      Week(a, shop_count).agrees_for(Week(b, shop_count), seat)
    }
  }
}

pub fn dawn_keeps_secrets(take a: Week, take b: Week, watched: Seat?) -> ProofOnly<Bool> {
  proved require a.ending is none and a.is_night_over() and a.agrees_at_dawn(b)
  proved require a.shows_same_jar_tomorrow(b, watched)
  proved require if watched is some(seat) { seat < a.shops.size }

  claim result

  proof reports_are_public(a, b)
  a.dawn()
  b.dawn()
  prove a.agrees_in_public(b)
  proof_only(
    a.agrees_in_public(b)
      and if a.ending is none and watched is some(seat) { a.agrees_for(b, seat) }
  )
}
