// Lemmas about two weeks that agree, for the proof in town_secrecy.stet.
part of week

pub proof fn street_is_public(a: Week, b: Week) {
  require a.agrees_in_public(b)

  claim a.street() == b.street()
  claim a.is_night_over() == b.is_night_over()
}

proof fn reports_are_public(a: Week, b: Week) {
  require a.ending is none and a.is_night_over() and a.agrees_at_dawn(b)

  claim if a.reports() returns reports and b.reports() returns other_reports {
    reports == other_reports
  }

  claim a.overheard() == b.overheard()
}

pub fn dawn_keeps_secrets(take a: Week, take b: Week, watched: Seat?) -> ProofOnly<Bool> {
  proved require a.ending is none and a.is_night_over() and a.agrees_at_dawn(b)
  proved require a.shows_same_jar_tomorrow(b, watched)
  proved require if watched is some(seat) { seat < a.shops.size }

  claim result

  proof reports_are_public(a, b)
  a.dawn()
  b.dawn()
  prove a.agrees_in_public(b)
  proof_only(
    a.agrees_in_public(b)
      and if a.ending is none and watched is some(seat) { a.agrees_for(b, seat) }
  )
}
