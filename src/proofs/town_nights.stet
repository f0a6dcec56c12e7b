// The course of a week keeps two towns in agreement. town.stet has the plan.
part of town

fn start_in_both(
  take a: Town,
  take b: Town,
  watcher: Watcher,
  actor: Client,
  deal: Deal,
  other: Deal,
) -> ProofOnly<Bool> {
  proved require a.agrees_for(b, watcher)
  proved require deals_agree(a, watcher, deal, other)
  claim result

  proof if a.keepers.size >= 3 {
    new_weeks_agree(deal, other, a.keepers.size, a.seat_for(watcher))
  }

  notes = a.start(actor, deal) catch failure {
    return fails_too(failure, watcher == :connection(actor), () => b.start(actor, other))
  }

  other_notes = b.start(actor, other) catch _ { return proof_only(false) }
  proof briefings_agree(a, b, watcher)
  proof_only(notes_agree(notes, other_notes, watcher) and a.agrees_for(b, watcher))
}

fn whisper_in_both(
  take a: Town,
  take b: Town,
  watcher: Watcher,
  actor: Client,
  typed: Text,
  other: Text,
) -> ProofOnly<Bool> {
  proved require a.agrees_for(b, watcher)
  proved require whispers_agree(a, watcher, actor, typed, other)
  claim result

  proof seats_are_public(a, b, actor)
  notes = a.whisper(actor, typed) catch failure {
    return fails_too(failure, watcher == :connection(actor), () => b.whisper(actor, other))
  }

  other_notes = b.whisper(actor, other) catch _ { return proof_only(false) }
  prove if a.week is some(week) and b.week is some(other_week) { week.agrees_in_public(other_week) }
  proof if a.find_seat(actor) is some(seat) { whispers_pass_on_alike(a, b, watcher, seat) }
  proof_only(notes_agree(notes, other_notes, watcher) and a.agrees_for(b, watcher))
}

proof fn whispers_pass_on_alike(a: Town, b: Town, watcher: Watcher, seat: Seat) {
  require a.agrees_for(b, watcher) and seat < a.keepers.size
  require if a.week is some(week) { week.view(seat)?.whispered is not none }
  require if b.week is some(week) { week.view(seat)?.whispered is not none }

  claim if a.week is some(week)
      and b.week is some(other_week)
      and a.pass_on_whisper(week, seat) returns notes
      and b.pass_on_whisper(other_week, seat) returns other_notes {
    notes_agree(notes, other_notes, watcher)
  }

  names_are_public(a, b)
  weeks_read_alike(a, b, watcher)
  if a.week is some(week) and b.week is some(other_week) {
    moves_are_public(week, other_week, seat)
    if week.view(seat) is some(view) { moves_are_public(week, other_week, view.colleague) }
  }
}

fn search_in_both(
  take a: Town,
  take b: Town,
  watcher: Watcher,
  actor: Client,
  typed: Text,
  other: Text,
) -> ProofOnly<Bool> {
  proved require a.agrees_for(b, watcher)
  proved require searches_agree(a, b, watcher, actor, typed, other)
  claim result

  proof seats_are_public(a, b, actor)
  prove if a.week is some(week)
      and b.week is some(other_week)
      and a.find_seat(actor) is some(seat) {
    week.can_search(seat) == other_week.can_search(seat) and week.places() == other_week.places()
  }

  // The prover has to read this action, and then can't match it with a call in `fails_too`.
  proof unfold Town.search
  a_before = copy a
  b_before = copy b
  notes = a.search(actor, typed) catch failure {
    _ = b.search(actor, other) catch other_failure {
      return proof_only(watcher != :connection(actor) or identical(failure, other_failure))
    }

    return proof_only(false)
  }

  other_notes = b.search(actor, other) catch _ { return proof_only(false) }

  // Both were accepted, so none of this can fail.
  seat = a_before.find_seat(actor) else return proof_only(false)
  var week = copy a_before.week else return proof_only(false)
  var other_week = copy b_before.week else return proof_only(false)
  spot = read_spot(week.places(), typed) catch _ { return proof_only(false) }
  other_spot = read_spot(other_week.places(), other) catch _ { return proof_only(false) }
  _ = search_keeps_secrets(week, other_week, seat, spot, other_spot, a_before.seat_for(watcher))
  week.search(seat, spot) catch _ { return proof_only(false) }
  other_week.search(seat, other_spot) catch _ { return proof_only(false) }
  proof street_is_public(week, other_week)
  head = answer(actor, story.setting_out(week.places()[spot]))
  other_head = answer(actor, story.setting_out(other_week.places()[other_spot]))
  prove notes_agree(head, other_head, watcher)
  if week.is_night_over() {
    rest = after_dawn(a_before, week)
    other_rest = after_dawn(b_before, other_week)
    prove identical(notes, head + rest.notes) and identical(a, rest.town)
    prove identical(other_notes, other_head + other_rest.notes) and identical(b, other_rest.town)
    dawn_in_both(a_before, b_before, watcher, week, other_week)
    prove a.agrees_for(b, watcher)
    prove notes_agree(notes, other_notes, watcher)
  } else {
    prove identical(a, Town { ..a_before, week })
      and identical(b, Town { ..b_before, week: other_week })
    proof watches_same_seat(a_before, a, watcher)
    prove a.agrees_for(b, watcher)
    rest = a.announce_search(week, seat)
    other_rest = b.announce_search(other_week, seat)
    prove identical(notes, head + rest) and identical(other_notes, other_head + other_rest)
    proof searches_are_announced_alike(a, b, watcher, week, other_week, seat)
    prove notes_agree(notes, other_notes, watcher)
  }

  proof_only(notes_agree(notes, other_notes, watcher) and a.agrees_for(b, watcher))
}

proof fn searches_are_announced_alike(
  a: Town,
  b: Town,
  watcher: Watcher,
  week: Week,
  other_week: Week,
  seat: Seat,
) {
  require keepers_agree(a.keepers, b.keepers) and week.agrees_in_public(other_week)

  claim if a.announce_search(week, seat) returns notes
      and b.announce_search(other_week, seat) returns other_notes {
    notes_agree(notes, other_notes, watcher)
  }

  street_is_public(week, other_week)
}

fn excuse_in_both(
  take a: Town,
  take b: Town,
  watcher: Watcher,
  actor: Client,
  name: Text,
  hiding: Hiding,
  other_hiding: Hiding,
) -> ProofOnly<Bool> {
  proved require a.agrees_for(b, watcher)
  proved require excusals_agree(a, b, watcher, actor, name, hiding, other_hiding)
  claim result

  proof seats_are_public(a, b, actor)
  prove a.seat_for_name(name) == b.seat_for_name(name)
  proof if a.week is some(week)
      and b.week is some(other_week)
      and a.seat_for_name(name) is some(seat) {
    objections_are_public(week, other_week, seat)
  }

  // The prover has to read this action, and then can't match it with a call in `fails_too`.
  proof unfold Town.excuse
  a_before = copy a
  b_before = copy b
  notes = a.excuse(actor, name, hiding) catch failure {
    _ = b.excuse(actor, name, other_hiding) catch other_failure {
      return proof_only(watcher != :connection(actor) or identical(failure, other_failure))
    }

    return proof_only(false)
  }

  other_notes = b.excuse(actor, name, other_hiding) catch _ { return proof_only(false) }

  // Both were accepted, so none of this can fail.
  asker = a_before.find_seat(actor) else return proof_only(false)
  seat = a_before.seat_for_name(name) else return proof_only(false)
  var week = copy a_before.week else return proof_only(false)
  var other_week = copy b_before.week else return proof_only(false)
  _ = excusing_keeps_secrets(week, other_week, asker, seat, a_before.seat_for(watcher))
  excusal = week.excuse(asker, seat) catch _ { return proof_only(false) }
  other_excusal = other_week.excuse(asker, seat) catch _ { return proof_only(false) }
  prove week.agrees_in_public(other_week)
  prove excusal == other_excusal
  proof street_is_public(week, other_week)
  head = a_before.announce_excuse(week, asker, seat, excusal)
  other_head = b_before.announce_excuse(other_week, asker, seat, excusal)
  proof excusals_are_announced_alike(
    a_before, b_before, watcher, week, other_week, asker, seat, excusal,
  )
  if week.is_night_over() {
    rest = after_dawn_or_start_again(a_before, week, hiding)
    other_rest = after_dawn_or_start_again(b_before, other_week, other_hiding)
    prove identical(notes, head + rest.notes) and identical(a, rest.town)
    prove identical(other_notes, other_head + other_rest.notes) and identical(b, other_rest.town)
    dawn_or_start_again_in_both(a_before, b_before, watcher, week, other_week, hiding, other_hiding)
    prove a.agrees_for(b, watcher)
    prove notes_agree(notes, other_notes, watcher)
  } else {
    prove identical(a, Town { ..a_before, week })
      and identical(b, Town { ..b_before, week: other_week })
    prove identical(notes, head) and identical(other_notes, other_head)
    proof watches_same_seat(a_before, a, watcher)
    prove a.agrees_for(b, watcher)
  }

  proof_only(notes_agree(notes, other_notes, watcher) and a.agrees_for(b, watcher))
}

proof fn excusals_are_announced_alike(
  a: Town,
  b: Town,
  watcher: Watcher,
  week: Week,
  other_week: Week,
  asker: Seat,
  seat: Seat,
  excusal: Excusal,
) {
  require keepers_agree(a.keepers, b.keepers) and week.agrees_in_public(other_week)
  require week.shop_count() == a.keepers.size and asker < a.keepers.size and seat < a.keepers.size

  claim if a.announce_excuse(week, asker, seat, excusal) returns notes
      and b.announce_excuse(other_week, asker, seat, excusal) returns other_notes {
    notes_agree(notes, other_notes, watcher)
  }

  partners_are_let_off_alike(a, b, watcher, week, other_week, seat)
  prove a.keepers[seat].name == b.keepers[seat].name
    and a.keepers[asker].name == b.keepers[asker].name
}

proof fn partners_are_let_off_alike(
  a: Town,
  b: Town,
  watcher: Watcher,
  week: Week,
  other_week: Week,
  seat: Seat,
) {
  require keepers_agree(a.keepers, b.keepers) and week.agrees_in_public(other_week)
  require week.shop_count() == a.keepers.size and seat < a.keepers.size

  claim if a.announce_let_off(week, seat) returns notes
      and b.announce_let_off(other_week, seat) returns other_notes {
    notes_agree(notes, other_notes, watcher)
  }
}

fn resume_in_both(take a: Town, take b: Town, watcher: Watcher, actor: Client) -> ProofOnly<Bool> {
  proved require a.agrees_for(b, watcher)
  claim result

  notes = a.resume(actor) catch failure {
    return fails_too(failure, watcher == :connection(actor), () => b.resume(actor))
  }

  other_notes = b.resume(actor) catch _ { return proof_only(false) }
  proof_only(notes_agree(notes, other_notes, watcher) and a.agrees_for(b, watcher))
}

fn abandon_in_both(take a: Town, take b: Town, watcher: Watcher, actor: Client) -> ProofOnly<Bool> {
  proved require a.agrees_for(b, watcher)
  claim result

  proof same_keepers_stay(a.keepers, b.keepers)
  notes = a.abandon(actor) catch failure {
    return fails_too(failure, watcher == :connection(actor), () => b.abandon(actor))
  }

  other_notes = b.abandon(actor) catch _ { return proof_only(false) }
  proof_only(notes_agree(notes, other_notes, watcher) and a.agrees_for(b, watcher))
}

// What follows the last move of a night.

// A town after one call, and the notes that the call returned.
data Outcome { town: Town, notes: List<Note> }

spec fn outcomes_agree(one: Outcome, other: Outcome, watcher: Watcher) -> Bool {
  notes_agree(one.notes, other.notes, watcher) and one.town.agrees_for(other.town, watcher)
}

// Whether the call that gave `whole` made the notes in `head`, and then the call that gave `rest`.
spec fn ends_with(whole: Outcome, head: [Note], rest: Outcome) -> Bool {
  identical(whole.town, rest.town) and identical(whole.notes, head + rest.notes)
}

fn after_dawn_or_start_again(take town: Town, week: Week, hiding: Hiding) -> Outcome {
  proved require week.shop_count() == town.keepers.size
  proved require week.ending is none and week.is_night_over()

  notes = town.dawn_or_start_again(week, hiding)
  Outcome { town, notes }
}

fn dawn_or_start_again_in_both(
  a: Town,
  b: Town,
  watcher: Watcher,
  week: Week,
  other_week: Week,
  hiding: Hiding,
  other_hiding: Hiding,
) {
  proved require identical(a.rng, b.rng) and keepers_agree(a.keepers, b.keepers)
  proved require week.shop_count() == a.keepers.size and week.ending is none
  proved require week.is_night_over() and week.agrees_in_public(other_week)
  proved require week.goes_on_alike(other_week, hiding, other_hiding, a.seat_for(watcher))
  claim outcomes_agree(
    after_dawn_or_start_again(a, week, hiding),
    after_dawn_or_start_again(b, other_week, other_hiding),
    watcher,
  )

  whole = after_dawn_or_start_again(a, week, hiding)
  other_whole = after_dawn_or_start_again(b, other_week, other_hiding)
  if week.has_whisper() {
    rest = after_dawn(a, week)
    other_rest = after_dawn(b, other_week)
    prove identical(whole, rest)
    prove identical(other_whole, other_rest)
    dawn_in_both(a, b, watcher, week, other_week)
  } else {
    var next = copy week, other_next = copy other_week
    next.start_night_again(hiding)
    other_next.start_night_again(other_hiding)
    _ = starting_again_keeps_secrets(week, other_week, hiding, other_hiding, a.seat_for(watcher))
    prove weeks_agree(next, other_next, a.seat_for(watcher))
    head = a.tell_everyone(story.night_starts_again)
    other_head = b.tell_everyone(story.night_starts_again)
    prove notes_agree(head, other_head, watcher)
    rest = after_nightfall(a, next)
    other_rest = after_nightfall(b, other_next)

    // So the night that starts again is just an announcement and a nightfall.
    prove ends_with(whole, head, rest) and ends_with(other_whole, other_head, other_rest)
    nightfall_in_both(a, b, watcher, next, other_next)
  }
}

fn after_dawn(take town: Town, week: Week) -> Outcome {
  proved require week.shop_count() == town.keepers.size
  proved require week.ending is none and week.is_night_over() and week.has_whisper()

  notes = town.dawn(week)
  Outcome { town, notes }
}

fn dawn_in_both(a: Town, b: Town, watcher: Watcher, week: Week, other_week: Week) {
  proved require identical(a.rng, b.rng) and keepers_agree(a.keepers, b.keepers)
  proved require week.shop_count() == a.keepers.size
  proved require week.ending is none and week.is_night_over() and week.agrees_at_dawn(other_week)
  proved require week.has_whisper()
    and week.shows_same_jar_tomorrow(other_week, a.seat_for(watcher))
  claim outcomes_agree(after_dawn(a, week), after_dawn(b, other_week), watcher)

  proof street_is_public(week, other_week)
  whole = after_dawn(a, week)
  other_whole = after_dawn(b, other_week)
  var a_again = copy a, b_again = copy b
  var next = copy week, other_next = copy other_week
  next.dawn()
  other_next.dawn()
  _ = dawn_keeps_secrets(week, other_week, a.seat_for(watcher))
  prove next.agrees_in_public(other_next)
  prove if next.ending is none { weeks_agree(next, other_next, a.seat_for(watcher)) }
  proof street_is_public(next, other_next)
  prove identical(a.names(), b.names())
  head = a_again.morning(next)
  other_head = b_again.morning(other_next)
  prove notes_agree(head, other_head, watcher) and identical(a_again.rng, b_again.rng)
  if next.ending is some(ending) {
    closing = story.closing(ending, next.street(), next.vocabulary.size, a.names())
    rest = after_ending(a_again, closing)
    other_rest = after_ending(b_again, closing)
    prove ends_with(whole, head, rest)
    prove ends_with(other_whole, other_head, other_rest)
    ending_in_both(a_again, b_again, watcher, closing)
  } else {
    rest = after_nightfall(a_again, next)
    other_rest = after_nightfall(b_again, other_next)
    prove ends_with(whole, head, rest)
    prove ends_with(other_whole, other_head, other_rest)
    nightfall_in_both(a_again, b_again, watcher, next, other_next)
  }
}

fn after_nightfall(take town: Town, week: Week) -> Outcome {
  proved require week.shop_count() == town.keepers.size
  proved require week.ending is none and not week.is_night_over()

  notes = town.nightfall(week)
  Outcome { town, notes }
}

fn nightfall_in_both(a: Town, b: Town, watcher: Watcher, week: Week, other_week: Week) {
  proved require identical(a.rng, b.rng) and keepers_agree(a.keepers, b.keepers)
  proved require week.shop_count() == a.keepers.size and not week.is_night_over()
  proved require week.ending is none and weeks_agree(week, other_week, a.seat_for(watcher))
  claim outcomes_agree(after_nightfall(a, week), after_nightfall(b, other_week), watcher)

  whole = after_nightfall(a, week)
  other_whole = after_nightfall(b, other_week)
  proof nightfalls_agree(whole.town, other_whole.town, watcher)
}

proof fn nightfalls_agree(a: Town, b: Town, watcher: Watcher) {
  require a.agrees_for(b, watcher)

  claim if a.week is some(week)
      and b.week is some(other_week)
      and a.announce_nightfall(week) returns notes
      and b.announce_nightfall(other_week) returns other_notes {
    notes_agree(notes, other_notes, watcher)
  }

  briefings_agree(a, b, watcher)
  absences_are_recalled_alike(a, b, watcher, all_seats(a.keepers.size))
}

proof fn briefings_agree(a: Town, b: Town, watcher: Watcher) {
  require a.agrees_for(b, watcher)

  claim if a.week is some(week)
      and b.week is some(other_week)
      and a.brief_everyone(week) returns notes
      and b.brief_everyone(other_week) returns other_notes {
    notes_agree(notes, other_notes, watcher)
  }

  names_are_public(a, b)
  weeks_read_alike(a, b, watcher)
  if a.week is some(week)
      and b.week is some(other_week)
      and a.brief_everyone(week) returns notes
      and b.brief_everyone(other_week) returns other_notes {
    prove every seat in 0..a.keepers.size {
      note_agrees(notes[seat], other_notes[seat], watcher)
    } by {
      open_lines_are_public(week, other_week, seat, a.names())
    }
  }
}

// Whoever it's for, a briefing tells secrets only in the lines that are marked so.
proof fn open_lines_are_public(week: Week, other_week: Week, seat: Seat, names: [Text]) {
  require week.agrees_in_public(other_week) and seat < week.shop_count()

  claim if story.briefing(week.street(), seat, week.view(seat), names) returns lines
      and story.briefing(
        other_week.street(),
        seat,
        other_week.view(seat),
        names,
      ) returns other_lines {
    differ_only_in_secrets(lines, other_lines)
  }

  street_is_public(week, other_week)
}

// The notices at nightfall, in a form that can be compared a seat at a time.
spec fn Town.absences_among(self, week: Week, seats: [Seat]) -> [Note] {
  require week.shop_count() == @keepers.size and every seat in seats { seat < @keepers.size }

  seat = seats.last() else return []
  @absences_among(week, seats[..seats.size - 1]) + @recall_absence(week, seat)
}

proof fn absences_are_recalled_alike(a: Town, b: Town, watcher: Watcher, seats: [Seat]) {
  require a.agrees_for(b, watcher) and every seat in seats { seat < a.keepers.size }

  claim if a.week is some(week) and b.week is some(other_week) {
    notes_agree(a.absences_among(week, seats), b.absences_among(other_week, seats), watcher)
  }

  if seats.last() is some(last_seat) {
    absences_are_recalled_alike(a, b, watcher, seats[..seats.size - 1])
    absences_are_announced_alike(a, b, watcher, last_seat)
  }
}

fn after_ending(take town: Town, closing: Str) -> Outcome {
  notes = town.end_week_with(closing)
  Outcome { town, notes }
}

fn ending_in_both(a: Town, b: Town, watcher: Watcher, closing: Str) {
  proved require identical(a.rng, b.rng) and keepers_agree(a.keepers, b.keepers)
  claim outcomes_agree(after_ending(a, closing), after_ending(b, closing), watcher)

  proof same_keepers_stay(a.keepers, b.keepers)
  whole = after_ending(a, closing)
  other_whole = after_ending(b, closing)
  proof names_are_public(whole.town, other_whole.town)
}
