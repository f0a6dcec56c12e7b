// The steps of the proof in town_secrecy.stet. A claim can't call a method that edits, so each
// `…_in_both` function makes such a call in two towns, and claims that they still agree. Calling
// one on copies tells the prover what the same calls will do to the originals.
part of town

fn act_step_by_step(
  edit a: Town,
  edit b: Town,
  watcher: Watcher,
  actor: Client,
  action: Action,
  other: Action,
) -> (List<Letter>, List<Letter>) {
  proved require a.agrees_for(b, watcher) and backlogs_agree(a, b, watcher)
  proved require actions_agree(a, b, watcher, actor, action, other)
  claim is_same_mail(result.0, result.1, watcher)
  claim a.agrees_for(b, watcher) and backlogs_agree(a, b, watcher)

  _ = prove_for_action(a, b, watcher, actor, action, other)
  notes = a.respond(actor, action)
  other_notes = b.respond(actor, other)
  prove notes_agree(notes, other_notes, watcher) and a.agrees_for(b, watcher)
  deliver_in_both(edit a, edit b, watcher, notes, other_notes)
}

fn deliver_in_both(
  edit a: Town,
  edit b: Town,
  watcher: Watcher,
  notes: [Note],
  other_notes: [Note],
) -> (List<Letter>, List<Letter>) {
  proved require a.agrees_for(b, watcher) and backlogs_agree(a, b, watcher)
  proved require notes_agree(notes, other_notes, watcher)
  claim is_same_mail(result.0, result.1, watcher)
  claim a.agrees_for(b, watcher) and backlogs_agree(a, b, watcher)

  spec before = a
  letters = a.deliver(notes)
  other_letters = b.deliver(other_notes)
  proof same_letters_are_sent(notes, other_notes, watcher)
  prove keepers_agree(before.keepers, a.keepers) and keepers_agree(a.keepers, b.keepers)
  proof watches_same_seat(before, a, watcher)
  prove every seat in 0..max_shops {
    a.backlog_at(seat).agrees_in_public(b.backlog_at(seat))
      and if watcher == :backlog(seat) { a.backlog_at(seat) == b.backlog_at(seat) }
  } by {
    same_lines_are_kept(notes, other_notes, watcher, seat)
  }

  (letters, other_letters)
}

// The notes go to the same readers, and the watcher's are the same. So is each open line that's
// kept.
spec fn notes_agree(notes: [Note], other_notes: [Note], watcher: Watcher) -> Bool {
  notes.size == other_notes.size
    and every at, note in notes { note_agrees(note, other_notes[at], watcher) }
}

spec fn note_agrees(note: Note, other: Note, watcher: Watcher) -> Bool {
  note == other or match (note, other) {
    (:send(letter), :send(other_letter)) =>
      letter.to == other_letter.to and watcher != :connection(letter.to)
    (:keep(seat, lines), :keep(other_seat, other_lines)) => seat == other_seat
      and watcher != :backlog(seat)
      and differ_only_in_secrets(lines, other_lines)
    else => false
  }
}

fn respond_in_both(
  take a: Town,
  take b: Town,
  watcher: Watcher,
  actor: Client,
  action: Action,
  other: Action,
) -> ProofOnly<Bool> {
  notes = a.respond(actor, action)
  other_notes = b.respond(actor, other)
  proof_only(notes_agree(notes, other_notes, watcher) and a.agrees_for(b, watcher))
}

fn prove_for_action(
  a: Town,
  b: Town,
  watcher: Watcher,
  actor: Client,
  action: Action,
  other: Action,
) -> ProofOnly<Bool> {
  proved require a.agrees_for(b, watcher) and backlogs_agree(a, b, watcher)
  proved require actions_agree(a, b, watcher, actor, action, other)
  claim result

  _ = match (action, other) {
    (:join(name, key, now), :join(_, other_key, _)) =>
      join_in_both(a, b, watcher, actor, name, key, other_key, now)
    (:come_back(key), :come_back(other_key)) =>
      come_back_in_both(a, b, watcher, actor, key, other_key)
    (:disconnect(now), _) => disconnect_in_both(a, b, watcher, actor, now)
    (:start(deal), :start(other_deal)) => start_in_both(a, b, watcher, actor, deal, other_deal)
    (:check_words(typed), :check_words(other_typed)) =>
      check_in_both(a, b, watcher, actor, typed, other_typed)
    (:whisper(typed), :whisper(other_typed)) =>
      whisper_in_both(a, b, watcher, actor, typed, other_typed)
    (:search(typed), :search(other_typed)) =>
      respond_to_search_in_both(a, b, watcher, actor, typed, other_typed)
    (:excuse(name, hiding), :excuse(_, other_hiding)) =>
      respond_to_excuse_in_both(a, b, watcher, actor, name, hiding, other_hiding)
    (:resume, _) => respond_to_resume_in_both(a, b, watcher, actor)
    (:abandon, _) => abandon_in_both(a, b, watcher, actor)
    else => ask_in_both(a, b, watcher, actor, action)
  }

  respond_in_both(a, b, watcher, actor, action, other)
}

// Whether `other` is refused as well, and for the same reason if the watcher will see it.
fn fails_too<E>(failure: E, is_seen: Bool, other: fn() -> List<Note> fails E) -> ProofOnly<Bool> {
  _ = other() catch other_failure {
    return proof_only(not is_seen or identical(failure, other_failure))
  }

  proof_only(false)
}

fn ask_in_both(
  a: Town,
  b: Town,
  watcher: Watcher,
  actor: Client,
  action: Action,
) -> ProofOnly<Bool> {
  proved require a.agrees_for(b, watcher)
  proved require action is :look | :list_words | :read_diary
  claim result

  proof seats_are_public(a, b, actor)
  proof names_are_public(a, b)
  proof looks_agree(a, b, watcher, actor)
  respond_in_both(a, b, watcher, actor, action, action)
}

fn check_in_both(
  a: Town,
  b: Town,
  watcher: Watcher,
  actor: Client,
  typed: Text,
  other: Text,
) -> ProofOnly<Bool> {
  proved require a.agrees_for(b, watcher)
  proved require typed == other or watcher != :connection(actor)
  claim result

  respond_in_both(a, b, watcher, actor, :check_words(typed), :check_words(other))
}

fn join_in_both(
  take a: Town,
  take b: Town,
  watcher: Watcher,
  actor: Client,
  name: Text,
  key: Text,
  other_key: Text,
  now: MonotonicTime,
) -> ProofOnly<Bool> {
  proved require a.agrees_for(b, watcher)
  proved require key == other_key or watcher != :connection(actor)
  claim result

  proof same_keepers_stay(a.keepers, b.keepers)
  notes = a.join(actor, name, key, now) catch failure {
    return fails_too(
      failure,
      watcher == :connection(actor),
      () => b.join(actor, name, other_key, now),
    )
  }

  other_notes = b.join(actor, name, other_key, now) catch _ { return proof_only(false) }
  proof_only(notes_agree(notes, other_notes, watcher) and a.agrees_for(b, watcher))
}

fn come_back_in_both(
  take a: Town,
  take b: Town,
  watcher: Watcher,
  actor: Client,
  key: Text,
  other_key: Text,
) -> ProofOnly<Bool> {
  proved require a.agrees_for(b, watcher)
  proved require backlogs_agree(a, b, watcher) and keys_agree(a, b, watcher, actor, key, other_key)
  claim result

  spec opened = a.seat_for_key(key)
  spec before = a
  spec other_before = b
  notes = a.come_back(actor, key) catch failure {
    return fails_too(failure, watcher == :connection(actor), () => b.come_back(actor, other_key))
  }

  other_notes = b.come_back(actor, other_key) catch _ { return proof_only(false) }
  prove keepers_agree(a.keepers, b.keepers)
  proof if opened is some(seat) {
    welcomes_agree(
      a,
      b,
      watcher,
      actor,
      seat,
      before.keepers[seat].presence,
      other_before.keepers[seat].presence,
    )
  }

  proof_only(notes_agree(notes, other_notes, watcher) and a.agrees_for(b, watcher))
}

fn disconnect_in_both(
  take a: Town,
  take b: Town,
  watcher: Watcher,
  actor: Client,
  now: MonotonicTime,
) -> ProofOnly<Bool> {
  proved require a.agrees_for(b, watcher)
  claim result

  proof seats_are_public(a, b, actor)
  spec absent = if a.week is none { none } else { a.find_seat(actor) }
  notes = a.disconnect(actor, now)
  other_notes = b.disconnect(actor, now)
  proof if absent is some(seat) { absences_are_announced_alike(a, b, watcher, seat) }
  proof_only(notes_agree(notes, other_notes, watcher) and a.agrees_for(b, watcher))
}

fn abandon_in_both(take a: Town, take b: Town, watcher: Watcher, actor: Client) -> ProofOnly<Bool> {
  proved require a.agrees_for(b, watcher)
  claim result

  proof same_keepers_stay(a.keepers, b.keepers)
  notes = a.abandon(actor) catch failure {
    return fails_too(failure, watcher == :connection(actor), () => b.abandon(actor))
  }

  other_notes = b.abandon(actor) catch _ { return proof_only(false) }
  proof_only(notes_agree(notes, other_notes, watcher) and a.agrees_for(b, watcher))
}

fn start_in_both(
  take a: Town,
  take b: Town,
  watcher: Watcher,
  actor: Client,
  deal: Deal,
  other: Deal,
) -> ProofOnly<Bool> {
  proved require a.agrees_for(b, watcher)
  proved require deals_agree(a, watcher, deal, other)
  claim result

  proof if a.keepers.size >= 3 {
    new_weeks_agree(deal, other, a.keepers.size, a.seat_for(watcher))
  }

  notes = a.start(actor, deal) catch failure {
    return fails_too(failure, watcher == :connection(actor), () => b.start(actor, other))
  }

  other_notes = b.start(actor, other) catch _ { return proof_only(false) }
  proof briefings_agree(a, b, watcher)
  proof_only(notes_agree(notes, other_notes, watcher) and a.agrees_for(b, watcher))
}

fn whisper_in_both(
  take a: Town,
  take b: Town,
  watcher: Watcher,
  actor: Client,
  typed: Text,
  other: Text,
) -> ProofOnly<Bool> {
  proved require a.agrees_for(b, watcher)
  proved require whispers_agree(a, watcher, actor, typed, other)
  claim result

  proof seats_are_public(a, b, actor)
  notes = a.whisper(actor, typed) catch failure {
    return fails_too(failure, watcher == :connection(actor), () => b.whisper(actor, other))
  }

  other_notes = b.whisper(actor, other) catch _ { return proof_only(false) }
  prove if a.week is some(week) and b.week is some(other_week) { week.agrees_in_public(other_week) }
  proof if a.find_seat(actor) is some(seat) { whispers_pass_on_alike(a, b, watcher, seat) }
  proof_only(notes_agree(notes, other_notes, watcher) and a.agrees_for(b, watcher))
}

fn respond_to_search_in_both(
  a: Town,
  b: Town,
  watcher: Watcher,
  actor: Client,
  typed: Text,
  other: Text,
) -> ProofOnly<Bool> {
  proved require a.agrees_for(b, watcher)
  proved require searches_agree(a, b, watcher, actor, typed, other)
  claim result

  _ = search_in_both(a, b, watcher, actor, typed, other)
  respond_in_both(a, b, watcher, actor, :search(typed), :search(other))
}

fn search_in_both(
  take a: Town,
  take b: Town,
  watcher: Watcher,
  actor: Client,
  typed: Text,
  other: Text,
) -> ProofOnly<Bool> {
  proved require a.agrees_for(b, watcher)
  proved require searches_agree(a, b, watcher, actor, typed, other)
  claim result

  proof seats_are_public(a, b, actor)
  prove if a.week is some(week)
      and b.week is some(other_week)
      and a.find_seat(actor) is some(seat) {
    week.can_search(seat) == other_week.can_search(seat)
  }

  var a_again = copy a, b_again = copy b
  prove if a.week is some(week) and b.week is some(other_week) {
    week.places() == other_week.places()
  }

  notes = a.search(actor, typed) catch failure {
    return fails_too(failure, watcher == :connection(actor), () => b.search(actor, other))
  }

  other_notes = b.search(actor, other) catch _ { return proof_only(false) }

  // Both were accepted, so none of this can fail.
  seat = a_again.find_seat(actor) else return proof_only(false)
  var week = copy a_again.week else return proof_only(false)
  var other_week = copy b_again.week else return proof_only(false)
  spot = read_spot(week.places(), typed) catch _ { return proof_only(false) }
  other_spot = read_spot(other_week.places(), other) catch _ { return proof_only(false) }
  _ = search_keeps_secrets(week, other_week, seat, spot, other_spot, a_again.seat_for(watcher))
  week.search(seat, spot) catch _ { return proof_only(false) }
  other_week.search(seat, other_spot) catch _ { return proof_only(false) }
  proof street_is_public(week, other_week)
  spec told = answer(actor, story.setting_out(week.places()[spot]))
  spec other_told = answer(actor, story.setting_out(other_week.places()[other_spot]))
  if week.is_night_over() {
    sent = dawn_in_both(edit a_again, edit b_again, watcher, week, other_week)
    prove identical(notes, told + sent.0) and identical(a, a_again)
    prove identical(other_notes, other_told + sent.1) and identical(b, b_again)
    prove notes_agree(told, other_told, watcher)
    prove notes_agree(notes, other_notes, watcher)
  } else {
    prove a.agrees_for(b, watcher)
    proof names_are_public(a, b)
    proof watches_same_seat(a, b, watcher)
    prove notes_agree(notes, other_notes, watcher)
  }

  proof_only(notes_agree(notes, other_notes, watcher) and a.agrees_for(b, watcher))
}

fn respond_to_resume_in_both(a: Town, b: Town, watcher: Watcher, actor: Client) -> ProofOnly<Bool> {
  proved require a.agrees_for(b, watcher)
  claim result

  _ = resume_in_both(a, b, watcher, actor)
  respond_in_both(a, b, watcher, actor, :resume, :resume)
}

fn resume_in_both(take a: Town, take b: Town, watcher: Watcher, actor: Client) -> ProofOnly<Bool> {
  proved require a.agrees_for(b, watcher)
  claim result

  proof seats_are_public(a, b, actor)
  notes = a.resume(actor) catch failure {
    return fails_too(failure, watcher == :connection(actor), () => b.resume(actor))
  }

  other_notes = b.resume(actor) catch _ { return proof_only(false) }
  proof_only(notes_agree(notes, other_notes, watcher) and a.agrees_for(b, watcher))
}

fn respond_to_excuse_in_both(
  a: Town,
  b: Town,
  watcher: Watcher,
  actor: Client,
  name: Text,
  hiding: Hiding,
  other_hiding: Hiding,
) -> ProofOnly<Bool> {
  proved require a.agrees_for(b, watcher)
  proved require excusals_agree(a, b, watcher, actor, name, hiding, other_hiding)
  claim result

  _ = excuse_in_both(a, b, watcher, actor, name, hiding, other_hiding)
  respond_in_both(a, b, watcher, actor, :excuse(name, hiding), :excuse(name, other_hiding))
}

fn excuse_in_both(
  take a: Town,
  take b: Town,
  watcher: Watcher,
  actor: Client,
  name: Text,
  hiding: Hiding,
  other_hiding: Hiding,
) -> ProofOnly<Bool> {
  proved require a.agrees_for(b, watcher)
  proved require excusals_agree(a, b, watcher, actor, name, hiding, other_hiding)
  claim result

  proof seats_are_public(a, b, actor)
  prove a.seat_for_name(name) == b.seat_for_name(name)
  proof if a.week is some(week)
      and b.week is some(other_week)
      and a.seat_for_name(name) is some(seat) {
    objections_are_public(week, other_week, seat)
  }

  var a_again = copy a, b_again = copy b
  notes = a.excuse(actor, name, hiding) catch failure {
    return fails_too(
      failure,
      watcher == :connection(actor),
      () => b.excuse(actor, name, other_hiding),
    )
  }

  other_notes = b.excuse(actor, name, other_hiding) catch _ { return proof_only(false) }

  // Both were accepted, so none of this can fail.
  asker = a_again.find_seat(actor) else return proof_only(false)
  seat = a_again.seat_for_name(name) else return proof_only(false)
  var week = copy a_again.week else return proof_only(false)
  var other_week = copy b_again.week else return proof_only(false)
  _ = excusing_keeps_secrets(week, other_week, asker, seat, a_again.seat_for(watcher))
  outcome = week.excuse(asker, seat) catch _ { return proof_only(false) }
  other_outcome = other_week.excuse(asker, seat) catch _ { return proof_only(false) }
  prove outcome == other_outcome
  prove week.agrees_in_public(other_week)
  proof street_is_public(week, other_week)
  proof excusals_are_announced_alike(
    a_again, b_again, watcher, week, other_week, asker, seat, outcome,
  )
  tidings = a_again.announce_excuse(week, asker, seat, outcome)
  other_tidings = b_again.announce_excuse(other_week, asker, seat, outcome)
  if week.is_night_over() {
    sent = dawn_or_start_again_in_both(
      edit a_again,
      edit b_again,
      watcher,
      week,
      other_week,
      hiding,
      other_hiding,
    )
    prove identical(notes, tidings + sent.0) and identical(a, a_again)
    prove identical(other_notes, other_tidings + sent.1) and identical(b, b_again)
  }

  proof_only(notes_agree(notes, other_notes, watcher) and a.agrees_for(b, watcher))
}

fn dawn_or_start_again_in_both(
  edit a: Town,
  edit b: Town,
  watcher: Watcher,
  week: Week,
  other_week: Week,
  hiding: Hiding,
  other_hiding: Hiding,
) -> (List<Note>, List<Note>) {
  proved require identical(a.rng, b.rng) and keepers_agree(a.keepers, b.keepers)
  proved require week.shop_count() == a.keepers.size and week.ending is none
  proved require week.is_night_over() and week.agrees_in_public(other_week)
  proved require week.goes_on_alike(other_week, hiding, other_hiding, a.seat_for(watcher))
  claim notes_agree(result.0, result.1, watcher) and a.agrees_for(b, watcher)

  var a_again = copy a, b_again = copy b
  proof street_is_public(week, other_week)
  notes = a.dawn_or_start_again(week, hiding)
  other_notes = b.dawn_or_start_again(other_week, other_hiding)
  if week.has_whisper() {
    sent = dawn_in_both(edit a_again, edit b_again, watcher, week, other_week)
    prove identical(notes, sent.0) and identical(a, a_again)
    prove identical(other_notes, sent.1) and identical(b, b_again)
  } else {
    _ = starting_again_keeps_secrets(
      week,
      other_week,
      hiding,
      other_hiding,
      a_again.seat_for(watcher),
    )
    var next = copy week, other_next = copy other_week
    next.start_night_again(hiding)
    other_next.start_night_again(other_hiding)
    prove weeks_agree(next, other_next, a_again.seat_for(watcher))
    told = a_again.tell_everyone(story.night_starts_again)
    other_told = b_again.tell_everyone(story.night_starts_again)
    prove notes_agree(told, other_told, watcher)
    sent = nightfall_in_both(edit a_again, edit b_again, watcher, next, other_next)
    prove identical(notes, told + sent.0) and identical(a, a_again)
    prove identical(other_notes, other_told + sent.1) and identical(b, b_again)
  }

  (notes, other_notes)
}

fn nightfall_in_both(
  edit a: Town,
  edit b: Town,
  watcher: Watcher,
  week: Week,
  other_week: Week,
) -> (List<Note>, List<Note>) {
  proved require identical(a.rng, b.rng) and keepers_agree(a.keepers, b.keepers)
  proved require week.shop_count() == a.keepers.size and not week.is_night_over()
  proved require week.ending is none and weeks_agree(week, other_week, a.seat_for(watcher))
  claim notes_agree(result.0, result.1, watcher) and a.agrees_for(b, watcher)

  notes = a.nightfall(week)
  other_notes = b.nightfall(other_week)
  proof nightfalls_agree(a, b, watcher)
  (notes, other_notes)
}

fn dawn_in_both(
  edit a: Town,
  edit b: Town,
  watcher: Watcher,
  week: Week,
  other_week: Week,
) -> (List<Note>, List<Note>) {
  proved require identical(a.rng, b.rng) and keepers_agree(a.keepers, b.keepers)
  proved require week.shop_count() == a.keepers.size
  proved require week.ending is none and week.is_night_over() and week.agrees_at_dawn(other_week)
  proved require week.has_whisper()
    and week.shows_same_jar_tomorrow(other_week, a.seat_for(watcher))
  claim notes_agree(result.0, result.1, watcher) and a.agrees_for(b, watcher)

  proof street_is_public(week, other_week)
  var a_again = copy a, b_again = copy b
  var next = copy week, other_next = copy other_week
  next.dawn()
  other_next.dawn()
  notes = a.dawn(week)
  other_notes = b.dawn(other_week)

  _ = dawn_keeps_secrets(week, other_week, a_again.seat_for(watcher))
  prove next.agrees_in_public(other_next)
  prove if next.ending is none { weeks_agree(next, other_next, a_again.seat_for(watcher)) }
  proof street_is_public(next, other_next)
  prove identical(a_again.names(), b_again.names())
  visits = customers.morning(next.diary, a_again.names(), edit a_again.rng)
  other_visits = customers.morning(other_next.diary, b_again.names(), edit b_again.rng)
  prove identical(visits, other_visits) and identical(a_again.rng, b_again.rng)
  told = a_again.tell_everyone(story.morning(next.diary, next.places(), visits, a_again.names()))
  other_told = b_again.tell_everyone(
    story.morning(other_next.diary, other_next.places(), other_visits, b_again.names())
  )
  prove notes_agree(told, other_told, watcher)
  sent = if next.ending is some(ending) {
    closing = story.closing(ending, next.street(), next.vocabulary.size, a_again.names())
    end_week_in_both(edit a_again, edit b_again, watcher, closing)
  } else {
    nightfall_in_both(edit a_again, edit b_again, watcher, next, other_next)
  }

  prove identical(notes, told + sent.0) and identical(a, a_again)
  prove identical(other_notes, other_told + sent.1) and identical(b, b_again)
  (notes, other_notes)
}

fn end_week_in_both(
  edit a: Town,
  edit b: Town,
  watcher: Watcher,
  closing: Str,
) -> (List<Note>, List<Note>) {
  proved require identical(a.rng, b.rng) and keepers_agree(a.keepers, b.keepers)
  claim notes_agree(result.0, result.1, watcher) and a.agrees_for(b, watcher)

  proof same_keepers_stay(a.keepers, b.keepers)
  notes = a.end_week_with(closing)
  other_notes = b.end_week_with(closing)
  proof names_are_public(a, b)
  (notes, other_notes)
}

proof fn seats_are_public(a: Town, b: Town, client: Client) {
  require keepers_agree(a.keepers, b.keepers)

  claim a.find_seat(client) == b.find_seat(client)
  claim a.has_shop(client) == b.has_shop(client)
}

proof fn watches_same_seat(a: Town, b: Town, watcher: Watcher) {
  require keepers_agree(a.keepers, b.keepers)

  claim a.seat_for(watcher) == b.seat_for(watcher)
}

proof fn same_letters_are_sent(notes: [Note], other_notes: [Note], watcher: Watcher) {
  require notes_agree(notes, other_notes, watcher)

  claim is_same_mail(sent_among(notes), sent_among(other_notes), watcher)

  if notes.size > 0 {
    same_letters_are_sent(notes[..notes.size - 1], other_notes[..notes.size - 1], watcher)
  }
}

proof fn same_lines_are_kept(notes: [Note], other_notes: [Note], watcher: Watcher, seat: Seat) {
  require notes_agree(notes, other_notes, watcher)

  claim differ_only_in_secrets(kept_for(seat, notes), kept_for(seat, other_notes))
  claim if watcher == :backlog(seat) { kept_for(seat, notes) == kept_for(seat, other_notes) }

  if notes.size > 0 {
    same_lines_are_kept(notes[..notes.size - 1], other_notes[..notes.size - 1], watcher, seat)
  }
}

proof fn names_are_public(a: Town, b: Town) {
  require keepers_agree(a.keepers, b.keepers)

  claim a.names() == b.names()
  claim story.roll_call(a.names()) == story.roll_call(b.names())
}

proof fn same_keepers_stay(a: [Keeper], b: [Keeper]) {
  require keepers_agree(a, b)

  claim keepers_agree(connected(a), connected(b))

  if a.size > 0 { same_keepers_stay(a[..a.size - 1], b[..b.size - 1]) }
}

proof fn weeks_read_alike(a: Town, b: Town, watcher: Watcher) {
  require a.agrees_for(b, watcher)

  claim if a.week is some(week) and b.week is some(other_week) {
    week.street() == other_week.street()
  }

  claim if a.week is some(week)
      and b.week is some(other_week)
      and a.seat_for(watcher) is some(seat) {
    week.view(seat) == other_week.view(seat)
  }

  if a.week is some(week) and b.week is some(other_week) { street_is_public(week, other_week) }
}

proof fn looks_agree(a: Town, b: Town, watcher: Watcher, actor: Client) {
  require a.agrees_for(b, watcher)

  claim (a.look(actor) succeeds) == (b.look(actor) succeeds)
  claim if a.look(actor) returns notes and b.look(actor) returns other_notes {
    notes_agree(notes, other_notes, watcher)
  }

  seats_are_public(a, b, actor)
  names_are_public(a, b)
  weeks_read_alike(a, b, watcher)
}

proof fn welcomes_agree(
  a: Town,
  b: Town,
  watcher: Watcher,
  actor: Client,
  seat: Seat,
  previous: Presence,
  other_previous: Presence,
) {
  require a.agrees_for(b, watcher) and seat < a.keepers.size
  require is_same_whereabouts(previous, other_previous)
  require if previous is :away(_, missed)
      and other_previous is :away(_, other)
      and a.week is some(week) {
    missed.agrees_in_public(other)
      and if watcher == :connection(actor) {
        missed.agrees_for(other, week.is_excused_tonight(seat), week.night)
      }
  }

  claim if a.welcome_back(actor, seat, previous) returns notes
      and b.welcome_back(actor, seat, other_previous) returns other_notes {
    notes_agree(notes, other_notes, watcher)
  }

  looks_agree(a, b, watcher, actor)
  if previous is :away(_, missed) and other_previous is :away(_, other) and a.week is some(week) {
    backlogs_show_alike(missed, other, week.is_excused_tonight(seat), week.night)
  }

  prove if a.announce_return(seat) returns notes and b.announce_return(seat) returns other_notes {
    notes_agree(notes, other_notes, watcher)
  }
}

// Whoever it's for, a briefing tells secrets only in the lines that are marked so.
proof fn open_lines_are_public(week: Week, other_week: Week, seat: Seat, names: [Text]) {
  require week.agrees_in_public(other_week) and seat < week.shop_count()

  claim if story.briefing(week.street(), seat, week.view(seat), names) returns lines
      and story.briefing(
        other_week.street(),
        seat,
        other_week.view(seat),
        names,
      ) returns other_lines {
    differ_only_in_secrets(lines, other_lines)
  }

  street_is_public(week, other_week)
}

proof fn briefings_agree(a: Town, b: Town, watcher: Watcher) {
  require a.agrees_for(b, watcher)

  claim if a.week is some(week)
      and b.week is some(other_week)
      and a.brief_everyone(week) returns notes
      and b.brief_everyone(other_week) returns other_notes {
    notes_agree(notes, other_notes, watcher)
  }

  names_are_public(a, b)
  weeks_read_alike(a, b, watcher)
  if a.week is some(week)
      and b.week is some(other_week)
      and a.brief_everyone(week) returns notes
      and b.brief_everyone(other_week) returns other_notes {
    prove every seat in 0..a.keepers.size {
      note_agrees(notes[seat], other_notes[seat], watcher)
    } by {
      open_lines_are_public(week, other_week, seat, a.names())
    }
  }
}

proof fn nightfalls_agree(a: Town, b: Town, watcher: Watcher) {
  require a.agrees_for(b, watcher)

  claim if a.week is some(week)
      and b.week is some(other_week)
      and a.announce_nightfall(week) returns notes
      and b.announce_nightfall(other_week) returns other_notes {
    notes_agree(notes, other_notes, watcher)
  }

  briefings_agree(a, b, watcher)
  absences_are_recalled_alike(a, b, watcher, all_seats(a.keepers.size))
}

// The notices at nightfall, in a form that can be compared a seat at a time.
spec fn Town.absences_among(self, week: Week, seats: [Seat]) -> [Note] {
  require week.shop_count() == @keepers.size and every seat in seats { seat < @keepers.size }

  seat = seats.last() else return []
  @absences_among(week, seats[..seats.size - 1]) + @recall_absence(week, seat)
}

proof fn absences_are_recalled_alike(a: Town, b: Town, watcher: Watcher, seats: [Seat]) {
  require a.agrees_for(b, watcher) and every seat in seats { seat < a.keepers.size }

  claim if a.week is some(week) and b.week is some(other_week) {
    notes_agree(a.absences_among(week, seats), b.absences_among(other_week, seats), watcher)
  }

  if seats.last() is some(last_seat) {
    absences_are_recalled_alike(a, b, watcher, seats[..seats.size - 1])
    absences_are_announced_alike(a, b, watcher, last_seat)
  }
}

proof fn whispers_pass_on_alike(a: Town, b: Town, watcher: Watcher, seat: Seat) {
  require a.agrees_for(b, watcher) and seat < a.keepers.size
  require if a.week is some(week) { week.view(seat)?.whispered is not none }
  require if b.week is some(week) { week.view(seat)?.whispered is not none }

  claim if a.week is some(week)
      and b.week is some(other_week)
      and a.pass_on_whisper(week, seat) returns notes
      and b.pass_on_whisper(other_week, seat) returns other_notes {
    notes_agree(notes, other_notes, watcher)
  }

  names_are_public(a, b)
  weeks_read_alike(a, b, watcher)
  if a.week is some(week) and b.week is some(other_week) {
    moves_are_public(week, other_week, seat)
    if week.view(seat) is some(view) { moves_are_public(week, other_week, view.colleague) }
  }
}

proof fn absences_are_announced_alike(a: Town, b: Town, watcher: Watcher, seat: Seat) {
  require a.agrees_for(b, watcher) and seat < a.keepers.size

  claim if a.week is some(week)
      and b.week is some(other_week)
      and a.announce_absence(week, seat) returns notes
      and b.announce_absence(other_week, seat) returns other_notes {
    notes_agree(notes, other_notes, watcher)
  }

  watches_same_seat(a, b, watcher)
  if a.week is some(week) and b.week is some(other_week) {
    objections_are_public(week, other_week, seat)
  }
}

proof fn excusals_are_announced_alike(
  a: Town,
  b: Town,
  watcher: Watcher,
  week: Week,
  other_week: Week,
  asker: Seat,
  seat: Seat,
  outcome: Excusal,
) {
  require keepers_agree(a.keepers, b.keepers) and week.agrees_in_public(other_week)
  require week.shop_count() == a.keepers.size and asker < a.keepers.size and seat < a.keepers.size

  claim if a.announce_excuse(week, asker, seat, outcome) returns notes
      and b.announce_excuse(other_week, asker, seat, outcome) returns other_notes {
    notes_agree(notes, other_notes, watcher)
  }
}
