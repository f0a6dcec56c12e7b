// The steps of the proof in town_secrecy.stet. A claim can't call a method that edits, so each
// `…_in_both` function makes such a call in two towns, and claims that they still agree. Calling
// one on copies tells the prover what the same calls will do to the originals.
part of town

inline fn prove_for_action(
  a: Town,
  b: Town,
  watcher: Client,
  actor: Client,
  action: Action,
  other: Action,
) {
  _ = match (action, other) {
    (:join(name, key, now), :join(_, other_key, _)) =>
      join_in_both(a, b, watcher, actor, name, key, other_key, now)
    (:come_back(key), :come_back(other_key)) =>
      come_back_in_both(a, b, watcher, actor, key, other_key)
    (:disconnect(now), _) => disconnect_in_both(a, b, watcher, actor, now)
    (:start(deal), :start(other_deal)) => start_in_both(a, b, watcher, actor, deal, other_deal)
    (:check_words(typed), :check_words(other_typed)) =>
      check_in_both(a, b, watcher, actor, typed, other_typed)
    (:whisper(typed), :whisper(other_typed)) =>
      whisper_in_both(a, b, watcher, actor, typed, other_typed)
    (:search(typed), :search(other_typed)) =>
      search_in_both(a, b, watcher, actor, typed, other_typed)
    (:abandon, _) => abandon_in_both(a, b, watcher, actor)
    else => ask_in_both(a, b, watcher, actor, action)
  }
}

// Whether `other` is refused as well, and for the same reason if the watcher will see it.
fn fails_too<E>(failure: E, is_seen: Bool, other: fn() -> List<Letter> fails E) -> ProofOnly<Bool> {
  _ = other() catch other_failure {
    return proof_only(not is_seen or identical(failure, other_failure))
  }

  proof_only(false)
}

fn ask_in_both(
  a: Town,
  b: Town,
  watcher: Client,
  actor: Client,
  action: Action,
) -> ProofOnly<Bool> {
  proved require a.agrees_for(b, watcher)
  proved require action is :look | :list_words | :read_diary
  claim result

  proof seats_are_public(a, b, actor)
  proof names_are_public(a, b)
  proof looks_agree(a, b, watcher, actor)
  act_in_both(a, b, watcher, actor, action, action)
}

fn check_in_both(
  a: Town,
  b: Town,
  watcher: Client,
  actor: Client,
  typed: Text,
  other: Text,
) -> ProofOnly<Bool> {
  proved require a.agrees_for(b, watcher)
  proved require typed == other or actor != watcher
  claim result

  act_in_both(a, b, watcher, actor, :check_words(typed), :check_words(other))
}

fn join_in_both(
  take a: Town,
  take b: Town,
  watcher: Client,
  actor: Client,
  name: Text,
  key: Text,
  other_key: Text,
  now: MonotonicTime,
) -> ProofOnly<Bool> {
  proved require a.agrees_for(b, watcher)
  proved require key == other_key or actor != watcher
  claim result

  proof seats_are_public(a, b, actor)
  proof seats_are_public(a, b, watcher)
  proof same_keepers_stay(a.keepers, b.keepers)
  letters = a.join(actor, name, key, now) catch failure {
    return fails_too(failure, actor == watcher, () => b.join(actor, name, other_key, now))
  }

  other_letters = b.join(actor, name, other_key, now) catch _ { return proof_only(false) }
  proof_only(is_same_mail(letters, other_letters, watcher) and a.agrees_for(b, watcher))
}

fn come_back_in_both(
  take a: Town,
  take b: Town,
  watcher: Client,
  actor: Client,
  key: Text,
  other_key: Text,
) -> ProofOnly<Bool> {
  proved require a.agrees_for(b, watcher)
  proved require keys_agree(a, b, watcher, actor, key, other_key)
  claim result

  proof seats_are_public(a, b, actor)
  spec opened = a.seat_for_key(key)
  letters = a.come_back(actor, key) catch failure {
    return fails_too(failure, actor == watcher, () => b.come_back(actor, other_key))
  }

  other_letters = b.come_back(actor, other_key) catch _ { return proof_only(false) }
  proof if opened is some(seat) { welcomes_agree(a, b, watcher, actor, seat) }
  proof_only(is_same_mail(letters, other_letters, watcher) and a.agrees_for(b, watcher))
}

fn disconnect_in_both(
  take a: Town,
  take b: Town,
  watcher: Client,
  actor: Client,
  now: MonotonicTime,
) -> ProofOnly<Bool> {
  proved require a.agrees_for(b, watcher)
  claim result

  proof seats_are_public(a, b, actor)
  proof seats_are_public(a, b, watcher)
  letters = a.disconnect(actor, now)
  other_letters = b.disconnect(actor, now)
  proof_only(is_same_mail(letters, other_letters, watcher) and a.agrees_for(b, watcher))
}

fn abandon_in_both(take a: Town, take b: Town, watcher: Client, actor: Client) -> ProofOnly<Bool> {
  proved require a.agrees_for(b, watcher)
  claim result

  proof same_keepers_stay(a.keepers, b.keepers)
  letters = a.abandon(actor) catch failure {
    return fails_too(failure, actor == watcher, () => b.abandon(actor))
  }

  other_letters = b.abandon(actor) catch _ { return proof_only(false) }
  proof_only(is_same_mail(letters, other_letters, watcher) and a.agrees_for(b, watcher))
}

fn start_in_both(
  take a: Town,
  take b: Town,
  watcher: Client,
  actor: Client,
  deal: Deal,
  other: Deal,
) -> ProofOnly<Bool> {
  proved require a.agrees_for(b, watcher)
  proved require deals_agree(a, watcher, deal, other)
  claim result

  letters = a.start(actor, deal) catch failure {
    return fails_too(failure, actor == watcher, () => b.start(actor, other))
  }

  other_letters = b.start(actor, other) catch _ { return proof_only(false) }
  proof briefings_agree(a, b, watcher)
  proof_only(is_same_mail(letters, other_letters, watcher) and a.agrees_for(b, watcher))
}

fn whisper_in_both(
  take a: Town,
  take b: Town,
  watcher: Client,
  actor: Client,
  typed: Text,
  other: Text,
) -> ProofOnly<Bool> {
  proved require a.agrees_for(b, watcher)
  proved require whispers_agree(a, watcher, actor, typed, other)
  claim result

  proof seats_are_public(a, b, actor)
  proof seats_are_public(a, b, watcher)
  letters = a.whisper(actor, typed) catch failure {
    return fails_too(failure, actor == watcher, () => b.whisper(actor, other))
  }

  other_letters = b.whisper(actor, other) catch _ { return proof_only(false) }
  prove if a.week is some(week) and b.week is some(other_week) { week.agrees_in_public(other_week) }
  prove a.agrees_for(b, watcher)
  proof if a.find_seat(actor) is some(seat) { whispers_pass_on_alike(a, b, watcher, seat) }
  prove is_same_mail(letters, other_letters, watcher)
  proof_only(is_same_mail(letters, other_letters, watcher) and a.agrees_for(b, watcher))
}

fn search_in_both(
  take a: Town,
  take b: Town,
  watcher: Client,
  actor: Client,
  typed: Text,
  other: Text,
) -> ProofOnly<Bool> {
  proved require a.agrees_for(b, watcher)
  proved require searches_agree(a, b, watcher, actor, typed, other)
  claim result

  proof seats_are_public(a, b, actor)
  var a_again = copy a, b_again = copy b
  prove if a.week is some(week) and b.week is some(other_week) {
    week.places() == other_week.places()
  }

  letters = a.search(actor, typed) catch failure {
    return fails_too(failure, actor == watcher, () => b.search(actor, other))
  }

  other_letters = b.search(actor, other) catch _ { return proof_only(false) }

  // Both were accepted, so none of this can fail.
  seat = a_again.find_seat(actor) else return proof_only(false)
  var week = copy a_again.week else return proof_only(false)
  var other_week = copy b_again.week else return proof_only(false)
  spot = read_spot(week.places(), typed) catch _ { return proof_only(false) }
  other_spot = read_spot(other_week.places(), other) catch _ { return proof_only(false) }
  week.search(seat, spot) catch _ { return proof_only(false) }
  other_week.search(seat, other_spot) catch _ { return proof_only(false) }
  sent = follow_search_in_both(
    edit a_again,
    edit b_again,
    watcher,
    week,
    other_week,
    seat,
    spot,
    other_spot,
  )
  prove identical(letters, sent.0) and identical(other_letters, sent.1)
  prove identical(a, a_again)
  prove identical(b, b_again)
  proof_only(is_same_mail(letters, other_letters, watcher) and a.agrees_for(b, watcher))
}

fn follow_search_in_both(
  edit a: Town,
  edit b: Town,
  watcher: Client,
  week: Week,
  other_week: Week,
  seat: Seat,
  spot: Spot,
  other_spot: Spot,
) -> (List<Letter>, List<Letter>) {
  proved require identical(a.rng, b.rng) and differ_only_in_keys(a.keepers, b.keepers)
  proved require week.shop_count() == a.keepers.size
    and week.ending is none
    and seat < a.keepers.size
  proved require weeks_agree(week, other_week, a.find_seat(watcher))
  proved require spot == other_spot or a.find_seat(watcher) != seat
  proved require if week.is_night_over() {
    week.agrees_at_dawn(other_week)
      and week.shows_same_jar_tomorrow(other_week, a.find_seat(watcher))
  }

  claim is_same_mail(result.0, result.1, watcher) and a.agrees_for(b, watcher)

  var a_again = copy a, b_again = copy b
  proof street_is_public(week, other_week)
  spec told = a.tell(seat, story.setting_out(week.places()[spot]))
  spec other_told = b.tell(seat, story.setting_out(other_week.places()[other_spot]))
  letters = a.follow_search(week, seat, spot)
  other_letters = b.follow_search(other_week, seat, other_spot)
  if week.is_night_over() {
    sent = dawn_in_both(edit a_again, edit b_again, watcher, week, other_week)
    prove identical(letters, told + sent.0)
    prove identical(a, a_again)

    prove identical(other_letters, other_told + sent.1)
    prove identical(b, b_again)

    prove is_same_mail(told, other_told, watcher)
    prove is_same_mail(letters, other_letters, watcher)
  } else {
    prove a.agrees_for(b, watcher)
    proof names_are_public(a, b)
    proof seats_are_public(a, b, watcher)
    prove is_same_mail(letters, other_letters, watcher)
  }

  (letters, other_letters)
}

fn dawn_in_both(
  edit a: Town,
  edit b: Town,
  watcher: Client,
  week: Week,
  other_week: Week,
) -> (List<Letter>, List<Letter>) {
  proved require identical(a.rng, b.rng) and differ_only_in_keys(a.keepers, b.keepers)
  proved require week.shop_count() == a.keepers.size
  proved require week.ending is none and week.is_night_over() and week.agrees_at_dawn(other_week)
  proved require week.shows_same_jar_tomorrow(other_week, a.find_seat(watcher))
  claim is_same_mail(result.0, result.1, watcher) and a.agrees_for(b, watcher)

  _ = dawn_keeps_secrets(week, other_week, a.find_seat(watcher))
  var next = copy week, other_next = copy other_week
  next.dawn()
  other_next.dawn()
  prove next.agrees_in_public(other_next)
  prove if next.ending is none { weeks_agree(next, other_next, a.find_seat(watcher)) }

  var a_again = copy a, b_again = copy b
  prove identical(next.diary, other_next.diary) and identical(a_again.names(), b_again.names())
  news = a_again.tell_of_morning(next)
  other_news = b_again.tell_of_morning(other_next)
  prove identical(a_again.rng, b_again.rng)
  proof seats_are_public(a_again, b_again, watcher)
  prove is_same_mail(news, other_news, watcher)
  sent = end_or_go_on_in_both(edit a_again, edit b_again, watcher, next, other_next)

  letters = a.dawn(week)
  other_letters = b.dawn(other_week)
  prove identical(letters, news + sent.0)
  prove identical(a, a_again)

  prove identical(other_letters, other_news + sent.1)
  prove identical(b, b_again)

  (letters, other_letters)
}

fn end_or_go_on_in_both(
  edit a: Town,
  edit b: Town,
  watcher: Client,
  week: Week,
  other_week: Week,
) -> (List<Letter>, List<Letter>) {
  proved require identical(a.rng, b.rng) and differ_only_in_keys(a.keepers, b.keepers)
  proved require week.shop_count() == a.keepers.size and not week.is_night_over()
  proved require weeks_agree(
    week,
    other_week,
    if week.ending is none { a.find_seat(watcher) } else { none },
  )
  claim is_same_mail(result.0, result.1, watcher) and a.agrees_for(b, watcher)

  proof street_is_public(week, other_week)
  proof names_are_public(a, b)
  proof same_keepers_stay(a.keepers, b.keepers)
  letters = a.end_or_go_on(week)
  other_letters = b.end_or_go_on(other_week)
  proof seats_are_public(a, b, watcher)
  proof briefings_agree(a, b, watcher)
  (letters, other_letters)
}

proof fn seats_are_public(a: Town, b: Town, client: Client) {
  require differ_only_in_keys(a.keepers, b.keepers)

  claim a.find_seat(client) == b.find_seat(client)
  claim a.has_shop(client) == b.has_shop(client)
}

proof fn names_are_public(a: Town, b: Town) {
  require differ_only_in_keys(a.keepers, b.keepers)

  claim a.names() == b.names()
  claim a.roll_call() == b.roll_call()
}

proof fn same_keepers_stay(a: [Keeper], b: [Keeper]) {
  require differ_only_in_keys(a, b)

  claim differ_only_in_keys(connected(a), connected(b))

  if a.size > 0 { same_keepers_stay(a[..a.size - 1], b[..b.size - 1]) }
}

proof fn weeks_read_alike(a: Town, b: Town, watcher: Client) {
  require a.agrees_for(b, watcher)

  claim if a.week is some(week) and b.week is some(other_week) {
    week.street() == other_week.street()
  }

  claim if a.week is some(week)
      and b.week is some(other_week)
      and a.find_seat(watcher) is some(seat) {
    week.view(seat) == other_week.view(seat)
  }

  if a.week is some(week) and b.week is some(other_week) { street_is_public(week, other_week) }
}

proof fn looks_agree(a: Town, b: Town, watcher: Client, actor: Client) {
  require a.agrees_for(b, watcher)

  claim (a.look(actor) succeeds) == (b.look(actor) succeeds)
  claim if a.look(actor) returns letters and b.look(actor) returns other_letters {
    is_same_mail(letters, other_letters, watcher)
  }

  seats_are_public(a, b, actor)
  names_are_public(a, b)
  weeks_read_alike(a, b, watcher)
}

proof fn welcomes_agree(a: Town, b: Town, watcher: Client, actor: Client, seat: Seat) {
  require a.agrees_for(b, watcher) and seat < a.keepers.size

  claim if a.welcome_back(actor, seat) returns letters
      and b.welcome_back(actor, seat) returns other_letters {
    is_same_mail(letters, other_letters, watcher)
  }

  seats_are_public(a, b, watcher)
  looks_agree(a, b, watcher, actor)
}

proof fn briefings_agree(a: Town, b: Town, watcher: Client) {
  require a.agrees_for(b, watcher)

  claim if a.week is some(week)
      and b.week is some(other_week)
      and a.brief_everyone(week) returns letters
      and b.brief_everyone(other_week) returns other_letters {
    is_same_mail(letters, other_letters, watcher)
  }

  names_are_public(a, b)
  weeks_read_alike(a, b, watcher)
}

proof fn whispers_pass_on_alike(a: Town, b: Town, watcher: Client, seat: Seat) {
  require a.agrees_for(b, watcher) and seat < a.keepers.size

  claim if a.week is some(week)
      and b.week is some(other_week)
      and a.pass_on_whisper(week, seat) returns letters
      and b.pass_on_whisper(other_week, seat) returns other_letters {
    is_same_mail(letters, other_letters, watcher)
  }

  seats_are_public(a, b, watcher)
  names_are_public(a, b)
  weeks_read_alike(a, b, watcher)
}
