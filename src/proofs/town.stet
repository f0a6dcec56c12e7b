// The steps of the proof in town_secrecy.stet. It does one thing in two towns, `a` and `b`, and
// shows that they still agree. Its plan follows the code:
//
// 1. `Town.act` responds and then delivers, and `act_step_by_step` takes those in turn.
// 2. `prove_for_action` shows that the responses agree, by calling the step for that action. A step
//    is named like `join_in_both`, and the questions that carry no words share `ask_in_both`. It
//    makes the call in both towns, since a claim can't call a method that edits, and returns
//    whether the results agree.
// 3. A search or an excusal may end the night, so what follows has steps of its own. Each claims
//    that two `Outcome`s agree, which spares the step before it from looking inside.
// 4. A method that only reads needs no step, but just a lemma, such as `briefings_agree`.
//
// The steps and lemmas for each part of the town are in the file of the same name in this folder.
// Throughout, `notes` is what a call returns in `a`, and a name with `other_` is its match in `b`.
// Where a call is taken apart, `head` is its first notes, and `rest` is the call that it ends with.
part of town

fn act_step_by_step(
  edit a: Town,
  edit b: Town,
  watcher: Watcher,
  actor: Client,
  action: Action,
  other: Action,
) -> (List<Letter>, List<Letter>) {
  proved require a.agrees_for(b, watcher) and backlogs_agree(a, b, watcher)
  proved require actions_agree(a, b, watcher, actor, action, other)
  claim is_same_mail(result.0, result.1, watcher)
  claim a.agrees_for(b, watcher) and backlogs_agree(a, b, watcher)

  _ = prove_for_action(a, b, watcher, actor, action, other)
  notes = a.respond(actor, action)
  other_notes = b.respond(actor, other)
  prove notes_agree(notes, other_notes, watcher) and a.agrees_for(b, watcher)
  deliver_in_both(edit a, edit b, watcher, notes, other_notes)
}

fn prove_for_action(
  a: Town,
  b: Town,
  watcher: Watcher,
  actor: Client,
  action: Action,
  other: Action,
) -> ProofOnly<Bool> {
  proved require a.agrees_for(b, watcher) and backlogs_agree(a, b, watcher)
  proved require actions_agree(a, b, watcher, actor, action, other)
  claim result

  _ = match (action, other) {
    (:join(name, key, now), :join(_, other_key, _)) =>
      join_in_both(a, b, watcher, actor, name, key, other_key, now)
    (:come_back(key), :come_back(other_key)) =>
      come_back_in_both(a, b, watcher, actor, key, other_key)
    (:disconnect(now), _) => disconnect_in_both(a, b, watcher, actor, now)
    (:start(deal), :start(other_deal)) => start_in_both(a, b, watcher, actor, deal, other_deal)
    (:check_words(typed), :check_words(other_typed)) =>
      check_in_both(a, b, watcher, actor, typed, other_typed)
    (:whisper(typed), :whisper(other_typed)) =>
      whisper_in_both(a, b, watcher, actor, typed, other_typed)
    (:search(typed), :search(other_typed)) =>
      search_in_both(a, b, watcher, actor, typed, other_typed)
    (:excuse(name, hiding), :excuse(_, other_hiding)) =>
      excuse_in_both(a, b, watcher, actor, name, hiding, other_hiding)
    (:resume, _) => resume_in_both(a, b, watcher, actor)
    (:abandon, _) => abandon_in_both(a, b, watcher, actor)
    else => ask_in_both(a, b, watcher, actor, action)
  }

  respond_in_both(a, b, watcher, actor, action, other)
}

fn respond_in_both(
  take a: Town,
  take b: Town,
  watcher: Watcher,
  actor: Client,
  action: Action,
  other: Action,
) -> ProofOnly<Bool> {
  notes = a.respond(actor, action)
  other_notes = b.respond(actor, other)
  proof_only(notes_agree(notes, other_notes, watcher) and a.agrees_for(b, watcher))
}

// Whether `other` is refused as well, and for the same reason if the watcher will see it.
fn fails_too<E>(failure: E, is_seen: Bool, other: fn() -> List<Note> fails E) -> ProofOnly<Bool> {
  _ = other() catch other_failure {
    return proof_only(not is_seen or identical(failure, other_failure))
  }

  proof_only(false)
}

// Lemmas that the steps of several parts use.

proof fn seats_are_public(a: Town, b: Town, client: Client) {
  require keepers_agree(a.keepers, b.keepers)

  claim a.find_seat(client) == b.find_seat(client)
  claim a.has_shop(client) == b.has_shop(client)
}

proof fn watches_same_seat(a: Town, b: Town, watcher: Watcher) {
  require keepers_agree(a.keepers, b.keepers)

  claim a.seat_for(watcher) == b.seat_for(watcher)
}

proof fn names_are_public(a: Town, b: Town) {
  require keepers_agree(a.keepers, b.keepers)

  claim a.names() == b.names()
  claim story.roll_call(a.names()) == story.roll_call(b.names())
}

proof fn same_keepers_stay(a: [Keeper], b: [Keeper]) {
  require keepers_agree(a, b)

  claim keepers_agree(connected(a), connected(b))

  if a.size > 0 { same_keepers_stay(a[..a.size - 1], b[..b.size - 1]) }
}

proof fn weeks_read_alike(a: Town, b: Town, watcher: Watcher) {
  require a.agrees_for(b, watcher)

  claim if a.week is some(week) and b.week is some(other_week) {
    week.street() == other_week.street()
  }

  claim if a.week is some(week)
      and b.week is some(other_week)
      and a.seat_for(watcher) is some(seat) {
    week.view(seat) == other_week.view(seat)
  }

  if a.week is some(week) and b.week is some(other_week) { street_is_public(week, other_week) }
}
