// Joining, leaving and coming back keep two towns in agreement. town.stet has the plan.
part of town

fn join_in_both(
  take a: Town,
  take b: Town,
  watcher: Watcher,
  actor: Client,
  name: Text,
  key: Text,
  other_key: Text,
  now: MonotonicTime,
) -> ProofOnly<Bool> {
  proved require a.agrees_for(b, watcher)
  proved require key == other_key or watcher != :connection(actor)
  claim result

  proof same_keepers_stay(a.keepers, b.keepers)
  notes = a.join(actor, name, key, now) catch failure {
    return fails_too(
      failure,
      watcher == :connection(actor),
      () => b.join(actor, name, other_key, now),
    )
  }

  other_notes = b.join(actor, name, other_key, now) catch _ { return proof_only(false) }
  proof_only(notes_agree(notes, other_notes, watcher) and a.agrees_for(b, watcher))
}

fn come_back_in_both(
  take a: Town,
  take b: Town,
  watcher: Watcher,
  actor: Client,
  key: Text,
  other_key: Text,
) -> ProofOnly<Bool> {
  proved require a.agrees_for(b, watcher)
  proved require backlogs_agree(a, b, watcher) and keys_agree(a, b, watcher, actor, key, other_key)
  claim result

  spec opened = a.seat_for_key(key)
  spec a_before = a
  spec b_before = b
  notes = a.come_back(actor, key) catch failure {
    return fails_too(failure, watcher == :connection(actor), () => b.come_back(actor, other_key))
  }

  other_notes = b.come_back(actor, other_key) catch _ { return proof_only(false) }
  prove keepers_agree(a.keepers, b.keepers)
  proof if opened is some(seat) {
    welcomes_agree(
      a,
      b,
      watcher,
      actor,
      seat,
      a_before.keepers[seat].presence,
      b_before.keepers[seat].presence,
    )
  }

  proof_only(notes_agree(notes, other_notes, watcher) and a.agrees_for(b, watcher))
}

proof fn welcomes_agree(
  a: Town,
  b: Town,
  watcher: Watcher,
  actor: Client,
  seat: Seat,
  previous: Presence,
  other_previous: Presence,
) {
  require a.agrees_for(b, watcher) and seat < a.keepers.size
  require is_same_whereabouts(previous, other_previous)
  require if previous is :away(_, missed)
      and other_previous is :away(_, other)
      and a.week is some(week) {
    missed.agrees_in_public(other)
      and if watcher == :connection(actor) {
        missed.agrees_for(other, week.is_excused_tonight(seat), week.night)
      }
  }

  claim if a.welcome_back(actor, seat, previous) returns notes
      and b.welcome_back(actor, seat, other_previous) returns other_notes {
    notes_agree(notes, other_notes, watcher)
  }

  looks_agree(a, b, watcher, actor)
  if previous is :away(_, missed) and other_previous is :away(_, other) and a.week is some(week) {
    backlogs_show_alike(missed, other, week.is_excused_tonight(seat), week.night)
  }

  prove if a.announce_return(seat) returns notes and b.announce_return(seat) returns other_notes {
    notes_agree(notes, other_notes, watcher)
  }
}

fn disconnect_in_both(
  take a: Town,
  take b: Town,
  watcher: Watcher,
  actor: Client,
  now: MonotonicTime,
) -> ProofOnly<Bool> {
  proved require a.agrees_for(b, watcher)
  claim result

  proof seats_are_public(a, b, actor)
  spec absent = if a.week is none { none } else { a.find_seat(actor) }
  notes = a.disconnect(actor, now)
  other_notes = b.disconnect(actor, now)
  proof if absent is some(seat) { absences_are_announced_alike(a, b, watcher, seat) }
  proof_only(notes_agree(notes, other_notes, watcher) and a.agrees_for(b, watcher))
}

proof fn absences_are_announced_alike(a: Town, b: Town, watcher: Watcher, seat: Seat) {
  require a.agrees_for(b, watcher) and seat < a.keepers.size

  claim if a.week is some(week)
      and b.week is some(other_week)
      and a.announce_absence(week, seat) returns notes
      and b.announce_absence(other_week, seat) returns other_notes {
    notes_agree(notes, other_notes, watcher)
  }

  watches_same_seat(a, b, watcher)
  if a.week is some(week) and b.week is some(other_week) {
    objections_are_public(week, other_week, seat)
  }
}
