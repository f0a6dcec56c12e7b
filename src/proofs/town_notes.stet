// Delivering notes that agree keeps two towns in agreement. town.stet has the plan.
part of town

// The notes go to the same readers, and the watcher's are the same. So is each open line that's
// kept.
spec fn notes_agree(notes: [Note], other_notes: [Note], watcher: Watcher) -> Bool {
  notes.size == other_notes.size
    and every at, note in notes { note_agrees(note, other_notes[at], watcher) }
}

spec fn note_agrees(note: Note, other: Note, watcher: Watcher) -> Bool {
  note == other or match (note, other) {
    (:send(letter), :send(other_letter)) =>
      letter.to == other_letter.to and watcher != :connection(letter.to)
    (:keep(seat, lines), :keep(other_seat, other_lines)) => seat == other_seat
      and watcher != :backlog(seat)
      and differ_only_in_secrets(lines, other_lines)
    else => false
  }
}

fn deliver_in_both(
  edit a: Town,
  edit b: Town,
  watcher: Watcher,
  notes: [Note],
  other_notes: [Note],
) -> (List<Letter>, List<Letter>) {
  proved require a.agrees_for(b, watcher) and backlogs_agree(a, b, watcher)
  proved require notes_agree(notes, other_notes, watcher)
  claim is_same_mail(result.0, result.1, watcher)
  claim a.agrees_for(b, watcher) and backlogs_agree(a, b, watcher)

  spec a_before = a
  letters = a.deliver(notes)
  other_letters = b.deliver(other_notes)
  proof same_letters_are_sent(notes, other_notes, watcher)
  prove keepers_agree(a_before.keepers, a.keepers) and keepers_agree(a.keepers, b.keepers)
  proof watches_same_seat(a_before, a, watcher)
  prove every seat in 0..max_shops {
    a.backlog_at(seat).agrees_in_public(b.backlog_at(seat))
      and if watcher == :backlog(seat) { a.backlog_at(seat) == b.backlog_at(seat) }
  } by {
    same_lines_are_kept(notes, other_notes, watcher, seat)
  }

  (letters, other_letters)
}

proof fn same_letters_are_sent(notes: [Note], other_notes: [Note], watcher: Watcher) {
  require notes_agree(notes, other_notes, watcher)

  claim is_same_mail(sent_among(notes), sent_among(other_notes), watcher)

  if notes.size > 0 {
    same_letters_are_sent(notes[..notes.size - 1], other_notes[..notes.size - 1], watcher)
  }
}

proof fn same_lines_are_kept(notes: [Note], other_notes: [Note], watcher: Watcher, seat: Seat) {
  require notes_agree(notes, other_notes, watcher)

  claim differ_only_in_secrets(kept_for(seat, notes), kept_for(seat, other_notes))
  claim if watcher == :backlog(seat) { kept_for(seat, notes) == kept_for(seat, other_notes) }

  if notes.size > 0 {
    same_lines_are_kept(notes[..notes.size - 1], other_notes[..notes.size - 1], watcher, seat)
  }
}
