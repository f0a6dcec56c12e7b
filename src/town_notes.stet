// How the town tells anyone anything. An action returns notes, and `Town.deliver` then turns each
// into a letter, or keeps it for a shopkeeper who is away.
part of town

// Something that the town has to tell: a letter, or the lines for a shopkeeper who is away.
type Note = send(Letter) | keep(seat: Seat, lines: List<Line>)

fn answer(client: Client, take text: Text) -> List<Note> { [:send(Letter { to: client, text })] }

// The connection is closed once it has been sent this.
fn last_letter(client: Client, text: Str) -> List<Note> {
  [:send(Letter { to: client, text, is_last: true })]
}

// `text` mustn't tell a secret, which is what `confide` is for.
fn Town.tell(self, seat: Seat, text: Str) -> Note {
  :here(client) = @keepers[seat].presence else return :keep(seat, open_lines(text))
  :send(Letter { to: client, text })
}

fn Town.confide(self, seat: Seat, take lines: List<Line>) -> Note {
  :here(client) = @keepers[seat].presence else return :keep(seat, lines)
  :send(Letter { to: client, text: text_of(lines) })
}

fn Town.tell_everyone(self, text: Str) -> List<Note> {
  claim @are_for_shopkeepers(result)
  claim result.size == @keepers.size and every seat, keeper in @keepers {
    if keeper.presence is :here(client) {
      result[seat] == :send(Letter { to: client, text })
    } else {
      result[seat] == :keep(seat, open_lines(text))
    }
  }

  List.filled_by(@keepers.size, seat => @tell(seat, text))
}

// Keeps what's for those who are away, and returns the letters for everyone else.
fn Town.deliver(edit self, notes: [Note]) -> List<Letter> {
  claim result == sent_among(notes)
  claim identical(self, Town { ..old self, keepers: @keepers })
    and @keepers.size == old @keepers.size
  claim every seat, keeper in @keepers { is_same_but_for_news(keeper, old @keepers[seat]) }

  // A backlog gains the lines for its own seat, in order, and nothing else.
  claim every seat, keeper in @keepers {
    if keeper.presence is :away(_, missed) {
      missed.follows((old self).backlog_at(seat), kept_for(seat, notes))
    }
  }

  // So a refusal, which is just a letter, changes nothing here either.
  claim if notes is [:send(_)] { @keepers == old @keepers }

  for seat, edit keeper in @keepers {
    if edit keeper.presence is :away(_, missed) { missed.add(lines_for(seat, notes)) }
  }

  letters_among(notes)
}

fn lines_for(seat: Int, notes: [Note]) -> List<Line> {
  claim result == kept_for(seat, notes)

  notes.flat_map(note => if note is :keep(owner, lines) and owner == seat { lines } else { [] })
}

fn letters_among(notes: [Note]) -> List<Letter> {
  claim result == sent_among(notes)

  notes.filter_map(note => if note is :send(letter) { letter } else { none })
}
