// The terms in which the town's claims are written. The program calls none of them, and they stay
// apart from the code that they resemble, so that one slip can't change both.
part of town

// Who keeps which shop.

pub spec fn Town.has_shop(self, client: Client) -> Bool {
  any keeper in @keepers { keeper.presence == :here(client) }
}

spec fn Town.has_keeper_named(self, name: Str) -> Bool {
  any keeper in @keepers { keeper.name.equals_no_case_ascii(name) }
}

spec fn connected(keepers: [Keeper]) -> [Keeper] {
  keepers.filter(keeper => keeper.presence is :here(_))
}

spec fn gives_shops_rightly(
  before: [Keeper],
  after: [Keeper],
  is_between_weeks: Bool,
  client: Client,
  action: Action,
) -> Bool {
  every keeper in after {
    keeper.presence is :away(_, _)
      or before.has(keeper)
      or keeper.presence == :here(client) and match action {
        :join(name, key, _) => is_between_weeks and keeper.name == name and keeper.key == key
        :come_back(key) => keeper.key == key
        else => false
      }
  }
}

spec fn changes_hands(before: Keeper, after: Keeper, client: Client, action: Action) -> Bool {
  match action {
    :disconnect(now) => before.presence == :here(client)
      and after == Keeper { ..before, presence: :away(now, Backlog()) }
    :come_back(key) => before.key == key and after == Keeper { ..before, presence: :here(client) }
    else => false
  }
}

spec fn is_same_but_for_news(a: Keeper, b: Keeper) -> Bool {
  a.name == b.name and a.key == b.key and is_same_whereabouts(a.presence, b.presence)
}

spec fn is_same_whereabouts(a: Presence, b: Presence) -> Bool {
  if a is :away(since, _) and b is :away(other_since, _) { since == other_since } else { a == b }
}

// Who is told what.

// The letters that one client is sent, in order.
pub spec fn mail(letters: [Letter], client: Client) -> [Letter] {
  letters.filter(letter => letter.to == client)
}

spec fn sent_among(notes: [Note]) -> [Letter] {
  claim every letter in result { notes.has(:send(letter)) }

  note = notes.last() else return []
  earlier = sent_among(notes[..notes.size - 1])
  if note is :send(letter) { earlier + [letter] } else { earlier }
}

// The lines that are noted for one seat, in order.
spec fn kept_for(seat: Int, notes: [Note]) -> [Line] {
  claim result.size == 0 or any note in notes { note is :keep(owner, _) and owner == seat }

  note = notes.last() else return []
  earlier = kept_for(seat, notes[..notes.size - 1])
  if note is :keep(owner, lines) and owner == seat { earlier + lines } else { earlier }
}

// This is empty unless the seat's keeper is away.
spec fn Town.backlog_at(self, seat: Int) -> Backlog {
  if @keepers.get(seat) is some(keeper) and keeper.presence is :away(_, missed) {
    missed
  } else {
    Backlog()
  }
}

spec fn Town.may_be_sent(self, notes: [Note], actor: Client) -> Bool {
  every note in notes {
    if note is :send(letter) { letter.to == actor or @has_shop(letter.to) }
  }
}

spec fn Town.are_for_shopkeepers(self, notes: [Note]) -> Bool {
  every note in notes {
    if note is :send(letter) { @has_shop(letter.to) }
  }
}

// What the town learns.

spec fn learns_only_at_dawn(before: Week?, after: Week?) -> Bool {
  if before is some(earlier) and after is some(later) and later.night == earlier.night {
    identical(later.vocabulary, earlier.vocabulary)
  }
}
