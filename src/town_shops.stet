// Shops and keys: how a connection gets a shop, leaves it, and comes back to it.
part of town

// How long a week waits, once all of its shopkeepers are away, before a newcomer may end it.
const grace_period = 10m

fn Town.join(edit self, client: Client, typed_name: Str, key: Str, now: MonotonicTime) -> List<Note>
    fails Refusal {
  claim if succeeds { (old self).may_be_sent(result, client) }

  // Between weeks, a newcomer with a good name that's free gets a shop if there's one left.
  claim if old @week is none {
    succeeds
      == (not (old self).has_shop(client)
        and Name.of(typed_name) is not none
        and old @keepers.size < 6
        and not (old self).has_keeper_named(typed_name))
  }

  // A week is ended just by a good name that isn't in it, once all of its shopkeepers have been
  // away for ten minutes.
  claim if old @week is not none {
    succeeds
      == (Name.of(typed_name) is not none
        and not (old self).has_keeper_named(typed_name)
        and every keeper in old @keepers {
          keeper.presence is :away(since, _) and now - since >= 10m
        })
  }

  claim if succeeds { @has_shop(client) and @week is none }

  if @find_seat(client) is not none { fail Refusal.already_joined }
  name = Name.of(typed_name) else fail Refusal.bad_name
  var notes = List<Note>()
  if @week is not none {
    if not @is_deserted(now) { fail Refusal.too_late }
    if @seat_for_name(name) is not none { fail Refusal.still_kept }
    @end_week()
    notes = answer(client, story.deserted_week_is_over)
  }

  if @seat_for_name(name) is not none { fail Refusal.name_taken }
  if @keepers.size >= max_shops { fail Refusal.town_full }

  @keepers.push(Keeper { name, key, presence: :here(client) })
  notes + answer(client, story.your_key(key)) + @tell_everyone(story.arrival(name, @names()))
}

fn Town.is_deserted(self, now: MonotonicTime) -> Bool {
  @keepers.all(keeper => keeper.presence is :away(since, _) and now - since >= grace_period)
}

// The old connection may have died without our hearing of it, so the new one replaces it.
fn Town.come_back(edit self, client: Client, key: Str) -> List<Note> fails Refusal {
  claim if succeeds { (old self).may_be_sent(result, client) }
  claim fails == (old self).has_shop(client)
  claim identical(self, Town { ..old self, keepers: @keepers })
  claim if succeeds and (old self).seat_for_key(key) is some(seat) {
    @keepers
      == (old @keepers).with_item_at(seat, Keeper { ..old @keepers[seat], presence: :here(client) })
  } else {
    @keepers == old @keepers
  }

  // A shop's key always opens it, to a connection that has none.
  claim if not (old self).has_shop(client) and any keeper in old @keepers { keeper.key == key } {
    succeeds and @has_shop(client)
  }

  // Whatever was missed, the others hear only of the return, and the old connection of its end.
  claim if succeeds and (old self).seat_for_key(key) is some(seat) {
    every note in result {
      note is :send(letter) and letter.to == client
        or @announce_return(seat).has(note)
        or dismiss(old @keepers[seat].presence).has(note)
    }
  }

  if @find_seat(client) is not none { fail Refusal.already_joined }
  seat = @seat_for_key(key) else return last_letter(client, story.no_such_key)

  previous = replace(edit @keepers[seat].presence, :here(client))
  dismiss(previous) + @welcome_back(client, seat, previous)
}

fn dismiss(presence: Presence) -> List<Note> {
  :here(client) = presence else return []
  last_letter(client, story.key_used_elsewhere)
}

fn Town.welcome_back(self, client: Client, seat: Seat, previous: Presence) -> List<Note>
    fails Refusal {
  @announce_return(seat) + @catch_up(client, seat, previous) + @look(client)
}

fn Town.announce_return(self, seat: Seat) -> List<Note> {
  @tell_everyone(story.coming_back(@keepers[seat].name))
}

fn Town.catch_up(self, client: Client, seat: Seat, previous: Presence) -> List<Note> {
  :away(_, missed) = previous else return []
  week = @week else panic("nobody is away between weeks")
  lines = missed.to_show(week.is_excused_tonight(seat), week.night)
  if lines.is_empty() { return [] }
  answer(client, story.catching_up(lines, missed.is_cut))
}

fn Town.disconnect(edit self, client: Client, now: MonotonicTime) -> List<Note> {
  claim (old self).may_be_sent(result, client)
  claim if (old self).find_seat(client) is some(seat) { kept_for(seat, result).size == 0 }

  seat = @find_seat(client) else return []
  week = @week else {
    keeper = @keepers.remove(seat)
    return @tell_everyone(story.departure(keeper.name, @names()))
  }

  @keepers[seat].presence = :away(now, Backlog())
  @announce_absence(week, seat)
}

// Nobody is pointed to an `excuse` that they would be refused.
fn Town.announce_absence(self, week: Week, seat: Seat) -> List<Note> {
  claim @are_for_shopkeepers(result)
  claim every note in result {
    if note is :keep(reader, _) { reader != seat }
  }

  name = @keepers[seat].name
  var notes = List.filled_by(@keepers.size, reader => {
    can_excuse = week.objection(reader, seat) is none
    @tell(reader, story.absence(name, week.is_excused_tonight(seat), can_excuse))
  })

  _ = notes.remove(seat)  // It's no news to the one who has gone.
  notes
}

fn Town.find_seat(self, client: Client) -> Seat? {
  claim (result is not none) == @has_shop(client)
  claim every seat, keeper in @keepers { (result == seat) == (keeper.presence == :here(client)) }

  try @keepers.find_where(keeper => keeper.presence == :here(client))
}

fn Town.seat_of(self, client: Client) -> Seat fails Refusal {
  @find_seat(client) else fail Refusal.not_joined
}

fn Town.seat_for_key(self, key: Str) -> Seat? {
  claim result == @keepers.find_where(keeper => keeper.key == key)

  try @keepers.find_where(keeper => sha256.constant_time_eq(keeper.key, key))
}

fn Town.seat_for_name(self, name: Str) -> Seat? {
  try @keepers.find_where(keeper => keeper.name.equals_no_case_ascii(name))
}

fn Town.names(self) -> List<Text> { @keepers.map(keeper => keeper.name) }
