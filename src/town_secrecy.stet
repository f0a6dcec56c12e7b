// The proof that secrets reach only their owners. It compares two towns that agree on what one
// connection, the watcher, may know, and differ in any other way. The program calls none of this.
part of town

// Whatever anyone does, the watcher is sent the same letters in both towns, and the towns go on
// agreeing. So it holds for any run of joins, departures, reconnections, nights and weeks.
pub fn no_connection_learns_anothers_secret(
  a: Town,
  b: Town,
  watcher: Client,
  actor: Client,
  action: Action,
  other_action: Action,
) -> ProofOnly<Bool> fails nothing {
  proved require a.agrees_for(b, watcher)
  proved require actions_agree(a, b, watcher, actor, action, other_action)
  claim result

  prove_for_action(a, b, watcher, actor, action, other_action)
  act_in_both(a, b, watcher, actor, action, other_action)
}

fn act_in_both(
  take a: Town,
  take b: Town,
  watcher: Client,
  actor: Client,
  action: Action,
  other_action: Action,
) -> ProofOnly<Bool> {
  letters = a.act(actor, action)
  other_letters = b.act(actor, other_action)
  proof_only(mail(letters, watcher) == mail(other_letters, watcher) and a.agrees_for(b, watcher))
}

spec fn is_same_mail(notes: [Note], other_notes: [Note], watcher: Client) -> Bool {
  notes.size == other_notes.size and every at, note in notes {
    match (note, other_notes[at]) {
      (:send(letter), :send(other)) =>
        letter.to == other.to and (letter == other or letter.to != watcher)
      (:keep(seat, _), :keep(other_seat, _)) => seat == other_seat
      else => false
    }
  }
}

// The watcher may know who keeps each shop and who is away, but no key. week_secrecy.stet says what
// they may know of the week, which goes by the shop that their connection has now.
spec fn Town.agrees_for(self, other: Town, watcher: Client) -> Bool {
  identical(@rng, other.rng)
    and differ_only_in_keys(@keepers, other.keepers)
    and (@week is none) == (other.week is none)
    and if @week is some(week) and other.week is some(other_week) {
      weeks_agree(week, other_week, @find_seat(watcher))
    }
}

spec fn differ_only_in_keys(a: [Keeper], b: [Keeper]) -> Bool {
  a.size == b.size and every seat, keeper in a {
    keeper.name == b[seat].name and keeper.presence == b[seat].presence
  }
}

spec fn weeks_agree(a: Week, b: Week, watched: Seat?) -> Bool {
  a.agrees_in_public(b) and if watched is some(seat) { a.agrees_for(b, seat) }
}

// The two actions need only agree on what they entitle the watcher to learn.
spec fn actions_agree(
  a: Town,
  b: Town,
  watcher: Client,
  actor: Client,
  action: Action,
  other: Action,
) -> Bool {
  require a.agrees_for(b, watcher)

  match (action, other) {
    (:join(name, key, now), :join(other_name, other_key, other_now)) =>
      name == other_name and now == other_now and (key == other_key or actor != watcher)
    (:come_back(key), :come_back(other_key)) => keys_agree(a, b, watcher, actor, key, other_key)
    (:start(deal), :start(other_deal)) => deals_agree(a, watcher, deal, other_deal)
    (:check_words(typed), :check_words(other_typed)) => typed == other_typed or actor != watcher
    (:whisper(typed), :whisper(other_typed)) =>
      whispers_agree(a, watcher, actor, typed, other_typed)
    (:search(typed), :search(other_typed)) =>
      searches_agree(a, b, watcher, actor, typed, other_typed)
    (:excuse(name, hiding), :excuse(other_name, other_hiding)) =>
      name == other_name and excusals_agree(a, b, watcher, actor, name, hiding, other_hiding)
    else => action == other
  }
}

// Everyone may learn which shop a key opened. Whoever it let in may learn that shop's secrets.
spec fn keys_agree(
  a: Town,
  b: Town,
  watcher: Client,
  actor: Client,
  key: Text,
  other_key: Text,
) -> Bool {
  a.seat_for_key(key) == b.seat_for_key(other_key)
    and if actor == watcher
        and not a.has_shop(actor)
        and a.week is some(week)
        and b.week is some(other_week) {
          weeks_agree(week, other_week, a.seat_for_key(key))
        }
}

// Of a new week, a shopkeeper may learn the places, and their first colleague's jar.
spec fn deals_agree(town: Town, watcher: Client, deal: Deal, other: Deal) -> Bool {
  deal.places == other.places
    and if town.find_seat(watcher) is some(seat) and town.keepers.size >= 3 {
      shows_same_jar(deal.hiding, other.hiding, 1, all_seats(town.keepers.size), seat)
    }
}

// Only the whisperer may learn what was typed. Their colleague may learn the words of their first
// whisper tonight, as the town will hear them.
spec fn whispers_agree(
  town: Town,
  watcher: Client,
  actor: Client,
  typed: Text,
  other: Text,
) -> Bool {
  is_for_watcher = town.week is some(week)
    and town.find_seat(watcher) is some(seat)
    and week.view(seat) is some(view)
    and town.find_seat(actor) == view.guide
    and view.heard is none
  if actor == watcher { return typed == other }
  if is_for_watcher { return whisper_in(typed) == whisper_in(other) }
  (whisper_in(typed) is none) == (whisper_in(other) is none)
}

// Only the searcher may learn the place, unless this search brings the dawn. Then everyone may
// learn how the night went, and a shopkeeper may learn their next colleague's jar.
spec fn searches_agree(
  a: Town,
  b: Town,
  watcher: Client,
  actor: Client,
  typed: Text,
  other: Text,
) -> Bool {
  require a.agrees_for(b, watcher)

  if actor == watcher and typed != other { return false }
  week = a.week else return true
  other_week = b.week else return false
  seat = a.find_seat(actor) else return true
  spot = spot_in(week.places(), typed) else return spot_in(week.places(), other) is none
  other_spot = spot_in(week.places(), other) else return false
  if week.can_end_night(seat) {
    week.ends_night_alike(other_week, seat, spot, other_spot)
      and week.shows_same_jar_tomorrow(other_week, a.find_seat(watcher))
  }
}

// Nobody may learn a secret from an excusal, unless it ends the night.
spec fn excusals_agree(
  a: Town,
  b: Town,
  watcher: Client,
  actor: Client,
  name: Text,
  hiding: Hiding,
  other_hiding: Hiding,
) -> Bool {
  require a.agrees_for(b, watcher)

  if a.week is some(week)
      and b.week is some(other_week)
      and a.find_seat(actor) is some(asker)
      and a.seat_for_name(name) is some(seat)
      and after_excuse(week, asker, seat) is some(next)
      and after_excuse(other_week, asker, seat) is some(other_next) {
    next.goes_on_alike(other_next, hiding, other_hiding, a.find_seat(watcher))
  }
}

fn after_excuse(take week: Week, asker: Seat, seat: Seat) -> Week? {
  week.excuse(asker, seat) catch _ { return none }
  week
}

fn whisper_in(typed: Str) -> Whisper? {
  speech.read_whisper(typed) catch _ { return none }
}

fn spot_in(among: Places, typed: Str) -> Spot? {
  read_spot(among, typed) catch _ { return none }
}
