// The proof that secrets reach only their owners. It compares two towns that agree on what one
// watcher may know, and differ in any other way. The program calls none of this, and
// proofs/town.stet has the plan of its steps.
part of town

// A backlog is read by whoever gives its shop's key, so it may know no more than that shop does.
pub type Watcher = connection(Client) | backlog(Seat)

// Whatever anyone does, the watcher gets the same text in both towns, and the towns go on agreeing.
// So it holds for any run of joins, departures, reconnections, nights and weeks.
pub fn no_connection_learns_anothers_secret(
  take a: Town,
  take b: Town,
  watcher: Watcher,
  actor: Client,
  action: Action,
  other_action: Action,
) -> ProofOnly<Bool> fails nothing {
  proved require a.agrees_for(b, watcher) and backlogs_agree(a, b, watcher)
  proved require actions_agree(a, b, watcher, actor, action, other_action)
  claim result

  var a_again = copy a, b_again = copy b
  (letters_again, other_letters_again) =
    act_step_by_step(edit a_again, edit b_again, watcher, actor, action, other_action)
  letters = a.act(actor, action)
  other_letters = b.act(actor, other_action)
  prove identical(letters, letters_again) and identical(a, a_again)
  prove identical(other_letters, other_letters_again) and identical(b, b_again)
  proof_only(
    is_same_mail(letters, other_letters, watcher)
      and a.agrees_for(b, watcher)
      and backlogs_agree(a, b, watcher)
  )
}

spec fn is_same_mail(letters: [Letter], other_letters: [Letter], watcher: Watcher) -> Bool {
  if watcher is :connection(client) { mail(letters, client) == mail(other_letters, client) }
}

// The shop whose secrets the watcher may know now.
fn Town.seat_for(self, watcher: Watcher) -> Seat? {
  claim if result is some(seat) { seat < @keepers.size }

  match watcher {
    :connection(client) => @find_seat(client)
    :backlog(seat) => if seat < @keepers.size { seat } else { none }
  }
}

// The watcher may know who keeps each shop and who is away, but no key. week_secrecy.stet says what
// they may know of the week.
spec fn Town.agrees_for(self, other: Town, watcher: Watcher) -> Bool {
  identical(@rng, other.rng)
    and keepers_agree(@keepers, other.keepers)
    and (@week is none) == (other.week is none)
    and if @week is some(week) and other.week is some(other_week) {
      weeks_agree(week, other_week, @seat_for(watcher))
    }
}

spec fn keepers_agree(a: [Keeper], b: [Keeper]) -> Bool {
  a.size == b.size and every seat, keeper in a {
    keeper.name == b[seat].name and is_same_whereabouts(keeper.presence, b[seat].presence)
  }
}

// Any backlog but the watcher may differ, though only in the lines that are marked as secret.
spec fn backlogs_agree(a: Town, b: Town, watcher: Watcher) -> Bool {
  opaque

  every seat in 0..max_shops {
    a.backlog_at(seat).agrees_in_public(b.backlog_at(seat))
      and if watcher == :backlog(seat) { a.backlog_at(seat) == b.backlog_at(seat) }
  }
}

spec fn weeks_agree(a: Week, b: Week, watched: Seat?) -> Bool {
  a.agrees_in_public(b) and if watched is some(seat) { a.agrees_for(b, seat) }
}

// The two actions need only agree on what they entitle the watcher to learn.
spec fn actions_agree(
  a: Town,
  b: Town,
  watcher: Watcher,
  actor: Client,
  action: Action,
  other: Action,
) -> Bool {
  require a.agrees_for(b, watcher)

  match (action, other) {
    (:join(name, key, now), :join(other_name, other_key, other_now)) => name == other_name
      and now == other_now
      and (key == other_key or watcher != :connection(actor))
    (:come_back(key), :come_back(other_key)) => keys_agree(a, b, watcher, actor, key, other_key)
    (:start(deal), :start(other_deal)) => deals_agree(a, watcher, deal, other_deal)
    (:check_words(typed), :check_words(other_typed)) =>
      typed == other_typed or watcher != :connection(actor)
    (:whisper(typed), :whisper(other_typed)) =>
      whispers_agree(a, watcher, actor, typed, other_typed)
    (:search(typed), :search(other_typed)) =>
      searches_agree(a, b, watcher, actor, typed, other_typed)
    (:excuse(name, hiding), :excuse(other_name, other_hiding)) =>
      name == other_name and excusals_agree(a, b, watcher, actor, name, hiding, other_hiding)
    else => action == other
  }
}

// Everyone may learn which shop a key opened. Whoever it let in may learn that shop's secrets, and
// those in its backlog unless they're excused.
spec fn keys_agree(
  a: Town,
  b: Town,
  watcher: Watcher,
  actor: Client,
  key: Text,
  other_key: Text,
) -> Bool {
  a.seat_for_key(key) == b.seat_for_key(other_key)
    and if watcher == :connection(actor)
        and not a.has_shop(actor)
        and a.week is some(week)
        and b.week is some(other_week) {
          weeks_agree(week, other_week, a.seat_for_key(key))
            and if a.seat_for_key(key) is some(seat) {
              a.backlog_at(seat)
                .agrees_for(b.backlog_at(seat), week.is_excused_tonight(seat), week.night)
            }
        }
}

// Of a new week, a shopkeeper may learn the places, and their first colleague's jar.
spec fn deals_agree(town: Town, watcher: Watcher, deal: Deal, other: Deal) -> Bool {
  deal.places == other.places
    and if town.seat_for(watcher) is some(seat) and town.keepers.size >= 3 {
      shows_same_jar(deal.hiding, other.hiding, 1, all_seats(town.keepers.size), seat)
    }
}

spec fn is_actors_own(town: Town, watcher: Watcher, actor: Client) -> Bool {
  watcher == :connection(actor) or watcher is :backlog(seat) and town.find_seat(actor) == seat
}

// Only the whisperer may learn what was typed. Their colleague may learn the words of their first
// whisper tonight, as the town will hear them.
spec fn whispers_agree(
  town: Town,
  watcher: Watcher,
  actor: Client,
  typed: Text,
  other: Text,
) -> Bool {
  is_for_watcher = town.week is some(week)
    and town.seat_for(watcher) is some(seat)
    and week.view(seat) is some(view)
    and town.find_seat(actor) == view.guide
    and view.heard is none
  if is_actors_own(town, watcher, actor) { return typed == other }
  if is_for_watcher { return whisper_in(typed) == whisper_in(other) }
  (whisper_in(typed) is none) == (whisper_in(other) is none)
}

// Only the searcher may learn the place, unless this search brings the dawn. Then everyone may
// learn how the night went, and a shopkeeper may learn their next colleague's jar.
spec fn searches_agree(
  a: Town,
  b: Town,
  watcher: Watcher,
  actor: Client,
  typed: Text,
  other: Text,
) -> Bool {
  require a.agrees_for(b, watcher)

  if is_actors_own(a, watcher, actor) and typed != other { return false }
  week = a.week else return true
  other_week = b.week else return false
  seat = a.find_seat(actor) else return true
  spot = spot_in(week.places(), typed) else return spot_in(week.places(), other) is none
  other_spot = spot_in(week.places(), other) else return false
  if week.can_end_night(seat) {
    week.ends_night_alike(other_week, seat, spot, other_spot)
      and week.shows_same_jar_tomorrow(other_week, a.seat_for(watcher))
  }
}

// Nobody may learn a secret from an excusal, unless it ends the night.
spec fn excusals_agree(
  a: Town,
  b: Town,
  watcher: Watcher,
  actor: Client,
  name: Text,
  hiding: Hiding,
  other_hiding: Hiding,
) -> Bool {
  require a.agrees_for(b, watcher)

  if a.week is some(week)
      and b.week is some(other_week)
      and a.find_seat(actor) is some(asker)
      and a.seat_for_name(name) is some(seat)
      and after_excuse(week, asker, seat) is some(next)
      and after_excuse(other_week, asker, seat) is some(other_next) {
    next.goes_on_alike(other_next, hiding, other_hiding, a.seat_for(watcher))
  }
}

fn after_excuse(take week: Week, asker: Seat, seat: Seat) -> Week? {
  _ = week.excuse(asker, seat) catch _ { return none }
  week
}

fn whisper_in(typed: Str) -> Whisper? {
  speech.read_whisper(typed) catch _ { return none }
}

fn spot_in(among: Places, typed: Str) -> Spot? {
  read_spot(among, typed) catch _ { return none }
}
