// Compares the notices at nightfall with a plain list of who is away.
import ./moves { Aside, aside_by, come_back, excusal_by, loft_deal, round_by, search_loft }
import ./samples { ask, between, fresh_word, names, started, text_for }
import ./town { Action, Client }
import ./week { Seat, ShopCount }

// The notices that follow this briefing at nightfall, when nobody has yet asked to excuse anyone.
fn absences_after(briefing: Str, away: [Int]) -> Text {
  shelves = between(briefing, "Jars: ", "\n").split_text(", ")
  players = List
    .filled_by(shelves.size, seat => seat)
    .filter(seat => not shelves[seat].ends_with("(excused)"))
  var notices = ""
  for seat in players.filter(seat => away.has(seat)) {
    name = names[seat]
    advice = if players.size > 2 {
      "excuse {name} to go on without them"
    } else {
      "abandon to end the week"
    }

    notices += "\n{name} is away. Wait for them, or type {advice}."
  }

  notices
}

// What happens next in a week where anyone may come and go.
type Event =
  | aside(Aside)
  | comes_back
  | looks
  | whispers
  | searches
  | night_is_played_out
  | ann_is_excused

fn actions_for(
  event: Event,
  seat: Seat,
  seats: [Int],
  away: [Int],
  hint: Str,
) -> List<(Int, Action)> {
  match event {
    :aside(aside) => aside_by(seat, aside)
    :comes_back => [(seat, come_back(seat))]
    :looks => [(seat, :look)]
    :whispers => [(seat, :whisper(hint))]
    :searches => [(seat, search_loft)]
    :night_is_played_out => play_out_night(seats, away, hint)
    :ann_is_excused => excusal_by(seats[1..], 0)
  }
}

// Those who are away are excused, and come back just long enough to resume, so that the next night
// has players who are away. The first round leaves Ann out, so that either an excusal or a search
// may end the night.
fn play_out_night(seats: [Int], away: [Int], hint: Str) -> List<(Int, Action)> {
  var actions = round_by(seats[1..], hint)
  for absent in away {
    actions += excusal_by(seats, absent)
    actions += [
      (absent, come_back(absent)),
      (absent, :resume),
      (absent, :disconnect(Clock.monotonic())),
    ]
  }

  actions + round_by(seats, hint)
}

test "every nightfall tells everyone which of its players are away" (
  shop_count: ShopCount,
  events: List<(Seat, Event)>,
) {
  var town = started(loft_deal, shop_count)
  var away = List<Int>()
  seats = List.filled_by(shop_count, seat => seat)
  for step, (any_seat, event) in events {
    hint = fresh_word(step / 26 % 26, step % 26)
    for (seat, action) in actions_for(event, any_seat % shop_count, seats, away, hint) {
      letters = town.act(Client(seat), action)
      if action is :disconnect(_) { away.push_unique(seat) }
      if action is :come_back(_) { away.retain(other => other != seat) }
      if action is not :search(_) | :excuse(_, _) { continue }

      for reader in seats {
        sent = text_for(Client(reader), letters)
        if sent.contains("Shopkeepers:") { return }
        if not sent.contains(" of 7) ===") { continue }

        briefing = ask(edit town, reader, "look").cut_last('\n').0
        expect sent.ends_with(briefing + absences_after(briefing, away))
      }
    }
  }
}
