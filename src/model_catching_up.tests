// Compares what a player catches up on with what she reads in a town where she stayed.
import ./moves { Aside, aside_by, come_back, excusal_by, loft_deal, round_by, search_loft }
import ./samples { ask, fresh_word, started, text_for, type_line }
import ./town { Action, Client, Letter }
import ./week { Seat, ShopCount }

// What the others do while Ann is away. In a round, each of them whispers and then searches.
type Event = aside(Aside) | comes_back | looks | whispers | searches | round | ann_is_excused

fn actions_for(event: Event, seat: Seat, shop_count: ShopCount, hint: Str) -> List<(Int, Action)> {
  others = List.filled_by(shop_count - 1, other => other + 1)
  match event {
    :aside(aside) => aside_by(seat, aside)
    :comes_back => [(seat, come_back(seat))]
    :looks => [(seat, :look)]
    :whispers => [(seat, :whisper(hint))]
    :searches => [(seat, search_loft)]
    :round => round_by(others, hint)
    :ann_is_excused => excusal_by(others, 0)
  }
}

// What comes between "Ann is back." and her briefing, if these are the lines that she missed.
fn catching_up(lines: [Text], is_excused: Bool) -> Text {
  if lines.is_empty() { return "" }
  var text = "--- While you were away ---\n"
  if lines.size > 100 {
    text += "(Earlier news is left out. Type diary for the nights.)\n"
  }

  for at in max(lines.size - 100, 0)..lines.size {
    // A line that says what to type next is shown just when the line before it may be.
    subject = if lines[at].starts_with("To ") { lines[at - 1] } else { lines[at] }
    has_dawned = lines[at..].any(line => line.starts_with("--- What happened"))
    is_secret =
      subject.starts_with("Only you know") or subject.contains("whispers to you") and not has_dawned
    if not (is_excused and is_secret) { text += "{lines[at]}\n" }
  }

  text + "--- Now ---\n"
}

// Leaves out what tells of Ann's going, which is in just one of the towns: the others' own catching
// up, and the notices at nightfall.
fn live_news(letters: [Letter]) -> List<Letter> {
  letters.filter(
    letter => not letter.text.starts_with("--- While you were away")
      and not letter.text.starts_with("Ann is away. Wait")
  )
}

// In one town Ann stays connected, and in the other she's away for each list of events.
test "a player catches up on just what she'd have read had she stayed" (
  shop_count: ShopCount,
  absences: [List<(Seat, Event)>; 3],
) {
  ann = Client(0)
  var stayed = started(loft_deal, shop_count)
  var left = copy stayed
  for absence, events in absences {
    _ = left.act(ann, :disconnect(Clock.monotonic()))
    var lines = List<Text>()
    for step, (any_seat, event) in events {
      hint = fresh_word(absence, step % 26)
      for (seat, action) in actions_for(event, 1 + any_seat % (shop_count - 1), shop_count, hint) {
        letters = stayed.act(Client(seat), action)
        others_letters = left.act(Client(seat), action)
        if ask(edit stayed, 0, "look").starts_with("Shopkeepers:") {
          expect ask(edit left, 0, "back key-Ann") == "! That key opens no shop."
          return
        }

        expect live_news(others_letters) == live_news(letters).filter(letter => letter.to != ann)
        for line in text_for(ann, letters).lines() { lines.push(line) }
      }
    }

    briefing = ask(edit stayed, 0, "look")
    missed = catching_up(lines, is_excused: not briefing.contains("Only you know"))
    expect ask(edit left, 0, "back key-Ann") == "Ann is back.\n{missed}{briefing}"
    for line in ["resume", "whisper {fresh_word(9, absence)}", "search loft"] {
      expect type_line(edit left, 0, line) == type_line(edit stayed, 0, line)
    }

    if ask(edit stayed, 0, "look").starts_with("Shopkeepers:") { return }
  }
}
