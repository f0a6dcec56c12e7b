import ./samples {
  ask, between, fresh_word, joined, key_in, names, sample_places, started, text_for,
}
import ./week { Night, Seat, ShopCount }

const stranger = Client(99)

type Move =
  | look
  | words
  | check_hints
  | diary
  | whisper
  | search(places.Spot)
  | excuse(Seat)
  | resume
  | reconnect
  | drop_out

// Has each shopkeeper whisper a new word and find their jar, until `night` begins.
fn town_at(night: Night, hiding: Hiding, shop_count: ShopCount) -> Town {
  var town = started(Deal { places: sample_places, hiding }, shop_count)
  for past in 0..night - 1 {
    for seat in 0..shop_count { _ = town.act(Client(seat), :whisper(fresh_word(past, seat))) }
    for seat in 0..shop_count {
      _ = town.act(Client(seat), :search(sample_places[hiding[past][seat]].first))
    }
  }

  town
}

fn act(edit town: Town, seat: Seat, move: Move, hint: Str) -> List<Letter> {
  client = Client(seat)
  line = match move {
    :look => "look"
    :words => "words"
    :check_hints => "check red blue {hint}"
    :diary => "diary"
    :whisper => "whisper {hint}"
    :search(spot) => "search {sample_places[spot].title()}"
    :excuse(other) => "excuse {names[other]}"
    :resume => "resume"
    :drop_out => return town.act(client, :disconnect(Clock.monotonic()))
    :reconnect => {
      _ = town.act(client, :disconnect(Clock.monotonic()))
      "back key-{names[seat]}"
    }
  }

  run(edit town, client, line)
}

fn has_night_ended(letters: [Letter]) -> Bool {
  letters.any(
    letter => letter.text.contains("--- What happened")
      or letter.text.contains("The night starts again")
  )
}

// Two towns differ in every secret that isn't the watcher's, and the same kinds of move are made
// in each.
test "until dawn, nothing that a player is sent depends on another's secret" (
  hiding: Hiding,
  night: Night,
  shop_count: ShopCount,
  any_seat: Seat,
  steps: List<(Seat, Move)>,
) {
  watcher = any_seat % shop_count
  stride = 1 + (night - 1) % (shop_count - 1)
  colleague = (watcher + stride) % shop_count
  guide = (watcher + shop_count - stride) % shop_count

  var moved = copy hiding
  for day in night - 1..7 {
    for seat in 0..6 {
      if (day, seat) != (night - 1, colleague) { moved[day][seat] = (moved[day][seat] + 1) % 6 }
    }
  }

  var one = town_at(night, hiding, shop_count), other = town_at(night, moved, shop_count)
  var has_heard = false
  for (any_actor, move) in steps {
    seat = any_actor % shop_count
    is_heard = seat == guide and move is :whisper and not has_heard
    other_hint = if seat == watcher { "red" } else if is_heard { "R'ed!" } else { "blue" }
    other_move: Move = match move {
      :search(spot) if seat != watcher => :search((spot + 1) % 6)
      else => move
    }

    letters = act(edit one, seat, move, "red")
    if move is :search(_) | :excuse(_) and has_night_ended(letters) { return }
    if is_heard { has_heard = letters[0].text.starts_with("You whisper") }
    sent = text_for(Client(watcher), letters)
    expect sent == text_for(Client(watcher), act(edit other, seat, other_move, other_hint))
    for client in [Client(watcher), stranger] {
      for line in ["look", "words", "check red", "diary"] {
        expect run(edit one, client, line) == run(edit other, client, line)
      }
    }
  }
}

// Two towns differ in every jar, whisper and search, even the watcher's own and their guide's.
test "an excused player is told no secret until they play again" (
  hiding: Hiding,
  night: Night,
  shop_count: ShopCount,
  any_seat: Seat,
  is_away: Bool,
  before: List<Seat>,
  steps: List<(Seat, Move)>,
) {
  watcher = any_seat % shop_count
  var moved = copy hiding
  for seat in 0..6 { moved[night - 1][seat] = (moved[night - 1][seat] + 1) % 6 }

  var one = town_at(night, hiding, shop_count), other = town_at(night, moved, shop_count)
  if is_away {
    _ = act(edit one, watcher, :drop_out, "")
    _ = act(edit other, watcher, :drop_out, "")
  }

  for whisperer in before {
    _ = act(edit one, whisperer % shop_count, :whisper, "red")
    _ = act(edit other, whisperer % shop_count, :whisper, "blue")
  }

  // Someone who is away or owes a search is excused by two others, and plays until the second asks.
  var asker = watcher
  if is_away or ask(edit one, watcher, "look").contains("whispers to you") {
    _ = act(edit one, (watcher + 1) % shop_count, :excuse(watcher), "")
    _ = act(edit other, (watcher + 1) % shop_count, :excuse(watcher), "")
    asker = (watcher + 2) % shop_count
  }

  excusal: List<(Seat, Move)> = [(asker, :excuse(watcher))]
  var has_resumed = false
  for (any_actor, move) in excusal + steps {
    seat = any_actor % shop_count
    if seat == watcher and move is :resume { has_resumed = true }
    other_move: Move = if move is :search(spot) { :search((spot + 1) % 6) } else { move }
    letters = act(edit one, seat, move, "red")
    sent = text_for(Client(watcher), letters)
    if has_night_ended(letters) {
      expect has_resumed or not sent.contains("Only you know")
      return
    }

    other_hint = if seat == watcher { "red" } else { "blue" }
    expect sent == text_for(Client(watcher), act(edit other, seat, other_move, other_hint))
    expect ask(edit one, watcher, "look") == ask(edit other, watcher, "look")
  }
}

// Ann's is the only search that's left, but it can't bring the dawn until Cy has whispered.
test "a search that comes too early doesn't tell whether the jar is there" {
  var town = started()
  for (seat, line) in [(0, "whisper a"), (1, "whisper b"), (1, "search ice"), (2, "search ice")] {
    _ = run(edit town, Client(seat), line)
  }

  expect act(edit town, 0, :search(each(0..6)), "")
    == [Letter { to: Client(0), text: "! Wait for your guide's whisper before you search." }]
}

type NightsPlayed = Int where 0 <= it <= 7

// Plays from the start of a week, with everyone searching as listed, and then abandons it. Returns
// all that's sent, including the answers to what the watcher and a stranger ask each night.
fn play_week(
  hiding: Hiding,
  searches: [[places.Spot; 6]],
  shop_count: ShopCount,
  watcher: Seat,
) -> List<Letter> {
  var town = joined(shop_count)
  var letters = town.act(Client(0), :start(Deal { places: sample_places, hiding }))
  for day, spots in searches {
    for seat in 0..shop_count {
      letters += act(edit town, seat, :whisper, fresh_word(day, seat))
    }

    for seat in 0..shop_count { letters += act(edit town, seat, :search(spots[seat]), "") }
    letters += act(edit town, watcher, :reconnect, "")
    for client in [Client(watcher), stranger] {
      for line in ["look", "words", "diary"] { letters += run(edit town, client, line) }
    }
  }

  letters + run(edit town, Client(0), "abandon")
}

// Two towns differ in every jar that nobody has found and the watcher hasn't been shown.
test "no dawn or ending gives away a jar that was missed, or one that's still to come" (
  hiding: Hiding,
  nights_played: NightsPlayed,
  shop_count: ShopCount,
  any_seat: Seat,
  misses: List<(Night, Seat)>,
) {
  watcher = any_seat % shop_count
  var searches = copy hiding, moved = copy hiding
  for day in 0..7 {
    colleague = (watcher + 1 + day % (shop_count - 1)) % shop_count
    for seat in 0..6 {
      is_missed = misses.has((day + 1, seat))
      is_found = day < nights_played and seat < shop_count and not is_missed
      is_shown = day <= nights_played and seat == colleague
      if is_missed { searches[day][seat] = (hiding[day][seat] + 1) % 6 }
      if not is_found and not is_shown { moved[day][seat] = (hiding[day][seat] + 2) % 6 }
    }
  }

  one = play_week(hiding, searches[..nights_played], shop_count, watcher)
  other = play_week(moved, searches[..nights_played], shop_count, watcher)
  expect text_for(Client(watcher), one) == text_for(Client(watcher), other)
  expect text_for(stranger, one) == text_for(stranger, other)
}

type Verb =
  | help
  | join
  | back
  | start
  | look
  | words
  | check
  | whisper
  | search
  | diary
  | excuse
  | resume
  | abandon
  | quit

test "whatever is typed, nobody is sent a control character, and a refusal changes nothing" (
  steps: List<(Seat, Verb, Text)>,
) {
  var town = started()
  for (seat, verb, rest) in steps {
    before = run(edit town, Client(0), "look")
    letters = run(edit town, Client(seat), "{verb.name} {rest}")
    expect letters.all(letter => letter.text.bytes.all(byte => byte is '\n' | ' '..='~'))
    if letters.any(letter => letter.text.starts_with("! ")) {
      expect letters is [only] and only.to == Client(seat)
      expect run(edit town, Client(0), "look") == before
    }
  }
}

test "no line of several words ends a shopkeeper's week or connection" (verb: Verb, rest: Text) {
  if rest.is_blank() { return }
  var town = started()
  letters = run(edit town, Client(0), "{verb.name}{each(" ", "\t", ", ", "")}{rest}")
  expect letters.all(letter => not letter.is_last)
  expect ask(edit town, 0, "look").contains("Monday night")
}

test "abandon and quit are refused with more after them, with or without a shop or a week" {
  var town = if each(false, true) { started() } else { joined() }
  client = each(Client(0), stranger)
  rest = each(" hope", "\t!", "  0 ", " é")
  expect run(edit town, client, "Abandon{rest}")
    == [Letter { to: client, text: "! Type abandon by itself to end the week for everyone." }]
  expect run(edit town, client, " QUIT{rest}")
    == [Letter { to: client, text: "! Type quit by itself to hang up." }]
}

test "abandon and quit work at once when only blank space follows" {
  var town = started()
  blank = each("", "  ", "\t\r", " \u{a0}")
  expect text_for(Client(1), run(edit town, Client(0), "abandon{blank}"))
    .starts_with("\nAnn abandons the week.")
  expect run(edit town, Client(0), "quit{blank}")
    == [Letter { to: Client(0), text: "Good night.", is_last: true }]
}

test "check, dawn and the diary say which listed word gave a word away" {
  among: places.Places = [
    :bell_loft,
    :drained_baths,
    :dry_fountain,
    :puppet_theatre,
    :stopped_clock,
    :wax_museum,
  ]
  var town = started(Deal { places: among, hiding: [[0; 6]; 7] })
  expect ask(edit town, 0, "check mustard's itisinthebellloft clock")
    == `Careful! The town knows "mustards" (from "mustard"), `
      + `"itisinthebellloft" (from "bell"), "clock".`
  expect ask(edit town, 0, "check bath bathtub rebellion waxs")
    == `Careful! The town knows "bath" (from "baths"), "bathtub" (from "baths"), `
      + `"rebellion" (from "bell"), "waxs" (from "wax").`
  expect ask(edit town, 0, "check waxy laundry bel drain")
    == `Safe tonight: "waxy", "laundry", "bel", "drain".`

  expect ask(edit town, 0, "whisper bells bath") == `You whisper to Bo: "bells bath"`
  expect ask(edit town, 1, "look").contains(`Ann whispers to you: "bells bath"`)
  _ = ask(edit town, 1, "whisper pigeons cat")
  expect ask(edit town, 2, "check pigeon cats") == `Safe tonight: "pigeon", "cats".`
  _ = ask(edit town, 2, "whisper pigeonhole")
  for seat in 0..2 { _ = ask(edit town, seat, "search loft") }
  dawn = ask(edit town, 2, "search loft")
  monday = """
    Ann whispered "bells bath" to Bo.
      But the town knew "bells" (from "bell"), "bath" (from "baths").
    """
  expect dawn.contains(monday) and dawn.contains("Jars: Ann 2, Bo 3, Cy 3")

  expect ask(edit town, 0, "words").starts_with("""
    The town knows 18 words:
      bath baths bell bells cat clock drained dry
      fountain loft museum mustard pigeonhole pigeons puppet stopped
      theatre wax
    """)
  expect ask(edit town, 0, "check bells pigeon cats cathedral pigeonholes")
    == `Careful! The town knows "bells", "pigeon" (from "pigeons"), "cats" (from "cat"), `
      + `"pigeonholes" (from "pigeonhole").`
  expect ask(edit town, 0, "diary").contains(monday)
}

// Starts a week as a player would, and plays it flawlessly. Returns where the jars were, night by
// night, as positions in the list of places that everyone sees.
fn jars_of_a_week(edit town: Town) -> List<Int> {
  _ = run(edit town, Client(0), "start")
  var spots = List<Int>()
  for day in 0..7 {
    var briefings = ""
    for seat in 0..6 {
      briefings += ask(edit town, seat, "look")
      _ = run(edit town, Client(seat), "whisper {fresh_word(day, seat)}")
    }

    titles = between(briefings, "Hiding places:", "Only you").split(',').map(title => title.trim())
    for seat, name in names {
      title = between(briefings, "{name}'s jar is in the ", ".")
      spots.push(titles.find(title) else panic("{title} isn't a hiding place"))
      _ = run(edit town, Client(seat), "search {title}")
    }
  }

  spots
}

// By chance, two jars are any given distance apart in 10 weeks out of 60, and almost never in 30.
test "knowing where one jar is doesn't tell where any other is" {
  var town = joined(6)
  weeks = List.filled_by(60, _ => jars_of_a_week(edit town))
  for one in 0..7 * 6 {
    expect Set.of(weeks.map(spots => spots[one])).size == 6
    for other in 0..one {
      for distance in 0..6 {
        expect weeks.count(spots => spots[one] == (spots[other] + distance) % 6) < 30
      }
    }
  }
}

test "a night that starts again has its jars hidden by new draws" {
  var town = started(), seen = Set<Text>()
  _ = ask(edit town, 2, "excuse Cy")
  for round in 0..240 {
    (leaver, resumer) = if round % 2 == 0 { (1, 2) } else { (2, 1) }
    _ = ask(edit town, resumer, "resume")
    heard = text_for(Client(0), run(edit town, Client(leaver), "excuse {names[leaver]}"))
    expect heard.contains("hidden afresh.\n\n=== Monday night (1 of 7) ===")
    seen.add(between(heard, "Only you know that ", "."))
  }

  expect seen.size == 2 * 6
}

test "a key is the system's random bytes, whoever asks for it" (bytes: [u8; 16]) {
  var town = Town(seed: 1)
  Random.bytes.answer_next(copy bytes[..])
  welcome = text_for(stranger, run(edit town, stranger, "join {each("Ann", "Bo")}"))
  expect key_in(welcome) == codec.hex(bytes)
}

test "each week draws its places afresh, and any of them can come up" {
  var town = joined(), seen = ""
  for _ in 0..60 {
    briefing = ask(edit town, 0, "start")
    seen += between(briefing, "Hiding places:", "Only you")
    _ = run(edit town, Client(0), "abandon")
  }

  expect places.Place.all.all(place => seen.contains(place.title()))
}

test "the help, the opening and the list of words warn of plurals and hidden words" {
  var town = joined()
  for line in ["help", "words", "start", "words"] {
    expect ask(edit town, 0, line).contains("catches plurals, and words hidden in longer ones")
  }
}

test "a blank line is ignored, and each command in the help is understood" {
  var town = joined()
  expect run(edit town, stranger, " \t").is_empty()
  commands = between(text_for(stranger, run(edit town, stranger, "help")), "Commands:\n", "\n\n")
  expect commands.lines().size == 13
  for line in commands.lines() {
    expect not text_for(stranger, run(edit town, stranger, line)).contains("isn't a command")
  }
}
