// Plays whole weeks by typed lines, beside a plain model of what each player should read. The model
// is written from NOTES.md and README.md, and calls none of the game's rules or wording.
import ./commands
import ./samples { between, fresh_word, joined, sample_places, started, text_for }
import ./town { Client, Letter, Town }
import ./week { Deal, Hiding, Night, Seat, ShopCount }

const names = ["Ann", "Bo", "Cy", "Di", "Ed", "Flo"]
const days = ["Monday", "Tuesday", "Wednesday", "Thursday", "Friday", "Saturday", "Sunday"]

const titles = [
  "bell loft", "cheese cellar", "drained baths", "dry fountain", "ice house", "stopped clock",
]

// A shopkeeper whispers four new words and finds their jar, except where they depart from that.
type Departure =
  | says_mustard
  | names_a_place
  | says_pigeons
  | repeats_first_hint
  | misses
  | says_like(Lookalike)

// Words that are close to one another, or to the places' names, on both sides of each limit.
type Lookalike =
  | s
  | ss
  | cat
  | cats
  | catss
  | catsup
  | cathedral
  | ices
  | icy
  | bel
  | bells
  | rebellion
  | bat
  | bath
  | bathtub
  | drain
  | pigeon
  | pigeonhole
  | clockhouse

// One shopkeeper's night.
data Turn { words: List<Text>, spot: Int, has_whispered: Bool = false, has_searched: Bool = false }

data Model {
  hiding: Hiding,
  jars: List<Int>,
  known: List<Text>,
  day: Int = 0,
  turns: List<Turn> = [],
  reports: List<Text> = [],
  old_hints: List<Text> = [],
}

fn Model.colleague(self, seat: Int) -> Int { (seat + 1 + @day % (@jars.size - 1)) % @jars.size }

fn Model.guide(self, seat: Int) -> Int {
  (seat + @jars.size - 1 - @day % (@jars.size - 1)) % @jars.size
}

fn Model.hint(self, seat: Int) -> Text { @turns[seat].words.join(" ") }

fn Model.plan_turn(self, seat: Int, departures: [(Night, Seat, Departure)]) -> Turn {
  words = ["a", "b", "c", "d"].map(last => fresh_word(@day, seat) + last.repeat(30))
  var turn = Turn { words, spot: @hiding[@day][seat] }
  for (night, who, departure) in departures {
    if night != @day + 1 or who != seat { continue }
    match departure {
      :says_mustard => turn.words[0] = "mustard"
      :names_a_place => turn.words[1] = "ice"
      :says_pigeons => turn.words[2] = "pigeons"
      :repeats_first_hint => turn.words[3] = fresh_word(0, 0) + "d".repeat(30)
      :says_like(word) => turn.words[Int(word) % 4] = word.name
      :misses => turn.spot = (turn.spot + 1) % 6
    }
  }

  turn
}

fn Model.said(self, seat: Int) -> Text {
  colleague = names[@colleague(seat)]
  if @turns[seat].has_whispered { return "You whisper to {colleague}: \"{@hint(seat)}\"" }
  "To guide {colleague} there, type whisper and one to four words."
}

fn Model.heard(self, seat: Int) -> Text {
  guide = @guide(seat)
  if not @turns[guide].has_whispered {
    return "{names[guide]} knows where yours is, and has yet to whisper."
  }

  next = if @turns[seat].has_searched {
    "You are searching the {titles[@turns[seat].spot]}."
  } else {
    "To go after your jar, type search and a place."
  }

  "{names[guide]} whispers to you: \"{@hint(guide)}\"\n{next}"
}

fn Model.briefing(self, seat: Int) -> Text {
  colleague = @colleague(seat)
  """

    === {days[@day]} night ({@day + 1} of 7) ===
    Jars: {List.filled_by(@jars.size, shop => "{names[shop]} {@jars[shop]}").join(", ")}
    Hiding places:
      bell loft, cheese cellar, drained baths,
      dry fountain, ice house, stopped clock
    Only you know that {names[colleague]}'s jar is in the {titles[@hiding[@day][colleague]]}.
    {@said(seat)}
    {@heard(seat)}
    """
}

fn Model.can_search(self, seat: Int) -> Bool {
  @turns[@guide(seat)].has_whispered and not @turns[seat].has_searched
}

fn Model.waiting(self) -> Text {
  var late = List<Text>()
  for seat, turn in @turns {
    if not turn.has_whispered { late.push("{names[seat]} to whisper") }
    if turn.has_whispered and @can_search(seat) { late.push("{names[seat]} to search") }
  }

  "Waiting for {late.join(", ")}."
}

fn quote_each(words: [Text]) -> Text { words.map(word => "\"{word}\"").join(", ") }

// Whether `listed` gives `word` away, found by trying every run of the word's letters.
fn betrays(listed: Str, word: Str) -> Bool {
  if word == listed or word == "{listed}s" or "{word}s" == listed { return true }
  for start in 0..word.size {
    for end in start + 4..=min(word.size, start + listed.size) {
      if word[start..end] == listed or "{word[start..end]}s" == listed { return true }
    }
  }

  false
}

// Returns those of `words` that the town knows, as a player reads them.
fn known_among(words: [Text], list: [Text]) -> List<Text> {
  var known_words = List<Text>()
  for word in words {
    if list.has(word) {
      known_words.push_unique("\"{word}\"")
    } else if list.sorted().first_where(listed => betrays(listed, word)) is some(source) {
      known_words.push_unique("\"{word}\" (from \"{source}\")")
    }
  }

  known_words
}

fn verdict(words: [Text], list: [Text]) -> Text {
  known_words = known_among(words, list)
  if known_words.is_empty() { return "Safe tonight: {quote_each(Set.of(words).keys())}." }
  "Careful! The town knows {known_words.join(", ")}."
}

fn Model.settle_night(edit self) {
  var report = "\n--- What happened on {days[@day]} night ---"
  for seat, turn in @turns {
    colleague = @colleague(seat)
    report += "\n{names[seat]} whispered \"{@hint(seat)}\" to {names[colleague]}."
    known_words = known_among(turn.words, @known)
    if not known_words.is_empty() {
      @jars[seat] = max(@jars[seat] - 1, 0)
      report += "\n  But the town knew {known_words.join(", ")}."
      report += "\n  A silent queue strips a jar from {names[seat]}'s shelves."
    }

    spot = @turns[colleague].spot
    report += "\n  {names[colleague]} searched the {titles[spot]}, and found "
    if spot == @hiding[@day][colleague] {
      report += "the jar."
    } else {
      @jars[colleague] = max(@jars[colleague] - 1, 0)
      report += "only {sample_places[spot].instead}."
      report += "\n  {names[colleague]} has nothing to replace the jar that's sold today."
    }
  }

  @reports.push(report)
  for seat, turn in @turns {
    for word in turn.words { @known.push_unique(word) }
    @old_hints.push(@hint(seat))
  }

  @day += 1
}

fn Model.closing(self) -> Text? {
  roll_call = "Shopkeepers: {names[..@jars.size].join(", ")}. Type start to begin."
  var bare = ""
  for seat, jars in @jars {
    if jars == 0 {
      bare += "{names[seat]}'s shelves are bare, and the shutters come down.\n"
    }
  }

  if bare != "" {
    return "\n=== You lose ===\n{bare}The queue stays where it is. It can wait.\n\n{roll_call}"
  }

  if @day < 7 { return none }
  """

    === You win ===
    Every shop is still open, with {@jars.sum()} of {3 * @jars.size} jars between you.
    The town knows {@known.size} words. It has no idea what any of them meant.

    {roll_call}
    """
}

fn type_line(edit town: Town, seat: Int, line: Str) -> List<Letter> {
  commands.run(edit town, Client(seat), line)
}

fn ask(edit town: Town, seat: Int, line: Str) -> Text {
  text_for(Client(seat), type_line(edit town, seat, line))
}

// Asks everything that a shopkeeper can ask.
fn expect_same_answers(edit town: Town, model: Model, seat: Int) {
  expect ask(edit town, seat, "look") == "{model.briefing(seat)}\n{model.waiting()}"
  expect ask(edit town, seat, "words").words().list().join(" ")
    == "The town knows {model.known.size} words: {model.known.sorted().join(" ")} "
      + "The town also catches plurals, and words hidden in longer ones."
  if model.day > 0 {
    expect ask(edit town, seat, "diary") == model.reports.join("\n")
  }

  words: List<Text> = ["owl", "mice", "soap", "eels"] + model.turns[seat].words
  expect ask(edit town, seat, "check {words.join(" ")}") == verdict(words, model.known)
}

// Goes round the shops from `first`, each time whispering and then searching if they can. Returns
// what each shopkeeper is sent at dawn.
fn play_night(edit town: Town, edit model: Model, first: Int) -> List<Text> {
  count = model.jars.size
  for step in first..first + 2 * count {
    seat = step % count
    if not model.turns[seat].has_whispered {
      letters = type_line(edit town, seat, "whisper {model.hint(seat)}")
      model.turns[seat].has_whispered = true
      colleague = model.colleague(seat)
      expect letters == [
        Letter { to: Client(seat), text: model.said(seat) },
        Letter { to: Client(colleague), text: model.heard(colleague) },
      ]
    }

    if model.can_search(seat) {
      title = titles[model.turns[seat].spot]
      letters = type_line(edit town, seat, "search {title}")
      model.turns[seat].has_searched = true
      expect letters[0] == Letter { to: Client(seat), text: "You slip out to the {title}." }
      news = List.filled_by(count, shop => text_for(Client(shop), letters[1..]))
      if model.turns.all(turn => turn.has_searched) { return news }
      expect news.all(text => text == "{names[seat]} has gone searching. {model.waiting()}")
    }

    expect_same_answers(edit town, model, seat)
  }

  panic("two rounds are enough for everyone")
}

// Each customer asks for something that their shopkeeper has just whispered. From the sixth morning
// they say all of it, and otherwise only old hints.
fn expect_old_hints(model: Model, visits: Str) {
  for seat, turn in model.turns {
    speech = between(visits, "is at {names[seat]}'s counter,\n", "\n")
    quoted = between(speech, "\"", "\"").lower_ascii()
    if model.day < 6 {
      expect turn.words.has(quoted)
    } else {
      hints = quoted.split_in(ascii_set(".?!")).map(hint => hint.trim()).filter(hint => hint != "")
      expect speech.starts_with("  saying only: ") and hints[0] == model.hint(seat)
      expect hints.all(hint => model.old_hints.has(hint))
    }
  }
}

fn play_week(
  hiding: Hiding,
  shop_count: ShopCount,
  first: Seat,
  departures: [(Night, Seat, Departure)],
) {
  var town = joined(shop_count)
  known = "mustard {titles.join(" ")}".words().map(word => Text(word))
  var model = Model { hiding, jars: List.filled(shop_count, 3), known }
  opening = town.act(Client(0), :start(Deal { places: sample_places, hiding }))
  var sent = List.filled_by(shop_count, seat => text_for(Client(seat), opening))
  expect sent.all(text => text.starts_with("\nThe town is running out of mustard."))

  while model.closing() is none {
    model.turns = List.filled_by(shop_count, seat => model.plan_turn(seat, departures))
    for seat, text in sent { expect text.ends_with("\n{model.briefing(seat)}") }

    sent = play_night(edit town, edit model, first)
    model.settle_night()
    morning = "{model.reports[model.day - 1]}\n\n--- {days[model.day % 7]} morning ---\n"
    for text in sent {
      expect text.starts_with(morning)
      expect_old_hints(model, text)
    }
  }

  for text in sent { expect text.ends_with("\n{model.closing() else ""}") }
}

test "every player reads what a plain model says, all week" (
  hiding: Hiding,
  shop_count: ShopCount,
  first: Seat,
  departures: List<(Night, Seat, Departure)>,
) {
  play_week(hiding, shop_count, first, departures)
}

test "the model agrees on a narrow win, and on a loss on the last night" {
  var departures: List<(Night, Seat, Departure)> = [
    (1, 4, :says_mustard),
    (1, 4, :names_a_place),
    (2, 5, :misses),
    (3, 5, :repeats_first_hint),
    (6, 4, :misses),
  ]
  if each(false, true) { departures.push((7, 5, :misses)) }
  play_week([[5, 0, 3, 3, 1, 2]; 7], 6, 2, departures)
}

// With so few letters, words often hold one another, or differ by an "s".
type Glyph = a | s
type Spelling = List<Glyph> where 1 <= it.size <= 7
type Hint = List<Spelling> where 1 <= it.size <= 4

fn spell(hint: Hint) -> List<Text> { hint.map(word => word.map(glyph => glyph.name).join("")) }

test "a queue comes just when a check at any time that night would have warned of it" (
  nights: [[Hint; 3]; 3],
) {
  var town = started()
  var list = "mustard {titles.join(" ")}".words().map(word => Text(word))
  var jars = [3, 3, 3]
  for hints in nights {
    whispers = hints.map(hint => spell(hint))
    var letters = List<Letter>()
    for step in 0..6 {
      for seat, words in whispers {
        expect ask(edit town, seat, "check {words.join(" ")}") == verdict(words, list)
      }

      mover = step % 3
      line = if step < 3 { "whisper {whispers[mover].join(" ")}" } else { "search {titles[mover]}" }
      letters = type_line(edit town, mover, line)
    }

    dawn = text_for(Client(0), letters)
    for seat, words in whispers {
      was_warned = verdict(words, list).starts_with("Careful!")
      expect dawn.contains("strips a jar from {names[seat]}'s") == was_warned
      if was_warned { jars[seat] -= 1 }
    }

    expect dawn.contains("Jars: Ann {jars[0]}, Bo {jars[1]}, Cy {jars[2]}\n")
    for words in whispers { list += words }
  }
}
