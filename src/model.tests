// Plays whole weeks by typed lines, beside a plain model of what each player should read. The model
// is written from NOTES.md and README.md, and calls none of the game's rules or wording.
import ./moves { Aside }
import ./samples { ask, between, fresh_word, joined, names, sample_places, text_for, type_line }
import ./town { Client, Letter, Town }
import ./week { Deal, Hiding, Night, Seat, ShopCount }

const days = ["Monday", "Tuesday", "Wednesday", "Thursday", "Friday", "Saturday", "Sunday"]

pub const titles = [
  "bell loft", "cheese cellar", "drained baths", "dry fountain", "ice house", "stopped clock",
]

// A shopkeeper whispers four new words and finds their jar, except where they depart from that.
type Departure =
  | says_mustard
  | names_a_place
  | says_pigeons
  | repeats_first_hint
  | misses
  | says_like(Lookalike)

// Words that are close to one another, or to the places' names, on both sides of each limit.
type Lookalike =
  | s
  | ss
  | cat
  | cats
  | catss
  | catsup
  | cathedral
  | ices
  | icy
  | bel
  | bells
  | rebellion
  | bat
  | bath
  | bathtub
  | drain
  | pigeon
  | pigeonhole
  | clockhouse

// What a shopkeeper does before the given step of a night, besides whispering and searching.
data Interruption { step: Step, seat: Seat, kind: Aside }

type Step = Int where 0 <= it < 8

// One shopkeeper's night.
data Turn { words: List<Text>, spot: Int, has_whispered: Bool = false, has_searched: Bool = false }

data Model {
  hiding: Hiding,
  jars: List<Int>,
  known: List<Text>,
  interruptions: [List<Interruption>; 7],  // those of each night that are still to come
  day: Int = 0,
  turns: List<Turn> = [],
  reports: List<Text> = [],
  old_hints: List<Text> = [],
  players: List<Int> = [],  // who was playing at nightfall
  excused: List<Int> = [],
  resuming: List<Int> = [],
  requests: List<(Int, Int)> = [],  // who has asked tonight, and about whom
}

fn Model.nightfall(edit self, departures: [(Night, Seat, Departure)]) {
  @excused = @excused.filter(seat => not @resuming.has(seat))
  @resuming = []
  @requests = []
  @players = List.filled_by(@jars.size, seat => seat).filter(seat => not @excused.has(seat))
  @turns = List.filled_by(@jars.size, seat => @plan_turn(seat, departures))
}

fn Model.colleague(self, seat: Int) -> Int {
  at = @players.find(seat) else panic("{seat} isn't playing")
  @players[(at + 1 + @day % (@players.size - 1)) % @players.size]
}

fn Model.guide(self, seat: Int) -> Int {
  @players.first_where(other => @colleague(other) == seat) else panic("{seat} isn't playing")
}

fn Model.hint(self, seat: Int) -> Text { @turns[seat].words.join(" ") }

fn Model.plan_turn(self, seat: Int, departures: [(Night, Seat, Departure)]) -> Turn {
  words = ["a", "b", "c", "d"].map(last => fresh_word(@day, seat) + last.repeat(30))
  var turn = Turn { words, spot: @hiding[@day][seat] }
  for (night, who, departure) in departures {
    if night != @day + 1 or who != seat { continue }
    match departure {
      :says_mustard => turn.words[0] = "mustard"
      :names_a_place => turn.words[1] = "ice"
      :says_pigeons => turn.words[2] = "pigeons"
      :repeats_first_hint => turn.words[3] = fresh_word(0, 0) + "d".repeat(30)
      :says_like(word) => turn.words[Int(word) % 4] = word.name
      :misses => turn.spot = (turn.spot + 1) % 6
    }
  }

  turn
}

fn Model.said(self, seat: Int) -> Text {
  colleague = names[@colleague(seat)]
  if @turns[seat].has_whispered { return "You whisper to {colleague}: \"{@hint(seat)}\"" }
  if @excused.has(@colleague(seat)) {
    return "With {colleague} excused, no whisper is needed tonight."
  }

  "To guide {colleague} there, type whisper and one to four words."
}

fn Model.heard(self, seat: Int) -> Text {
  guide = @guide(seat)
  if not @turns[guide].has_whispered {
    if @excused.has(guide) {
      return "With {names[guide]} excused, no search is needed tonight."
    }

    return "{names[guide]} knows where yours is, and has yet to whisper."
  }

  next = if @turns[seat].has_searched {
    "You are searching the {titles[@turns[seat].spot]}."
  } else {
    "To go after your jar, type search and a place."
  }

  "{names[guide]} whispers to you: \"{@hint(guide)}\"\n{next}"
}

fn Model.briefing(self, seat: Int) -> Text {
  shelves = List.filled_by(
    @jars.size,
    shop => "{names[shop]} {@jars[shop]}{if @excused.has(shop) { " (excused)" } else { "" }}",
  )
  scene = """

    === {days[@day]} night ({@day + 1} of 7) ===
    Jars: {shelves.join(", ")}
    Hiding places:
      bell loft, cheese cellar, drained baths,
      dry fountain, ice house, stopped clock
    """
  if @resuming.has(seat) {
    return "{scene}\nYou have typed resume, and will play from nightfall."
  }

  if @excused.has(seat) {
    return "{scene}\nYou are excused. To play again from nightfall, type resume."
  }

  colleague = @colleague(seat)
  """
    {scene}
    Only you know that {names[colleague]}'s jar is in the {titles[@hiding[@day][colleague]]}.
    {@said(seat)}
    {@heard(seat)}
    """
}

fn Model.can_whisper(self, seat: Int) -> Bool {
  not @excused.has(seat) and not @excused.has(@colleague(seat)) and not @turns[seat].has_whispered
}

fn Model.can_search(self, seat: Int) -> Bool {
  not @excused.has(seat) and @turns[@guide(seat)].has_whispered and not @turns[seat].has_searched
}

fn Model.is_night_over(self) -> Bool {
  @players.all(seat => not @can_whisper(seat) and not @can_search(seat))
}

fn Model.may_excuse(self, asker: Int, seat: Int) -> Bool {
  left_to_play = @jars.size - @excused.size + @resuming.size - 1
  seat < @jars.size
    and (not @excused.has(seat) or asker == seat and @resuming.has(seat))
    and not @requests.has((asker, seat))
    and left_to_play >= 2
    and not (asker == seat and @can_search(seat))
}

fn Model.absence(self, reader: Int, seat: Int) -> Text {
  name = names[seat]
  if @excused.has(seat) { return "{name} is away." }
  advice = if @may_excuse(reader, seat) {
    "excuse {name} to go on without them"
  } else {
    "abandon to end the week"
  }

  "{name} is away. Wait for them, or type {advice}."
}

// Returns what each shopkeeper reads of a request that's allowed.
fn Model.excuse(edit self, asker: Int, seat: Int) -> List<Text> {
  name = names[seat]
  if @resuming.has(seat) {
    @resuming.retain(other => other != seat)
    return List.filled(@jars.size, "{name} will stay excused.")
  }

  if asker != seat { @requests.push((asker, seat)) }
  if asker != seat and @requests.count(((_, about)) => about == seat) < 2 {
    return List.filled(
      @jars.size,
      "{names[asker]} asks to go on without {name}. To agree, type excuse {name}.",
    )
  }

  @excused.push(seat)
  var news = List.filled(@jars.size, "{name} is excused.")
  (guide, colleague) = (@guide(seat), @colleague(seat))
  if not @excused.has(guide) and not @turns[guide].has_whispered {
    news[guide] += "\n{@said(guide)}"
  }

  if not @excused.has(colleague) and not @turns[seat].has_whispered {
    news[colleague] += "\n{@heard(colleague)}"
  }

  news
}

// Where the jars go if the night starts again.
fn Model.next_hiding(self) -> Hiding {
  var moved = copy @hiding
  for day in 0..7 {
    for seat in 0..6 { moved[day][seat] = (moved[day][seat] + 1) % 6 }
  }

  moved
}

fn Model.waiting(self) -> Text {
  var late = List<Text>()
  for seat in 0..@jars.size {
    if @can_whisper(seat) { late.push("{names[seat]} to whisper") }
    if not @can_whisper(seat) and @can_search(seat) { late.push("{names[seat]} to search") }
  }

  "Waiting for {late.join(", ")}."
}

fn quote_each(words: [Text]) -> Text { words.map(word => "\"{word}\"").join(", ") }

// Whether `listed` gives `word` away, found by trying every run of the word's letters.
fn betrays(listed: Str, word: Str) -> Bool {
  if word == listed or word == "{listed}s" or "{word}s" == listed { return true }
  for start in 0..word.size {
    for end in start + 4..=min(word.size, start + listed.size) {
      if word[start..end] == listed or "{word[start..end]}s" == listed { return true }
    }
  }

  false
}

// Returns those of `words` that the town knows, as a player reads them.
fn known_among(words: [Text], list: [Text]) -> List<Text> {
  var known_words = List<Text>()
  for word in words {
    if list.has(word) {
      known_words.push_unique("\"{word}\"")
    } else if list.sorted().first_where(listed => betrays(listed, word)) is some(source) {
      known_words.push_unique("\"{word}\" (from \"{source}\")")
    }
  }

  known_words
}

pub fn verdict(words: [Text], list: [Text]) -> Text {
  known_words = known_among(words, list)
  if known_words.is_empty() { return "Safe tonight: {quote_each(Set.of(words).keys())}." }
  "Careful! The town knows {known_words.join(", ")}."
}

fn Model.settle_night(edit self) {
  var report = "\n--- What happened on {days[@day]} night ---"
  for seat, turn in @turns {
    if not @players.has(seat) {
      report += "\n{names[seat]} was excused."
      continue
    }

    colleague = @colleague(seat)
    said = if turn.has_whispered { "\"{@hint(seat)}\"" } else { "nothing" }
    report += "\n{names[seat]} whispered {said} to {names[colleague]}."
    known_words = known_among(turn.words, @known)
    if turn.has_whispered and not known_words.is_empty() {
      @jars[seat] = max(@jars[seat] - 1, 0)
      report += "\n  But the town knew {known_words.join(", ")}."
      report += "\n  A silent queue strips a jar from {names[seat]}'s shelves."
    }

    if not @turns[colleague].has_searched {
      report += "\n  {names[colleague]} stayed in."
      continue
    }

    spot = @turns[colleague].spot
    report += "\n  {names[colleague]} searched the {titles[spot]}, and found "
    if spot == @hiding[@day][colleague] {
      report += "the jar."
    } else {
      @jars[colleague] = max(@jars[colleague] - 1, 0)
      report += "only {sample_places[spot].instead}."
      report += "\n  {names[colleague]} has nothing to replace the jar that's sold today."
    }
  }

  @reports.push(report)
  for seat, turn in @turns {
    if not turn.has_whispered { continue }
    for word in turn.words { @known.push_unique(word) }
    @old_hints.push(@hint(seat))
  }

  @day += 1
}

fn Model.closing(self) -> Text? {
  roll_call = "Shopkeepers: {names[..@jars.size].join(", ")}. Type start to begin."
  var bare = ""
  for seat, jars in @jars {
    if jars == 0 {
      bare += "{names[seat]}'s shelves are bare, and the shutters come down.\n"
    }
  }

  if bare != "" {
    return "\n=== You lose ===\n{bare}The queue stays where it is. It can wait.\n\n{roll_call}"
  }

  if @day < 7 { return none }
  """

    === You win ===
    Every shop is still open, with {@jars.sum()} of {3 * @jars.size} jars between you.
    The town knows {@known.size} words. It has no idea what any of them meant.

    {roll_call}
    """
}

// Asks everything that a shopkeeper can ask.
fn expect_same_answers(edit town: Town, model: Model, seat: Int) {
  expect ask(edit town, seat, "look") == "{model.briefing(seat)}\n{model.waiting()}"
  expect ask(edit town, seat, "words").words().list().join(" ")
    == "The town knows {model.known.size} words: {model.known.sorted().join(" ")} "
      + "The town also catches plurals, and words hidden in longer ones."
  if model.day > 0 {
    expect ask(edit town, seat, "diary") == model.reports.join("\n")
  }

  words: List<Text> = ["owl", "mice", "soap", "eels"] + model.turns[seat].words
  expect ask(edit town, seat, "check {words.join(" ")}") == verdict(words, model.known)
}

fn expect_refusal(letters: [Letter], seat: Int) {
  expect letters is [only] and only.to == Client(seat) and only.text.starts_with("! ")
}

// Returns what each shopkeeper is sent next, if this ends the night.
fn interrupt(edit town: Town, edit model: Model, seat: Int, kind: Aside) -> List<Text>? {
  name = names[seat]
  match kind {
    :excuses(other) => return excuse(edit town, edit model, seat, other)
    :excuses_self => return excuse(edit town, edit model, seat, seat)
    :resumes if model.excused.has(seat) and not model.resuming.has(seat) => {
      model.resuming.push(seat)
      expect type_line(edit town, seat, "resume")
        == List.filled_by(model.jars.size, shop => Letter {
          to: Client(shop),
          text: "{name} will play again from nightfall.",
        })
    }
    :resumes => expect_refusal(type_line(edit town, seat, "resume"), seat)
    :resumes_and_excuses_self => {
      _ = interrupt(edit town, edit model, seat, :resumes)
      return excuse(edit town, edit model, seat, seat)
    }
    :drops_out => {
      letters = town.act(Client(seat), :disconnect(Clock.monotonic()))
      expect letters.size == model.jars.size - 1
      for letter in letters { expect letter.text == model.absence(Int(letter.to), seat) }
      expect ask(edit town, seat, "back key-{name}")
        == "{name} is back.\n{model.briefing(seat)}\n{model.waiting()}"
    }
  }

  none
}

fn excuse(edit town: Town, edit model: Model, asker: Int, seat: Int) -> List<Text>? {
  letters = town.act(Client(asker), :excuse(names[seat].upper_ascii(), model.next_hiding()))
  if not model.may_excuse(asker, seat) {
    expect_refusal(letters, asker)
    return none
  }

  news = model.excuse(asker, seat)
  sent = List.filled_by(news.size, shop => text_for(Client(shop), letters))
  if model.is_night_over() {
    return List.filled_by(
      news.size,
      shop => Text(sent[shop].strip_prefix("{news[shop]}\n") else panic("{sent[shop]}")),
    )
  }

  expect sent == news
  none
}

// Goes round the shops from `first`, each time whispering and then searching if they can. Returns
// what each shopkeeper is sent once the night is over.
fn play_night(edit town: Town, edit model: Model, first: Int) -> List<Text> {
  count = model.jars.size
  for step in 0..2 * count {
    while model.interruptions[model.day].find_where(next => next.step == step) is some(at) {
      next = model.interruptions[model.day].remove(at)
      if interrupt(edit town, edit model, next.seat % count, next.kind) is some(sent) {
        return sent
      }
    }

    seat = (first + step) % count
    letters = type_line(edit town, seat, "whisper {model.hint(seat)}")
    if model.can_whisper(seat) {
      model.turns[seat].has_whispered = true
      colleague = model.colleague(seat)
      expect letters == [
        Letter { to: Client(seat), text: model.said(seat) },
        Letter { to: Client(colleague), text: model.heard(colleague) },
      ]
    } else {
      expect_refusal(letters, seat)
    }

    title = titles[model.turns[seat].spot]
    replies = type_line(edit town, seat, "search {title}")
    if model.can_search(seat) {
      model.turns[seat].has_searched = true
      expect replies[0] == Letter { to: Client(seat), text: "You slip out to the {title}." }
      news = List.filled_by(count, shop => text_for(Client(shop), replies[1..]))
      if model.is_night_over() { return news }
      expect news.all(text => text == "{names[seat]} has gone searching. {model.waiting()}")
    } else {
      expect_refusal(replies, seat)
    }

    expect_same_answers(edit town, model, seat)
  }

  panic("two rounds are enough for everyone")
}

// Each shopkeeper who has just whispered gets a customer, who asks for some of it. From the sixth
// morning they say all of it, and otherwise only old hints.
fn expect_old_hints(model: Model, visits: Str) {
  for seat, turn in model.turns {
    expect visits.contains("is at {names[seat]}'s counter") == turn.has_whispered
    if not turn.has_whispered { continue }

    speech = between(visits, "is at {names[seat]}'s counter,\n", "\n")
    quoted = between(speech, "\"", "\"").lower_ascii()
    if model.day < 6 {
      expect turn.words.has(quoted)
    } else {
      hints = quoted.split_in(ascii_set(".?!")).map(hint => hint.trim()).filter(hint => hint != "")
      expect speech.starts_with("  saying only: ") and hints[0] == model.hint(seat)
      expect hints.all(hint => model.old_hints.has(hint))
    }
  }
}

fn play_week(
  hiding: Hiding,
  shop_count: ShopCount,
  first: Seat,
  departures: [(Night, Seat, Departure)],
  interruptions: [List<Interruption>; 7] = [[], [], [], [], [], [], []],
) {
  var town = joined(shop_count)
  known = "mustard {titles.join(" ")}".words().map(word => Text(word))
  var model = Model { hiding, jars: List.filled(shop_count, 3), known, interruptions }
  opening = town.act(Client(0), :start(Deal { places: sample_places, hiding }))
  var sent = List.filled_by(shop_count, seat => text_for(Client(seat), opening))
  expect sent.all(text => text.starts_with("\nThe town is running out of mustard."))

  while model.closing() is none {
    model.nightfall(departures)
    for seat, text in sent { expect text.ends_with("\n{model.briefing(seat)}") }

    sent = play_night(edit town, edit model, first)
    if model.turns.all(turn => not turn.has_whispered) {
      again = "The night starts again, with every jar hidden afresh.\n\n=== {days[model.day]} night"
      expect sent.all(text => text.starts_with(again))
      model.hiding = model.next_hiding()
      continue
    }

    model.settle_night()
    morning = "{model.reports[model.day - 1]}\n\n--- {days[model.day % 7]} morning ---\n"
    for text in sent {
      expect text.starts_with(morning)
      expect_old_hints(model, text)
    }
  }

  for text in sent { expect text.ends_with("\n{model.closing() else ""}") }
}

test "every player reads what a plain model says, all week" (
  hiding: Hiding,
  shop_count: ShopCount,
  first: Seat,
  departures: List<(Night, Seat, Departure)>,
) {
  play_week(hiding, shop_count, first, departures)
}

test "every player reads what the model says, whoever is excused and resumes" (
  hiding: Hiding,
  shop_count: ShopCount,
  first: Seat,
  departures: List<(Night, Seat, Departure)>,
  interruptions: [List<Interruption>; 7],
) {
  set_time_limit(120s)
  play_week(hiding, shop_count, first, departures, interruptions)
}

test "the model agrees on a night that starts again twice, even the last" {
  var interruptions: [List<Interruption>; 7] = [[], [], [], [], [], [], []]
  interruptions[each(0..7)] = [
    Interruption { step: 0, seat: 0, kind: :excuses_self },
    Interruption { step: 0, seat: 0, kind: :resumes },
    Interruption { step: 0, seat: 1, kind: :excuses_self },
    Interruption { step: 0, seat: 1, kind: :resumes },
    Interruption { step: 0, seat: 0, kind: :excuses(2) },
    Interruption { step: 0, seat: 1, kind: :excuses(2) },
  ]
  play_week([[5, 0, 3, 3, 1, 2]; 7], 3, 0, [], interruptions)
}

test "the model agrees on a narrow win, and on a loss on the last night" {
  var departures: List<(Night, Seat, Departure)> = [
    (1, 4, :says_mustard),
    (1, 4, :names_a_place),
    (2, 5, :misses),
    (3, 5, :repeats_first_hint),
    (6, 4, :misses),
  ]
  if each(false, true) { departures.push((7, 5, :misses)) }
  play_week([[5, 0, 3, 3, 1, 2]; 7], 6, 2, departures)
}
