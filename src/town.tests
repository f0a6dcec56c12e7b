import ./samples { between, joined, sample_deal, started }

const ann = Client(0)
const bo = Client(1)
const cy = Client(2)

fn text_for(client: Client, notes: [Note]) -> Text {
  samples.text_for(client, letters_among(notes))
}

// Has each shopkeeper whisper and search as listed, and returns the notes of the last search.
fn play_night(edit town: Town, whispers: [Str], searches: [Str]) -> List<Note> {
  var notes = List<Note>()
  for seat, words in whispers { _ = town.whisper(Client(seat), words) }
  for seat, place in searches { notes = town.search(Client(seat), place) }
  notes
}

test "a briefing has the places that everyone sees, and one secret" {
  town = started()
  expect text_for(ann, town.look(ann)) == """

    === Monday night (1 of 7) ===
    Jars: Ann 3, Bo 3, Cy 3
    Hiding places:
      bell loft, cheese cellar, drained baths,
      dry fountain, ice house, stopped clock
    Only you know that Bo's jar is in the cheese cellar.
    To guide Bo there, type whisper and one to four words.
    Cy knows where yours is, and has yet to whisper.
    Waiting for Ann to whisper, Bo to whisper, Cy to whisper.
    """
  expect text_for(bo, town.look(bo)).contains("Cy's jar is in the drained baths.")
  expect text_for(cy, town.look(cy)).contains("Ann's jar is in the bell loft.")
}

test "a whisper reaches one colleague, as plain words" {
  var town = started()
  notes = town.whisper(ann, "Smelly, BLUE!")
  expect text_for(ann, notes) == `You whisper to Bo: "smelly blue"`
  expect text_for(bo, notes).starts_with("Ann whispers to you: \"smelly blue\"\n")
  expect text_for(cy, notes) == ""
  expect text_for(cy, town.look(cy)).ends_with("Waiting for Bo to whisper, Cy to whisper.")
}

test "a refused whisper or search isn't used up" {
  var town = started()
  expect town.whisper(ann, "it is in the cellar") fails :wrong_length
  expect town.search(bo, "cellar") fails :nothing_heard
  _ = town.whisper(ann, "mice")
  expect town.search(bo, "moon") fails :no_such_place
  expect text_for(bo, town.search(bo, "the Cellar"))
    .starts_with("You slip out to the cheese cellar.")
}

test "at dawn everyone hears how the night went" {
  var town = started()
  notes = play_night(edit town, ["mice", "wet baths", "pigeons"], ["loft", "cellar", "ice"])
  expect text_for(ann, notes).starts_with("""

    --- What happened on Monday night ---
    Ann whispered "mice" to Bo.
      Bo searched the cheese cellar, and found the jar.
    Bo whispered "wet baths" to Cy.
      But the town knew "baths".
      A silent queue strips a jar from Bo's shelves.
      Cy searched the ice house, and found only last February.
      Cy has nothing to replace the jar that's sold today.
    Cy whispered "pigeons" to Ann.
      Ann searched the bell loft, and found the jar.
    """)
  expect text_for(bo, notes).contains("Tuesday night (2 of 7) ===\nJars: Ann 3, Bo 2, Cy 2\n")
}

test "an empty shop ends the week, and the next one begins afresh" {
  var town = started()
  _ = play_night(edit town, ["a", "mustard", "b"], ["loft", "ice", "baths"])
  notes = play_night(edit town, ["c", "a", "d"], ["loft", "cellar", "baths"])
  expect text_for(cy, notes).contains("=== You lose ===\nBo's shelves are bare")
  expect town.whisper(ann, "wait") fails :no_week

  _ = town.start(cy, sample_deal)
  again = play_night(edit town, ["a", "b", "c"], ["loft", "cellar", "baths"])
  expect text_for(ann, again).contains("Jars: Ann 3, Bo 3, Cy 3")
}

test "the town learns a whisper at dawn, and never learns a checked word" {
  var town = started()
  expect town.vocabulary() == """
    The town knows 13 words:
      baths bell cellar cheese clock drained dry fountain
      house ice loft mustard stopped
    The town also catches plurals, and words hidden in longer ones.
    """
  expect town.check_words("Pigeons, owls") == `Safe tonight: "pigeons", "owls".`
  _ = play_night(edit town, ["mice", "soap", "pigeons"], ["loft", "cellar"])
  expect town.check_words("pigeons") == `Safe tonight: "pigeons".`

  _ = town.search(cy, "baths")
  expect town.check_words("PIGEONS owls ice ice") == `Careful! The town knows "pigeons", "ice".`
  expect town.vocabulary().starts_with("The town knows 16 words:")
  expect town.check_words("?") fails :nothing_to_check
}

test "a letter stuck on a known word doesn't get it past the town" {
  var town = started()
  disguise = each("mustard's", "itisinthebellloft", "bath")
  expect town.check_words(disguise).starts_with("Careful!")
  notes = play_night(edit town, [disguise, "a", "b"], ["loft", "cellar", "baths"])
  expect text_for(ann, notes).contains("Jars: Ann 2, Bo 3, Cy 3")
}

test "the diary has the nights that are over, and nothing of tonight" {
  var town = started()
  _ = play_night(edit town, ["mice", "soap", "pigeons"], ["loft", "cellar", "baths"])
  _ = play_night(edit town, ["a", "b", "c"], ["loft", "cellar", "baths"])
  before = town.diary(cy)
  expect before.contains(`Ann whispered "mice" to Bo.`)
  expect before.contains("Tuesday night ---\nAnn whispered \"a\" to Cy.")

  _ = town.whisper(ann, "owls")
  expect town.diary(cy) == before
  expect town.diary(Client(9)) fails :not_joined
}

test "whisper pigeons tonight, and tomorrow a customer asks you for them" {
  var town = started()
  notes = play_night(edit town, ["the pigeons", "mice", "soap"], ["loft", "cellar", "baths"])
  morning = text_for(ann, notes).split_text("--- Tuesday morning ---\n")[1].lines()
  expect morning[0].ends_with(" is at Ann's counter,")
  expect morning[1].contains(`"pigeons"`)
}

// The others keep their order, since a place in the list is a seat in the next week.
test "a shopkeeper who leaves between weeks frees their shop and their key" {
  var town = joined(4)
  roll_call = "Shopkeepers: Bo, Cy, Di. Type start to begin."
  notes = town.disconnect(ann, Clock.monotonic())
  expect letters_among(notes).map(letter => letter.to) == [bo, cy, Client(3)]
  expect text_for(bo, notes) == "Ann leaves town. {roll_call}"
  expect text_for(ann, town.look(ann)) == roll_call
  expect town.come_back(ann, "key-Ann") is [:send(only)] and only.is_last
  expect town.abandon(bo) fails :no_week
}

test "a key moves a shop's secrets to the new connection, and closes the old one" {
  var town = started()
  newcomer = Client(9)
  expect town.come_back(newcomer, each("key-B", "key-Bob", "KEY-BO")) is [:send(only)]
    and only.is_last

  notes = town.come_back(newcomer, "key-Bo")
  expect letters_among(notes).filter(letter => letter.to == bo)
    == [Letter { to: bo, text: "! Your key was used on another connection.", is_last: true }]
  expect text_for(newcomer, notes).contains("Cy's jar is in the drained baths.")
  expect town.look(bo) fails :not_joined

  // The old connection ends after the new one has the shop.
  expect town.disconnect(bo, Clock.monotonic()).is_empty()
  expect town.act(ann, :whisper("mice")).map(letter => letter.to) == [ann, newcomer]
}

test "a deserted week is kept for exactly ten minutes after the last shopkeeper goes" {
  var town = started()
  now = Clock.monotonic()
  for seat in 0..3 { _ = town.disconnect(Client(seat), now + 1m * seat) }
  expect town.join(Client(9), "Di", "key", now + 12m - 1ms) fails :too_late
  expect town.join(Client(9), "D1", "key", now + 12m) fails :bad_name
  expect town.join(Client(9), "Ann", "key", now + 12m - 1ms) fails :too_late
  expect town.join(Client(9), each("Ann", "bO", "CY"), "key", now + 12m) fails :still_kept
  expect town.week is not none
  welcome = text_for(Client(9), town.join(Client(9), "Anna", "key", now + 12m))
  expect welcome.starts_with("The deserted week is over.\nKeep this to yourself.")
  expect welcome.ends_with("Shopkeepers: Anna. It takes three.")
}

test "the first to join an empty town isn't told that a week is over" {
  var town = Town(seed: 1)
  expect text_for(ann, town.join(ann, "Ann", "key", Clock.monotonic()))
    .starts_with("Keep this to yourself.")
}

test "between weeks, the town knows only mustard" {
  town = joined()
  expect town.check_words("mustard") == town.vocabulary()
  expect town.vocabulary().starts_with(`The town knows "mustard". When the week begins`)
}

test "a player who is excused while away isn't shown the whisper that they missed" {
  var town = started()
  _ = town.disconnect(bo, Clock.monotonic())
  _ = town.act(ann, :whisper("mice"))
  _ = town.act(ann, :excuse("BO", sample_deal.hiding))
  notes = town.excuse(cy, "bo", sample_deal.hiding)
  _ = town.deliver(notes)
  expect text_for(ann, notes) == "Bo is excused."
  expect text_for(cy, notes) == "Bo is excused.\nWith Bo excused, no search is needed tonight."
  expect text_for(bo, town.come_back(bo, "key-Bo")) == """
    Bo is back.
    --- While you were away ---
    Ann asks to go on without Bo. To agree, type excuse Bo.
    Bo is excused.
    --- Now ---

    === Monday night (1 of 7) ===
    Jars: Ann 3, Bo 3 (excused), Cy 3
    Hiding places:
      bell loft, cheese cellar, drained baths,
      dry fountain, ice house, stopped clock
    You are excused. To play again from nightfall, type resume.
    Waiting for Cy to whisper.
    """
  expect text_for(cy, town.resume(bo)) == "Bo will play again from nightfall."
  expect text_for(bo, town.look(bo))
    .contains("\nYou have typed resume, and will play from nightfall.")
}

test "an excusal that leaves nobody a move brings the dawn, which may end the week" {
  var town = started()
  _ = play_night(edit town, ["a", "mustard", "b"], ["loft", "ice", "baths"])
  _ = town.whisper(bo, "mustard")
  _ = town.whisper(cy, "c")
  _ = town.search(bo, "cellar")
  _ = town.excuse(bo, "Ann", sample_deal.hiding)
  heard = text_for(ann, town.excuse(cy, "Ann", sample_deal.hiding))
  expect heard.starts_with("Ann is excused.\n\n--- What happened on Tuesday night ---")
  expect heard.contains("=== You lose ===\nBo's shelves are bare")
}

test "excuse and resume need a shop and a week" {
  var town = joined()
  expect town.excuse(ann, "Ann", sample_deal.hiding) fails :no_week
  expect town.resume(ann) fails :no_week
  town = started()
  expect town.excuse(Client(9), "Ann", sample_deal.hiding) fails :not_joined
  expect town.resume(Client(9)) fails :not_joined
}

test "the notice that someone is away suggests excuse just to those who may type it" {
  to_excuse = "Bo is away. Wait for them, or type excuse Bo to go on without them."
  to_abandon = "Bo is away. Wait for them, or type abandon to end the week."
  var town = started()
  _ = town.excuse(ann, "Bo", sample_deal.hiding)
  expect town.act(bo, :disconnect(Clock.monotonic()))
    == [Letter { to: ann, text: to_abandon }, Letter { to: cy, text: to_excuse }]

  // Bo is one of the last two.
  town = started()
  _ = town.excuse(cy, "Cy", sample_deal.hiding)
  expect town.act(bo, :disconnect(Clock.monotonic())).map(letter => letter.text)
    == [to_abandon, to_abandon]
}

test "nobody is told to wait for someone who is excused, even once they've typed resume" {
  var town = started()
  _ = town.excuse(bo, "Bo", sample_deal.hiding)
  if each(false, true) { _ = town.resume(bo) }
  expect town.act(bo, :disconnect(Clock.monotonic()))
    == [Letter { to: ann, text: "Bo is away." }, Letter { to: cy, text: "Bo is away." }]
}

test "what someone who is away would be told is noted for their seat, but not their own going" {
  var town = started()
  expect town.disconnect(bo, Clock.monotonic()).all(note => note is :send(_))
  [:send(_), :keep(1, lines)] = town.whisper(ann, "mice") else panic("Ann guides Bo")
  expect lines == [
    Line { text: `Ann whispers to you: "mice"`, secrecy: :until_dawn(1) },
    Line { text: "To go after your jar, type search and a place.", secrecy: :until_dawn(1) },
  ]
}

fn act_all(edit town: Town, actions: [(Client, Action)]) {
  for (client, action) in actions { _ = town.act(client, action) }
}

fn excuse(name: Str) -> Action { :excuse(name, sample_deal.hiding) }

test "an excused player catches up on a whisper once dawn has made it public" {
  var town = started()
  act_all(edit town, [
    (bo, :disconnect(Clock.monotonic())),
    (ann, :whisper("mice")),
    (ann, excuse("Bo")),
    (cy, excuse("Bo")),
    (cy, :whisper("owl")),
    (ann, :search("loft")),
  ])
  expect text_for(bo, town.come_back(bo, "key-Bo")).starts_with("""
    Bo is back.
    --- While you were away ---
    Ann whispers to you: "mice"
    To go after your jar, type search and a place.
    """)
}

test "the jar of a nightfall that was missed is shown to a player, and never to one excused" {
  var town = started()
  _ = play_night(edit town, ["a", "b", "c"], ["loft", "cellar"])
  steps: List<(Client, Action)> = [
    (bo, :disconnect(Clock.monotonic())),
    (cy, :search("baths")),
    (ann, excuse("Bo")),
    (cy, excuse("Bo")),
    (ann, :whisper("owl")),
    (cy, :search("baths")),
  ]
  act_all(edit town, steps[..each(2..=6)])
  missed = between(text_for(bo, town.come_back(bo, "key-Bo")), "were away ---", "--- Now ---")
  jar = "Only you know that Ann's jar is in the bell loft.\n"
    + "To guide Ann there, type whisper and one to four words.\n"
  expect between(missed, "stopped clock\n", "Cy knows where yours is")
    == if missed.contains("Bo is excused.") { "" } else { jar }
}

test "a wrong key, or one from someone who has a shop, uses up no news" {
  var town = started()
  act_all(edit town, [
    (bo, :disconnect(Clock.monotonic())),
    (ann, :whisper("mice")),
    (cy, :come_back("key-Bo")),
    (Client(9), :come_back("key-B")),
  ])
  expect text_for(bo, town.come_back(bo, "key-Bo"))
    .contains("--- While you were away ---\nAnn whispers to you: \"mice\"\n")
}
