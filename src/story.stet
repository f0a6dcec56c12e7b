// What the players read about the town. `names` has the shopkeepers' names, in order of seats.
// Nothing here is given the Week, so the only secrets of one that a text can tell are in a View.
import ./news { Line, open_lines, text_of }
import ./places { Place, Places }
import ./speech { KnownWord, Word }
import ./week {
  Ending, Night, Report, Seat, Shopfront, Street, View, full_shelf, last_night, min_shops,
}

const days = ["Monday", "Tuesday", "Wednesday", "Thursday", "Friday", "Saturday", "Sunday"]

fn day_of(night: Night) -> Text { days[night - 1] }

pub fn quote(words: [Word]) -> Text { "\"{words.join(" ")}\"" }

pub fn refusal(reason: Str) -> Text { "! {reason}" }

pub const catches_more = "The town also catches plurals, and words hidden in longer ones."

pub fn roll_call(names: [Text]) -> Text {
  if names.is_empty() { return "Every shop is free." }
  advice = if names.size < min_shops { "It takes three." } else { "Type start to begin." }
  "Shopkeepers: {names.join(", ")}. {advice}"
}

pub fn arrival(name: Str, names: [Text]) -> Text { "{name} takes a shop. {roll_call(names)}" }

pub fn departure(name: Str, names: [Text]) -> Text { "{name} leaves town. {roll_call(names)}" }

pub fn your_key(key: Str) -> Text {
  "Keep this to yourself. If you're cut off mid-week, connect again and type:\n  back {key}"
}

pub const no_such_key = refusal("That key opens no shop.")
pub const key_used_elsewhere = "! Your key was used on another connection."
pub const deserted_week_is_over = "The deserted week is over."

pub const opening = """

  The town is running out of mustard. Each of you has {full_shelf} jars, and sells one a day.
  Each night a fresh jar is hidden for you, and only a colleague knows where.
  The town is listening. It knows "mustard", and every word in the places' names.
  Whatever you whisper tonight, it will know tomorrow. Whisper a word that it
  knows, and a queue takes one of your jars. To be sure, type check WORDS first.
  {catches_more}
  Keep a jar in every shop for seven nights.
  """

// The answer to `look` during a week.
pub fn how_things_stand(street: Street, seat: Seat, view: View?, names: [Text]) -> Text {
  "{text_of(briefing(street, seat, view, names))}\n{waiting_for(street, names)}"
}

// Tonight as one shopkeeper knows it. This is the only text that says where a jar is hidden.
pub fn briefing(street: Street, seat: Seat, view: View?, names: [Text]) -> List<Line> {
  claim every line in result {
    if line.secrecy is :until_dawn(night) { night == street.night }
  }

  // This is for the secrecy proof, which can't see into so much wording.
  claim scene_lines(street, names) returns _ and own_lines(street, seat, view, names) returns _
  claim result == scene_lines(street, names) + own_lines(street, seat, view, names)

  scene_lines(street, names) + own_lines(street, seat, view, names)
}

fn scene_lines(street: Street, names: [Text]) -> List<Line> {
  claim every line in result { line.secrecy is :open }

  open_lines(street_scene(street, names))
}

fn own_lines(street: Street, seat: Seat, view: View?, names: [Text]) -> List<Line> {
  known = view else return [Line { text: how_to_resume(street.shopfronts[seat]) }]
  place = street.places[known.colleagues_jar]
  jar = Line {
    text: "Only you know that {names[known.colleague]}'s jar is in the {place.title()}.",
    secrecy: :for_good,
  }

  [jar, what_was_said(known, street.night, names)]
    + what_was_heard(known, street.night, street.places, names)
}

// So the lines that dawn lets an excused player catch up on say nothing of any jar.
pub proof fn a_jar_is_secret_for_good(
  street: Street,
  seat: Seat,
  view: View,
  other: View,
  names: [Text],
) {
  require other == View { ..view, colleagues_jar: other.colleagues_jar }

  claim if briefing(street, seat, view, names) returns lines
      and briefing(street, seat, other, names) returns other_lines {
    lines.size == other_lines.size
      and every at, line in lines { line.secrecy is :for_good or line == other_lines[at] }
  }
}

fn street_scene(street: Street, names: [Text]) -> Text {
  Street { night, places, shopfronts } = street
  shelves = List.filled_by(names.size, each => shelf(names[each], shopfronts[each]))
  """

    === {day_of(night)} night ({night} of {last_night}) ===
    Jars: {shelves.join(", ")}
    Hiding places:
      {places[..3].map(place => place.title()).join(", ")},
      {places[3..].map(place => place.title()).join(", ")}
    """
}

fn shelf(name: Str, shop: Shopfront) -> Text {
  if shop.standing.plays_tonight { "{name} {shop.jars}" } else { "{name} {shop.jars} (excused)" }
}

fn how_to_resume(shop: Shopfront) -> Text {
  if shop.standing is :resuming {
    return "You have typed resume, and will play from nightfall."
  }

  "You are excused. To play again from nightfall, type resume."
}

pub fn absence(name: Str, is_excused_tonight: Bool, can_excuse: Bool) -> Text {
  if is_excused_tonight { return "{name} is away." }
  if can_excuse {
    return "{name} is away. Wait for them, or type excuse {name} to go on without them."
  }

  "{name} is away. Wait for them, or type abandon to end the week."
}

pub fn coming_back(name: Str) -> Text { "{name} is back." }

pub fn catching_up(missed: [Line], is_cut: Bool) -> Text {
  gap = if is_cut { "(Earlier news is left out. Type diary for the nights.)\n" } else { "" }
  "--- While you were away ---\n{gap}{text_of(missed)}\n--- Now ---"
}

pub fn request_to_excuse(asker: Str, name: Str) -> Text {
  "{asker} asks to go on without {name}. To agree, type excuse {name}."
}

pub fn excusal(name: Str) -> Text { "{name} is excused." }

pub fn will_resume(name: Str) -> Text { "{name} will play again from nightfall." }

pub fn stays_excused(name: Str) -> Text { "{name} will stay excused." }

pub fn no_whisper_needed(colleague: Str) -> Text {
  "With {colleague} excused, no whisper is needed tonight."
}

pub fn no_search_needed(guide: Str) -> Text { "With {guide} excused, no search is needed tonight." }

pub const night_starts_again = "The night starts again, with every jar hidden afresh."

pub fn what_was_said(view: View, night: Night, names: [Text]) -> Line {
  colleague = names[view.colleague]
  if view.is_let_off_whispering { return Line { text: no_whisper_needed(colleague) } }
  words = view.whispered else return Line {
    text: "To guide {colleague} there, type whisper and one to four words.",
    secrecy: :for_good,
  }

  Line { text: "You whisper to {colleague}: {quote(words)}", secrecy: :until_dawn(night) }
}

pub fn what_was_heard(view: View, night: Night, places: Places, names: [Text]) -> List<Line> {
  guide = names[view.guide]
  if view.is_let_off_searching { return [Line { text: no_search_needed(guide) }] }
  words =
    view.heard else return [Line { text: "{guide} knows where yours is, and has yet to whisper." }]
  next = match view.searched {
    some(spot) => "You are searching the {places[spot].title()}."
    none => "To go after your jar, type search and a place."
  }

  [
    Line { text: "{guide} whispers to you: {quote(words)}", secrecy: :until_dawn(night) },
    Line { text: next, secrecy: :until_dawn(night) },
  ]
}

pub fn setting_out(place: Place) -> Text { "You slip out to the {place.title()}." }

pub fn gone_searching(street: Street, seat: Seat, names: [Text]) -> Text {
  "{names[seat]} has gone searching. {waiting_for(street, names)}"
}

pub const vocabulary_between_weeks = """
  The town knows "mustard". When the week begins, it will know the places' names too.
  {catches_more}
  """

pub fn vocabulary(known_words: Set<Word>) -> Text {
  words = known_words.keys().sorted()
  rows = words.chunks(8).map(row => "  {row.join(" ")}")
  "The town knows {words.size} words:\n{rows.join("\n")}\n{catches_more}"
}

pub fn verdict(words: [Word], known_words: [KnownWord]) -> Text {
  if known_words.is_empty() { return "Safe tonight: {list_words(words)}." }
  "Careful! The town knows {list_known(known_words)}."
}

// Names those who could act now, and not those who are only waiting for their guide.
fn waiting_for(street: Street, names: [Text]) -> Text {
  var late = List<Text>()
  for seat, name in names {
    shop = street.shopfronts[seat]
    if shop.can_whisper {
      late.push("{name} to whisper")
    } else if shop.can_search {
      late.push("{name} to search")
    }
  }

  "Waiting for {late.join(", ")}."
}

// How a night turned out, which everyone may know once it's over.
fn night_report(night: Night, reports: [Report], places: Places, names: [Text]) -> Text {
  var lines: List<Text> = ["", "--- What happened on {day_of(night)} night ---"]
  for seat, report in reports {
    colleague = report.colleague else {
      lines.push("{names[seat]} was excused.")
      continue
    }

    said = report.whispered.map(words => quote(words)) else "nothing"
    lines.push("{names[seat]} whispered {said} to {names[colleague]}.")
    if not report.known_words.is_empty() {
      lines.push("  But the town knew {list_known(report.known_words)}.")
      lines.push("  A silent queue strips a jar from {names[seat]}'s shelves.")
    }

    lines.push(search_result(names[colleague], reports[colleague], places))
  }

  lines.join("\n")
}

// The latest of `nights`, and the customers' visits that follow it.
pub fn morning(nights: [List<Report>], places: Places, visits: Str, names: [Text]) -> Text {
  report = night_report(nights.size, nights[nights.size - 1], places, names)
  "{report}\n\n--- {days[nights.size % days.size]} morning ---\n{visits}"
}

pub fn diary(nights: [List<Report>], places: Places, names: [Text]) -> Text {
  if nights.is_empty() { return "The diary is empty until the first dawn." }
  List.filled_by(nights.size, day => night_report(day + 1, nights[day], places, names)).join("\n")
}

fn search_result(name: Str, report: Report, places: Places) -> Text {
  spot = report.searched else return "  {name} stayed in."
  place = places[spot]
  searched = "  {name} searched the {place.title()}, and found"
  if report.found { return "{searched} the jar." }
  "{searched} only {place.instead}.\n  {name} has nothing to replace the jar that's sold today."
}

fn list_words(words: [Word]) -> Text { Set.of(words).map(word => quote([word])).join(", ") }

fn list_known(known_words: [KnownWord]) -> Text {
  Set.of(known_words).map(known => quote_with_source(known)).join(", ")
}

fn quote_with_source(known: KnownWord) -> Text {
  if known.source == known.word { return quote([known.word]) }
  "{quote([known.word])} (from {quote([known.source])})"
}

pub fn closing(ending: Ending, street: Street, vocabulary_size: Size, names: [Text]) -> Text {
  match ending {
    :won => {
      jars = street.shopfronts.sum(shop => Int(shop.jars))
      """

        === You win ===
        Every shop is still open, with {jars} of {names.size * full_shelf} jars between you.
        The town knows {vocabulary_size} words. It has no idea what any of them meant.
        """
    }
    :lost => {
      var lines: List<Text> = ["", "=== You lose ==="]
      for seat, name in names {
        if street.shopfronts[seat].jars == 0 {
          lines.push("{name}'s shelves are bare, and the shutters come down.")
        }
      }

      lines.push("The queue stays where it is. It can wait.")
      lines.join("\n")
    }
  }
}

pub fn abandonment(name: Str) -> Text { "\n{name} abandons the week." }

// `names` has those who are left, once the week has ended as `last_words` says.
pub fn after_the_week(last_words: Str, names: [Text]) -> Text {
  "{last_words}\n\n{roll_call(names)}"
}
