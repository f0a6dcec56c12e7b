// What the players read about a week. `names` has the shopkeepers' names, in order of seats.
import ./speech { Word }
import ./week { Night, Seat, Week, full_shelf, last_night }

const days = ["Monday", "Tuesday", "Wednesday", "Thursday", "Friday", "Saturday", "Sunday"]

fn day_of(night: Night) -> Text { days[night - 1] }

pub fn quote(words: [Word]) -> Text { "\"{words.join(" ")}\"" }

pub const opening = """

  The town is running out of mustard. Each of you has {full_shelf} jars, and sells one a day.
  Each night a fresh jar is hidden for you, and only a colleague knows where.
  The town is listening. It knows "mustard", and every word in the places' names.
  """

// Tonight as one shopkeeper knows it. This is the only text that says where a jar is hidden.
pub fn briefing(week: Week, names: [Text], seat: Seat) -> Text {
  view = week.view(seat)
  colleague = names[view.colleague]
  guide = names[view.guide]
  shelves = List.filled_by(names.size, each => "{names[each]} {week.jars(each)}")
  """

    === {day_of(week.night)} night ({week.night} of {last_night}) ===
    Jars: {shelves.join(", ")}
    Hiding places:
      {week.places()[..3].map(place => place.title()).join(", ")},
      {week.places()[3..].map(place => place.title()).join(", ")}
    Only you know that {colleague}'s jar is in the {week.places()[view.colleagues_jar].title()}.
    To guide {colleague} there, type whisper and one to four words.
    {guide} knows where yours is, and has yet to whisper.
    """
}
