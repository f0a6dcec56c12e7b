// Compares `check` and the dawn's queues with the model's verdict, on words that often hold one
// another.
import ./model { titles, verdict }
import ./samples { ask, names, started, text_for, type_line }
import ./town { Client, Letter }

// With so few letters, words often hold one another, or differ by an "s".
type Glyph = a | s

type Spelling = List<Glyph> where 1 <= it.size <= 7

type Hint = List<Spelling> where 1 <= it.size <= 4

fn spell(hint: Hint) -> List<Text> { hint.map(word => word.map(glyph => glyph.name).join("")) }

test "a queue comes just when a check at any time that night would have warned of it" (
  nights: [[Hint; 3]; 3],
) {
  var town = started()
  var list = "mustard {titles.join(" ")}".words().map(word => Text(word))
  var jars = [3, 3, 3]
  for hints in nights {
    whispers = hints.map(hint => spell(hint))
    var letters = List<Letter>()
    for step in 0..6 {
      for seat, words in whispers {
        expect ask(edit town, seat, "check {words.join(" ")}") == verdict(words, list)
      }

      mover = step % 3
      line = if step < 3 { "whisper {whispers[mover].join(" ")}" } else { "search {titles[mover]}" }
      letters = type_line(edit town, mover, line)
    }

    dawn = text_for(Client(0), letters)
    for seat, words in whispers {
      was_warned = verdict(words, list).starts_with("Careful!")
      expect dawn.contains("strips a jar from {names[seat]}'s") == was_warned
      if was_warned { jars[seat] -= 1 }
    }

    expect dawn.contains("Jars: Ann {jars[0]}, Bo {jars[1]}, Cy {jars[2]}\n")
    for words in whispers { list += words }
  }
}
