// The morning's customers. All that they say comes from the diary, so they can't give away a
// secret.
import random { Rng }
import ./speech { KnownWord, Whisper, Word }
import ./week { Report, Seat }

// `asking` is a customer who is described as wanting one word, and may then add some old hints.
// `reciting` is one who has nothing else left to say.
type Talk = asking(word: Word, hints: List<Whisper>) | reciting(hints: List<Whisper>)

const cast = [
  "A woman in a wet coat",
  "A man carrying a door",
  "A child with exact change",
  "A nun on roller skates",
  "A vet in evening dress",
  "A widow with a long receipt",
  "A boy too tall for his hat",
  "The deputy hangman",
  "A bride from last week",
  "One of the twins",
  "A man who smells of fireworks",
  "A postmistress with no shadow",
  "A sailor leading a goose",
  "Your old piano teacher",
]

// Each is the text before a word and the text after it.
const requests = [
  ("asking whether there are any", " left."),
  ("wanting half a pound of", ", sliced thin."),
  ("having heard that the", " came in this morning."),
  ("hoping to return some", ", hardly used."),
  ("holding out an empty tin marked", "."),
  ("wondering if the", " comes in a larger size."),
  ("with a doctor's note for", ", twice daily."),
  ("asking for the good", ", from under the counter."),
]

const asides = [
  "Then, leaning closer",
  "And to the bacon slicer",
  "Then, as one remarks on the weather",
  "And from the doorway, tenderly",
  "Then, counting out coins",
  "And later, through the letterbox",
]

// Describes one customer for each shopkeeper who whispered on the diary's last night.
pub fn morning(diary: [List<Report>], names: [Text], edit rng: Rng) -> Text {
  visitors = rng.sample(cast, names.size)
  wants = rng.sample(requests, names.size)
  manners = rng.sample(asides, names.size)
  var lines = List<Text>()
  for seat, name in names {
    talk = choose_talk(diary, seat, edit rng) else continue
    lines.push("{visitors[seat]} is at {name}'s counter,")
    match talk {
      :asking(word, hints) => {
        (before, after) = wants[seat]
        lines.push("  {before} \"{word}\"{after}")
        if not hints.is_empty() { lines.push("  {manners[seat]}: {recite(hints, edit rng)}") }
      }
      :reciting(hints) => lines.push("  saying only: {recite(hints, edit rng)}")
    }
  }

  lines.join("\n")
}

// The customers slip further into the players' hints as the week goes on.
fn choose_talk(diary: [List<Report>], seat: Seat, edit rng: Rng) -> Talk? {
  require diary.size > 0 and seat < diary[diary.size - 1].size

  // Just those who whispered get a customer, who asks for a word of that whisper or says all of it.
  claim match (diary[diary.size - 1][seat].whispered, result) {
    (some(words), some(:asking(word, _))) => words.has(word)
    (some(words), some(:reciting(hints))) => hints.has(words)
    (none, none) => true
    else => false
  }

  // From the morning before the last night, they say nothing but old hints.
  claim if diary.size >= 6 and result is some(talk) { talk is :reciting(_) }
  claim if result is some(:asking(_, hints) | :reciting(hints)) {
    every hint in hints { is_old_hint(diary, hint) }
  }

  latest = diary[diary.size - 1][seat]
  words = try latest.whispered
  word = most_striking_word(words, latest.known_words)
  earlier = diary[..diary.size - 1]
  match diary.size {
    1..=2 => :asking(word, [])
    3..=4 => :asking(word, draw_hints(earlier, 1, edit rng))
    5 => :asking(word, draw_hints(earlier, 2, edit rng))
    else => :reciting([words] + draw_hints(earlier, 3, edit rng))
  }
}

spec fn is_old_hint(diary: [List<Report>], hint: Whisper) -> Bool {
  any reports in diary {
    any report in reports { report.whispered == hint }
  }
}

// Prefers a word that's new to the town, and then a long one, so as to pass over "the" and "of".
fn most_striking_word(words: Whisper, known_words: [KnownWord]) -> Word {
  claim words.has(result)

  words.max_by(word => (known_words.all(known => known.word != word), word.size))
    else panic("a whisper has a word")
}

// Draws one hint from each of `count` different nights.
fn draw_hints(diary: [List<Report>], count: Size, edit rng: Rng) -> List<Whisper> {
  claim every hint in result { is_old_hint(diary, hint) }

  var hints = List<Whisper>()
  for night in rng.sample(List.filled_by(diary.size, night => night), count) {
    whispers = diary[night].filter_map(report => report.whispered)
    hints.push(whispers[rng.below(whispers.size)])
  }

  hints
}

// Makes a sentence of each hint.
fn recite(hints: [Whisper], edit rng: Rng) -> Text {
  var sentences = List<Text>()
  for hint in hints {
    words = hint.join(" ")
    mark = [".", ".", "?", "!", "..."][rng.below(5)]
    sentences.push("{words[..1].upper_ascii()}{words[1..]}{mark}")
  }

  "\"{sentences.join(" ")}\""
}
