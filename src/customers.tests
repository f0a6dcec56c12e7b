import random
import ./samples { fresh_word, names }

fn report_of(whispered: Whisper) -> Report {
  Report { colleague: 0, whispered, known_words: [], searched: 0, found: true, jars: 3 }
}

fn diary_of(nights: Size) -> List<List<Report>> {
  List.filled_by(nights, night => List.filled_by(6, seat => report_of([fresh_word(night, seat)])))
}

expect most_striking_word(["the", "pigeons", "nest"], []) == "pigeons"

test "a customer passes over a word that drew a queue" {
  known = speech.KnownWord { word: each("mustard", "mustards"), source: "mustard" }
  expect most_striking_word([known.word, "owl"], [known]) == "owl"
}

test "each counter is asked for its keeper's word, and only old hints are quoted" (seed: Int) {
  nights = each(1..=7)
  diary = diary_of(nights)
  var rng = random.new(seed)
  visits = morning(diary, names, edit rng).split_text("'s counter,\n")
  for seat, name in names {
    expect visits[seat].ends_with(name)
    quotes = visits[seat + 1].split('"').list()
    var said = List<Word>()
    for at in 1..quotes.size by 2 { said += speech.read_words(quotes[at]) }
    expect said[0] == fresh_word(nights - 1, seat)
    expect said.size == [1, 1, 2, 2, 3, 4, 4][nights - 1]
    expect said.all(word => diary.any(day => day.any(report => report.whispered == [word])))
    if nights >= 6 { expect quotes[0] == "  saying only: " and quotes.size == 3 }
  }
}

test "only those who whispered get a customer, who may quote anyone's old hint" (seed: Int) {
  nights = each(1..=7)
  var diary = diary_of(nights), rng = random.new(seed)
  for night, edit reports in diary {
    speaker = if night == nights - 1 { 1 } else { 4 }
    for seat in 0..6 {
      if seat != speaker { reports[seat].whispered = none }
    }
  }

  [visitor, talk] =
    morning(diary, names, edit rng).split_text("'s counter,\n") else panic("not one")
  expect visitor.ends_with(" is at Bo")
  said = speech.read_words(talk.replace("\n", " "))
  expect said.has(fresh_word(nights - 1, 1))
  expect said.count(word => word.starts_with("zq") and word.ends_with("e"))
    == [0, 0, 1, 1, 2, 3, 3][nights - 1]
}
