import ./samples { fresh_word, sample_deal }

// Has each shopkeeper whisper and search as listed.
fn play_night(edit week: Week, whispers: [Whisper], searches: [Spot]) {
  for seat, words in whispers { week.whisper(seat, words) }
  for seat, spot in searches { week.search(seat, spot) }
  week.dawn()
}

// Where this shopkeeper's guide is told that their jar is.
fn jar_shown_for(week: Week, seat: Seat) -> Spot {
  guide = week.guide_of(seat) else panic("no guide")
  week.view(guide)?.colleagues_jar else panic("the guide isn't playing")
}

fn play_flawless_night(edit week: Week) {
  count = week.shop_count()
  whispers = List<Whisper>.filled_by(count, seat => [fresh_word(week.night, seat)])
  searches = List.filled_by(count, seat => jar_shown_for(week, seat))
  play_night(edit week, whispers, searches)
}

fn shelves(week: Week) -> List<Jars> { week.shops.map(shop => shop.jars) }

test "everyone guides every colleague during a week" (deal: Deal) {
  shop_count = each(3..=6)
  var week = Week(deal, shop_count), pairs = Set<(Int, Seat?)>()
  for _ in 1..=7 {
    for seat in 0..shop_count { pairs.add((seat, week.view(seat)?.colleague)) }
    play_flawless_night(edit week)
  }

  expect pairs.size == shop_count * (shop_count - 1)
}

test "a shopkeeper whispers once, and searches once after hearing their guide" (deal: Deal) {
  var week = Week(deal, 3)
  expect week.search(1, 4) fails :nothing_heard
  week.whisper(0, ["pigeons"])
  expect week.whisper(0, ["doves"]) fails :already_whispered
  expect week.view(1)?.heard == ["pigeons"]
  expect week.view(2) is some(view) and view.heard is none

  week.search(1, 4)
  expect week.search(1, 5) fails :already_searched
  expect week.view(1)?.searched == 4
}

test "flawless play wins on the seventh morning" (deal: Deal, shop_count: ShopCount) {
  var week = Week(deal, shop_count)
  for _ in 1..=7 {
    expect week.ending is none
    play_flawless_night(edit week)
  }

  expect week.ending == :won
  expect shelves(week).all(jars => jars == 3)
}

test "the town begins with mustard and this week's places" {
  expect Week(sample_deal, 3).vocabulary.keys().sorted().join(" ")
    == "baths bell cellar cheese clock drained dry fountain house ice loft mustard stopped"
}

test "a new word is safe for everyone tonight, and for nobody tomorrow" {
  var week = Week(sample_deal, 3)
  play_night(edit week, [["pigeons"], ["pigeons", "pigeons"], ["soap"]], [0, 1, 2])
  expect shelves(week) == [3, 3, 3]
  play_night(edit week, [["pigeon"], ["mice"], ["wet", "pigeons"]], [0, 1, 2])
  expect shelves(week) == [2, 3, 2]
}

test "a queue takes one jar however many words drew it, and a missed jar costs another" {
  var week = Week(sample_deal, 3)
  play_night(edit week, [["bell", "loft", "mustard"], ["ice"], ["soap"]], [0, 5, 5])
  expect shelves(week) == [2, 1, 2]
  play_night(edit week, [["a"], ["ice"], ["b"]], [0, 5, 2])
  expect shelves(week) == [2, 0, 2]
  expect week.ending == :lost
}

test "a shop that empties on the last night loses the week" {
  var week = Week(sample_deal, 3)
  for _ in 1..=5 { play_flawless_night(edit week) }
  play_night(edit week, [["mustard"], ["a"], ["b"]], [5, 1, 2])
  play_night(edit week, [["c"], ["d"], ["e"]], [5, 1, 2])
  expect week.ending == :lost
}

test "excusing another takes two different shopkeepers on the same night" {
  var week = Week(sample_deal, 4)
  expect week.excuse(0, 3) == :requested
  expect week.excuse(0, 3) fails :already_asked
  play_flawless_night(edit week)
  expect week.excuse(1, 3) == :requested
  expect not week.is_excused_tonight(3)

  expect week.excuse(each(0, 2, 3), 3) == :granted
  expect week.is_excused_tonight(3) and week.view(3) is none
  expect week.excuse(each(0..4), 3) fails :already_excused
}

test "an excusal has to leave two to play, even if it was asked for while there were more" {
  var week = Week(sample_deal, 3)
  expect week.excuse(0, 1) == :requested
  expect week.excuse(2, 2) == :granted
  expect week.excuse(each(1, 2), 1) fails :too_few_left
  expect week.excuse(1, 0) fails :too_few_left
}

test "an excused player's partners are let off, and the moves that weren't made cost nothing" {
  var week = Week(sample_deal, 4)
  expect week.excuse(3, 3) == :granted
  expect week.whisper(3, ["owl"]) fails :sitting_out
  expect week.whisper(2, ["owl"]) fails :no_whisper_needed
  expect week.search(0, 0) fails :no_search_needed

  for seat in 0..2 {
    week.whisper(seat, ["pigeons"])
    expect not week.is_night_over()
    week.search(seat + 1, seat + 1)
  }

  expect week.is_night_over()
  week.dawn()
  expect shelves(week) == [3, 3, 3, 3]
  expect List.filled_by(4, seat => week.colleague_of(seat)) == [2, 0, 1, none]
}

test "an excused player's whisper and search stand, even if that loses the week" {
  var week = Week(sample_deal, 3)
  play_night(edit week, [["mustard"], ["a"], ["b"]], [0, 1, 2])
  week.whisper(0, ["mustard", "owl"])
  week.whisper(1, ["c"])
  week.search(0, 5)
  expect week.excuse(0, 0) == :granted
  expect week.can_search(2)

  week.whisper(2, ["d"])
  week.search(2, 2)
  week.search(1, 1)
  week.dawn()
  expect shelves(week) == [0, 3, 3] and week.ending == :lost and week.vocabulary.has("owl")
}

test "a player who has heard their guide is excused only by two others, and then can't search" {
  var week = Week(sample_deal, 3)
  week.whisper(0, ["owl"])
  for asker in [0, 2] {
    expect week.excuse(1, 1) fails :search_first
    _ = week.excuse(asker, 1)
  }

  expect week.search(1, 1) fails :sitting_out
  expect week.excuse(1, 1) fails :already_excused
}

test "one of the last two who owes a search is told first that too few would be left" {
  var week = Week(sample_deal, 3)
  week.whisper(0, ["owl"])
  expect week.excuse(2, 2) == :granted
  expect week.excuse(1, 1) fails :too_few_left
}

test "someone who resumes stays excused until nightfall, but counts as one of the next night's two" {
  var week = Week(sample_deal, 3)
  expect week.resume(2) fails :not_excused
  expect week.excuse(2, 2) == :granted
  week.resume(2)
  expect week.resume(2) fails :already_resuming
  expect week.excuse(each(0, 1), 2) fails :already_excused
  expect week.whisper(2, ["owl"]) fails :sitting_out
  expect week.whisper(1, ["owl"]) fails :no_whisper_needed

  week.whisper(0, ["owl"])
  for asker in [0, 2] { _ = week.excuse(asker, 1) }
  expect week.is_night_over() and week.has_whisper()
  week.dawn()
  expect List.filled_by(3, seat => week.colleague_of(seat)) == [2, none, 0]
}

test "a resume can be taken back and typed again, unless it's needed to make two" {
  var week = Week(sample_deal, 3)
  expect week.excuse(2, 2) == :granted
  week.resume(2)
  expect week.excuse(2, 2) == :resume_taken_back
  expect week.excuse(2, 2) fails :already_excused
  expect week.excuse(1, 1) fails :too_few_left

  week.resume(2)
  expect week.excuse(1, 1) == :granted
  expect week.excuse(2, 2) fails :too_few_left
}

test "a night with no whisper starts again, with new jars and pairs, and requests lapse" {
  var week = Week(sample_deal, 5)
  expect week.excuse(1, 3) == :requested
  for seat in [0, 2, 4] { _ = week.excuse(seat, seat) }
  week.resume(4)
  expect week.is_night_over() and not week.has_whisper()

  week.start_night_again([[5, 4, 3, 2, 1, 0]; 7])
  expect week.night == 1 and week.diary.is_empty() and shelves(week) == [3, 3, 3, 3, 3]
  expect List.filled_by(5, seat => week.view(seat)?.colleagues_jar) == [none, 2, none, 1, 4]
  expect week.excuse(4, 3) == :requested
  expect not week.is_excused_tonight(3)
}
