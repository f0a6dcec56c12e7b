test "everyone guides every colleague during a week" (deal: Deal) {
  shop_count = each(3..=6)
  var week = Week(deal, shop_count), pairs = Set<(Int, Int)>()
  for night in 1..=7 {
    week.night = night
    for seat in 0..shop_count { pairs.add((seat, week.view(seat).colleague)) }
  }

  expect pairs.size == shop_count * (shop_count - 1)
}

test "a shopkeeper whispers once, and searches once after hearing their guide" (deal: Deal) {
  var week = Week(deal, 3)
  expect week.search(1, 4) fails :nothing_heard
  week.whisper(0, ["pigeons"])
  expect week.whisper(0, ["doves"]) fails :already_whispered
  expect week.view(1).heard == ["pigeons"]
  expect week.view(2).heard is none

  week.search(1, 4)
  expect week.search(1, 5) fails :already_searched
  expect week.view(1).searched == 4
}
