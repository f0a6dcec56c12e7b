fn colleagues_on(night: Night, players: [Seat], shop_count: ShopCount) -> List<Seat?> {
  pair_up(night, players, shop_count).map(partners => partners?.colleague)
}

test "pairs pass over a seat that isn't playing" {
  expect colleagues_on(1, [0, 2, 3], 4) == [2, none, 3, 0]
  expect colleagues_on(2, [0, 2, 3], 4) == [3, none, 0, 2]
  expect colleagues_on(3, [0, 2, 3], 4) == [2, none, 3, 0]
}

test "two players guide each other every night" {
  expect pair_up(each(1..=7), [1, 2], 3)
    == [none, Partners { colleague: 2, guide: 2 }, Partners { colleague: 1, guide: 1 }]
}
