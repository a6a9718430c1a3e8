// Slot 1 has 1,001, slot 2 has 1,002, and so on.
fn rising_prices() -> Prices { List.filled_by(15, i => Price(1_001 + i)) }

test "the four most-picked slots are averaged" {
  found = band(rising_prices(), [[15, 9], [9, 15], [7, 15], [12, 9], [7, 12], [1, 2]], 88)

  // The mean is 1,010.75, and 88% of 1,010 is 888.8.
  expect found == Band { chosen_slots: [9, 15, 7, 12], target: 1_010, floor: 889 }
}

test "a tie goes to the lower slot, even among those that nobody picked" {
  expect most_picked([[15, 14], [13, 12], [11, 10]]) == [10, 11, 12, 13]
  expect most_picked([[8, 2]]) == [2, 8, 1, 3]
  expect most_picked([]) == [1, 2, 3, 4]
}

test "the order of the picks makes no difference" (prices: Prices, picks: List<Picks>) {
  mirrored = picks.reversed().map(pair => Picks([pair[1], pair[0]]))
  expect band(prices, mirrored, 88) == band(prices, picks, 88)
}

test "the largest and the smallest prices fit" {
  expect band(List.filled(15, Price(20_000_000_000_000)), [], 100).floor == 20_000_000_000_000
  expect band(List.filled(15, Price(1)), [], 1).floor == 1
}

test "each slot can draw every price within the spread, and no other" {
  terms = Terms {
    title: "A gate",
    estimate: 10_000,
    spread_percent: 1,
    min_experience: 0,
    min_capacity: 0,
    closes_at: Moment.epoch(),
  }

  draws = List.filled_by(5_000, _ => draw_prices(terms))
  for at in 0..15 {
    seen = Set.of(draws.map(prices => Int(prices[at])))
    expect seen == Set.of(List.filled_by(201, i => 9_900 + i))
  }

  expect draws.all(prices => Set.of(prices).size > 1)
}
