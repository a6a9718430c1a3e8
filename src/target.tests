import ./scene { roof_terms }
import ./terms { Estimate, SpreadPercent }

// Slot 1 has 1,001, slot 2 has 1,002, and so on.
fn rising_prices() -> Prices { List.filled_by(15, i => Price(1_001 + i)) }

test "the four most-picked slots are averaged" {
  found = band(rising_prices(), [[15, 9], [9, 15], [7, 15], [12, 9], [7, 12], [1, 2]], 88)

  // The mean is 1,010.75, and 88% of 1,010 is 888.8.
  expect found == Band { chosen_slots: [9, 15, 7, 12], target: 1_010, floor: 889 }
}

test "a tie goes to the lower slot, even among those that nobody picked" {
  expect most_picked([[15, 14], [13, 12], [11, 10]]) == [10, 11, 12, 13]
  expect most_picked([[8, 2]]) == [2, 8, 1, 3]
  expect most_picked([]) == [1, 2, 3, 4]
}

test "the order of the picks makes no difference" (prices: Prices, picks: List<Picks>) {
  mirrored = picks.reversed().map(pair => Picks([pair[1], pair[0]]))
  expect band(prices, mirrored, 88) == band(prices, picks, 88)
}

test "the largest and the smallest prices fit" {
  expect band(List.filled(15, Price(20_000_000_000_000)), [], 100).floor == 20_000_000_000_000
  expect band(List.filled(15, Price(1)), [], 1).floor == 1
}

test "each slot can draw every price within the spread, and no other" {
  terms = Terms {
    title: "A gate",
    estimate: 10_000,
    spread_percent: 1,
    min_experience: 0,
    min_capacity: 0,
    closes_at: Moment.epoch(),
  }

  draws = List.filled_by(5_000, _ => draw_prices(terms))
  for at in 0..15 {
    seen = Set.of(draws.map(prices => Int(prices[at])))
    expect seen == Set.of(List.filled_by(201, i => 9_900 + i))
  }

  expect draws.all(prices => Set.of(prices).size > 1)
}

// Returns 5,000 draws, with each price counted from the lowest that the terms allow.
fn offsets_drawn(estimate: Estimate, spread_percent: SpreadPercent) -> List<List<Int>> {
  terms = Terms { ..roof_terms(Moment.epoch()), estimate, spread_percent }
  lowest = estimate - estimate * spread_percent / 100
  List.filled_by(5_000, _ => draw_prices(terms).map(price => price - lowest))
}

// Pearson's chi-squared test of whether these are spread evenly over 0..49. A fair draw fails it
// about once in ten billion tries.
fn looks_even(cells: [Int]) -> Bool {
  var counts = List.filled(49, 0)
  for cell in cells { counts[cell] += 1 }
  expected = F64(cells.size) / 49.0
  counts.sum(count => (F64(count) - expected).powi(2) / expected) < 140.0
}

test "each slot's price is even over the spread, however wide that is" {
  (estimate, spread) = each((12_200, 1), (10_000_000_000_000, 99))
  choices = 2 * estimate * spread / 100 + 1
  draws = offsets_drawn(estimate, spread)
  for slot in 0..15 {
    expect looks_even(draws.map(offsets => offsets[slot] * 49 / choices))
    expect looks_even(draws.map(offsets => offsets[slot] % 49))
  }
}

test "a slot's price says nothing about another's, in its own draw or the next" {
  // There are 245 prices, which fall into seven equal groups by size, or by remainder.
  by_size = each(true, false)
  draws = offsets_drawn(12_200, 1)
    .map(offsets => offsets.map(offset => if by_size { offset / 35 } else { offset % 7 }))
  two_draws = List.filled_by(draws.size / 2, i => draws[2 * i] + draws[2 * i + 1])
  for second in 0..30 {
    for first in 0..second {
      expect looks_even(two_draws.map(groups => 7 * groups[first] + groups[second]))
    }
  }
}
