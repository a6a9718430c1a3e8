// From hidden prices and blind picks to a target, a ceiling and a floor.
import clock
import json { Json }
import ./terms { Percent, Terms }

const slot_count = 15
const chosen_count = 4

pub type Slot = Int where 1 <= it <= slot_count
pub type Picks = [Slot; 2] where it[0] != it[1], "must be two different slots"

pub type Price = Int where 1 <= it <= 20_000_000_000_000

// Slot 1's price comes first.
pub type Prices = List<Price> where it.size == slot_count

pub spec fn are_within_spread(prices: Prices, terms: Terms) -> Bool {
  every price in prices {
    (price - terms.estimate).abs() * 100 <= terms.estimate * terms.spread_percent
  }
}

spec fn lowest_price(terms: Terms) -> Int {
  (terms.estimate * (100 - terms.spread_percent)).ceil_div(100)
}

// Draws each price by itself, evenly from the whole cents within the spread.
pub fn draw_prices(terms: Terms) -> Prices {
  claim are_within_spread(result, terms)

  // Each slot has a random number of its own, which could as well have given any other price.
  claim clock.random_id.calls.map(call => call.result)
    == result.map(price => some(price - lowest_price(terms)))
  claim before clock.random_id(limit) { limit == 2 * (terms.estimate - lowest_price(terms)) + 1 }

  reach = terms.estimate * terms.spread_percent / 100

  // `Random.below` draws ahead of time, so its numbers would be in memory before closing.
  List.filled_by(slot_count, _ => Price(terms.estimate - reach + clock.random_id(2 * reach + 1)))
}

spec fn times_picked(picks: [Picks], slot: Int) -> Int {
  picks.count(pair => pair[0] == slot or pair[1] == slot)
}

// A tie goes to the lower number.
spec fn beats(picks: [Picks], slot: Int, other: Int) -> Bool {
  times_picked(picks, slot) > times_picked(picks, other)
    or (times_picked(picks, slot) == times_picked(picks, other) and slot < other)
}

// Says that these slots are all different, and that each beats every slot that was left out.
spec fn are_most_picked(slots: [Slot], picks: [Picks]) -> Bool {
  (every i in 0..slots.size {
    every j in 0..i { slots[i] != slots[j] }
  })
    and every slot in slots {
      every other in 1..=15 { slots.has(other) or beats(picks, slot, other) }
    }
}

fn most_picked(picks: [Picks]) -> List<Slot> {
  claim result.size == 4 and are_most_picked(result, picks)

  var chosen = List<Slot>()
  for round in 0..chosen_count {
    invariant chosen.size == round and are_most_picked(chosen, picks)

    chosen.push(best_remaining(picks, chosen))
  }

  chosen
}

fn best_remaining(picks: [Picks], chosen: [Slot]) -> Slot {
  require chosen.size < chosen_count
  claim not chosen.has(result)
  claim every other in 1..=15 {
    other == result or chosen.has(other) or beats(picks, result, other)
  }

  var best = 0, most_votes = -1
  for slot in 1..slot_count + 1 {
    invariant 0 <= best < slot
      and most_votes == if best == 0 { -1 } else { times_picked(picks, best) }
    invariant every other in 1..slot {
      other == best or chosen.has(other) or (best > 0 and beats(picks, best, other))
    }

    votes = picks.count(pair => pair[0] == slot or pair[1] == slot)
    if votes > most_votes and not chosen.has(slot) { (best, most_votes) = (slot, votes) }
  }

  Slot(best)
}

// The target is also the ceiling. A bid may equal either end.
pub data Band is Json { chosen_slots: List<Slot>, target: Price, floor: Price }

// Says that the target is the chosen prices' mean, rounded down, and that the floor is its
// percentage of the target, rounded up.
pub spec fn Band.follows_from(self, prices: Prices, picks: [Picks], floor_percent: Int) -> Bool {
  @chosen_slots.size == 4
    and are_most_picked(@chosen_slots, picks)
    and 0 <= @chosen_slots.sum(slot => prices[slot - 1]) - 4 * @target < 4
    and 0 <= 100 * @floor - floor_percent * @target < 100
}

pub fn band(prices: Prices, picks: [Picks], floor_percent: Percent) -> Band {
  claim result.follows_from(prices, picks, floor_percent)

  // However the picks fall, there's room for a bid, and the target stays among the prices.
  claim result.floor <= result.target
  claim prices.any(price => price <= result.target) and prices.any(price => price >= result.target)

  chosen_slots = most_picked(picks)
  target = chosen_slots.sum(slot => prices[slot - 1]) / chosen_count
  Band { chosen_slots, target, floor: (target * floor_percent).ceil_div(100) }
}
