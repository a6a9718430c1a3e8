// What a tender asks for. All of it is public, the estimate included, so there's nothing here to
// leak.
import json { Json }

// Money is counted in whole cents. The limits keep every amount within the 15 digits that any JSON
// reader takes exactly.
pub type Cents = Int where 0 <= it <= 100_000_000_000_000

// A smaller estimate would leave too few whole cents around it for the prices to be hard to guess.
pub type Estimate = Int where 10_000 <= it <= 10_000_000_000_000

// A spread of 0 would give the target away, and one of 100 could draw a price of nothing.
pub type SpreadPercent = Int where 1 <= it <= 99
pub type Percent = Int where 1 <= it <= 100

pub type Name = Text
  where not it.is_blank() and it.size <= 200, "must be 1 to 200 bytes, and not blank"

pub type Description = Text where it.size <= 20_000

// RFC 3339 can't write a time after the year 9999, though it can name one by using an offset.
pub type Deadline = Moment where it.ms() < 253_402_300_800_000, "must be before the year 10000"

pub data Terms is Json {
  title: Name,
  description: Description = "",
  estimate: Estimate,
  spread_percent: SpreadPercent = 2,  // how far from the estimate a price may be
  floor_percent: Percent = 88,        // the floor, as a part of the target
  min_experience: Cents,
  min_capacity: Cents,
  closes_at: Deadline,
}
