import random
import ./records { Builder, Records }
import ./sheet { Row, Rows }
import ./stays { Day, Span }

pub data Stay { animal: Text, herd: Text, paddock: Text, first: Day, last: Day }

pub fn stay(animal: Str, paddock: Str, first: Day, last: Day, herd: Str = "herd") -> Stay {
  Stay { animal, herd, paddock, first, last }
}

pub fn records_of(all: [Stay]) -> Records {
  var builder = Builder.new(), rows = Rows.new()
  for each in all {
    days = Span { first: each.first, last: each.last }
    rows.push(Row { animal: each.animal, herd: each.herd, paddock: each.paddock, stay: days })
  }

  builder.add(rows)
  builder.finish()
}

pub data World { seed: u64, size: u8 }

// Makes up stays for a few animals, in a few paddocks, over some weeks on both sides of day 0. Some
// move together, some are in two places at once, and some never leave.
pub fn World.stays(self) -> List<Stay> {
  var rng = random.new(@seed), all = List<Stay>()
  animal_count = 2 + rng.below(25)
  paddock_count = 1 + rng.below(8)
  day_count = 1 + rng.below(120)
  for _ in 0..=Int(@size) / 4 {
    paddock = "p{rng.below(paddock_count)}"
    first = i32(rng.below(day_count) - 30)
    length = rng.below(if rng.below(4) == 0 { 30 } else { 4 })
    last = if rng.below(30) == 0 { stays.last_day } else { i32(first + length) }
    for _ in 0..=rng.below(2) * rng.below(3) {
      all.push(stay("a{rng.below(animal_count)}", paddock, first, last, "h{rng.below(4)}"))
    }
  }

  rng.shuffle(edit all)
  all
}
