// Stays, and the rule that says when one exposes another.
import time

// A count of days from 1970-01-01, for a date in the years 0 to 9999.
pub type Day = i32 where -719_528 <= it <= 2_932_896

pub const first_day: Day = -719_528

// A stay that hasn't ended lasts until this day.
pub const last_day: Day = 2_932_896

// How many days ground stays contaminated after an exposed animal has left it.
pub type Linger = Int where it >= 0, "can't be negative"

// A run of days that includes both ends.
pub data Span { first: Day, last: Day } where first <= last

// Orders stays by arrival, and then by leaving.
pub fn Span.sort_key(self) -> Int { Int(@first) * (1 << 32) + @last }

// Says whether the stay includes the day and the next one. One that hasn't ended always has a next.
pub fn Span.includes_night_after(self, day: Day) -> Bool {
  @first <= day and (day < @last or @last == last_day)
}

pub fn day_of(date: time.Date) -> Day { i32(date.day_number()) }

pub fn date_of(day: Day) -> time.Date { time.Date.from_day_number(day) }

// Returns the days on which a paddock is contaminated by one stay of an animal that was exposed on
// the given day. Returns none if the animal had left by then.
pub fn contaminated_days(stay: Span, exposed: Day, linger: Linger) -> Span? {
  claim (result is none) == (stay.last < exposed)
  claim if result is some(days) {
    every day: Day {
      includes(days, day) == is_contaminated(stay, exposed, linger, day)
    }
  }

  if stay.last < exposed { return none }
  last = if linger < last_day - stay.last { i32(stay.last + linger) } else { last_day }
  Span { first: max(stay.first, exposed), last }
}

// Returns the first day that's in both spans.
pub fn Span.first_shared_day(self, other: Span) -> Day? {
  claim if result is some(day) { includes(self, day) and includes(other, day) }
  claim every day: Day {
    if includes(self, day) and includes(other, day) { result is some(first) and first <= day }
  }

  day = max(@first, other.first)
  if day <= min(@last, other.last) { day } else { none }
}

pub spec fn includes(span: Span, day: Int) -> Bool { span.first <= day <= span.last }

// The animal has arrived and been exposed, and it's either still there or left recently enough.
pub spec fn is_contaminated(stay: Span, exposed: Int, linger: Linger, day: Int) -> Bool {
  stay.first <= day and exposed <= day and day - stay.last <= linger
}

// The day on which a source's stay exposes a visitor's stay in the same paddock.
pub spec fn exposure(source: Span, exposed: Day, linger: Linger, visitor: Span) -> Day? {
  (try contaminated_days(source, exposed, linger)).first_shared_day(visitor)
}

pub proof fn nobody_is_exposed_backward(source: Span, exposed: Day, linger: Linger, visitor: Span) {
  claim if exposure(source, exposed, linger, visitor) is some(day) { day >= exposed }
  claim if visitor.last < source.first { exposure(source, exposed, linger, visitor) is none }
}

pub proof fn grazing_together_is_a_contact(
  source: Span,
  exposed: Day,
  linger: Linger,
  visitor: Span,
  day: Day,
) {
  require includes(source, day), includes(visitor, day), exposed <= day

  claim exposure(source, exposed, linger, visitor) is some(first) and first <= day
}

pub proof fn a_more_cautious_assumption_loses_no_contact(
  source: Span,
  visitor: Span,
  exposed: Day,
  linger: Linger,
  earlier: Day,
  longer: Linger,
) {
  require earlier <= exposed, longer >= linger

  claim if exposure(source, exposed, linger, visitor) is some(day) {
    exposure(source, earlier, longer, visitor) is some(other) and other <= day
  }
}
