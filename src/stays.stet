// Stays, and the rule that says when one contaminates its paddock.
import time

// A count of days from 1970-01-01, for a date in the years 0 to 9999.
pub type Day = i32 where -719_528 <= it <= 2_932_896

pub const first_day: Day = -719_528

// A stay that hasn't ended lasts until this day.
pub const last_day: Day = 2_932_896

// How many days ground stays contaminated after a contagious animal has left it.
pub type Linger = Int where it >= 0, "can't be negative"

// How many days a contact takes to become contagious.
pub type Incubation = Int where it >= 0, "can't be negative"

// A run of days that includes both ends.
pub data Span { first: Day, last: Day } where first <= last

// Orders stays by arrival, and then by leaving.
pub fn Span.sort_key(self) -> Int { Int(@first) * (1 << 32) + @last }

// Orders stays by leaving, and then by arrival.
pub fn Span.end_key(self) -> Int { Int(@last) * (1 << 32) + @first }

// Says whether the stay includes the day and the next one. One that hasn't ended always has a next.
pub fn Span.includes_night_after(self, day: Day) -> Bool {
  @first <= day and (day < @last or @last == last_day)
}

pub fn day_of(date: time.Date) -> Day { i32(date.day_number()) }

pub fn date_of(day: Day) -> time.Date { time.Date.from_day_number(day) }

// Returns the day on which a contact becomes contagious, or none if the calendar ends first.
pub fn onset(exposed: Day, incubation: Incubation) -> Day? {
  claim (result is none) == (exposed + incubation > last_day)
  claim if result is some(day) { day == exposed + incubation }

  if incubation <= last_day - exposed { i32(exposed + incubation) } else { none }
}

// Returns the days on which a paddock is contaminated by one stay of an animal that's contagious
// from the given day. Returns none if the animal had left by then.
pub fn contaminated_days(stay: Span, contagious: Day, linger: Linger) -> Span? {
  claim (result is none) == (stay.last < contagious)
  claim if result is some(days) {
    every day: Day {
      includes(days, day) == is_contaminated(stay, contagious, linger, day)
    }
  }

  // Whatever the rule says, ground is never contaminated backward in time.
  claim if result is some(days) { days.first >= stay.first and days.first >= contagious }

  if stay.last < contagious { return none }
  last = if linger < last_day - stay.last { i32(stay.last + linger) } else { last_day }
  Span { first: max(stay.first, contagious), last }
}

pub spec fn includes(span: Span, day: Int) -> Bool { span.first <= day <= span.last }

// Of two stays that end on the same day, the one that began later counts as ending later.
pub spec fn ends_no_later(stay: Span, other: Span) -> Bool {
  stay.last < other.last or stay.last == other.last and stay.first <= other.first
}

// The animal has arrived and is contagious, and it's either still there or left recently.
pub spec fn is_contaminated(stay: Span, contagious: Int, linger: Linger, day: Int) -> Bool {
  stay.first <= day and contagious <= day and day - stay.last <= linger
}
