// Finds the groups that arrive on a given day, and those that are in a given paddock on one.
//
// Each paddock's groups are listed in order of arrival, and a hash table gives the place in that
// list where each week's groups begin. But a stay that hasn't ended covers 400,000 weeks, so two
// kinds of week are left out: those in which nothing arrives anywhere, and those after a paddock's
// last arrival. Whoever is there in such a week was also there in the last week that was kept, so a
// search looks in that one.
import ./buckets { Buckets }
import ./groups { Group }
import ./records { GroupId, PaddockId }
import ./stays { Day, Span }
import ./week_table { Entry, Week, WeekTable }

const searches_at_once = 64  // There's a bit for each in a u64.

pub data Arrival { id: GroupId, paddock: PaddockId }

// The weeks in which something arrives, numbered from 0. numbers[n] is for the nth week from
// first_day, and is the number of the last such week up to then.
type Weeks { first_day: Day, numbers: List<Week> }

fn Weeks.new(days: Span, by_day: Buckets<Arrival>) -> Weeks {
  var numbers = List<Week>.filled((days.last - days.first) / 7 + 1, 0)
  for at in 7..by_day.count() {
    if not by_day.bucket(at).is_empty() { numbers[at / 7] = 1 }
  }

  for at in 1..numbers.size { numbers[at] += numbers[at - 1] }
  Weeks { first_day: days.first, numbers }
}

// A day before the first arrival goes with the first week, and one after the last with the last.
inline fn Weeks.of(self, day: Day) -> Week {
  @numbers[(Int(day - @first_day) / 7).clamp(0, @numbers.size - 1)]
}

// `days` runs from the first arrival to the last, and by_day has a bucket for each of them.
pub type Index {
  pub readonly days: Span,
  by_day: Buckets<Arrival>,
  by_paddock: Buckets<GroupId>,
  weeks: Weeks,
  last_weeks: List<Week>,  // the week of each paddock's last arrival
  starts: WeekTable,
}

// Each of the paddocks must have a group.
pub fn Index.new(groups: [Group], paddock_count: Size) -> Index {
  days = arrival_days(groups)
  by_day = Buckets.collect(
    days.last - days.first + 1,
    groups,
    Arrival { id: GroupId(0), paddock: PaddockId(0) },
    group => group.stay.first - days.first,
    (id, group) => Arrival { id: GroupId(id), paddock: group.paddock },
  )

  by_paddock = Buckets.collect(
    paddock_count,
    by_day.items,
    GroupId(0),
    arrival => Int(arrival.paddock),
    (_, arrival) => arrival.id,
  )

  weeks = Weeks.new(days, by_day)
  last_weeks = List.filled_by(paddock_count, paddock => {
    last = by_paddock.bucket(paddock).last() else panic("each paddock has a group")
    weeks.of(groups[Int(last)].stay.first)
  })

  starts = WeekTable.new(paddock_count, paddock => {
    week_starts(groups, by_paddock.bucket(Int(paddock)), weeks, last_weeks[Int(paddock)])
  })

  Index { days, by_day, by_paddock, weeks, last_weeks, starts }
}

// Says where each week's groups begin among one paddock's own.
fn week_starts(groups: [Group], own: [GroupId], weeks: Weeks, last_week: Week) -> List<Entry> {
  for id in own { groups.prefetch(Int(id)) }
  var entries = List<Entry>(), next_week = u32(0)
  for position, id in own {
    stay = groups[Int(id)].stay
    end = min(weeks.of(stay.last), last_week) + 1
    for week in max(weeks.of(stay.first), next_week)..end {
      entries.push(Entry { week, position: u32(position) })
    }

    next_week = max(next_week, end)
  }

  entries
}

fn arrival_days(groups: [Group]) -> Span {
  var first = stays.last_day, last = stays.first_day
  for group in groups {
    (first, last) = (min(first, group.stay.first), max(last, group.stay.first))
  }

  Span { first: min(first, last), last }
}

pub fn Index.arriving(self, day: Day) -> [Arrival] { @by_day.bucket(day - @days.first) }

// Calls visit for each group that's in one of the paddocks on the day, with that paddock's place
// in the list. `passed` counts each paddock's groups that arrived by the day of an earlier search,
// which are left out. The groups must be those that the index was built from.
pub inline fn Index.each_present(
  self,
  groups: [Group],
  paddocks: [PaddockId],
  day: Day,
  edit passed: [u32],
  visit: fn(Size, GroupId),
) {
  for start in 0..paddocks.size by searches_at_once {
    some_paddocks = paddocks[start..].first_items(searches_at_once)
    occupied = @skip_to_week(groups, some_paddocks, @weeks.of(day), edit passed)
    for k, paddock in some_paddocks {
      if (occupied >> k) & 1 == 0 { continue }
      edit count = passed[Int(paddock)]
      for id in @by_paddock.bucket(Int(paddock))[count..] {
        stay = groups[Int(id)].stay
        if stay.first > day { break }
        count += 1

        // Sharing a week isn't enough.
        if stay.first_shared_day(Span { first: day, last: day }) is not none {
          visit(start + k, id)
        }
      }
    }
  }
}

// Passes the groups that left before the week, and returns a bit for each paddock that has any in
// it. A search reads a slot, then ids, and then groups, and each read misses the cache. Taking each
// step for many paddocks lets those waits overlap.
fn Index.skip_to_week(
  self,
  groups: [Group],
  paddocks: [PaddockId],
  week: Week,
  edit passed: [u32],
) -> u64 {
  var occupied = u64(0)
  for paddock in paddocks {
    @starts.prefetch(paddock, min(week, @last_weeks[Int(paddock)]))
  }

  for k, paddock in paddocks {
    edit count = passed[Int(paddock)]
    count = max(count, @starts.get(paddock, min(week, @last_weeks[Int(paddock)])) else continue)
    @by_paddock.bucket(Int(paddock)).prefetch(count)
    occupied |= u64(1) << k
  }

  for k, paddock in paddocks {
    if (occupied >> k) & 1 == 0 { continue }
    for id in @by_paddock.bucket(Int(paddock))[passed[Int(paddock)]..].first_items(6) {
      groups.prefetch(Int(id))
    }
  }

  occupied
}
