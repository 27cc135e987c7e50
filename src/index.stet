// Finds the groups that arrive on a given day, and those that are in a given paddock on one.
//
// Each paddock's groups are listed in order of arrival, and a hash table gives the place in that
// list where each week's groups begin. But a stay that hasn't ended covers 400,000 weeks, so two
// kinds of week are left out: those in which nothing arrives anywhere, and those after a paddock's
// last arrival. Whoever is there in such a week was also there in the last week that was kept, so a
// search looks in that one.
import ./buckets { Buckets }
import ./groups { Group }
import ./records { GroupId, PaddockId }
import ./stays { Day, Span }
import ./week_table { Week, WeekTable }

// The weeks in which something arrives, numbered from 0. numbers[n] is for the nth week from
// first_day, and is the number of the last such week up to then.
type Weeks { first_day: Day, numbers: List<Week> }

fn Weeks.new(days: Span, by_day: Buckets<GroupId>) -> Weeks {
  var numbers = List<Week>.filled((days.last - days.first) / 7 + 1, 0)
  for at in 7..by_day.count() {
    if not by_day.bucket(at).is_empty() { numbers[at / 7] = 1 }
  }

  for at in 1..numbers.size { numbers[at] += numbers[at - 1] }
  Weeks { first_day: days.first, numbers }
}

// A day before the first arrival goes with the first week, and one after the last with the last.
inline fn Weeks.of(self, day: Day) -> Week {
  @numbers[(Int(day - @first_day) / 7).clamp(0, @numbers.size - 1)]
}

// `days` runs from the first arrival to the last, and by_day has a bucket for each of them.
pub type Index {
  pub readonly days: Span,
  by_day: Buckets<GroupId>,
  by_paddock: Buckets<GroupId>,
  weeks: Weeks,
  starts: WeekTable,
}

// Each of the paddocks must have a group.
pub fn Index.new(groups: [Group], paddock_count: Size) -> Index {
  days = arrival_days(groups)
  by_day = Buckets.collect(days.last - days.first + 1, GroupId(0), put => {
    for id, group in groups { put(group.stay.first - days.first, GroupId(id)) }
  })

  by_paddock = Buckets.collect(paddock_count, GroupId(0), put => {
    for id in by_day.items { put(Int(groups[Int(id)].paddock), id) }
  })

  weeks = Weeks.new(days, by_day)
  starts = WeekTable.new(paddock_count, (paddock, edit entries) => {
    own = by_paddock.bucket(Int(paddock))
    last_week = weeks.of(groups[Int(own[own.size - 1])].stay.first)
    var next_week = u32(0)
    for position, id in own {
      stay = groups[Int(id)].stay
      end = min(weeks.of(stay.last), last_week) + 1
      for week in max(weeks.of(stay.first), next_week)..end {
        entries.put(paddock, week, u32(position))
      }

      next_week = max(next_week, end)
    }
  })

  Index { days, by_day, by_paddock, weeks, starts }
}

fn arrival_days(groups: [Group]) -> Span {
  var first = stays.last_day, last = stays.first_day
  for group in groups {
    (first, last) = (min(first, group.stay.first), max(last, group.stay.first))
  }

  Span { first: min(first, last), last }
}

pub fn Index.arriving(self, day: Day) -> [GroupId] { @by_day.bucket(day - @days.first) }

// Calls visit for each group that's in the paddock on the day. `passed` counts the paddock's groups
// that arrived by the day of an earlier call, which are left out. The groups must be those that the
// index was built from.
pub inline fn Index.each_present(
  self,
  groups: [Group],
  paddock: PaddockId,
  day: Day,
  edit passed: u32,
  visit: fn(GroupId),
) {
  own = @by_paddock.bucket(Int(paddock))
  week = @weeks.of(min(day, groups[Int(own[own.size - 1])].stay.first))
  passed = max(passed, @starts.get(paddock, week) else return)
  for id in own[passed..] {
    stay = groups[Int(id)].stay
    if stay.first > day { return }
    passed += 1

    // Sharing a week isn't enough.
    if stay.first_shared_day(Span { first: day, last: day }) is not none { visit(id) }
  }
}
