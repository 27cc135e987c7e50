// Finds the groups that were in a paddock on given days.
//
// Each group is listed under its paddock and the weeks that it covers. But a stay that hasn't ended
// covers 400,000 weeks, so two kinds of week are left out: those in which nothing arrives anywhere,
// and those after a paddock's last arrival. Whoever is there in such a week was also there in the
// last week that was kept, so a search looks in that one.
import ./records { Group, GroupId, PaddockId, Records }
import ./stays { Day, Span }
import ./week_table { Key, Run, WeekTable }

// The weeks in which something arrives, numbered from 0. numbers[n] is for the nth calendar week
// after first_week, and is the number of the last such week up to then.
type Weeks { first_week: Int, numbers: List<u32> }

fn calendar_week(day: Day) -> Int { (day - stays.first_day) / 7 }

fn Weeks.new(groups: [Group]) -> Weeks {
  arrivals = groups.map(group => calendar_week(group.stay.first))
  first_week = arrivals.min() else return Weeks { first_week: 0, numbers: [0] }
  last_week = arrivals.max() else panic("there is a group")
  var numbers = List.filled(last_week - first_week + 1, u32(0))
  for week in arrivals {
    if week > first_week { numbers[week - first_week] = 1 }
  }

  for at in 1..numbers.size { numbers[at] += numbers[at - 1] }
  Weeks { first_week, numbers }
}

// A day before the first arrival goes with the first week, and one after the last with the last.
fn Weeks.of(self, day: Day) -> u32 {
  @numbers[(calendar_week(day) - @first_week).clamp(0, @numbers.size - 1)]
}

// Within a run, the entries are in order of arrival. last_weeks has each paddock's last arrival.
pub type Index { weeks: Weeks, last_weeks: List<u32>, runs: WeekTable, entries: List<GroupId> }

pub fn Index.new(records: Records) -> Index {
  groups = records.groups
  weeks = Weeks.new(groups)
  var last_weeks = List<u32>(), runs = List<(Key, Run)>(), entries = List<GroupId>()
  var next = 0
  for own in groups.chunks_by(group => group.paddock) {
    end = next + own.size
    last_week = weeks.of(groups[end - 1].stay.first)
    last_weeks.push(last_week)

    // A week's run has those of the week before who are still there, and then the new arrivals.
    var week = weeks.of(groups[next].stay.first), previous = entries.size
    while week <= last_week {
      start = entries.size
      for at in previous..start {
        id = entries[at]
        if weeks.of(id.stay.last) >= week { entries.push(id) }
      }

      while next < end and weeks.of(groups[next].stay.first) == week {
        entries.push(GroupId(next))
        next += 1
      }

      previous = start
      if entries.size == start {
        week = weeks.of(groups[next].stay.first)  // The paddock is empty until then.
        continue
      }

      runs.push(
        (Key { paddock: own[0].paddock, week }, Run { start: u32(start), end: u32(entries.size) })
      )
      week += 1
    }
  }

  var table = WeekTable.new(runs.size)
  for (key, run) in runs { table.put(key, run) }
  Index { weeks, last_weeks, runs: table, entries }
}

// Calls visit once for each group that was in the paddock on any of the days, with the first such
// day. The records must be those that the index was built from.
pub fn Index.each_visitor(
  self,
  records: Records,
  paddock: PaddockId,
  days: Span,
  visit: fn(GroupId, Day),
) {
  last_week = min(@weeks.of(days.last), @last_weeks[Int(paddock)])
  first_week = min(@weeks.of(days.first), last_week)
  for week in first_week..=last_week {
    run = @runs.get(Key { paddock, week })
    for id in reverse @entries[run.start..run.end] {
      stay = records.groups[id].stay

      // The rest of this run were there the week before too.
      if week > first_week and @weeks.of(stay.first) < week { break }

      // Sharing a week isn't enough.
      if stay.first_shared_day(days) is some(day) { visit(id, day) }
    }
  }
}
