// Finds the groups that arrive on a given day, and those that are in a given paddock on one.
//
// Each paddock's groups are listed in order of arrival, and a hash table gives the place in that
// list where each week's groups begin. But a stay that hasn't ended covers 400,000 weeks, so two
// kinds of week are left out: those in which nothing arrives anywhere, and those after a paddock's
// last arrival. Whoever is there in such a week was also there in the last week that was kept, so a
// search looks in that one.
part proofs/index

import parallel
import ./bits { has_bit }
import ./buckets { Buckets, is_rising }
import ./groups { Group }
import ./records { GroupId, PaddockId }
import ./stays { Day, Span, includes }
import ./week_table { Entry, Shard, Week, WeekTable, is_answer, paddocks_per_shard }

const searches_at_once = 64  // There's a bit for each in a u64.

pub data Arrival { id: GroupId, paddock: PaddockId }

// A group that a search found, and its paddock's place in the list that was searched.
pub data Present { at: Size, id: GroupId }

// The weeks in which something arrives, numbered from 0. numbers[n] is for the nth week from
// first_day, and is the number of the last such week up to then.
type Weeks { first_day: Day, numbers: List<Week> }
  claim @numbers.size > 0
  claim every b in 0..@numbers.size {
    every a in 0..b { @numbers[a] <= @numbers[b] }
  }

fn Weeks.new(days: Span, by_day: Buckets<Arrival>) -> Weeks {
  var numbers = List<Week>.filled((days.last - days.first) / 7 + 1, 0)
  for at in 7..by_day.count() {
    if not by_day.bucket(at).is_empty() { numbers[at / 7] = 1 }
  }

  for at in 1..numbers.size { numbers[at] += numbers[at - 1] }

  Weeks { first_day: days.first, numbers }
}

// A day before the first arrival goes with the first week, and one after the last with the last.
inline fn Weeks.of(self, day: Day) -> Week {
  claim result == @number(day)

  @numbers[(Int(day - @first_day) / 7).clamp(0, @numbers.size - 1)]
}

// `days` runs from the first arrival to the last, and by_day has a bucket for each of them.
pub type Index {
  pub readonly groups: ProofOnly<List<Group>>,
  pub readonly days: Span,
  by_day: Buckets<Arrival>,
  by_paddock: Buckets<GroupId>,
  weeks: Weeks,
  last_weeks: List<Week>,  // the week of each paddock's last arrival
  starts: WeekTable,
}
  claim every group in @groups {
    includes(@days, group.stay.first) and Int(group.paddock) < @last_weeks.size
  }
  claim every day in @days.first..@days.last + 1 {
    are_arrivals(@groups, day, @by_day.items_in(day - @days.first))
  }
  claim every paddock, last_week in @last_weeks {
    is_listing(@groups, paddock, @by_paddock.items_in(paddock))
      and @starts.shards.get(paddock / paddocks_per_shard) is some(shard)
      and has_starts(@groups, paddock, @by_paddock.items_in(paddock), @weeks, last_week, shard)
  }

// Each of the paddocks must have a group.
pub fn Index.new(groups: [Group], paddock_count: Size) -> Index {
  claim result.groups == groups
  claim every group in groups { Int(group.paddock) < paddock_count }

  days = arrival_days(groups)
  by_day = sort_by_day(groups, days)
  by_paddock = sort_by_paddock(groups, days, by_day, paddock_count)
  weeks = Weeks.new(days, by_day)
  last_weeks = List.filled_by(paddock_count, paddock => {
    last = by_paddock.bucket(paddock).last() else panic("each paddock has a group")
    weeks.of(groups[Int(last)].stay.first)
  })

  prove every paddock, last_week in last_weeks {
    is_last_week(groups, by_paddock.items_in(paddock), weeks, last_week)
  }

  starts = WeekTable.new(parallel.filled_by(paddock_count.ceil_div(paddocks_per_shard), shard => {
    make_shard(groups, by_paddock, weeks, last_weeks, shard)
  }))

  Index { groups: proof_only(groups), days, by_day, by_paddock, weeks, last_weeks, starts }
}

fn arrival_days(groups: [Group]) -> Span {
  claim every group in groups { includes(result, group.stay.first) }

  var first = stays.last_day, last = stays.first_day
  for at, group in groups {
    invariant every j in 0..at { first <= groups[j].stay.first <= last }

    (first, last) = (min(first, group.stay.first), max(last, group.stay.first))
  }

  Span { first: min(first, last), last }
}

fn sort_by_day(groups: [Group], days: Span) -> Buckets<Arrival> {
  claim is_sorted_by_day(groups, days, result)
  claim every day in days.first..days.last + 1 {
    are_arrivals(groups, day, result.items_in(day - days.first))
  }

  Buckets.collect(
    days.last - days.first + 1,
    groups,
    Arrival { id: GroupId(0), paddock: PaddockId(0) },
    group => group.stay.first - days.first,
    (id, group) => Arrival { id: GroupId(id), paddock: group.paddock },
  )
}

fn sort_by_paddock(
  groups: [Group],
  days: Span,
  by_day: Buckets<Arrival>,
  paddock_count: Size,
) -> Buckets<GroupId> {
  proved require is_sorted_by_day(groups, days, by_day)
  claim every group in groups { Int(group.paddock) < paddock_count }
  claim every paddock in 0..paddock_count { is_listing(groups, paddock, result.items_in(paddock)) }

  by_paddock = Buckets.collect(
    paddock_count,
    by_day.items,
    GroupId(0),
    arrival => Int(arrival.paddock),
    (_, arrival) => arrival.id,
  )

  prove every id, group in groups {
    k = by_paddock.places[by_day.places[id]]
    by_paddock.has_place(Int(group.paddock), k) and Int(by_paddock.items[k]) == id
  }

  by_paddock
}

fn make_shard(
  groups: [Group],
  by_paddock: Buckets<GroupId>,
  weeks: Weeks,
  last_weeks: [Week],
  shard: Size,
) -> Shard {
  claim every paddock, last_week in last_weeks {
    own = by_paddock.items_in(paddock)
    if paddock / paddocks_per_shard == shard and is_last_week(groups, own, weeks, last_week) {
      has_starts(groups, paddock, own, weeks, last_week, result)
    }
  }

  var entries = List<List<Entry>>()
  first = shard * paddocks_per_shard
  for k, last_week in last_weeks[first..].first_items(paddocks_per_shard) {
    invariant entries.size == k
    invariant every j, own_entries in entries {
      own = by_paddock.items_in(first + j)
      if is_in_order(groups, own) {
        are_starts(groups, own, weeks, last_weeks[first + j], own_entries)
      }
    }

    entries.push(week_starts(groups, by_paddock.bucket(first + k), weeks, last_week))
  }

  made = Shard.new(entries)
  prove every paddock, last_week in last_weeks {
    if paddock / paddocks_per_shard == shard
        and is_last_week(groups, by_paddock.items_in(paddock), weeks, last_week) {
      has_starts(groups, paddock, by_paddock.items_in(paddock), weeks, last_week, made)
    }
  } by {
    entries_give_starts(
      groups,
      paddock,
      by_paddock.items_in(paddock),
      weeks,
      last_week,
      entries[paddock - first],
      made,
    )
  }

  made
}

// Says where each week's groups begin among one paddock's own.
fn week_starts(groups: [Group], own: [GroupId], weeks: Weeks, last_week: Week) -> List<Entry> {
  claim if is_in_order(groups, own) { are_starts(groups, own, weeks, last_week, result) }

  for id in own { groups.prefetch(Int(id)) }
  var entries = List<Entry>(), next_week = u32(0)
  for position, id in own {
    invariant every j in 0..position { last_week_of(groups, own[j], weeks, last_week) < next_week }
    invariant if is_in_order(groups, own) {
      (every entry in entries {
        has_left(groups, own, weeks, last_week, entry.position, entry.week)
      })
        and (every j in 0..position {
          has_weeks(
            entries,
            weeks.number(groups[Int(own[j])].stay.first),
            last_week_of(groups, own[j], weeks, last_week) + 1,
          )
        })
        and (position == own.size
          or has_weeks(entries, weeks.number(groups[Int(own[position])].stay.first), next_week))
    }

    stay = groups[Int(id)].stay
    end = min(weeks.of(stay.last), last_week) + 1
    spec before = entries
    for week in max(weeks.of(stay.first), next_week)..end {
      invariant before.is_prefix_of(entries)
      invariant every k in before.size..entries.size {
        entries[k].position == position and entries[k].week >= next_week
      }

      invariant has_weeks(entries, max(weeks.number(stay.first), next_week), min(week, end))

      entries.push(Entry { week, position: u32(position) })
    }

    next_week = max(next_week, end)
  }

  entries
}

// The list has each group that arrives on the day, and no other.
pub spec fn are_arrivals(groups: [Group], day: Int, arrivals: [Arrival]) -> Bool {
  (every arrival in arrivals {
    groups.get(Int(arrival.id)) is some(group)
      and group.stay.first == day
      and group.paddock == arrival.paddock
  })
    and every id, group in groups {
      if group.stay.first == day {
        any arrival in arrivals { Int(arrival.id) == id }
      }
    }
}

pub fn Index.arriving(self, day: Day) -> [Arrival] {
  claim are_arrivals(@groups, day, result)

  if not @days.first <= day <= @days.last { return [] }
  @by_day.bucket(day - @days.first)
}

// Returns the first day after this one on which a group arrives, unless it's later than `last`.
pub fn Index.next_arrival(self, today: Day, last: Day) -> Day? {
  claim if result is some(day) { today < day <= last and includes(@days, day) }
  claim every group in @groups {
    if today < group.stay.first <= last { result is some(day) and day <= group.stay.first }
  }

  for day in max(today + 1, @days.first)..min(last, @days.last) + 1 {
    if not @arriving(day).is_empty() { return day }
  }

  none
}

// A search that starts again has passed nothing.
pub proof fn nothing_is_passed(index: Index, passed: [u32]) {
  require every count in passed { count == 0 }
  claim every id: Int { not index.is_passed(passed, id) }
}

// `passed` counts, for each paddock, the groups that searches have gone past.
pub spec fn Index.is_passed(self, passed: [u32], id: Int) -> Bool {
  opaque

  @groups.get(id) is some(group)
    and passed.get(Int(group.paddock)) is some(count)
    and any j, each in @by_paddock.items_in(Int(group.paddock)) { j < count and Int(each) == id }
}

pub spec fn has_id(found: [Present], id: Int) -> Bool {
  any each in found { Int(each.id) == id }
}

// Each of these groups is in its paddock on the day.
pub spec fn are_present(
  groups: [Group],
  paddocks: [PaddockId],
  day: Day,
  found: [Present],
) -> Bool {
  every each in found {
    groups.get(Int(each.id)) is some(group)
      and paddocks.get(each.at) == group.paddock
      and includes(group.stay, day)
  }
}

// Returns the groups that are in the paddocks on the day, apart from those that an earlier search
// has passed.
pub fn Index.present(
  self,
  groups: [Group],
  paddocks: [PaddockId],
  day: Day,
  edit passed: [u32],
) -> List<Present> {
  proved require groups == @groups
  claim are_present(groups, paddocks, day, result)

  // None is missed.
  claim every id, group in groups {
    if paddocks.has(group.paddock) and includes(group.stay, day) {
      has_id(result, id) or @is_passed(old passed, id)
    }
  }

  // A group is only passed if it's returned or has left.
  claim @has_passed_fairly(old passed, passed, day, result)

  var found = List<Present>()
  spec before = passed
  for start in 0..paddocks.size by searches_at_once {
    invariant @has_passed_fairly(before, passed, day, found)
    invariant every k in 0..min(start, paddocks.size) {
      @is_searched(before, paddocks[k], day, found)
    }

    some_paddocks = paddocks[start..].first_items(searches_at_once)
    occupied = @skip_to_week(groups, some_paddocks, day, edit passed)
    for k, paddock in some_paddocks {
      invariant are_present(groups, paddocks, day, found)
      invariant @has_passed_fairly(before, passed, day, found)
      invariant every j in 0..start + k { @is_searched(before, paddocks[j], day, found) }

      prove paddock == paddocks[start + k] and has_bit(occupied, k) == ((occupied >> k) & 1 != 0)
      if (occupied >> k) & 1 == 0 { continue }
      @add_present(groups, paddocks, start + k, day, edit passed, edit found)
    }
  }

  found
}

pub spec fn Index.has_passed_fairly(
  self,
  before: [u32],
  passed: [u32],
  day: Day,
  found: [Present],
) -> Bool {
  every id, group in @groups {
    if @is_passed(passed, id) {
      @is_passed(before, id) or group.stay.last < day or has_id(found, id)
    }
  }
}

inline fn Index.add_present(
  self,
  groups: [Group],
  paddocks: [PaddockId],
  at: Size,
  day: Day,
  edit passed: [u32],
  edit found: List<Present>,
) {
  proved require groups == @groups, at < paddocks.size, Int(paddocks[at]) < @last_weeks.size
  proved require are_present(groups, paddocks, day, found)
  claim are_present(groups, paddocks, day, found)
  claim every id in 0..groups.size {
    if has_id(old found, id) { has_id(found, id) }
  }

  claim @has_passed_fairly(old passed, passed, day, found)
  claim @is_searched(old passed, paddocks[at], day, found)

  paddock = Int(paddocks[at])
  own = @by_paddock.bucket(paddock)
  spec before = found
  var count = passed[paddock]
  spec first = count
  for k, id in own[count..] {
    invariant count == first + k and before.is_prefix_of(found)
    invariant are_present(groups, paddocks, day, found)

    prove id == own[count]
    stay = groups[Int(id)].stay
    if stay.first > day { break }
    count += 1

    // Sharing a week isn't enough.
    if stay.last >= day { found.push(Present { at, id }) }
  }

  passed[paddock] = count
}

// Passes the groups that left before the day's week, and returns a bit for each paddock that has
// any in it. A search reads a slot, then ids, and then groups, and each read misses the cache.
// Taking each step for many paddocks lets those waits overlap.
fn Index.skip_to_week(
  self,
  groups: [Group],
  paddocks: [PaddockId],
  day: Day,
  edit passed: [u32],
) -> u64 {
  proved require paddocks.size <= searches_at_once
  claim @has_passed_fairly(old passed, passed, day, [])
  claim every k, paddock in paddocks {
    Int(paddock) < @last_weeks.size and (has_bit(result, k) or @is_vacant(paddock, day))
  }

  week = @weeks.of(day)
  var occupied = u64(0)
  for paddock in paddocks {
    @starts.prefetch(paddock, min(week, @last_weeks[Int(paddock)]))
  }

  for k, paddock in paddocks {
    start = @starts.get(paddock, min(week, @last_weeks[Int(paddock)]))
    proof start_is_safe(self, paddock, day, start, passed)
    count = max(passed[Int(paddock)], start else continue)
    passed[Int(paddock)] = count
    @by_paddock.bucket(Int(paddock)).prefetch(count)

    occupied |= u64(1) << k
  }

  for k, paddock in paddocks {
    if (occupied >> k) & 1 == 0 { continue }
    for id in @by_paddock.bucket(Int(paddock))[passed[Int(paddock)]..].first_items(6) {
      groups.prefetch(Int(id))
    }
  }

  occupied
}
