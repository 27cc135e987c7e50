// What the index's lists and table hold, and why a search may leave weeks out.
part of index

// All that a search needs of the weeks is that a later day is never in an earlier one.
spec fn Weeks.number(self, day: Int) -> Int {
  opaque

  @numbers[max(min((day - @first_day) / 7, @numbers.size - 1), 0)]
}

spec fn is_sorted_by_day(groups: [Group], days: Span, by_day: Buckets<Arrival>) -> Bool {
  by_day.places.size == groups.size
    and (every id, k in by_day.places {
      0 <= k < by_day.items.size and Int(by_day.items[k].id) == id
    })
    and every k, arrival in by_day.items {
      groups.get(Int(arrival.id)) is some(group)
        and group.paddock == arrival.paddock
        and by_day.has_place(group.stay.first - days.first, k)
    }
}

spec fn is_in_order(groups: [Group], own: [GroupId]) -> Bool {
  (every id in own { Int(id) < groups.size }) and every j in 0..own.size {
    every i in 0..j {
      groups[Int(own[i])].stay.first <= groups[Int(own[j])].stay.first
    }
  }
}

// `own` has each of the paddock's groups and no other, in order of arrival.
spec fn is_listing(groups: [Group], paddock: Int, own: [GroupId]) -> Bool {
  opaque

  is_in_order(groups, own)
    and (every id in own { Int(groups[Int(id)].paddock) == paddock })
    and every id, group in groups {
      if Int(group.paddock) == paddock {
        any each in own { Int(each) == id }
      }
    }
}

// The last week under which a group is filed.
spec fn last_week_of(groups: [Group], id: GroupId, weeks: Weeks, last_week: Week) -> Int {
  group = groups.get(Int(id)) else return -1
  min(weeks.number(group.stay.last), last_week)
}

// The groups before the position are only filed under earlier weeks.
spec fn has_left(
  groups: [Group],
  own: [GroupId],
  weeks: Weeks,
  last_week: Week,
  position: Int,
  week: Int,
) -> Bool {
  every j, id in own {
    j >= position or last_week_of(groups, id, weeks, last_week) < week
  }
}

spec fn has_weeks(entries: [Entry], first: Int, end: Int) -> Bool {
  every week in first..end { has_week(entries, week) }
}

spec fn has_week(entries: [Entry], week: Int) -> Bool {
  any entry in entries { entry.week == week }
}

spec fn are_starts(
  groups: [Group],
  own: [GroupId],
  weeks: Weeks,
  last_week: Week,
  entries: [Entry],
) -> Bool {
  (every entry in entries {
    has_left(groups, own, weeks, last_week, entry.position, entry.week)
  })
    and every id in own {
      groups.get(Int(id)) is some(group)
        and has_weeks(
          entries,
          weeks.number(group.stay.first),
          last_week_of(groups, id, weeks, last_week) + 1,
        )
    }
}

// For any day, the table has a start that only skips groups that have left. If it has none, no
// group is there.
spec fn has_starts(
  groups: [Group],
  paddock: Int,
  own: [GroupId],
  weeks: Weeks,
  last_week: Week,
  shard: Shard,
) -> Bool {
  opaque

  every day: Day {
    is_start(
      groups,
      own,
      day,
      shard.lookup(paddock % paddocks_per_shard, min(weeks.of(day), last_week)),
    )
  }
}

spec fn is_start(groups: [Group], own: [GroupId], day: Day, start: u32?) -> Bool {
  every j, id in own {
    groups.get(Int(id)) is some(group) and match start {
      some(position) => j >= position or group.stay.last < day
      none => not includes(group.stay, day)
    }
  }
}

spec fn is_last_week(groups: [Group], own: [GroupId], weeks: Weeks, last_week: Week) -> Bool {
  is_in_order(groups, own)
    and own.last() is some(last)
    and last_week == weeks.number(groups[Int(last)].stay.first)
}

proof fn entries_give_starts(
  groups: [Group],
  paddock: Int,
  own: [GroupId],
  weeks: Weeks,
  last_week: Week,
  entries: [Entry],
  shard: Shard,
) {
  require is_last_week(groups, own, weeks, last_week)
  require are_starts(groups, own, weeks, last_week, entries)
  require every week: Week {
    is_answer(entries, week, shard.lookup(paddock % paddocks_per_shard, week))
  }

  claim has_starts(groups, paddock, own, weeks, last_week, shard)

  prove every day: Day {
    is_start(
      groups,
      own,
      day,
      shard.lookup(paddock % paddocks_per_shard, min(weeks.of(day), last_week)),
    )
  } by {
    week = min(weeks.of(day), last_week)

    prove every id in own {
      if includes(groups[Int(id)].stay, day) { has_week(entries, week) }
    }
  }
}

spec fn Index.is_vacant(self, paddock: PaddockId, day: Day) -> Bool {
  every group in @groups { group.paddock != paddock or not includes(group.stay, day) }
}

// Each group that's in the paddock on the day has been found, or had been passed before.
spec fn Index.is_searched(
  self,
  before: [u32],
  paddock: PaddockId,
  day: Day,
  found: [Present],
) -> Bool {
  every id, group in @groups {
    if group.paddock == paddock and includes(group.stay, day) {
      has_id(found, id) or @is_passed(before, id)
    }
  }
}

proof fn start_is_safe(index: Index, paddock: PaddockId, day: Day, start: u32?, passed: [u32]) {
  require Int(paddock) < index.last_weeks.size
  require start
    == index.starts.lookup(paddock, min(index.weeks.of(day), index.last_weeks[Int(paddock)]))
  claim if start is none { index.is_vacant(paddock, day) }
  claim if start is some(position) and Int(paddock) < passed.size {
    index.has_passed_fairly(
      passed,
      passed.with_item_at(Int(paddock), max(passed[Int(paddock)], position)),
      day,
      [],
    )
  }
}
