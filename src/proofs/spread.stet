// Why the search's two lists hold all of a day's work.
part of spread

spec fn Spread.is_in_step(self, records: Records, sweep: Sweep) -> Bool {
  identical(sweep.records, records)
    and @linger == sweep.assumption.linger
    and @clean_from.size == sweep.fouled_until.size
    and every paddock, day in @clean_from { day == sweep.fouled_until[paddock] + 1 }
}

spec fn has_group(ids: [GroupId], number: Int) -> Bool {
  any id in ids { Int(id) == number }
}

spec fn may_contaminate(sweep: Sweep, ids: [GroupId]) -> Bool {
  every id in ids {
    has_arrived(sweep.records, Int(id), sweep.today)
      and (sweep.carries(Int(id)) or sweep.is_foul(sweep.paddock_of(Int(id))))
  }
}

spec fn Spread.has_all_work(self, records: Records, sweep: Sweep) -> Bool {
  @is_in_step(records, sweep)
    and may_contaminate(sweep, @contaminating)
    and sweep.may_reach(@reaching)
    and (every id in 0..records.groups.size {
      if sweep.must_contaminate(id) { has_group(@contaminating, id) }
    })
    and every id in 0..records.groups.size {
      if sweep.must_reach(id) or sweep.is_taken(id) { has_group(@reaching, id) }
    }
}
