test "a full table finds what a plain Map does, and nothing else" (keys: List<(u8, u8)>) {
  var model = Map<Key, Run>()
  for at, (paddock, week) in keys {
    key = Key { paddock: PaddockId(paddock % 12), week: week % 12 }
    model[key] = Run { start: u32(at), end: u32(at + 1) }
  }

  var weeks = WeekTable.new(model.size)
  for key, run in model { weeks.put(key, run) }
  for paddock in 0..13 {
    for week in 0..13 {
      key = Key { paddock: PaddockId(u32(paddock)), week: u32(week) }
      expect weeks.get(key) == (model.get(key) else Run { start: 0, end: 0 })
    }
  }
}

test "a full table still has a free slot to end a search" {
  for capacity in 0..200 { expect WeekTable.new(capacity).slots.size > capacity }
}
