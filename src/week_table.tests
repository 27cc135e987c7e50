test "it finds what a plain Map does, and nothing else" (keys: List<(u8, u8)>) {
  var model = Map<(PaddockId, Week), u32>()
  for at, (paddock, week) in keys { model[(PaddockId(paddock % 130), week % 12)] = u32(at) }

  entries = List.filled_by(130, paddock => {
    model.filter_map((key, position) => {
      if Int(key.0) == paddock { Entry { week: key.1, position } } else { none }
    })
  })

  weeks = WeekTable.new(entries.chunks(paddocks_per_shard).map(own => Shard.new(own)))
  for number in 0..130 {
    paddock = PaddockId(u32(number))
    for week in 0..13 {
      expect weeks.get(paddock, u32(week)) == model.get((paddock, u32(week)))
    }
  }
}

test "a full table still has a free slot to end a search" {
  for count in 0..200 {
    entries = List.filled_by(count, week => Entry { week: u32(week), position: 0 })
    weeks = WeekTable.new([Shard.new([entries])])
    expect weeks.get(PaddockId(0), u32(count)) is none
  }
}
