import ./helpers { World, records_of, stay }

fn visitors(records: Records, index: Index, paddock: u32, days: Span) -> List<(Int, Day)> {
  var found = List<(Int, Day)>()
  index.each_visitor(records, PaddockId(paddock), days, (id, day) => found.push((Int(id), day)))
  found.sorted()
}

test "it finds what a search of every group does, once each" (world: World) {
  records = records_of(world.stays())
  index = Index.new(records)
  for paddock in 0..records.paddock_count() {
    for first in -40..130 by 3 {
      for length in [0, 1, 6, 7, 20, 200] {
        days = Span { first: i32(first), last: i32(first + length) }
        var expected = List<(Int, Day)>()
        for id, group in records.groups {
          if Int(group.paddock) == paddock
              and group.stay.first <= days.last
              and days.first <= group.stay.last {
            expected.push((id, max(group.stay.first, days.first)))
          }
        }

        expect visitors(records, index, u32(paddock), days) == expected
      }
    }
  }
}

test "a group is listed once for each week that it covers" {
  var all = List.filled_by(70, day => stay("A", "yard", i32(day), i32(day)))
  all.extend([stay("B", "creek", 7, 21), stay("C", "creek", 7, 21), stay("D", "creek", 69, 69)])
  expect Index.new(records_of(all)).entries.size == 70 + 3 + 1
}

test "stays that span the whole calendar take little room, and are found" {
  records = records_of([
    stay("A", "creek", stays.first_day, stays.last_day),
    stay("B", "creek", 0, stays.last_day),
    stay("C", "creek", stays.last_day, stays.last_day),
  ])

  index = Index.new(records)
  expect index.entries.size == 1 + 2 + 3
  expect visitors(records, index, 0, Span { first: 5000, last: 5000 }) == [(0, 5000), (1, 5000)]
  expect visitors(records, index, 0, Span { first: stays.first_day, last: stays.last_day })
    == [(0, stays.first_day), (1, 0), (2, stays.last_day)]
}

test "there may be no groups" { expect Index.new(records_of([])).entries.is_empty() }
