import ./helpers { World, records_of, stay }
import ./records { Records }

fn present(records: Records, index: Index, paddock: Int, day: Day, edit passed: u32) -> List<Int> {
  var counts = List.filled(records.paddock_count(), passed)
  found = index.present(records.groups, [PaddockId(u32(paddock))], day, edit counts)
  passed = counts[paddock]
  found.map(each => Int(each.id)).sorted()
}

fn all_present(records: Records, index: Index, paddock: Int, day: Day) -> List<Int> {
  var passed = u32(0)
  present(records, index, paddock, day, edit passed)
}

fn groups_where(records: Records, test: fn(Group) -> Bool) -> List<Int> {
  List.filled_by(records.groups.size, id => id).filter(id => test(records.groups[id]))
}

test "it finds what a search of every group does, once each" (world: World, step: u8) {
  records = records_of(world.stays())
  index = records.index
  for paddock in 0..records.paddock_count() {
    var passed = u32(0), listed = Set<Int>()
    for day in -40..130 {
      expected = groups_where(records, group => {
        Int(group.paddock) == paddock and group.stay.first <= day <= group.stay.last
      })

      expect all_present(records, index, paddock, i32(day)) == expected
      if day % (Int(step) % 20 + 1) != 0 { continue }
      expect present(records, index, paddock, i32(day), edit passed)
        == expected.filter(id => not listed.has(id))
      listed.extend(expected)
    }
  }

  for day in index.days.first..=index.days.last {
    expect index.arriving(day).map(arrival => Int(arrival.id))
      == groups_where(records, group => group.stay.first == day)
  }

  expect index.by_day.items.size == records.groups.size
}

test "a paddock has a key for each week that a group covers" {
  var all = List.filled_by(70, day => stay("A", "yard", i32(day), i32(day)))
  all.extend([stay("B", "creek", 7, 21), stay("C", "creek", 7, 21), stay("D", "creek", 69, 69)])
  index = records_of(all).index
  weeks = List.filled_by(11, week => u32(week))
  expect weeks.filter(week => index.starts.get(PaddockId(1), week) is not none) == [1, 2, 3, 9]
}

test "stays that span the whole calendar take few keys, and are found" {
  records = records_of([
    stay("A", "creek", stays.first_day, stays.last_day),
    stay("B", "creek", 0, stays.last_day),
    stay("C", "creek", stays.last_day, stays.last_day),
  ])

  index = records.index
  expect index.weeks.of(stays.last_day) == 2
  expect all_present(records, index, 0, stays.first_day) == [0]
  expect all_present(records, index, 0, 5000) == [0, 1]
  expect all_present(records, index, 0, stays.last_day) == [0, 1, 2]
}

test "there may be no groups" { expect records_of([]).index.by_paddock.items.is_empty() }

test "many paddocks can be searched at once" {
  records = records_of(List.filled_by(200, n => stay("A", "p{n}", i32(n % 3 * 9), i32(n % 3 * 9))))
  var passed = List.filled(200, u32(0))
  paddocks = List.filled_by(200, n => PaddockId(u32(199 - n)))
  present = records.index.present(records.groups, paddocks, 9, edit passed)
  found = present.map(each => (Int(each.at), Int(each.id)))
  expect found == List.filled_by(200, at => (at, 199 - at)).filter(each => each.1 % 3 == 1)
}
