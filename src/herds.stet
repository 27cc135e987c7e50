// Decides which herds to examine first.
import ./records { AnimalId, HerdId, Records }
import ./stays { Day }

pub data ExposedHerd { herd: HerdId, first_exposed: Day, contact_count: u32 }

// Finds each herd's first exposure. `waiting` counts the herds that could have one and haven't yet.
pub type Tally { sizes: List<u32>, first_exposures: List<Day?>, waiting: Int }

pub fn Tally.new(records: Records, sick: AnimalId) -> Tally {
  var sizes = List.filled_by(records.herd_count(), at => u32(records.herd_size(HerdId(u32(at)))))
  sizes[Int(sick.herd)] -= 1
  Tally {
    first_exposures: List.filled(sizes.size, none),
    waiting: sizes.count(size => size > 0),
    sizes,
  }
}

// The days must come in order.
pub fn Tally.add(edit self, records: Records, contacts: [AnimalId], day: Day) {
  if @waiting == 0 { return }
  for animal in contacts { records.animals.prefetch(Int(animal)) }
  for animal in contacts {
    edit first = @first_exposures[Int(animal.herd)]
    if first is none { (first, @waiting) = (day, @waiting - 1) }
  }
}

// Returns the herds that have contacts. The disease has had longest to spread in the herd that was
// exposed first, so that one leads. A tie goes to the herd with more contacts.
pub fn Tally.ranked(self, records: Records, unexposed: [AnimalId]) -> List<ExposedHerd> {
  var counts = copy @sizes, herds = List<ExposedHerd>()
  for animal in unexposed { counts[Int(animal.herd)] -= 1 }
  for at, day in @first_exposures {
    first_exposed = day else continue
    herds.push(ExposedHerd { herd: HerdId(u32(at)), first_exposed, contact_count: counts[at] })
  }

  herds.sorted_by(
    each => (each.first_exposed, -Int(each.contact_count), records.herd_name(each.herd))
  )
}
