// Decides which herds to examine first.
import ./records { AnimalId, HerdId, Records }
import ./stays { Day }

pub data ExposedHerd { herd: HerdId, first_exposed: Day, contact_count: u32 }

pub fn contact_count(herds: [ExposedHerd]) -> Int { herds.sum(each => Int(each.contact_count)) }

// Finds each herd's first exposure. `sizes` leaves out the sick animal.
pub type Tally {
  sizes: List<u32>,
  first_exposures: List<Day?>,
  possible_count: Int,
  pub readonly found_count: Int = 0,
}

pub fn Tally.new(records: Records, sick: AnimalId) -> Tally {
  var sizes = List.filled_by(records.herd_count(), at => u32(records.herd_size(HerdId(u32(at)))))
  sizes[Int(sick.herd)] -= 1
  possible_count = sizes.count(size => size > 0)
  Tally { first_exposures: List.filled(sizes.size, none), sizes, possible_count }
}

// The days must come in order.
pub fn Tally.add(edit self, records: Records, contacts: [AnimalId], day: Day) {
  if @found_count == @possible_count { return }
  for animal in contacts { records.animals.prefetch(Int(animal)) }
  for animal in contacts {
    edit first = @first_exposures[Int(animal.herd)]
    if first is none { (first, @found_count) = (day, @found_count + 1) }
  }
}

// Returns the herds that have contacts, in the order to examine them.
pub fn Tally.ranked(self, records: Records, unexposed: [AnimalId]) -> List<ExposedHerd> {
  var counts = copy @sizes, herds = List<ExposedHerd>()
  for animal in unexposed { counts[Int(animal.herd)] -= 1 }
  for at, day in @first_exposures {
    first_exposed = day else continue
    herds.push(ExposedHerd { herd: HerdId(u32(at)), first_exposed, contact_count: counts[at] })
  }

  rank(records, herds)
}

// Does the same, with the counts of another trace that has the same contacts.
pub fn Tally.ranked_like(self, records: Records, other: [ExposedHerd]) -> List<ExposedHerd> {
  herds = other.map(each => {
    first_exposed = @first_exposures[Int(each.herd)] else panic("the traces have the same herds")
    ExposedHerd { ..each, first_exposed }
  })

  rank(records, herds)
}

// The disease has had longest to spread in the herd that was exposed first, so that one leads. A
// tie goes to the herd with more contacts.
fn rank(records: Records, take herds: List<ExposedHerd>) -> List<ExposedHerd> {
  herds.sorted_by(each => {
    (each.first_exposed, -Int(each.contact_count), records.herd_name(each.herd))
  })
}
