// Finds the tags that are in two herds at once, and so may stand for two animals.
//
// One tag is taken for one animal, so that a sale keeps its chain. If it were really two, the
// exposure of one would be listed under the other's herd.
import parallel
import ./records { AnimalId, HerdId, Records }
import ./stays { Day, Span }

// The animal has a stay in each herd that includes both `day` and the day after it. Sharing one day
// is only a hand-over.
pub data Clash { animal: AnimalId, herd: HerdId, other_herd: HerdId, day: Day }

type HerdStay { herd: HerdId, days: Span }

// Returns one clash for each animal that has any, in the order of their first rows.
pub fn find_all(records: Records) -> List<Clash> {
  found = parallel.filled_by(records.animals.size, number => find(records, AnimalId(number)))
  found.filter_map(clash => clash)
}

fn find(records: Records, animal: AnimalId) -> Clash? {
  if records.legs.of(animal).all(leg => leg.herd == animal.herd) { return none }
  var own = stays_of(records, animal)
  own.sort_by_int(stay => stay.days.first)

  // A stay only has to be compared with the earlier one that ends last. If that's in its own herd,
  // any other that it clashes with would have clashed with that one too.
  var last_to_end = own[0]
  for next in own {
    day = next.days.first
    is_shared = next.days.includes_night_after(day) and last_to_end.days.includes_night_after(day)
    if is_shared and next.herd != last_to_end.herd {
      return Clash { animal, herd: last_to_end.herd, other_herd: next.herd, day }
    }

    if next.days.last > last_to_end.days.last { last_to_end = next }
  }

  none
}

fn stays_of(records: Records, animal: AnimalId) -> List<HerdStay> {
  var own = List<HerdStay>()
  for leg in records.legs.of(animal) {
    for group in records.groups[leg.first..leg.end()] {
      own.push(HerdStay { herd: leg.herd, days: group.stay })
    }
  }

  own
}
