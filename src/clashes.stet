// Finds the tags that are in two herds at once, and so may stand for two animals.
//
// One tag is taken for one animal, so that a sale keeps its chain. If it were really two, the
// exposure of one would be listed under the other's herd.
part proofs/clashes

import parallel
import ./groups { Group }
import ./legs { Leg, is_kept }
import ./records { AnimalId, HerdId, Records }
import ./stays { Day, Span, includes }

// The animal has a stay in each herd that includes both `day` and the day after it. Sharing one day
// is only a hand-over.
pub data Clash { animal: AnimalId, herd: HerdId, other_herd: HerdId, day: Day }

pub spec fn Clash.is_in(self, records: Records) -> Bool {
  @herd != @other_herd
    and spends_night(records, @animal, @herd, @day)
    and spends_night(records, @animal, @other_herd, @day)
}

spec fn spends_night(records: Records, animal: AnimalId, herd: HerdId, day: Day) -> Bool {
  any id, group in records.groups {
    is_kept(records.legs.all, Int(animal), herd, id)
      and includes(group.stay, day)
      and (includes(group.stay, day + 1) or group.stay.last == stays.last_day)
  }
}

pub spec fn has_none(records: Records) -> Bool {
  every clash: Clash { not clash.is_in(records) }
}

type HerdStay { herd: HerdId, days: Span }

// Returns one clash for each animal that has any, in the order of their first rows.
pub fn find_all(records: Records) -> List<Clash> {
  claim every clash in result { clash.is_in(records) }
  claim every clash: Clash {
    if clash.is_in(records) {
      any each in result { each.animal == clash.animal }
    }
  }

  claim every k in 1..result.size { Int(result[k - 1].animal) < Int(result[k].animal) }

  found = parallel.filled_by(records.animals.size, number => find(records, AnimalId(number)))
  prove every clash: Clash {
    if clash.is_in(records) {
      found.get(Int(clash.animal)) is some(some(each)) and each.animal == clash.animal
    }
  }

  prove every number, each in found {
    if each is some(clash) { Int(clash.animal) == number }
  }

  found.filter_map(clash => clash)
}

fn find(records: Records, animal: AnimalId) -> Clash? {
  claim match result {
    some(clash) => clash.animal == animal and clash.is_in(records)
    none => every clash: Clash { clash.animal != animal or not clash.is_in(records) }
  }

  if records.legs.of(animal).all(leg => leg.herd == animal.herd) {
    prove every (each, leg) in records.legs.all {
      each != animal or leg.herd == records.animals[animal].herd
    }

    return none
  }

  var own = stays_of(records, animal)
  own.sort_by_int(stay => stay.days.first)
  proof stays_have_the_nights(records, animal, own)
  find_in_sorted(animal, own)
}

fn stays_of(records: Records, animal: AnimalId) -> List<HerdStay> {
  claim every stay: HerdStay { result.has(stay) == has_stay(records, animal, stay) }

  legs = records.legs.of(animal)
  var own = List<HerdStay>()
  for done, leg in legs {
    invariant every stay: HerdStay {
      own.has(stay) == any k in 0..done { is_on_leg(records.groups, legs[k], stay) }
    }

    add_stays(edit own, records.groups, leg)
  }

  own
}

inline fn add_stays(edit own: List<HerdStay>, groups: [Group], leg: Leg) {
  claim every stay: HerdStay {
    own.has(stay) == ((old own).has(stay) or is_on_leg(groups, leg, stay))
  }

  for id in leg.first..leg.end() { own.push(HerdStay { herd: leg.herd, days: groups[id].stay }) }
}

// A stay only has to be compared with the earlier one that ends last. If that's in its own herd,
// any other that it clashes with would have clashed with that one too.
fn find_in_sorted(animal: AnimalId, own: [HerdStay]) -> Clash? {
  proved require own.sorted((a, b) => a.days.first < b.days.first)
  claim match result {
    some(clash) => clash.animal == animal and clash.is_among(own)
    none => every clash: Clash { not clash.is_among(own) }
  }

  var last_to_end = try own.first()
  for done, next in own {
    invariant any k in 0..max(done, 1) { own[k] == last_to_end }
    invariant every k in 0..done { own[k].days.last <= last_to_end.days.last }

    // No two of the stays so far clash.
    invariant every j in 0..done {
      every i in 0..done { not are_at_odds(own[i], own[j]) }
    }

    day = next.days.first
    is_shared = next.days.includes_night_after(day) and last_to_end.days.includes_night_after(day)
    if is_shared and next.herd != last_to_end.herd {
      return Clash { animal, herd: last_to_end.herd, other_herd: next.herd, day }
    }

    if next.days.last > last_to_end.days.last { last_to_end = next }
  }

  none
}
