// Decides which herds to examine first.
part proofs/herds

import ./contagion { Assumption, is_contact, is_contagious, is_exposed_by, is_listable, is_listed }
import ./direct { listables }
import ./records { Animal, AnimalId, HerdId, Records, count_in, has_animal, is_distinct, is_in }
import ./stays { Day }

// `contagious_count` is how many of the contacts are contagious by the last day traced.
pub data ExposedHerd { herd: HerdId, first_exposed: Day, contact_count: u32, contagious_count: u32 }

// Says, for each animal, whether it's a contact that the report lists.
pub spec fn contacts(records: Records, assumption: Assumption) -> [Bool] {
  range_list(0, records.animals.size).map(animal => is_listed(records, assumption, animal))
}

// Says, for each animal, whether it's one of those, and is contagious by the last day traced.
pub spec fn contagious_contacts(records: Records, assumption: Assumption) -> [Bool] {
  range_list(0, records.animals.size).map(animal => {
    is_listable(records, assumption, animal)
      and is_contagious(records, assumption, animal, assumption.until)
  })
}

pub spec fn has_contagious_counts(
  records: Records,
  assumption: Assumption,
  herds: [ExposedHerd],
) -> Bool {
  opaque

  every each in herds {
    each.contagious_count
      == count_in(records.animals, contagious_contacts(records, assumption), Int(each.herd))
  }
}

// Each contact's herd is listed, no herd is listed twice, and each has its number of contacts.
pub spec fn has_right_counts(animals: [Animal], marked: [Bool], herds: [ExposedHerd]) -> Bool {
  opaque

  (every number, animal in animals {
    if marked.get(number) == true {
      any each in herds { each.herd == animal.herd }
    }
  })
    and (every j in 0..herds.size {
      every i in 0..j { herds[i].herd != herds[j].herd }
    })
    and every each in herds {
      each.contact_count == count_in(animals, marked, Int(each.herd))
    }
}

// Of the herd's animals that may be listed, one can have been exposed by the day, and none sooner.
// The trace goes as far as that day.
pub spec fn is_first_exposure(
  records: Records,
  assumption: Assumption,
  herd: Int,
  day: Int,
) -> Bool {
  day <= assumption.until
    and is_herd_exposed_by(records, assumption, herd, day)
    and not is_herd_exposed_by(records, assumption, herd, day - 1)
}

spec fn is_herd_exposed_by(records: Records, assumption: Assumption, herd: Int, day: Int) -> Bool {
  opaque

  any number, animal in records.animals {
    Int(animal.herd) == herd
      and is_listable(records, assumption, number)
      and is_exposed_by(records, assumption, number, day)
  }
}

// Herds go by earliest exposure, and then by most contacts.
spec fn is_ranked(herds: [ExposedHerd]) -> Bool {
  every j in 0..herds.size {
    every i in 0..j {
      herds[i].first_exposed < herds[j].first_exposed
        or herds[i].first_exposed == herds[j].first_exposed
          and herds[i].contact_count >= herds[j].contact_count
    }
  }
}

// These are the herds to examine, with their true days and counts.
pub spec fn are_right(records: Records, assumption: Assumption, herds: [ExposedHerd]) -> Bool {
  opaque

  has_right_counts(records.animals, contacts(records, assumption), herds)
    and has_contagious_counts(records, assumption, herds)
    and is_ranked(herds)
    and every each in herds {
      is_first_exposure(records, assumption, Int(each.herd), each.first_exposed)
    }
}

// Right answers have the same herds, days and counts, so the two searches can't disagree.
pub proof fn right_answers_agree(
  records: Records,
  assumption: Assumption,
  one: [ExposedHerd],
  other: [ExposedHerd],
) {
  require are_right(records, assumption, one), are_right(records, assumption, other)
  claim every each in one { other.has(each) } by {
    prove any number, animal in records.animals {
      animal.herd == each.herd and is_listed(records, assumption, number)
    }

    prove every same in other {
      if same.herd == each.herd { same == each }
    } by {
      first_exposure_is_unique(
        records,
        assumption,
        Int(each.herd),
        each.first_exposed,
        same.first_exposed,
      )
      prove same.contact_count == each.contact_count
      prove same.contagious_count == each.contagious_count
    }
  }
}

pub fn contact_count(herds: [ExposedHerd]) -> Int {
  claim result == total(herds)

  herds.sum(each => Int(each.contact_count))
}

// Finds each herd's first exposure. That and `sizes` are only of the animals that may be listed.
pub type Tally {
  pub readonly assumption: ProofOnly<Assumption>,
  pub readonly listable: List<Bool>,  // for each animal
  sizes: List<u32>,
  first_exposures: List<Day?>,
  possible_count: Int,
  pub readonly found_count: Int = 0,
}
  claim @first_exposures.size == @sizes.size
  claim @possible_count == @sizes.count(size => size > 0)
  claim @found_count == @first_exposures.count(first => first is not none)

// The sizes are those of the records, and each day that has been found is right.
pub spec fn Tally.is_for(self, records: Records) -> Bool {
  @listable == listables(records, @assumption)
    and has_counts_of(records, @listable, @sizes)
    and every herd, first in @first_exposures {
      if first is some(day) { is_first_exposure(records, @assumption, herd, day) }
    }
}

// The animal's herd has its day.
pub spec fn Tally.has(self, records: Records, number: Int) -> Bool {
  records.animals.get(number) is some(animal)
    and @first_exposures.get(Int(animal.herd)) is some(some(_))
}

// Every listed contact that's exposed by the day is in a herd that has its day.
pub spec fn Tally.has_all_by(self, records: Records, day: Int) -> Bool {
  every number in 0..records.animals.size {
    if is_listable(records, @assumption, number)
        and is_exposed_by(records, @assumption, number, day) {
      @has(records, number)
    }
  }
}

pub fn Tally.new(records: Records, assumption: Assumption) -> Tally {
  claim result.assumption == assumption and result.is_for(records)

  listable = direct.find_listable(records, assumption)
  var left_out = List<AnimalId>()
  for number, may_list in listable {
    if not may_list { left_out.push(AnimalId(number)) }
  }

  spec everyone = records.animals.map(_ => true)
  sizes = without(records, records.herd_sizes, left_out, proof_only(everyone), proof_only(listable))
  possible_count = sizes.count(size => size > 0)
  first_exposures = List<Day?>.filled(sizes.size, none)
  Tally { assumption: proof_only(assumption), listable, first_exposures, sizes, possible_count }
}

// The days must come in order.
pub fn Tally.add(edit self, records: Records, newcomers: [AnimalId], day: Day) {
  proved require @is_for(records), @has_all_by(records, day - 1), day <= @assumption.until
  proved require every animal in newcomers {
    Int(animal) < records.animals.size and is_exposed_by(records, @assumption, Int(animal), day)
  }

  claim @is_for(records)
  claim every animal in newcomers {
    if is_listable(records, @assumption, Int(animal)) { @has(records, Int(animal)) }
  }

  claim every number in 0..records.animals.size {
    @has(records, number) or not (old self).has(records, number)
  }

  if @found_count == @possible_count {
    proof all_are_found(self, records)
    return
  }

  for animal in newcomers { records.animals.prefetch(Int(animal)) }
  spec before = self
  for done, animal in newcomers {
    invariant every herd, first in @first_exposures {
      (first == before.first_exposures[herd] or before.first_exposures[herd] is none)
        and if first is some(found) { is_first_exposure(records, @assumption, herd, found) }
    }

    invariant every k in 0..done {
      @first_exposures.get(Int(records.animals[Int(newcomers[k])].herd)) is some(some(_))
        or not @listable[Int(newcomers[k])]
    }

    edit first = @first_exposures[Int(animal.herd)]
    if first is none and @listable[Int(animal)] {
      prove is_first_exposure(records, @assumption, Int(records.animals[Int(animal)].herd), day)
      (first, @found_count) = (day, @found_count + 1)
    }
  }
}

// Returns the herds that have contacts, in the order to examine them. `incubating` has the contacts
// that aren't contagious by the last day traced. Both lists have only animals that may be listed.
pub fn Tally.ranked(
  self,
  records: Records,
  unexposed: [AnimalId],
  incubating: [AnimalId],
) -> List<ExposedHerd> {
  proved require @is_for(records), @has_all_by(records, @assumption.until)
  spec everyone = listables(records, @assumption)
  spec exposed = contacts(records, @assumption)
  spec contagious = contagious_contacts(records, @assumption)
  proved require is_difference(unexposed, everyone, exposed)
  proved require is_difference(incubating, exposed, contagious)
  claim are_right(records, @assumption, result)

  counts = without(records, @sizes, unexposed, proof_only(everyone), proof_only(exposed))
  contagious_counts =
    without(records, counts, incubating, proof_only(exposed), proof_only(contagious))
  var herds = List<ExposedHerd>()
  for at, day in @first_exposures {
    invariant every each in herds {
      Int(each.herd) < at
        and each.contact_count == counts[Int(each.herd)]
        and each.contagious_count == contagious_counts[Int(each.herd)]
        and @first_exposures[Int(each.herd)] == each.first_exposed
    }

    invariant every j in 0..herds.size {
      every i in 0..j { herds[i].herd != herds[j].herd }
    }

    invariant every herd in 0..at {
      @first_exposures[herd] is none or any each in herds { Int(each.herd) == herd }
    }

    first_exposed = day else continue
    herds.push(ExposedHerd {
      herd: HerdId(u32(at)),
      first_exposed,
      contact_count: counts[at],
      contagious_count: contagious_counts[at],
    })
  }

  rank(records, herds, @assumption)
}

// Returns the herds in the order to examine them, with this tally's days and the counts of another
// trace that has the same contacts.
pub fn Tally.ranked_like(self, records: Records, other: [ExposedHerd]) -> List<ExposedHerd> {
  proved require @is_for(records)
  spec may_trust = has_right_counts(records.animals, contacts(records, @assumption), other)
    and has_contagious_counts(records, @assumption, other)
  claim if may_trust { are_right(records, @assumption, result) }

  herds = other.map(each => {
    first_exposed = @first_exposures[Int(each.herd)] else panic("the traces have the same herds")
    ExposedHerd { ..each, first_exposed }
  })

  rank(records, herds, @assumption)
}

// Takes the animals from their herds' counts.
fn without(
  records: Records,
  sizes: [u32],
  animals: [AnimalId],
  _before: ProofOnly<List<Bool>>,
  _after: ProofOnly<List<Bool>>,
) -> List<u32> {
  proved require _before.size == records.animals.size, is_difference(animals, _before, _after)
  proved require every herd, size in sizes { size == count_in(records.animals, _before, herd) }
  claim result.size == sizes.size
  claim every herd, count in result { count == count_in(records.animals, _after, herd) }

  var counts = copy sizes
  spec var marked = _before
  for done, animal in animals {
    invariant every herd, count in counts { count == count_in(records.animals, marked, herd) }
    invariant marked.size == _before.size and every number, is_marked in marked {
      is_marked == (_before[number] and every k in 0..done { Int(animals[k]) != number })
    }

    counts[Int(animal.herd)] -= 1
    proof unmark(records.animals, marked, Int(animal))
    spec marked = marked.with_item_at(Int(animal), false)
  }

  prove marked == _after
  counts
}

// The disease has had longest to spread in the herd that was exposed first, so that one leads. A
// tie goes to the herd with more contacts.
fn rank(
  records: Records,
  herds: [ExposedHerd],
  _assumption: ProofOnly<Assumption>,
) -> List<ExposedHerd> {
  spec has_counts = has_right_counts(records.animals, contacts(records, _assumption), herds)
    and has_contagious_counts(records, _assumption, herds)
  proved require every each in herds {
    is_first_exposure(records, _assumption, Int(each.herd), each.first_exposed)
  }

  claim if has_counts { are_right(records, _assumption, result) }

  sorted = herds.sorted_by(each => {
    (each.first_exposed, -Int(each.contact_count), records.herd_name(each.herd))
  })

  prove is_ranked(sorted)
  sorted
}
