// Counting the contacts in each herd.
part of herds

pub spec fn total(herds: [ExposedHerd]) -> Int { herds.sum(each => Int(each.contact_count)) }

spec fn has_counts_of(records: Records, marked: [Bool], sizes: [u32]) -> Bool {
  sizes.size == records.herd_sizes.size
    and every herd, size in sizes { size == count_in(records.animals, marked, herd) }
}

// The list has each animal once that's marked before but not after, and no mark is new.
pub spec fn is_difference(animals: [AnimalId], before: [Bool], after: [Bool]) -> Bool {
  before.size == after.size
    and is_distinct(animals)
    and (every animal in animals { before.get(Int(animal)) == true })
    and every number, is_marked in after {
      is_marked == (before[number] and not has_animal(animals, number))
    }
}

pub proof fn nobody_is_exposed_in_no_time(records: Records, assumption: Assumption) {
  require assumption.until < assumption.since
  claim are_right(records, assumption, [])
  claim every animal: Int { not is_contact(records, assumption, animal) }

  contagion.nobody_is_exposed_before_the_start(records, assumption)
}

proof fn first_exposure_is_unique(
  records: Records,
  assumption: Assumption,
  herd: Int,
  one: Day,
  other: Day,
) {
  require is_first_exposure(records, assumption, herd, one)
  require is_first_exposure(records, assumption, herd, other)
  claim one == other

  (earlier, later) = (min(one, other), max(one, other))
  prove every number in 0..records.animals.size {
    if earlier < later and is_exposed_by(records, assumption, number, earlier) {
      is_exposed_by(records, assumption, number, later - 1)
    }
  }
}

proof fn unmark(animals: [Animal], marked: [Bool], number: Int) {
  require marked.size == animals.size, 0 <= number < marked.size, marked[number]
  claim every herd: Int {
    count_in(animals, marked.with_item_at(number, false), herd)
      == count_in(animals, marked, herd) - Int(is_in(animals, number, herd))
  } by {
    fewer = marked.with_item_at(number, false)
    count_differs_at(
      range_list(0, animals.size),
      number,
      n => marked.get(n) == true and is_in(animals, n, herd),
      n => fewer.get(n) == true and is_in(animals, n, herd),
    )
  }
}

// Only a herd that has animals gets a day. So once as many have days as have animals, they all do.
proof fn all_are_found(tally: Tally, records: Records) {
  require tally.is_for(records), tally.found_count == tally.possible_count
  claim every number in 0..records.animals.size {
    if is_listable(records, tally.assumption, number) { tally.has(records, number) }
  }

  prove every number, animal in records.animals {
    if is_listable(records, tally.assumption, number) { tally.sizes[Int(animal.herd)] > 0 }
  }
}

// The herds' counts add up to the number of contacts.
pub proof fn counts_add_up(animals: [Animal], marked: [Bool], herds: [ExposedHerd]) {
  require marked.size == animals.size, has_right_counts(animals, marked, herds)
  claim total(herds) == marked.count_of(true)

  first_counts_add_up(animals, marked, herds, herds.size)
}

spec fn is_in_first(animals: [Animal], number: Int, herds: [ExposedHerd], count: Int) -> Bool {
  any k, each in herds { k < count and is_in(animals, number, Int(each.herd)) }
}

proof fn first_counts_add_up(animals: [Animal], marked: [Bool], herds: [ExposedHerd], count: Int) {
  require has_right_counts(animals, marked, herds), 0 <= count <= herds.size
  decreases count
  claim total(herds[..count]) == range_list(0, animals.size)
    .count(n => marked.get(n) == true and is_in_first(animals, n, herds, count))

  if count > 0 {
    first_counts_add_up(animals, marked, herds, count - 1)
    herd = Int(herds[count - 1].herd)
    prove every size in 0..animals.size + 1 {
      range_list(0, size)
          .count(n => marked.get(n) == true and is_in_first(animals, n, herds, count))
        == range_list(0, size)
            .count(n => marked.get(n) == true and is_in_first(animals, n, herds, count - 1))
          + range_list(0, size).count(n => marked.get(n) == true and is_in(animals, n, herd))
    }
  }
}
