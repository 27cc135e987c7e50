// Why both copies of the legs have just the legs that were given.
part of legs

spec fn is_by_animal(all: [(AnimalId, Leg)], sorted: Buckets<Leg>) -> Bool {
  opaque

  sorted.places.size == all.size
    and sorted.origins.size == sorted.items.size
    and (every i, k in sorted.places { 0 <= k < sorted.items.size and sorted.origins[k] == i })
    and every k, i in sorted.origins {
      all.get(i) is some((animal, leg))
        and sorted.has_place(Int(animal), k)
        and sorted.items[k] == leg
    }
}

spec fn is_by_first(all: [(AnimalId, Leg)], sorted: Buckets<Member>) -> Bool {
  sorted.places.size == all.size
    and sorted.origins.size == sorted.items.size
    and (every i, k in sorted.places { 0 <= k < sorted.items.size and sorted.origins[k] == i })
    and every k, i in sorted.origins {
      all.get(i) is some((animal, leg))
        and sorted.has_place(leg.first, k)
        and sorted.items[k].animal == animal
        and sorted.items[k].first_low_byte == leg.first % 256
        and sorted.items[k].length == leg.length
    }
}

spec fn is_continued(all: [(AnimalId, Leg)], continued: Bits) -> Bool {
  every group: Int {
    continued.holds(group) == any (_, leg) in all { leg.covers(group) and leg.covers(group + 1) }
  }
}

proof fn group_has_member(
  all: [(AnimalId, Leg)],
  by_first: Buckets<Member>,
  continued: Bits,
  group: Size,
) {
  require is_by_first(all, by_first), is_continued(all, continued)
  require by_first.items_in(group).size > 0 or continued.holds(group - 1)
  claim has_member(all, group)

  if by_first.items_in(group).size > 0 {
    prove all[by_first.origins[by_first.bounds[group]]].1.first == group
  }
}

proof fn candidate_has_its_leg(legs: Legs, near: Size, first: Size, k: Int) {
  require near - max_length < first <= near < legs.by_first.bounds.size - 1
  require legs.by_first.bounds[first] <= k < legs.by_first.bounds[near + 1]
  claim legs.is_leg_of(legs.by_first.items[k], near)

  (animal, leg) = legs.all[legs.by_first.origins[k]]
  if legs.has_one(Int(animal)) {
    prove every i, (each, other) in legs.all {
      if each == animal { other == leg }
    } by {
      prove legs.by_animal.places[legs.by_first.origins[k]] == legs.by_animal.bounds[Int(animal)]
    }
  }
}
