// Why both copies of the legs have just the legs that were given.
part of legs

spec fn is_by_animal(all: [(AnimalId, Leg)], sorted: Buckets<Leg>) -> Bool {
  opaque

  sorted.places.size == all.size
    and sorted.origins.size == sorted.items.size
    and (every i, k in sorted.places { 0 <= k < sorted.items.size and sorted.origins[k] == i })
    and every k, i in sorted.origins {
      all.get(i) is some((animal, leg))
        and sorted.has_place(Int(animal), k)
        and sorted.items[k] == leg
    }
}

spec fn is_by_first(all: [(AnimalId, Leg)], sorted: Buckets<Member>) -> Bool {
  sorted.places.size == all.size
    and sorted.origins.size == sorted.items.size
    and (every i, k in sorted.places { 0 <= k < sorted.items.size and sorted.origins[k] == i })
    and every k, i in sorted.origins {
      all.get(i) is some((animal, leg))
        and sorted.has_place(leg.first, k)
        and sorted.items[k].animal == animal
        and sorted.items[k].first_low_byte == leg.first % 256
        and sorted.items[k].length == leg.length
    }
}

spec fn is_continued(all: [(AnimalId, Leg)], continued: Bits) -> Bool {
  every group: Int {
    continued.holds(group) == any (_, leg) in all { leg.covers(group) and leg.covers(group + 1) }
  }
}

proof fn one_more_is_continued(
  all: [(AnimalId, Leg)],
  done: Int,
  before: Bits,
  after: Bits,
  bits: u64,
) {
  require 0 <= done < all.size, is_continued(all[..done], before)
  require every n in 0..64 { has_bit(bits, n) == (n < all[done].1.length - 1) }
  require every n: Int {
    after.holds(n) == (has_bit(bits, n - all[done].1.first) or before.holds(n))
  }

  claim is_continued(all[..done + 1], after)

  prove all[..done + 1][done] == all[done]
  prove every i, row in all[..done] { all[..done + 1][i] == row }
}

proof fn group_has_member(
  all: [(AnimalId, Leg)],
  by_first: Buckets<Member>,
  continued: Bits,
  group: Size,
) {
  require is_by_first(all, by_first), is_continued(all, continued)
  require by_first.items_in(group).size > 0 or continued.holds(group - 1)
  claim has_member(all, group)

  if by_first.items_in(group).size > 0 {
    prove all[by_first.origins[by_first.bounds[group]]].1.first == group
  }
}

proof fn bucket_has_legs(all: [(AnimalId, Leg)], sorted: Buckets<Leg>, animal: Int) {
  require is_by_animal(all, sorted)
  claim every group: Int {
    is_member(all, animal, group) == any leg in sorted.items_in(animal) { leg.covers(group) }
  }

  own = sorted.items_in(animal)
  prove every i, (each, leg) in all {
    if Int(each) == animal { own.has(leg) }
  } by {
    prove own[sorted.places[i] - sorted.bounds[animal]] == leg
  }

  prove every j, leg in own {
    any (each, other) in all { Int(each) == animal and other == leg }
  } by {
    row = all[sorted.origins[sorted.bounds[animal] + j]]
    prove Int(row.0) == animal and row.1 == leg
  }
}

proof fn candidate_has_its_leg(legs: Legs, near: Size, first: Size, k: Int) {
  require near - max_length < first <= near < legs.by_first.bounds.size - 1
  require legs.by_first.bounds[first] <= k < legs.by_first.bounds[near + 1]
  claim legs.is_leg_of(legs.by_first.items[k], near)

  member = legs.by_first.items[k]
  (animal, leg) = legs.all[legs.by_first.origins[k]]
  prove first <= leg.first <= near
  prove (near - member.first_low_byte).floor_mod(256) == near - leg.first
  prove every group: Int { member.covers(near, group) == leg.covers(group) }
  bucket_has_legs(legs.all, legs.by_animal, Int(animal))
  if legs.has_one(Int(animal)) {
    prove every i, (each, other) in legs.all {
      if each == animal { other == leg }
    } by {
      prove legs.by_animal.places[i] == legs.by_animal.bounds[Int(animal)]
      prove legs.by_animal.places[legs.by_first.origins[k]] == legs.by_animal.bounds[Int(animal)]
    }
  }
}
