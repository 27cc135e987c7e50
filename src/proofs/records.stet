// Why the legs that are cut from a batch's runs have just its stays.
part of records

// The numbers go up by one for `length` stops from this one.
spec fn is_run(renumbered: [Renumbered], stop: Int, length: Int) -> Bool {
  0 <= stop < stop + length <= renumbered.size and every k in stop..stop + length {
    renumbered[k].number == renumbered[stop].number + k - stop
  }
}

spec fn are_in_runs(renumbered: [Renumbered]) -> Bool {
  every stop, each in renumbered { is_run(renumbered, stop, each.length) }
}

// Each stop has the number of a group with its paddock and its dates.
spec fn are_numbers_of(
  batch: Batch,
  paddocks: [u32],
  groups: [Group],
  renumbered: [Renumbered],
) -> Bool {
  renumbered.size == batch.route.size and every k, each in renumbered {
    groups.get(each.number) is some(group)
      and is_renamed(batch.groups.all[batch.route[k].group], paddocks, group)
  }
}

spec fn visits(renumbered: [Renumbered], first: Int, end: Int, id: Int) -> Bool {
  any k, each in renumbered { first <= k < end and each.number == id }
}

// The animal has joined the groups at the stops first..end in this herd, and that's the only
// change.
spec fn has_run(
  before: [(AnimalId, Leg)],
  all: [(AnimalId, Leg)],
  animal: Int,
  herd: HerdId,
  renumbered: [Renumbered],
  first: Int,
  end: Int,
) -> Bool {
  every other: Int {
    every other_herd: HerdId, id: Int {
      is_kept(all, other, other_herd, id)
        == (is_kept(before, other, other_herd, id)
          or other == animal and other_herd == herd and visits(renumbered, first, end, id))
    }
  }
}

spec fn listing_visits(batch: Batch, renumbered: [Renumbered], listing: Int, id: Int) -> Bool {
  batch.listings.get(listing) is some(own) and any k, run in batch.runs {
    runs_start(batch.listings, listing) <= k < own.runs_end
      and visits(renumbered, run.first, run.end, id)
  }
}

// The first `count` listings have been added, and nothing else has changed.
spec fn has_listings(
  before: [(AnimalId, Leg)],
  all: [(AnimalId, Leg)],
  batch: Batch,
  animals: [u32],
  herds: [u32],
  renumbered: [Renumbered],
  count: Int,
) -> Bool {
  every animal: Int {
    every herd: HerdId, id: Int {
      is_kept(all, animal, herd, id)
        == (is_kept(before, animal, herd, id) or any listing, number in animals {
          listing < count
            and number == animal
            and has_herd(batch, herds, listing, herd)
            and listing_visits(batch, renumbered, listing, id)
        })
    }
  }
}

proof fn one_more_leg(
  before: [(AnimalId, Leg)],
  all: [(AnimalId, Leg)],
  animal: AnimalId,
  renumbered: [Renumbered],
  first: Int,
  next: Int,
  leg: Leg,
) {
  require first <= next, has_run(before, all, Int(animal), leg.herd, renumbered, first, next)
  require is_run(renumbered, next, leg.length), leg.first == renumbered[next].number
  claim has_run(
    before,
    all + [(animal, leg)],
    Int(animal),
    leg.herd,
    renumbered,
    first,
    next + leg.length,
  )
  claim renumbered[next + leg.length - 1].number == leg.first + leg.length - 1

  prove every id: Int {
    if leg.covers(id) { visits(renumbered, next, next + leg.length, id) }
  } by {
    prove renumbered[next + id - leg.first].number == id
  }
}

proof fn listings_give_stays(
  old_legs: [(AnimalId, Leg)],
  old_groups: [Group],
  all: [(AnimalId, Leg)],
  groups: [Group],
  batch: Batch,
  numbering: Numbering,
  renumbered: [Renumbered],
  animal: Int,
  herd: HerdId,
  group: Group,
) {
  require Int.min_value() <= animal <= Int.max_value(), groups.size <= 1 << 48
  require old_groups.is_prefix_of(groups),
    every (_, leg) in old_legs { leg.first + leg.length <= old_groups.size }
  require are_numbers_of(batch, numbering.paddocks, groups, renumbered)
  require has_listings(
    old_legs, all, batch, numbering.animals, numbering.herds, renumbered, batch.listings.size,
  )
  claim has_stay(all, groups, animal, herd, group)
    == (has_stay(old_legs, old_groups, animal, herd, group)
      or numbering.gives(batch, animal, herd, group))

  prove every listing in 0..batch.listings.size {
    (any id, each in groups {
      each == group and listing_visits(batch, renumbered, listing, id)
    })
      == any own in batch.groups.all {
        batch.holds(listing, own) and is_renamed(own, numbering.paddocks, group)
      }
  } by {
    listing_has_stay(batch, numbering.paddocks, groups, renumbered, listing, group)
  }
}

proof fn listing_has_stay(
  batch: Batch,
  paddocks: [u32],
  groups: [Group],
  renumbered: [Renumbered],
  listing: Int,
  group: Group,
) {
  require are_numbers_of(batch, paddocks, groups, renumbered), 0 <= listing < batch.listings.size
  claim (any id, each in groups {
    each == group and listing_visits(batch, renumbered, listing, id)
  })
    == any own in batch.groups.all {
      batch.holds(listing, own) and is_renamed(own, paddocks, group)
    }
}

spec fn are_last_stays(
  all: [(AnimalId, Leg)],
  groups: [Group],
  animals: [Animal],
  last_stays: [Span],
) -> Bool {
  opaque

  last_stays.size == animals.size
    and (every animal: Int {
      every herd: HerdId, id: Int { animal < animals.size or not is_kept(all, animal, herd, id) }
    })
    and every number, animal in animals {
      is_last_stay(all, groups, number, animal.herd, last_stays[number])
    }
}

// Only this animal has new stays, all in this herd, and `last` is the one that ends last.
spec fn has_joined(
  before: [(AnimalId, Leg)],
  all: [(AnimalId, Leg)],
  groups: [Group],
  animal: Int,
  herd: HerdId,
  last: Span,
) -> Bool {
  opaque

  (any id, group in groups { is_kept(all, animal, herd, id) and group.stay == last })
    and every other: Int {
      every other_herd: HerdId, id: Int {
        is_kept(all, other, other_herd, id) == is_kept(before, other, other_herd, id)
          or is_kept(all, other, other_herd, id)
            and other == animal
            and groups.get(id) is some(group)
            and ends_no_later(group.stay, last)
      }
    }
}

proof fn listing_has_its_last_stay(
  batch: Batch,
  paddocks: [u32],
  groups: [Group],
  renumbered: [Renumbered],
  listing: Int,
) {
  require are_numbers_of(batch, paddocks, groups, renumbered), 0 <= listing < batch.listings.size

  spec last = batch.listings[listing].last_stay
  claim any id, group in groups {
    listing_visits(batch, renumbered, listing, id) and group.stay == last
  }

  claim every id: Int {
    if listing_visits(batch, renumbered, listing, id) {
      groups.get(id) is some(group) and ends_no_later(group.stay, last)
    }
  }
}

proof fn later_stay_is_last(
  old_legs: [(AnimalId, Leg)],
  old_animals: [Animal],
  old_stays: [Span],
  all: [(AnimalId, Leg)],
  animals: [Animal],
  last_stays: [Span],
  groups: [Group],
  animal: u32,
  herd: HerdId,
  last: Span,
) {
  require are_last_stays(old_legs, groups, old_animals, old_stays)
  require has_joined(old_legs, all, groups, animal, herd, last)
  require groups.size <= 1 << 48, animals.size <= 1 << 48
  require animal <= old_animals.size == old_stays.size
  require animals.size == last_stays.size == max(old_animals.size, animal + 1)
  require every k in 0..old_animals.size {
    k == animal or animals[k] == old_animals[k] and last_stays[k] == old_stays[k]
  }

  require if animal == old_animals.size or ends_no_later(old_stays[animal], last) {
    animals[animal].herd == herd and last_stays[animal] == last
  } else {
    animals[animal] == old_animals[animal] and last_stays[animal] == old_stays[animal]
  }

  claim are_last_stays(all, groups, animals, last_stays)
}
