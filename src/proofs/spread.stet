// Why the search's two lists hold all of a day's work.
part of spread

spec fn Spread.is_in_step(self, records: Records, sweep: Sweep) -> Bool {
  identical(sweep.records, records)
    and @linger == sweep.assumption.linger
    and @clean_from.size == sweep.last_contaminated.size
    and every paddock, day in @clean_from { day == sweep.last_contaminated[paddock] + 1 }
}

spec fn has_group(ids: [GroupId], number: Int) -> Bool {
  any id in ids { Int(id) == number }
}

spec fn all_may_contaminate(sweep: Sweep, ids: [GroupId]) -> Bool {
  every id in ids {
    has_arrived(sweep.records, Int(id), sweep.today) and sweep.may_contaminate(Int(id))
  }
}

spec fn Spread.has_all_work(self, records: Records, sweep: Sweep) -> Bool {
  @is_in_step(records, sweep)
    and all_may_contaminate(sweep, @contaminating)
    and sweep.may_reach(@reaching)
    and (every id in 0..records.groups.size {
      if sweep.must_contaminate(id) { has_group(@contaminating, id) }
    })
    and every id in 0..records.groups.size {
      if sweep.must_reach(id) or sweep.is_taken(id) { has_group(@reaching, id) }
    }
}

spec fn are_all_right(records: Records, found: Map<Assumption, List<ExposedHerd>>) -> Bool {
  every assumption, own in found { are_right(records, assumption, own) }
}

spec fn is_as_cautious(cautious: Assumption, other: Assumption) -> Bool {
  cautious.sick == other.sick
    and cautious.since <= other.since
    and cautious.linger >= other.linger
    and cautious.incubation <= other.incubation
    and cautious.until == other.until
    and cautious.direct_only == other.direct_only
}

spec fn is_within(assumption: Assumption, shortest: Linger, most_cautious: Assumption) -> Bool {
  shortest <= assumption.linger and is_as_cautious(most_cautious, assumption)
}

proof fn caution_keeps_contacts(records: Records, assumption: Assumption, cautious: Assumption) {
  require is_as_cautious(cautious, assumption)
  claim every animal in 0..records.animals.size {
    if is_listed(records, assumption, animal) { is_listed(records, cautious, animal) }
  } by {
    contagion.caution_loses_no_contact(records, assumption, cautious, animal, assumption.until)
  }
}

// The contacts of an assumption lie between those of two others. If those are as many as each
// other, all three have the same ones.
proof fn equal_totals_settle_the_counts(
  records: Records,
  least_cautious: Assumption,
  fewest: [ExposedHerd],
  assumption: Assumption,
  most_cautious: Assumption,
  most: [ExposedHerd],
) {
  require is_as_cautious(assumption, least_cautious), is_as_cautious(most_cautious, assumption)
  require are_right(records, least_cautious, fewest), are_right(records, most_cautious, most)
  require total(fewest) == total(most), assumption.incubation == 0
  claim has_right_counts(records.animals, contacts(records, assumption), most)
  claim herds.has_contagious_counts(records, assumption, most)

  caution_keeps_contacts(records, least_cautious, assumption)
  caution_keeps_contacts(records, assumption, most_cautious)
  (few, many) = (contacts(records, least_cautious), contacts(records, most_cautious))
  herds.counts_add_up(records.animals, few, fewest)
  herds.counts_add_up(records.animals, many, most)
  part_as_large_is_whole(few, many)
  all_contacts_are_contagious(records, assumption)
}

proof fn all_contacts_are_contagious(records: Records, assumption: Assumption) {
  require assumption.incubation == 0
  claim herds.contagious_contacts(records, assumption) == contacts(records, assumption)
}

proof fn part_as_large_is_whole(few: [Bool], many: [Bool]) {
  require few.size == many.size, every k, is_marked in few { many[k] or not is_marked }
  decreases few.size
  claim few.count_of(true) <= many.count_of(true)
  claim if few.count_of(true) == many.count_of(true) { few == many }

  if few.size > 0 {
    part_as_large_is_whole(few[..few.size - 1], many[..few.size - 1])
  }
}
