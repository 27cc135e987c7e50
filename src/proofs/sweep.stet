// What a sweep's fields mean, and why a day with no work left has missed nobody.
part of sweep

spec fn is_marked(states: [State], animal: Int) -> Bool {
  0 <= animal < states.size and states[animal] is :exposed
}

spec fn count_unexposed(states: [State]) -> Int { states.count(state => state is not :exposed) }

spec fn is_up_to_date(
  records: Records,
  assumption: Assumption,
  states: [State],
  today: Day,
) -> Bool {
  is_marked(states, Int(assumption.sick))
    and (every animal in 0..states.size {
      if is_marked(states, animal) { is_exposed_by(records, assumption, animal, today) }
    })
    and every animal: Int {
      if is_exposed_by(records, assumption, animal, today - 1) { is_marked(states, animal) }
    }
}

spec fn is_queued(cases: Deque<Case>, animal: Int) -> Bool {
  any case in cases { Int(case.animal) == animal }
}

spec fn is_spreading(states: [State], cases: Deque<Case>, animal: Int) -> Bool {
  is_marked(states, animal) and not is_queued(cases, animal)
}

// The queue has just the marked animals that aren't contagious yet, each with its earliest
// exposure.
spec fn is_queue(
  records: Records,
  assumption: Assumption,
  states: [State],
  cases: Deque<Case>,
  today: Day,
) -> Bool {
  opaque

  (every case in cases {
    is_marked(states, Int(case.animal))
      and case.animal != assumption.sick
      and is_earliest(records, assumption, Int(case.animal), case.exposed)
      and case.exposed <= today < case.exposed + assumption.incubation
  })
    and is_in_order(cases)
    and every animal in 0..states.size {
      if is_spreading(states, cases, animal) { is_contagious(records, assumption, animal, today) }
    }
}

spec fn is_in_order(cases: Deque<Case>) -> Bool {
  every j in 0..cases.size {
    every i in 0..j {
      cases[i].exposed <= cases[j].exposed and cases[i].animal != cases[j].animal
    }
  }
}

// The queue has only lost cases from its front.
pub spec fn is_rest_of(cases: Deque<Case>, before: Deque<Case>) -> Bool {
  cases.size <= before.size
    and every k in 0..cases.size { cases[k] == before[before.size - cases.size + k] }
}

// The animals have joined the back of the queue.
pub spec fn have_joined(
  before: Deque<Case>,
  cases: Deque<Case>,
  animals: [AnimalId],
  today: Day,
) -> Bool {
  cases.size == before.size + animals.size and every k in 0..cases.size {
    cases[k]
      == if k < before.size {
        before[k]
      } else {
        Case { animal: animals[k - before.size], exposed: today }
      }
  }
}

// The animals are those at the front of the queue whose incubation is over by the day.
spec fn have_left(
  before: Deque<Case>,
  cases: Deque<Case>,
  animals: [AnimalId],
  incubation: Incubation,
  day: Day,
) -> Bool {
  is_rest_of(cases, before)
    and animals.size == before.size - cases.size
    and every k, animal in animals {
      animal == before[k].animal and before[k].exposed + incubation <= day
    }
}

// Some chain leads to an animal that has contaminated the paddock on the day.
spec fn chain_contaminates(
  records: Records,
  assumption: Assumption,
  paddock: Int,
  day: Int,
) -> Bool {
  opaque

  any source: Link {
    is_contagious(records, assumption, source.animal, source.day)
      and contaminates(records, assumption.linger, source.animal, source.day, paddock, day)
  }
}

spec fn is_truly_contaminated(
  records: Records,
  assumption: Assumption,
  last_contaminated: [Int],
  today: Day,
) -> Bool {
  every paddock, last in last_contaminated {
    every day in Int(today)..last + 1 { chain_contaminates(records, assumption, paddock, day) }
  }
}

spec fn is_wanted(last_needed: [Day], paddock: Int, today: Day) -> Bool {
  last_needed.get(paddock) is some(last) and last >= today
}

spec fn is_covered(records: Records, linger: Linger, last_contaminated: [Int], id: Int) -> Bool {
  records.groups.get(id) is some(group)
    and last_contaminated.get(Int(group.paddock)) is some(last)
    and last >= contamination_end(records, linger, id)
}

// What lingers from the groups that have left is known, wherever it could matter.
spec fn has_past_contamination(
  records: Records,
  assumption: Assumption,
  last_needed: [Day],
  last_contaminated: [Int],
  today: Day,
) -> Bool {
  every id, group in records.groups {
    if group.stay.last < today <= contamination_end(records, assumption.linger, id)
        and is_wanted(last_needed, Int(group.paddock), today)
        and has_left_contagious(records, assumption, id) {
      is_covered(records, assumption.linger, last_contaminated, id)
    }
  }
}

spec fn has_left_contagious(records: Records, assumption: Assumption, id: Int) -> Bool {
  opaque

  records.groups.get(id) is some(group) and any animal: Int {
    is_member(records.legs.all, animal, id)
      and is_contagious(records, assumption, animal, group.stay.last)
  }
}

spec fn is_tallied(
  records: Records,
  assumption: Assumption,
  states: [State],
  tally: Tally,
) -> Bool {
  tally.assumption == assumption and tally.is_for(records) and every animal in 0..states.size {
    if is_listable(records, assumption, animal) and is_marked(states, animal) {
      tally.has(records, animal)
    }
  }
}

spec fn knows_legs(legs: Legs, states: [State]) -> Bool {
  every animal, state in states { state is not :has_one_leg or legs.has_one(animal) }
}

spec fn are_carrying(legs: Legs, states: [State], cases: Deque<Case>, carrying: Bits) -> Bool {
  opaque

  every id: Int {
    carrying.holds(id) == any animal in 0..states.size {
      is_spreading(states, cases, animal) and is_member(legs.all, animal, id)
    }
  }
}

spec fn are_reached(legs: Legs, states: [State], reached: Bits) -> Bool {
  every id: Int {
    every animal: Int {
      if reached.holds(id) and is_member(legs.all, animal, id) { is_marked(states, animal) }
    }
  }
}

spec fn has_need(records: Records, id: Int, last_needed: [Day]) -> Bool {
  records.groups.get(id) is some(group)
    and is_wanted(last_needed, Int(group.paddock), group.stay.last)
}

spec fn has_needs_of(records: Records, animal: Int, last_needed: [Day]) -> Bool {
  opaque

  every id in 0..records.groups.size {
    if is_member(records.legs.all, animal, id) { has_need(records, id, last_needed) }
  }
}

spec fn has_needs(records: Records, states: [State], last_needed: [Day]) -> Bool {
  every animal in 0..states.size {
    is_marked(states, animal) or has_needs_of(records, animal, last_needed)
  }
}

spec fn is_below(days: [Day], limits: [Day]) -> Bool {
  days.size == limits.size and every k, day in days { day <= limits[k] }
}

spec fn have_arrived(records: Records, watched: Bits, today: Day) -> Bool {
  every id: Int {
    if watched.holds(id) { has_arrived(records, id, today) }
  }
}

spec fn only_passes_arrivals(records: Records, passed: [u32], today: Day) -> Bool {
  every id, group in records.groups {
    if records.index.is_passed(passed, id) { group.stay.first <= today }
  }
}

spec fn lists_unexposed(states: [State], end: Int, found: [AnimalId]) -> Bool {
  (every animal in found { Int(animal) < end and not is_marked(states, Int(animal)) })
    and (every number in 0..end { is_marked(states, number) or has_animal(found, number) })
    and every j in 0..found.size {
      every i in 0..j { found[i] < found[j] }
    }
}

// The newcomers before ends[0] are in the group ids[0], those from there to ends[1] in ids[1], and
// so on to the last.
pub spec fn are_grouped(legs: Legs, ids: [GroupId], newcomers: [AnimalId], ends: [Size]) -> Bool {
  ends.size <= ids.size and end_before(ends, ends.size) == newcomers.size and every k, end in ends {
    end_before(ends, k) <= end <= newcomers.size and every j in end_before(ends, k)..end {
      is_member(legs.all, Int(newcomers[j]), Int(ids[k]))
    }
  }
}

pub spec fn end_before(ends: [Size], k: Int) -> Size { ends.get(k - 1) else 0 }

// Only the newcomers' states have changed, and each was unexposed.
spec fn has_exposed(before: [State], states: [State], newcomers: [AnimalId]) -> Bool {
  states.size == before.size
    and count_unexposed(states) == count_unexposed(before) - newcomers.size
    and is_distinct(newcomers)
    and (every animal in newcomers {
      is_marked(states, Int(animal)) and not is_marked(before, Int(animal))
    })
    and every animal in 0..states.size {
      is_marked(states, animal) == is_marked(before, animal) or has_animal(newcomers, animal)
    }
}

spec fn has_group(legs: Legs, animals: [AnimalId], id: Int) -> Bool {
  any animal in animals { is_member(legs.all, Int(animal), id) }
}

// Some of the newcomers are in all the groups that any of them is in.
spec fn stand_for(legs: Legs, chosen: [AnimalId], newcomers: [AnimalId]) -> Bool {
  opaque

  (every animal in chosen { newcomers.has(animal) }) and every id: Int {
    has_group(legs, chosen, id) == has_group(legs, newcomers, id)
  }
}

spec fn are_added(legs: Legs, id: Int, before: [AnimalId], after: [AnimalId]) -> Bool {
  before.is_prefix_of(after)
    and every k in before.size..after.size { is_member(legs.all, Int(after[k]), id) }
}

spec fn is_picked(legs: Legs, id: Int, member: Member) -> Bool {
  legs.is_leg_of(member, id) and member.covers(id, id)
}

// There's an alert for each group that's no longer watched, and for no other.
spec fn has_alerts(
  legs: Legs,
  animals: [AnimalId],
  before: Bits,
  watched: Bits,
  alerts: [Alert],
) -> Bool {
  (every alert in alerts {
    animals.has(alert.newcomer)
      and is_member(legs.all, Int(alert.newcomer), Int(alert.id))
      and before.holds(Int(alert.id))
  })
    and every id: Int {
      if before.holds(id) and not watched.holds(id) { has_alert(alerts, id) }
    }
}

proof fn lowest_bit_is_cleared(word: u64) {
  require word != 0
  claim has_bit(word, word.trailing_zeros())
  claim every n in 0..64 {
    has_bit(word & u64(word - 1), n) == (has_bit(word, n) and n != word.trailing_zeros())
  }
}

proof fn start_is_up_to_date(
  records: Records,
  assumption: Assumption,
  states: [State],
  last_needed: [Day],
  last_contaminated: [Int],
) {
  require every animal in 0..states.size {
    is_marked(states, animal) == (animal == Int(assumption.sick))
  }

  require Int(assumption.sick) < states.size
  require last_needed.size == records.paddock_count(),
    every last in last_needed { last == stays.last_day }
  claim is_up_to_date(records, assumption, states, assumption.since)
  claim has_past_contamination(
    records, assumption, last_needed, last_contaminated, assumption.since,
  )
  claim has_needs(records, states, last_needed)

  contagion.sick_is_exposed(records, assumption)
  contagion.nobody_is_exposed_before_the_start(records, assumption)
  prove every group in records.groups {
    every animal: Int {
      if group.stay.last < assumption.since {
        not is_contagious(records, assumption, animal, group.stay.last)
      }
    }
  }
}

// Nothing arrives, and no incubation ends, after today and up to the day `last`.
spec fn is_quiet(sweep: Sweep, last: Int) -> Bool {
  (every group in sweep.records.groups { not sweep.today < group.stay.first <= last })
    and every case in sweep.incubating { last < case.exposed + sweep.assumption.incubation }
}

// A case isn't contagious until its incubation is over, whatever other chains reach it.
proof fn cases_wait(sweep: Sweep, day: Int) {
  claim every case in sweep.incubating {
    is_contagious(sweep.records, sweep.assumption, Int(case.animal), day)
      == (case.exposed + sweep.assumption.incubation <= day)
  }
}

proof fn others_are_contagious(sweep: Sweep, day: Day) {
  require sweep.today <= day
  claim every animal in 0..sweep.states.size {
    if sweep.is_source(animal) { is_contagious(sweep.records, sweep.assumption, animal, day) }
  } by {
    wait = wait_of(sweep.assumption, animal)
    contagion.exposure_lasts(
      sweep.records,
      sweep.assumption,
      animal,
      sweep.today - wait,
      day - wait,
    )
  }
}

// If a link's source is marked and the day's work is done, the paddock is known to be contaminated.
proof fn source_has_contaminated(sweep: Sweep, source: Link, from: Int, day: Day) {
  require sweep.is_day_done(), is_quiet(sweep, day), sweep.today <= day
  require 0 <= from < sweep.records.groups.size, sweep.needs(sweep.paddock_of(from))
  require sweep.is_exposed(source.animal), is_member(sweep.records.legs.all, source.animal, from)
  require is_contagious(sweep.records, sweep.assumption, source.animal, source.day)
  require source.day <= sweep.records.groups[from].stay.last
  require stays.is_contaminated(
    sweep.records.groups[from].stay,
    source.day,
    sweep.assumption.linger,
    day,
  )
  claim sweep.is_contaminated(sweep.paddock_of(from))

  stay = sweep.records.groups[from].stay
  if stay.last < sweep.today {
    wait = wait_of(sweep.assumption, source.animal)
    contagion.exposure_lasts(
      sweep.records,
      sweep.assumption,
      source.animal,
      source.day - wait,
      stay.last - wait,
    )
  } else {
    cases_wait(sweep, source.day)
    prove not is_queued(sweep.incubating, source.animal)
    prove sweep.carries(from)
  }
}

proof fn link_is_followed(sweep: Sweep, source: Link, next: Link) {
  require sweep.is_day_done(), is_quiet(sweep, next.day), sweep.is_exposed(source.animal)
  require is_exposed_by(sweep.records, sweep.assumption, source.animal, source.day)
  require leads_to(sweep.records, sweep.assumption, source, next)
  claim sweep.is_exposed(next.animal)

  records = sweep.records
  contagious = source.day + wait_of(sweep.assumption, source.animal)
  if next.day < sweep.today {
    contagion.link_extends(
      records, sweep.assumption, source.animal, contagious, next.paddock, next.animal, next.day,
    )
    contagion.exposure_lasts(records, sweep.assumption, next.animal, next.day, sweep.today - 1)
  } else if not sweep.is_exposed(next.animal) {
    prove has_needs_of(records, next.animal, sweep.last_needed)
    prove every from, group in records.groups {
      if is_member(records.legs.all, source.animal, from)
          and Int(group.paddock) == next.paddock
          and contagious <= group.stay.last
          and stays.is_contaminated(group.stay, contagious, sweep.assumption.linger, next.day) {
        sweep.is_contaminated(next.paddock)
      }
    } by {
      source_has_contaminated(sweep, Link { ..source, day: contagious }, from, i32(next.day))
    }

    prove every to, group in records.groups {
      if Int(group.paddock) == next.paddock and includes(group.stay, next.day) {
        sweep.reached.holds(to)
      }
    }
  }
}

// Once the day's work is done, no chain reaches anybody else before the next arrival or onset.
proof fn quiet_days_expose_nobody(sweep: Sweep, last: Int) {
  require sweep.is_day_done(), is_quiet(sweep, last)
  claim every animal: Int {
    if is_exposed_by(sweep.records, sweep.assumption, animal, last) { sweep.is_exposed(animal) }
  }

  marked = sweep.states.map(state => state is :exposed)
  prove every source: Link {
    every next: Link {
      if marked.get(source.animal) == true
          and next.day <= last
          and is_exposed_by(sweep.records, sweep.assumption, source.animal, source.day)
          and leads_to(sweep.records, sweep.assumption, source, next) {
        marked.get(next.animal) == true
      }
    }
  } by {
    link_is_followed(sweep, source, next)
  }

  prove every animal: Int {
    if is_exposed_by(sweep.records, sweep.assumption, animal, last) { sweep.is_exposed(animal) }
  } by {
    contagion.closed_has_all(sweep.records, sweep.assumption, marked, last, animal)
  }
}

proof fn marks_last(sweep: Sweep, day: Day) {
  require sweep.today <= day
  claim every animal in 0..sweep.states.size {
    if sweep.is_exposed(animal) { is_exposed_by(sweep.records, sweep.assumption, animal, day) }
  }
}

proof fn nobody_is_left(sweep: Sweep) {
  require sweep.is_day_done(), sweep.unexposed_count == 0 or is_quiet(sweep, sweep.assumption.until)
  claim every animal: Int {
    sweep.is_exposed(animal)
      == is_exposed_by(sweep.records, sweep.assumption, animal, sweep.assumption.until)
  }

  if sweep.unexposed_count == 0 {
    prove every animal: Int {
      if is_exposed_by(sweep.records, sweep.assumption, animal, sweep.assumption.until) {
        sweep.is_exposed(animal)
      }
    } by {
      contagion.only_animals_are_exposed(
        sweep.records, sweep.assumption, animal, sweep.assumption.until,
      )
    }
  } else {
    quiet_days_expose_nobody(sweep, sweep.assumption.until)
  }
}

proof fn next_day_is_up_to_date(sweep: Sweep, day: Day) {
  require sweep.is_day_done(), sweep.today < day, is_quiet(sweep, day - 1)
  claim is_up_to_date(sweep.records, sweep.assumption, sweep.states, day)
  claim has_past_contamination(
    sweep.records, sweep.assumption, sweep.last_needed, sweep.last_contaminated, day,
  )

  records = sweep.records
  marks_last(sweep, day)
  quiet_days_expose_nobody(sweep, day - 1)
  prove every id, group in records.groups {
    every animal: Int {
      if group.stay.last < day
          and is_member(records.legs.all, animal, id)
          and is_contagious(records, sweep.assumption, animal, group.stay.last) {
        sweep.carrying.holds(id)
      }
    }
  } by {
    contagion.exposure_lasts(
      records,
      sweep.assumption,
      animal,
      group.stay.last - wait_of(sweep.assumption, animal),
      day - 1,
    )
    cases_wait(sweep, group.stay.last)
  }
}

proof fn onsets_keep_claims(
  start: Sweep,
  cases: Deque<Case>,
  animals: [AnimalId],
  carrying: Bits,
  day: Day,
) {
  spec (records, assumption) = (start.records, start.assumption)

  require start.today <= day,
    have_left(start.incubating, cases, animals, assumption.incubation, day)
  require cases.size == 0 or day < cases[0].exposed + assumption.incubation
  require every id: Int {
    carrying.holds(id) == (start.carrying.holds(id) or has_group(records.legs, animals, id))
  }

  claim is_queue(records, assumption, start.states, cases, day)
  claim are_carrying(records.legs, start.states, cases, carrying)
  claim every animal in animals {
    start.is_exposed(Int(animal)) and is_contagious(records, assumption, Int(animal), day)
  }

  cases_wait(start, day)
  prove is_in_order(start.incubating)
  prove is_in_order(cases)
  prove every k in animals.size..start.incubating.size {
    start.incubating[k] == cases[k - animals.size]
  }

  prove every animal: Int {
    is_queued(start.incubating, animal) == (is_queued(cases, animal) or has_animal(animals, animal))
  }

  prove every animal in animals { not is_queued(cases, Int(animal)) }
  others_are_contagious(start, day)
}

proof fn members_are_exposed(sweep: Sweep, id: Int) {
  require sweep.is_here(id), sweep.is_contaminated(sweep.paddock_of(id))
  claim every animal: Int {
    if is_member(sweep.records.legs.all, animal, id) {
      is_exposed_by(sweep.records, sweep.assumption, animal, sweep.today)
    }
  } by {
    paddock = sweep.paddock_of(id)
    contaminated_ground_exposes(sweep.records, sweep.assumption, animal, paddock, sweep.today)
  }
}

proof fn newcomers_are_exposed(sweep: Sweep, ids: [GroupId], newcomers: [AnimalId], ends: [Size]) {
  require sweep.may_reach(ids), are_grouped(sweep.records.legs, ids, newcomers, ends)
  claim every animal in newcomers {
    is_exposed_by(sweep.records, sweep.assumption, Int(animal), sweep.today)
  }

  prove every k, end in ends {
    every j in end_before(ends, k)..end {
      is_exposed_by(sweep.records, sweep.assumption, Int(newcomers[j]), sweep.today)
    }
  } by {
    members_are_exposed(sweep, Int(ids[k]))
  }

  prove every count in 0..ends.size + 1 {
    every j in 0..end_before(ends, count) {
      is_exposed_by(sweep.records, sweep.assumption, Int(newcomers[j]), sweep.today)
    }
  }
}

proof fn contaminated_ground_exposes(
  records: Records,
  assumption: Assumption,
  animal: Int,
  paddock: Int,
  day: Int,
) {
  require chain_contaminates(records, assumption, paddock, day),
    stands_in(records, animal, paddock, day)
  claim is_exposed_by(records, assumption, animal, day)

  prove every source: Link {
    if is_contagious(records, assumption, source.animal, source.day)
        and contaminates(records, assumption.linger, source.animal, source.day, paddock, day) {
      is_exposed_by(records, assumption, animal, day)
    }
  } by {
    contagion.link_extends(records, assumption, source.animal, source.day, paddock, animal, day)
  }
}

proof fn group_contaminates(sweep: Sweep, id: Int) {
  require sweep.is_here(id), sweep.may_contaminate(id)

  spec last = contamination_end(sweep.records, sweep.assumption.linger, id)
  claim every day in Int(sweep.today)..last + 1 {
    chain_contaminates(sweep.records, sweep.assumption, sweep.paddock_of(id), day)
  }

  records = sweep.records
  if not sweep.carries(id) {
    members_are_exposed(sweep, id)
    prove legs.has_member(records.legs.all, id)
    prove any (animal, _) in records.legs.all { is_member(records.legs.all, Int(animal), id) }
  }

  prove any animal in 0..records.animals.size {
    is_member(records.legs.all, animal, id)
      and is_contagious(records, sweep.assumption, animal, sweep.today)
  }

  prove every day in Int(sweep.today)..last + 1 {
    every animal in 0..records.animals.size {
      if is_member(records.legs.all, animal, id)
          and is_contagious(records, sweep.assumption, animal, sweep.today) {
        chain_contaminates(records, sweep.assumption, sweep.paddock_of(id), day)
      }
    }
  } by {
    source_contaminates(
      records,
      sweep.assumption,
      Link { animal, paddock: 0, day: sweep.today },
      id,
      day,
    )
  }
}

proof fn source_contaminates(
  records: Records,
  assumption: Assumption,
  source: Link,
  id: Int,
  day: Int,
) {
  require 0 <= id < records.groups.size, includes(records.groups[id].stay, source.day)
  require is_member(records.legs.all, source.animal, id),
    is_contagious(records, assumption, source.animal, source.day)
  require source.day <= day <= contamination_end(records, assumption.linger, id)
  claim chain_contaminates(records, assumption, Int(records.groups[id].paddock), day)
}

// `model` is an earlier newcomer with the same leg, if this one has no other.
proof fn one_more_to_carry(
  legs: Legs,
  id: Int,
  chosen: [AnimalId],
  newcomers: [AnimalId],
  member: Member,
  model: Member?,
) {
  require stand_for(legs, chosen, newcomers), is_picked(legs, id, member)
  require if model is some(other) {
    legs.has_one(Int(member.animal))
      and other.leg_code() == member.leg_code()
      and is_picked(legs, id, other)
      and newcomers.has(other.animal)
  }

  claim stand_for(
    legs,
    if model is none { chosen + [member.animal] } else { chosen },
    newcomers + [member.animal],
  )
}

proof fn exposing_keeps_claims(
  start: Sweep,
  states: [State],
  newcomers: [AnimalId],
  chosen: [AnimalId],
  cases: Deque<Case>,
  carrying: Bits,
) {
  spec (records, assumption) = (start.records, start.assumption)

  require has_exposed(start.states, states, newcomers)
  require if assumption.incubation == 0 {
    stand_for(records.legs, chosen, newcomers) and cases.size == 0
  } else {
    chosen.is_empty() and have_joined(start.incubating, cases, newcomers, start.today)
  }

  require every animal in newcomers { is_earliest(records, assumption, Int(animal), start.today) }
  require every id: Int {
    carrying.holds(id) == (start.carrying.holds(id) or has_group(records.legs, chosen, id))
  }

  claim is_up_to_date(records, assumption, states, start.today)
  claim is_queue(records, assumption, states, cases, start.today)
  claim are_carrying(records.legs, states, cases, carrying)
    and has_needs(records, states, start.last_needed)
  claim every animal: Int {
    is_marked(states, animal) == (is_marked(start.states, animal) or has_animal(newcomers, animal))
  }

  claim every animal in chosen {
    is_marked(states, Int(animal)) and is_contagious(records, assumption, Int(animal), start.today)
  }

  if assumption.incubation == 0 {
    prove start.incubating.size == 0
  } else {
    prove every k, animal in newcomers { cases[start.incubating.size + k].animal == animal }
    prove every animal: Int {
      is_queued(cases, animal)
        == (is_queued(start.incubating, animal) or has_animal(newcomers, animal))
    }

    prove every animal: Int {
      is_spreading(states, cases, animal) == is_spreading(start.states, start.incubating, animal)
    }

    prove is_in_order(cases)
  }
}
