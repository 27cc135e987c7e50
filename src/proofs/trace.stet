// What the search's lists mean, and why they hold all of a day's work.
part of trace

// What has been found is true, and agrees with the sweep.
spec fn Search.is_sound(self, records: Records, sweep: Sweep) -> Bool {
  identical(sweep.records, records)
    and @linger == sweep.assumption.linger
    and @animals.first() == sweep.assumption.sick
    and @animals.size <= u32.max_value()
    and is_distinct(@animals)
    and (every animal: Int { has_animal(@animals, animal) == sweep.is_exposed(animal) })
    and are_last(sweep.incubating, @animals)
    and @ranks.size == records.animals.size
    and have_turns(@ranks, @animals, @animals.size)
    and are_true(sweep, @animals, @exposures, @animals.size)
    and are_grounds(sweep, @animals, @ground)
    and every alert in @knock_ons { sweep.is_true_alert(alert) }
}

spec fn Search.has_all_work(self, sweep: Sweep, contaminating: [Event], meeting: [Event]) -> Bool {
  are_contaminating(sweep, @animals, contaminating)
    and are_meeting(sweep, @animals, meeting)
    and (every id in 0..sweep.records.groups.size {
      if sweep.must_contaminate(id) { has_event(contaminating, id) or has_alert(@knock_ons, id) }
    })
    and every id in 0..sweep.records.groups.size {
      if is_waiting(sweep, id) { has_event(meeting, id) }
    }
}

// Reaching groups undoes nothing, and has a knock-on for any work that it makes.
spec fn Search.has_moved_on(self, sweep: Sweep, before: Search, start: Sweep) -> Bool {
  @animals.size >= before.animals.size
    and (every k, animal in before.animals { @animals[k] == animal })
    and (every id: Int {
      if start.carries(id) { sweep.carries(id) }
    })
    and (every id: Int {
      if start.has_reached(id) { sweep.has_reached(id) }
    })
    and (every id: Int {
      if has_alert(before.knock_ons, id) { has_alert(@knock_ons, id) }
    })
    and every id in 0..sweep.records.groups.size {
      if sweep.must_contaminate(id) { start.must_contaminate(id) or has_alert(@knock_ons, id) }
    }
}

// The animals that are incubating have the last turns.
spec fn are_last(cases: Deque<sweep.Case>, animals: [AnimalId]) -> Bool {
  opaque

  cases.size <= animals.size
    and every k in 0..cases.size { cases[k].animal == animals[animals.size - cases.size + k] }
}

spec fn is_waiting(sweep: Sweep, id: Int) -> Bool { sweep.must_reach(id) or sweep.is_taken(id) }

// The animals before end_turn have their turns in their ranks, and no others have a rank.
spec fn have_turns(ranks: [Rank], animals: [AnimalId], end_turn: Int) -> Bool {
  (every turn, animal in animals {
    turn >= end_turn or ranks.get(Int(animal)) is some(rank) and rank.turn() == turn
  })
    and every number, rank in ranks {
      rank == unexposed or animals.get(rank.turn()) is some(animal) and Int(animal) == number
    }
}

spec fn are_true(sweep: Sweep, animals: [AnimalId], exposures: [Exposure], end_turn: Int) -> Bool {
  are_in_turn(exposures, end_turn) and every each in exposures {
    each.day <= sweep.today and is_borne_out(sweep.records, sweep.assumption, animals, each)
  }
}

spec fn outlast(ground: [Contamination]) -> Bool {
  every j in 0..ground.size {
    every i in 0..j { ground[i].last < ground[j].last }
  }
}

spec fn latest(ground: [Contamination]) -> Int {
  if ground.last() is some(longest) { longest.last } else { Int(stays.first_day) - 1 }
}

// A paddock's list lasts just as long as the sweep's contamination, and each source is a true one.
spec fn are_grounds(sweep: Sweep, animals: [AnimalId], grounds: [List<Contamination>]) -> Bool {
  grounds.size == sweep.last_contaminated.size and every paddock, ground in grounds {
    outlast(ground)
      and max(latest(ground), sweep.today - 1)
        == max(sweep.last_contaminated[paddock], sweep.today - 1)
      and every each in ground {
        each.source < animals.size
          and contaminates_through(
            sweep.records,
            sweep.assumption,
            Int(animals[each.source]),
            paddock,
            sweep.today,
            each.last,
          )
      }
  }
}

spec fn contaminates_through(
  records: Records,
  assumption: Assumption,
  source: Int,
  paddock: Int,
  today: Int,
  last: Int,
) -> Bool {
  every day in today..last + 1 { has_contaminated(records, assumption, source, paddock, day) }
}

// The animal with this turn has contaminated the paddock today.
spec fn is_cause(sweep: Sweep, animals: [AnimalId], source: u32, paddock: PaddockId) -> Bool {
  animals.get(source) is some(animal)
    and has_contaminated(sweep.records, sweep.assumption, Int(animal), Int(paddock), sweep.today)
}

spec fn are_contaminating(sweep: Sweep, animals: [AnimalId], events: [Event]) -> Bool {
  every event in events {
    sweep.records.groups.get(Int(event.id)) == event.group
      and sweep.is_here(Int(event.id))
      and sweep.carries(Int(event.id))
      and animals.get(event.source) is some(source)
      and is_member(sweep.records.legs.all, Int(source), Int(event.id))
      and is_contagious(sweep.records, sweep.assumption, Int(source), sweep.today)
  }
}

spec fn are_meeting(sweep: Sweep, animals: [AnimalId], events: [Event]) -> Bool {
  every event in events {
    sweep.records.groups.get(Int(event.id)) == event.group
      and sweep.is_here(Int(event.id))
      and sweep.is_contaminated(Int(event.group.paddock))
      and is_cause(sweep, animals, event.source, event.group.paddock)
  }
}

spec fn has_event(events: [Event], id: Int) -> Bool {
  any event in events { Int(event.id) == id }
}

spec fn have_same_events(before: [Event], after: [Event]) -> Bool {
  (every event in after { before.has(event) }) and every id: Int {
    if has_event(before, id) { has_event(after, id) }
  }
}

proof fn animals_grow(animals: [AnimalId], added: [AnimalId]) {
  require is_distinct(animals),
    is_distinct(added),
    every animal in added { not has_animal(animals, Int(animal)) }
  claim is_distinct(animals + added)
  claim every number: Int {
    has_animal(animals + added, number)
      == (has_animal(animals, number) or has_animal(added, number))
  }
}

proof fn links_stay_true(
  records: Records,
  assumption: Assumption,
  before: [AnimalId],
  animals: [AnimalId],
  exposures: [Exposure],
) {
  require before.is_prefix_of(animals),
    every each in exposures { is_borne_out(records, assumption, before, each) }
  claim every each in exposures { is_borne_out(records, assumption, animals, each) }
}

proof fn first_turns_are_sources(sweep: Sweep, animals: [AnimalId]) {
  require is_distinct(animals), are_last(sweep.incubating, animals)
  require every animal: Int { has_animal(animals, animal) == sweep.is_exposed(animal) }
  claim every turn, animal in animals {
    sweep.is_source(Int(animal)) == (turn < animals.size - sweep.incubating.size)
  }

  first = animals.size - sweep.incubating.size
  prove every turn in first..animals.size { sweep.incubating[turn - first].animal == animals[turn] }
}

proof fn member_contaminates(sweep: Sweep, source: Int, id: Int) {
  spec (records, assumption) = (sweep.records, sweep.assumption)

  require sweep.is_here(id),
    is_contagious(records, assumption, source, sweep.today),
    is_member(records.legs.all, source, id)

  claim contaminates_through(
    records,
    assumption,
    source,
    sweep.paddock_of(id),
    sweep.today,
    contamination_end(records, assumption.linger, id),
  )
}

proof fn contaminates_from_its_earliest_day(
  records: Records,
  assumption: Assumption,
  source: Int,
  earliest: Day,
  paddock: Int,
  day: Day,
) {
  require has_contaminated(records, assumption, source, paddock, day)
  require not is_exposed_by(records, assumption, source, earliest - 1)

  spec onset = earliest + contagion.wait_of(assumption, source)
  claim contaminates(records, assumption.linger, source, onset, paddock, day) and onset <= day

  prove every contagious: Day {
    if is_contagious(records, assumption, source, contagious) { contagious >= onset }
  }
}

proof fn last_day_changes_no_chain(
  records: Records,
  one: Assumption,
  other: Assumption,
  animal: Int,
  day: Int,
) {
  require one == Assumption { ..other, until: one.until }
  claim is_exposed_by(records, one, animal, day) == is_exposed_by(records, other, animal, day)

  // Each is as cautious as the other.
  if is_exposed_by(records, one, animal, day) {
    contagion.caution_loses_no_contact(records, one, other, animal, day)
  } else if is_exposed_by(records, other, animal, day) {
    contagion.caution_loses_no_contact(records, other, one, animal, day)
  }
}

proof fn turn_has_its_exposure(exposures: [Exposure], end_turn: Int, count: Int, turn: Int) {
  require are_in_turn(exposures, end_turn), 0 <= count <= exposures.size
  require 1 <= turn < turn_before(exposures, count)
  decreases count
  claim any each in exposures { each.first_turn <= turn < each.end_turn }

  if turn < exposures[count - 1].first_turn {
    turn_has_its_exposure(exposures, end_turn, count - 1, turn)
  }
}

proof fn earliest_day_is_the_limit(
  records: Records,
  assumption: Assumption,
  animal: Int,
  day: Int,
) {
  require is_earliest(records, assumption, animal, day)
  claim every other: Day {
    is_exposed_by(records, assumption, animal, other) == (other >= day)
  }
}

proof fn lists_earliest_exposures(
  records: Records,
  assumption: Assumption,
  trace: Trace,
  animal: AnimalId,
  day: Day,
) {
  require trace.is_right(records, assumption)
  claim trace.lists(animal, day)
    == (is_listable(records, assumption, Int(animal))
      and day <= assumption.until
      and is_earliest(records, assumption, Int(animal), day))

  prove every each in trace.exposures {
    every turn in each.first_turn..each.end_turn {
      0 < turn < trace.animals.size
        and is_earliest(records, assumption, Int(trace.animals[turn]), each.day)
    }
  }

  if is_listable(records, assumption, Int(animal))
      and is_earliest(records, assumption, Int(animal), day) {
    contagion.only_animals_are_exposed(records, assumption, Int(animal), day)
    earliest_day_is_the_limit(records, assumption, Int(animal), day)
    prove every turn in 1..trace.animals.size {
      if trace.animals[turn] == animal { trace.lists(animal, day) }
    } by {
      turn_has_its_exposure(trace.exposures, trace.animals.size, trace.exposures.size, turn)
    }
  }
}
