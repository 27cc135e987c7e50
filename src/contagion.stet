// What a trace has to find, in the words of SPEC.md: who can have been exposed, and by when.
//
// Nothing here runs. It knows of no weeks, queues or order of work, and the searches are proved
// against it. Animals and paddocks are given by their numbers.
part proofs/contagion

import ./legs { is_member }
import ./records { AnimalId, Records }
import ./stays { Day, Incubation, Linger, includes, is_contaminated }

// The sick animal is taken to be contagious from the day `since`, and `until` is the last day
// traced. `direct_only` changes which contacts are listed, and not who is exposed or when.
pub data Assumption {
  sick: AnimalId,
  since: Day,
  linger: Linger,
  incubation: Incubation = 0,
  until: Day = stays.last_day,
  direct_only: Bool = false,
}

// The days from an animal's exposure until it's contagious. The sick one doesn't wait.
pub spec fn wait_of(assumption: Assumption, animal: Int) -> Int {
  if animal == Int(assumption.sick) { 0 } else { assumption.incubation }
}

// One of the animal's stays is in the paddock, and includes the day.
pub spec fn stands_in(records: Records, animal: Int, paddock: Int, day: Int) -> Bool {
  opaque

  any id, group in records.groups {
    is_member(records.legs.all, animal, id)
      and Int(group.paddock) == paddock
      and includes(group.stay, day)
  }
}

// An animal that's contagious from the day `contagious` has contaminated the paddock on `day`, by a
// stay that hadn't ended before it was contagious.
pub spec fn contaminates(
  records: Records,
  linger: Linger,
  source: Int,
  contagious: Int,
  paddock: Int,
  day: Int,
) -> Bool {
  opaque

  any id, group in records.groups {
    is_member(records.legs.all, source, id)
      and Int(group.paddock) == paddock
      and contagious <= group.stay.last
      and is_contaminated(group.stay, contagious, linger, day)
  }
}

// An animal was exposed in a paddock on a day.
pub spec data Link { animal: Int, paddock: Int, day: Int }

// The first link is the sick animal, whose paddock doesn't matter.
spec data Chain { links: List<Link> }

pub spec fn leads_to(records: Records, assumption: Assumption, source: Link, next: Link) -> Bool {
  contagious = source.day + wait_of(assumption, source.animal)
  contaminates(records, assumption.linger, source.animal, contagious, next.paddock, next.day)
    and stands_in(records, next.animal, next.paddock, next.day)
}

spec fn is_chain(records: Records, assumption: Assumption, links: [Link]) -> Bool {
  links.size > 0
    and links[0].animal == Int(assumption.sick)
    and links[0].day == assumption.since
    and every k in 1..links.size { leads_to(records, assumption, links[k - 1], links[k]) }
}

spec fn exposes(
  records: Records,
  assumption: Assumption,
  chain: Chain,
  animal: Int,
  day: Int,
) -> Bool {
  opaque

  is_chain(records, assumption, chain.links)
    and chain.links[chain.links.size - 1].animal == animal
    and chain.links[chain.links.size - 1].day <= day
}

// Some chain exposes the animal on the day or before it.
pub spec fn is_exposed_by(records: Records, assumption: Assumption, animal: Int, day: Int) -> Bool {
  opaque

  any chain: Chain { exposes(records, assumption, chain, animal, day) }
}

// Some chain exposes the animal soon enough for it to be contagious on the day.
pub spec fn is_contagious(records: Records, assumption: Assumption, animal: Int, day: Int) -> Bool {
  is_exposed_by(records, assumption, animal, day - wait_of(assumption, animal))
}

// The day is the animal's earliest possible exposure.
pub spec fn is_earliest(records: Records, assumption: Assumption, animal: Int, day: Int) -> Bool {
  is_exposed_by(records, assumption, animal, day)
    and not is_exposed_by(records, assumption, animal, day - 1)
}

// A chain reaches the animal by the last day traced, and it isn't the sick one.
pub spec fn is_contact(records: Records, assumption: Assumption, animal: Int) -> Bool {
  animal != Int(assumption.sick) and is_exposed_by(records, assumption, animal, assumption.until)
}

// The animal stood on ground that the sick one had contaminated, by the last day traced.
pub spec fn shares_ground(records: Records, assumption: Assumption, animal: Int) -> Bool {
  opaque

  Assumption { sick, since, linger, until, .. } = assumption
  any paddock: Int, day: Int {
    day <= until
      and stands_in(records, animal, paddock, day)
      and contaminates(records, linger, Int(sick), since, paddock, day)
  }
}

// A report lists the animal if it's exposed in time.
pub spec fn is_listable(records: Records, assumption: Assumption, animal: Int) -> Bool {
  animal != Int(assumption.sick)
    and (not assumption.direct_only or shares_ground(records, assumption, animal))
}

pub spec fn is_listed(records: Records, assumption: Assumption, animal: Int) -> Bool {
  is_contact(records, assumption, animal) and is_listable(records, assumption, animal)
}

// Incubation hides nobody who grazes with a contact once it's over, or with the sick animal.
pub proof fn grazing_together_after_incubation_exposes(
  records: Records,
  assumption: Assumption,
  source: Int,
  exposed: Day,
  animal: Int,
  paddock: Int,
  day: Day,
) {
  require is_exposed_by(records, assumption, source, exposed), exposed <= day
  require source == Int(assumption.sick) or day - exposed >= assumption.incubation
  require stands_in(records, source, paddock, day), stands_in(records, animal, paddock, day)
  claim is_exposed_by(records, assumption, animal, day)

  link_extends(
    records,
    assumption,
    source,
    exposed + wait_of(assumption, source),
    paddock,
    animal,
    day,
  )
}

// Leaving out the others never makes a report say that there are no contacts when there are some.
pub proof fn some_contact_is_listed(records: Records, assumption: Assumption, animal: Int) {
  require is_contact(records, assumption, animal)
  claim any other: Int { is_listed(records, assumption, other) }

  prove every chain: Chain {
    if exposes(records, assumption, chain, animal, assumption.until) {
      any other: Int { is_listed(records, assumption, other) }
    }
  } by {
    chain_has_a_direct_contact(records, assumption, chain.links, chain.links.size - 1)
  }
}

// Nobody is exposed before the sick animal is contagious.
pub proof fn nobody_is_exposed_before_the_start(records: Records, assumption: Assumption) {
  claim every animal: Int {
    not is_exposed_by(records, assumption, animal, assumption.since - 1)
  }

  prove every animal: Int {
    every chain: Chain {
      not exposes(records, assumption, chain, animal, assumption.since - 1)
    }
  } by {
    chain_runs_forward(records, assumption, chain.links)
  }
}

// Over a whole trace, an earlier start, a longer lingering period or a shorter incubation loses or
// delays no contact.
pub proof fn caution_loses_no_contact(
  records: Records,
  assumption: Assumption,
  cautious: Assumption,
  animal: Int,
  day: Int,
) {
  require cautious.sick == assumption.sick
  require cautious.since <= assumption.since, cautious.linger >= assumption.linger
  require cautious.incubation <= assumption.incubation
  require is_exposed_by(records, assumption, animal, day)
  claim is_exposed_by(records, cautious, animal, day)

  prove every chain: Chain {
    if exposes(records, assumption, chain, animal, day) {
      is_exposed_by(records, cautious, animal, day)
    }
  } by {
    caution_keeps_chain(records, assumption, cautious, chain, animal, day)
  }
}
