// The facts about chains that the searches' proofs use.
part of contagion

pub proof fn sick_is_exposed(records: Records, assumption: Assumption) {
  claim is_exposed_by(records, assumption, Int(assumption.sick), assumption.since)

  first = Link { animal: Int(assumption.sick), paddock: 0, day: assumption.since }
  prove exposes(records, assumption, Chain { links: [first] }, first.animal, first.day)
}

pub proof fn exposure_lasts(
  records: Records,
  assumption: Assumption,
  animal: Int,
  day: Int,
  later: Int,
) {
  require is_exposed_by(records, assumption, animal, day), day <= later
  claim is_exposed_by(records, assumption, animal, later)
}

pub proof fn link_extends(
  records: Records,
  assumption: Assumption,
  source: Int,
  contagious: Int,
  paddock: Int,
  animal: Int,
  day: Int,
) {
  require is_contagious(records, assumption, source, contagious)
  require contaminates(records, assumption.linger, source, contagious, paddock, day)
  require stands_in(records, animal, paddock, day)
  claim is_exposed_by(records, assumption, animal, day)

  prove every chain: Chain {
    if exposes(records, assumption, chain, source, contagious - wait_of(assumption, source)) {
      is_exposed_by(records, assumption, animal, day)
    }
  } by {
    next = Link { animal, paddock, day }
    prove exposes(records, assumption, Chain { links: chain.links + [next] }, animal, day)
  }
}

proof fn chain_runs_forward(records: Records, assumption: Assumption, links: [Link]) {
  claim if is_chain(records, assumption, links) {
    every k in 0..links.size { links[k].day >= assumption.since }
  }
}

pub proof fn only_animals_are_exposed(
  records: Records,
  assumption: Assumption,
  animal: Int,
  day: Int,
) {
  require is_exposed_by(records, assumption, animal, day)
  claim animal == Int(assumption.sick) or 0 <= animal < records.animals.size
}

// The same chain will do, if it starts earlier.
proof fn caution_keeps_chain(
  records: Records,
  assumption: Assumption,
  cautious: Assumption,
  chain: Chain,
  animal: Int,
  day: Int,
) {
  require cautious.sick == assumption.sick
  require cautious.since <= assumption.since, cautious.linger >= assumption.linger
  require cautious.incubation <= assumption.incubation
  require exposes(records, assumption, chain, animal, day)
  claim is_exposed_by(records, cautious, animal, day)

  links = chain.links.with_item_at(0, Link { ..chain.links[0], day: cautious.since })
  prove every k in 1..links.size { leads_to(records, cautious, links[k - 1], links[k]) } by {
    prove leads_to(records, assumption, chain.links[k - 1], chain.links[k])
  }

  prove exposes(records, cautious, Chain { links }, animal, day)
}

// Up to the day `last`, no link leads from a marked animal to one that isn't.
pub spec fn is_closed(records: Records, assumption: Assumption, marked: [Bool], last: Int) -> Bool {
  opaque

  every source: Link {
    every next: Link {
      if marked.get(source.animal) == true
          and next.day <= last
          and is_exposed_by(records, assumption, source.animal, source.day)
          and leads_to(records, assumption, source, next) {
        marked.get(next.animal) == true
      }
    }
  }
}

// So if the sick animal is marked, no chain leads to one that isn't.
pub proof fn closed_has_all(
  records: Records,
  assumption: Assumption,
  marked: [Bool],
  last: Int,
  animal: Int,
) {
  require marked.get(Int(assumption.sick)) == true, is_closed(records, assumption, marked, last)
  require is_exposed_by(records, assumption, animal, last)
  claim marked.get(animal) == true

  prove every chain: Chain {
    if exposes(records, assumption, chain, animal, last) { marked.get(animal) == true }
  } by {
    closed_has_link(records, assumption, marked, last, chain.links, chain.links.size - 1)
  }
}

proof fn closed_has_link(
  records: Records,
  assumption: Assumption,
  marked: [Bool],
  last: Int,
  links: [Link],
  k: Int,
) {
  require marked.get(Int(assumption.sick)) == true, is_closed(records, assumption, marked, last)
  require is_chain(records, assumption, links), 0 <= k < links.size, links[k].day <= last
  decreases k
  claim marked.get(links[k].animal) == true

  if k > 0 {
    source = links[k - 1]
    closed_has_link(records, assumption, marked, last, links, k - 1)
    prove exposes(records, assumption, Chain { links: links[..k] }, source.animal, source.day)
    prove is_exposed_by(records, assumption, source.animal, source.day)
  }
}

proof fn chain_has_a_direct_contact(
  records: Records,
  assumption: Assumption,
  links: [Link],
  k: Int,
) {
  require is_chain(records, assumption, links), 0 <= k < links.size
  require links[k].animal != Int(assumption.sick), links[k].day <= assumption.until
  decreases k
  claim any other: Int { is_listed(records, assumption, other) }

  (source, Link { animal, paddock, day }) = (links[k - 1].animal, links[k])
  if source == Int(assumption.sick) {
    chain_runs_forward(records, assumption, links)
    sick_is_exposed(records, assumption)
    link_extends(records, assumption, source, assumption.since, paddock, animal, day)

    // The sick animal exposed this one itself, so it's the contact that the claim needs.
    prove is_listed(records, assumption, animal)
  } else {
    chain_has_a_direct_contact(records, assumption, links, k - 1)
  }
}
