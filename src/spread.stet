// Follows contacts forward in time, when only the herds are wanted.
//
// It exposes the same animals on the same days as trace.stet. But with no chains to choose among,
// a day's events can go in any order, and a paddock only needs the day that it's clean again.
part proofs/spread

import parallel
import ./choices { Choices, combinations }
import ./contagion { Assumption, is_listed }
import ./groups { Group }
import ./herds { ExposedHerd, are_right, contacts, has_right_counts, total }
import ./index { Arrival }
import ./records { GroupId, PaddockId, Records }
import ./stays { Linger }
import ./sweep { Sweep, contamination_end, groups_at_once, has_arrived }

// Returns the herds for each combination in turn.
//
// An earlier start, a longer lingering period or a shorter incubation never loses a contact. So if
// the shortest lingering period finds as many as the most cautious assumption of all, the other
// periods find just those animals. They only have to be followed until each herd's first exposure,
// which comes early in a large outbreak.
pub fn find_all_herds(records: Records, choices: Choices) -> List<List<ExposedHerd>> {
  claim result.size == combinations(choices).size
  claim every at, assumption in combinations(choices) { are_right(records, assumption, result[at]) }

  all = combinations(choices)
  earliest = choices.start_days.min() else return []
  shortest = choices.lingers.min() else return []
  quickest = choices.incubations.min() else return []
  most_cautious = Assumption {
    sick: choices.sick,
    since: earliest,
    linger: choices.lingers.max() else shortest,
    incubation: quickest,
    until: choices.until,
    direct_only: choices.direct_only,
  }

  var bounds = combinations(Choices { ..choices, lingers: [shortest] })
  bounds.push_unique(most_cautious)
  var found = Map<Assumption, List<ExposedHerd>>()
  for at, own in parallel.map(bounds, bound => find_herds(records, bound)) {
    invariant are_all_right(records, found)

    found[bounds[at]] = own
  }

  parallel.map(all, assumption => find_between(records, assumption, shortest, most_cautious, found))
}

// `found` has the herds for the most cautious assumption, and for this one's shortest period.
fn find_between(
  records: Records,
  assumption: Assumption,
  shortest: Linger,
  most_cautious: Assumption,
  found: Map<Assumption, List<ExposedHerd>>,
) -> List<ExposedHerd> {
  spec is_bounded = are_all_right(records, found) and is_within(assumption, shortest, most_cautious)
  claim if is_bounded { are_right(records, assumption, result) }

  if found.get(assumption) is some(own) { return own }
  least_cautious = Assumption { ..assumption, linger: shortest }
  fewest = found.get(least_cautious) else panic("it's one of the bounds")
  most = found.get(most_cautious) else panic("it's one of the bounds")

  // Under incubation, the same contacts may turn contagious on other days.
  is_known = assumption.incubation == 0 and herds.contact_count(fewest) == herds.contact_count(most)
  proof if is_bounded and is_known {
    equal_totals_settle_the_counts(records, least_cautious, fewest, assumption, most_cautious, most)
  }

  find_herds(records, assumption, if is_known { most[..] } else { none })
}

// `known` has the herds and their counts, if they're known from another assumption.
pub fn find_herds(
  records: Records,
  assumption: Assumption,
  known: [ExposedHerd]? = none,
) -> List<ExposedHerd> {
  spec may_trust = if known is some(expected) {
    has_right_counts(records.animals, contacts(records, assumption), expected)
      and herds.has_contagious_counts(records, assumption, expected)
  } else {
    true
  }

  claim if may_trust { are_right(records, assumption, result) }

  if assumption.until < assumption.since {
    proof herds.nobody_is_exposed_in_no_time(records, assumption)
    return []
  }

  var sweep = Sweep.new(records, assumption)
  var spread = Spread {
    linger: assumption.linger,
    clean_from: List.filled(records.paddock_count(), stays.first_day),
    contaminating: sweep.alerts.map(alert => alert.id),
  }

  loop {
    invariant sweep.assumption == assumption and spread.has_all_work(records, sweep)

    // Each wave takes one step for many groups, so that their cache misses overlap.
    while not spread.contaminating.is_empty() or not spread.reaching.is_empty() {
      spread.contaminate(records, edit sweep)
      spread.reach(records, edit sweep)
      if known is some(expected) and sweep.tally.found_count == expected.size {
        return sweep.tally.ranked_like(records, expected)
      }
    }

    if not sweep.advance() { return sweep.herds() }
    spread.arrive(records, edit sweep)
  }
}

type Spread {
  linger: Linger,
  clean_from: List<i32>,         // for each paddock
  contaminating: List<GroupId>,  // groups that start to contaminate their paddocks today
  reaching: List<GroupId> = [],  // groups that meet contaminated ground today
}

fn Spread.arrive(edit self, records: Records, edit sweep: Sweep) {
  proved require @is_in_step(records, sweep), sweep.has_only_news(), sweep.has_true_alerts()
  proved require @contaminating.is_empty(), @reaching.is_empty()
  claim @has_all_work(records, sweep)

  @contaminating.extend(sweep.alerts.map(alert => alert.id))
  arrivals = records.index.arriving(sweep.today)
  for done, Arrival { id, paddock } in arrivals {
    invariant @is_in_step(records, sweep) and sweep.has_only_news()
    invariant every alert in sweep.alerts { @contaminating.has(alert.id) }
    invariant all_may_contaminate(sweep, @contaminating) and sweep.may_reach(@reaching)
    invariant every k in 0..done {
      earlier = arrivals[k].id
      (@contaminating.has(earlier) or not sweep.must_contaminate(Int(earlier)))
        and (@reaching.has(earlier) or not sweep.must_reach(Int(earlier)))
    }

    if not sweep.is_needed(paddock) { continue }
    is_contaminated = sweep.today < @clean_from[Int(paddock)]

    // The group will be exposed today if its ground is contaminated. With no incubation that makes
    // it contagious too, so there's no need to watch it for an alert.
    is_source = is_contaminated and sweep.spreads_at_once() or sweep.is_carrying(id)
    if is_source { @contaminating.push(id) } else { sweep.watch(id) }
    if is_contaminated { @reaching.push(id) }
  }
}

fn Spread.contaminate(edit self, records: Records, edit sweep: Sweep) {
  proved require @has_all_work(records, sweep)
  claim @has_all_work(records, sweep) and @contaminating.is_empty()

  var were_clean = List<PaddockId>()
  for id in @contaminating { records.groups.prefetch(Int(id)) }
  for done, id in @contaminating {
    invariant @is_in_step(records, sweep)
    invariant all_may_contaminate(sweep, @contaminating) and sweep.may_reach(@reaching)
    invariant every paddock in were_clean { sweep.is_contaminated(Int(paddock)) }
    invariant every other in 0..records.groups.size {
      if sweep.must_contaminate(other) {
        any k in done..@contaminating.size { Int(@contaminating[k]) == other }
      }
    }

    invariant every other, group in records.groups {
      if sweep.is_taken(other) or sweep.must_reach(other) and not were_clean.has(group.paddock) {
        has_group(@reaching, other)
      }
    }

    Group { paddock, stay } = records.groups[id]
    days = stays.contaminated_days(stay, sweep.today, @linger) else continue
    edit clean_from = @clean_from[Int(paddock)]
    if clean_from <= sweep.today and sweep.is_needed(paddock) { were_clean.push(paddock) }
    clean_from = max(clean_from, days.last + 1)
    sweep.note_contamination(id)
  }

  spec before = @reaching
  present = sweep.take_present(were_clean)
  @reaching.extend(present.map(each => each.id))
  prove every k, each in present { @reaching[before.size + k] == each.id }
  @contaminating.clear()
}

fn Spread.reach(edit self, _records: Records, edit sweep: Sweep) {
  proved require @has_all_work(_records, sweep)
  claim @has_all_work(_records, sweep) and @reaching.is_empty()

  for start in 0..@reaching.size by groups_at_once {
    invariant @has_all_work(_records, sweep)
    invariant every k in 0..min(start, @reaching.size) { sweep.has_reached(Int(@reaching[k])) }

    ids = @reaching[start..].first_items(groups_at_once)
    sweep.reach(ids, in_row_order: false)
    spec before = @contaminating
    @contaminating.extend(sweep.alerts.map(alert => alert.id))
    prove every k, alert in sweep.alerts { @contaminating[before.size + k] == alert.id }
  }

  @reaching.clear()
}
