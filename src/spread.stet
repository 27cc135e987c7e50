// Follows contacts forward in time, when only the herds are wanted.
//
// It exposes the same animals on the same days as trace.stet. But with no chains to choose among,
// a day's events can go in any order, and a paddock only needs the day that it's clean again.
import parallel
import ./contagion { Assumption }
import ./groups { Group }
import ./herds { ExposedHerd, Tally }
import ./index { Arrival }
import ./records { AnimalId, GroupId, PaddockId, Records }
import ./stays { Day, Linger }
import ./sweep { Sweep, combinations, groups_at_once }

// Returns the herds for each starting day in turn, with each lingering period.
//
// An earlier start or a longer period never loses a contact. So if a start's shortest period finds
// as many as the most cautious assumption of all, its other periods find just those animals. They
// only have to be followed until each herd's first exposure, which comes early in a large outbreak.
pub fn find_all_herds(
  records: Records,
  sick: AnimalId,
  start_days: [Day],
  lingers: [Linger],
) -> List<List<ExposedHerd>> {
  all = combinations(sick, start_days, lingers)
  earliest = start_days.min() else return []
  shortest = lingers.min() else return []
  most_cautious = Assumption { sick, since: earliest, linger: lingers.max() else shortest }
  var bounds = combinations(sick, start_days, [shortest])
  bounds.push_unique(most_cautious)
  var found = Map<Assumption, List<ExposedHerd>>()
  for at, own in parallel.map(bounds, bound => find_herds(records, bound)) {
    found[bounds[at]] = own
  }

  most = found.get(most_cautious) else panic("it's one of the bounds")
  parallel.map(all, assumption => {
    if found.get(assumption) is some(own) { return own }
    fewest = found.get(Assumption { ..assumption, linger: shortest }) else panic("it's a bound")
    is_known = herds.contact_count(fewest) == herds.contact_count(most)
    find_herds(records, assumption, if is_known { most[..] } else { none })
  })
}

// `known` has the herds and their counts, if they're known from another assumption.
pub fn find_herds(
  records: Records,
  assumption: Assumption,
  known: [ExposedHerd]? = none,
) -> List<ExposedHerd> {
  var sweep = Sweep.new(records, assumption)
  var spread = Spread {
    linger: assumption.linger,
    clean_from: List.filled(records.paddock_count(), stays.first_day),
    contaminating: sweep.alerts.map(alert => alert.id),
    tally: Tally.new(records, assumption),
  }

  loop {
    // Each wave takes one step for many groups, so that their cache misses overlap.
    while not spread.contaminating.is_empty() {
      spread.contaminate(records, edit sweep)
      spread.reach(records, edit sweep)
      if known is some(expected) and spread.tally.found_count == expected.size {
        return spread.tally.ranked_like(records, expected)
      }
    }

    if not sweep.advance() { return spread.tally.ranked(records, sweep.unexposed()) }
    spread.arrive(records, edit sweep)
  }
}

type Spread {
  linger: Linger,
  clean_from: List<i32>,         // for each paddock
  contaminating: List<GroupId>,  // groups that start to contaminate their paddocks today
  fouled: List<PaddockId> = [],  // paddocks that were clean until those did
  reaching: List<GroupId> = [],  // groups that meet contaminated ground today
  tally: Tally,
}

fn Spread.arrive(edit self, records: Records, edit sweep: Sweep) {
  for Arrival { id, paddock } in records.index.arriving(sweep.today) {
    if not sweep.is_needed(paddock) { continue }
    is_contaminated = sweep.today < @clean_from[Int(paddock)]
    if is_contaminated or sweep.is_carrying(id) { @contaminating.push(id) } else { sweep.watch(id) }
    if is_contaminated { @reaching.push(id) }
  }
}

fn Spread.contaminate(edit self, records: Records, edit sweep: Sweep) {
  for id in @contaminating { records.groups.prefetch(Int(id)) }
  for id in @contaminating {
    Group { paddock, stay } = records.groups[id]
    days = stays.contaminated_days(stay, sweep.today, @linger) else continue
    edit clean_from = @clean_from[Int(paddock)]
    if clean_from <= sweep.today and sweep.is_needed(paddock) { @fouled.push(paddock) }
    clean_from = max(clean_from, days.last + 1)
  }

  for each in sweep.take_present(@fouled) { @reaching.push(each.id) }
  @contaminating.clear()
  @fouled.clear()
}

fn Spread.reach(edit self, records: Records, edit sweep: Sweep) {
  for ids in @reaching.chunks(groups_at_once) {
    sweep.reach(ids, in_row_order: false)
    @tally.add(records, sweep.newcomers, sweep.today)
    for alert in sweep.alerts { @contaminating.push(alert.id) }
  }

  @reaching.clear()
}
