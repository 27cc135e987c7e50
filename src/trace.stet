// Follows contacts forward in time from a sick animal, and finds the chain that leads to each.
//
// It goes a day at a time. Within a day, events are handled in order of the chain's length, and
// none leads to a shorter one. So the first to reach an animal is its earliest exposure, by the
// fewest links. The rest of the order only chooses among equal chains, as model.tests spells out.
part proofs/trace

import ./contagion {
  Assumption, Link, contaminates, is_contact, is_contagious, is_earliest, is_exposed_by,
  is_listable, leads_to, stands_in,
}
import ./direct
import ./groups { Group }
import ./herds { ExposedHerd, are_right }
import ./index { Arrival, Present }
import ./legs { is_member }
import ./records { AnimalId, GroupId, PaddockId, Records, has_animal, is_distinct }
import ./stays { Day, Linger }
import ./sweep {
  Alert, Sweep, contamination_end, end_before, groups_at_once, has_alert, has_arrived,
}

// The animals with the turns first_turn..end_turn were exposed together by the one whose turn is
// `source`. That's the last link of a chain that has `links` in all.
pub data Exposure {
  first_turn: u32,
  end_turn: u32,
  day: Day,
  paddock: PaddockId,
  source: u32,
  links: u32,
}

// Animals take turns as they're exposed, so the sick one is first. The exposures are in that order.
pub data Trace {
  herds: List<ExposedHerd>,
  animals: List<AnimalId>,
  exposures: List<Exposure>,
  listable: List<Bool>,  // by an animal's number; one that isn't may still be in another's chain
}

pub inline fn Trace.animals_of(self, exposure: Exposure) -> [AnimalId] {
  @animals[exposure.first_turn..exposure.end_turn]
}

// The exposures share out the turns from 1 to end_turn, in order of their days.
spec fn are_in_turn(exposures: [Exposure], end_turn: Int) -> Bool {
  end_turn == turn_before(exposures, exposures.size) and every k, each in exposures {
    turn_before(exposures, k) == each.first_turn < each.end_turn <= end_turn
      and (k == 0 or exposures[k - 1].day <= each.day)
  }
}

spec fn turn_before(exposures: [Exposure], k: Int) -> Int {
  if exposures.get(k - 1) is some(before) { before.end_turn } else { 1 }
}

// The source was exposed before these animals, and had contaminated the paddock where they stood on
// the day. No chain exposes any of them sooner.
spec fn is_borne_out(
  records: Records,
  assumption: Assumption,
  animals: [AnimalId],
  exposure: Exposure,
) -> Bool {
  opaque

  Exposure { first_turn, end_turn, day, paddock, source, .. } = exposure
  source < first_turn <= end_turn <= animals.size
    and has_contaminated(records, assumption, Int(animals[source]), Int(paddock), day)
    and every turn in first_turn..end_turn {
      stands_in(records, Int(animals[turn]), Int(paddock), day)
        and is_earliest(records, assumption, Int(animals[turn]), day)
    }
}

// Some chain exposes the source in time for it to have contaminated the paddock on the day.
spec fn has_contaminated(
  records: Records,
  assumption: Assumption,
  source: Int,
  paddock: Int,
  day: Int,
) -> Bool {
  opaque

  any contagious: Day {
    is_contagious(records, assumption, source, contagious)
      and contaminates(records, assumption.linger, source, contagious, paddock, day)
  }
}

// Rules 1 to 5 of NOTES.md.
pub spec fn Trace.is_right(self, records: Records, assumption: Assumption) -> Bool {
  @animals.first() == assumption.sick
    and is_distinct(@animals)
    and (every animal: Int {
      has_animal(@animals, animal)
        == (animal == Int(assumption.sick) or is_contact(records, assumption, animal))
    })
    and are_in_turn(@exposures, @animals.size)
    and (every each in @exposures { is_borne_out(records, assumption, @animals, each) })
    and @listable == direct.listables(records, assumption)
    and are_right(records, assumption, @herds)
}

// Each link follows from the day that's shown for its source, so no chain runs backward, and no
// contact passes the disease on before its incubation is over.
pub proof fn each_link_follows_its_source(
  records: Records,
  assumption: Assumption,
  trace: Trace,
  exposure: Exposure,
  turn: u32,
  source_day: Day,
) {
  require trace.is_right(records, assumption), trace.exposures.has(exposure)
  require exposure.first_turn <= turn < exposure.end_turn
  require if exposure.source == 0 {
    source_day == assumption.since
  } else {
    any each in trace.exposures {
      each.first_turn <= exposure.source < each.end_turn and each.day == source_day
    }
  }

  claim exposure.source < turn < trace.animals.size and source_day <= exposure.day
  claim exposure.source == 0 or source_day + assumption.incubation <= exposure.day
  claim leads_to(
    records,
    assumption,
    Link { animal: Int(trace.animals[exposure.source]), paddock: 0, day: source_day },
    Link { animal: Int(trace.animals[turn]), paddock: Int(exposure.paddock), day: exposure.day },
  )

  prove is_borne_out(records, assumption, trace.animals, exposure)

  source = Int(trace.animals[exposure.source])
  contagion.nobody_is_exposed_before_the_start(records, assumption)
  contaminates_from_its_earliest_day(
    records,
    assumption,
    source,
    source_day,
    Int(exposure.paddock),
    exposure.day,
  )
}

spec fn Trace.lists(self, animal: AnimalId, day: Day) -> Bool {
  @listable.get(Int(animal)) == true and any each in @exposures {
    each.day == day and any turn in each.first_turn..each.end_turn { @animals.get(turn) == animal }
  }
}

// A trace with a last day lists just the contacts that one without it exposes by then, on the same
// days. If it only lists direct contacts, they must also have met the sick animal by then.
pub proof fn a_last_day_changes_no_dates(
  records: Records,
  assumption: Assumption,
  short: Trace,
  whole: Trace,
  animal: AnimalId,
  day: Day,
) {
  spec unlimited = Assumption { ..assumption, until: stays.last_day }

  require short.is_right(records, assumption), whole.is_right(records, unlimited)

  claim short.lists(animal, day)
    == (whole.lists(animal, day)
      and day <= assumption.until
      and (not assumption.direct_only or contagion.shares_ground(records, assumption, Int(animal))))

  // Both list earliest exposures, and those don't depend on the last day.
  lists_earliest_exposures(records, assumption, short, animal, day)
  lists_earliest_exposures(records, unlimited, whole, animal, day)
  last_day_changes_no_chain(records, assumption, unlimited, Int(animal), day)
  last_day_changes_no_chain(records, assumption, unlimited, Int(animal), day - 1)
}

// Whoever exposed it first, an animal that stood on the sick one's ground by the last day is
// listed.
pub proof fn sharing_ground_gets_an_animal_listed(
  records: Records,
  assumption: Assumption,
  trace: Trace,
  animal: AnimalId,
  paddock: Int,
  day: Day,
) {
  spec sick = Int(assumption.sick)

  require trace.is_right(records, assumption), animal != assumption.sick, day <= assumption.until
  require contaminates(records, assumption.linger, sick, assumption.since, paddock, day)
  require stands_in(records, Int(animal), paddock, day)

  claim trace.animals.has(animal) and trace.listable.get(Int(animal)) == true

  contagion.sick_is_exposed(records, assumption)
  contagion.link_extends(records, assumption, sick, assumption.since, paddock, Int(animal), day)
  prove is_listable(records, assumption, Int(animal)) and has_animal(trace.animals, Int(animal))
}

pub fn find_contacts(records: Records, assumption: Assumption) -> Trace {
  claim result.is_right(records, assumption)

  if assumption.until < assumption.since {
    proof herds.nobody_is_exposed_in_no_time(records, assumption)
    listable = direct.find_listable(records, assumption)
    return Trace { herds: [], animals: [assumption.sick], exposures: [], listable }
  }

  var sweep = Sweep.new(records, assumption)
  var search = Search {
    linger: assumption.linger,
    ranks: List.filled(records.animals.size, unexposed),
    ground: List.filled(records.paddock_count(), []),
    knock_ons: copy sweep.alerts,
    animals: [assumption.sick],
  }

  search.ranks[Int(assumption.sick)] = rank_of(0, 0)
  loop {
    // All that has been found is true, and the search's lists hold all of the day's work.
    invariant sweep.assumption == assumption and search.is_sound(records, sweep)
    invariant search.has_all_work(sweep, search.contaminating, search.meeting)

    search.finish_day(records, edit sweep)
    if not sweep.advance() {
      return Trace {
        herds: sweep.herds(),
        animals: take search.animals,
        exposures: take search.exposures,
        listable: sweep.tally.listable,
      }
    }

    search.arrive(records, edit sweep)
  }
}

// A chain's length, and then a turn that breaks ties, packed so that one comparison orders by both.
type Rank = distinct u64

const unexposed = Rank(u64.max_value())

fn rank_of(links: u32, turn: Int) -> Rank {
  claim result.turn() == turn

  Rank((u64(links) << 32) | u64(u32(turn)))
}

fn Rank.links(self) -> u32 { u32(u64(self) >> 32) }

fn Rank.turn(self) -> u32 { u32.wrap(u64(self)) }

// The source contaminates a paddock up to the day `last`. Its rank has the links of an animal that
// it exposes, and contaminations take turns in the order that they begin.
type Contamination { last: Day, rank: Rank, source: u32 }

// A group starts to contaminate its paddock, and the rank has the source's turn. Or it meets
// contaminated ground, and the rank is that contamination's.
type Event { rank: Rank, source: u32, id: GroupId, group: Group }

type Search {
  linger: Linger,
  ranks: List<Rank>,                  // for each animal, its links and its turn among the exposed
  ground: List<List<Contamination>>,  // for each paddock, best first, and each outlasts the last
  contamination_count: Size = 0,
  contaminating: List<Event> = [],  // today's arrivals that have a contagious member
  meeting: List<Event> = [],        // today's arrivals on contaminated ground
  knock_ons: List<Alert>,           // where those that have just turned contagious are
  animals: List<AnimalId>,
  exposures: List<Exposure> = [],
}

fn Search.arrive(edit self, records: Records, edit sweep: Sweep) {
  proved require @is_sound(records, sweep), sweep.has_only_news(), sweep.has_true_alerts()
  proved require @contaminating.is_empty(), @meeting.is_empty(), @knock_ons.is_empty()
  claim @is_sound(records, sweep) and @has_all_work(sweep, @contaminating, @meeting)

  @knock_ons.extend(sweep.alerts)
  var carrying = List<GroupId>()
  arrivals = records.index.arriving(sweep.today)
  for Arrival { id, paddock } in arrivals {
    if sweep.is_needed(paddock) { records.groups.prefetch(Int(id)) }
  }

  for done, Arrival { id, paddock } in arrivals {
    invariant @is_sound(records, sweep) and sweep.has_only_news()
    invariant every each in carrying { sweep.is_here(Int(each)) and sweep.carries(Int(each)) }
    invariant are_meeting(sweep, @animals, @meeting)
    invariant every k in 0..done {
      earlier = arrivals[k].id
      (carrying.has(earlier) or not sweep.must_contaminate(Int(earlier)))
        and (has_event(@meeting, Int(earlier)) or not sweep.must_reach(Int(earlier)))
    }

    prove sweep.is_here(Int(id)) and sweep.paddock_of(Int(id)) == Int(paddock)
    if not sweep.is_needed(paddock) { continue }
    sweep.watch(id)
    if sweep.is_carrying(id) { carrying.push(id) }
    best = best_contamination(edit @ground, paddock, sweep, @animals)
    if best is some(Contamination { rank, source, .. }) {
      @meeting.push(Event { rank, source, id, group: records.groups[id] })
    }
  }

  records.legs.prefetch_candidates(carrying)
  for done, id in carrying {
    invariant are_contaminating(sweep, @animals, @contaminating)
    invariant @contaminating.size == done
      and every k in 0..done { @contaminating[k].id == carrying[k] }

    @contaminating.push(contaminating_event(records, id, @best_member(records, sweep, id)))
  }
}

// Returns the best rank among the group's contagious members.
inline fn Search.best_member(self, records: Records, sweep: Sweep, id: GroupId) -> Rank {
  proved require @is_sound(records, sweep), sweep.carries(Int(id))
  claim @animals.get(result.turn()) is some(animal)
    and is_member(records.legs.all, Int(animal), Int(id))
    and is_contagious(records, sweep.assumption, Int(animal), sweep.today)

  // Contacts turn contagious in the order that they were exposed.
  contagious_count = @animals.size - sweep.incubating.size
  proof first_turns_are_sources(sweep, @animals)
  var best = u64(unexposed)
  candidates = records.legs.candidates(id)
  for done, member in candidates {
    invariant best == u64(unexposed)
      or @animals.get(Rank(best).turn()) is some(animal)
        and is_member(records.legs.all, Int(animal), Int(id))
        and sweep.is_source(Int(animal))
    invariant every k in 0..done {
      if candidates[k].covers(Int(id), Int(id)) and sweep.is_source(Int(candidates[k].animal)) {
        best < u64(unexposed)
      }
    }

    // All ones if it isn't a contagious member, since a branch here would be a guess.
    own = @ranks[Int(member.animal)]
    is_source = member.is_in(id) & (own.turn() < contagious_count)
    rank = u64(own) | (u64(Int(is_source)) -% 1)
    prove rank == u64(if is_source { own } else { unexposed })

    best = min(best, rank)
  }

  prove sweep.is_carrying(id)
  Rank(best)
}

fn contaminating_event(records: Records, id: GroupId, source: Rank) -> Event {
  rank = rank_of(source.links() + 1, source.turn())
  Event { rank, source: source.turn(), id, group: records.groups[id] }
}

fn best_contamination(
  edit grounds: [List<Contamination>],
  paddock: PaddockId,
  sweep: Sweep,
  _animals: [AnimalId],
) -> Contamination? {
  proved require are_grounds(sweep, _animals, grounds)
  claim are_grounds(sweep, _animals, grounds)
  claim (result is not none) == sweep.is_contaminated(Int(paddock))
  claim if result is some(best) { is_cause(sweep, _animals, best.source, paddock) }

  edit ground = grounds[Int(paddock)]
  stale = ground.find_where(each => each.last >= sweep.today) else ground.size
  ground.remove_range(0, stale)
  try ground.first()
}

// Of one source's groups, the earliest goes first.
fn sort_contaminating(edit events: [Event]) {
  claim have_same_events(old events, events)

  events.sort_by(event => (event.rank, event.group.paddock, event.group.stay.sort_key()))
}

// Of the groups that meet one contamination, the latest goes first.
fn sort_meeting(edit events: [Event]) {
  claim have_same_events(old events, events)

  events.sort_by(event => (event.rank, -event.group.stay.sort_key()))
}

// Handles today's events in rounds, one for each length of chain.
fn Search.finish_day(edit self, records: Records, edit sweep: Sweep) {
  proved require @is_sound(records, sweep), @has_all_work(sweep, @contaminating, @meeting)
  claim @is_sound(records, sweep) and sweep.is_day_done()
  claim @contaminating.is_empty() and @meeting.is_empty() and @knock_ons.is_empty()

  // Those whose incubation ends today may have chains of any length, so they wait for their rounds.
  onsets = @take_knock_ons(records, sweep)
  var contaminating = @contaminating.take() + onsets, meeting = @meeting.take()
  var alerted = onsets.map(event => event.id)
  sort_contaminating(edit contaminating)
  sort_meeting(edit meeting)
  var later_contaminating = contaminating[..], later_meeting = meeting[..]
  loop {
    invariant @is_sound(records, sweep) and @has_all_work(sweep, later_contaminating, later_meeting)
    invariant every id in alerted { has_arrived(records, Int(id), sweep.today) }

    knock_ons = @take_knock_ons(records, sweep)
    alerted.extend(knock_ons.map(event => event.id))
    links = fewest_links([knock_ons, later_contaminating, later_meeting]) else break
    contaminating_count = later_contaminating.partition_point(event => event.rank.links() == links)
    meeting_count = later_meeting.partition_point(event => event.rank.links() == links)
    present =
      @contaminate(records, edit sweep, later_contaminating[..contaminating_count] + knock_ons)
    @reach(records, edit sweep, later_meeting[..meeting_count])
    @reach(records, edit sweep, present)
    later_contaminating = later_contaminating[contaminating_count..]
    later_meeting = later_meeting[meeting_count..]
  }

  // On a later day, a member with a shorter chain may turn contagious.
  for id in alerted {
    invariant @is_sound(records, sweep) and sweep.is_day_done()

    sweep.watch(id)
  }
}

// Each list is in order of rank.
fn fewest_links(lists: [[Event]; 3]) -> u32? {
  claim (result is none) == (lists[0].is_empty() and lists[1].is_empty() and lists[2].is_empty())

  (try lists.filter_map(events => events.first()?.rank).min()).links()
}

fn Search.take_knock_ons(edit self, records: Records, sweep: Sweep) -> List<Event> {
  proved require @is_sound(records, sweep)
  claim @knock_ons.is_empty() and are_contaminating(sweep, @animals, result)
  claim every id in 0..records.groups.size {
    if has_alert(old @knock_ons, id) and sweep.is_here(id) { has_event(result, id) }
  }

  for alert in @knock_ons { records.groups.prefetch(Int(alert.id)) }
  var events = List<Event>()
  for done, Alert { newcomer, id } in @knock_ons {
    invariant are_contaminating(sweep, @animals, events)
    invariant every k in 0..done {
      has_event(events, Int(@knock_ons[k].id)) or not sweep.is_here(Int(@knock_ons[k].id))
    }

    event = contaminating_event(records, id, @ranks[Int(newcomer)])
    if event.group.stay.last >= sweep.today { events.push(event) }
  }

  @knock_ons.clear()
  sort_contaminating(edit events)
  events
}

// Returns an event for each group that was already there, in order.
fn Search.contaminate(
  edit self,
  records: Records,
  edit sweep: Sweep,
  events: [Event],
) -> List<Event> {
  proved require @is_sound(records, sweep), are_contaminating(sweep, @animals, events)
  claim @is_sound(records, sweep) and are_meeting(sweep, @animals, result)
  claim every paddock: Int {
    sweep.is_contaminated(paddock) or not (old sweep).is_contaminated(paddock)
  }

  claim every id in 0..records.groups.size {
    if sweep.must_contaminate(id) {
      (old sweep).must_contaminate(id) and not has_event(events, id)
    }
  }

  claim every id in 0..records.groups.size {
    if is_waiting(sweep, id) { is_waiting(old sweep, id) or has_event(result, id) }
  }

  var paddocks = List<PaddockId>(), causes = List<Contamination>()
  spec start = sweep
  for done, Event { rank, source, id, group } in events {
    invariant @is_sound(records, sweep)
    invariant causes.size == paddocks.size and every k, paddock in paddocks {
      sweep.is_contaminated(Int(paddock)) and is_cause(start, @animals, causes[k].source, paddock)
    }

    invariant every other in 0..records.groups.size {
      if sweep.must_contaminate(other) {
        start.must_contaminate(other) and every k in 0..done { Int(events[k].id) != other }
      }
    }

    invariant every other, each in records.groups {
      if sweep.must_reach(other) { start.must_reach(other) or paddocks.has(each.paddock) }
    }

    if not sweep.is_needed(group.paddock) { continue }
    days = stays.contaminated_days(group.stay, sweep.today, @linger) else panic("it's here today")
    prove days.last == contamination_end(records, @linger, Int(id))
    proof member_contaminates(sweep, Int(@animals[source]), Int(id))
    added = Contamination {
      last: days.last,
      rank: rank_of(rank.links(), @contamination_count),
      source,
    }

    best = best_contamination(edit @ground, group.paddock, sweep, @animals)
    if not (best is some(other) and other.rank < added.rank) {
      paddocks.push(group.paddock)
      causes.push(added)
    }

    if insert(edit @ground[Int(group.paddock)], added) { @contamination_count += 1 }
    sweep.note_contamination(id)
  }

  found = sweep.take_present(paddocks)
  var present = found.map((Present { at, id }) => {
    Event { rank: causes[at].rank, source: causes[at].source, id, group: records.groups[id] }
  })

  sort_meeting(edit present)
  present
}

// Adds a contamination unless a better one lasts as long, and drops those that it makes redundant.
fn insert(edit ground: List<Contamination>, added: Contamination) -> Bool {
  proved require outlast(ground)
  claim outlast(ground) and every each in ground { each == added or (old ground).has(each) }
  claim latest(ground) == max(latest(old ground), added.last)

  at = ground.partition_point(each => each.rank < added.rank)
  if at > 0 and ground[at - 1].last >= added.last { return false }
  end = at + ground[at..].partition_point(each => each.last <= added.last)
  ground.remove_range(at, end)
  ground.insert(at, added)

  true
}

fn Search.reach(edit self, records: Records, edit sweep: Sweep, all: [Event]) {
  proved require @is_sound(records, sweep), are_meeting(sweep, @animals, all)
  claim @is_sound(records, sweep) and @has_moved_on(sweep, old self, old sweep)
  claim every event in all { sweep.has_reached(Int(event.id)) }

  for start in 0..all.size by groups_at_once {
    events = all[start..].first_items(groups_at_once)
    @reach_some(records, edit sweep, events)
  }
}

inline fn Search.reach_some(edit self, _records: Records, edit sweep: Sweep, events: [Event]) {
  proved require @is_sound(_records, sweep), are_meeting(sweep, @animals, events)
  claim @is_sound(_records, sweep) and @has_moved_on(sweep, old self, old sweep)
  claim every event in events { sweep.has_reached(Int(event.id)) }

  spec (before, start) = (self, sweep)
  ids = events.map(event => event.id)
  sweep.reach(ids, in_row_order: true)
  for animal in sweep.newcomers.animals { @ranks.prefetch(Int(animal)) }
  turns_before = u32(@animals.size)
  @animals.extend(sweep.newcomers.animals)
  proof animals_grow(before.animals, sweep.newcomers.animals)
  proof links_stay_true(_records, sweep.assumption, before.animals, @animals, @exposures)
  var first_turn = turns_before
  for at, Event { rank, source, group, .. } in events {
    invariant first_turn == turns_before + end_before(sweep.newcomers.ends, at)
    invariant are_true(sweep, @animals, @exposures, first_turn)

    end_turn = turns_before + u32(sweep.newcomers.ends[at])
    if first_turn == end_turn { continue }
    (day, paddock, links) = (sweep.today, group.paddock, rank.links())
    exposure = Exposure { first_turn, end_turn, day, paddock, source, links }
    prove every turn in first_turn..end_turn {
      is_member(_records.legs.all, Int(@animals[turn]), Int(ids[at]))
        and stands_in(_records, Int(@animals[turn]), Int(paddock), day)
        and is_earliest(_records, sweep.assumption, Int(@animals[turn]), day)
    } by {
      prove @animals[turn] == sweep.newcomers.animals[turn - turns_before]
    }

    prove is_borne_out(_records, sweep.assumption, @animals, exposure)
    @exposures.push(exposure)
    for turn in first_turn..end_turn {
      invariant have_turns(@ranks, @animals, turn) and @ranks.size == before.ranks.size

      @ranks[Int(@animals[turn])] = rank_of(links, turn)
    }

    first_turn = end_turn
  }

  @knock_ons.extend(sweep.alerts)
}
