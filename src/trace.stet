// Follows contacts forward in time from a sick animal, and finds the chain that leads to each.
//
// It goes a day at a time. Within a day, events are handled in order of the chain's length, and
// none leads to a shorter one. So the first to reach an animal is its earliest exposure, by the
// fewest links. The rest of the order only chooses among equal chains, as model.tests spells out.
import ./contagion { Assumption }
import ./groups { Group }
import ./herds { ExposedHerd }
import ./index { Arrival, Present }
import ./records { AnimalId, GroupId, PaddockId, Records }
import ./stays { Day, Linger }
import ./sweep { Sweep, groups_at_once }

// The animals with the turns first_turn..end_turn were exposed together by the one whose turn is
// `source`. That's the last link of a chain that has `links` in all.
pub data Exposure {
  first_turn: u32,
  end_turn: u32,
  day: Day,
  paddock: PaddockId,
  source: u32,
  links: u32,
}

// Animals take turns as they're exposed, so the sick one is first. The exposures are in that order.
pub data Trace { herds: List<ExposedHerd>, animals: List<AnimalId>, exposures: List<Exposure> }

pub inline fn Trace.animals_of(self, exposure: Exposure) -> [AnimalId] {
  @animals[exposure.first_turn..exposure.end_turn]
}

pub fn find_contacts(records: Records, assumption: Assumption) -> Trace {
  var sweep = Sweep.new(records, assumption)
  var search = Search {
    linger: assumption.linger,
    ranks: List.filled(records.animals.size, unexposed),
    ground: List.filled(records.paddock_count(), []),
    animals: [assumption.sick],
  }

  search.ranks[Int(assumption.sick)] = rank_of(0, 0)
  for alert in sweep.alerts { search.knock_ons.push((alert.id, alert.newcomer)) }
  loop {
    search.finish_day(records, edit sweep)
    if not sweep.advance() {
      return Trace {
        herds: sweep.herds(),
        animals: take search.animals,
        exposures: take search.exposures,
      }
    }

    search.arrive(records, edit sweep)
  }
}

// A chain's length, and then a turn that breaks ties, packed so that one comparison orders by both.
type Rank = distinct u64

const unexposed = Rank(u64.max_value())

fn rank_of(links: u32, turn: Int) -> Rank { Rank((u64(links) << 32) | u64(u32(turn))) }

fn Rank.links(self) -> u32 { u32(u64(self) >> 32) }

fn Rank.turn(self) -> u32 { u32.wrap(u64(self)) }

// The source contaminates a paddock until a day. Its rank has the links of an animal that it
// exposes, and contaminations take turns in the order that they begin.
type Contamination { until: Day, rank: Rank, source: u32 }

// A group starts to contaminate its paddock, and the rank has the source's turn. Or it meets
// contaminated ground, and the rank is that contamination's.
type Event { rank: Rank, source: u32, id: GroupId, group: Group }

type Search {
  linger: Linger,
  ranks: List<Rank>,                  // for each animal, its links and its turn among the exposed
  ground: List<List<Contamination>>,  // for each paddock, best first, and each outlasts the last
  contamination_count: Size = 0,
  contaminating: List<Event> = [],            // today's arrivals that have an exposed member
  meeting: List<Event> = [],                  // today's arrivals on contaminated ground
  knock_ons: List<(GroupId, AnimalId)> = [],  // where the last round's contacts are
  animals: List<AnimalId>,
  exposures: List<Exposure> = [],
}

fn Search.arrive(edit self, records: Records, edit sweep: Sweep) {
  var carrying = List<GroupId>()
  for Arrival { id, paddock } in records.index.arriving(sweep.today) {
    if sweep.is_needed(paddock) { records.groups.prefetch(Int(id)) }
  }

  for Arrival { id, paddock } in records.index.arriving(sweep.today) {
    if not sweep.is_needed(paddock) { continue }
    sweep.watch(id)
    if sweep.is_carrying(id) { carrying.push(id) }
    if @best_contamination(paddock, sweep.today) is some(Contamination { rank, source, .. }) {
      @meeting.push(Event { rank, source, id, group: records.groups[id] })
    }
  }

  records.legs.prefetch_candidates(carrying)
  for id in carrying {
    var best = u64(unexposed)
    for member in records.legs.candidates(id) {
      // All ones if it isn't a member, since a branch here would be a guess.
      best = min(best, u64(@ranks[Int(member.animal)]) | (u64(Int(member.is_in(id))) -% 1))
    }

    @contaminating.push(contaminating_event(records, id, Rank(best)))
  }
}

fn contaminating_event(records: Records, id: GroupId, source: Rank) -> Event {
  rank = rank_of(source.links() + 1, source.turn())
  Event { rank, source: source.turn(), id, group: records.groups[id] }
}

fn Search.best_contamination(edit self, paddock: PaddockId, today: Day) -> Contamination? {
  edit ground = @ground[Int(paddock)]
  ground.remove_range(0, ground.find_where(each => each.until >= today) else ground.size)
  try ground.first()
}

// Of one source's groups, the earliest goes first.
fn sort_contaminating(edit events: [Event]) {
  events.sort_by(event => (event.rank, event.group.paddock, event.group.stay.sort_key()))
}

// Of the groups that meet one contamination, the latest goes first.
fn sort_meeting(edit events: [Event]) {
  events.sort_by(event => (event.rank, -event.group.stay.sort_key()))
}

// Handles today's events in rounds, one for each length of chain.
fn Search.finish_day(edit self, records: Records, edit sweep: Sweep) {
  var contaminating = @contaminating.take(), meeting = @meeting.take(), alerted = List<GroupId>()
  sort_contaminating(edit contaminating)
  sort_meeting(edit meeting)
  var later_contaminating = contaminating[..], later_meeting = meeting[..]
  loop {
    knock_ons = @take_knock_ons(records, sweep.today)
    for event in knock_ons { alerted.push(event.id) }
    firsts = [
      knock_ons.first()?.rank,
      later_contaminating.first()?.rank,
      later_meeting.first()?.rank,
    ]
    links = (firsts.filter_map(rank => rank).min() else break).links()

    contaminating_count = later_contaminating.partition_point(event => event.rank.links() == links)
    meeting_count = later_meeting.partition_point(event => event.rank.links() == links)
    present =
      @contaminate(records, edit sweep, later_contaminating[..contaminating_count] + knock_ons)
    @reach(records, edit sweep, later_meeting[..meeting_count])
    @reach(records, edit sweep, present)
    later_contaminating = later_contaminating[contaminating_count..]
    later_meeting = later_meeting[meeting_count..]
  }

  // On a later day, a member with a shorter chain may be exposed.
  for id in alerted { sweep.watch(id) }
}

fn Search.take_knock_ons(edit self, records: Records, today: Day) -> List<Event> {
  for (id, _) in @knock_ons { records.groups.prefetch(Int(id)) }
  var events =
    @knock_ons.map(((id, source)) => contaminating_event(records, id, @ranks[Int(source)]))
  @knock_ons.clear()
  events.retain(event => event.group.stay.last >= today)
  sort_contaminating(edit events)
  events
}

// Returns an event for each group that was already there, in order.
fn Search.contaminate(
  edit self,
  records: Records,
  edit sweep: Sweep,
  events: [Event],
) -> List<Event> {
  var paddocks = List<PaddockId>(), causes = List<Contamination>()
  for Event { rank, source, group, .. } in events {
    if not sweep.is_needed(group.paddock) { continue }
    days = stays.contaminated_days(group.stay, sweep.today, @linger) else panic("it's here today")
    added = Contamination {
      until: days.last,
      rank: rank_of(rank.links(), @contamination_count),
      source,
    }

    if not (@best_contamination(group.paddock, sweep.today) is some(best)
        and best.rank < added.rank) {
      paddocks.push(group.paddock)
      causes.push(added)
    }

    if insert(edit @ground[Int(group.paddock)], added) { @contamination_count += 1 }
  }

  var present = sweep.take_present(paddocks).map((Present { at, id }) => {
    Event { rank: causes[at].rank, source: causes[at].source, id, group: records.groups[id] }
  })

  sort_meeting(edit present)
  present
}

// Adds a contamination unless a better one lasts as long, and drops those that it makes redundant.
fn insert(edit ground: List<Contamination>, added: Contamination) -> Bool {
  at = ground.partition_point(each => each.rank < added.rank)
  if at > 0 and ground[at - 1].until >= added.until { return false }
  ground.remove_range(at, at + ground[at..].partition_point(each => each.until <= added.until))
  ground.insert(at, added)
  true
}

fn Search.reach(edit self, records: Records, edit sweep: Sweep, all: [Event]) {
  for events in all.chunks(groups_at_once) {
    sweep.reach(events.map(event => event.id), in_row_order: true)
    for animal in sweep.newcomers { @ranks.prefetch(Int(animal)) }
    var turn = @animals.size
    turns_before = turn
    @animals.extend(sweep.newcomers)
    for at, Event { rank, source, group, .. } in events {
      (first_turn, end_turn) = (u32(turn), u32(turns_before + sweep.newcomer_ends[at]))
      if first_turn == end_turn { continue }
      (day, paddock, links) = (sweep.today, group.paddock, rank.links())
      @exposures.push(Exposure { first_turn, end_turn, day, paddock, source, links })
      while turn < end_turn {
        @ranks[Int(@animals[turn])] = rank_of(links, turn)
        turn += 1
      }
    }

    for alert in sweep.alerts { @knock_ons.push((alert.id, alert.newcomer)) }
  }
}
