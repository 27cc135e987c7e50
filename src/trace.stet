// Follows contacts forward in time from a sick animal, and finds the chain that leads to each.
//
// It goes a day at a time. Within a day, events are handled in order of the chain's length, and
// none leads to a shorter one. So the first to reach an animal is its earliest exposure, by the
// fewest links. The rest of the order only chooses among equal chains, as model.tests spells out.
import ./groups { Group }
import ./herds { ExposedHerd, Tally }
import ./index { Index }
import ./records { AnimalId, GroupId, PaddockId, Records }
import ./stays { Day, Linger }
import ./sweep { Assumption, Sweep }

// The last link of a chain that has `links` in all.
pub data Contact { animal: AnimalId, day: Day, paddock: PaddockId, source: AnimalId, links: u32 }

// Returns the possible contacts in order of day, and each one after its source.
pub fn find_contacts(records: Records, index: Index, assumption: Assumption) -> List<Contact> {
  var sweep = Sweep.new(records, index, assumption.since)
  var search = Search {
    linger: assumption.linger,
    ranks: List.filled(records.animals.size, unexposed),
    ground: List.filled(records.paddock_count(), []),
  }

  search.ranks[Int(assumption.sick)] = rank_of(0, 0)
  sweep.expose(assumption.sick, edit search.alerts)
  search.queue_alerts(records, assumption.sick, 0)
  loop {
    search.finish_day(records, edit sweep)
    if not sweep.advance() { return take search.contacts }
    for id in index.arriving(sweep.today) { search.arrive(records, edit sweep, id) }
  }
}

pub fn herds_of(records: Records, contacts: [Contact]) -> List<ExposedHerd> {
  var tally = Tally.new(records)
  for contact in contacts { tally.add(contact.animal.herd, contact.day) }
  tally.ranked(records)
}

// A chain's length, and then a turn that breaks ties, packed so that one comparison orders by both.
type Rank = distinct u64

const unexposed = Rank(u64.max_value())

fn rank_of(links: u32, turn: Int) -> Rank { Rank((u64(links) << 32) | u64(u32(turn))) }

fn Rank.links(self) -> u32 { u32(u64(self) >> 32) }

// The source contaminates a paddock until a day, and an animal that it exposes has `links`. Turns
// count these in the order that they began.
type Contamination { until: Day, links: u32, turn: u32, source: AnimalId }

type Kind =
  | reach        // The group arrives on ground that the source has contaminated.
  | contaminate  // The source, which is in the group, starts to contaminate the group's paddock.

// `links` is for an animal that the event exposes. `turn` is the contamination's, or the source's.
type Event { links: u32, kind: Kind, turn: u32, group: GroupId, source: AnimalId }

type Search {
  linger: Linger,
  ranks: List<Rank>,                  // for each animal, its links and its turn among the exposed
  ground: List<List<Contamination>>,  // for each paddock, best first, and each outlasts the last
  contamination_count: u32 = 0,
  arrivals: List<Event> = [],   // the events that today begins with
  knock_ons: List<Event> = [],  // those that today's exposures lead to, in order
  alerts: List<GroupId> = [],
  members: List<u32> = [],
  contacts: List<Contact> = [],
}

fn Search.arrive(edit self, records: Records, edit sweep: Sweep, group: GroupId) {
  paddock = records.groups[group].paddock
  if not sweep.is_needed(paddock) { return }
  sweep.watch(group)
  if sweep.is_carrying(group) {
    var best = (unexposed, AnimalId(0))
    records.legs.each_through(
      group,
      _ => false,
      (_, animal) => {
        if @ranks[Int(animal)] < best.0 { best = (@ranks[Int(animal)], animal) }
      },
    )

    (links, turn) = (best.0.links() + 1, u32.wrap(u64(best.0)))
    @arrivals.push(Event { links, kind: :contaminate, turn, group, source: best.1 })
  }

  if @best_contamination(paddock, sweep.today) is some(Contamination { links, turn, source, .. }) {
    @arrivals.push(Event { links, kind: :reach, turn, group, source })
  }
}

fn Search.best_contamination(edit self, paddock: PaddockId, today: Day) -> Contamination? {
  edit ground = @ground[Int(paddock)]
  ground.remove_range(0, ground.find_where(each => each.until >= today) else ground.size)
  try ground.first()
}

// Of one source's groups, the earliest goes first. Of those that it reaches, the latest does.
fn tie_break(kind: Kind, group: Group) -> (PaddockId, Int) {
  dates = group.stay.sort_key()
  (group.paddock, if kind is :reach { -dates } else { dates })
}

fn Search.finish_day(edit self, records: Records, edit sweep: Sweep) {
  @arrivals.sort_by(event => {
    (event.links, Int(event.kind), event.turn, tie_break(event.kind, records.groups[event.group]))
  })

  var next_arrival = 0, next_knock_on = 0, present = List<GroupId>()
  while next_arrival < @arrivals.size or next_knock_on < @knock_ons.size {
    is_arrival = next_knock_on == @knock_ons.size
      or next_arrival < @arrivals.size
        and @arrivals[next_arrival].links <= @knock_ons[next_knock_on].links
    event = if is_arrival { @arrivals[next_arrival] } else { @knock_ons[next_knock_on] }
    if is_arrival { next_arrival += 1 } else { next_knock_on += 1 }
    match event.kind {
      :reach => @reach(records, edit sweep, event.group, event)
      :contaminate => @contaminate(records, edit sweep, event, edit present)
    }
  }

  // On a later day, a member with a shorter chain may be exposed.
  for event in @knock_ons { sweep.watch(event.group) }
  @arrivals.clear()
  @knock_ons.clear()
}

fn Search.contaminate(
  edit self,
  records: Records,
  edit sweep: Sweep,
  event: Event,
  edit present: List<GroupId>,
) {
  Group { paddock, stay } = records.groups[event.group]
  if not sweep.is_needed(paddock) { return }
  days = stays.contaminated_days(stay, sweep.today, @linger) else panic("the group is here today")
  is_best =
    not (@best_contamination(paddock, sweep.today) is some(best) and best.links <= event.links)
  (links, source) = (event.links, event.source)
  added = Contamination { until: days.last, links, turn: @contamination_count, source }
  if insert(edit @ground[Int(paddock)], added) { @contamination_count += 1 }
  if not is_best { return }

  sweep.take_present(paddock, edit present)
  present.sort_by(id => tie_break(:reach, records.groups[id]))
  for id in present { @reach(records, edit sweep, id, event) }
}

// Adds a contamination unless a better one lasts as long, and drops those that it makes redundant.
fn insert(edit ground: List<Contamination>, added: Contamination) -> Bool {
  at = ground.partition_point(each => each.links <= added.links)
  if at > 0 and ground[at - 1].until >= added.until { return false }
  ground.remove_range(at, at + ground[at..].partition_point(each => each.until <= added.until))
  ground.insert(at, added)
  true
}

fn Search.reach(edit self, records: Records, edit sweep: Sweep, group: GroupId, event: Event) {
  (day, paddock) = (sweep.today, records.groups[group].paddock)
  sweep.take_members(group, edit @members)
  @members.sort()
  for next in 0..@members.size {
    animal = records.legs.all[@members[next]].animal
    if not sweep.expose(animal, edit @alerts) { continue }
    @contacts.push(Contact { animal, day, paddock, source: event.source, links: event.links })
    @ranks[Int(animal)] = rank_of(event.links, @contacts.size)
    if not @alerts.is_empty() { @queue_alerts(records, animal, event.links) }
  }
}

// The animal that was last exposed starts to contaminate the paddocks that it's in.
fn Search.queue_alerts(edit self, records: Records, source: AnimalId, links: u32) {
  @alerts.sort_by(id => tie_break(:contaminate, records.groups[id]))
  for group in @alerts {
    turn = u32(@contacts.size)
    @knock_ons.push(Event { links: links + 1, kind: :contaminate, turn, group, source })
  }

  @alerts.clear()
}
