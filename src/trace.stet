// Follows contacts forward in time from a sick animal.
//
// This is Dijkstra's algorithm. Events are handled in order of day, and then of the chain's length,
// and none leads to an earlier one. So the first to reach an animal is its earliest exposure.
import ./agenda { Agenda }
import ./index { Index }
import ./records { AnimalId, GroupId, PaddockId, Records }
import ./stays { Day, Linger, Span }

// The sick animal is taken to be contagious from the day `since`.
pub data Assumption { sick: AnimalId, since: Day, linger: Linger }

// The last link of a chain that has `links` in all.
pub data Contact { animal: AnimalId, day: Day, paddock: PaddockId, source: AnimalId, links: u32 }

// Returns the possible contacts in order of day, and each one after its source.
pub fn find_contacts(records: Records, index: Index, assumption: Assumption) -> List<Contact> {
  var search = Search {
    linger: assumption.linger,
    is_exposed: SideTable.filled(records.animals, false),
    groups: SideTable.filled(records.groups, GroupState {}),
    searched: List.filled(records.paddock_count(), []),
  }

  search.expose(records, assumption.sick, assumption.since, 0)
  while search.events.take_first() is some((rank, events)) {
    for event in events {
      match event.kind {
        :contaminate => search.contaminate(records, index, rank, event)
        :reach => search.reach(records, rank, event)
      }
    }
  }

  take search.contacts
}

// A day and a chain's length, packed so that one comparison orders by both.
type Rank = distinct u64

const unreached = Rank(u64.max_value())

fn rank_of(day: Day, links: u32) -> Rank { Rank((u64(day - stays.first_day) << 32) | u64(links)) }

fn Rank.day(self) -> Day { i32(u64(self) >> 32) + stays.first_day }

fn Rank.links(self) -> u32 { u32.wrap(u64(self)) }

type Kind =
  | contaminate  // The source, which is in the group, starts to contaminate the group's paddock.
  | reach        // The group meets ground that the source has contaminated.

// An event is ranked by its day, and the links of an animal that it exposes.
type Event { kind: Kind, group: GroupId, source: AnimalId }

// The best event of each kind that has been queued for a group. Animals are exposed in order of
// day, so a second member of a group adds nothing unless its chain is shorter.
type GroupState { reached: Rank = unreached, contaminating_links: u32 = u32.max_value() }

// From now until this day, a paddock's visitors have been found for a chain of this length.
type Searched { until: Day, links: u32 }

type Search {
  linger: Linger,
  is_exposed: SideTable<AnimalId, Bool>,
  groups: SideTable<GroupId, GroupState>,
  searched: List<List<Searched>>,
  events: Agenda<Rank, Event> = Agenda.new(),
  contacts: List<Contact> = [],
}

fn Search.expose(edit self, records: Records, animal: AnimalId, day: Day, links: u32) {
  @is_exposed[animal] = true
  for group in records.groups_of(animal) {
    if @groups[group].contaminating_links <= links + 1 { continue }
    days = stays.contaminated_days(group.stay, day, @linger) else continue
    @groups[group].contaminating_links = links + 1
    @events.add(rank_of(days.first, links + 1), Event { kind: :contaminate, group, source: animal })
  }
}

fn Search.contaminate(edit self, records: Records, index: Index, rank: Rank, event: Event) {
  group = records.groups[event.group]
  links = rank.links()
  days = stays.contaminated_days(group.stay, rank.day(), @linger)
    else panic("the event's day is in the group's stay")
  new_days = take_unsearched(edit @searched[Int(group.paddock)], days, links) else return
  index.each_visitor(records, group.paddock, new_days, (visitor, day) => {
    reached = rank_of(day, links)
    if reached < @groups[visitor].reached {
      @groups[visitor].reached = reached
      @events.add(reached, Event { kind: :reach, group: visitor, source: event.source })
    }
  })
}

// Marks the days as searched, and returns those that hadn't been for so short a chain. Without
// this, a busy sale yard would be searched again for every group that passed through it.
fn take_unsearched(edit searched: List<Searched>, days: Span, links: u32) -> Span? {
  var first = days.first
  for earlier in searched {
    if earlier.links > links { continue }
    if earlier.until >= days.last { return none }
    first = max(first, earlier.until + 1)
  }

  // Forget the searches that are in the past, and those that this one makes redundant.
  searched.retain(earlier => {
    earlier.until >= days.first and (earlier.links < links or earlier.until > days.last)
  })

  searched.push(Searched { until: days.last, links })
  Span { first, last: days.last }
}

fn Search.reach(edit self, records: Records, rank: Rank, event: Event) {
  if @groups[event.group].reached < rank { return }  // A better event has overtaken it.
  day = rank.day()
  links = rank.links()
  paddock = records.groups[event.group].paddock
  for animal in records.members_of(event.group) {
    if @is_exposed[animal] { continue }
    @contacts.push(Contact { animal, day, paddock, source: event.source, links })
    @expose(records, animal, day, links)
  }
}
