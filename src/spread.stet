// Follows contacts forward in time, when only the herds are wanted.
//
// It exposes the same animals on the same days as trace.stet. But with no chains to choose among,
// a day's events can go in any order, and all that matters about a paddock is when it's clean
// again.
import ./groups { Group }
import ./herds { ExposedHerd, Tally }
import ./index { Index }
import ./records { GroupId, Records }
import ./stays { Linger }
import ./sweep { Assumption, Sweep }

pub fn find_herds(records: Records, index: Index, assumption: Assumption) -> List<ExposedHerd> {
  var sweep = Sweep.new(records, index, assumption.since)
  var spread = Spread {
    linger: assumption.linger,
    clean_from: List.filled(records.paddock_count(), stays.first_day),
    tally: Tally.new(records),
  }

  sweep.expose(assumption.sick, edit spread.contaminating)
  loop {
    spread.finish_day(records, edit sweep)
    if not sweep.advance() { return spread.tally.ranked(records) }
    for id in index.arriving(sweep.today) { spread.arrive(records, edit sweep, id) }
  }
}

type Spread {
  linger: Linger,
  clean_from: List<i32>,              // for each paddock
  contaminating: List<GroupId> = [],  // groups that start to contaminate their paddocks today
  members: List<u32> = [],
  tally: Tally,
}

inline fn Spread.arrive(edit self, records: Records, edit sweep: Sweep, id: GroupId) {
  paddock = records.groups[id].paddock
  if not sweep.is_needed(paddock) { return }
  is_contaminated = sweep.today < @clean_from[Int(paddock)]
  if is_contaminated or sweep.is_carrying(id) { @contaminating.push(id) } else { sweep.watch(id) }
  if is_contaminated { @reach(records, edit sweep, id) }
}

fn Spread.finish_day(edit self, records: Records, edit sweep: Sweep) {
  var present = List<GroupId>()
  while @contaminating.pop() is some(id) {
    Group { paddock, stay } = records.groups[id]
    days = stays.contaminated_days(stay, sweep.today, @linger) else panic("the group is here today")
    clean_from = @clean_from[Int(paddock)]
    @clean_from[Int(paddock)] = max(clean_from, days.last + 1)
    if sweep.today < clean_from or not sweep.is_needed(paddock) { continue }

    sweep.take_present(paddock, edit present)
    for visitor in present { @reach(records, edit sweep, visitor) }
  }
}

fn Spread.reach(edit self, records: Records, edit sweep: Sweep, id: GroupId) {
  sweep.take_members(id, edit @members)
  for at in @members {
    animal = records.legs.all[at].animal
    if sweep.expose(animal, edit @contaminating) {
      @tally.add(records.animals[animal].herd, sweep.today)
    }
  }
}
