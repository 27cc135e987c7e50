// What a trace knows about the animals and groups, as it goes forward through the days.
//
// Exposing an animal only sets a bit for each of its groups. A later one is dealt with on the day
// that it arrives, and one that's already here is watched, so that it raises an alert at once.
import ./bits { Bits }
import ./contagion { Assumption }
import ./index { Present }
import ./legs { Legs, Member }
import ./records { AnimalId, GroupId, PaddockId, Records }
import ./stays { Day, Linger }

// Returns each starting day in turn, with each lingering period.
pub fn combinations(sick: AnimalId, start_days: [Day], lingers: [Linger]) -> List<Assumption> {
  start_days.flat_map(since => lingers.map(linger => Assumption { sick, since, linger }))
}

// `narrow` waits until there have been this many arrivals for each animal that it would look at.
const arrivals_per_animal = 8

pub type Sweep {
  records: read Records,
  pub readonly today: Day,
  pub readonly unexposed_count: Int,
  states: List<State>,      // one for each animal
  carrying: Bits,           // the groups that have an exposed member
  reached: Bits,            // groups whose members have all been exposed
  watched: Bits,            // groups that have arrived, and are reported if a member is exposed
  passed: List<u32>,        // for each paddock, what `Index.present` needs
  needed_until: List<Day>,  // for each paddock, a day after which no unexposed animal is there
  next_narrowing: Int,      // how few animals have to be left before it's worth doing again
  arrival_count: Int = 0,
  members: List<Member> = [],
  to_carry: List<AnimalId> = [],
  pub readonly newcomers: List<AnimalId> = [],  // whom the last `reach` exposed, in order
  pub readonly newcomer_ends: List<Size> = [],  // where each of its groups' newcomers end
  pub readonly alerts: List<Alert> = [],
}

type State = exposed | has_one_leg | has_several_legs

// A newcomer is in a group that was being watched, and no longer is. The group may have left.
pub data Alert { newcomer: AnimalId, id: GroupId }

// How many groups to pass to `reach`, so that what it loads for them stays in the cache.
pub const groups_at_once = 32

// Starts on the assumption's day, with only the sick animal exposed, and the alerts for that.
pub fn Sweep.new(records: Records, assumption: Assumption) -> Sweep {
  var sweep = Sweep.before_exposure(records, assumption.since)
  sweep.states[Int(assumption.sick)] = :exposed
  sweep.unexposed_count -= 1
  carry(records.legs, [assumption.sick], edit sweep.carrying, edit sweep.watched, edit sweep.alerts)
  sweep
}

fn Sweep.before_exposure(records: Records, today: Day) -> Sweep {
  var watched = Bits.new(records.groups.size), passed = List.filled(records.paddock_count(), u32(0))
  paddocks = List.filled_by(records.paddock_count(), number => PaddockId(u32(number)))
  for each in records.index.present(records.groups, paddocks, today, edit passed) {
    watched.add(Int(each.id))
  }

  passed.fill(0)
  Sweep {
    records,
    today,
    unexposed_count: records.animals.size,
    states: List.filled_by(records.animals.size, animal => {
      if records.legs.of(AnimalId(animal)).size == 1 {
        State.has_one_leg
      } else {
        State.has_several_legs
      }
    }),
    carrying: Bits.new(records.groups.size),
    reached: Bits.new(records.groups.size),
    watched,
    passed,
    needed_until: List.filled(records.paddock_count(), stays.last_day),
    next_narrowing: records.animals.size / 2,
  }
}

// Moves to the next day on which a group arrives, since nobody is exposed on any other. Returns
// false if there's no such day, or nobody left to expose.
pub fn Sweep.advance(edit self) -> Bool {
  if @unexposed_count == 0 { return false }
  for day in max(@today + 1, @records.index.days.first)..=@records.index.days.last {
    if @records.index.arriving(day).is_empty() { continue }
    @today = day
    @arrival_count += @records.index.arriving(day).size
    if @unexposed_count <= min(@next_narrowing, @arrival_count / arrivals_per_animal) { @narrow() }
    return true
  }

  false
}

// Once few animals are left to expose, most paddocks will never hold one of them again.
fn Sweep.narrow(edit self) {
  @next_narrowing = @unexposed_count / 2
  @needed_until.fill(stays.first_day)
  for animal in @unexposed() {
    for leg in @records.legs.of(animal) {
      for group in @records.groups[leg.first..leg.end()] {
        edit until = @needed_until[Int(group.paddock)]
        until = max(until, group.stay.last)
      }
    }
  }
}

pub simd fn Sweep.unexposed(self) -> List<AnimalId> {
  var found = List<AnimalId>()
  for start in 0..@states.size by 32 {
    block = @states[start..].first_items(32)
    if block.count(state => state is not :exposed) == 0 { continue }
    for k, state in block {
      if state is not :exposed { found.push(AnimalId(start + k)) }
    }
  }

  found
}

// Says whether contaminating the paddock could still expose anybody.
pub inline fn Sweep.is_needed(self, paddock: PaddockId) -> Bool {
  @needed_until[Int(paddock)] >= @today
}

pub inline fn Sweep.is_carrying(self, id: GroupId) -> Bool { @carrying.has(Int(id)) }

pub inline fn Sweep.watch(edit self, id: GroupId) { @watched.add(Int(id)) }

// Returns the groups that are in the paddocks today and may have unexposed members. The caller has
// to reach them all, since they won't be returned again.
pub fn Sweep.take_present(edit self, paddocks: [PaddockId]) -> List<Present> {
  var found = @records.index.present(@records.groups, paddocks, @today, edit @passed)
  found.retain(each => not @reached.has(Int(each.id)))
  found
}

// Exposes the rest of each group's members, and says so in `newcomers` and `alerts`.
pub simd fn Sweep.reach(edit self, ids: [GroupId], in_row_order: Bool) {
  @newcomers.clear()
  @newcomer_ends.clear()
  @to_carry.clear()
  @alerts.clear()
  legs = @records.legs
  legs.prefetch_candidates(ids, @reached)
  for id in ids {
    if not @reached.has(Int(id)) {
      @reached.add(Int(id))
      @expose_members(id, legs.candidates(id, @reached), in_row_order)
    }

    @newcomer_ends.push(@newcomers.size)
  }

  @unexposed_count -= @newcomers.size
  for animals in @to_carry.chunks(256) {
    carry(legs, animals, edit @carrying, edit @watched, edit @alerts)
  }
}

// These loops store every item and count the ones that they keep, since a branch would be a guess.
inline fn Sweep.expose_members(edit self, id: GroupId, candidates: [Member], in_row_order: Bool) {
  if @members.size < candidates.size { @members = copy candidates }
  var count = 0
  edit members = @members[..]
  edit states = @states[..]
  for member in candidates {
    members[count] = member
    count += Int(member.is_in(id) & (states[Int(member.animal)] is not :exposed))
  }

  if count == 0 { return }
  if in_row_order and count > 1 { members[..count].sort_by_int(member => Int(member.turn)) }

  // If an animal's only leg is that of one before it, there's nothing more to note.
  var only_leg = 0, carried = @to_carry.size
  @to_carry.grow_by(count, AnimalId(0))
  for member in members[..count] {
    state = replace(edit states[Int(member.animal)], :exposed)
    if state is :exposed { continue }
    @newcomers.push(member.animal)
    @to_carry[carried] = member.animal
    has_one_leg = state is :has_one_leg
    carried += Int(not (has_one_leg & (member.leg_code() == only_leg)))
    only_leg += Int(has_one_leg) * (member.leg_code() - only_leg)
  }

  @to_carry.truncate(carried)
}

// Notes that exposed animals are in their groups.
simd fn carry(
  legs: Legs,
  animals: [AnimalId],
  edit carrying: Bits,
  edit watched: Bits,
  edit alerts: List<Alert>,
) {
  legs.prefetch_animals(animals)
  for newcomer in animals {
    for leg in legs.of(newcomer) {
      carrying.add_run(leg.first, leg.bits())
      var found = watched.run(leg.first) & leg.bits()
      while found != 0 {
        id = Int(leg.first) + found.trailing_zeros()
        found &= found - 1
        watched.remove(id)
        alerts.push(Alert { newcomer, id: GroupId(id) })
      }
    }
  }
}
