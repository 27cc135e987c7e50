// What a trace knows about the animals and groups, as it goes forward through the days.
import ./bits { Bits }
import ./index { Index }
import ./legs { Leg, Member }
import ./records { AnimalId, GroupId, PaddockId, Records }
import ./stays { Day, Linger }

// The sick animal is taken to be contagious from the day `since`.
pub data Assumption { sick: AnimalId, since: Day, linger: Linger }

pub type Sweep {
  records: read Records,
  index: read Index,
  pub readonly today: Day,
  pub readonly unexposed_count: Int,
  is_exposed: List<Bool>,
  carrying: Bits,           // the groups that have an exposed member
  reached: Bits,            // groups whose members have all been exposed
  watched: Bits,            // groups that have arrived, and are reported if a member is exposed
  passed: List<u32>,        // for each paddock, what `Index.each_present` needs
  needed_until: List<Day>,  // for each paddock, a day after which no unexposed animal is there
  next_narrowing: Int,
  members: List<Member> = [],
  pub readonly newcomers: List<AnimalId> = [],  // whom the last `reach` exposed, in order
  pub readonly causes: List<u32> = [],          // for each of them, its group's place in the list
  pub readonly alerts: List<Alert> = [],
}

// A newcomer is in a group that was being watched, and no longer is. The group may have left.
pub data Alert { newcomer: u32, id: GroupId }

// How many groups to pass to `reach`, so that what it loads for them stays in the cache.
pub const groups_at_once = 32

// Starts on the assumption's day, with only the sick animal exposed, and the alerts for that.
pub fn Sweep.new(records: Records, index: Index, assumption: Assumption) -> Sweep {
  var sweep = Sweep.unexposed(records, index, assumption.since)
  sweep.is_exposed[Int(assumption.sick)] = true
  sweep.unexposed_count -= 1
  for leg in records.legs.of(assumption.sick) { sweep.carry(leg, 0) }
  sweep
}

fn Sweep.unexposed(records: Records, index: Index, today: Day) -> Sweep {
  var watched = Bits.new(records.groups.size), passed = List.filled(records.paddock_count(), u32(0))
  paddocks = List.filled_by(records.paddock_count(), number => PaddockId(u32(number)))
  index.each_present(records.groups, paddocks, today, edit passed, (_, id) => watched.add(Int(id)))
  passed.fill(0)
  Sweep {
    records,
    index,
    today,
    unexposed_count: records.animals.size,
    is_exposed: List.filled(records.animals.size, false),
    carrying: Bits.new(records.groups.size),
    reached: Bits.new(records.groups.size),
    watched,
    passed,
    needed_until: List.filled(records.paddock_count(), stays.last_day),
    next_narrowing: records.animals.size / 32,
  }
}

// Moves to the next day on which a group arrives, since nobody is exposed on any other. Returns
// false if there's no such day, or nobody left to expose.
pub fn Sweep.advance(edit self) -> Bool {
  if @unexposed_count == 0 { return false }
  for day in max(@today + 1, @index.days.first)..=@index.days.last {
    if @index.arriving(day).is_empty() { continue }
    @today = day
    if @unexposed_count <= @next_narrowing { @narrow() }
    return true
  }

  false
}

// Once few animals are left to expose, most paddocks will never hold one of them again.
fn Sweep.narrow(edit self) {
  @next_narrowing = @unexposed_count / 8
  @needed_until.fill(stays.first_day)
  for animal, is_exposed in @is_exposed {
    if is_exposed { continue }
    for leg in @records.legs.of(AnimalId(animal)) {
      for group in @records.groups[leg.first..leg.end()] {
        edit until = @needed_until[Int(group.paddock)]
        until = max(until, group.stay.last)
      }
    }
  }
}

// Says whether contaminating the paddock could still expose anybody.
pub inline fn Sweep.is_needed(self, paddock: PaddockId) -> Bool {
  @needed_until[Int(paddock)] >= @today
}

pub inline fn Sweep.is_carrying(self, id: GroupId) -> Bool { @carrying.has(Int(id)) }

pub inline fn Sweep.watch(edit self, id: GroupId) { @watched.add(Int(id)) }

// Visits the groups that are in the paddocks today and may have unexposed members, each with its
// paddock's place in the list. The caller has to reach them all, since they won't be visited again.
pub inline fn Sweep.take_present(edit self, paddocks: [PaddockId], visit: fn(Size, GroupId)) {
  @index.each_present(@records.groups, paddocks, @today, edit @passed, (at, id) => {
    if not @reached.has(Int(id)) { visit(at, id) }
  })
}

// Exposes the rest of each group's members, and says so in `newcomers`, `causes` and `alerts`.
pub simd fn Sweep.reach(edit self, ids: [GroupId], in_row_order: Bool) {
  @newcomers.clear()
  @causes.clear()
  @alerts.clear()
  legs = @records.legs
  legs.prefetch_members(ids)
  for cause, id in ids {
    if @reached.has(Int(id)) { continue }
    @reached.add(Int(id))
    @members.clear()
    legs.each_member(
      id,
      earlier => @reached.has(earlier),
      member => {
        if not @is_exposed[Int(member.animal)] { @members.push(member) }
      },
    )

    if in_row_order and @members.size > 1 { @members.sort_by_int(member => Int(member.turn)) }
    for member in @members {
      if replace(edit @is_exposed[Int(member.animal)], true) { continue }
      @records.animals.prefetch(Int(member.animal))
      @newcomers.push(member.animal)
      @causes.push(u32(cause))
    }
  }

  @unexposed_count -= @newcomers.size
  legs.prefetch_animals(@newcomers)
  for at in 0..@newcomers.size {
    for leg in legs.of(@newcomers[at]) { @carry(leg, at) }
  }
}

// Notes that a newcomer is in the leg's groups.
inline fn Sweep.carry(edit self, leg: Leg, newcomer: Size) {
  @carrying.add_run(leg.first, leg.bits())
  var found = @watched.run(leg.first) & leg.bits()
  while found != 0 {
    id = Int(leg.first) + found.trailing_zeros()
    found &= found - 1
    @watched.remove(id)
    @alerts.push(Alert { newcomer: u32(newcomer), id: GroupId(id) })
  }
}
