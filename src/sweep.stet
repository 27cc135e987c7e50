// What a trace knows about the animals and groups, as it goes forward through the days.
import ./bits { Bits }
import ./index { Index }
import ./records { AnimalId, GroupId, PaddockId, Records }
import ./stays { Day, Linger }

// The sick animal is taken to be contagious from the day `since`.
pub data Assumption { sick: AnimalId, since: Day, linger: Linger }

pub type Sweep {
  records: read Records,
  index: read Index,
  pub readonly today: Day,
  pub readonly unexposed_count: Int,
  is_exposed: List<Bool>,
  carrying: Bits,           // the groups that have an exposed member
  reached: Bits,            // groups whose members have all been exposed
  watched: Bits,            // groups that have arrived, and are reported if a member is exposed
  passed: List<u32>,        // for each paddock, what `Index.each_present` needs
  needed_until: List<Day>,  // for each paddock, a day after which no unexposed animal is there
  next_narrowing: Int,
}

// Starts on the given day, before anybody is exposed.
pub fn Sweep.new(records: Records, index: Index, today: Day) -> Sweep {
  var watched = Bits.new(records.groups.size)
  for number in 0..records.paddock_count() {
    var passed = u32(0)
    paddock = PaddockId(u32(number))
    index.each_present(records.groups, paddock, today, edit passed, id => watched.add(Int(id)))
  }

  Sweep {
    records,
    index,
    today,
    unexposed_count: records.animals.size,
    is_exposed: List.filled(records.animals.size, false),
    carrying: Bits.new(records.groups.size),
    reached: Bits.new(records.groups.size),
    watched,
    passed: List.filled(records.paddock_count(), 0),
    needed_until: List.filled(records.paddock_count(), stays.last_day),
    next_narrowing: records.animals.size / 32,
  }
}

// Moves to the next day on which a group arrives, since nobody is exposed on any other. Returns
// false if there's no such day, or nobody left to expose.
pub fn Sweep.advance(edit self) -> Bool {
  if @unexposed_count == 0 { return false }
  for day in max(@today + 1, @index.days.first)..=@index.days.last {
    if @index.arriving(day).is_empty() { continue }
    @today = day
    if @unexposed_count <= @next_narrowing { @narrow() }
    return true
  }

  false
}

// Once few animals are left to expose, most paddocks will never hold one of them again.
fn Sweep.narrow(edit self) {
  @next_narrowing = @unexposed_count / 8
  @needed_until.fill(stays.first_day)
  for animal, is_exposed in @is_exposed {
    if is_exposed { continue }
    @records.legs.each_of(AnimalId(animal), leg => {
      for group in @records.groups[leg.first..leg.end()] {
        edit until = @needed_until[Int(group.paddock)]
        until = max(until, group.stay.last)
      }
    })
  }
}

// Says whether contaminating the paddock could still expose anybody.
pub inline fn Sweep.is_needed(self, paddock: PaddockId) -> Bool {
  @needed_until[Int(paddock)] >= @today
}

pub inline fn Sweep.is_carrying(self, id: GroupId) -> Bool { @carrying.has(Int(id)) }

pub inline fn Sweep.watch(edit self, id: GroupId) { @watched.add(Int(id)) }

// Adds to `alerts` each watched group that the animal is in today, and stops watching those.
// Returns false if the animal had been exposed already.
pub inline fn Sweep.expose(
  edit self,
  animal: AnimalId,
  edit alerts: List<GroupId>,
) -> ignorable Bool {
  if @is_exposed[Int(animal)] { return false }
  @is_exposed[Int(animal)] = true
  @unexposed_count -= 1
  @records.legs.each_of(animal, leg => {
    @carrying.add_run(leg.first, leg.bits())
    var found = @watched.run(leg.first) & leg.bits()
    while found != 0 {
      id = Int(leg.first) + found.trailing_zeros()
      found &= found - 1
      @watched.remove(id)
      if @records.groups[id].stay.last >= @today { alerts.push(GroupId(id)) }
    }
  })

  true
}

// Lists the legs of the group's unexposed members, in no order. The caller has to expose them all.
pub inline fn Sweep.take_members(edit self, id: GroupId, edit found: List<u32>) {
  found.clear()
  if @reached.has(Int(id)) { return }
  @reached.add(Int(id))
  @records.legs.each_through(
    id,
    earlier => @reached.has(earlier),
    (at, animal) => {
      if not @is_exposed[Int(animal)] { found.push(at) }
    },
  )
}

// Lists the groups that are in the paddock today and may have unexposed members. The caller has to
// reach them all, since they won't be listed again.
pub fn Sweep.take_present(edit self, paddock: PaddockId, edit found: List<GroupId>) {
  found.clear()
  @index.each_present(@records.groups, paddock, @today, edit @passed[Int(paddock)], id => {
    if not @reached.has(Int(id)) { found.push(id) }
  })
}
