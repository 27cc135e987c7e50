// All the stays, with the animals that moved together stored as one group.
import ./names { Names }
import ./sheet { Row }
import ./stays { Day, Span }

pub type AnimalId = index of Records.animals
pub type GroupId = index of Records.groups
pub type HerdId = distinct u32
pub type PaddockId = distinct u32

// An animal that has changed hands is in the herd of its latest stay.
pub data Animal { herd: HerdId, latest_stay: Span }

// A stay that's shared by all the animals that entered a paddock on one day and left it on one day.
pub data Group { paddock: PaddockId, stay: Span }

type Membership { animal: AnimalId, group: GroupId }

// The groups are in order of paddock, and then of arrival.
pub type Records {
  pub readonly animals: List<Animal>,
  pub readonly groups: List<Group>,
  tags: Names,
  herds: Names,
  paddocks: Names,
  members: Buckets<AnimalId>,
  itineraries: Buckets<GroupId>,
}

pub fn Records.find_animal(self, tag: Str) -> AnimalId? { AnimalId(try @tags.find(tag)) }

pub fn Records.tag(self, animal: AnimalId) -> Str { @tags.spelling(u32(animal)) }

pub fn Records.herd_name(self, herd: HerdId) -> Str { @herds.spelling(u32(herd)) }

pub fn Records.herd_count(self) -> Size { @herds.count() }

pub fn Records.paddock_name(self, paddock: PaddockId) -> Str { @paddocks.spelling(u32(paddock)) }

pub fn Records.paddock_count(self) -> Size { @paddocks.count() }

pub fn Records.members_of(self, group: GroupId) -> [AnimalId] { @members.bucket(Int(group)) }

pub fn Records.groups_of(self, animal: AnimalId) -> [GroupId] { @itineraries.bucket(Int(animal)) }

pub fn Records.first_arrival(self, animal: AnimalId) -> Day {
  arrivals = @groups_of(animal).map(group => @groups[group].stay.first)
  arrivals.min() else panic("every animal came from a stay")
}

// Collects rows in any order. Until `finish`, a group's id is its position in `groups`.
pub type Builder {
  tags: Names = Names.new(),
  herds: Names = Names.new(),
  paddocks: Names = Names.new(),
  animals: List<Animal> = [],
  groups: Map<Group, Bool> = Map(),
  memberships: List<Membership> = [],
}

pub fn Builder.new() -> Builder { Builder {} }

pub fn Builder.add(edit self, row: Row) {
  number = @tags.add(row.animal)
  if number == @animals.size or is_as_late(row.stay, @animals[number].latest_stay) {
    animal = Animal { herd: HerdId(@herds.add(row.herd)), latest_stay: row.stay }
    if number == @animals.size { @animals.push(animal) } else { @animals[number] = animal }
  }

  group = Group { paddock: PaddockId(@paddocks.add(row.paddock)), stay: row.stay }
  position = @groups.position_or_insert(group, true)
  @memberships.push(Membership { animal: AnimalId(number), group: GroupId(position) })
}

fn is_as_late(stay: Span, other: Span) -> Bool {
  (stay.first, stay.last) >= (other.first, other.last)
}

// Orders groups by paddock and then by arrival.
fn Group.sort_key(self) -> Int {
  days_in_calendar = Int(stays.last_day) - stays.first_day + 1
  Int(@paddock) * days_in_calendar + (@stay.first - stays.first_day)
}

pub fn Builder.finish(take self) -> Records {
  var sorted = List.filled_by(@groups.size, at => (@groups.key_at(at), GroupId(at)))
  sorted.sort_by_int(((group, _)) => group.sort_key())

  var new_ids = SideTable<GroupId, GroupId>.filled(sorted, GroupId(0))
  for at, (_, old_id) in sorted { new_ids[old_id] = GroupId(at) }
  for edit membership in @memberships { membership.group = new_ids[membership.group] }

  members = Buckets.of(@memberships, sorted.size, each => (Int(each.group), each.animal))
  itineraries = Buckets.of(@memberships, @animals.size, each => (Int(each.animal), each.group))
  Records {
    animals: take @animals,
    groups: sorted.map(((group, _)) => group),
    tags: take @tags,
    herds: take @herds,
    paddocks: take @paddocks,
    members,
    itineraries,
  }
}

// Many short lists in one allocation. Bucket n is items[bounds[n]..bounds[n + 1]].
type Buckets<T> { items: List<T>, bounds: List<u32> }

// A counting sort, in which `place` gives each membership's bucket and the item to put there.
fn Buckets.of<T: Plain>(
  memberships: [Membership],
  count: Size,
  place: fn(Membership) -> (Int, T),
) -> Buckets<T> {
  var bounds = List.filled(count + 1, u32(0))
  for membership in memberships { bounds[place(membership).0] += 1 }
  for at in 0..count { bounds[at + 1] += bounds[at] }

  // Each bound now marks its bucket's end, and moves to its start as the bucket is filled.
  var items = memberships.map(membership => place(membership).1)
  for membership in reverse memberships {
    (bucket, item) = place(membership)
    bounds[bucket] -= 1
    items[bounds[bucket]] = item
  }

  Buckets { items, bounds }
}

fn Buckets.bucket(self, at: Int) -> [T] { @items[@bounds[at]..@bounds[at + 1]] }
