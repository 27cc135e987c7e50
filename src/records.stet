// All the stays, with the animals that moved together stored as one group.
import parallel
import ./buckets { Buckets }
import ./names { Names }
import ./sheet { Rows }
import ./stays { Day, Span }

const prefetch_distance = 16

pub type AnimalId = index of Records.animals
pub type GroupId = index of Records.groups
pub type HerdId = distinct u32
pub type PaddockId = distinct u32

// An animal that has changed hands is in the herd of its latest stay.
pub data Animal { herd: HerdId, latest_stay: Span }

// A stay that's shared by all the animals that entered a paddock on one day and left it on one day.
pub data Group { paddock: PaddockId, stay: Span }

// The groups are in order of paddock, then of arrival, and then of leaving.
pub type Records {
  pub readonly animals: List<Animal>,
  pub readonly groups: List<Group>,
  tags: Names,
  herds: Names,
  paddocks: Names,
  herd_sizes: List<u32>,
  members: Buckets<AnimalId>,
  itineraries: Buckets<GroupId>,
}

pub fn Records.find_animal(self, tag: Str) -> AnimalId? { AnimalId(try @tags.find(tag)) }

pub fn Records.tag(self, animal: AnimalId) -> Str { @tags.spelling(u32(animal)) }

pub fn Records.herd_name(self, herd: HerdId) -> Str { @herds.spelling(u32(herd)) }

pub fn Records.herd_size(self, herd: HerdId) -> Int { @herd_sizes[Int(herd)] }

pub fn Records.herd_count(self) -> Size { @herds.count() }

pub fn Records.paddock_name(self, paddock: PaddockId) -> Str { @paddocks.spelling(u32(paddock)) }

pub fn Records.paddock_count(self) -> Size { @paddocks.count() }

pub fn Records.members_of(self, group: GroupId) -> [AnimalId] { @members.bucket(Int(group)) }

pub fn Records.groups_of(self, animal: AnimalId) -> [GroupId] { @itineraries.bucket(Int(animal)) }

pub fn Records.first_arrival(self, animal: AnimalId) -> Day {
  arrivals = @groups_of(animal).map(group => @groups[group].stay.first)
  arrivals.min() else panic("every animal came from a stay")
}

type Visit { paddock: PaddockId, stay: Span, animal: AnimalId }

// Collects rows in any order.
pub type Builder {
  tags: Names = Names.new(),
  herds: Names = Names.new(),
  paddocks: Names = Names.new(),
  animals: List<Animal> = [],
  visits: List<Visit> = [],
}

pub fn Builder.new() -> Builder { Builder {} }

pub fn Builder.add(edit self, rows: Rows) {
  (animals, (herds, paddocks)) = parallel.both_complete(
    () => @tags.add_all(rows.animals),
    () => (@herds.add_all(rows.herds), @paddocks.add_all(rows.paddocks)),
  )

  for at, stay in rows.stays {
    if animals.get(at + prefetch_distance) is some(later) { @animals.prefetch(later) }
    number = animals[at]
    animal = Animal { herd: HerdId(herds[at]), latest_stay: stay }
    if number == @animals.size {
      @animals.push(animal)
    } else if stay.sort_key() >= @animals[number].latest_stay.sort_key() {
      @animals[number] = animal
    }

    @visits.push(Visit { paddock: PaddockId(paddocks[at]), stay, animal: AnimalId(number) })
  }
}

pub fn Builder.finish(take self) -> Records {
  (groups, members) = form_groups(take @visits, @paddocks.count())
  itineraries = Buckets.collect(@animals.size, GroupId(0), put => {
    for group in 0..groups.size {
      for animal in members.bucket(group) { put(Int(animal), GroupId(group)) }
    }
  })

  var herd_sizes = List.filled(@herds.count(), u32(0))
  for animal in @animals { herd_sizes[Int(animal.herd)] += 1 }
  Records {
    animals: take @animals,
    groups,
    tags: take @tags,
    herds: take @herds,
    paddocks: take @paddocks,
    herd_sizes,
    members,
    itineraries,
  }
}

// Sorts each paddock's visits by their dates, which brings the members of a group together.
fn form_groups(take visits: List<Visit>, paddock_count: Size) -> (List<Group>, Buckets<AnimalId>) {
  blank = (Span { first: 0, last: 0 }, AnimalId(0))
  var by_paddock = Buckets.collect(paddock_count, blank, put => {
    for visit in visits { put(Int(visit.paddock), (visit.stay, visit.animal)) }
  })

  visits = []  // This frees their memory before the groups need it.
  by_paddock.edit_each((edit own) => own.sort_by_int(((stay, _)) => stay.sort_key()))

  var groups = List<Group>(), members = Buckets.new<AnimalId>()
  for paddock in 0..paddock_count {
    for together in by_paddock.bucket(paddock).chunks_by(((stay, _)) => stay) {
      groups.push(Group { paddock: PaddockId(u32(paddock)), stay: together[0].0 })
      for (_, animal) in together { members.push(animal) }
      members.end_bucket()
    }
  }

  (groups, members)
}
