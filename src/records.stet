// All the stays, with the animals that moved together stored as one group.
part proofs/records

import parallel
import ./batch { Batch, Run, is_in_listing, runs_start }
import ./groups { Group, Groups }
import ./index { Index }
import ./legs { Leg, Legs, has_member, is_kept, is_member }
import ./names { NameTable, Names }
import ./stays { Day, Span, ends_no_later }

pub type AnimalId = index of Records.animals
pub type GroupId = index of Records.groups
pub type HerdId = distinct u32
pub type PaddockId = distinct u32

// An animal that has changed hands is in the herd of its stay that ends last.
pub data Animal { herd: HerdId }

// Animals, herds and paddocks are numbered in the order of their first rows.
pub type Records {
  pub readonly animals: List<Animal>,
  pub readonly groups: List<Group>,
  pub readonly legs: Legs,
  pub readonly index: Index,
  pub readonly tags: Names,
  pub readonly herds: Names,
  pub readonly paddocks: Names,
  pub readonly herd_sizes: List<u32>,
}
  claim @herd_sizes.size == @herds.count() and has_sizes(@animals, @herd_sizes)
  claim @index.groups == @groups
  claim every group in @groups { Int(group.paddock) < @paddocks.count() }
  claim every (animal, _) in @legs.all { Int(animal) < @animals.size }
  claim every group in 0..@groups.size { has_member(@legs.all, group) }
  claim are_in_last_herds(@legs.all, @groups, @animals)

// Each animal is in the herd of a stay of its own that ends last.
spec fn are_in_last_herds(all: [(AnimalId, Leg)], groups: [Group], animals: [Animal]) -> Bool {
  opaque

  every number, animal in animals {
    any stay: Span { is_last_stay(all, groups, number, animal.herd, stay) }
  }
}

spec fn is_last_stay(
  all: [(AnimalId, Leg)],
  groups: [Group],
  animal: Int,
  herd: HerdId,
  stay: Span,
) -> Bool {
  (any id, group in groups { is_kept(all, animal, herd, id) and group.stay == stay })
    and every id, group in groups {
      every other: HerdId {
        if is_kept(all, animal, other, id) { ends_no_later(group.stay, stay) }
      }
    }
}

// How many of the marked animals are in the herd.
pub spec fn count_in(animals: [Animal], marked: [Bool], herd: Int) -> Int {
  opaque

  range_list(0, animals.size).count(n => marked.get(n) == true and is_in(animals, n, herd))
}

pub spec fn is_in(animals: [Animal], number: Int, herd: Int) -> Bool {
  animals.get(number) is some(animal) and Int(animal.herd) == herd
}

pub spec fn has_sizes(animals: [Animal], sizes: [u32]) -> Bool {
  (every animal in animals { Int(animal.herd) < sizes.size })
    and every herd, size in sizes { size == count_in(animals, animals.map(_ => true), herd) }
}

pub spec fn has_animal(animals: [AnimalId], number: Int) -> Bool {
  any animal in animals { Int(animal) == number }
}

pub spec fn is_distinct(animals: [AnimalId]) -> Bool {
  every j in 0..animals.size {
    every i in 0..j { animals[i] != animals[j] }
  }
}

// The animal has this stay under this herd.
pub spec fn Records.holds(self, animal: Int, herd: HerdId, group: Group) -> Bool {
  has_stay(@legs.all, @groups, animal, herd, group)
}

spec fn has_stay(
  all: [(AnimalId, Leg)],
  groups: [Group],
  animal: Int,
  herd: HerdId,
  group: Group,
) -> Bool {
  any id, each in groups { each == group and is_kept(all, animal, herd, id) }
}

pub fn Records.find_animal(self, tag: Str) -> AnimalId? { AnimalId(try @tags.find(tag)) }

pub fn Records.tag(self, animal: AnimalId) -> Str { @tags.spelling(u32(animal)) }

pub fn Records.herd_name(self, herd: HerdId) -> Str { @herds.spelling(u32(herd)) }

pub fn Records.herd_size(self, herd: HerdId) -> Int { @herd_sizes[Int(herd)] }

pub fn Records.herd_count(self) -> Size { @herds.count() }

pub fn Records.paddock_name(self, paddock: PaddockId) -> Str { @paddocks.spelling(u32(paddock)) }

pub fn Records.paddock_count(self) -> Size { @paddocks.count() }

pub fn Records.groups_of(self, animal: AnimalId) -> List<Group> {
  claim every id, group in @groups {
    if is_member(@legs.all, Int(animal), id) { result.has(group) }
  }

  claim every own in result {
    any id, group in @groups { group == own and is_member(@legs.all, Int(animal), id) }
  }

  @legs.of(animal).flat_map(leg => copy @groups[leg.first..leg.end()])
}

pub fn Records.first_arrival(self, animal: AnimalId) -> Day {
  // So a trace that starts on this day leaves out none of the animal's stays.
  claim every id, group in @groups {
    if is_member(@legs.all, Int(animal), id) { result <= group.stay.first }
  }

  claim any id, group in @groups {
    is_member(@legs.all, Int(animal), id) and result == group.stay.first
  }

  own = @legs.of(animal)
  firsts = own.map(leg => @first_arrival_of(leg))
  firsts.min() else panic("every animal came from a stay")
}

fn Records.first_arrival_of(self, leg: Leg) -> Day {
  claim is_first_arrival(@groups, leg, result)

  firsts = @groups[leg.first..leg.end()].map(group => group.stay.first)
  firsts.min() else panic("a leg has a group")
}

spec fn is_first_arrival(groups: [Group], leg: Leg, day: Day) -> Bool {
  (every id, group in groups { day <= group.stay.first or not leg.covers(id) })
    and any id, group in groups { day == group.stay.first and leg.covers(id) }
}

// Joins batches, in the order of their rows.
pub type Builder {
  tags: NameTable = NameTable.new(),
  herds: NameTable = NameTable.new(),
  paddocks: NameTable = NameTable.new(),
  groups: Groups = Groups.new(),
  animals: List<Animal> = [],
  last_stays: List<Span> = [],
  legs: List<(AnimalId, Leg)> = [],
  private: List<Private> = [],  // one for each batch
}
  claim every (_, leg) in @legs { leg.first + leg.length <= @groups.all.size }
  claim are_last_stays(@legs, @groups.all, @animals, @last_stays)

pub spec fn Builder.holds(self, animal: Int, herd: HerdId, group: Group) -> Bool {
  has_stay(@legs, @groups.all, animal, herd, group)
}

// Most paddocks are in only one file. So the groups in the paddocks that a batch is the first to
// name aren't entered in the hash table, until a later batch names one of those paddocks.
type Private { first_paddock: u32, first_group: u32, end_group: u32 }

pub fn Builder.new() -> Builder {
  claim every animal: Int {
    every herd: HerdId, group: Group { not result.holds(animal, herd, group) }
  }

  Builder {}
}

// The group at one of a batch's stops has this number in the records, and the numbers go up by one
// for `length` stops.
type Renumbered { number: u32, length: legs.Length }

// The numbers that the records give to a batch's listings, herds and paddocks, by their names.
pub data Numbering { animals: List<u32>, herds: List<u32>, paddocks: List<u32> }

// The batch has this stay of this animal, under its own numbers.
pub spec fn Numbering.gives(self, batch: Batch, animal: Int, herd: HerdId, group: Group) -> Bool {
  any listing in 0..batch.listings.size {
    @animals.get(listing) is some(number)
      and number == animal
      and has_herd(batch, @herds, listing, herd)
      and any own in batch.groups.all {
        batch.holds(listing, own) and is_renamed(own, @paddocks, group)
      }
  }
}

spec fn has_herd(batch: Batch, herds: [u32], listing: Int, herd: HerdId) -> Bool {
  batch.listings.get(listing) is some(own) and herds.get(Int(own.herd)) == u32(herd)
}

spec fn is_renamed(own: Group, paddocks: [u32], group: Group) -> Bool {
  group.stay == own.stay and paddocks.get(Int(own.paddock)) == u32(group.paddock)
}

pub fn Builder.add(edit self, batch: Batch) -> ignorable Numbering {
  claim result.animals.size >= batch.listings.size
  claim every own in batch.groups.all { Int(own.paddock) < result.paddocks.size }

  // The numbers are those that the tables of tags, herds and paddocks gave to the batch's names.
  claim any NameTable.add_all(table, names) returned numbers {
    table == @tags and names == batch.tags and numbers == result.animals
  }

  claim any NameTable.add_all(table, names) returned numbers {
    table == @herds and names == batch.herds.list and numbers == result.herds
  }

  claim any NameTable.add_all(table, names) returned numbers {
    table == @paddocks and names == batch.paddocks.list and numbers == result.paddocks
  }

  // The batch's stays are added, and nothing else is gained or lost.
  claim every animal: Int {
    every herd: HerdId, group: Group {
      @holds(animal, herd, group)
        == ((old self).holds(animal, herd, group) or result.gives(batch, animal, herd, group))
    }
  }

  spec before = self
  animals = @tags.add_all(batch.tags)
  for number in animals {
    @animals.prefetch(number)
    @last_stays.prefetch(number)
  }

  herds = @herds.add_all(batch.herds.list)
  known_count = @paddocks.count()
  paddocks = @paddocks.add_all(batch.paddocks.list)
  renumbered = @add_groups(batch, paddocks, known_count)
  var first_run = 0
  for at, listing in batch.listings {
    invariant first_run == runs_start(batch.listings, at) and at <= animals.size
    invariant are_last_stays(@legs, @groups.all, @animals, @last_stays)

    spec (known, known_stays) = (@animals, @last_stays)
    number = animals[at]
    animal = Animal { herd: HerdId(herds[Int(listing.herd)]) }
    if number == @animals.size {
      @animals.push(animal)
      @last_stays.push(listing.last_stay)
    } else if listing.last_stay.end_key() >= @last_stays[number].end_key() {
      (@animals[number], @last_stays[number]) = (animal, listing.last_stay)
    }

    spec earlier = @legs
    for k in first_run..listing.runs_end {
      invariant every other: Int {
        every herd: HerdId, id: Int {
          is_kept(@legs, other, herd, id)
            == (is_kept(earlier, other, herd, id)
              or other == number and herd == animal.herd and any j in first_run..k {
                visits(renumbered, batch.runs[j].first, batch.runs[j].end, id)
              })
        }
      }

      add_legs(
        edit @legs,
        AnimalId(number),
        animal.herd,
        batch.runs[k],
        renumbered,
        @groups.all.size,
      )
    }

    proof listing_has_its_last_stay(batch, paddocks, @groups.all, renumbered, at)
    prove has_joined(earlier, @legs, @groups.all, number, animal.herd, listing.last_stay)
    proof later_stay_is_last(
      earlier, known, known_stays, @legs, @animals, @last_stays, @groups.all, number, animal.herd,
      listing.last_stay,
    )

    first_run = listing.runs_end
  }

  numbering = Numbering { animals, herds, paddocks }
  prove every animal: Int {
    every herd: HerdId, group: Group {
      @holds(animal, herd, group)
        == (before.holds(animal, herd, group) or numbering.gives(batch, animal, herd, group))
    }
  } by {
    listings_give_stays(
      before.legs, before.groups.all, @legs, @groups.all, batch, numbering, renumbered, animal,
      herd, group,
    )
  }

  numbering
}

// Cuts a run into legs.
inline fn add_legs(
  edit all: List<(AnimalId, Leg)>,
  animal: AnimalId,
  herd: HerdId,
  run: Run,
  renumbered: [Renumbered],
  _group_count: Size,
) {
  proved require are_in_runs(renumbered), run.first <= run.end
  proved require every each in renumbered { each.number < _group_count }
  proved require every (_, leg) in all { leg.first + leg.length <= _group_count }
  claim every (_, leg) in all { leg.first + leg.length <= _group_count }
  claim has_run(old all, all, Int(animal), herd, renumbered, run.first, run.end)

  spec before = all
  var next = run.first
  while next < run.end {
    length = u8(min(u32(renumbered[next].length), run.end - next))
    leg = Leg { first: renumbered[next].number, length, herd }
    proof one_more_leg(before, all, animal, renumbered, run.first, next, leg)
    all.push((animal, leg))
    next += u32(length)
  }
}

// Numbers the groups in the order of their latest stops, and returns the number at each stop.
// `paddocks` has the number of each of the batch's paddocks, and known_count were known before.
simd fn Builder.add_groups(
  edit self,
  batch: Batch,
  paddocks: [u32],
  known_count: Size,
) -> List<Renumbered> {
  claim (old @groups.all).is_prefix_of(@groups.all)
  claim every own in batch.groups.all { Int(own.paddock) < paddocks.size }
  claim are_numbers_of(batch, paddocks, @groups.all, result) and are_in_runs(result)

  for paddock in paddocks {
    if paddock < known_count { @share(paddock) }
  }

  // A new paddock's groups have to be merged too, if it was spelled in two ways.
  is_unique = paddocks.count(paddock => paddock >= known_count) == @paddocks.count() - known_count
  first_private = u32(if is_unique { known_count } else { @paddocks.count() })
  first_group = u32(@groups.all.size)
  all = batch.groups.all.map(group => {
    Group { ..group, paddock: PaddockId(paddocks[Int(group.paddock)]) }
  })

  @groups.prefetch(all.filter(group => u32(group.paddock) < first_private))
  var renumbered = List.filled(batch.route.size, Renumbered { number: 0, length: 1 })
  for at, stop in batch.route {
    invariant every k, place in batch.places {
      place.stop >= at or @groups.all.get(renumbered[place.stop].number) == all[k]
    }

    if batch.places[stop.group].stop != at { continue }
    group = all[stop.group]
    is_private = u32(group.paddock) >= first_private
    renumbered[at].number = if is_private { @groups.append(group) } else { @groups.add(group) }
  }

  @private.push(Private {
    first_paddock: first_private,
    first_group,
    end_group: u32(@groups.all.size),
  })

  for at, stop in batch.route {
    renumbered[at].number = renumbered[batch.places[stop.group].stop].number
  }

  find_runs(edit renumbered)
  renumbered
}

inline fn find_runs(edit renumbered: [Renumbered]) {
  proved require every each in renumbered { each.length == 1 }
  claim are_in_runs(renumbered)
  claim every k, each in renumbered { each.number == (old renumbered)[k].number }

  for at in reverse 1..renumbered.size {
    Renumbered { number, length } = renumbered[at]
    if number == renumbered[at - 1].number + 1 {
      renumbered[at - 1].length = min(length + 1, legs.max_length)
    }
  }
}

fn Builder.share(edit self, paddock: u32) {
  claim @groups.all == old @groups.all

  count = @private.partition_point(each => each.first_paddock <= paddock)
  edit owner = @private.get(count - 1) else return
  var numbers = List<u32>()
  for number in owner.first_group..owner.end_group {
    if u32(@groups.all[number].paddock) >= owner.first_paddock { numbers.push(number) }
  }

  owner.end_group = owner.first_group
  @groups.enter(numbers)
}

pub fn Builder.finish(take self) -> Records {
  // The records have just the stays that were added.
  claim every animal: Int {
    every herd: HerdId, group: Group {
      result.holds(animal, herd, group) == @holds(animal, herd, group)
    }
  }

  // What's only needed for adding is dropped first, so that the index can use its memory.
  @last_stays = []
  (tags, herds, paddocks) =
    ((take @tags).finish(), (take @herds).finish(), (take @paddocks).finish())
  (groups, animals, all_legs) = ((take @groups).into_list(), take @animals, take @legs)
  (legs, index) = parallel.both_complete(
    () => Legs.new(all_legs, animals.size, groups.size),
    () => Index.new(groups, paddocks.count()),
  )

  herd_sizes = count_herds(animals, herds.count())
  Records { animals, groups, legs, index, tags, herds, paddocks, herd_sizes }
}

fn count_herds(animals: [Animal], herd_count: Size) -> List<u32> {
  claim result.size == herd_count and has_sizes(animals, result)

  var sizes = List.filled(herd_count, u32(0))
  for done, animal in animals {
    invariant sizes.size == herd_count and every n in 0..done { Int(animals[n].herd) < herd_count }
    invariant every herd, size in sizes {
      size == range_list(0, done).count(n => is_in(animals, n, herd))
    }

    sizes[Int(animal.herd)] += 1
  }

  sizes
}
