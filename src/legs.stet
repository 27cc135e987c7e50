// Says which animals are in which groups, without an entry for each stay.
//
// If a file lists a mob animal by animal, its groups get numbers that follow each other, and each
// animal goes through the same run of them. Such a run is a leg, and takes the room of one stay.
import parallel
import ./bits { Bits }
import ./buckets { Buckets }
import ./records { AnimalId, GroupId }

// A leg's groups fit in one word of bits.
pub const max_length = 64

const members_per_cache_line = 6
const members_to_prefetch = 256

pub type Length = u8 where 1 <= it <= max_length

// `length` groups, numbered from `first`.
pub data Leg { first: u32, length: Length }

// Bit n stands for group first + n.
pub inline fn Leg.bits(self) -> u64 { u64.max_value() >> (64 - @length) }

pub inline fn Leg.end(self) -> Size { Int(@first) + @length }

// One of an animal's legs, whose first group is known to within max_length. Legs take turns in the
// order of their rows.
pub data Member { animal: AnimalId, turn: u32, first_low_byte: u8, length: Length }

// The group must be one that this was listed as a candidate for.
pub inline fn Member.is_in(self, id: GroupId) -> Bool {
  u8.wrap(Int(id)) -% @first_low_byte < @length
}

// Two members of one group have the same code if they have the same leg.
pub inline fn Member.leg_code(self) -> Int { Int(@first_low_byte) * 256 + @length }

// Each leg is stored twice, since a cache miss costs more than a second copy.
pub type Legs {
  by_animal: Buckets<Leg>,
  by_first: Buckets<Member>,
  continued: Bits,  // the groups from which a leg goes on to the next
}

// `all` is in the order of the rows.
pub fn Legs.new(all: [(AnimalId, Leg)], animal_count: Size, group_count: Size) -> Legs {
  (by_first, (by_animal, continued)) = parallel.both_complete(
    () => sort_by_first(all, group_count),
    () => (sort_by_animal(all, animal_count), continued_groups(all, group_count)),
  )

  Legs { by_animal, by_first, continued }
}

fn sort_by_first(all: [(AnimalId, Leg)], group_count: Size) -> Buckets<Member> {
  blank = Member { animal: AnimalId(0), turn: 0, first_low_byte: 0, length: 1 }
  Buckets.collect(
    group_count,
    all,
    blank,
    row => row.1.first,
    (turn, (animal, leg)) => {
      Member { animal, turn: u32(turn), first_low_byte: u8.wrap(leg.first), length: leg.length }
    },
  )
}

fn sort_by_animal(all: [(AnimalId, Leg)], animal_count: Size) -> Buckets<Leg> {
  blank = Leg { first: 0, length: 1 }
  Buckets.collect(animal_count, all, blank, row => Int(row.0), (_, row) => row.1)
}

fn continued_groups(all: [(AnimalId, Leg)], group_count: Size) -> Bits {
  var continued = Bits.new(group_count)
  for (_, leg) in all { continued.add_run(leg.first, leg.bits() >> 1) }
  continued
}

pub inline fn Legs.of(self, animal: AnimalId) -> [Leg] { @by_animal.bucket(Int(animal)) }

pub fn Legs.prefetch_animals(self, animals: [AnimalId]) {
  for animal in animals { @by_animal.bounds.prefetch(Int(animal)) }
  for animal in animals {
    @by_animal.items.prefetch(@by_animal.bounds[Int(animal)])
    @by_animal.items.prefetch(Int(@by_animal.bounds[Int(animal) + 1]) - 1)
  }
}

// Returns a list that has the group's members, among others. It may leave out one whose leg also
// includes an earlier group for which is_done is true.
pub inline fn Legs.candidates(self, id: GroupId, is_done: fn(Size) -> Bool) -> [Member] {
  from self

  @by_first.buckets(@earliest_first(Int(id), is_done), Int(id) + 1)
}

pub inline fn Legs.prefetch_candidates(self, ids: [GroupId], is_done: fn(Size) -> Bool) {
  for id in ids {
    @by_first.bounds.prefetch(Int(id))
    @by_first.bounds.prefetch(@earliest_first(Int(id), is_done))
  }

  for id in ids {
    members = @candidates(id, is_done).first_items(members_to_prefetch)
    for at in 0..members.size by members_per_cache_line { members.prefetch(at) }
  }
}

inline fn Legs.earliest_first(self, group: Size, is_done: fn(Size) -> Bool) -> Size {
  var first = group
  while first > max(group - (max_length - 1), 0)
      and @continued.has(first - 1)
      and not is_done(first - 1) {
    first -= 1
  }

  first
}
