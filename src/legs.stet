// Says which animals are in which groups, without an entry for each stay.
//
// If a file lists a mob animal by animal, its groups get numbers that follow each other, and each
// animal goes through the same run of them. Such a run is a leg, and takes the room of one stay.
import parallel
import ./bits { Bits }
import ./buckets { Buckets }
import ./records { AnimalId, GroupId }

// A leg's groups fit in one word of bits.
pub const max_length = 64

pub type Length = u8 where 1 <= it <= max_length

// `length` groups, numbered from `first`.
pub data Leg { first: u32, length: Length }

// Bit n stands for group first + n.
pub inline fn Leg.bits(self) -> u64 { u64.max_value() >> (64 - @length) }

pub inline fn Leg.end(self) -> Size { Int(@first) + @length }

// Legs take turns in the order of their rows.
pub data Member { animal: AnimalId, leg: Leg, turn: u32 }

// A member whose leg's first group is known to within max_length.
type Packed { animal: AnimalId, turn: u32, first_low_byte: u8, length: Length }

// Each leg is stored twice, since a cache miss costs more than a second copy.
pub type Legs {
  by_animal: Buckets<Leg>,
  by_first: Buckets<Packed>,
  continued: Bits,  // the groups from which a leg goes on to the next
}

// `all` is in the order of the rows.
pub fn Legs.new(all: [(AnimalId, Leg)], animal_count: Size, group_count: Size) -> Legs {
  blank = Packed { animal: AnimalId(0), turn: 0, first_low_byte: 0, length: 1 }
  (by_first, (by_animal, continued)) = parallel.both_complete(
    () => Buckets.collect(group_count, blank, put => {
      for turn, (animal, Leg { first, length }) in all {
        put(first, Packed { animal, turn: u32(turn), first_low_byte: u8.wrap(first), length })
      }
    }),
    () => (sort_by_animal(all, animal_count), continued_groups(all, group_count)),
  )

  Legs { by_animal, by_first, continued }
}

fn sort_by_animal(all: [(AnimalId, Leg)], animal_count: Size) -> Buckets<Leg> {
  Buckets.collect(animal_count, Leg { first: 0, length: 1 }, put => {
    for (animal, leg) in all { put(Int(animal), leg) }
  })
}

fn continued_groups(all: [(AnimalId, Leg)], group_count: Size) -> Bits {
  var continued = Bits.new(group_count)
  for (_, leg) in all { continued.add_run(leg.first, leg.bits() >> 1) }
  continued
}

pub inline fn Legs.of(self, animal: AnimalId) -> [Leg] { @by_animal.bucket(Int(animal)) }

pub fn Legs.prefetch_animals(self, animals: [AnimalId]) {
  @by_animal.prefetch(animals, animal => Int(animal))
}

pub fn Legs.prefetch_members(self, ids: [GroupId]) { @by_first.prefetch(ids, id => Int(id)) }

// Visits each member of the group. It may leave out one whose leg also includes an earlier group
// for which is_done is true.
pub inline fn Legs.each_member(self, id: GroupId, is_done: fn(Size) -> Bool, visit: fn(Member)) {
  group = Int(id)
  var from = group
  while from > max(group - (max_length - 1), 0)
      and @continued.has(from - 1)
      and not is_done(from - 1) {
    from -= 1
  }

  candidates = @by_first.buckets(from, group + 1)
  for at in 6..min(candidates.size, 300) by 6 { candidates.prefetch(at) }
  for Packed { animal, turn, first_low_byte, length } in candidates {
    behind = u8.wrap(group) -% first_low_byte
    if behind < length {
      visit(Member { animal, leg: Leg { first: u32(group - behind), length }, turn })
    }
  }
}
