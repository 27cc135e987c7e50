// Says which animals are in which groups, without an entry for each stay.
//
// If a file lists a mob animal by animal, its groups get numbers that follow each other, and each
// animal goes through the same run of them. Such a run is a leg, and takes the room of one stay.
import parallel
import ./bits { Bits }
import ./buckets { Buckets }
import ./records { AnimalId, GroupId }

// A leg's groups fit in one word of bits.
pub const max_length = 64

pub type Length = u8 where 1 <= it <= max_length

// The animal is in `length` groups, numbered from `first`.
pub data Leg { animal: AnimalId, first: u32, length: Length }

// `all` is in the order of the rows, and the buckets hold positions in it.
pub type Legs {
  pub readonly all: List<Leg>,
  by_animal: Buckets<u32>,  // where each unbroken list of the animal's legs begins
  by_first: Buckets<u32>,
  continued: Bits,  // the groups from which a leg goes on to the next
}

pub fn Legs.new(take all: List<Leg>, animal_count: Size, group_count: Size) -> Legs {
  (by_first, (by_animal, continued)) = parallel.both_complete(
    () => Buckets.collect(group_count, u32(0), put => {
      for at, leg in all { put(leg.first, u32(at)) }
    }),
    () => (sort_by_animal(all, animal_count), continued_groups(all, group_count)),
  )

  Legs { all, by_animal, by_first, continued }
}

fn sort_by_animal(all: [Leg], animal_count: Size) -> Buckets<u32> {
  Buckets.collect(animal_count, u32(0), put => {
    for at, leg in all {
      if at == 0 or all[at - 1].animal != leg.animal { put(Int(leg.animal), u32(at)) }
    }
  })
}

fn continued_groups(all: [Leg], group_count: Size) -> Bits {
  var continued = Bits.new(group_count)
  for leg in all { continued.add_run(leg.first, leg.bits() >> 1) }
  continued
}

// Bit n stands for group first + n.
pub inline fn Leg.bits(self) -> u64 { u64.max_value() >> (64 - @length) }

pub inline fn Leg.end(self) -> Int { Int(@first) + @length }

pub inline fn Legs.each_of(self, animal: AnimalId, visit: fn(Leg)) {
  for start in @by_animal.bucket(Int(animal)) {
    for leg in @all[start..] {
      if leg.animal != animal { break }
      visit(leg)
    }
  }
}

// Calls visit with the position and the animal of each leg that includes the group. It may leave
// out a leg that also includes an earlier group for which is_done is true.
pub inline fn Legs.each_through(
  self,
  id: GroupId,
  is_done: fn(Size) -> Bool,
  visit: fn(u32, AnimalId),
) {
  group = Int(id)
  var from = group
  while from > max(group - (max_length - 1), 0)
      and @continued.has(from - 1)
      and not is_done(from - 1) {
    from -= 1
  }

  for at in @by_first.buckets(from, group + 1) {
    leg = @all[at]
    if leg.end() > group { visit(at, leg.animal) }
  }
}
