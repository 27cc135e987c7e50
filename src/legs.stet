// Says which animals are in which groups, without an entry for each stay.
//
// If a file lists a mob animal by animal, its groups get numbers that follow each other, and each
// animal goes through the same run of them. Such a run is a leg, and takes the room of one stay.
part proofs/legs

import parallel
import ./bits { Bits, has_bit }
import ./buckets { Buckets }
import ./records { AnimalId, GroupId, HerdId }

// A leg's groups fit in one word of bits.
pub const max_length = 64

const members_per_cache_line = 6
const members_to_prefetch = 256

pub type Length = u8 where 1 <= it <= max_length

// `length` groups, numbered from `first`, that an animal went through while it was in `herd`.
pub data Leg { first: u32, length: Length, herd: HerdId }

pub spec fn Leg.covers(self, group: Int) -> Bool { @first <= group < @first + @length }

// Bit n stands for group first + n.
pub inline fn Leg.bits(self) -> u64 {
  claim every n in 0..64 { has_bit(result, n) == (n < @length) }

  u64.max_value() >> (64 - @length)
}

pub inline fn Leg.end(self) -> Size { Int(@first) + @length }

// One of an animal's legs, whose first group is known to within max_length. Legs take turns in the
// order of their rows.
pub data Member { animal: AnimalId, turn: u32, first_low_byte: u8, length: Length }

// Says whether this one's leg has `group`, if it was listed as a candidate for the group `near`.
pub spec fn Member.covers(self, near: Int, group: Int) -> Bool {
  opaque

  first = near - (near - @first_low_byte).floor_mod(256)
  first <= group < first + @length
}

// The group must be one that this was listed as a candidate for.
pub inline fn Member.is_in(self, id: GroupId) -> Bool {
  claim result == @covers(Int(id), Int(id))

  u8.wrap(Int(id)) -% @first_low_byte < @length
}

// Two members of one group have the same code if they have the same leg.
pub inline fn Member.leg_code(self) -> Int { Int(@first_low_byte) * 256 + @length }

// Each leg is stored twice, since a cache miss costs more than a second copy.
pub type Legs {
  pub readonly all: ProofOnly<List<(AnimalId, Leg)>>,
  by_animal: Buckets<Leg>,
  by_first: Buckets<Member>,
  continued: Bits,  // the groups from which a leg goes on to the next
}
  claim is_by_animal(@all, @by_animal) and is_by_first(@all, @by_first)
  claim is_continued(@all, @continued)

pub spec fn is_member(all: [(AnimalId, Leg)], animal: Int, group: Int) -> Bool {
  opaque

  any (each, leg) in all { Int(each) == animal and leg.covers(group) }
}

// The animal was in the group as one of this herd.
pub spec fn is_kept(all: [(AnimalId, Leg)], animal: Int, herd: HerdId, group: Int) -> Bool {
  opaque

  any (each, leg) in all {
    Int(each) == animal and leg.herd == herd and leg.covers(group)
  }
}

pub spec fn has_member(all: [(AnimalId, Leg)], group: Int) -> Bool {
  opaque

  any (_, leg) in all { leg.covers(group) }
}

pub spec fn Legs.has_one(self, animal: Int) -> Bool {
  opaque

  @by_animal.items_in(animal).size == 1
}

// `all` is in the order of the rows. Each group must have a member.
pub fn Legs.new(all: [(AnimalId, Leg)], animal_count: Size, group_count: Size) -> Legs {
  claim result.all == all
  claim every (animal, _) in all { Int(animal) < animal_count }
  claim every group in 0..group_count { has_member(all, group) }

  (by_first, (by_animal, continued)) = parallel.both_complete(
    () => sort_by_first(all, group_count),
    () => (sort_by_animal(all, animal_count), continued_groups(all, group_count)),
  )

  for group in 0..group_count {
    if by_first.bucket(group).is_empty() and not (group > 0 and continued.has(group - 1)) {
      panic("every group came from a stay")
    }

    proof group_has_member(all, by_first, continued, group)
  }

  Legs { all: proof_only(all), by_animal, by_first, continued }
}

fn sort_by_first(all: [(AnimalId, Leg)], group_count: Size) -> Buckets<Member> {
  claim is_by_first(all, result)

  blank = Member { animal: AnimalId(0), turn: 0, first_low_byte: 0, length: 1 }
  Buckets.collect(
    group_count,
    all,
    blank,
    row => row.1.first,
    (turn, (animal, leg)) => {
      Member { animal, turn: u32(turn), first_low_byte: u8.wrap(leg.first), length: leg.length }
    },
  )
}

fn sort_by_animal(all: [(AnimalId, Leg)], animal_count: Size) -> Buckets<Leg> {
  claim is_by_animal(all, result)
  claim every (animal, _) in all { Int(animal) < animal_count }

  blank = Leg { first: 0, length: 1, herd: HerdId(0) }
  Buckets.collect(animal_count, all, blank, row => Int(row.0), (_, row) => row.1)
}

fn continued_groups(all: [(AnimalId, Leg)], group_count: Size) -> Bits {
  claim is_continued(all, result)

  var continued = Bits.new(group_count)
  for (_, leg) in all {
    prove every n in 0..64 { has_bit(leg.bits() >> 1, n) == (n < leg.length - 1) }
    continued.add_run(leg.first, leg.bits() >> 1)
  }

  continued
}

pub inline fn Legs.of(self, animal: AnimalId) -> [Leg] {
  claim (result.size == 1) == @has_one(Int(animal))
  claim every group: Int {
    is_member(@all, Int(animal), group) == any leg in result { leg.covers(group) }
  }

  claim every leg: Leg { result.has(leg) == @all.has((animal, leg)) }

  @by_animal.bucket(Int(animal))
}

pub fn Legs.prefetch_animals(self, animals: [AnimalId]) {
  for animal in animals { @by_animal.bounds.prefetch(Int(animal)) }
  for animal in animals {
    @by_animal.items.prefetch(@by_animal.bounds[Int(animal)])
    @by_animal.items.prefetch(Int(@by_animal.bounds[Int(animal) + 1]) - 1)
  }
}

// The member's leg is one of its animal's, and if the animal has only one, it has no other groups.
pub spec fn Legs.is_leg_of(self, member: Member, near: Int) -> Bool {
  opaque

  (every group: Int {
    if member.covers(near, group) { is_member(@all, Int(member.animal), group) }
  })
    and every group: Int {
      if @has_one(Int(member.animal)) and is_member(@all, Int(member.animal), group) {
        member.covers(near, group)
      }
    }
}

// Returns a list that has the group's members, among others. It may leave out one whose leg also
// includes an earlier group that's `done`.
pub inline fn Legs.candidates(self, id: GroupId, done: read Bits? = none) -> [Member] {
  from self
  claim every member in result { @is_leg_of(member, Int(id)) }
  claim every animal: Int {
    if is_member(@all, animal, Int(id)) {
      (any member in result {
        Int(member.animal) == animal and member.covers(Int(id), Int(id))
      })
        or done is some(bits)
          and any group in 0..Int(id) { bits.holds(group) and is_member(@all, animal, group) }
    }
  }

  first = @earliest_first(Int(id), done)
  members = @by_first.buckets(first, Int(id) + 1)
  prove every k, member in members { @is_leg_of(member, Int(id)) } by {
    candidate_has_its_leg(self, Int(id), first, @by_first.bounds[first] + k)
  }

  prove every i, (animal, leg) in @all {
    if leg.covers(Int(id)) and leg.first >= first {
      any member in members { member.animal == animal and member.covers(Int(id), Int(id)) }
    }
  } by {
    k = @by_first.places[i] - @by_first.bounds[first]
    prove 0 <= k < members.size and members[k] == @by_first.items[@by_first.places[i]]
  }

  prove every (animal, leg) in @all {
    if leg.covers(Int(id)) and leg.first < first {
      done is some(bits) and bits.holds(first - 1) and is_member(@all, Int(animal), first - 1)
    }
  }

  members
}

pub inline fn Legs.prefetch_candidates(self, ids: [GroupId], done: read Bits? = none) {
  for id in ids {
    @by_first.bounds.prefetch(Int(id))
    @by_first.bounds.prefetch(@earliest_first(Int(id), done))
  }

  for id in ids {
    members = @candidates(id, done).first_items(members_to_prefetch)
    for at in 0..members.size by members_per_cache_line { members.prefetch(at) }
  }
}

inline fn Legs.earliest_first(self, group: Size, done: read Bits?) -> Size {
  claim group - max_length < result <= group
  claim result == max(group - (max_length - 1), 0)
    or not @continued.holds(result - 1)
    or done is some(bits) and bits.holds(result - 1)

  var first = group
  while first > max(group - (max_length - 1), 0)
      and @continued.has(first - 1)
      and not (done is some(bits) and bits.has(first - 1)) {
    first -= 1
  }

  first
}
