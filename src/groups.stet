// Numbers the groups in the order that they're first seen.
import ./records { PaddockId }
import ./stays { Span }

// A stay that's shared by all the animals that entered a paddock on one day and left it on one day.
pub data Group { paddock: PaddockId, stay: Span }

const initial_slots = 16

// A hash table with open addressing. A slot has a group's number plus one, or 0 if it's free. The
// number of slots is a power of two, and at least half of them are free.
pub type Groups {
  pub readonly all: List<Group> = [],
  slots: List<u32> = List.filled(initial_slots, 0),
}

pub fn Groups.new() -> Groups { Groups {} }

pub fn Groups.into_list(take self) -> List<Group> { take @all }

// Returns the group's number, and gives it the next one if it's new.
pub inline fn Groups.add(edit self, group: Group) -> u32 {
  var at = @home(group)
  while @slots[at] != 0 {
    number = @slots[at] - 1
    if @all[number] == group { return number }
    at = (at + 1) & (@slots.size - 1)
  }

  @all.push(group)
  @slots[at] = u32(@all.size)
  if @all.size > @slots.size / 2 { @grow() }
  u32(@all.size - 1)
}

pub inline fn Groups.prefetch(self, group: Group) { @slots.prefetch(@home(group)) }

fn Groups.grow(edit self) {
  @slots = List.filled(2 * @slots.size, 0)
  for number, group in @all {
    var at = @home(group)
    while @slots[at] != 0 { at = (at + 1) & (@slots.size - 1) }
    @slots[at] = u32(number + 1)
  }
}

inline fn Groups.home(self, group: Group) -> Int {
  factor = u64(0x9e37_79b9_7f4a_7c15)
  mixed = u64.wrap(group.stay.sort_key()) ^ (u64(u32(group.paddock)) *% factor)
  Int(((mixed *% factor) ^ mixed.mul_high(factor)) & u64(@slots.size - 1))
}
