// Numbers the groups in the order that they're added.
import ./records { PaddockId }
import ./slots { Slots, scramble }
import ./stays { Span }

// A stay that's shared by all the animals that entered a paddock on one day and left it on one day.
pub data Group { paddock: PaddockId, stay: Span }

pub type Groups { pub readonly all: List<Group> = [], slots: Slots = Slots.new() }

pub fn Groups.new() -> Groups { Groups {} }

pub fn Groups.into_list(take self) -> List<Group> { take @all }

// Returns the group's number, and gives it the next one if it's new.
pub inline fn Groups.add(edit self, group: Group) -> u32 {
  claim @all.get(result) == group
  claim @all == if result == old @all.size { old @all + [group] } else { old @all }

  number = @slots.add(hash_of(group), u32(@all.size), known => @all[known] == group)
  if number == @all.size { @all.push(group) }
  number
}

// Numbers a group that's known to be new. `add` won't find it until it has been passed to `enter`.
pub inline fn Groups.append(edit self, group: Group) -> u32 {
  claim result == old @all.size and @all == old @all + [group]

  @all.push(group)
  u32(@all.size - 1)
}

pub simd fn Groups.enter(edit self, numbers: [u32]) {
  hashes = numbers.map(number => hash_of(@all[number]))
  _ = @slots.prefetch(hashes)
  for at, number in numbers { _ = @slots.add(hashes[at], number, _ => false) }
}

pub fn Groups.prefetch(self, groups: [Group]) {
  for number in @slots.prefetch(groups.map(group => hash_of(group))) { @all.prefetch(number) }
}

inline fn hash_of(group: Group) -> u32 {
  u32.wrap(scramble(u64.wrap(group.stay.sort_key()) ^ scramble(u64(u32(group.paddock)))))
}
