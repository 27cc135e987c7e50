// A hash table from a paddock and a week to a run of entries in the index. It's sized once, and a
// slot holds both its key and its value, so most lookups touch one cache line.
import splitmix
import ./records { PaddockId }

pub data Key { paddock: PaddockId, week: u32 }

// The positions start..end.
pub data Run { start: u32, end: u32 } where start <= end

// No run is empty, so an empty run marks a free slot.
type Slot { key: Key, run: Run }

// The number of slots is a power of two, and at least a quarter of them stay free.
pub type WeekTable { slots: List<Slot>, room: Size }

pub fn WeekTable.new(capacity: Size) -> WeekTable {
  free = Slot { key: Key { paddock: PaddockId(0), week: 0 }, run: Run { start: 0, end: 0 } }
  WeekTable { slots: List.filled(1 << (capacity + capacity / 3).bit_width(), free), room: capacity }
}

pub fn WeekTable.put(edit self, key: Key, run: Run) {
  require @room > 0, run.start < run.end

  @slots[@find_slot(key)] = Slot { key, run }
  @room -= 1
}

// Returns an empty run if the key isn't in the table.
pub fn WeekTable.get(self, key: Key) -> Run { @slots[@find_slot(key)].run }

// Returns the slot that has the key, or else the free one where it belongs.
inline fn WeekTable.find_slot(self, key: Key) -> Int {
  mask = @slots.size - 1
  var at = Int(hash_of(key) & u64(mask))
  while @slots[at].run.start < @slots[at].run.end and @slots[at].key != key { at = (at + 1) & mask }
  at
}

inline fn hash_of(key: Key) -> u64 { splitmix.mix((u64(u32(key.paddock)) << 32) | u64(key.week)) }
