// A hash table from a paddock and a week to a position in the index.
//
// It's made in shards, each for a range of paddocks, so that all cores can fill it and each works
// within its own cache. A slot holds both its key and its value in eight bytes.
import parallel
import ./records { PaddockId }

const paddocks_per_shard = 64

// The calendar has fewer weeks than this.
pub type Week = u32 where it < 1 << 20

const free = u32.max_value()

type Slot { key: u32 = free, position: u32 = 0 }

// At least a fifth of each shard's slots are free.
pub type WeekTable { shards: List<List<Slot>> }

// What one shard will hold.
pub type Entries { slots: List<Slot> }

pub inline fn Entries.put(edit self, paddock: PaddockId, week: Week, position: u32) {
  @slots.push(Slot { key: key_of(paddock, week), position })
}

// `fill` is called for each paddock, and puts each of that paddock's weeks at most once.
pub inline fn WeekTable.new(
  paddock_count: Size,
  fill: pure fn(PaddockId, edit Entries),
) -> WeekTable {
  shards = parallel.filled_by(paddock_count.ceil_div(paddocks_per_shard), shard => {
    var entries = Entries { slots: [] }
    first = shard * paddocks_per_shard
    for number in first..min(first + paddocks_per_shard, paddock_count) {
      fill(PaddockId(u32(number)), edit entries)
    }

    shard_of(entries.slots)
  })

  WeekTable { shards }
}

pub inline fn WeekTable.get(self, paddock: PaddockId, week: Week) -> u32? {
  slots = @shards[Int(paddock) / paddocks_per_shard]
  slot = slots[find_slot(slots, key_of(paddock, week))]
  if slot.key == free { none } else { slot.position }
}

pub inline fn WeekTable.prefetch(self, paddock: PaddockId, week: Week) {
  slots = @shards[Int(paddock) / paddocks_per_shard]
  slots.prefetch(home(slots, key_of(paddock, week)))
}

fn shard_of(entries: [Slot]) -> List<Slot> {
  var slots = List.filled(entries.size + entries.size / 4 + 1, Slot {})
  for entry in entries { slots[find_slot(slots, entry.key)] = entry }
  slots
}

inline fn key_of(paddock: PaddockId, week: Week) -> u32 {
  ((u32(paddock) % paddocks_per_shard) << 20) | week
}

inline fn home(slots: [Slot], key: u32) -> Int {
  Int((u64(key) *% 0x9e37_79b9_7f4a_7c15).mul_high(u64(slots.size)))
}

// Returns the slot that has the key, or else the free one where it belongs.
inline fn find_slot(slots: [Slot], key: u32) -> Int {
  var at = home(slots, key)
  while slots[at].key != free and slots[at].key != key {
    at = if at + 1 == slots.size { 0 } else { at + 1 }
  }

  at
}
