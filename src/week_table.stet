// A hash table from a paddock and a week to a position in the index.
//
// It's made in shards, each for a range of paddocks, so that all cores can fill it and each works
// within its own cache. A slot holds both its key and its value in eight bytes.
import ./records { PaddockId }

pub const paddocks_per_shard = 64

// The calendar has fewer weeks than this.
pub type Week = u32 where it < 1 << 20

const free = u32.max_value()

type Slot { key: u32 = free, position: u32 = 0 }

// A search goes from its key's home to the first slot that's free or has the key.
pub type Shard { slots: List<Slot> }
  // At least a fifth of the slots are free, so a search ends.
  claim @slots.size > 0 and 5 * free_count(@slots) >= @slots.size
  claim is_searchable(@slots)

pub type WeekTable { pub readonly shards: List<Shard> }

pub data Entry { week: Week, position: u32 }

// What a shard holds for one of its paddocks and a week, found by looking at every slot.
pub spec fn Shard.lookup(self, paddock: Int, week: Week) -> u32? {
  opaque

  position_in(@slots, paddock * (1 << 20) + week)
}

pub spec fn WeekTable.lookup(self, paddock: PaddockId, week: Week) -> u32? {
  (try @shards.get(Int(paddock) / paddocks_per_shard)).lookup(
    Int(paddock) % paddocks_per_shard,
    week,
  )
}

// `found` is the position of an entry for the week, or none if there's no such entry.
pub spec fn is_answer(entries: [Entry], week: Week, found: u32?) -> Bool {
  match found {
    some(position) => any entry in entries { entry.week == week and entry.position == position }
    none => every entry in entries { entry.week != week }
  }
}

pub fn WeekTable.new(take shards: List<Shard>) -> WeekTable { WeekTable { shards } }

pub inline fn WeekTable.get(self, paddock: PaddockId, week: Week) -> u32? {
  claim result == @lookup(paddock, week)
  claim terminates

  slots = @shards[Int(paddock) / paddocks_per_shard].slots
  slot = slots[find_slot(slots, key_of(paddock, week))]
  if slot.key == free { none } else { slot.position }
}

pub inline fn WeekTable.prefetch(self, paddock: PaddockId, week: Week) {
  slots = @shards[Int(paddock) / paddocks_per_shard].slots
  slots.prefetch(home(slots.size, key_of(paddock, week)))
}

// Takes a list for each of the shard's paddocks. If one has a week twice, either entry is kept.
pub fn Shard.new(entries: [List<Entry>]) -> Shard {
  require entries.size <= paddocks_per_shard
  claim every paddock, own in entries {
    every week: Week { is_answer(own, week, result.lookup(paddock, week)) }
  }

  var all = List<Slot>()
  for number, own in entries {
    invariant every slot in all { slot.key >> 20 < number }
    invariant every j in 0..number { has_entries(all, PaddockId(u32(j)), entries[j]) }

    add_entries(edit all, PaddockId(u32(number)), own)
  }

  Shard.of(all)
}

fn add_entries(edit all: List<Slot>, paddock: PaddockId, entries: [Entry]) {
  claim all == old all + entries.map(entry => slot_of(paddock, entry))

  for entry in entries { all.push(slot_of(paddock, entry)) }
}

inline fn slot_of(paddock: PaddockId, entry: Entry) -> Slot {
  Slot { key: key_of(paddock, entry.week), position: entry.position }
}

fn Shard.of(all: [Slot]) -> Shard {
  proved require every slot in all { slot.key != free }
  claim is_table_of(result.slots, all)
  claim terminates

  var slots = List.filled(all.size + all.size / 4 + 1, Slot {})
  for done, added in all {
    invariant slots.size == all.size + all.size / 4 + 1 and free_count(slots) >= slots.size - done

    at = find_slot(slots, added.key)
    slots[at] = added
  }

  Shard { slots }
}

inline fn key_of(paddock: PaddockId, week: Week) -> u32 {
  claim result == Int(paddock) % paddocks_per_shard * (1 << 20) + week

  ((u32(paddock) % paddocks_per_shard) << 20) | week
}

inline fn home(size: Size, key: u32) -> Int {
  claim 0 <= result and (size == 0 or result < size)

  Int((u64(key) *% 0x9e37_79b9_7f4a_7c15).mul_high(u64(size)))
}

// Returns the slot that has the key, or else the free one where it belongs.
inline fn find_slot(slots: [Slot], key: u32) -> Int {
  proved require free_count(slots) > 0
  claim 0 <= result < slots.size and is_search_for(slots, key, result)
  claim slots[result].key == key or slots[result].key == free
  claim terminates

  var at = home(slots.size, key)
  spec gap = slots.find_where(slot => slot.key == free) else 0
  while slots[at].key != free and slots[at].key != key {
    decreases if at <= gap { gap - at } else { gap + slots.size - at }

    at = if at + 1 == slots.size { 0 } else { at + 1 }
  }

  at
}

spec fn free_count(slots: [Slot]) -> Int { slots.count(slot => slot.key == free) }

spec fn position_in(slots: [Slot], key: Int) -> u32? {
  slots[try slots.find_where(slot => slot.key == key)].position
}

// A search for the key gets as far as the slot `at`.
spec fn is_search_for(slots: [Slot], key: u32, at: Int) -> Bool {
  start = home(slots.size, key)
  every k, slot in slots {
    is_passed = if start <= at { start <= k < at } else { start <= k or k < at }
    if is_passed { slot.key != free and slot.key != key }
  }
}

spec fn is_searchable(slots: [Slot]) -> Bool {
  every at, slot in slots { slot.key == free or is_search_for(slots, slot.key, at) }
}

// The paddock's slots are just those of its entries.
spec fn has_entries(all: [Slot], paddock: PaddockId, entries: [Entry]) -> Bool {
  (every entry in entries { all.has(slot_of(paddock, entry)) }) and every slot in all {
    if slot.key >> 20 == Int(paddock) % paddocks_per_shard {
      any entry in entries { slot == slot_of(paddock, entry) }
    }
  }
}

spec fn is_table_of(slots: [Slot], all: [Slot]) -> Bool {
  (every slot in all { position_in(slots, slot.key) is not none })
    and every slot in slots { slot.key == free or all.has(slot) }
}
