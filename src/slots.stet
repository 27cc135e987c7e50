import hint

// The slots of a hash table whose keys are numbered and kept elsewhere. It uses open addressing.
const initial_slots = 256
const no_number = u32.max_value()

// With the hash in the slot, a search seldom reads a key that doesn't match.
type Slot { hash: u32 = 0, number: u32 = no_number }

// The number of slots is a power of two, and at least a fifth are empty.
pub type Slots { slots: List<Slot> = List.filled(initial_slots, Slot {}), count: Size = 0 }

pub fn Slots.new() -> Slots { Slots {} }

pub inline fn Slots.find(self, hash: u32, is_key: fn(u32) -> Bool) -> u32? {
  number = @slots[@find_slot(hash, is_key)].number
  if number == no_number { none } else { number }
}

// Returns the key's number. If it has none, it's given `next`.
pub inline fn Slots.add(edit self, hash: u32, next: u32, is_key: fn(u32) -> Bool) -> u32 {
  at = @find_slot(hash, is_key)
  if @slots[at].number != no_number { return @slots[at].number }
  @slots[at] = Slot { hash, number: next }
  @count += 1
  if 5 * @count > 4 * @slots.size { @grow() }
  next
}

// In a large table, a lookup misses the cache for its slot and then for its key. This starts to
// load many slots at once, and then passes on the numbers that they suggest, to do the same for the
// keys.
pub inline fn Slots.prefetch(self, hashes: [u32], likely: fn(u32)) {
  for hash in hashes { @slots.prefetch(@home(hash)) }
  for hash in hashes {
    if @find(hash, _ => true) is some(number) { likely(number) }
  }
}

inline fn Slots.home(self, hash: u32) -> Int { Int(hash) & (@slots.size - 1) }

// Returns the slot that has the key, or else the empty one where it belongs.
inline fn Slots.find_slot(self, hash: u32, is_key: fn(u32) -> Bool) -> Int {
  var at = @home(hash)
  loop {
    slot = @slots[at]
    if slot.number == no_number or slot.hash == hash and is_key(slot.number) { return at }
    at = (at + 1) & (@slots.size - 1)
  }
}

fn Slots.grow(edit self) {
  hint.no_inline()

  // A small table is cheap, and quicker to search while it's nearly empty.
  factor = if @slots.size < 4096 { 16 } else { 2 }
  for slot in replace(edit @slots, List.filled(factor * @slots.size, Slot {})) {
    if slot.number != no_number { @slots[@find_slot(slot.hash, _ => false)] = slot }
  }
}

// Spreads each bit of a word over the whole result.
pub inline fn scramble(word: u64) -> u64 {
  factor = u64(0x9e37_79b9_7f4a_7c15)
  (word *% factor) ^ word.mul_high(factor)
}
