// A hash table that numbers strings of bytes as they're first seen, and ignores ASCII case.
const initial_slots = 16
const lookups_at_once = 32
const no_key = u32.max_value()

// Many strings in one allocation.
pub type KeyList { pub readonly bytes: List<u8> = [], bounds: List<Size> = [0] }

pub fn KeyList.new() -> KeyList { KeyList {} }

pub inline fn KeyList.count(self) -> Size { @bounds.size - 1 }

pub inline fn KeyList.push(edit self, key: [u8]) {
  @bytes.extend(key)
  @bounds.push(@bytes.size)
}

pub inline fn KeyList.get(self, at: Int) -> [u8] { @bytes[@bounds[at]..@bounds[at + 1]] }

// With the hash in the slot, a search seldom reads a key that doesn't match.
type Slot { hash: u32 = 0, number: u32 = no_key }

// It uses open addressing. The number of slots is a power of two, and at least half are empty.
pub type Keys {
  pub readonly list: KeyList = KeyList.new(),
  slots: List<Slot> = List.filled(initial_slots, Slot {}),
}

pub fn Keys.new() -> Keys { Keys {} }

pub fn Keys.find(self, key: [u8]) -> u32? {
  number = @slots[@find_slot(key, hash_of(key))].number
  if number == no_key { none } else { number }
}

// Returns the key's number, and gives it the next one if it's new.
pub inline fn Keys.add(edit self, key: [u8]) -> u32 { @add_hashed(key, hash_of(key)) }

// Adds each key in turn, and returns their numbers.
pub fn Keys.add_all(edit self, keys: KeyList) -> List<u32> {
  var numbers = List<u32>(), hashes = [u32(0); lookups_at_once]
  numbers.reserve(keys.count())
  for start in 0..keys.count() by lookups_at_once {
    count = min(lookups_at_once, keys.count() - start)
    for k in 0..count { hashes[k] = hash_of(keys.get(start + k)) }
    @prefetch(hashes[..count])
    for k in 0..count { numbers.push(@add_hashed(keys.get(start + k), hashes[k])) }
  }

  numbers
}

// A lookup reads a slot, then its key's bounds, and then the key, and in a large table each read
// misses the cache. Taking each step for many keys at once lets those waits overlap.
fn Keys.prefetch(self, hashes: [u32]) {
  var likely = [u32(0); lookups_at_once], count = 0
  for hash in hashes { @slots.prefetch(@home(hash)) }
  for hash in hashes {
    slot = @slots[@home(hash)]
    likely[count] = slot.number
    count += Int((slot.hash == hash) & (slot.number != no_key))
  }

  for number in likely[..count] { @list.bounds.prefetch(number) }
  for number in likely[..count] { @list.bytes.prefetch(@list.bounds[number]) }
}

inline fn Keys.add_hashed(edit self, key: [u8], hash: u32) -> u32 {
  at = @find_slot(key, hash)
  if @slots[at].number != no_key { return @slots[at].number }

  number = u32(@list.count())
  @slots[at] = Slot { hash, number }
  @list.push(key)
  if @list.count() > @slots.size / 2 { @grow() }
  number
}

inline fn Keys.home(self, hash: u32) -> Int { Int(hash) & (@slots.size - 1) }

// Returns the slot that has the key, or else the empty one where it belongs.
inline fn Keys.find_slot(self, key: [u8], hash: u32) -> Int {
  var at = @home(hash)
  loop {
    slot = @slots[at]
    if slot.number == no_key { return at }
    if slot.hash == hash {
      known = @list.get(slot.number)
      if known == key or known.equals_no_case_ascii(key) { return at }
    }

    at = (at + 1) & (@slots.size - 1)
  }
}

fn Keys.grow(edit self) {
  for slot in replace(edit @slots, List.filled(2 * @slots.size, Slot {})) {
    if slot.number == no_key { continue }
    var at = @home(slot.hash)
    while @slots[at].number != no_key { at = (at + 1) & (@slots.size - 1) }
    @slots[at] = slot
  }
}

// Hashes eight bytes at a time. The last word may overlap the one before it.
inline fn hash_of(key: [u8]) -> u32 {
  var hash = u64(key.size)
  if key.size < 8 { return u32.wrap(mix(mix(hash, key.load_le64_padded()), 0)) }
  for at in 0..key.size - 8 by 8 { hash = mix(hash, key.load_le64(at)) }
  u32.wrap(mix(mix(hash, key.load_le64(key.size - 8)), 0))
}

// Setting bit 5 of each byte makes a capital hash like its small letter.
inline fn mix(hash: u64, word: u64) -> u64 {
  factor = u64(0x9e37_79b9_7f4a_7c15)
  mixed = hash ^ (word | 0x2020_2020_2020_2020)
  (mixed *% factor) ^ mixed.mul_high(factor)
}
