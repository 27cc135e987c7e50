// A hash table that numbers strings of bytes as they're first seen, and ignores ASCII case.
import ./slots { Slots, scramble }

const lookups_at_once = 256

// Many strings in one allocation.
pub type KeyList { pub readonly bytes: List<u8> = [], bounds: List<Size> = [0] }
  claim @bounds.size > 0

pub fn KeyList.new() -> KeyList { KeyList {} }

pub inline fn KeyList.count(self) -> Size { @bounds.size - 1 }

pub inline fn KeyList.push(edit self, key: [u8]) {
  @bytes.extend(key)
  @bounds.push(@bytes.size)
}

pub inline fn KeyList.get(self, at: Int) -> [u8] { @bytes[@bounds[at]..@bounds[at + 1]] }

// Ignores ASCII case, and looks at every key.
pub fn KeyList.find(self, key: [u8]) -> u32? {
  for at in 0..@count() {
    known = @get(at)
    if known.size == key.size and hash_of(known) == hash_of(key) and is_same(known, key) {
      return u32(at)
    }
  }

  none
}

pub inline fn KeyList.prefetch(self, at: Int) { @bounds.prefetch(at) }

pub type Keys { pub readonly list: KeyList = KeyList.new(), slots: Slots = Slots.new() }

pub fn Keys.new() -> Keys { Keys {} }

pub fn Keys.into_list(take self) -> KeyList { take @list }

// Returns the key's number, and gives it the next one if it's new.
pub inline fn Keys.add(edit self, key: [u8]) -> u32 { @add_hashed(key, hash_of(key)) }

// Adds each key in turn, and returns their numbers.
pub simd fn Keys.add_all(edit self, keys: KeyList) -> List<u32> {
  var numbers = List.filled_by(keys.count(), at => hash_of(keys.get(at)))
  for start in 0..keys.count() by lookups_at_once {
    end = min(start + lookups_at_once, keys.count())
    likely = @slots.prefetch(numbers[start..end])
    for number in likely { @list.prefetch(number) }
    for number in likely { @list.bytes.prefetch(@list.bounds[number]) }
    for at in start..end { numbers[at] = @add_hashed(keys.get(at), numbers[at]) }
  }

  numbers
}

inline fn Keys.add_hashed(edit self, key: [u8], hash: u32) -> u32 {
  next = u32(@list.count())
  number = @slots.add(hash, next, known => is_same(@list.get(known), key))
  if number == next { @list.push(key) }
  number
}

inline fn is_same(a: [u8], b: [u8]) -> Bool { a == b or a.equals_no_case_ascii(b) }

// Hashes eight bytes at a time. The last word may overlap the one before it.
inline fn hash_of(key: [u8]) -> u32 {
  var hash = u64(key.size)
  if key.size < 8 { return u32.wrap(mix(mix(hash, key.load_le64_padded()), 0)) }
  for at in 0..key.size - 8 by 8 { hash = mix(hash, key.load_le64(at)) }
  u32.wrap(mix(mix(hash, key.load_le64(key.size - 8)), 0))
}

// Setting bit 5 of each byte makes a capital hash like its small letter.
inline fn mix(hash: u64, word: u64) -> u64 { scramble(hash ^ (word | 0x2020_2020_2020_2020)) }
