// A hash table that numbers strings of bytes as they're first seen, and ignores ASCII case.
part proofs/keys

import ./slots { Slots, scramble }

const lookups_at_once = 256
const case_bits: u64 = 0x2020_2020_2020_2020

// Many strings in one allocation.
pub type KeyList {
  pub readonly all: ProofOnly<List<List<u8>>> = proof_only([]),
  pub readonly bytes: List<u8> = [],
  bounds: List<Size> = [0],
}
  claim @bounds.size == @all.size + 1 and are_stored(@all, @bytes, @bounds)

pub fn KeyList.new() -> KeyList {
  claim result.all.is_empty()

  KeyList {}
}

pub inline fn KeyList.count(self) -> Size { @bounds.size - 1 }

pub inline fn KeyList.push(edit self, key: [u8]) {
  claim @all == old @all + [key]

  @all = proof_only(@all + [key])
  @bytes.extend(key)
  @bounds.push(@bytes.size)
}

pub inline fn KeyList.get(self, at: Int) -> [u8] {
  claim 0 <= at < @all.size and result == @all[at]

  @bytes[@bounds[at]..@bounds[at + 1]]
}

// Ignores ASCII case, and looks at every key.
pub fn KeyList.find(self, key: [u8]) -> u32? {
  claim match result {
    some(number) => number < @all.size and are_alike(@all[number], key)
    none => every each in @all { not are_alike(each, key) }
  }

  for at in 0..@count() {
    proof alike_keys_hash_alike(@all[at], key)
    known = @get(at)
    if known.size == key.size and hash_of(known) == hash_of(key) and is_same(known, key) {
      return u32(at)
    }
  }

  none
}

pub inline fn KeyList.prefetch(self, at: Int) { @bounds.prefetch(at) }

pub type Keys { pub readonly list: KeyList = KeyList.new(), slots: Slots = Slots.new() }
  // A name never gets two numbers.
  claim are_unlike(@list.all)
  claim are_entered(@list.all, @slots)

pub spec fn are_alike(a: [u8], b: [u8]) -> Bool { a.equals_no_case_ascii(b) }

spec fn are_unlike(keys: [List<u8>]) -> Bool {
  every j in 0..keys.size {
    every i in 0..j { not are_alike(keys[i], keys[j]) }
  }
}

pub fn Keys.new() -> Keys { Keys {} }

pub fn Keys.into_list(take self) -> KeyList { take @list }

// Returns the key's number, and gives it the next one if it's new.
pub inline fn Keys.add(edit self, key: [u8]) -> u32 {
  claim (old @list.all).is_prefix_of(@list.all)
  claim result < @list.all.size and are_alike(@list.all[result], key)

  @add_hashed(key, hash_of(key))
}

// Adds each key in turn, and returns their numbers.
pub simd fn Keys.add_all(edit self, keys: KeyList) -> List<u32> {
  claim (old @list.all).is_prefix_of(@list.all) and result.size == keys.all.size
  claim every k, number in result {
    number < @list.all.size and are_alike(@list.all[number], keys.all[k])
  }

  spec before = @list.all
  var numbers = List.filled_by(keys.count(), at => hash_of(keys.get(at)))
  for start in 0..keys.count() by lookups_at_once {
    end = min(start + lookups_at_once, keys.count())
    likely = @slots.prefetch(numbers[start..end])
    for number in likely { @list.prefetch(number) }
    for number in likely { @list.bytes.prefetch(@list.bounds[number]) }
    for at in start..end {
      invariant before.is_prefix_of(@list.all) and are_numbered(@list.all, keys.all, numbers, at)

      numbers[at] = @add_hashed(keys.get(at), numbers[at])
    }
  }

  numbers
}

inline fn Keys.add_hashed(edit self, key: [u8], hash: u32) -> u32 {
  proved require hash == hashed(key)
  claim (old @list.all).is_prefix_of(@list.all)
  claim result < @list.all.size and are_alike(@list.all[result], key)

  next = u32(@list.count())
  spec before = @slots
  number = @slots.add(hash, next, known => is_same(@list.get(known), key))
  prove every k, each in @list.all {
    if number == next { not are_alike(each, key) }
  } by {
    alike_keys_hash_alike(each, key)
    prove before.holds(hashed(each), u32(k))
  }

  if number == next { @list.push(key) }
  number
}

inline fn is_same(a: [u8], b: [u8]) -> Bool {
  claim result == are_alike(a, b)

  a == b or a.equals_no_case_ascii(b)
}

// Hashes eight bytes at a time. The last word may overlap the one before it.
inline fn hash_of(key: [u8]) -> u32 {
  claim result == hashed(key)

  var hash = u64(key.size)
  if key.size < 8 { return u32.wrap(mix(mix(hash, key.load_le64_padded()), 0)) }
  for word in 0..(key.size - 1) / 8 {
    invariant hash == mixed(key, word)

    hash = mix(hash, key.load_le64(8 * word))
  }

  u32.wrap(mix(mix(hash, key.load_le64(key.size - 8)), 0))
}

// Setting bit 5 of each byte makes a capital hash like its small letter.
inline fn mix(hash: u64, word: u64) -> u64 { scramble(hash ^ (word | case_bits)) }
