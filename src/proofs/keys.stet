// Why keys that differ only in case have the same hash, and so the same number.
part of keys

spec fn are_stored(all: [List<u8>], bytes: [u8], bounds: [Size]) -> Bool {
  opaque

  bounds.size == all.size + 1 and bounds[all.size] == bytes.size and every k, key in all {
    bounds[k] <= bounds[k + 1] <= bytes.size and bytes[bounds[k]..bounds[k + 1]] == key
  }
}

spec fn are_entered(keys: [List<u8>], slots: Slots) -> Bool {
  (every k, key in keys { k <= u32.max_value() and slots.holds(hashed(key), u32(k)) })
    and every hash: u32 {
      every number: u32 { number < keys.size or not slots.holds(hash, number) }
    }
}

// The keys before `done` have their numbers, and the rest their hashes.
spec fn are_numbered(known: [List<u8>], keys: [List<u8>], numbers: [u32], done: Int) -> Bool {
  numbers.size == keys.size and every k, number in numbers {
    if k < done {
      number < known.size and are_alike(known[number], keys[k])
    } else {
      number == hashed(keys[k])
    }
  }
}

// The hash after this many whole words.
spec fn mixed(key: [u8], words: Int) -> u64 {
  decreases max(words, 0)

  if key.size > 1 << 48 { return 0 }
  if words <= 0 or 8 * words > key.size { return u64(key.size) }
  mix(mixed(key, words - 1), key.load_le64(8 * (words - 1)))
}

spec fn hashed(key: [u8]) -> u32 {
  opaque

  if key.size > 1 << 48 { return 0 }
  if key.size < 8 {
    return u32.wrap(mix(mix(u64(key.size), key.load_le64_padded()), 0))
  }

  u32.wrap(mix(mix(mixed(key, (key.size - 1) / 8), key.load_le64(key.size - 8)), 0))
}

proof fn alike_words_are_equal(a: u64, b: u64) {
  require every k in 0..8 { u8.wrap(a >> (8 * k)) | 0x20 == u8.wrap(b >> (8 * k)) | 0x20 }
  claim a | case_bits == b | case_bits
}

proof fn alike_loads_are_equal(a: [u8], b: [u8], at: Int) {
  require a.size <= 1 << 48, are_alike(a, b), 0 <= at <= a.size - 8
  claim a.size == b.size and a.load_le64(at) | case_bits == b.load_le64(at) | case_bits

  prove every k in 0..a.size { a[k] | 0x20 == b[k] | 0x20 }
  prove every k in 0..8 { u8.wrap(a.load_le64(at) >> (8 * k)) == a[at + k] }
  prove every k in 0..8 { u8.wrap(b.load_le64(at) >> (8 * k)) == b[at + k] }

  alike_words_are_equal(a.load_le64(at), b.load_le64(at))
}

proof fn alike_keys_mix_alike(a: [u8], b: [u8], words: Int) {
  require a.size <= 1 << 48, are_alike(a, b), 0 <= 8 * words <= a.size
  decreases words
  claim mixed(a, words) == mixed(b, words)

  if words > 0 {
    alike_keys_mix_alike(a, b, words - 1)
    alike_loads_are_equal(a, b, 8 * (words - 1))
  }
}

proof fn alike_keys_hash_alike(a: [u8], b: [u8]) {
  claim if are_alike(a, b) { a.size == b.size and hashed(a) == hashed(b) }

  if are_alike(a, b) and a.size < 8 {
    prove every k in 0..a.size { a[k] | 0x20 == b[k] | 0x20 }
    alike_words_are_equal(a.load_le64_padded(), b.load_le64_padded())
  } else if are_alike(a, b) and a.size <= 1 << 48 {
    alike_keys_mix_alike(a, b, (a.size - 1) / 8)
    alike_loads_are_equal(a, b, a.size - 8)
  }
}
