// The slots of a hash table whose keys are numbered and kept elsewhere.
//
// Eight slots share a cache line, and are compared at once. A key goes in the first free slot of
// its home line, or of the next line that has one.

part proofs/slots

const width = 8
const initial_lines = 16

// With the hash in the slot, a search seldom reads a key that doesn't match. It's 0 if that's free.
type CacheLine { hashes: [u32; width] = [0; width], numbers: [u32; width] = [0; width] }

// The number of lines is a power of two, and at least a fifth of the slots are free.
pub type Slots {
  lines: List<CacheLine> = List.filled(initial_lines, CacheLine {}),
  count: Size = 0,
}
  claim is_searchable(@lines)

// The number was entered under this hash, or one that differs only in its lowest bit.
pub spec fn Slots.holds(self, hash: u32, number: u32) -> Bool {
  has_entry(@lines, hash | 1, number)
}

pub fn Slots.new() -> Slots {
  claim every hash: u32 {
    every number: u32 { not result.holds(hash, number) }
  }

  Slots {}
}

// Returns the key's number. If it has none, it's given `next`.
pub inline fn Slots.add(edit self, hash: u32, next: u32, is_key: fn(u32) -> Bool) -> u32 {
  claim result == next or is_key(result) and (old self).holds(hash, result)

  // If the key has a number, it's found. Otherwise `next` is entered, and nothing is lost.
  claim @holds(hash, result)
  claim every number: u32 {
    if result == next and not (old self).holds(hash, next) and (old self).holds(hash, number) {
      not is_key(number)
    }
  }

  claim every other: u32 {
    every number: u32 {
      @holds(other, number)
        == ((old self).holds(other, number) or number == result and other | 1 == hash | 1)
    }
  }

  var at = home(@lines.size, hash)
  spec lines = @lines
  loop {
    invariant @lines == lines and 0 <= at < lines.size and is_search_for(lines, hash | 1, at)
    invariant every i, line in lines {
      if is_between(home(lines.size, hash), i, at) {
        every k in 0..width { line.hashes[k] != hash | 1 or not is_key(line.numbers[k]) }
      }
    }

    edit line = @lines[at]
    var matches = line.slots_with(stored(hash))
    while matches != 0 {
      invariant every k in 0..32 {
        if has_lane(matches, k) { k < width and line.hashes[k] == hash | 1 }
      }

      invariant every k in 0..width {
        has_lane(matches, k) or line.hashes[k] != hash | 1 or not is_key(line.numbers[k])
      }

      proof lowest_lane_is_cleared(matches)
      number = line.numbers[matches.trailing_zeros()]
      if is_key(number) { return number }
      matches &= matches - 1
    }

    prove every k in 0..width { not has_lane(matches, k) }
    if line.put(hash, next) { break }
    at = next_line(@lines.size, at)
  }

  proof putting_adds_one(lines, at, @lines[at], hash | 1, next)
  proof search_has_seen_all(lines, hash | 1, at)
  @count += 1
  if 5 * @count > 4 * width * @lines.size { @grow() }
  next
}

// In a large table, a lookup misses the cache for its slot and then for its key. This starts to
// load many slots at once, and then returns the numbers that they suggest, to do so for the keys.
pub simd fn Slots.prefetch(self, hashes: [u32]) -> List<u32> {
  for hash in hashes { @lines.prefetch(home(@lines.size, hash)) }

  var likely = List.filled(hashes.size, u32(0)), count = 0
  for hash in hashes {
    line = @lines[home(@lines.size, hash)]
    matches = line.slots_with(stored(hash))
    likely[count] = line.numbers[matches.trailing_zeros() % width]
    count += Int(matches != 0)
  }

  likely.truncate(count)
  likely
}

// The lowest bit is used to tell a hash from a free slot.
inline fn stored(hash: u32) -> u32 { hash | 1 }

inline fn home(line_count: Size, hash: u32) -> Int {
  claim result == Int((hash | 1) >> 1) & (line_count - 1)
  claim 0 <= result and (line_count == 0 or result < line_count)

  Int(hash >> 1) & (line_count - 1)
}

inline fn next_line(line_count: Size, at: Int) -> Int {
  proved require is_power_of_two(line_count), 0 <= at < line_count
  claim result == if at + 1 == line_count { 0 } else { at + 1 }

  (at + 1) & (line_count - 1)
}

inline fn CacheLine.slots_with(self, hash: u32) -> u32 {
  claim every k in 0..32 { has_lane(result, k) == (k < width and @hashes[k] == hash) }

  var found = u32(0)
  for k in 0..width {
    found |= if @hashes[k] == hash { u32(1) << k } else { 0 }
  }

  found
}

// Returns false if the line is full.
inline fn CacheLine.put(edit self, hash: u32, number: u32) -> Bool {
  claim if result {
    is_put(old self, self, hash | 1, number)
  } else {
    self == old self and is_full(self)
  }

  free = @slots_with(0)

  if free == 0 { return false }
  (@hashes[free.trailing_zeros()], @numbers[free.trailing_zeros()]) = (stored(hash), number)
  true
}

simd fn Slots.grow(edit self) {
  claim every hash: u32 {
    every number: u32 {
      has_entry(@lines, hash, number) == has_entry(old @lines, hash, number)
    }
  }

  // While the table is small, moving its keys costs more than the room does.
  factor = if @lines.size < 256 { 16 } else if @lines.size < 8192 { 4 } else { 2 }
  var lines = List.filled(factor * @lines.size, CacheLine {})
  for line in @lines { move_line(line, edit lines) }

  @lines = lines
}

inline fn move_line(line: CacheLine, edit lines: [CacheLine]) {
  proved require is_searchable(lines), is_packed(line)
  claim is_searchable(lines)
  claim every hash: u32 {
    every number: u32 {
      has_entry(lines, hash, number)
        == (has_entry(old lines, hash, number) or is_in_line(line, width, hash, number))
    }
  }

  spec first = lines
  for k in 0..width {
    invariant every hash: u32 {
      every number: u32 {
        has_entry(lines, hash, number)
          == (has_entry(first, hash, number) or is_in_line(line, k, hash, number))
      }
    }

    if line.hashes[k] == 0 { break }
    var at = home(lines.size, line.hashes[k])
    spec before = lines
    while not lines[at].put(line.hashes[k], line.numbers[k]) {
      invariant lines == before
        and 0 <= at < lines.size
        and is_search_for(before, line.hashes[k], at)

      at = next_line(lines.size, at)
    }

    proof putting_adds_one(before, at, lines[at], line.hashes[k], line.numbers[k])
  }
}

// Spreads each bit of a word over the whole result.
pub inline fn scramble(word: u64) -> u64 {
  factor = u64(0x9e37_79b9_7f4a_7c15)
  (word *% factor) ^ word.mul_high(factor)
}
