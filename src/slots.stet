// The slots of a hash table whose keys are numbered and kept elsewhere.
//
// Eight slots share a cache line, and are compared at once. A key goes in the first free slot of
// its home line, or of the next line that has one.

const width = 8
const initial_lines = 16

// With the hash in the slot, a search seldom reads a key that doesn't match. It's 0 if that's free.
type Line { hashes: [u32; width] = [0; width], numbers: [u32; width] = [0; width] }

// The number of lines is a power of two, and at least a fifth of the slots are free.
pub type Slots { lines: List<Line> = List.filled(initial_lines, Line {}), count: Size = 0 }

pub fn Slots.new() -> Slots { Slots {} }

// Returns the key's number. If it has none, it's given `next`.
pub inline fn Slots.add(edit self, hash: u32, next: u32, is_key: fn(u32) -> Bool) -> u32 {
  claim result == next or is_key(result)

  var at = @home(hash)
  loop {
    edit line = @lines[at]
    var matches = line.slots_with(stored(hash))
    while matches != 0 {
      number = line.numbers[matches.trailing_zeros()]
      if is_key(number) { return number }
      matches &= matches - 1
    }

    if line.put(hash, next) { break }
    at = (at + 1) & (@lines.size - 1)
  }

  @count += 1
  if 5 * @count > 4 * width * @lines.size { @grow() }
  next
}

// In a large table, a lookup misses the cache for its slot and then for its key. This starts to
// load many slots at once, and then returns the numbers that they suggest, to do so for the keys.
pub simd fn Slots.prefetch(self, hashes: [u32]) -> List<u32> {
  for hash in hashes { @lines.prefetch(@home(hash)) }

  var likely = List.filled(hashes.size, u32(0)), count = 0
  for hash in hashes {
    line = @lines[@home(hash)]
    matches = line.slots_with(stored(hash))
    likely[count] = line.numbers[matches.trailing_zeros() % width]
    count += Int(matches != 0)
  }

  likely.truncate(count)
  likely
}

// The lowest bit is used to tell a hash from a free slot.
inline fn stored(hash: u32) -> u32 { hash | 1 }

inline fn Slots.home(self, hash: u32) -> Int { Int(hash >> 1) & (@lines.size - 1) }

inline fn Line.slots_with(self, hash: u32) -> u32 {
  var found = u32(0)
  for k in 0..width {
    found |= if @hashes[k] == hash { u32(1) << k } else { 0 }
  }

  found
}

// Returns false if the line is full.
inline fn Line.put(edit self, hash: u32, number: u32) -> Bool {
  free = @slots_with(0)
  if free == 0 { return false }
  (@hashes[free.trailing_zeros()], @numbers[free.trailing_zeros()]) = (stored(hash), number)
  true
}

simd fn Slots.grow(edit self) {
  // While the table is small, moving its keys costs more than the room does.
  factor = if @lines.size < 256 { 16 } else if @lines.size < 8192 { 4 } else { 2 }
  for line in replace(edit @lines, List.filled(factor * @lines.size, Line {})) {
    for k in 0..width {
      if line.hashes[k] == 0 { break }
      var at = @home(line.hashes[k])
      while not @lines[at].put(line.hashes[k], line.numbers[k]) {
        at = (at + 1) & (@lines.size - 1)
      }
    }
  }
}

// Spreads each bit of a word over the whole result.
pub inline fn scramble(word: u64) -> u64 {
  factor = u64(0x9e37_79b9_7f4a_7c15)
  (word *% factor) ^ word.mul_high(factor)
}
