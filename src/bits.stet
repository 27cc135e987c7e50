// A set of the numbers below a fixed size, with one bit for each.
pub type Bits { words: List<u64> }

pub fn Bits.new(size: Size) -> Bits { Bits { words: List.filled(size / 64 + 2, 0) } }

pub inline fn Bits.has(self, at: Size) -> Bool { (@words[at / 64] >> (at % 64)) & 1 != 0 }

pub inline fn Bits.add(edit self, at: Size) { @words[at / 64] |= u64(1) << (at % 64) }

pub inline fn Bits.remove(edit self, at: Size) { @words[at / 64] &= ~(u64(1) << (at % 64)) }

// Returns the 64 bits that begin at `first`.
pub inline fn Bits.run(self, first: Size) -> u64 {
  (word, shift) = (first / 64, first % 64)
  (@words[word] >> shift) | ((@words[word + 1] <<% 1) <<% (63 - shift))
}

// Adds first + n for each bit n that's set.
pub inline fn Bits.add_run(edit self, first: Size, bits: u64) {
  (word, shift) = (first / 64, first % 64)
  @words[word + 1] |= (bits >> 1) >> (63 - shift)
  @words[word] |= bits <<% shift
}
