// A set of the numbers below a fixed size, with one bit for each.
pub type Bits { words: List<u64> }

pub spec fn has_bit(word: u64, n: Int) -> Bool {
  opaque

  0 <= n < 64 and (word >> n) & 1 != 0
}

pub spec fn Bits.holds(self, at: Int) -> Bool {
  opaque

  0 <= at < 64 * @words.size and has_bit(@words[at / 64], at % 64)
}

pub fn Bits.new(size: Size) -> Bits {
  claim every n: Int { not result.holds(n) }

  Bits { words: List.filled(size / 64 + 2, 0) }
}

pub inline fn Bits.has(self, at: Size) -> Bool {
  claim result == @holds(at)

  (@words[at / 64] >> (at % 64)) & 1 != 0
}

pub inline fn Bits.add(edit self, at: Size) {
  claim every n: Int { @holds(n) == (n == at or (old self).holds(n)) }

  @words[at / 64] |= u64(1) << (at % 64)
}

pub inline fn Bits.remove(edit self, at: Size) {
  claim every n: Int { @holds(n) == (n != at and (old self).holds(n)) }

  @words[at / 64] &= ~(u64(1) << (at % 64))
}

// Returns the 64 bits that begin at `first`.
pub inline fn Bits.run(self, first: Size) -> u64 {
  claim every n in 0..64 { has_bit(result, n) == @holds(first + n) }

  (word, shift) = (first / 64, first % 64)
  (@words[word] >> shift) | ((@words[word + 1] <<% 1) <<% (63 - shift))
}

// Adds first + n for each bit n that's set.
pub inline fn Bits.add_run(edit self, first: Size, bits: u64) {
  claim every n: Int {
    @holds(n) == (has_bit(bits, n - first) or (old self).holds(n))
  }

  (word, shift) = (first / 64, first % 64)
  @words[word + 1] |= (bits >> 1) >> (63 - shift)
  @words[word] |= bits <<% shift
}
