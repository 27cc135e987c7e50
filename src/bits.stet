// A set of the numbers below a fixed size, with one bit for each.
pub type Bits { words: List<u64> }

pub fn Bits.new(size: Size) -> Bits { Bits { words: List.filled(size / 64 + 2, 0) } }

pub inline fn Bits.has(self, at: Size) -> Bool { (@words[at / 64] >> (at % 64)) & 1 != 0 }

pub inline fn Bits.add(edit self, at: Size) { @words[at / 64] |= u64(1) << (at % 64) }

pub inline fn Bits.remove(edit self, at: Size) { @words[at / 64] &= ~(u64(1) << (at % 64)) }
