// Why a search comes to every slot that has its hash.
part of slots

spec fn has_lane(lanes: u32, k: Int) -> Bool {
  opaque

  0 <= k < 32 and (lanes >> k) & 1 != 0
}

spec fn is_power_of_two(n: Int) -> Bool { 0 < n < 1 << 62 and n & (n - 1) == 0 }

spec fn is_full(line: CacheLine) -> Bool {
  every k in 0..width { line.hashes[k] != 0 }
}

// The free slots come last, and the others' hashes are odd.
spec fn is_packed(line: CacheLine) -> Bool {
  every j in 0..width {
    line.hashes[j] == 0
      or line.hashes[j] | 1 == line.hashes[j] and every i in 0..j { line.hashes[i] != 0 }
  }
}

spec fn is_in_line(line: CacheLine, end: Int, hash: u32, number: u32) -> Bool {
  hash != 0 and any k in 0..width {
    k < end and line.hashes[k] == hash and line.numbers[k] == number
  }
}

spec fn has_entry(lines: [CacheLine], hash: u32, number: u32) -> Bool {
  opaque

  any line in lines { is_in_line(line, width, hash, number) }
}

// Going round from `start` to `end` passes `at`.
spec fn is_between(start: Int, at: Int, end: Int) -> Bool {
  if start <= end { start <= at < end } else { start <= at or at < end }
}

// A search for the hash gets as far as the line `at`.
spec fn is_search_for(lines: [CacheLine], hash: u32, at: Int) -> Bool {
  every i, line in lines {
    is_full(line) or not is_between(home(lines.size, hash), i, at)
  }
}

spec fn is_searchable(lines: [CacheLine]) -> Bool {
  is_power_of_two(lines.size) and every at, line in lines {
    is_packed(line) and every k in 0..width {
      line.hashes[k] == 0 or is_search_for(lines, line.hashes[k], at)
    }
  }
}

// The entry has gone in the line's first free slot.
spec fn is_put(before: CacheLine, line: CacheLine, hash: u32, number: u32) -> Bool {
  opaque

  any at in 0..width { is_put_at(before, line, hash, number, at) }
}

spec fn is_put_at(before: CacheLine, line: CacheLine, hash: u32, number: u32, at: Int) -> Bool {
  every k in 0..width {
    if k == at {
      before.hashes[k] == 0 and line.hashes[k] == hash and line.numbers[k] == number
    } else {
      line.hashes[k] == before.hashes[k]
        and line.numbers[k] == before.numbers[k]
        and (k > at or before.hashes[k] != 0)
    }
  }
}

proof fn lowest_lane_is_cleared(lanes: u32) {
  require lanes != 0
  claim has_lane(lanes, lanes.trailing_zeros())
  claim every k in 0..32 { k >= lanes.trailing_zeros() or not has_lane(lanes, k) }
  claim every k in 0..32 {
    has_lane(lanes & u32(lanes - 1), k) == (has_lane(lanes, k) and k != lanes.trailing_zeros())
  }
}

proof fn putting_adds_one(lines: [CacheLine], at: Int, line: CacheLine, hash: u32, number: u32) {
  require is_searchable(lines), 0 <= at < lines.size, is_search_for(lines, hash, at)
  require hash | 1 == hash, is_put(lines[at], line, hash, number)
  claim is_searchable(lines.with_item_at(at, line)) and not is_full(lines[at])
  claim every other: u32 {
    every each: u32 {
      has_entry(lines.with_item_at(at, line), other, each)
        == (has_entry(lines, other, each) or other == hash and each == number)
    }
  }
}

// No entry lies beyond a line that has a free slot.
proof fn search_has_seen_all(lines: [CacheLine], hash: u32, at: Int) {
  require is_searchable(lines), 0 <= at < lines.size, not is_full(lines[at]), hash != 0
  claim every i, line in lines {
    every k in 0..width {
      line.hashes[k] != hash or i == at or is_between(home(lines.size, hash), i, at)
    }
  }
}
