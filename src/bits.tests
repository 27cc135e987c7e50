test "it agrees with a Set" (runs: List<(u8, u64)>, removed: List<u8>) {
  var bits = Bits.new(320), model = Set<Int>()
  for (first, run) in runs {
    bits.add_run(first, run)
    for n in 0..64 {
      if (run >> n) & 1 == 1 { model.add(Int(first) + n) }
    }
  }

  for number in removed {
    bits.remove(number)
    bits.add(Int(number) + 7)
    _ = model.swap_remove(number)
    model.add(Int(number) + 7)
  }

  for first in 0..320 {
    expect bits.has(first) == model.has(first)
    for n in [0, 1, 40, 63] {
      expect ((bits.run(first) >> n) & 1 == 1) == model.has(first + n)
    }
  }
}
