test "it numbers keys as a plain Map does, however their hashes collide" {
  hash_count = each(1, 7, 100_000)
  var table = Slots.new(), keys = List<Int>(), model = Map<Int, Int>()
  for n in 0..900 {
    key = n * n % 997
    hash = u32(key % hash_count) *% 0x9e37_79b9
    number = table.add(hash, u32(keys.size), known => keys[known] == key)
    if number == keys.size { keys.push(key) }
    expect number == model.position_or_insert(key, 0)
  }
}
