test "each bucket has its own items, in order until they're sorted" (placed: List<(u8, i8)>) {
  var buckets = Buckets.collect(5, placed, i8(0), each => each.0 % 5, (_, each) => each.1)
  expected = List.filled_by(5, at => placed.filter(each => each.0 % 5 == at).map(each => each.1))
  for at in 0..5 { expect buckets.bucket(at) == expected[at] }
  sizes = buckets.map_each((edit bucket) => {
    bucket.sort()
    bucket.size
  })

  expect sizes == expected.map(own => own.size)
  for at in 0..5 { expect buckets.bucket(at) == expected[at].sorted() }
}
