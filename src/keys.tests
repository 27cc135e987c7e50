test "keys with the same hash stay apart" {
  var table = Keys.new()
  expect hash_of("pen@") == hash_of("pen`")
  expect table.add("pen@") == 0 and table.add("pen`") == 1 and table.add("PEN`") == 1
}
