test "a name keeps its first number and spelling, whatever its case" {
  var names = Names.new()
  expect names.add("North Creek Meadow") == 0 and names.add("Cañada") == 1
  expect names.add("NORTH creek meadow") == 0 and names.add("CAN\u{303}ADA") == 1
  expect names.find(" north CREEK meadow ") == 0 and names.find("Canada") is none
  expect names.count() == 2 and names.spelling(0) == "North Creek Meadow"
}

test "a spelling can't control the terminal" {
  var names = Names.new()
  _ = names.add("a\u{1b}[2J\nb")
  expect names.spelling(0) == "a\u{fffd}[2J\u{fffd}b"
}

test "no name is lost as the table grows" {
  var names = Names.new()
  var list = KeyList.new()
  for n in 0..3000 { list.push("{"x".repeat(n % 30)}{n}") }
  for _ in 0..2 {
    expect names.add_all(list) == List.filled_by(3000, n => u32(n))
  }

  for n in 0..3000 { expect names.find("{"X".repeat(n % 30)}{n}") == u32(n) }
}

test "it numbers names as a plain Map does" (added: List<Text>) {
  var names = Names.new(), model = Map<Text, Int>()
  for name in added + added.map(name => name.upper_ascii()) {
    number = model.position_or_insert(unicode.name_key(name), 0)
    expect names.add(unicode.trim(name)) == number and names.find(name) == u32(number)
  }
}
