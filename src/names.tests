import random
import ./helpers

test "a name keeps its first number and spelling, whatever its case" {
  var table = NameTable.new()
  expect table.add("North Creek Meadow") == 0 and table.add("Cañada") == 1
  expect table.add("NORTH creek meadow") == 0 and table.add("CAN\u{303}ADA") == 1
  names = table.finish()
  expect names.find(" north CREEK meadow ") == 0 and names.find("Canada") is none
  expect names.count() == 2 and names.spelling(0) == "North Creek Meadow"
  expect names.spelling(1) == "Cañada"
}

test "a spelling can't control the terminal" {
  var table = NameTable.new()
  _ = table.add("a\u{1b}[2J\nb")
  expect table.finish().spelling(0) == "a\u{fffd}[2J\u{fffd}b"
}

test "no name is lost as the table grows" {
  var table = NameTable.new()
  var list = KeyList.new()
  for n in 0..3000 { list.push("{"x".repeat(n % 30)}{n}") }
  for _ in 0..2 {
    expect table.add_all(list) == List.filled_by(3000, n => u32(n))
  }

  names = table.finish()
  for n in 0..3000 { expect names.find("{"X".repeat(n % 30)}{n}") == u32(n) }
}

test "an accented name is matched anywhere in a long list" {
  var table = NameTable.new(), names = List.filled_by(200, n => "paddock {n}"), list = KeyList.new()
  names.insert(each(0, 100, 200), "CAN\u{303}ADA")
  for name in names { list.push(name) }
  expect table.add("Cañada") == 0
  expect table.add_all(list).count(number => number == 0) == 1 and table.count() == 201
}

test "it numbers names as a plain Map does" (added: List<Text>) {
  var table = NameTable.new(), model = Map<Text, Int>()
  all = added + added.map(name => name.upper_ascii())
  plain_keys = all.map(name => unicode.name_key(helpers.tidied(name)))
  numbers = plain_keys.map(key => u32(model.position_or_insert(key, 0)))
  expect all.map(name => table.add(unicode.trim(name))) == numbers
  names = table.finish()
  for at, name in all { expect names.find(name) == numbers[at] }
}

const different_names: List<Text> = [
  "North Creek",
  "NorthCreek",
  "North-Creek",
  "Nor th Creek",
  "North\u{2061}Creek",
  "North\u{2010}Creek",
  "Canada",
  "Can\u{303}ada",
  "IŞIK",
  "Işık",
]

test "spellings get the same number just if they're of the same name" (seed: u64) {
  var rng = random.new(seed), table = NameTable.new(), seen = Map<Text, Int>()
  for _ in 0..20 {
    chosen = List.filled_by(1 + rng.below(3), _ => different_names[rng.below(different_names.size)])
    var list = KeyList.new()
    for name in chosen { list.push(unicode.trim(helpers.respelled(name, edit rng))) }
    expect table.add_all(list) == chosen.map(name => u32(seen.position_or_insert(name, 0)))
  }

  names = table.finish()
  for number, name in seen.keys() {
    expect names.find(helpers.respelled(name, edit rng)) == u32(number)
  }
}

test is_rounded_number {
  "8.40003E+14"          => true
  "8,4e+014"             => true
  "0E+0"                 => true
  "\u{200b} 9E\u{ad}+14" => true
  "12E4"                 => false
  "E+14"                 => false
  "12E+4"                => false
  "8.E+14"               => false
  "8.4.1E+14"            => false
  "8.4E+"                => false
  "8.4E-14"              => false
  "8.4 E+14"             => false
  "8.4E+14a"             => false
}
