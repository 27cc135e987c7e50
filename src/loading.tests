import random
import system { FakeDisk, FakeStdin }
import tasks
import ./batch { Batch }
import ./helpers { file_of, header }
import ./plain_sheet
import ./stays

with Fs, Disk, FileInfo, FileControl = FakeDisk.new(), Stdin = FakeStdin.new("")

fn file_input(name: Str, contents: [u8]) -> Input {
  Fs.files[name] = copy contents
  Input { name, path: "./{name}" }
}

// Returns a line for each stay, or else the refusal.
fn outcome(inputs: [Input], part_bytes: Size) -> List<Text> {
  helpers.describe(read_records(inputs, part_bytes)) catch BadRecord(bad) {
    ["{bad.file}:{bad.line}: {bad.problem.message()}"]
  }
}

fn check_against_plain(file: [u8], part_bytes: Size) {
  expected: List<Text> = helpers.describe(
    helpers.records_of(plain_sheet.stays_of(file))
  ) catch bad {
    ["a:{bad.line}: {bad.problem.message()}"]
  }

  Stdin.input = copy file
  expect outcome([file_input("a", file)], part_bytes) == expected
  expect outcome([Input { name: "a", path: none }], part_bytes) == expected
}

test "the rows and the first refusal don't depend on where the file is cut" (
  lines: List<helpers.SampleRow>,
  damage: (u16, u8)?,
  part_bytes: u8,
) {
  var file = concat(["\u{feff}\n\n", header, lines.map(line => line.text).join("")])
  if damage is some((position, byte)) { file[Int(position) % file.size] = byte }
  check_against_plain(file, Int(part_bytes) + 8)
}

test "lines inside quotes aren't taken for rows, even if they look like them" {
  row = "A,H,P,2026-03-01,\n"
  file =
    "{header}{row}B,H,\"{row.repeat(4)}\",2026-03-01,\n{row}{each("", "A,H,P,2026-03-02,", "A")}"
  check_against_plain(file, each(1, 7, 18, 40))
}

test "the first failure is the one that's reported" {
  good = file_input("good", header + "A,H,P,2026-03-01,\n".repeat(9))
  bad = file_input("bad", header + "A,H,P,2026-03-01,\n".repeat(9) + "A,H,,2026-03-01,\nA\n")
  missing = Input { name: "missing", path: "missing" }
  part_bytes = each(10, 1000)
  expect outcome([good, bad, missing], part_bytes) == [`bad:11: "paddock" is blank`]
  expect outcome([good, missing, bad], part_bytes) fails io.Error { reason: :missing, .. }
}

test "a failed call to the disk never loses a row" {
  rows = List.filled_by(9, n => "A{n},H,{"p".repeat(20_000)},2026-03-01,\n")
  input = file_input("a", header + rows.join(""))
  (part_bytes, call) = (each(50_000, 1 << 20), each(0..=60))
  expected = outcome([input], part_bytes)
  expect expected.size == 9

  // A part is read again after one failure, so this also tries a disk that stays broken.
  failures = [call] + List.filled(each(0, 1000), 0)
  Disk.failing_calls = failures
  found = outcome([input], part_bytes) catch io.Error(_) {
    expect call < 60
    return
  }

  expect found == expected
  if call == 60 { expect Disk.failing_calls.size == failures.size }  // So no call was left out.
}

test "a file that shrinks or grows between its parts is refused" {
  row = "A,H,P,2026-03-01,\n"
  input = file_input("a", header + row.repeat(9))
  part = Part { input: 0, file: regular_file(input), start: 40, end: 80 }
  Fs.files["a"] = concat([header, row.repeat(each(0, 10))])
  var loader = Loader { part_bytes: 40, progress: Progress { position: 51 } }
  expect loader.add(input, part, try_to_read(input, part)) fails io.Error { reason: :changed, .. }
}

test "a file that's replaced between its parts is refused" {
  contents = header + "A,H,P,2026-03-01,\n".repeat(9)
  input = file_input("a", contents)
  part = Part { input: 0, file: regular_file(input), start: 40, end: 80 }
  io.save("./a", contents.replace("P", "Q"))
  var loader = Loader { part_bytes: 40, progress: Progress { position: 51 } }
  expect loader.add(input, part, try_to_read(input, part)) fails io.Error { reason: :changed, .. }
}

test "a file that's rewritten in place between its parts is refused" {
  contents = header + "A,H,P,2026-03-01,\n".repeat(9)
  input = file_input("a", contents)
  part = Part { input: 0, file: regular_file(input), start: 40, end: 80 }
  _ = tasks.sleep(1s)
  io.open_to_write("./a").write_at(0, contents.replace("P", "Q"))
  var loader = Loader { part_bytes: 40, progress: Progress { position: 51 } }
  expect loader.add(input, part, try_to_read(input, part)) fails io.Error { reason: :changed, .. }
}

test "a file whose rows shift between its parts is refused, and doesn't lose a row" {
  row = "A,H,P,2026-03-01,\n"
  input = file_input("a", header + row.repeat(9))
  first = Part { input: 0, file: regular_file(input), start: 0, end: 40 }
  var loader = Loader { part_bytes: 40 }
  loader.add(input, first, try_to_read(input, first))

  // The first row is now shorter, so the bad one begins before where the first part ended.
  Fs.files["a"] = concat([header, ",,,,\n", "A,H,,2026-03-01,2026-03-019999\n", row.repeat(7)])
  rest = Part { ..first, start: 40, end: system.no_limit }
  expect loader.add(input, rest, try_to_read(input, rest)) fails io.Error { reason: :changed, .. }
}

test "a file that ends early while its last part is read is refused" {
  input = file_input("a", header + "A,H,P,2026-03-01,\n".repeat(9))
  part = Part { input: 0, file: regular_file(input), start: 40, end: system.no_limit }
  var loader = Loader { part_bytes: 40, progress: Progress { position: 51 } }
  rows = Rows { batch: Batch.new(), start: 51, end: 69, line_count: 1, header_line: none }
  expect loader.add(input, part, rows) fails io.Error { reason: :changed, .. }
}

// Writes mobs' stays in one of several styles, with the columns in any order.
fn mob_file(seed: u64) -> List<u8> {
  var rng = random.new(seed), order: List<Int> = [0, 1, 2, 3, 4, 5]
  if rng.below(2) == 0 { rng.shuffle(edit order) }
  prefix = ["", "84000000000000", "é", "t".repeat(70)][rng.below(4)]
  (quote, note) = (["", "", "\""][rng.below(3)], "n".repeat([0, 30, 130][rng.below(3)]))
  ending = ["\n", "\r\n"][rng.below(2)]
  var rows: List<List<Text>> = [["animal", "herd", "paddock", "arrived", "left", "note"]]
  for each in helpers.mob_stays(seed) {
    (first, last) = ("{stays.date_of(each.first)}", "{stays.date_of(each.last)}")
    rows.push([prefix + each.animal, each.herd, each.paddock, first, last, note])
  }

  lines = rows.map(row => order.map(at => "{quote}{row[at]}{quote}").join(",") + ending)
  lines.join("").into_bytes()
}

test "mobs' rows are read as the plain reader does, however they're damaged" (
  seed: u64,
  damage: List<(u16, u8)>,
  part_size: u8,
) {
  var file = mob_file(seed)
  for (position, byte) in damage.first_items(2) { file[Int(position) * 31 % file.size] = byte }
  check_against_plain(file, 100 + 100 * Int(part_size))
}

test "mobs' rows are read as the plain reader does, in every style" {
  for seed in 0..40 { check_against_plain(mob_file(u64(seed)), 1 << 20) }
}

// The searches only see these numbers, so they find the same contacts.
test "extra spaces and invisible characters change no animal's stays or herd" (seed: u64) {
  var rng = random.new(seed)
  all = helpers.mob_stays(seed).map(each => {
    helpers.stay("é {each.animal}", "a {each.paddock}", each.first, each.last, "a {each.herd}")
  })

  respelled = all.map(each => helpers.Stay {
    ..each,
    animal: "\"{helpers.respelled(each.animal, edit rng)}\"",
    herd: "\"{helpers.respelled(each.herd, edit rng)}\"",
    paddock: "\"{helpers.respelled(each.paddock, edit rng)}\"",
  })

  expected = helpers.records_of(all)
  found = read_records([file_input("a", file_of(respelled))], 100 + rng.below(5000))
  expect found.animals == expected.animals
  for id: records.AnimalId, _ in expected.animals {
    expect found.find_animal(helpers.respelled(expected.tag(id), edit rng)) == id
    expect Set.of(found.groups_of(id)) == Set.of(expected.groups_of(id))
  }
}

test "a run of repeats may be longer than a leg" {
  check_against_plain(file_of(helpers.mob_stays(each(1, 2), 150)), 1 << 20)
}

test "the herd is that of the stay that ends last, wherever that is among an animal's repeats" {
  for seed in 0..30 {
    var rng = random.new(u64(seed)), all = List<helpers.Stay>()
    moves = List.filled_by(6, _ => (i32(rng.below(12)), i32(rng.below(9))))
    for n in 0..14 {
      own = moves.map(((first, days)) => helpers.stay("a{n}", "creek", first, first + days, "home"))
      all.extend(own + [helpers.stay("a{n}", "yard", i32(n), i32(n + rng.below(9)), "buyer")])
    }

    check_against_plain(file_of(all), 1 << 20)
  }
}

test "each stay keeps its own herd, even if herds move together" (seed: u64) {
  var rng = random.new(seed), all = helpers.mob_stays(seed)
  for edit each in all {
    if rng.below(6) == 0 { each.herd = "h{rng.below(3)}" }
  }

  found = read_records([file_input("a", file_of(all))], 100 + rng.below(5000))
  expect helpers.stays_in(found) == Set.of(all)
}

test "a byte-order mark is treated alike wherever a part begins" {
  check_against_plain(header + "\u{feff}\u{feff}A,H,P,2026-03-01,\n".repeat(12), each(20, 50))
}

// The proof says that a repeat is a good row with another good row's tag. This tries that such a
// line is good too, and means what it's taken to.
test "any good tag makes a good row in place of another, in any column" {
  tags: List<Text> = [
    "A",
    " B\u{a0}",
    "\"C,1\"",
    "\" D \"",
    "é\u{feff}",
    "\u{feff}F",
    "G\t",
    "\"H\"\"\"",
    "2026-03-01",
    "i".repeat(32),
    "j".repeat(33),
  ]

  (column, ending, note) = (each(0..=5), each("\n", "\r\n"), "n".repeat(each(0, 33, 34, 35)))
  var names: List<Text> = ["herd", "paddock", "arrived", "left", "note"]
  names.insert(column, "animal")
  var file = names.join(",") + ending
  for tag in tags + tags {
    for day in 1..=4 {
      var row: List<Text> = ["H1", "P{day}", "2026-03-0{day}", "2026-03-09", note]
      row.insert(column, tag)
      file.add(row.join(",") + ending)
    }
  }

  expect plain_sheet.stays_of(file).size == 8 * tags.size
  check_against_plain(file, 1 << 20)
}

test "a change to any byte of a repeated row is noticed" {
  note = "n".repeat(each(0, 70))
  is_tag_first = each(true, false)
  names = if is_tag_first { "animal,herd" } else { "herd,animal" }
  var lines: List<Text> = ["{names},paddock,arrived,left,note\n"]
  for tag in ["A1", "A2", "A3"] {
    start = if is_tag_first { "{tag},H1" } else { "H1,{tag}" }
    for day in 1..=4 { lines.push("{start},P1,2026-03-0{day},2026-03-09,{note}\n") }
  }

  offset = lines[..8].sum(line => line.size)
  for at in offset..offset + lines[8].size {
    for byte in "2,".bytes {
      var file = lines.join("").into_bytes()
      file[at] = byte
      check_against_plain(file, 1 << 20)
    }
  }
}

test "a line may be longer than what's read ahead" {
  row = "A,H,P,2026-03-01,\n"
  check_against_plain(
    "{header}{row}B,H,{"p".repeat(200_000)},2026-03-01,\n{row}",
    each(50_000, 1 << 20),
  )
}

fn typed_lines(row_count: Size) -> List<List<Text>> {
  var lines: List<List<Text>> = [["animal", "herd", "paddock", "arrived", "left"]]
  for n in 0..row_count { lines.push(["A{n}", "H", "P", "2026-03-01", ""]) }
  lines
}

// Every line here is typed as the header or as a stay, so the count of stays is known without
// parsing the file.
fn check_no_row_vanishes(lines: [List<Text>], ending: Str) {
  file = lines.map(line => line.join(",") + ending).join("")
  for part_bytes in [10, 1000] {
    Stdin.input = copy file.bytes
    for input in [file_input("a", file), Input { name: "-", path: none }] {
      found = read_records([input], part_bytes) catch BadRecord(_) { continue }
      expect helpers.describe(found).size == lines.size - 1
    }
  }
}

test "no stray quote marks make a row vanish, whichever lines and columns they're in" (seed: u64) {
  var rng = random.new(seed)
  var lines = typed_lines(1 + rng.below(5))
  for _ in 0..rng.below(3) {
    at = rng.below(lines[0].size + 1)
    for edit line in lines { line.insert(at, "") }
  }

  // Marks in one column are the likeliest to pair up.
  for _ in 0..=rng.below(2) {
    column = rng.below(lines[0].size)
    for _ in 0..2 + rng.below(2) {
      edit cell = lines[rng.below(lines.size)][column]
      cell = ["\"", "\"{cell}", "{cell}\""][rng.below(3)]
    }
  }

  check_no_row_vanishes(lines, ["\n", "\r\n"][rng.below(2)])
}

test "nor do two marks in any cells of a short file" {
  var lines = typed_lines(each(1..=2))
  for at in each([5, 5], [0, 6], [2, 6]) {
    for edit line in lines { line.insert(at, "x") }
  }

  width = lines[0].size
  for closing in 0..lines.size * width {
    for opening in 0..=closing {
      var marked = copy lines
      marked[opening / width][opening % width].insert(0, "\"")
      marked[closing / width][closing % width].add("\"")
      check_no_row_vanishes(marked, "\n")
    }
  }
}

test "the first input with no stay is refused at its header, wherever the empty rows and cuts are" (
  seed: u64,
) {
  var rng = random.new(seed), inputs = List<Input>(), found = List<Text>(), refusals = List<Text>()
  piped = rng.below(4)
  for n in 0..=rng.below(3) {
    (above, has_stay) = (empty_rows(edit rng), rng.below(3) > 0)
    note = ["note", "\"a\nnote\""][rng.below(2)]
    var file = "{above}{header.trim()},{note}\n{empty_rows(edit rng)}"
    if has_stay {
      file.add("A{n},H,P,2026-03-01,,{note}\n{empty_rows(edit rng)}")
      found.push("A{n}|H|P|2026-03-01|9999-12-31")
    } else {
      refusals.push("f{n}:{above.count("\n") + 1}: {Problem.no_stays.message()}")
    }

    if rng.below(2) == 0 { file = "{file.trim_end()}" }
    if n == piped { Stdin.input = copy file.bytes }
    inputs.push(
      if n == piped { Input { name: "f{n}", path: none } } else { file_input("f{n}", file) }
    )
  }

  expect outcome(inputs, 1 + rng.below(100))
    == if refusals.is_empty() { found[..] } else { refusals[..1] }
}

fn empty_rows(edit rng: random.Rng) -> Text {
  count = rng.below(2) * rng.below(60)
  List
    .filled_by(count, _ => ["\n", "\r\n", ",,,,\n", " ,,,,,\n", "\"\n\"\n"][rng.below(5)])
    .join("")
}

// Makes up a cell that holds a rounded number, or a name that's an edit or two away from one.
fn numeric_cell(edit rng: random.Rng) -> Text {
  fraction = ["", ".{rng.below(99_999)}", ",{rng.below(99)}"][rng.below(3)]
  var chars = "{rng.below(10)}{fraction}{["E", "e"][rng.below(2)]}+{rng.below(120)}".char_list()
  others = "09/:.,Ee+- é٣".char_list()
  for _ in 0..rng.below(3) {
    at = rng.below(chars.size + 1)
    if at < chars.size and rng.below(2) == 0 { _ = chars.remove(at) }
    if rng.below(3) > 0 { chars.insert(at, others[rng.below(others.size)]) }
  }

  name = chars.map(char => "{char}").join("")
  if name.has(',') or rng.below(2) == 0 { "\"{helpers.respelled(name, edit rng)}\"" } else { name }
}

test "a name is refused just if it's a tag and a rounded number, in any row and spelling" (
  seed: u64,
) {
  var rng = random.new(seed)
  for _ in 0..10 {
    var all = helpers.mob_stays(seed, 4)
    (cell, first) = (numeric_cell(edit rng), rng.below(all.size))
    for edit each in all[first..min(first + 1 + rng.below(4), all.size)] {
      match rng.below(4) {
        0 => each.herd = cell
        1 => each.paddock = cell
        else => each.animal = cell
      }
    }

    check_against_plain(file_of(all), 100 + rng.below(2000))
  }
}
