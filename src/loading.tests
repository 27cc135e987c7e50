import system { FakeDisk, FakeStdin }
import ./helpers
import ./plain_sheet

with Fs, Disk, FileInfo, FileControl = FakeDisk.new(), Stdin = FakeStdin.new("")

const header = "animal,herd,paddock,arrived,left\n"

fn file_input(name: Str, contents: [u8]) -> Input {
  Fs.files[name] = copy contents
  Input { name, path: "./{name}" }
}

// Returns a line for each stay, or else the refusal.
fn outcome(inputs: [Input], part_bytes: Size) -> List<Text> {
  helpers.describe(read_records(inputs, part_bytes)) catch BadRecord(bad) {
    ["{bad.file}:{bad.line}: {bad.problem.message()}"]
  }
}

fn check_against_plain(file: [u8], part_bytes: Size) {
  expected: List<Text> = helpers.describe(
    helpers.records_of(plain_sheet.stays_of(file))
  ) catch bad {
    ["a:{bad.line}: {bad.problem.message()}"]
  }

  Stdin.input = copy file
  expect outcome([file_input("a", file)], part_bytes) == expected
  expect outcome([Input { name: "a", path: none }], part_bytes) == expected
}

test "the rows and the first refusal don't depend on where the file is cut" (
  lines: List<helpers.Line>,
  damage: (u16, u8)?,
  part_bytes: u8,
) {
  var file = concat(["\u{feff}\n\n", header, lines.map(line => line.text).join("")])
  if damage is some((position, byte)) { file[Int(position) % file.size] = byte }
  check_against_plain(file, Int(part_bytes) + 8)
}

test "lines inside quotes aren't taken for rows, even if they look like them" {
  row = "A,H,P,2026-03-01,\n"
  file =
    "{header}{row}B,H,\"{row.repeat(4)}\",2026-03-01,\n{row}{each("", "A,H,P,2026-03-02,", "A")}"
  check_against_plain(file, each(1, 7, 18, 40))
}

test "the first failure is the one that's reported" {
  good = file_input("good", header + "A,H,P,2026-03-01,\n".repeat(9))
  bad = file_input("bad", header + "A,H,P,2026-03-01,\n".repeat(9) + "A,H,,2026-03-01,\nA\n")
  missing = Input { name: "missing", path: "missing" }
  part_bytes = each(10, 1000)
  expect outcome([good, bad, missing], part_bytes) == [`bad:11: "paddock" is blank`]
  expect outcome([good, missing, bad], part_bytes) fails io.Error { reason: :missing, .. }
}

test "a file that shrinks between its parts is refused" {
  input = file_input("a", header + "A,H,P,2026-03-01,\n".repeat(9))
  part = Part { input: 0, file: regular_file(input), start: 40, end: 80 }
  Fs.files["a"] = copy header.bytes
  var loader = Loader { part_bytes: 40, position: 51 }
  expect loader.add(input, part, try_to_read(input, part)) fails io.Error { reason: :busy, .. }
}
