import ./helpers { header }
import ./records

// Returns a line for each stay in the file, which arrives chunk_bytes at a time.
fn rows_of(file: [u8], chunk_bytes: Size = 1000) -> List<Text> {
  var sheet = Sheet.new(), builder = records.Builder.new(), start = 0, end = 0
  loop {
    end = min(end + chunk_bytes, file.size)
    start += sheet.read(file[start..end], end == file.size, file.size)
    if end == file.size { break }
  }

  sheet.finish()
  builder.add(sheet.take_rows(0, file.size).batch)
  helpers.describe(builder.finish())
}

fn refusal(file: [u8], chunk_bytes: Size = 1000) -> Text {
  _ = rows_of(file, chunk_bytes) catch bad { return "{bad.line}: {bad.problem.message()}" }

  "accepted"
}

test "columns are found by name, and cells are trimmed" {
  file = "\n Left,note,ARRIVED,paddock,herd,animal\n,,,,,\n"
    + "2026-03-09 ,x, 2026-03-01,\"Creek, upper\",Alder\u{a0}, A1\n"
  expect rows_of(file) == ["A1|Alder|Creek, upper|2026-03-01|2026-03-09"]
}

test "a stay with no leaving date hasn't ended" {
  expect rows_of(header + "A1,Alder,Creek,2026-03-01,") == ["A1|Alder|Creek|2026-03-01|9999-12-31"]
}

test "a byte-order mark left by joining files isn't part of a tag" {
  expect rows_of(header + "\u{feff}A1,H,P,2026-03-01,") == ["A1|H|P|2026-03-01|9999-12-31"]
}

test "a bad header is refused" {
  expect refusal("") == "1: expected the header animal,herd,paddock,arrived,left"
  expect refusal("animal,herd,paddock,arrived") == `1: the header has no "left" column`
  expect refusal("animal,Herd,herd") == `1: the header has more than one "herd" column`
}

test "a bad row is refused with its line" {
  start = header + "A1,Alder,\"Two\nlines\",2026-03-01,2026-03-01\n\n"
  expect refusal(start) == "accepted"
  expect refusal(start + "A,H,P,2026-03-01") == "5: the row has 4 cells, but the header has 5"
  expect refusal(start + "A,H,P,2026-03-01,,") == "5: the row has 6 cells, but the header has 5"
  expect refusal(start + " ,H,P,2026-03-01,") == `5: "animal" is blank`
  expect refusal(start + "A,,P,2026-03-01,") == `5: "herd" is blank`
  expect refusal(start + "A,H,,2026-03-01,") == `5: "paddock" is blank`
  expect refusal(start + "A,H,P,,") == `5: "arrived" is blank`
  expect refusal(start + "A,H,P,2026-02-29,") == `5: "arrived" isn't a date written as YYYY-MM-DD`
  expect refusal(start + "A,H,P,2026-03-01,3/4/26")
    == `5: "left" isn't a date written as YYYY-MM-DD`
  expect refusal(start + "A,H,P,2026-03-02,2026-03-01") == `5: "left" is before "arrived"`
}

test "a name is blank if it has only spaces and invisible characters" {
  char = each((helpers.invisible_chars + helpers.white_space).char_list())
  column = each(Column.animal, Column.herd, Column.paddock)
  var row: List<Text> = ["A", "H", "P", "2026-03-01", "\n"]
  row[Int(column)] = "\"{char} {char}\""
  expect refusal(header + row.join(",")) == "2: \"{column.name}\" is blank"
  row[Int(column)] = "\"{char} é{char}\""
  expect refusal(header + row.join(",")) == "accepted"
}

test "a row of several lines is bad once its cells together hold as many commas as the header" {
  start = "animal,herd,paddock,arrived,left,notes\nA,H,P,2026-03-01,,\n"
  expect refusal(start + "B,H,\"P,Q\",2026-03-01,,\"a,b,\nc,d\"") == "accepted"
  expect refusal(start + "B,H,\"P,Q\",2026-03-01,,\"a,b,c,d,e,\"\"f\"\"\"") == "accepted"
  expect rows_of(start + "B,H,\"P,Q\",2026-03-01,,\"a,b,\nc,d,e\"") fails BadLine {
    line: 3,
    problem: :may_hide_a_row,
  }
}

test "the header can't swallow a row either" {
  start = "animal,herd,paddock,arrived,left,"
  expect refusal(start + "\"notes,\nif any\"\nA,H,P,2026-03-01,,\n") == "accepted"
  expect rows_of(start + "\"\nA,H,P,2026-03-01,,\"\n") fails BadLine {
    line: 1,
    problem: :may_hide_a_row,
  }
}

test "a file that isn't CSV in UTF-8 is refused" {
  expect rows_of(header + "A,H,\"P,2026-03-01,\nB,H,P,2026-03-01,\n") fails BadLine {
    line: 2,
    problem: :not_csv(:unclosed_quote),
  }

  expect rows_of(concat([header, "A,H,", [u8(0xff)], ",2026-03-01,"])) fails BadLine {
    line: 2,
    problem: :not_csv(:invalid_utf8),
  }
}

test "damage never loses a row without a refusal" (position: u8, new_byte: u8) {
  var rows = copy "A1,Alder,\"Creek\",2026-03-01,2026-03-09\nB1,Birch,Creek,2026-03-09,\n".bytes
  rows[Int(position) % rows.size] = new_byte
  found = rows_of(concat([header, rows])) catch _ { return }
  expect found.size == 2
}

test "the rows and the first refusal don't depend on where the file is cut" (
  lines: List<helpers.SampleRow>,
  damage: (u16, u8)?,
  chunk_bytes: u8,
) {
  var file = concat(["\u{feff}\n\n", header, lines.map(line => line.text).join("")])
  if damage is some((position, byte)) { file[Int(position) % file.size] = byte }
  outcome = refusal(file, file.size)
  expect refusal(file, Int(chunk_bytes) + 1) == outcome
  if outcome == "accepted" {
    expect rows_of(file, Int(chunk_bytes) + 1) == rows_of(file, file.size)
  }

  if damage is none {
    expect rows_of(file).size == lines.count(line => line is :plain | :windows | :quoted)
  }
}

test "a stray quote is reported on its own line, wherever the file is cut" {
  file = header
    + "A,H,P,2026-03-01,\nA,H,6\" pen,2026-03-01,\n"
    + helpers.SampleRow.quoted.text.repeat(3)
  expect rows_of(file, each(1, 20, 30, 50, 1000)) fails BadLine {
    line: 3,
    problem: :not_csv(:bare_quote),
  }
}

test "a quote that runs into the next row gets one verdict, wherever the file is cut" {
  file = header + "C1,Cedar,\"Two\nlines,2026-03-09,\n" + helpers.SampleRow.quoted.text
  expect rows_of(file, each(1, 1000)) fails BadLine {
    line: 4,
    problem: :not_csv(:text_after_quote),
  }
}

test "what was learned about one batch's rows isn't used for the next" {
  row = "A,H,P1,2026-03-01,\nA,H,P2,2026-03-01,\n"
  padding = "\n".repeat(repeats.margin)
  first = header + row + padding

  // B's second row is the one that was learned for group 1, but that's now another paddock.
  second = "C,H,P1,2026-03-01,\nD,H,P3,2026-03-01,\n" + row.replace("A", "B") + padding
  var sheet = Sheet.new(), builder = records.Builder.new()
  for bytes in [first, second] {
    _ = sheet.read(bytes, false, bytes.size)
    builder.add(sheet.take_rows(0, bytes.size).batch)
  }

  paddocks = helpers.describe(builder.finish()).map(line => "{line[..6]}")
  expect paddocks == ["A|H|P1", "A|H|P2", "C|H|P1", "D|H|P3", "B|H|P1", "B|H|P2"]
}

test "a piece that ends inside quotes is refused" {
  var sheet = Sheet.new()
  _ = sheet.read(header, false, header.size)
  expect sheet.read_piece("A,H,P,2026-03-01,\n", header.size)?.line_count == 1
  expect sheet.read_piece("A,H,P,2026-03-01,\nB,H,\"Two\n", header.size) is none
}
