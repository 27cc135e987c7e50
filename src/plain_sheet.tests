// A slow, plain reader of one file, which gives every line to the CSV library in order. It shares
// only the types of its failures with the program.
import csv
import system
import time
import unicode
import ./helpers { Stay }
import ./sheet { BadLine, Column, Problem }

pub fn stays_of(file: [u8]) -> List<Stay> {
  var reader = csv.line_reader(','), header = List<Text>(), header_line = 0, all = List<Stay>()
  reader.max_row_bytes = system.no_limit
  for line in file.split_inclusive('\n') {
    match reader.add_line(line.strip_prefix("\u{feff}") else line) {
      :need_input => {}
      :invalid(kind) => fail BadLine { line: reader.error_line(), problem: :not_csv(kind) }
      :row => {
        if reader.row.all(cell => cell.is_blank()) { continue }
        line_count = reader.raw_lines().split_inclusive('\n').size
        columns = if header.is_empty() { reader.row.size } else { header.size }
        {
          if line_count > 1 and reader.row.join("").split(',').count() >= columns {
            fail Problem.may_hide_a_row
          }

          if header.is_empty() {
            (header, header_line) = (header_of(reader.row), reader.line)
          } else {
            all.push(stay_of(header, reader.row))
          }
        } catch problem {
          fail BadLine { line: reader.line, problem }
        }
      }
    }
  }

  if reader.end() is :invalid(kind) {
    fail BadLine { line: reader.error_line(), problem: :not_csv(kind) }
  }

  if header.is_empty() { fail BadLine { line: 1, problem: :no_header } }
  if all.is_empty() { fail BadLine { line: header_line, problem: :no_stays } }
  all
}

fn header_of(cells: [Text]) -> List<Text> {
  names = cells.map(cell => unicode.name_key(cell))
  for column in Column.all {
    count = names.count(name => name == column.name)
    if count == 0 { fail Problem.missing_column(column) }
    if count > 1 { fail Problem.repeated_column(column) }
  }

  names
}

fn stay_of(header: [Text], cells: [Text]) -> Stay {
  if cells.size != header.size { fail Problem.wrong_cell_count(cells.size, header.size) }
  [animal, herd, paddock, arrived, left] = Column.all.list().map(column => {
    at = header.find_where(name => name == column.name) else panic("the header has each column")
    cell = "{unicode.trim(cells[at])}"
    if cell.is_empty() and column is not :left { fail Problem.blank(column) }
    is_name = column is :animal | :herd | :paddock
    if is_name and helpers.tidied(cell).is_empty() { fail Problem.blank(column) }
    if column is :animal and is_rounded(helpers.tidied(cell)) { fail Problem.rounded_tag }
    cell
  }) else panic("there are five columns")

  first = time.Date.parse(arrived) else fail Problem.not_a_date(:arrived)
  last = time.Date.parse(if left.is_empty() { "9999-12-31" } else { left })
    else fail Problem.not_a_date(:left)
  if last < first { fail Problem.left_before_arriving }
  Stay { animal, herd, paddock, first: i32(first.day_number()), last: i32(last.day_number()) }
}

// In the tag's shape, a 9 stands for each run of digits.
fn is_rounded(tag: Str) -> Bool {
  var shape = tag.bytes.map(byte => if byte.is_digit() { '9' } else { byte.lower_ascii() })
  if shape.starts_with("99") { return false }
  while shape.contains("99") { shape = shape.replace("99", "9") }
  ["9e+9", "9.9e+9", "9,9e+9"].any(each => each.bytes == shape)
}
