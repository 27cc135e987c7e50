// Parses a CSV file of stays as its bytes arrive.
import csv
import system
import unicode
import ./batch { Added, Batch, Row }
import ./cells
import ./dates
import ./names { is_blank, is_rounded_number }
import ./repeats { Repeats, RowBounds }
import ./stays { Day, Span }

pub type Column = animal | herd | paddock | arrived | left

pub type Problem =
  | not_csv(csv.ErrorKind)
  | no_header
  | no_stays
  | missing_column(Column)
  | repeated_column(Column)
  | may_hide_a_row
  | wrong_cell_count(found: Int, expected: Int)
  | blank(Column)
  | rounded_tag
  | not_a_date(Column)
  | left_before_arriving

pub data BadLine { line: Int, problem: Problem }

pub fn Problem.message(self) -> Text {
  match self {
    :not_csv(kind) => "{kind.message()}"
    :no_header => "expected the header animal,herd,paddock,arrived,left"
    :no_stays => "the file has no stays, so look for a stray quote mark (\"), "
      + "export it again or leave it out"
    :missing_column(column) => "the header has no \"{column.name}\" column"
    :repeated_column(column) => "the header has more than one \"{column.name}\" column"
    :may_hide_a_row => "the row runs over several lines and may have swallowed another, "
      + "so look for a stray quote mark (\")"
    :wrong_cell_count(found, expected) =>
      "the row has {found.with_noun("cell", "cells")}, but the header has {expected}"
    :blank(column) => "\"{column.name}\" is blank"
    :rounded_tag => "\"animal\" is a number that a spreadsheet has rounded, "
      + "so format that column as text and enter the tags again"
    :not_a_date(column) => "\"{column.name}\" isn't a date written as YYYY-MM-DD"
    :left_before_arriving => "\"left\" is before \"arrived\""
  }
}

// positions has the place of each Column among a row's cells.
type Header { positions: [Size; 5], cell_count: Size }

// The rows that were in the bytes start..end of a file. If the header was among those lines,
// header_line is where it began.
pub data Rows { batch: Batch, start: Int, end: Int, line_count: Int, header_line: Int? }

// The state of a file that's being read. Its lines are numbered from 1 again at each restart.
pub unique type Sheet {
  line_count: Int = 0,
  header_line: Int? = none,
  header: Header? = none,
  batch: Batch = Batch.new(),
  repeats: Repeats = Repeats.new(),
  reader: csv.LineReader,
  line_offset: Int = 0,  // what to add to the reader's line numbers
}

pub fn Sheet.new() -> Sheet {
  var reader = csv.line_reader(',')
  reader.max_row_bytes = system.no_limit
  Sheet { reader }
}

// Keeps the header, and numbers the lines from 1 again, to go on from elsewhere in the file.
pub fn Sheet.restart(edit self) {
  @line_offset -= @line_count
  (@line_count, @header_line) = (0, none)
}

// Says whether the header has been read, and the next line begins a row.
pub fn Sheet.can_stop(self) -> Bool { @header is not none and not @reader.is_mid_row() }

// Removes the rows that have been read, which were in the bytes start..end, and restarts.
pub fn Sheet.take_rows(edit self, start: Int, end: Int) -> Rows {
  claim result.start == start and result.end == end

  batch = replace(edit @batch, Batch.new())
  rows = Rows { batch, start, end, line_count: @line_count, header_line: @header_line }
  @repeats = Repeats.new()
  @restart()
  rows
}

// Reads whole lines, and returns how many bytes it used. The next call has to begin with the rest.
// Once it has used `enough`, it stops as soon as it can. `is_end` says that the file ends here.
pub fn Sheet.read(edit self, bytes: [u8], is_end: Bool, enough: Int) -> Size {
  // A row that's found to be bad isn't passed over.
  claim if succeeds { Sheet.add_row never failed and Header.read_row never failed }

  var at = 0
  while at < bytes.size and (at < enough or not @can_stop()) {
    if not @reader.is_mid_row() {
      at = @read_ordinary_lines(bytes, at, enough)
      if at == bytes.size or at >= enough and @can_stop() { break }
    }

    newline = bytes[at..].find('\n')
    if newline is none and not is_end { break }
    end = if newline is some(length) { at + length + 1 } else { bytes.size }
    @add_line(bytes[at..end])
    at = end
  }

  at
}

// Reads rows from later in the file, at the offset `start`. Returns none unless they're all whole
// and good.
pub fn Sheet.read_piece(self, bytes: [u8], start: Int) -> Rows? {
  claim if result is some(rows) { rows.start == start and rows.end == start + bytes.size }
  claim if result is not none { Sheet.read never failed and Sheet.finish returned _ }

  var sheet = Sheet.new()
  sheet.header = @header
  {
    sheet.add_line("\n")  // So that the reader doesn't take this for the start of a file.
    sheet.restart()
    _ = sheet.read(bytes, true, bytes.size)
    sheet.finish()
  } catch _ {
    return none
  }

  sheet.take_rows(start, start + bytes.size)
}

// Call this at the end of the file.
pub fn Sheet.finish(edit self) {
  if @reader.end() is :invalid(kind) { fail @not_csv(kind) }
  if @header is none { fail BadLine { line: 1, problem: :no_header } }
}

// Reads good rows from `start` until it comes to a line that needs the library, or to `enough`.
simd fn Sheet.read_ordinary_lines(edit self, bytes: [u8], start: Size, enough: Int) -> Size {
  header = @header else return start
  var starts = List<Size>.filled(header.cell_count + 1, 0), at = start, count = 0
  allowed = bytes.first_items(max(enough, 0) + repeats.margin)
  while at < enough {
    end = cells.split(bytes, at, edit starts) else break
    row = row_of(column => {
      position = header.positions[Int(column)]
      cells.content(bytes[starts[position]..starts[position + 1] - 1])
    }) catch _ {
      break
    }

    Added { herd, group, is_same_listing } = @batch.add(row)
    tag = header.positions[Int(Column.animal)]
    bounds = RowBounds { start: at, tag_start: starts[tag], tag_end: starts[tag + 1] - 1, end }
    if is_same_listing { @repeats.learn(group, herd, bytes, bounds) }
    (next, repeat_count) = @repeats.follow(allowed, bounds, herd, @batch.route_ahead())
    @batch.continue_run(repeat_count)
    (at, count) = (next, count + 1 + repeat_count)
  }

  @line_count += count
  @line_offset += count
  at
}

fn Sheet.add_line(edit self, line: [u8]) {
  @line_count += 1

  // The reader only drops this mark at the start of the file, and it mustn't get into a name.
  match @reader.add_line(line.strip_prefix(cells.byte_order_mark) else line) {
    :need_input => {}
    :invalid(kind) => fail @not_csv(kind)
    :row => @add_row() catch problem { fail BadLine { line: @reader.line + @line_offset, problem } }
  }
}

fn Sheet.not_csv(self, kind: csv.ErrorKind) -> BadLine {
  BadLine { line: @reader.error_line() + @line_offset, problem: :not_csv(kind) }
}

fn Sheet.add_row(edit self) {
  // A spreadsheet saves an empty row as a line of commas.
  if @reader.row.all(cell => cell.is_blank()) { return }
  match @header {
    some(header) => @batch.add(header.read_row(@reader.row))
    none => (@header, @header_line) = (Header.parse(@reader.row), @reader.line)
  }
}

fn Header.parse(row: [Text]) -> Header {
  if may_hide_a_row(row, row.size) { fail Problem.may_hide_a_row }
  names = row.map(cell => unicode.name_key(cell))
  var positions: [Size; 5] = [0; 5]
  for column in Column.all {
    positions[Int(column)] =
      names.find_where(name => name == column.name) else fail Problem.missing_column(column)
    if names.count(name => name == column.name) > 1 { fail Problem.repeated_column(column) }
  }

  Header { positions, cell_count: row.size }
}

fn Header.read_row(self, row: [Text]) -> Row {
  from row

  if may_hide_a_row(row, @cell_count) { fail Problem.may_hide_a_row }
  if row.size != @cell_count { fail Problem.wrong_cell_count(row.size, @cell_count) }
  row_of(column => unicode.trim(row[@positions[Int(column)]]).bytes)
}

// Two stray quote marks make one cell of all that's between them. If that joins two rows, it takes
// in a line break and a whole row's worth of commas.
fn may_hide_a_row(row: [Text], column_count: Size) -> Bool {
  row.any(cell => cell.has('\n')) and row.sum(cell => cell.count(",")) >= column_count - 1
}

// `cell` returns a column's cell, trimmed.
inline fn row_of(cell: fn(Column) -> [u8]) -> Row {
  animal = required_name(cell(:animal), :animal)
  if is_rounded_number(animal) { fail Problem.rounded_tag }
  herd = required_name(cell(:herd), :herd)
  paddock = required_name(cell(:paddock), :paddock)
  first = parse_day(required(cell(:arrived), :arrived), :arrived)
  left = cell(:left)
  last = if left.is_empty() { stays.last_day } else { parse_day(left, :left) }
  if last < first { fail Problem.left_before_arriving }
  Row { animal, herd, paddock, stay: Span { first, last } }
}

inline fn required_name(cell: [u8], column: Column) -> [u8] {
  if is_blank(cell) { fail Problem.blank(column) }
  cell
}

inline fn required(cell: [u8], column: Column) -> [u8] {
  if cell.is_empty() { fail Problem.blank(column) }
  cell
}

inline fn parse_day(cell: [u8], column: Column) -> Day {
  dates.parse(cell) else fail Problem.not_a_date(column)
}
