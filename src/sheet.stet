// Reads a CSV file of stays, a line at a time.
import csv
import system
import time
import unicode
import ./names { NameList }
import ./stays { Day, Span }

// One animal's stay in one paddock. The names are trimmed, and none is blank.
pub data Row { animal: Str, herd: Str, paddock: Str, stay: Span }

// A batch of rows, stored by column so that the names can be looked up together.
pub type Rows {
  pub readonly animals: NameList = NameList.new(),
  pub readonly herds: NameList = NameList.new(),
  pub readonly paddocks: NameList = NameList.new(),
  pub readonly stays: List<Span> = [],
}

pub fn Rows.new() -> Rows { Rows {} }

pub fn Rows.push(edit self, row: Row) {
  @animals.push(row.animal)
  @herds.push(row.herd)
  @paddocks.push(row.paddock)
  @stays.push(row.stay)
}

pub type Column = animal | herd | paddock | arrived | left

pub type Problem =
  | not_csv(csv.ErrorKind)
  | no_header
  | missing_column(Column)
  | repeated_column(Column)
  | wrong_cell_count(found: Int, expected: Int)
  | blank(Column)
  | not_a_date(Column)
  | left_before_arriving

pub data BadLine { line: Int, problem: Problem }

pub fn Problem.message(self) -> Text {
  match self {
    :not_csv(kind) => "{kind.message()}"
    :no_header => "expected the header animal,herd,paddock,arrived,left"
    :missing_column(column) => "the header has no \"{column.name}\" column"
    :repeated_column(column) => "the header has more than one \"{column.name}\" column"
    :wrong_cell_count(found, expected) =>
      "the row has {found.with_noun("cell", "cells")}, but the header has {expected}"
    :blank(column) => "\"{column.name}\" is blank"
    :not_a_date(column) => "\"{column.name}\" isn't a date written as YYYY-MM-DD"
    :left_before_arriving => "\"left\" is before \"arrived\""
  }
}

// positions has the place of each Column among a row's cells.
type Header { positions: List<Int>, cell_count: Int }

pub type Sheet { lines: csv.LineReader, header: Header? = none }

pub fn Sheet.new() -> Sheet {
  var lines = csv.line_reader(',')
  lines.max_row_bytes = system.no_limit
  Sheet { lines }
}

// Calls visit if this line completes a stay.
pub fn Sheet.add_line(edit self, line: [u8], visit: fn(Row)) {
  match @lines.add_line(line) {
    :need_input => {}
    :invalid(kind) => fail BadLine { line: @lines.error_line(), problem: :not_csv(kind) }
    :row => @read_cells(visit) catch problem { fail BadLine { line: @lines.line, problem } }
  }
}

// Fails if the file was empty, or ended inside quotes.
pub fn Sheet.end(edit self) {
  if @lines.end() is :invalid(kind) {
    fail BadLine { line: @lines.error_line(), problem: :not_csv(kind) }
  }

  if @header is none { fail BadLine { line: 1, problem: :no_header } }
}

fn Sheet.read_cells(edit self, visit: fn(Row)) {
  // A spreadsheet saves an empty row as a line of commas.
  if @lines.row.all(cell => cell.is_blank()) { return }
  match @header {
    some(header) => visit(header.read_row(@lines.row))
    none => @header = Header.parse(@lines.row)
  }
}

fn Header.parse(cells: [Text]) -> Header {
  names = cells.map(cell => unicode.name_key(cell))
  var positions = List<Int>()
  for column in Column.all {
    positions.push(
      names.find_where(name => name == column.name) else fail Problem.missing_column(column)
    )

    if names.count(name => name == column.name) > 1 { fail Problem.repeated_column(column) }
  }

  Header { positions, cell_count: cells.size }
}

fn Header.read_row(self, cells: [Text]) -> Row {
  from cells

  if cells.size != @cell_count { fail Problem.wrong_cell_count(cells.size, @cell_count) }
  animal = @required_cell(cells, :animal)
  herd = @required_cell(cells, :herd)
  paddock = @required_cell(cells, :paddock)
  first = parse_day(@required_cell(cells, :arrived), :arrived)
  left = @cell(cells, :left)
  last = if left.is_empty() { stays.last_day } else { parse_day(left, :left) }
  if last < first { fail Problem.left_before_arriving }
  Row { animal, herd, paddock, stay: Span { first, last } }
}

fn Header.cell(self, cells: [Text], column: Column) -> Str {
  from cells

  unicode.trim(cells[@positions[Int(column)]])
}

fn Header.required_cell(self, cells: [Text], column: Column) -> Str {
  from cells

  cell = @cell(cells, column)
  if cell.is_empty() { fail Problem.blank(column) }
  cell
}

fn parse_day(cell: Str, column: Column) -> Day {
  stays.day_of(time.Date.parse(cell) else fail Problem.not_a_date(column))
}
