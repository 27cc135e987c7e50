// Reads a CSV file of stays, on all cores.
import csv
import parallel
import system
import time
import unicode
import csv/split
import ./batch { Batch, Row }
import ./stays { Day, Span }

const default_piece_bytes = 256 * 1024
const byte_order_mark = "\u{feff}"

pub type Column = animal | herd | paddock | arrived | left

pub type Problem =
  | not_csv(csv.ErrorKind)
  | no_header
  | missing_column(Column)
  | repeated_column(Column)
  | wrong_cell_count(found: Int, expected: Int)
  | blank(Column)
  | not_a_date(Column)
  | left_before_arriving

pub data BadLine { line: Int, problem: Problem }

pub fn Problem.message(self) -> Text {
  match self {
    :not_csv(kind) => "{kind.message()}"
    :no_header => "expected the header animal,herd,paddock,arrived,left"
    :missing_column(column) => "the header has no \"{column.name}\" column"
    :repeated_column(column) => "the header has more than one \"{column.name}\" column"
    :wrong_cell_count(found, expected) =>
      "the row has {found.with_noun("cell", "cells")}, but the header has {expected}"
    :blank(column) => "\"{column.name}\" is blank"
    :not_a_date(column) => "\"{column.name}\" isn't a date written as YYYY-MM-DD"
    :left_before_arriving => "\"left\" is before \"arrived\""
  }
}

// positions has the place of each Column among a row's cells.
type Header { positions: List<Int>, cell_count: Int }

// The state of a file that's being read. Each core takes a piece of about piece_bytes at a time.
pub type Sheet { piece_bytes: Size where it > 0, header: Header? = none, lines_read: Int = 0 }

pub fn Sheet.new(piece_bytes: Size = default_piece_bytes) -> Sheet { Sheet { piece_bytes } }

// Passes on the stays at the start of `bytes`, in order, and returns how many bytes it used. The
// next call has to begin with the rest. If `is_end` says that the file ends here, it uses them all.
pub fn Sheet.read(edit self, bytes: [u8], is_end: Bool, visit: fn(Batch)) -> Size {
  var bounds = [0] + split.split_offsets(bytes, @piece_bytes)
  if is_end { bounds.push(bytes.size) }

  var next = 0
  while next < bounds.size - 1 {
    // Until the header is known, a piece can't be read before the one ahead of it.
    count = if @header is none { 1 } else { bounds.size - 1 - next }
    pieces = parallel.filled_by(count, k => {
      Piece.read(@header, bytes[bounds[next + k]..bounds[next + k + 1]])
    })

    for k, piece in pieces {
      if piece.bad is some(found) {
        // A row with a stray quote may have been cut in two, so judge it by the rest of the file.
        start = bounds[next + k]
        is_cut = found.problem is :not_csv(:unclosed_quote)
        if is_cut and not is_end { return start }
        verdict = if is_cut { Piece.read(@header, bytes[start..]).bad } else { piece.bad }
        bad = verdict else panic("a row is only cut if it's bad")
        fail BadLine { ..bad, line: @lines_read + bad.line }
      }

      @header = piece.header
      @lines_read += piece.line_count
      visit(piece.rows)
    }

    next += count
  }

  if is_end and @header is none { fail BadLine { line: 1, problem: :no_header } }
  bounds[next]
}

// What a run of whole rows held, up to any bad one. Its lines are numbered from 1.
type Piece { header: Header?, rows: Batch = Batch.new(), line_count: Int = 0, bad: BadLine? = none }

fn Piece.read(header: Header?, bytes: [u8]) -> Piece {
  var piece = Piece { header }
  piece.add_lines(bytes) catch bad { piece.bad = bad }
  piece
}

fn Piece.add_lines(edit self, bytes: [u8]) {
  var reader = csv.line_reader(','), start = 0
  reader.max_row_bytes = system.no_limit
  while start < bytes.size {
    end = if bytes[start..].find('\n') is some(length) { start + length + 1 } else { bytes.size }
    @line_count += 1

    // The reader only drops this mark at the start of its piece, and it mustn't get into a name.
    line = bytes[start..end].strip_prefix(byte_order_mark) else bytes[start..end]
    match reader.add_line(line) {
      :need_input => {}
      :invalid(kind) => fail BadLine { line: reader.error_line(), problem: :not_csv(kind) }
      :row => @add_cells(reader.row) catch problem { fail BadLine { line: reader.line, problem } }
    }

    start = end
  }

  if reader.end() is :invalid(kind) {
    fail BadLine { line: reader.error_line(), problem: :not_csv(kind) }
  }
}

fn Piece.add_cells(edit self, cells: [Text]) {
  // A spreadsheet saves an empty row as a line of commas.
  if cells.all(cell => cell.is_blank()) { return }
  match @header {
    some(header) => @rows.add(header.read_row(cells))
    none => @header = Header.parse(cells)
  }
}

fn Header.parse(cells: [Text]) -> Header {
  names = cells.map(cell => unicode.name_key(cell))
  var positions = List<Int>()
  for column in Column.all {
    positions.push(
      names.find_where(name => name == column.name) else fail Problem.missing_column(column)
    )

    if names.count(name => name == column.name) > 1 { fail Problem.repeated_column(column) }
  }

  Header { positions, cell_count: cells.size }
}

fn Header.read_row(self, cells: [Text]) -> Row {
  from cells

  if cells.size != @cell_count { fail Problem.wrong_cell_count(cells.size, @cell_count) }
  animal = @required_cell(cells, :animal)
  herd = @required_cell(cells, :herd)
  paddock = @required_cell(cells, :paddock)
  first = parse_day(@required_cell(cells, :arrived), :arrived)
  left = @cell(cells, :left)
  last = if left.is_empty() { stays.last_day } else { parse_day(left, :left) }
  if last < first { fail Problem.left_before_arriving }
  Row { animal, herd, paddock, stay: Span { first, last } }
}

fn Header.cell(self, cells: [Text], column: Column) -> Str {
  from cells

  unicode.trim(cells[@positions[Int(column)]])
}

fn Header.required_cell(self, cells: [Text], column: Column) -> Str {
  from cells

  cell = @cell(cells, column)
  if cell.is_empty() { fail Problem.blank(column) }
  cell
}

fn parse_day(cell: Str, column: Column) -> Day {
  stays.day_of(time.Date.parse(cell) else fail Problem.not_a_date(column))
}
