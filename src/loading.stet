// Reads the files on all cores, and joins their rows in order.
//
// A long file is cut into parts. A part's core guesses that the first line break in it ends a row,
// which is wrong if that's inside quotes. So each part is checked against where the one before it
// really ended, and read again if they don't meet.
import cores
import io
import parallel
import system
import csv/split
import ./records { Builder, Records }
import ./sheet { BadLine, Problem, Rows, Sheet }

// With no bytes in a part, a file would be cut into parts forever.
type PartBytes = Size where it > 0

const default_part_bytes: PartBytes = 2 << 20

// Small enough that the bytes are still in the cache when they're parsed.
const read_ahead_bytes = 64 << 10

// With this much to read, huge pages save more time than it takes to clear them.
const huge_page_bytes = 64 << 20

// There's no path for standard input.
pub data Input { name: Text, path: Path? }

pub data BadRecord { file: Text, line: Int, problem: Problem }

// Fails with the first bad record, or file that has no stay, can't be read or changes meanwhile.
pub fn read_records(inputs: [Input], part_bytes: PartBytes = default_part_bytes) -> Records {
  claim if succeeds { Loader.add never failed }
  claim never uses Builder.add except [Loader.add_rows]

  (loader, _) = cores.fold_stream(
    Planner { part_bytes },
    (edit planner) => planner.next(inputs),
    :in_order,
    Loader { part_bytes },
    (take part) => (part, try_to_read(inputs[part.input], part)),
    (edit loader, take result) => loader.add(inputs[result.0.input], result.0, result.1),
  )

  (take loader.builder).finish()
}

// The rows of an input that begin in the bytes start..end. `file` is none for a stream, such as a
// pipe, which can only be read once and in order.
type Part { input: Size, file: system.Stat?, start: Size, end: Size }

fn Part.is_first(self) -> Bool { @start == 0 }

fn Part.is_last(self) -> Bool { @end == system.no_limit }

fn Part.is_whole(self) -> Bool { @is_first() and @is_last() }

type Planner {
  part_bytes: PartBytes,
  next_input: Size = 0,
  unfinished: Part? = none,
  planned_bytes: Int = 0,
}
  claim if @unfinished is some(part) {
    part.input == @next_input - 1 and part.end == system.no_limit
  }

// The input and the offset at which the next part has to begin.
spec fn Planner.place(self) -> (Int, Int) {
  if @unfinished is some(part) { (part.input, part.start) } else { (@next_input, 0) }
}

fn Planner.next(edit self, inputs: [Input]) -> Part? {
  // The parts cover each input in turn, with no gap, until there are no more inputs.
  claim match result {
    some(part) => (old self).place() == (part.input, part.start)
      and (@place() == (part.input, part.end)
        or part.end == system.no_limit and @place() == (part.input + 1, 0))
    none => (old self).place().0 >= inputs.size
  }

  var part = @unfinished.take() else {
    input = try inputs.get(@next_input)
    @next_input += 1
    file = regular_file(input)
    @note_size(file?.size else 0)
    Part { input: @next_input - 1, file, start: 0, end: system.no_limit }
  }

  if part.file is some(stat) and stat.size - part.start >= 2 * @part_bytes {
    @unfinished = Part { ..part, start: part.start + @part_bytes }
    part.end = part.start + @part_bytes
  }

  part
}

fn Planner.note_size(edit self, size: Int) {
  if @planned_bytes >= huge_page_bytes { return }
  @planned_bytes += min(size, huge_page_bytes)
  if @planned_bytes >= huge_page_bytes { cores.use_huge_pages() }
}

// If there's something wrong with the path, opening it as a stream will say what.
fn regular_file(input: Input) -> system.Stat? {
  stat = try (io.stat(try input.path) catch _ { none })
  if stat.kind is :file { stat } else { none }
}

// A failure may come from a wrong guess, so it's left for `Loader.add` to meet again.
fn try_to_read(input: Input, part: Part) -> Rows? {
  read_part(try input.path, try part.file, part) catch _ { none }
}

fn read_part(path: Path, planned: system.Stat, part: Part) -> Rows {
  claim if succeeds { read_rows never failed }

  file = io.open(path)
  file.fail_if_changed(() => {
    // All the parts have to come from one version of the file.
    if not part.is_whole() and file.stat() != planned { fail file.error(:changed) }
    read_open_part(file, part)
  })
}

fn read_open_part(file: io.File, part: Part) -> Rows {
  claim if succeeds { read_rows never failed }

  var reader = file.reader(), sheet = Sheet.new(), start = 0
  if not part.is_first() {
    _ = read_rows(edit reader, edit sheet, 0)
    sheet.restart()
    _ = reader.seek(part.start - 1)
    _ = reader.read_until('\n')
    start = reader.position()
  }

  _ = read_rows(edit reader, edit sheet, part.end)
  sheet.take_rows(start, reader.position())
}

// Reads the header if it hasn't been read, and the rows that begin before the offset `end`. Returns
// false if the input has ended.
fn read_rows(edit reader: io.Reader, edit sheet: Sheet, end: Int) -> Bool {
  claim if succeeds { Sheet.read never failed and Sheet.finish never failed }

  // It only stops between rows, unless the input has ended and the sheet has checked that end.
  claim if succeeds and result { reader.position() >= end and sheet.can_stop() }
  claim if succeeds and not result { reader.buffered().is_empty() and Sheet.finish returned _ }

  var wanted = read_ahead_bytes
  while reader.position() < end or not sheet.can_stop() {
    is_end = reader.fill(wanted) < wanted
    used = sheet.read(reader.buffered(), is_end, end - reader.position())
    reader.skip(used)
    if is_end and reader.buffered().is_empty() {
      sheet.finish()
      return false
    }

    // Doubling keeps a very long line from being scanned too many times.
    wanted = if used == 0 { 2 * reader.buffered().size } else { read_ahead_bytes }
  }

  true
}

// What has been added of one input.
type Progress {
  position: Size = 0,
  line_count: Int = 0,
  header_line: Int = 0,
  has_stay: Bool = false,
}

fn Progress.add(edit self, rows: Rows) {
  if rows.header_line is some(line) { @header_line = @line_count + line }
  if not rows.batch.listings.is_empty() { @has_stay = true }
  @line_count += rows.line_count
  @position = rows.end
}

// A sheet numbers its lines from the end of those that have been added.
fn Progress.bad_record(self, input: Input, bad: BadLine) -> BadRecord {
  BadRecord { file: input.name, line: @line_count + bad.line, problem: bad.problem }
}

// Call this at the end of the input.
fn Progress.finish(self, input: Input) {
  if not @has_stay {
    fail BadRecord { file: input.name, line: @header_line, problem: :no_stays }
  }
}

type Loader {
  part_bytes: PartBytes,
  builder: Builder = Builder.new(),
  progress: Progress = Progress {},  // of the current input
}

fn Loader.add(edit self, input: Input, part: Part, take guess: Rows?) {
  // A bad row that's met here stops the run.
  claim if succeeds { read_rows never failed }

  if part.is_first() { @progress = Progress {} }
  @add_by_kind(input, part, guess) catch BadLine(bad) { fail @progress.bad_record(input, bad) }
  if part.is_last() { @progress.finish(input) }
}

// Adds a part of a file, or the whole of a stream.
fn Loader.add_by_kind(edit self, input: Input, part: Part, take guess: Rows?) {
  if input.path is some(path) and part.file is some(file) {
    @add_part(path, file, part, guess)
  } else if input.path is none and io.open_stdin() is some(file) {
    file.fail_if_changed(() => @add_stream(file.reader()))
  } else {
    @add_stream(io.reader_or_stdin(input.path))
  }
}

fn Loader.add_part(edit self, path: Path, file: system.Stat, part: Part, take guess: Rows?) {
  claim if succeeds and not part.is_whole() { @progress.position >= min(part.end, file.size) }

  rows = match take guess {
    some(guessed) if guessed.start == @progress.position => guessed
    else => read_part(path, file, Part { ..part, start: @progress.position })
  }

  // Either of these means that the file was changed, in a way that kept its size and time.
  is_short = not part.is_whole() and rows.end < min(part.end, file.size)
  if rows.start != @progress.position or is_short { fail io.error(path, :changed) }
  @add_rows(rows)
}

// Nothing is added in any other way, so no bytes of an input are left out or read twice.
fn Loader.add_rows(edit self, rows: Rows) {
  proved require rows.start == @progress.position
  claim @progress.position == rows.end
  claim Builder.add.calls.size == 1
  claim before Builder.add(_, batch) { batch == rows.batch }

  @builder.add(rows.batch)
  @progress.add(rows)
}

fn Loader.add_stream(edit self, take stream: io.Reader) {
  var reader = stream, sheet = Sheet.new(), end = 0
  @progress.position = reader.position()
  loop {
    // Every byte that has been taken from the stream has been added.
    invariant @progress.position == reader.position()

    // This reads the header, and after that whatever the pieces couldn't.
    start = reader.position()
    has_more = read_rows(edit reader, edit sheet, end)
    @add_rows(sheet.take_rows(start, reader.position()))
    if not has_more { return }
    while @add_pieces(edit reader, sheet) {}

    end = reader.position() + @part_bytes
  }
}

// Reads some of a stream, and parses that on all cores. It stops before a piece that has a bad row.
// Returns whether it added any.
fn Loader.add_pieces(edit self, edit reader: io.Reader, sheet: Sheet) -> Bool {
  proved require @progress.position == reader.position()
  claim if succeeds { @progress.position == reader.position() }

  _ = reader.fill(2 * @part_bytes)
  (bytes, offset) = (reader.buffered(), reader.position())
  bounds = [0] + split.split_offsets(bytes, @part_bytes / 4 + 1)
  pieces = parallel.filled_by(bounds.size - 1, k => {
    sheet.read_piece(bytes[bounds[k]..bounds[k + 1]], offset + bounds[k])
  })

  var count = 0
  for done, piece in pieces {
    invariant count == done and @progress.position == offset + bounds[count]

    rows = piece else break
    @add_rows(rows)
    count += 1
  }

  reader.skip(bounds[count])
  count > 0
}
