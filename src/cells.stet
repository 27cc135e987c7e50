// Finds the cells of an ordinary line of CSV, without copying them. It leaves the rest to the
// library, such as a line that's malformed or has a quote or a line break in a cell.
import masks
import unicode

pub const byte_order_mark = "\u{feff}"

const comma_or_quote = ascii_set(",\"")

// Splits the line that begins at `start`, and returns where the next one begins. Cell n, with any
// quotes around it, is then bytes[starts[n]..starts[n + 1] - 1]. Returns none unless the line is
// complete, is valid, and has just enough cells to fill `starts`.
pub inline fn split(bytes: [u8], start: Size, edit starts: [Size]) -> Size? {
  starts[0] = start
  var count = 1, at = start
  while at + 64 <= bytes.size {
    block = bytes[at..at + 64]

    // Stop at a quote, a control character such as the line's end, or a byte that isn't ASCII.
    stop = masks.bitmask_x64(k => (i8.wrap(block[k]) < 32) | (block[k] == '"'))
    var commas = masks.bitmask_x64(k => block[k] == ',') & (stop ^ (stop -% 1))
    if count + commas.count_ones() >= starts.size { break }
    while commas != 0 {
      starts[count] = at + commas.trailing_zeros() + 1
      count += 1
      commas &= commas - 1
    }

    at += stop.trailing_zeros()
    if stop == 0 { continue }
    newline = at + Int(bytes[at] == '\r')
    if bytes.get(newline) != '\n' or count != starts.size - 1 { break }
    starts[count] = at + 1
    return newline + 1
  }

  split_any(bytes, start, edit starts)
}

// Does the same for a line that has quotes or isn't ASCII, or that's near the end of the bytes.
fn split_any(bytes: [u8], start: Size, edit starts: [Size]) -> Size? {
  newline = start + (try bytes[start..].find('\n'))
  line = bytes[start..newline].strip_suffix("\r") else bytes[start..newline]
  if line.has('\r') or line.utf8() is none or line.starts_with(byte_order_mark) { return none }
  var at = 0
  for count in 1..starts.size {
    at += if line.get(at) == '"' {
      (try line[at + 1..].find('"')) + 2
    } else {
      line[at..].find_in_or_end(comma_or_quote)
    }

    is_ended = if count == starts.size - 1 { at == line.size } else { line.get(at) == ',' }
    if not is_ended { return none }
    at += 1
    starts[count] = start + at
  }

  newline + 1
}

// Returns what a cell that `split` found holds, without its quotes or the spaces around it.
pub inline fn content(cell: [u8]) -> [u8] {
  if cell.size > 0 and is_visible(cell[0]) and is_visible(cell[cell.size - 1]) { return cell }
  unquote_and_trim(cell)
}

inline fn is_visible(byte: u8) -> Bool { '"' < byte < 128 }

fn unquote_and_trim(cell: [u8]) -> [u8] {
  inner = if cell.first() == '"' { cell[1..cell.size - 1] } else { cell }
  if inner.size > 0 and is_visible(inner[0]) and is_visible(inner[inner.size - 1]) { return inner }
  unicode.trim(inner.utf8() else panic("split checks the line")).bytes
}
