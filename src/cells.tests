import csv
import sim

fn cells_of(bytes: [u8], count: Size) -> List<List<u8>>? {
  var starts = List<Size>.filled(count + 1, 0)
  end = try split(bytes, 0, edit starts)
  expect bytes.find('\n') == end - 1
  List.filled_by(count, n => copy content(bytes[starts[n]..starts[n + 1] - 1]))
}

test "it splits ordinary lines, wherever they end" {
  padding = "x".repeat(each(0, 64))
  long = "a".repeat(each(1, 57, 58, 59, 60, 61, 62, 63, 64, 130))
  ending = each("\n", "\r\n")
  expect cells_of("{long}, b,{ending}{padding}", 3) == [copy long.bytes, copy "b".bytes, []]
  expect cells_of("{long},\"b, é \"{ending}{padding}", 2) == [copy long.bytes, copy "b, é".bytes]
  expect cells_of("{long},b,c{ending}{padding}", each(2, 4)) is none
}

const fragments: List<Text> = [
  ",",
  ",",
  ",",
  "\"",
  "\"q,\"",
  "\r",
  " ",
  "\t",
  "\u{0}",
  "\u{a0}",
  "\u{feff}",
  "é",
  "!",
  "a",
  "twenty-one characters",
]

test "what it accepts, the library reads the same way" (size: u8, bad_byte: (u8, u8)?) {
  var line = List<u8>()
  for _ in 0..size % 14 { line.extend(sim.one_of(fragments)) }
  if bad_byte is some((at, byte)) and byte != '\n' { line.insert(Int(at) % (line.size + 1), byte) }
  line.push('\n')
  for padding in [0, 64] {
    for count in 2..8 {
      found = cells_of(concat([line, ",".repeat(padding)]), count) else continue
      var reader = csv.line_reader(',')
      expect reader.add_line(line) is :row
      expect found == reader.row.map(cell => copy unicode.trim(cell).bytes)
    }
  }
}
