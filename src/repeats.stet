// Recognizes a row that repeats an earlier one under another tag.
//
// When a mob is listed animal by animal, the next row is nearly always that of the next stop, and
// differs only in its tag. Comparing a line with that row is much quicker than parsing it, and a
// line that matches is as valid as the two that it's made of.
import masks
import ./batch { Stop }
import ./records { HerdId }

// Comparisons read up to this many bytes more than they need.
pub const margin = 64

// A line that had text[start..tag] before its tag, and text[tag..end] after it.
type Pattern { start: u32, tag: u32, end: u32, herd: HerdId? }

// The last line that was learned for each of a batch's groups. `text` has a margin after `used`.
pub type Repeats { patterns: List<Pattern> = [], text: List<u8> = [], used: u32 = 0 }

pub fn Repeats.new() -> Repeats { Repeats {} }

// `before` and `after` are the two sides of a valid row's tag cell, up to and including its LF.
pub inline fn Repeats.learn(edit self, group: u32, herd: HerdId, before: [u8], after: [u8]) {
  start = Int(@used)
  (tag, end) = (start + before.size, start + before.size + after.size)
  @used = u32.of(end) else return
  if @text.size < end + margin { @text.grow_to(2 * end + margin, 0) }
  if not before.is_empty() { @text[start..tag].copy_from(before) }
  @text[tag..end].copy_from(after)
  while @patterns.size <= group {
    @patterns.push(Pattern { start: 0, tag: 0, end: 0, herd: none })
  }

  @patterns[group] = Pattern { start: u32(start), tag: u32(tag), end: @used, herd }
}

// Finds the lines from `start` that put the animal whose cell is bytes[tag_start..tag_end] in the
// herd, and take it along the route. Returns where they end, and how many there are.
pub inline fn Repeats.follow(
  self,
  bytes: [u8],
  start: Size,
  tag_start: Size,
  tag_end: Size,
  herd: HerdId,
  route: [Stop],
) -> (Size, Size) {
  tag_size = tag_end - tag_start
  var at = start, count = 0
  for stop in route {
    pattern = @patterns.get(stop.group) else break
    tag = at + Int(pattern.tag - pattern.start)
    end = tag + tag_size + Int(pattern.end - pattern.tag)
    if pattern.herd != herd or end + margin > bytes.size { break }
    if not is_same(bytes, tag + tag_size, @text, pattern.tag, end - tag - tag_size) { break }
    if not is_same(bytes, tag, bytes, tag_start, tag_size) { break }
    if tag > at and not is_same(bytes, at, @text, pattern.start, tag - at) { break }
    (at, count) = (end, count + 1)
  }

  (at, count)
}

inline fn is_same(a: [u8], a_start: Size, b: [u8], b_start: Size, size: Size) -> Bool {
  var done = 0
  loop {
    x = a[a_start + done..a_start + done + 64]
    y = b[b_start + done..b_start + done + 64]
    same = masks.bitmask_x64(k => x[k] != y[k]).trailing_zeros()
    if done + same >= size { return true }
    if same < 64 { return false }
    done += 64
  }
}
