// Recognizes a row that repeats an earlier one under another tag.
//
// When a mob is listed animal by animal, the next row is nearly always that of the next stop, and
// differs only in its tag. Comparing a line with that row is much quicker than parsing it, and a
// line that matches is as valid as the two that it's made of.
part proofs/repeats

import masks
import ./batch { Stop }
import ./records { HerdId }

// The usual row begins with its tag, and its two parts are short enough to compare in a step each.
const tag_step = 32
const rest_step = 64

// So lines are read up to this many bytes beyond their end.
pub const margin = rest_step

// What followed the tag in a usual row. `ignored` has a bit for each byte past its size.
type Rest { bytes: [u8; rest_step], ignored: u64, size: u8, herd: u32 }

const no_herd = u32.max_value()

// Any other row had text[start..tag] before its tag, and text[tag..end] after it.
type Pattern { start: Size, tag: Size, end: Size, herd: u32 }

// A row that was parsed as a stay in this group and herd had these bytes around its tag's cell.
pub spec data Lesson { group: Int, herd: Int, before: List<u8>, after: List<u8> }

// The last line of each kind that was learned for each of a batch's groups.
pub type Repeats {
  pub readonly lessons: ProofOnly<List<Lesson>> = proof_only([]),
  rests: List<Rest> = [],
  patterns: List<Pattern> = [],
  text: List<u8> = [],
}
  claim are_rests(@lessons, @rests) and are_patterns(@lessons, @patterns, @text)

pub fn Repeats.new() -> Repeats {
  claim result.lessons.is_empty()

  Repeats {}
}

// A valid row is bytes[start..end], with its LF, and its tag's cell is bytes[tag_start..tag_end].
pub data RowBounds { start: Size, tag_start: Size, tag_end: Size, end: Size }
  where start <= tag_start < tag_end < end

pub spec fn lesson_of(group: u32, herd: HerdId, bytes: [u8], bounds: RowBounds) -> Lesson {
  require bounds.end <= bytes.size

  Lesson {
    group,
    herd: Int(herd),
    before: bytes[bounds.start..bounds.tag_start],
    after: bytes[bounds.tag_end..bounds.end],
  }
}

// bytes[start..end] is a row for each of the route's first `count` stops, and nothing else. Each
// is, byte for byte, a row that was learned for that stop's group and the herd, with this tag in
// it.
pub spec fn are_repeats(
  lessons: [Lesson],
  tag: [u8],
  herd: Int,
  route: [Stop],
  bytes: [u8],
  start: Int,
  end: Int,
  count: Int,
) -> Bool {
  decreases max(count, 0)

  if count <= 0 { return end == start }
  count <= route.size and any lesson in lessons {
    row = lesson.before + tag + lesson.after
    lesson.group == route[count - 1].group
      and lesson.herd == herd
      and appears_at(bytes, row, end - row.size)
      and are_repeats(lessons, tag, herd, route, bytes, start, end - row.size, count - 1)
  }
}

pub inline fn Repeats.learn(edit self, group: u32, herd: HerdId, bytes: [u8], bounds: RowBounds) {
  require bounds.end <= bytes.size
  claim @lessons == old @lessons + [lesson_of(group, herd, bytes, bounds)]

  spec lesson = lesson_of(group, herd, bytes, bounds)
  @lessons = proof_only(@lessons + [lesson])
  size = bounds.end - bounds.tag_end
  if bounds.tag_start > bounds.start
      or bounds.tag_end - bounds.start > tag_step
      or size > rest_step {
    return @learn_pattern(group, herd, bytes, bounds)
  }

  if bounds.tag_end + rest_step > bytes.size { return }
  while @rests.size <= group {
    @rests.push(Rest { bytes: [0; rest_step], ignored: 0, size: 0, herd: no_herd })
  }

  edit rest = @rests[group]
  rest.bytes[..].copy_from(bytes[bounds.tag_end..bounds.tag_end + rest_step])
  (rest.ignored, rest.size, rest.herd) = (~(u64.max_value() >> (64 - size)), u8(size), u32(herd))
}

fn Repeats.learn_pattern(edit self, group: u32, herd: HerdId, bytes: [u8], bounds: RowBounds) {
  proved require bounds.end <= bytes.size, @lessons.has(lesson_of(group, herd, bytes, bounds))

  @patterns.grow_to(Int(group) + 1, Pattern { start: 0, tag: 0, end: 0, herd: no_herd })
  start = @text.size
  @text.extend(bytes[bounds.start..bounds.tag_start])
  tag = @text.size
  @text.extend(bytes[bounds.tag_end..bounds.end])
  @patterns[group] = Pattern { start, tag, end: @text.size, herd: u32(herd) }
}

// Finds lines after this one that keep its animal in the herd, and take it along the route. Returns
// where they end, and how many there are.
pub inline fn Repeats.follow(
  self,
  bytes: [u8],
  bounds: RowBounds,
  herd: HerdId,
  route: [Stop],
) -> (Size, Size) {
  require u32(herd) != no_herd
  claim result == (bounds.end, 0)
    or bounds.end <= bytes.size
      and are_repeats(
        @lessons,
        bytes[bounds.tag_start..bounds.tag_end],
        Int(herd),
        route,
        bytes,
        bounds.end,
        result.0,
        result.1,
      )

  if route.is_empty() or bounds.end + margin > bytes.size { return (bounds.end, 0) }
  tag_size = bounds.tag_end - bounds.tag_start
  if tag_size <= tag_step {
    (end, count) = follow_rests(
      @rests,
      bytes,
      bounds.end,
      bounds.tag_start,
      tag_size,
      u32(herd),
      route,
      @lessons,
    )
    if count > 0 or @patterns.is_empty() { return (end, count) }
  }

  @follow_patterns(bytes, bounds, u32(herd), route)
}

simd fn follow_rests(
  rests: [Rest],
  bytes: [u8],
  start: Size,
  tag_start: Size,
  tag_size: Size,
  herd: u32,
  route: [Stop],
  _lessons: ProofOnly<List<Lesson>>,
) -> (Size, Size) {
  require 1 <= tag_size <= tag_step, tag_start + tag_step <= bytes.size
  proved require are_rests(_lessons, rests), herd != no_herd
  spec own_tag = bytes[tag_start..tag_start + tag_size]
  claim are_repeats(_lessons, own_tag, herd, route, bytes, start, result.0, result.1)

  tag = bytes[tag_start..tag_start + tag_step]
  tag_ignored = u64.max_value() <<% tag_size
  var at = start
  for count, stop in route {
    // The lines so far are repeats.
    invariant are_repeats(_lessons, own_tag, herd, route, bytes, start, at, count)

    rest = rests.get(stop.group) else return (at, count)
    end = at + tag_size + rest.size
    if rest.herd != herd or end + margin > bytes.size { return (at, count) }
    same_tag = masks.bitmask_x32(k => bytes[at + k] == tag[k])
    same_rest = masks.bitmask_x64(k => bytes[at + tag_size + k] == rest.bytes[k])
    if (u64(same_tag) | tag_ignored) & (same_rest | rest.ignored) != u64.max_value() {
      return (at, count)
    }

    at = end
  }

  (at, route.size)
}

fn Repeats.follow_patterns(
  self,
  bytes: [u8],
  bounds: RowBounds,
  herd: u32,
  route: [Stop],
) -> (Size, Size) {
  proved require bounds.end <= bytes.size, herd != no_herd
  claim are_repeats(
    @lessons,
    bytes[bounds.tag_start..bounds.tag_end],
    herd,
    route,
    bytes,
    bounds.end,
    result.0,
    result.1,
  )

  tag = bytes[bounds.tag_start..bounds.tag_end]
  var at = bounds.end
  for count, stop in route {
    pattern = @patterns.get(stop.group) else return (at, count)
    tag_start = at + (pattern.tag - pattern.start)
    end = tag_start + tag.size + (pattern.end - pattern.tag)
    is_same = pattern.herd == herd
      and end + margin <= bytes.size
      and bytes[tag_start + tag.size..end] == @text[pattern.tag..pattern.end]
      and bytes[tag_start..tag_start + tag.size] == tag
      and bytes[at..tag_start] == @text[pattern.start..pattern.tag]
    if not is_same { return (at, count) }
    at = end
  }

  (at, route.size)
}
