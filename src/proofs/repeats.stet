// Why a line that passes the comparisons is a learned row with another tag.
part of repeats

spec fn is_rest(lessons: [Lesson], group: Int, rest: Rest) -> Bool {
  opaque

  1 <= rest.size <= rest_step
    and rest.ignored == ~(u64.max_value() >> (64 - rest.size))
    and lessons.has(Lesson { group, herd: rest.herd, before: [], after: rest.bytes[..rest.size] })
}

spec fn are_rests(lessons: [Lesson], rests: [Rest]) -> Bool {
  every group, rest in rests { rest.herd == no_herd or is_rest(lessons, group, rest) }
}

spec fn pattern_lesson(group: Int, pattern: Pattern, text: [u8]) -> Lesson {
  require pattern.start <= pattern.tag <= pattern.end <= text.size

  Lesson {
    group,
    herd: pattern.herd,
    before: text[pattern.start..pattern.tag],
    after: text[pattern.tag..pattern.end],
  }
}

spec fn is_pattern(lessons: [Lesson], group: Int, pattern: Pattern, text: [u8]) -> Bool {
  opaque

  pattern.start <= pattern.tag <= pattern.end <= text.size
    and lessons.has(pattern_lesson(group, pattern, text))
}

spec fn are_patterns(lessons: [Lesson], patterns: [Pattern], text: [u8]) -> Bool {
  every group, pattern in patterns {
    pattern.herd == no_herd or is_pattern(lessons, group, pattern, text)
  }
}

proof fn lessons_grow(
  lessons: [Lesson],
  added: Lesson,
  rests: [Rest],
  patterns: [Pattern],
  text: [u8],
) {
  require are_rests(lessons, rests), are_patterns(lessons, patterns, text)
  claim are_rests(lessons + [added], rests) and are_patterns(lessons + [added], patterns, text)
}

proof fn text_grows(lessons: [Lesson], patterns: [Pattern], before: [u8], text: [u8]) {
  require are_patterns(lessons, patterns, before), before.is_prefix_of(text)
  claim are_patterns(lessons, patterns, text)

  prove every group, pattern in patterns {
    if pattern.herd != no_herd { is_pattern(lessons, group, pattern, text) }
  } by {
    prove is_pattern(lessons, group, pattern, before)
    prove text[pattern.start..pattern.tag] == before[pattern.start..pattern.tag]
    prove text[pattern.tag..pattern.end] == before[pattern.tag..pattern.end]
  }
}

// The bits that are ignored are only those past the tag, and past the rest of the row.
proof fn masks_agree(same_tag: u64, tag_size: Size, same_rest: u64, rest_size: u8) {
  require 1 <= tag_size <= tag_step, 1 <= rest_size <= rest_step
  require (same_tag | (u64.max_value() <<% tag_size))
      & (same_rest | ~(u64.max_value() >> (64 - rest_size)))
    == u64.max_value()
  claim every k in 0..64 { k >= tag_size or (same_tag >> k) & 1 == 1 }
  claim every k in 0..64 { k >= rest_size or (same_rest >> k) & 1 == 1 }
}

proof fn one_more_repeat(
  lessons: [Lesson],
  tag: [u8],
  route: [Stop],
  bytes: [u8],
  start: Int,
  at: Int,
  count: Int,
  lesson: Lesson,
) {
  spec end = at + lesson.before.size + tag.size + lesson.after.size

  require 0 <= count < route.size,
    are_repeats(lessons, tag, lesson.herd, route, bytes, start, at, count)
  require lessons.has(lesson), lesson.group == route[count].group
  require appears_at(bytes, lesson.before, at), appears_at(bytes, tag, at + lesson.before.size)
  require appears_at(bytes, lesson.after, at + lesson.before.size + tag.size)

  claim are_repeats(lessons, tag, lesson.herd, route, bytes, start, end, count + 1)

  prove appears_at(bytes, lesson.before + tag + lesson.after, at)
}
