// Why a line that passes the comparisons is a learned row with another tag.
part of repeats

spec fn is_rest(lessons: [Lesson], group: Int, rest: Rest) -> Bool {
  opaque

  1 <= rest.size <= rest_step
    and rest.ignored == ~(u64.max_value() >> (64 - rest.size))
    and lessons.has(Lesson { group, herd: rest.herd, before: [], after: rest.bytes[..rest.size] })
}

spec fn are_rests(lessons: [Lesson], rests: [Rest]) -> Bool {
  every group, rest in rests { rest.herd == no_herd or is_rest(lessons, group, rest) }
}

spec fn pattern_lesson(group: Int, pattern: Pattern, text: [u8]) -> Lesson {
  require pattern.start <= pattern.tag <= pattern.end <= text.size

  Lesson {
    group,
    herd: pattern.herd,
    before: text[pattern.start..pattern.tag],
    after: text[pattern.tag..pattern.end],
  }
}

spec fn is_pattern(lessons: [Lesson], group: Int, pattern: Pattern, text: [u8]) -> Bool {
  opaque

  pattern.start <= pattern.tag <= pattern.end <= text.size
    and lessons.has(pattern_lesson(group, pattern, text))
}

spec fn are_patterns(lessons: [Lesson], patterns: [Pattern], text: [u8]) -> Bool {
  every group, pattern in patterns {
    pattern.herd == no_herd or is_pattern(lessons, group, pattern, text)
  }
}
