// What the lists of contaminated days mean.
part of direct

spec fn has_day(spans: [Span], day: Int) -> Bool {
  any span in spans { includes(span, day) }
}

spec fn are_in_order(spans: [Span]) -> Bool {
  every j in 0..spans.size {
    every i in 0..j {
      spans[i].first <= spans[j].first and spans[i].last <= spans[j].last
    }
  }
}

spec fn sick_contaminates(
  records: Records,
  assumption: Assumption,
  paddock: Int,
  day: Int,
) -> Bool {
  contaminates(records, assumption.linger, Int(assumption.sick), assumption.since, paddock, day)
}

// The group stands on ground that the sick animal has contaminated, by the last day traced.
spec fn meets_sick(records: Records, assumption: Assumption, id: Int) -> Bool {
  opaque

  records.groups.get(id) is some(group) and any day: Day {
    includes(group.stay, day)
      and day <= assumption.until
      and sick_contaminates(records, assumption, Int(group.paddock), day)
  }
}
