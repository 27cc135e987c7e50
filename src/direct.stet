// Decides which animals a report may list, by finding those that shared ground with the sick one.
//
// A trace's chains can't tell, since an animal may be exposed through others before it meets the
// sick one.
part proofs/direct

import ./bits { Bits }
import ./contagion { Assumption, contaminates, is_listable, shares_ground, stands_in }
import ./legs { is_member }
import ./records { GroupId, Records }
import ./stays { Day, Span, includes }

// Marks the animals that may be listed.
pub spec fn listables(records: Records, assumption: Assumption) -> [Bool] {
  range_list(0, records.animals.size).map(animal => is_listable(records, assumption, animal))
}

// Says, for each animal, whether it's to be listed if the trace exposes it.
pub fn find_listable(records: Records, assumption: Assumption) -> List<Bool> {
  claim result == listables(records, assumption)

  var listable = if assumption.direct_only {
    find_sharers(records, assumption)
  } else {
    List.filled(records.animals.size, true)
  }

  listable[Int(assumption.sick)] = false
  listable
}

// Says, for each animal, whether it stood on the sick one's contaminated ground by the last day.
fn find_sharers(records: Records, assumption: Assumption) -> List<Bool> {
  claim result.size == records.animals.size
  claim every animal, is_sharer in result {
    is_sharer == shares_ground(records, assumption, animal)
  }

  ground = contaminated_ground(records, assumption).map(spans => outermost(spans))
  var sharers = List.filled(records.animals.size, false), done = Bits.new(records.groups.size)
  for id: GroupId, group in records.groups {
    invariant every other: Int {
      done.holds(other) == (other < Int(id) and meets_sick(records, assumption, other))
    }

    invariant every animal, is_sharer in sharers {
      is_sharer == any other in 0..Int(id) {
        done.holds(other) and is_member(records.legs.all, animal, other)
      }
    }

    if not overlaps(ground[Int(group.paddock)], group.stay) { continue }
    candidates = records.legs.candidates(id, done)
    spec before = sharers
    for at, member in candidates {
      invariant sharers.size == before.size and every animal, is_sharer in sharers {
        is_sharer
          == (before[animal] or any k in 0..at {
            Int(candidates[k].animal) == animal and candidates[k].covers(Int(id), Int(id))
          })
      }

      if member.is_in(id) { sharers[Int(member.animal)] = true }
    }

    done.add(Int(id))
  }

  sharers
}

// Returns, for each paddock, the traced days on which the sick animal's stays contaminate it.
fn contaminated_ground(records: Records, assumption: Assumption) -> List<List<Span>> {
  claim result.size == records.paddock_count()
  claim every paddock, spans in result {
    every day: Day {
      has_day(spans, day)
        == (day <= assumption.until and sick_contaminates(records, assumption, paddock, day))
    }
  }

  var ground = List.filled(records.paddock_count(), List<Span>())
  own = records.groups_of(assumption.sick)
  for at, group in own {
    invariant every paddock, spans in ground {
      every day: Day {
        has_day(spans, day) == any k in 0..at {
          Int(own[k].paddock) == paddock
            and day <= assumption.until
            and assumption.since <= own[k].stay.last
            and stays.is_contaminated(own[k].stay, assumption.since, assumption.linger, day)
        }
      }
    }

    days = stays.contaminated_days(group.stay, assumption.since, assumption.linger) else continue
    last = min(days.last, assumption.until)
    if days.first <= last { ground[Int(group.paddock)].push(Span { ..days, last }) }
  }

  ground
}

// Sorts the spans, and drops each that's inside an earlier one, so that both ends are in order.
fn outermost(spans: [Span]) -> List<Span> {
  claim are_in_order(result)
  claim every day: Day { has_day(result, day) == has_day(spans, day) }

  var kept = List<Span>()
  sorted = spans.sorted_by(each => each.first)
  for at, span in sorted {
    invariant every each in kept {
      any k in 0..at { sorted[k] == each }
    }

    invariant every k in 0..at {
      any each in kept {
        each.first <= sorted[k].first and sorted[k].last <= each.last
      }
    }

    if kept.last() is some(latest) and span.last <= latest.last { continue }
    kept.push(span)
  }

  kept
}

// The sick animal may have been to a busy yard many times, so this is a binary search.
fn overlaps(spans: [Span], stay: Span) -> Bool {
  proved require are_in_order(spans)
  claim result == any day: Day { includes(stay, day) and has_day(spans, day) }

  at = spans.partition_point(span => span.last < stay.first)
  spans.get(at) is some(span) and span.first <= stay.last
}
