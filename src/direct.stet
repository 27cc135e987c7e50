// Decides which animals a report may list, by finding those that shared ground with the sick one.
//
// A trace's chains can't tell, since an animal may be exposed through others before it meets the
// sick one.
import ./bits { Bits }
import ./contagion { Assumption, is_listable }
import ./records { GroupId, Records }
import ./stays { Span }

// Marks the animals that may be listed.
pub spec fn listables(records: Records, assumption: Assumption) -> [Bool] {
  range_list(0, records.animals.size).map(animal => is_listable(records, assumption, animal))
}

// Says, for each animal, whether it's to be listed if the trace exposes it.
pub fn find_listable(records: Records, assumption: Assumption) -> List<Bool> {
  claim result == listables(records, assumption)

  var listable = if assumption.direct_only {
    find_sharers(records, assumption)
  } else {
    List.filled(records.animals.size, true)
  }

  listable[Int(assumption.sick)] = false
  listable
}

// Says, for each animal, whether it ever stood on ground that the sick one had contaminated.
fn find_sharers(records: Records, assumption: Assumption) -> List<Bool> {
  ground = contaminated_ground(records, assumption).map(spans => outermost(spans))
  var sharers = List.filled(records.animals.size, false), done = Bits.new(records.groups.size)
  for id: GroupId, group in records.groups {
    if not overlaps(ground[Int(group.paddock)], group.stay) { continue }
    for member in records.legs.candidates(id, done) {
      if member.is_in(id) { sharers[Int(member.animal)] = true }
    }

    done.add(Int(id))
  }

  sharers
}

// Returns, for each paddock, the days on which the sick animal's stays contaminate it.
fn contaminated_ground(records: Records, assumption: Assumption) -> List<List<Span>> {
  var ground = List.filled(records.paddock_count(), List<Span>())
  for group in records.groups_of(assumption.sick) {
    days = stays.contaminated_days(group.stay, assumption.since, assumption.linger) else continue
    ground[Int(group.paddock)].push(days)
  }

  ground
}

// Sorts the spans, and drops each that's inside an earlier one, so that both ends are in order.
fn outermost(spans: [Span]) -> List<Span> {
  var kept = List<Span>()
  for span in spans.sorted_by(each => each.first) {
    if kept.last() is some(latest) and span.last <= latest.last { continue }
    kept.push(span)
  }

  kept
}

// The sick animal may have been to a busy yard many times, so this is a binary search.
fn overlaps(spans: [Span], stay: Span) -> Bool {
  at = spans.partition_point(span => span.last < stay.first)
  spans.get(at) is some(span) and span.first <= stay.last
}
