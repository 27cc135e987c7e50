// A slow, plain tracer, written from the words of SPEC.md. It has no groups, weeks or queue, and
// calls none of the program's code.
import ./helpers { Stay }

pub data Exposure { day: Int, links: Int }

// Says whether, on this day, the visitor stands where the source has been since its exposure, and
// no more than `linger` days ago.
pub fn exposes(source: Stay, exposed: Int, visitor: Stay, day: Int, linger: Int) -> Bool {
  last_seen = min(day, Int(source.last))
  source.paddock == visitor.paddock
    and visitor.first <= day <= visitor.last
    and source.first <= last_seen
    and exposed <= last_seen
    and day - last_seen <= linger
}

// Goes through the days one at a time. Each day, it exposes the animals with the shortest chains
// until no more can be. The result includes the sick animal.
pub fn exposures(all: [Stay], sick: Str, since: Int, linger: Int) -> Map<Text, Exposure> {
  var exposed = Map<Text, Exposure>()
  exposed[sick] = Exposure { day: since, links: 0 }
  last_arrival = all.map(each => Int(each.first)).max() else since
  for day in since..=max(since, last_arrival) {
    loop {
      var found = List<(Int, Text)>()
      for visitor in all {
        if not visitor.first <= day <= visitor.last or exposed.has(visitor.animal) { continue }
        for source in all {
          from = exposed.get(source.animal) else continue
          if exposes(source, from.day, visitor, day, linger) {
            found.push((from.links + 1, visitor.animal))
          }
        }
      }

      (links, animal) = found.min() else break
      exposed[animal] = Exposure { day, links }
    }
  }

  exposed
}
