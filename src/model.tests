// A slow, plain tracer, written from the words of SPEC.md. It has no groups, weeks or queue, and
// calls none of the program's code.
import ./helpers { Stay }

pub data Exposure { day: Int, links: Int }

// The sick animal has no links, and doesn't wait.
pub fn Exposure.contagious_from(self, incubation: Int) -> Int {
  if @links == 0 { @day } else { @day + incubation }
}

// Says whether, on this day, the visitor stands where the source has been while it was contagious,
// and no more than `linger` days ago.
pub fn exposes(source: Stay, contagious: Int, visitor: Stay, day: Int, linger: Int) -> Bool {
  last_seen = min(day, Int(source.last))
  source.paddock == visitor.paddock
    and visitor.first <= day <= visitor.last
    and source.first <= last_seen
    and contagious <= last_seen
    and day - last_seen <= linger
}

// Goes through the days one at a time. Each day, it exposes the animals with the shortest chains
// until no more can be. The result includes the sick animal.
pub fn exposures(
  all: [Stay],
  sick: Str,
  since: Int,
  linger: Int,
  incubation: Int,
) -> Map<Text, Exposure> {
  var exposed = Map<Text, Exposure>()
  exposed[sick] = Exposure { day: since, links: 0 }
  last_arrival = all.map(each => Int(each.first)).max() else since

  // Even if each animal waits for the one before it, nothing happens after this.
  animal_count = Set.of(all.map(each => each.animal)).size
  for day in since..=max(since, last_arrival) + animal_count * incubation {
    loop {
      var found = List<(Int, Text)>()
      for visitor in all {
        if not visitor.first <= day <= visitor.last or exposed.has(visitor.animal) { continue }
        for source in all {
          from = exposed.get(source.animal) else continue
          if exposes(source, from.contagious_from(incubation), visitor, day, linger) {
            found.push((from.links + 1, visitor.animal))
          }
        }
      }

      (links, animal) = found.min() else break
      exposed[animal] = Exposure { day, links }
    }
  }

  exposed
}

// The animals that were in a paddock while the sick one was there and contagious, or within the
// lingering period after such a stay, on or before the day `until`.
pub fn direct_contacts(all: [Stay], sick: Str, since: Int, linger: Int, until: Int) -> Set<Text> {
  var found = Set<Text>()
  for source in all.filter(each => each.animal == sick) {
    for visitor in all {
      day = max(since, Int(max(source.first, visitor.first)))
      if visitor.animal != sick and day <= until and exposes(source, since, visitor, day, linger) {
        found.add(visitor.animal)
      }
    }
  }

  found
}

pub data Link { source: Text, animal: Text, paddock: Text, day: Int }

// Says which of several equally short chains is shown, by exposing one animal at a time. Of all the
// pairs of stays that could expose somebody next, it takes the one with the least `order`.
pub fn links(all: [Stay], sick: Str, since: Int, linger: Int, incubation: Int) -> List<Link> {
  var paddocks = List<Text>(), exposed = Map<Text, (Int, Exposure)>(), found = List<Link>()
  for each in all { paddocks.push_unique(each.paddock) }
  exposed[sick] = (0, Exposure { day: since, links: 0 })
  loop {
    var options = List<(List<Int>, Link)>()
    for source in all {
      (turn, from) = exposed.get(source.animal) else continue
      start = max(from.contagious_from(incubation), Int(source.first))
      paddock = paddocks.find(source.paddock) else panic("every paddock is listed")
      for row, visitor in all {
        day = max(start, Int(visitor.first))
        if not exposes(source, from.contagious_from(incubation), visitor, day, linger) { continue }
        if exposed.has(visitor.animal) { continue }
        order: List<Int> = [day, from.links + 1, start, turn, paddock, source.first, source.last]
        visitor_order: List<Int> = [-Int(visitor.first), -Int(visitor.last), row]
        link = Link { source: source.animal, animal: visitor.animal, paddock: source.paddock, day }
        options.push((order + visitor_order, link))
      }
    }

    (order, link) = options.min_by(option => option.0[..]) else return found
    exposed[link.animal] = (exposed.size, Exposure { day: link.day, links: order[1] })
    found.push(link)
  }
}

pub data Clash { animal: Text, herd: Text, other_herd: Text, day: Int }

// Finds every pair of stays that have one tag in two herds for two days or more, from `day` on.
pub fn clashes(all: [Stay]) -> List<Clash> {
  var found = List<Clash>()
  for one in all {
    for other in all {
      (first, last) = (max(one.first, other.first), min(one.last, other.last))
      if one.animal == other.animal and one.herd != other.herd and last - first + 1 >= 2 {
        found.push(Clash { animal: one.animal, herd: one.herd, other_herd: other.herd, day: first })
      }
    }
  }

  found
}
