import unicode
import ./helpers { Stay, records_of, stay }
import ./model
import ./stays { Day, Linger }

fn padded(text: Str, width: Int) -> Text {
  "{text}{" ".repeat(width + 2 - unicode.display_width(text))}"
}

// Words the model's links, one line at a time.
fn plain_listing(
  records: Records,
  all: [Stay],
  herds: [Text],
  linger: Int,
  incubation: Incubation?,
  direct_only: Bool,
  until: Day,
) -> Text {
  direct = model.direct_contacts(all, all[0].animal, 0, linger, until)
  var chains = Map<Text, Text>(), rows = List<(Int, Int, Text)>()
  chains[all[0].animal] = all[0].animal
  for link in model.links(all, all[0].animal, 0, linger, incubation else 0) {
    before = chains.get(link.source) else panic("a source comes before its contacts")
    chains[link.animal] = "{before} > {link.animal} ({link.paddock}, {date_of(i32(link.day))})"
    if link.day > until or direct_only and not direct.has(link.animal) { continue }
    animal = records.find_animal(link.animal) else panic("a contact has a stay")
    place =
      herds.find_where(name => name == records.herd_name(animal.herd)) else panic("it's listed")
    rows.push((place, link.day, link.animal))
  }

  if rows.is_empty() { return "" }
  herd_width = (herds.map(name => unicode.display_width(name)) + [4]).max() else 0
  tag_width = (rows.map(row => unicode.display_width(row.2)) + [6]).max() else 0
  var text = "\n{padded("herd", herd_width)}{padded("animal", tag_width)}exposed     "
  text.add(if incubation is none { "chain\n" } else { "contagious from  chain\n" })
  for (place, day, tag) in rows.sorted() {
    text.add("{padded(herds[place], herd_width)}{padded(tag, tag_width)}{date_of(i32(day))}  ")
    if incubation is some(days) { text.add(padded("{date_of(i32(day + days))}", 15)) }
    text.add("{chains.get(tag) else panic("each contact has a chain")}\n")
  }

  text
}

fn check(
  all: [Stay],
  linger: Linger,
  incubation: Incubation? = none,
  direct_only: Bool = false,
  until: Day = stays.last_day,
) {
  records = records_of(all)
  assumption = Assumption {
    sick: AnimalId(0),
    since: 0,
    linger,
    incubation: incubation else 0,
    until,
    direct_only,
  }

  given = Given { incubation: incubation is not none, until: false }
  found = trace.find_contacts(records, assumption)
  var listing = List<u8>()
  write_contacts(records, assumption, found, given, bytes => listing.extend(bytes))
  herds = found.herds.map(each => "{records.herd_name(each.herd)}")
  expect listing == plain_listing(records, all, herds, linger, incubation, direct_only, until).bytes
}

test "it lists what a plain version does, whatever the names' widths" {
  suffixes = ["", "é", "牧場", "-000000000000"]
  for seed in 0..40 {
    all = helpers.mob_stays(u64(seed)).map(each => Stay {
      ..each,
      animal: each.animal + suffixes[Int(each.animal[1]) * seed % 4],
      herd: each.herd + suffixes[Int(each.herd[1]) * seed / 4 % 4],
    })

    check(all, seed % 3)
    check(all, seed % 3, incubation: seed % 7)
    check(all, seed % 3, direct_only: true)
    check(all, seed % 3, incubation: seed % 7, direct_only: true)
    check(all, seed % 3, direct_only: true, until: i32(seed))
  }
}

test "no line is lost when the listing takes many pieces" {
  paddock = "p".repeat(3000)
  check(List.filled_by(45, n => stay("a{n}", paddock, i32(n), i32(n + 1), "h{n % 3}")), 0)
}

test "neighboring lines keep their own chains, even if those are as long as each other" {
  sources = ["A", "B", "C"].map(tag => stay(tag, "home", 0, 0))
  check(
    sources + [
      stay("B", "east", 1, 1),
      stay("D", "east", 1, 1),
      stay("C", "west", 1, 1),
      stay("E", "west", 1, 1),
    ],
    0,
  )
}
