// Sums up the result of a trace, or says why the records can't be traced.
import parallel
import unicode { Align }
import ./clashes { Clash }
import ./contagion { Assumption }
import ./herds { ExposedHerd, are_right }
import ./records { Records }
import ./stays { date_of }

const max_clashes_shown = 20

// Which options the vet gave. A report only mentions those, whatever their values.
pub data Given { incubation: Bool, until: Bool }

// Gives the summary for each assumption, with a blank line between them.
pub fn summaries(
  records: Records,
  assumptions: [Assumption],
  found: [List<ExposedHerd>],
  given: Given,
) -> Text {
  proved require assumptions.size == found.size, clashes.has_none(records)
  proved require every at, assumption in assumptions { are_right(records, assumption, found[at]) }

  parallel
    .filled_by(found.size, at => summary(records, assumptions[at], found[at], given))
    .join("\n")
}

// States the assumption, and lists the herds to examine.
pub fn summary(
  records: Records,
  assumption: Assumption,
  ranked: [ExposedHerd],
  given: Given,
) -> Text {
  // No caller can print herds that aren't those of this assumption.
  proved require are_right(records, assumption, ranked)

  // Nor can it report on records in which a tag may stand for two animals.
  proved require clashes.has_none(records)

  sick = assumption.sick
  linger = assumption.linger.with_noun("day", "days")
  var text = "Sick animal: {records.tag(sick)}, of {records.herd_name(sick.herd)}\n"
  if given.until { text.add("Traced until: {date_of(assumption.until)}\n") }
  text.add("Assuming: contagious from {date_of(assumption.since)}, ")
  if given.incubation {
    text.add("incubating for {assumption.incubation.with_noun("day", "days")}, ")
  }

  text.add("and lingering for {linger}\n")
  if not ranked.is_empty() {
    text.add(herd_table(records, assumption, ranked, given))
  } else if assumption.until < assumption.since {
    text.add("No possible contacts, but the trace ends before that day.\n")
  } else if records.groups_of(sick).all(group => group.stay.last < assumption.since) {
    text.add(
      "No possible contacts, but the sick animal has no recorded stay on or after that day.\n"
    )
  } else {
    text.add("No possible contacts.\n")
  }

  text
}

table HerdColumn | title: Str      | align: Align {
  herd           | "herd"          | :left
  first_exposed  | "first exposed" | :left
  contacts       | "contacts"      | :right
  contagious     | "contagious"    | :right
  herd_size      | "herd size"     | :right
}

fn HerdColumn.is_shown(self, given: Given) -> Bool {
  self is not :contagious or given.incubation and given.until
}

fn HerdColumn.cell(self, records: Records, row: ExposedHerd) -> Text {
  match self {
    :herd => records.herd_name(row.herd)
    :first_exposed => "{date_of(row.first_exposed)}"
    :contacts => Int(row.contact_count).with_commas()
    :contagious => Int(row.contagious_count).with_commas()
    :herd_size => records.herd_size(row.herd).with_commas()
  }
}

fn herd_table(
  records: Records,
  assumption: Assumption,
  ranked: [ExposedHerd],
  given: Given,
) -> Text {
  columns = HerdColumn.all.filter(column => column.is_shown(given))
  var rows: List<List<Text>> = [columns.map(column => "{column.title}")]
  for each in ranked { rows.push(columns.map(column => column.cell(records, each))) }

  kind = if assumption.direct_only { "direct" } else { "possible" }
  contacts = herds.contact_count(ranked).with_noun("{kind} contact", "{kind} contacts")
  heading = "{contacts} in {ranked.size.with_noun("herd", "herds")}, earliest exposure first."
  "{heading}\n\n{unicode.format_table(rows, columns.map(column => column.align))}"
}

// Returns the lines that say which tags clash, and what to do about it.
pub fn refusal(records: Records, clashing: [Clash]) -> List<Text> {
  tags = clashing.size.with_noun("tag is", "tags are")
  var lines: List<Text> = ["{tags} in two herds at once for two days or more"]
  for clash in clashing.first_items(max_clashes_shown) {
    both = "\"{records.herd_name(clash.herd)}\" and \"{records.herd_name(clash.other_herd)}\""
    lines.push("\"{records.tag(clash.animal)}\" is in both {both} on {date_of(clash.day)}")
  }

  unshown = clashing.size - max_clashes_shown
  if unshown > 0 { lines.push("and {unshown.with_commas()} more") }
  lines.push("give the animals different tags, or correct the dates of the sale")
  lines
}
