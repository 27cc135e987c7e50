// Words the result of a trace.
import unicode
import ./buckets { Buckets }
import ./herds { ExposedHerd }
import ./records { AnimalId, Records }
import ./stays { date_of }
import ./sweep { Assumption }
import ./trace { Contact }

// States the assumption, and lists the herds to examine.
pub fn summary(records: Records, assumption: Assumption, ranked: [ExposedHerd]) -> Text {
  sick = assumption.sick
  linger = assumption.linger.with_noun("day", "days")
  var text = "Sick animal: {records.tag(sick)}, of {records.herd_name(sick.herd)}\n"
  text.add("Assuming: contagious from {date_of(assumption.since)}, and lingering for {linger}\n")
  if not ranked.is_empty() {
    text.add(herd_table(records, ranked))
  } else if records.groups_of(sick).all(group => group.stay.last < assumption.since) {
    text.add(
      "No possible contacts, but the sick animal has no recorded stay on or after that day.\n"
    )
  } else {
    text.add("No possible contacts.\n")
  }

  text
}

fn herd_table(records: Records, ranked: [ExposedHerd]) -> Text {
  var rows: List<List<Text>> = [["herd", "first exposed", "contacts", "herd size"]]
  for each in ranked {
    rows.push([
      records.herd_name(each.herd),
      "{date_of(each.first_exposed)}",
      Int(each.contact_count).with_commas(),
      records.herd_size(each.herd).with_commas(),
    ])
  }

  contacts = herds.contact_count(ranked).with_noun("possible contact", "possible contacts")
  heading = "{contacts} in {ranked.size.with_noun("herd", "herds")}, earliest exposure first."
  "{heading}\n\n{unicode.format_table(rows, [:left, :left, :right, :right])}"
}

// How an animal was exposed, and the words for that in a chain.
type Link { source: AnimalId?, text: Text }

// Writes a line for each contact. The chains can be far larger than the records, so the lines are
// passed on one at a time.
pub fn write_contacts<E>(
  records: Records,
  sick: AnimalId,
  ranked: [ExposedHerd],
  contacts: [Contact],
  write: fn([u8]) fails E,
) {
  if ranked.is_empty() { return }
  by_herd = in_listed_order(records, contacts)
  var links = SideTable<AnimalId, Link>.filled(records.animals, Link { source: none, text: "" })
  var herd_width = "herd".size, tag_width = "animal".size
  links[sick].text = records.tag(sick)
  for each in ranked {
    herd_width = max(herd_width, unicode.display_width(records.herd_name(each.herd)))
    for contact in by_herd.bucket(Int(each.herd)) {
      tag = records.tag(contact.animal)
      tag_width = max(tag_width, unicode.display_width(tag))
      text = " > {tag} ({records.paddock_name(contact.paddock)}, {date_of(contact.day)})"
      links[contact.animal] = Link { source: contact.source, text }
    }
  }

  var line = "\n", chain = List<AnimalId>()
  add_cell(edit line, "herd", herd_width)
  add_cell(edit line, "animal", tag_width)
  line.add("exposed     chain\n")
  write(line)
  for each in ranked {
    for contact in by_herd.bucket(Int(each.herd)) {
      line.clear()
      add_cell(edit line, records.herd_name(each.herd), herd_width)
      add_cell(edit line, records.tag(contact.animal), tag_width)
      line.add("{date_of(contact.day)}  ")
      follow_back(links, contact.animal, edit chain)
      for animal in reverse chain { line.add(links[animal].text) }
      line.push('\n')
      write(line)
    }
  }
}

// Each herd's contacts go in order of exposure, and then of tag.
pub fn in_listed_order(records: Records, contacts: [Contact]) -> Buckets<Contact> {
  var by_herd = Buckets.collect(records.herd_count(), contacts[0], put => {
    for contact in contacts { put(Int(contact.animal.herd), contact) }
  })

  by_herd.edit_each(
    (edit own) => own.sort_by(contact => (contact.day, records.tag(contact.animal)))
  )
  by_herd
}

// Fills chain with the animals from this one back to the sick one.
fn follow_back(links: SideTable<AnimalId, Link>, last: AnimalId, edit chain: List<AnimalId>) {
  chain.clear()
  var next: AnimalId? = last
  while next is some(animal) {
    chain.push(animal)
    next = links[animal].source
  }
}

fn add_cell(edit line: Text, cell: Str, width: Int) {
  line.add(cell)
  for _ in unicode.display_width(cell)..width + 2 { line.push(' ') }
}
