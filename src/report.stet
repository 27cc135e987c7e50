// Words the result of a trace.
import unicode
import ./records { AnimalId, Records }
import ./stays { date_of }
import ./trace { Assumption, Contact }

// States the assumption, and how many contacts it gives.
pub fn heading(records: Records, assumption: Assumption, contacts: [Contact]) -> Text {
  sick = assumption.sick
  outcome = if not contacts.is_empty() {
    contacts.size.with_noun("possible contact", "possible contacts")
  } else if records.groups_of(sick).all(group => group.stay.last < assumption.since) {
    "No possible contacts, but the sick animal has no recorded stay on or after that day"
  } else {
    "No possible contacts"
  }

  """
    Sick animal: {records.tag(sick)}, of {records.herd_name(sick.herd)}
    Assuming: contagious from {date_of(assumption.since)}, and lingering for {assumption.linger.with_noun("day", "days")}
    {outcome}.

    """
}

// How an animal was exposed, and the words for that in a chain.
type Link { source: AnimalId?, text: Text }

// Writes a line for each contact. The chains can be far larger than the records, so the lines are
// passed on one at a time.
pub fn write_contacts<E>(
  records: Records,
  sick: AnimalId,
  contacts: [Contact],
  write: fn([u8]) fails E,
) {
  var links = SideTable<AnimalId, Link>.filled(records.animals, Link { source: none, text: "" })
  var herd_width = "herd".size, tag_width = "animal".size
  links[sick].text = records.tag(sick)
  for contact in contacts {
    tag = records.tag(contact.animal)
    text = " > {tag} ({records.paddock_name(contact.paddock)}, {date_of(contact.day)})"
    links[contact.animal] = Link { source: contact.source, text }
    herd_width = max(herd_width, unicode.display_width(records.herd_name(contact.animal.herd)))
    tag_width = max(tag_width, unicode.display_width(tag))
  }

  var line = "\n", chain = List<AnimalId>()
  add_cell(edit line, "herd", herd_width)
  add_cell(edit line, "animal", tag_width)
  line.add("exposed     chain\n")
  write(line)
  for contact in contacts {
    line.clear()
    add_cell(edit line, records.herd_name(contact.animal.herd), herd_width)
    add_cell(edit line, records.tag(contact.animal), tag_width)
    line.add("{date_of(contact.day)}  ")

    chain.clear()
    var next: AnimalId? = contact.animal
    while next is some(animal) {
      chain.push(animal)
      next = links[animal].source
    }

    for animal in reverse chain { line.add(links[animal].text) }
    line.push('\n')
    write(line)
  }
}

fn add_cell(edit line: Text, cell: Str, width: Int) {
  line.add(cell)
  for _ in unicode.display_width(cell)..width + 2 { line.push(' ') }
}
