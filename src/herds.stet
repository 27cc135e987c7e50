// Decides which herds to examine first.
import ./records { HerdId, Records }
import ./trace { Contact }

// size counts all of the herd's animals. There's at least one contact, and they're in order of
// exposure and then of tag.
pub data ExposedHerd { herd: HerdId, size: Int, contacts: List<Contact> }

// The disease has had longest to spread in the herd that was exposed first, so that one leads. A
// tie goes to the herd with more contacts.
pub fn rank(records: Records, contacts: [Contact]) -> List<ExposedHerd> {
  var herds = List.filled_by(records.herd_count(), at => {
    ExposedHerd { herd: HerdId(u32(at)), size: 0, contacts: [] }
  })

  for animal in records.animals { herds[Int(animal.herd)].size += 1 }
  for contact in contacts { herds[Int(contact.animal.herd)].contacts.push(contact) }
  herds.retain(each => not each.contacts.is_empty())
  for edit each in herds {
    each.contacts.sort_by(contact => (contact.day, records.tag(contact.animal)))
  }

  herds.sort_by(each => (each.contacts[0].day, -each.contacts.size, records.herd_name(each.herd)))
  herds
}
