import ./chains
import ./contagion { Assumption }
import ./helpers { records_of, stay }
import ./report { Given }
import ./spread
import ./trace

test "herds go by earliest exposure, then by most contacts, and then by name" {
  records = records_of([
    stay("sick", "creek", 0, 9, "Alder"),
    stay("E1", "creek", 5, 9, "Elm"),
    stay("D1", "creek", 5, 9, "Dogwood"),
    stay("F3", "creek", 5, 9, "Fir"),
    stay("F1", "creek", 8, 9, "Fir"),
    stay("F2", "creek", 5, 9, "Fir"),
    stay("Y1", "creek", 1, 9, "Yew"),
    stay("Y2", "ridge", 1, 9, "Yew"),
    stay("B1", "ridge", 1, 9, "Birch"),
  ])

  sick = records.find_animal("sick") else panic("it has a stay")
  assumption = Assumption { sick, since: 0, linger: 0 }
  found = trace.find_contacts(records, assumption)
  expect spread.find_herds(records, assumption) == found.herds

  var listing = ""
  given = Given { incubation: false, until: false }
  chains.write_contacts(records, assumption, found, given, bytes => listing.add(bytes.utf8_lossy()))
  rows = listing.lines()[2..].map(line => line.words().list())
  ranked = found.herds.map(each => {
    name = records.herd_name(each.herd)
    tags = rows.filter(row => row[0] == name).map(row => row[1])
    "{name} of {records.herd_size(each.herd)}: {tags.join(" ")}"
  })

  expect ranked == ["Yew of 2: Y1", "Fir of 3: F2 F3 F1", "Dogwood of 1: D1", "Elm of 1: E1"]
}
