import ./helpers { Stay, World, records_of, stay }
import ./model
import ./stays { Incubation }
import ./trials { Draw, Kind, Trial }

type Contact { animal: AnimalId, day: Day, paddock: PaddockId, source: AnimalId, links: u32 }

fn Trace.contacts(self) -> List<Contact> {
  expect @exposures.sum(each => @animals_of(each).size) == @animals.size - 1
  @exposures.flat_map(each => {
    Exposure { day, paddock, source, links, .. } = each
    @animals_of(each)
      .map(animal => Contact { animal, day, paddock, source: @animals[source], links })
  })
}

// Traces from the animal A, and describes each contact as "source>animal paddock day".
fn contacts_of(
  all: [Stay],
  since: Day = 0,
  linger: Linger = 0,
  incubation: Incubation = 0,
) -> List<Text> {
  records = records_of(all)
  sick = records.find_animal("A") else panic("A has a stay")
  find_contacts(records, Assumption { sick, since, linger, incubation }).contacts().map(each => {
    place = records.paddock_name(each.paddock)
    "{records.tag(each.source)}>{records.tag(each.animal)} {place} {each.day}"
  })
}

test "stays share a day only if they overlap" {
  sick = stay("A", "creek", 10, 20)
  expect contacts_of([sick, stay("B", "creek", 20, 30)]) == ["A>B creek 20"]
  expect contacts_of([sick, stay("B", "creek", 0, 10)]) == ["A>B creek 10"]
  expect contacts_of([sick, stay("B", "creek", 21, 30)]).is_empty()
  expect contacts_of([sick, stay("B", "creek", 0, 9)]).is_empty()
}

test "sharing a week isn't enough, but lingering bridges the gap" {
  start = i32(each(0..7))
  all = [stay("A", "creek", start, start + 1), stay("B", "creek", start + 3, start + 4)]
  expect contacts_of(all, linger: 1).is_empty()
  expect contacts_of(all, linger: 2) == ["A>B creek {start + 3}"]
}

test "lingering doesn't reach an animal that left before the sick one came" {
  expect contacts_of([stay("A", "creek", 10, 20), stay("B", "creek", 1, 9)], linger: 99).is_empty()
}

test "a contact doesn't expose those that it met earlier, or ground that it had left" {
  all = [
    stay("B", "ridge", 1, 9),
    stay("C", "ridge", 1, 30),
    stay("A", "creek", 10, 20),
    stay("B", "creek", 10, 20),
  ]

  expect contacts_of(all, linger: 99) == ["A>B creek 10"]
}

test "companions from before the sickness aren't contacts" {
  all = [stay("A", "creek", 1, 9), stay("B", "creek", 1, 9)]
  expect contacts_of(all, since: 9) == ["A>B creek 9"]
  expect contacts_of(all, since: 10, linger: 5).is_empty()
}

test "an animal that splits from its group doesn't expose the group" {
  all = [
    stay("B", "home", 1, 9),
    stay("C", "home", 1, 9),
    stay("C", "ridge", 10, 20),
    stay("B", "creek", 10, 20),
    stay("A", "creek", 15, 20),
  ]

  expect contacts_of(all) == ["A>B creek 15"]
}

test "a longer chain wins if it's earlier, and a shorter one if it's on the same day" {
  start = [stay("A", "home", 0, 0), stay("B", "home", 0, 0), stay("B", "creek", 1, 30)]
  expect contacts_of(start + [stay("A", "creek", 6, 9), stay("C", "creek", 5, 9)])
    == ["A>B home 0", "B>C creek 5"]
  expect contacts_of(start + [stay("A", "creek", 5, 9), stay("C", "creek", 5, 9)])
    == ["A>B home 0", "A>C creek 5"]
}

test "lingering may outlast the calendar" {
  all = [stay("A", "creek", 0, 0), stay("B", "creek", stays.last_day, stays.last_day)]
  expect contacts_of(all, stays.first_day, Int.max_value()) == ["A>B creek {stays.last_day}"]
}

test "a contact turns contagious on a day when nobody moves, even after the last arrival" {
  all = [
    stay("A", "creek", 0, 0),
    stay("B", "creek", 0, 0),
    stay("B", "home", 1, stays.last_day),
    stay("C", "home", 1, stays.last_day),
  ]

  expect contacts_of(all, incubation: 7) == ["A>B creek 0", "B>C home 7"]
  expect contacts_of(all, incubation: stays.last_day)
    == ["A>B creek 0", "B>C home {stays.last_day}"]
  expect contacts_of(all, incubation: each(stays.last_day + 1, Int.max_value())) == ["A>B creek 0"]
}

test "a stay lingers if it ends on the first contagious day, but not if it ends before" {
  all = [
    stay("A", "creek", 0, 0),
    stay("B", "creek", 0, 0),
    stay("B", "ridge", 1, 7),
    stay("C", "ridge", 9, 9),
  ]

  expect contacts_of(all, linger: 2, incubation: 7) == ["A>B creek 0", "B>C ridge 9"]
  expect contacts_of(all, linger: 99, incubation: 8) == ["A>B creek 0"]
}

test "an incubating animal isn't named as the source, even if its chain is shorter" {
  all = [
    stay("A", "home", 0, 0),
    stay("B", "home", 0, 0),
    stay("B", "ridge", 5, 5),
    stay("C", "ridge", 5, 5),
    stay("A", "pen", 9, 9),
    stay("D", "pen", 9, 9),
    stay("C", "creek", 10, 20),
    stay("D", "creek", 10, 20),
    stay("E", "creek", 12, 20),
  ]

  expect contacts_of(all, incubation: 5).last() == "C>E creek 12"
}

test "a last day keeps just the contacts that are exposed by then, with the same chains" {
  for seed in 0..40 {
    records = records_of(World { seed: u64(seed), size: 200 }.stays())
    whole = Assumption { sick: AnimalId(0), since: -20, linger: seed % 4, incubation: seed % 5 }
    all = find_contacts(records, whole).contacts()
    for until in i32(-22)..40 {
      expect find_contacts(records, Assumption { ..whole, until }).contacts()
        == all.filter(each => each.day <= until)
    }
  }
}

// Checks each link against the stays, and each day and chain length against the model.
fn check_against_model(trial: Trial) {
  Trial { all, since, linger, incubation } = trial
  sick_tag = trial.sick_tag()
  records = records_of(all)
  sick = records.find_animal(sick_tag) else panic("the sick animal has a stay")
  var listed = Map<Text, model.Exposure>()
  var links = List<model.Link>()
  listed[sick_tag] = model.Exposure { day: since, links: 0 }
  for contact in find_contacts(records, Assumption { sick, since, linger, incubation }).contacts() {
    tag = records.tag(contact.animal)
    source_tag = records.tag(contact.source)
    source = listed.get(source_tag) else panic("a source comes before its contacts")
    expect not listed.has(tag) and contact.links == source.links + 1 and contact.day >= source.day

    paddock = records.paddock_name(contact.paddock)
    there = all.filter(each => each.paddock == paddock)
    expect there.any(
      from => from.animal == source_tag and there.any(to => {
        to.animal == tag
          and model.exposes(from, source.contagious_from(incubation), to, contact.day, linger)
      })
    )

    listed[tag] = model.Exposure { day: contact.day, links: contact.links }
    links.push(model.Link { source: source_tag, animal: tag, paddock, day: contact.day })
  }

  expect listed == model.exposures(all, sick_tag, since, linger, incubation)
  expect links == model.links(all, sick_tag, since, linger, incubation)
}

test "it agrees with the model" (draw: Draw) {
  for trial in draw.trials() { check_against_model(trial) }
}

test "it agrees with the model in busy worlds, mobs and crowds" {
  for trial in each(Kind.all).trials() { check_against_model(trial) }
}
