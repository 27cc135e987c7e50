import ./helpers { World, records_of, stay }

fn Records.describe(self, id: GroupId) -> Text {
  group = @groups[id]
  "{@paddock_name(group.paddock)} {group.stay.first} {group.stay.last}"
}

test "animals share a group only if they share a paddock and both dates" {
  records = records_of([
    stay("A", "creek", 5, 9),
    stay("B", "ridge", 5, 9),
    stay("C", "creek", 5, 10),
    stay("D", "Creek", 5, 9),
    stay("A", "creek", 1, 9),
  ])

  groups = List.filled_by(records.groups.size, at => {
    tags = records.members_of(GroupId(at)).map(animal => records.tag(animal))
    "{records.describe(GroupId(at))}: {tags.join(" ")}"
  })

  expect groups == ["creek 1 9: A", "creek 5 9: A D", "creek 5 10: C", "ridge 5 9: B"]
  expect records.first_arrival(AnimalId(0)) == 1 and records.find_animal("E") is none
}

test "an animal that was sold is in the herd of its latest stay" {
  var all = [
    stay("A", "creek", 1, 30, "breeder"),
    stay("A", "yard", 9, 9, "dealer"),
    stay("A", "ridge", 9, 20, "buyer"),
  ]

  all.swap(each(0..3), 2)
  records = records_of(all)
  expect records.herd_name(records.animals[0].herd) == "buyer"
}

test "grouping keeps exactly the stays that were given" (world: World) {
  all = world.stays()
  records = records_of(all)
  var by_group = List<Text>(), by_animal = List<Text>()
  for id: GroupId, _ in records.groups {
    for animal in records.members_of(id) {
      by_group.push("{records.tag(animal)} {records.describe(id)}")
    }
  }

  for id: AnimalId, _ in records.animals {
    for group in records.groups_of(id) {
      by_animal.push("{records.tag(id)} {records.describe(group)}")
    }
  }

  given = all.map(each => "{each.animal} {each.paddock} {each.first} {each.last}").sorted()
  expect by_group.sorted() == given and by_animal.sorted() == given
  expect Set.of(records.groups).size == records.groups.size
  expect records.groups.map(group => (group.paddock, group.stay.first)).is_sorted()
}
