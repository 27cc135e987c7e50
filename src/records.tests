import random
import ./helpers { Stay, World, records_of, stay }

fn Records.describe(self, group: Group) -> Text {
  "{@paddock_name(group.paddock)} {group.stay.first} {group.stay.last}"
}

fn Records.members_of(self, id: GroupId) -> List<AnimalId> {
  @legs.candidates(id).filter(each => each.is_in(id)).map(each => each.animal)
}

test "animals share a group only if they share a paddock and both dates" {
  records = records_of([
    stay("A", "creek", 5, 9),
    stay("B", "ridge", 5, 9),
    stay("C", "creek", 5, 10),
    stay("D", "Creek", 5, 9),
    stay("A", "creek", 1, 9),
  ])

  groups = List.filled_by(records.groups.size, at => {
    tags = records.members_of(GroupId(at)).map(animal => records.tag(animal))
    "{records.describe(records.groups[at])}: {tags.join(" ")}"
  })

  expect groups == ["creek 5 9: A D", "ridge 5 9: B", "creek 5 10: C", "creek 1 9: A"]
  expect records.first_arrival(AnimalId(0)) == 1 and records.find_animal("E") is none
}

test "an animal is in the herd of its stay that ends last, and then of the one that began last" {
  (left, herd) = each((i32(20), "breeder"), (i32(30), "buyer"), (stays.last_day, "buyer"))
  var all = [
    stay("A", "creek", 1, 30, "breeder"),
    stay("A", "yard", 9, 9, "dealer"),
    stay("A", "ridge", 9, left, "buyer"),
  ]

  all.swap(each(0..3), 2)
  records = records_of(all, each(1..=3))
  expect records.herd_name(records.animals[0].herd) == herd
}

fn check_grouping(all: [Stay], batch_size: Size) {
  records = records_of(all, batch_size)
  var by_group = List<Text>(), by_animal = List<Text>()
  for id: GroupId, group in records.groups {
    for animal in records.members_of(id) {
      by_group.push("{records.tag(animal)} {records.describe(group)}")
    }
  }

  for id: AnimalId, _ in records.animals {
    for group in records.groups_of(id) {
      by_animal.push("{records.tag(id)} {records.describe(group)}")
    }

    own = all.filter(each => each.animal == records.tag(id))
    last = own.sorted_by(each => (each.last, each.first))[own.size - 1]
    expect records.herd_name(records.animals[id].herd) == last.herd
  }

  given = all.map(each => "{each.animal} {each.paddock} {each.first} {each.last}").sorted()
  expect by_group.sorted() == given and by_animal.sorted() == given
  expect helpers.stays_in(records) == Set.of(all)
  expect Set.of(records.groups).size == records.groups.size
}

test "grouping keeps exactly the stays that were given" (world: World, batch_size: u8) {
  check_grouping(world.stays(), Int(batch_size) + 1)
}

test "it also does for mobs that move more often than a leg can hold" {
  for seed in 0..12 {
    check_grouping(helpers.mob_stays(u64(seed), 150), 100 + 200 * seed)
  }
}

test "it also does for animals that are sold and lent, or listed by two herds at once" (
  seed: u64,
  batch_size: u8,
) {
  var rng = random.new(seed), all = helpers.sale_stays(seed)
  for each in helpers.sale_stays(seed) {
    if rng.below(3) == 0 { all.push(Stay { ..each, herd: "twin" }) }
  }

  rng.shuffle(edit all)
  check_grouping(all, Int(batch_size) + 1)
}

test "an animal that stays with its mob takes one leg" {
  all = ["A", "B"].flat_map(
    tag => List.filled_by(64, day => stay(tag, "creek", i32(day), i32(day)))
  )
  expect records_of(all, 200).legs.of(AnimalId(1)).size == 1
}

test "it still does if the first of the mob to be listed had left it" {
  mob = List.filled_by(9, day => stay("", "creek", i32(day), i32(day)))
  var all = List.filled_by(20, n => mob.map(each => Stay { ..each, animal: "a{n}" })).flatten()
  all[4].paddock = "hospital"
  records = records_of(all, 200)
  for n in 2..20 { expect records.legs.of(AnimalId(n)).size == 1 }
}

test "a paddock that's spelled in two ways has one group, wherever the batches end" {
  all = ["Ridge", "Cañada", "CAN\u{303}ADA", "cañada", "ridge"].map(name => stay("A", name, 1, 2))
  expect records_of(all, each(1..=5)).groups.size == 2
}

test "it still does after an animal that joined the mob late" {
  mob = List.filled_by(9, day => stay("", "creek", i32(day), i32(day)))
  var all = List.filled_by(20, n => mob.map(each => Stay { ..each, animal: "a{n}" })).flatten()
  all.remove(94)
  all.remove(90)
  records = records_of(all, 200)
  for n in 11..20 { expect records.legs.of(AnimalId(n)).size == 1 }
}
