import ./helpers { Stay, World, records_of, stay }
import ./model
import ./stays { Day, Incubation }
import ./trace
import ./trials { Draw, Kind, Trial }

// Each animal is given a herd of its own, so that the herds show every animal's day.
fn check_against_model(trial: Trial) {
  Trial { since, linger, incubation, .. } = trial
  all = trial.all.map(each => Stay { ..each, herd: each.animal })
  records = records_of(all)
  sick = records.find_animal(trial.sick_tag()) else panic("the sick animal has a stay")
  found = find_herds(records, Assumption { sick, since, linger, incubation }).map(each => {
    "{records.herd_name(each.herd)} {each.first_exposed} {each.contact_count}"
  })

  expected = model.exposures(all, trial.sick_tag(), since, linger, incubation)
    .filter_map((tag, exposure) => {
      if exposure.links > 0 { "{tag} {exposure.day} 1" } else { none }
    })

  expect found.sorted() == expected.sorted()
}

test "it agrees with the model" (draw: Draw) {
  for trial in draw.trials() { check_against_model(trial) }
}

test "it agrees with the model in busy worlds, mobs and crowds" {
  for trial in each(Kind.all).trials() { check_against_model(trial) }
}

// This also checks the counts and days of herds that have many animals.
fn check_together(
  all: [Stay],
  start_days: [Day],
  lingers: [Linger],
  incubations: [Incubation] = [0],
  until: Day = stays.last_day,
  direct_only: Bool = false,
) {
  records = records_of(all)
  sick = records.find_animal(all[0].animal) else panic("the sick animal has a stay")
  choices = Choices { sick, start_days, lingers, incubations, until, direct_only }
  found = find_all_herds(records, choices)
  expect found.size == start_days.size * lingers.size * incubations.size
  for at, assumption in combinations(choices) {
    Assumption { since, linger, incubation, .. } = assumption
    direct = model.direct_contacts(all, all[0].animal, since, linger, until)
    var days = Map<Text, List<Int>>()
    for tag, exposure in model.exposures(all, all[0].animal, since, linger, incubation) {
      animal = records.find_animal(tag) else panic("a contact has a stay")
      herd = records.herd_name(records.animals[animal].herd)
      if exposure.links > 0 and exposure.day <= until and (direct.has(tag) or not direct_only) {
        days.get_or_insert(herd, []).push(exposure.day)
      }
    }

    expected = days.map((herd, own) => {
      (own.sorted()[0], -own.size, "{herd}", own.count(day => day + incubation <= until))
    })

    expect expected.sorted() == found[at].map(each => {
      name = "{records.herd_name(each.herd)}"
      (Int(each.first_exposed), -Int(each.contact_count), name, Int(each.contagious_count))
    })

    expect trace.find_contacts(records, assumption).herds == found[at]
  }
}

test "assumptions that are tried together each agree with the model" {
  for seed in 0..25 {
    check_together(helpers.mob_stays(u64(seed)), [12, 0, 25], [2, 0, 9, 2])
    check_together(World { seed: u64(seed), size: 120 }.stays(), [-30, 0], [30, 4, 1])
  }
}

test "a last day cuts each of them short, even if it's before some of their starts" {
  for seed in 0..25 {
    check_together(helpers.mob_stays(u64(seed)), [12, 0, 25], [2, 0, 9], until: i32(seed * 2 - 2))
    check_together(
      World { seed: u64(seed), size: 120 }.stays(),
      [-30, 0],
      [4, 1],
      until: i32(seed * 3 - 31),
    )
  }
}

test "incubations that are tried together each agree with the model" {
  for seed in 0..25 {
    until = if seed % 3 == 0 { stays.last_day } else { i32(seed * 2) }
    check_together(helpers.mob_stays(u64(seed)), [12, 0], [2, 0, 9], [5, seed % 2, 5], until)
    check_together(World { seed: u64(seed), size: 120 }.stays(), [-30], [30, 1], [0, 9], until)
  }
}

test "lingering periods that find the same contacts may differ in how many are contagious" {
  all = [
    stay("A", "creek", 0, 0),
    stay("B", "creek", 0, 0),
    stay("C", "creek", 2, 2),
    stay("A", "ridge", 9, 9),
    stay("C", "ridge", 9, 9),
  ]

  check_together(all, [0], [0, 1, 2, 3], [0, 5], until: i32(each(0..16)))
}

test "both searches can count and rank the herds by their direct contacts alone" {
  for seed in 0..40 {
    until = if seed % 3 == 0 { stays.last_day } else { i32(seed * 2 - 4) }
    mobs = helpers.mob_stays(u64(seed))
    check_together(mobs, [12, 0], [2, 0, 9], [5, 0], until, direct_only: true)
    world = World { seed: u64(seed), size: 120 }.stays()
    check_together(world, [-30, 0], [30, 4, 1], [seed % 2 * 9], until, direct_only: true)
    if seed < 10 {
      check_together(helpers.crowded_stays(u64(seed)), [-40], [0, 1, 2], direct_only: true)
    }
  }
}
