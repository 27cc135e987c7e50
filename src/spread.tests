import ./helpers { Stay, World, records_of }
import ./model

// Each animal is given a herd of its own, so that the herds show every animal's day.
fn check_against_model(given: [Stay], since: Int, linger: Linger) {
  all = given.map(each => Stay { ..each, herd: each.animal })
  records = records_of(all)
  sick = records.find_animal(all[0].animal) else panic("the sick animal has a stay")
  index = Index.new(records.groups, records.paddock_count())
  found = find_herds(records, index, Assumption { sick, since: i32(since), linger }).map(each => {
    "{records.herd_name(each.herd)} {each.first_exposed} {each.contact_count}"
  })

  expected = model.exposures(all, all[0].animal, since, linger).filter_map((tag, exposure) => {
    if exposure.links > 0 { "{tag} {exposure.day} 1" } else { none }
  })

  expect found.sorted() == expected.sorted()
}

test "it agrees with the model" (world: World, since: u8, linger: u8) {
  check_against_model(world.stays(), Int(since % 80) - 35, linger % 40)
}

test "it agrees with the model in busy worlds" {
  for seed in 0..300 {
    all = World { seed: u64(seed), size: 200 }.stays()
    check_against_model(all, seed % 50 - 35, seed % 4 * (seed % 7))
  }
}

test "it agrees with the model when mobs are listed animal by animal" {
  for seed in 0..120 {
    check_against_model(helpers.mob_stays(u64(seed)), seed % 5 * 6, seed % 3 * (seed % 7))
  }
}

test "it agrees with the model once few animals are left to expose" {
  for seed in 0..40 {
    check_against_model(helpers.crowded_stays(u64(seed)), -40, seed % 3)
  }
}
