import ./helpers { records_of, stay }

test "stays that never end clash, however late one begins" {
  day = each(i32(5), stays.last_day - 1, stays.last_day)
  all = [
    stay("A", "creek", 0, stays.last_day, "Elm"),
    stay("A", "hill", day, stays.last_day, "Fir"),
  ]
  expect find_all(records_of(all)).map(clash => clash.day) == [day]
}

test "a visit of one day is no clash, even if another follows it" {
  home = stay("A", "creek", 0, stays.last_day, "Elm")
  expect find_all(records_of([home, stay("A", "yard", 5, 5, "Fir"), stay("A", "pen", 6, 6, "Fir")]))
    .is_empty()
}
