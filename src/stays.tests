fn days(first: Day, last: Day) -> Span { Span { first, last } }

test "ground is contaminated from the first contagious day until the lingering ends" {
  expect contaminated_days(days(10, 20), 5, 0) == days(10, 20)
  expect contaminated_days(days(10, 20), 15, 3) == days(15, 23)
  expect contaminated_days(days(10, 20), 20, 3) == days(20, 23)
}

test "ground that an animal left before it was contagious is clean" {
  expect contaminated_days(days(10, 20), 21, 30) is none
}

test "lingering ends with the calendar" {
  expect contaminated_days(days(10, last_day), 0, 1) == days(10, last_day)
  expect contaminated_days(days(first_day, first_day), first_day, Int.max_value())
    == days(first_day, last_day)
}

test "days cover the whole calendar" {
  expect "{date_of(first_day)} {date_of(0)} {date_of(last_day)}"
    == "0000-01-01 1970-01-01 9999-12-31"
}

test "an incubation may end on the calendar's last day, but no later" {
  expect onset(10, 0) == 10 and onset(10, 7) == 17
  expect onset(last_day - 7, 7) == last_day and onset(last_day - 7, 8) is none
  expect onset(each(first_day, last_day), Int.max_value()) is none
}
