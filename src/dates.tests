import time

fn check(text: [u8]) {
  expect parse(text) == time.Date.parse(text).map(date => stays.day_of(date))
}

test "it agrees with the library around the end of February and of the year, in every year" {
  for year in 0..=9999 {
    for day in ["01-01", "02-28", "02-29", "02-30", "03-01", "12-31"] {
      check("{year.zero_pad(4)}-{day}")
    }
  }
}

test "it agrees with the library for every month and day" {
  for year in [0, 1900, 2024, 2025] {
    for n in 0..10_000 {
      check("{year.zero_pad(4)}-{(n / 100).zero_pad(2)}-{(n % 100).zero_pad(2)}")
    }
  }
}

test "it agrees with the library when any byte is changed, added or lost" {
  for at in 0..10 {
    for byte in 0..256 {
      var text = copy "2024-10-19".bytes
      text.insert(at, u8(byte))
      check(text)
      text.remove(at + 1)
      check(text)
      text.remove(at)
      check(text)
    }
  }
}
