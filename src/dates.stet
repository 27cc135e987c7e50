// Reads a date several times faster than time.Date.parse, and accepts just the same ones.
import ./stays { Day }

// The days in a year before each month from January, and in the whole year.
const month_starts: [[i32; 13]; 2] = [
  [0, 31, 59, 90, 120, 151, 181, 212, 243, 273, 304, 334, 365],
  [0, 31, 60, 91, 121, 152, 182, 213, 244, 274, 305, 335, 366],
]

// Reads YYYY-MM-DD.
pub inline fn parse(text: [u8]) -> Day? {
  if text.size != 10 or text[4] != '-' or text[7] != '-' { return none }
  joined = u64(text.load_le32(0)) | (u64(text.load_le16(5)) << 32) | (u64(text.load_le16(8)) << 48)

  // A digit's byte is now 0 to 9, and only those stay below 16 when 6 is added.
  digits = joined ^ 0x3030_3030_3030_3030
  if (digits | (digits +% 0x0606_0606_0606_0606)) & 0xf0f0_f0f0_f0f0_f0f0 != 0 { return none }

  // Every other byte now has the value of two digits.
  pairs = digits *% 10 +% (digits >> 8)
  (century, year) = (Int(u8.wrap(pairs)), Int(u8.wrap(pairs >> 16)))
  (month, day) = (Int(u8.wrap(pairs >> 32)), Int(u8.wrap(pairs >> 48)))
  if not 1 <= month <= 12 or day < 1 { return none }
  is_leap = (if year == 0 { century } else { year }) % 4 == 0
  starts = month_starts[Int(is_leap)]
  day_of_year = starts[month - 1] + day - 1
  if day_of_year >= starts[month] { return none }

  // This counts the leap years from year 0 to this one, and then leaves this one out.
  leap_days = 24 * century + century / 4 + year / 4 + 1 - Int(is_leap)
  i32(stays.first_day + 365 * (100 * century + year) + leap_days + day_of_year)
}
