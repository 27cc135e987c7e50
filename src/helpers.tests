import random
import unicode
import ./batch { Batch, Row }
import ./records { AnimalId, Builder, GroupId, Records }
import ./stays { Day, Span }

pub data Stay { animal: Text, herd: Text, paddock: Text, first: Day, last: Day }

pub fn stay(animal: Str, paddock: Str, first: Day, last: Day, herd: Str = "herd") -> Stay {
  Stay { animal, herd, paddock, first, last }
}

pub fn records_of(all: [Stay], batch_size: Size = 40) -> Records {
  var builder = Builder.new()
  for part in all.chunks(batch_size) {
    var rows = Batch.new()
    for each in part {
      days = Span { first: each.first, last: each.last }
      rows.add(Row { animal: each.animal, herd: each.herd, paddock: each.paddock, stay: days })
    }

    builder.add(rows)
  }

  builder.finish()
}

pub const header = "animal,herd,paddock,arrived,left\n"

pub fn file_of(all: [Stay]) -> Text {
  rows = all.map(each => {
    dates = "{stays.date_of(each.first)},{stays.date_of(each.last)}"
    "{each.animal},{each.herd},{each.paddock},{dates}\n"
  })

  header + rows.join("")
}

// Returns a line for each stay, in the order of the rows. It has the herd that the animal ends in.
pub fn describe(records: Records) -> List<Text> {
  var rows = List<(u32, Int, Text)>()
  for id: GroupId, group in records.groups {
    dates = "{stays.date_of(group.stay.first)}|{stays.date_of(group.stay.last)}"
    for member in records.legs.candidates(id).filter(each => each.is_in(id)) {
      names = "{records.tag(member.animal)}|{records.herd_name(member.animal.herd)}"
      rows.push((member.turn, Int(id), "{names}|{records.paddock_name(group.paddock)}|{dates}"))
    }
  }

  rows.sorted().map(row => row.2)
}

// Returns the stays, each with the herd of its own row.
pub fn stays_in(records: Records) -> Set<Stay> {
  var all = Set<Stay>()
  for id: AnimalId, _ in records.animals {
    for leg in records.legs.of(id) {
      for group in records.groups[leg.first..leg.end()] {
        (paddock, herd) = (records.paddock_name(group.paddock), records.herd_name(leg.herd))
        all.add(stay(records.tag(id), paddock, group.stay.first, group.stay.last, herd))
      }
    }
  }

  all
}

pub data World { seed: u64, size: u8 }

// Makes up stays for a few animals, in a few paddocks, over some weeks on both sides of day 0. Some
// move together, some are in two places at once, and some never leave.
pub fn World.stays(self) -> List<Stay> {
  var rng = random.new(@seed), all = List<Stay>()
  animal_count = 2 + rng.below(25)
  paddock_count = 1 + rng.below(8)
  day_count = 1 + rng.below(120)
  for _ in 0..=Int(@size) / 4 {
    paddock = "p{rng.below(paddock_count)}"
    first = i32(rng.below(day_count) - 30)
    length = rng.below(if rng.below(4) == 0 { 30 } else { 4 })
    last = if rng.below(30) == 0 { stays.last_day } else { i32(first + length) }
    for _ in 0..=rng.below(2) * rng.below(3) {
      all.push(stay("a{rng.below(animal_count)}", paddock, first, last, "h{rng.below(4)}"))
    }
  }

  rng.shuffle(edit all)
  all
}

// Makes up a few mobs' moves, and lists them animal by animal. Some animals miss a move, leave for
// a paddock of their own or join another mob, and a few have their stays listed backward.
pub fn mob_stays(seed: u64, move_count: Size = 8) -> List<Stay> {
  var rng = random.new(seed), mobs = List<List<Stay>>(), all = List<Stay>()
  for _ in 0..2 + rng.below(3) {
    var moves = List<Stay>(), first = rng.below(3)
    for _ in 0..move_count {
      last = first + rng.below(9)
      moves.push(stay("", "p{rng.below(7)}", i32(first), i32(last)))
      first = last + rng.below(2)
    }

    mobs.push(moves)
  }

  for number in 0..4 + rng.below(14) {
    var mob = rng.below(mobs.size), own = List<Stay>()
    for at in 0..move_count {
      var next = Stay { ..mobs[mob][at], animal: "a{number}", herd: "h{mob}" }
      match rng.below(3 * move_count) {
        0 => continue
        1 => next.paddock = "pen{rng.below(2)}"
        2 => mob = rng.below(mobs.size)
        else => {}
      }

      own.push(next)
    }

    if rng.below(8) == 0 { own.reverse() }
    all.append(own)
  }

  all
}

// Makes up stays for a few animals that often change hands. Each stay begins within a day or two of
// the end of the last. A few have a shorter one inside them, or never end.
pub fn sale_stays(seed: u64) -> List<Stay> {
  var rng = random.new(seed), all = List<Stay>()
  for number in 0..=rng.below(3) {
    var first = 0, herd = rng.below(3)
    for _ in 0..=rng.below(7) {
      last = first + rng.below(6)
      left = if rng.below(15) == 0 { stays.last_day } else { i32(last) }
      all.push(stay("a{number}", "p{rng.below(2)}", i32(first), left, "h{herd}"))
      first = if rng.below(8) == 0 { first + 1 } else { last - 1 + rng.below(4) }
      if rng.below(2) == 0 { herd = rng.below(3) }
    }
  }

  all
}

// A world in which the first animal exposes a crowd on day -40, and many short stays on the next
// day make it worth looking for the few that are left.
pub fn crowded_stays(seed: u64) -> List<Stay> {
  all = World { seed, size: 80 }.stays()
  crowd = List.filled_by(40, n => stay("a{n + 6}", "yard", -40, -40))
  passing = List.filled_by(50, n => stay("a6", "pen{n}", -39, -39))
  [stay(all[0].animal, "yard", -40, -40)] + crowd + passing + all
}

pub const invisible_chars = "\u{ad}\u{200b}\u{200c}\u{200d}\u{200e}\u{200f}\u{202a}\u{202b}\u{202c}\u{202d}\u{202e}\u{2060}\u{feff}"

pub const white_space =
  " \t\n\u{b}\u{c}\r\u{85}\u{a0}\u{1680}\u{2000}\u{200a}\u{2028}\u{2029}\u{202f}\u{205f}\u{3000}"

// What's left of a name without its invisible characters and its extra spaces.
pub fn tidied(name: Str) -> Text {
  var text = "{name}"
  for char in invisible_chars.chars { text = text.replace("{char}", "") }
  unicode.words(text).join(" ")
}

// Spells a name in another way that has to match. Half the time, it only adds plain spaces.
pub fn respelled(name: Str, edit rng: random.Rng) -> Text {
  is_plain = rng.below(2) == 0
  spaces = (if is_plain { " " } else { white_space }).char_list()
  invisible = invisible_chars.char_list()
  var text = ""
  for char in "{" ".repeat(rng.below(2))}{name}{" ".repeat(rng.below(2))}".chars {
    for _ in 0..=(if char == ' ' { rng.below(3) } else { 0 }) {
      if not is_plain and rng.below(3) == 0 { text.push_char(invisible[rng.below(invisible.size)]) }
      text.push_char(if char == ' ' { spaces[rng.below(spaces.size)] } else { char })
    }
  }

  text
}

pub table SampleRow | text: Str {
  plain             | "A1,Alder,Creek,2026-03-01,2026-03-09\n"
  windows           | "B1,Birch,Cañada,2026-03-09,\r\n"
  quoted            | "C1,\"Cedar \"\"C\"\"\",\"Two\nlines\",2026-03-09,\n"
  empty             | "\n"
  commas            | ",,,,\n"
}
