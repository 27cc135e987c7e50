// A tag that's in two herds at once refuses the run.
import random
import server/scenarios { CommandResult, run_command, write_file }
import ../helpers { header }
import ../main { check_report, with_tool }
import ../model
import ../stays

const clash_advice = "pasture: give the animals different tags, or correct the dates of the sale\n"

test "a tag that two ranches use at once is refused" with scenarios {
  with_tool(() => {
    write_file("cedar.csv", header + "S1,Cedar,Creek,2026-03-01,2026-03-10\n")
    write_file(
      "alder.csv",
      header + "101,Alder,Creek,2026-03-05,2026-03-12\n101,Alder,Alder home,2026-03-12,\n",
    )
    write_file(
      "birch.csv",
      header + "101,Birch,Birch home,2026-04-01,\n102,Birch,Birch home,2026-04-01,\n",
    )
    expect run_command("cedar.csv alder.csv birch.csv --sick S1 --linger 0") == CommandResult {
      exit_code: 1,
      stderr: "pasture: 1 tag is in two herds at once for two days or more\n"
        + "pasture: \"101\" is in both \"Alder\" and \"Birch\" on 2026-04-01\n"
        + clash_advice,
    }
  })
}

test "two shared days are enough, even with --herds-only and far from the trace" with scenarios {
  input = header
    + "K77,Elm,Elm home,2026-01-01,2026-01-11\n"
    + "K77,Elm,Elm pen,2026-01-05,2026-01-06\n"
    + "S1,Cedar,Creek,2026-03-01,2026-03-10\n"
    + "K77,Fir,Fir hill,2026-02-01,2026-02-20\n"
    + "k77,Fir,Fir home,2026-01-10,2026-01-31\n"
  with_tool(() => {
    expect run_command("- --sick S1 --linger 0 --herds-only", input: input) == CommandResult {
      exit_code: 1,
      stderr: "pasture: 1 tag is in two herds at once for two days or more\n"
        + "pasture: \"K77\" is in both \"Elm\" and \"Fir\" on 2026-01-10\n"
        + clash_advice,
    }
  })
}

test "a sale keeps its chain, and a bull may be lent and come back" with scenarios {
  input = header
    + "S1,Cedar,Creek,2026-03-01,2026-03-10\n"
    + "101,Alder,Creek,2026-03-05,2026-03-12\n"
    + "101,Birch,Birch home,2026-03-12,\n"
    + "102,Birch,Birch home,2026-02-01,\n"
    + "X9,Dogwood,Dogwood home,2026-01-01,2026-03-20\n"
    + "X9,Birch,Birch home,2026-03-20,2026-04-20\n"
    + "X9,Dogwood,Dogwood home,2026-04-20,\n"
    + "X9,DOGWOOD,Ridge,2026-05-01,2026-05-09\n"
  report = """
    Sick animal: S1, of Cedar
    Assuming: contagious from 2026-03-01, and lingering for 0 days
    3 possible contacts in 2 herds, earliest exposure first.

    herd     first exposed  contacts  herd size
    Birch    2026-03-05            2          2
    Dogwood  2026-03-20            1          1

    herd     animal  exposed     chain
    Birch    101     2026-03-05  S1 > 101 (Creek, 2026-03-05)
    Birch    102     2026-03-12  S1 > 101 (Creek, 2026-03-05) > 102 (Birch home, 2026-03-12)
    Dogwood  X9      2026-03-20  S1 > 101 (Creek, 2026-03-05) > X9 (Birch home, 2026-03-20)

    """
  check_report("- --sick S1 --linger 0", report, input)
}

test "respelling a tag doesn't hide a clash, and respelling a herd doesn't make one"
    with scenarios {
  start = header + "UK 1,Elm Farm,Creek,2026-03-01,\n"
  command = "demo - --sick A1 --linger 0"
  with_tool(() => {
    expect run_command(command, input: start + "uk  1\u{200e},Fir,Hill,2026-03-02,\n").stderr
      .contains(`"UK 1" is in both "Elm Farm" and "Fir" on 2026-03-02`)
    expect run_command(command, input: start + "UK 1,elm\u{a0}farm,Hill,2026-03-02,\n").exit_code
      == 0
  })
}

test "every clashing tag is counted, and the first 20 are shown" with scenarios {
  count = each(20, 21)
  rows = List.filled_by(count, n => "T{n},Elm,P,2026-03-01,\nT{n},Fir,P,2026-03-01,\n")
  shown =
    List.filled_by(20, n => "pasture: \"T{n}\" is in both \"Elm\" and \"Fir\" on 2026-03-01\n")
  with_tool(() => {
    expect run_command("- --sick T0 --linger 0", input: header + rows.join("")) == CommandResult {
      exit_code: 1,
      stderr: "pasture: {count} tags are in two herds at once for two days or more\n"
        + shown.join("")
        + (if count == 21 { "pasture: and 1 more\n" } else { "" })
        + clash_advice,
    }
  })
}

test "a bad row is reported before a clash, even from a later file" with scenarios {
  with_tool(() => {
    write_file("clash", header + "B3,Elm,Creek,2026-03-01,\n")
    write_file("bad", header + "E1,Elm,,2026-03-01,\n")
    expect run_command("demo clash bad --sick A1 --linger 0")
      == CommandResult { exit_code: 1, stderr: "pasture: bad:2: \"paddock\" is blank\n" }
  })
}

test "a run is refused just if tags clash, however the rows are ordered and filed" (
  seed: u64,
  has_mobs: Bool,
  is_shuffled: Bool,
  is_herds_only: Bool,
) with scenarios {
  var rng = random.new(seed)
  var all = if has_mobs { helpers.mob_stays(seed) } else { helpers.sale_stays(seed) }
  if is_shuffled { rng.shuffle(edit all) }
  expected = model.clashes(all)
  tags =
    Set.of(all.map(each => each.animal)).filter(tag => expected.any(each => each.animal == tag))
  with_tool(() => {
    write_file("sick", header + "S1,Cedar,Creek,2026-03-01,\n")
    var command = "sick --sick S1 --linger 0{if is_herds_only { " --herds-only" } else { "" }}"
    for number, rows in all.chunks(1 + all.size / (1 + rng.below(4))) {
      write_file("list{number}", helpers.file_of(rows))
      command.add(" list{number}")
    }

    result = run_command(command)
    if tags.is_empty() {
      expect result.exit_code == 0 and result.stderr == ""
      return
    }

    lines = result.stderr.lines()
    expect result.exit_code == 1 and result.stdout == ""
    expect lines[0].starts_with("pasture: {tags.size} tag") and lines.size == tags.size + 2
    for at, tag in tags {
      true_lines = expected.filter(each => each.animal == tag).map(each => {
        herds = "\"{each.herd}\" and \"{each.other_herd}\""
        "pasture: \"{tag}\" is in both {herds} on {stays.date_of(i32(each.day))}"
      })

      expect true_lines.has(lines[at + 1])
    }
  })
}
