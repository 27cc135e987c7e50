// These tests run the real main on a simulated machine.
import random
import server/scenarios { CommandResult, run_command, start_command, write_file }
import ./helpers { header }
import ./model

const demo: [u8] = embed "../demo/stays.csv"

fn with_tool(scene: fn()) {
  scenarios.run(main, autostart: false, () => {
    write_file("demo", demo)
    scene()
  })
}

// Runs the command, and expects just this report.
fn check_report(command: Str, report: Str, input: Str = "") {
  with_tool(() => {
    expect run_command(command, input: input) == CommandResult { stdout: report }
  })
}

test "it prints the herds, and then each contact with its chain" with scenarios {
  report = """
    Sick animal: A1, of Alder
    Assuming: contagious from 2026-03-04, and lingering for 2 days
    4 possible contacts in 2 herds, earliest exposure first.

    herd     first exposed  contacts  herd size
    Birch    2026-03-08            2          3
    Dogwood  2026-03-27            2          2

    herd     animal  exposed     chain
    Birch    B1      2026-03-08  A1 > B1 (Creek, 2026-03-08)
    Birch    B2      2026-03-08  A1 > B2 (Creek, 2026-03-08)
    Dogwood  D1      2026-03-27  A1 > B1 (Creek, 2026-03-08) > D1 (Ridge, 2026-03-27)
    Dogwood  D2      2026-04-06  A1 > B1 (Creek, 2026-03-08) > D1 (Ridge, 2026-03-27) > D2 (Dogwood home, 2026-04-06)

    """
  check_report("demo --sick a1 --since 2026-03-04 --linger 2", report)
}

test "--herds-only leaves out the chains" with scenarios {
  with_tool(() => {
    expect run_command("demo --sick D1 --linger 0 --herds-only").stdout == """
      Sick animal: D1, of Dogwood
      Assuming: contagious from 2026-03-27, and lingering for 0 days
      1 possible contact in 1 herd, earliest exposure first.

      herd     first exposed  contacts  herd size
      Dogwood  2026-04-06            1          2

      """
  })
}

test "several assumptions give what separate runs do" with scenarios {
  start = "demo --sick A1{each("", " --herds-only")}"
  days = each(["2026-02-01", "2026-03-09"], ["2026-03-09", "2026-02-01"])
  with_tool(() => {
    var reports = List<Text>()
    for since in days {
      for linger in [2, 0] {
        reports.push(run_command("{start} --since {since} --linger {linger}").stdout)
      }
    }

    expect run_command("{start} --since {days[0]} --since {days[1]} --linger 2 --linger 0")
      == CommandResult { stdout: reports.join("\n") }
  })
}

test "with no --since, the trace starts at the sick animal's first stay" with scenarios {
  with_tool(() => {
    output = run_command("demo --sick A1 --linger 0").stdout
    expect output.contains("contagious from 2026-02-01")
    expect output.contains("A1 > A2 (Alder home, 2026-02-01)\n")
  })
}

test "it says so if there's no contact, or no stay to trace from" with scenarios {
  lone = header + "A,H,P,2026-03-01,2026-03-02\n"
  with_tool(() => {
    expect run_command("demo --sick B3 --linger 1").stdout == """
      Sick animal: B3, of Birch
      Assuming: contagious from 2026-02-01, and lingering for 1 day
      No possible contacts.

      """
    expect run_command("demo --sick A1 --linger 9 --since 2026-03-11").stdout
      .ends_with("but the sick animal has no recorded stay on or after that day.\n")
    expect run_command("- --sick A --linger 0 --since 2026-03-02", input: lone).stdout
      .ends_with("No possible contacts.\n")
  })
}

test "ranches' files are joined, whatever their columns and line endings" with scenarios {
  with_tool(() => {
    other = "\u{feff}Herd,Animal,Arrived,Left,Paddock\r\n牧場,É1,2026-05-01,,BIRCH HOME\r\n"
    expect run_command("demo - --sick B3 --linger 0", input: other).stdout.ends_with("""
      herd  animal  exposed     chain
      牧場  É1      2026-05-01  B3 > É1 (Birch home, 2026-05-01)

      """)
  })
}

test "a bad record or an unknown animal gives 1, and no trace" with scenarios {
  with_tool(() => {
    write_file("bad", header + "E1,Elm,Creek,2026-03-09,2026-03-01\n")
    expect run_command("demo bad --sick A1 --linger 0")
      == CommandResult { exit_code: 1, stderr: "pasture: bad:2: \"left\" is before \"arrived\"\n" }
    expect run_command("- --sick A1 --linger 0", input: header + "E1,Elm,Creek,2026-03-09,\n")
      == CommandResult { exit_code: 1, stderr: "pasture: no stay is recorded for \"A1\"\n" }
  })
}

test "a missing file gives 2" with scenarios {
  with_tool(() => {
    expect run_command("demo x --sick A1 --linger 0")
      == CommandResult { exit_code: 2, stderr: "pasture: \"x\": no such file or folder\n" }
  })
}

test "a wrong command line gives 2" with scenarios {
  arguments = each(
    "demo --sick A1",
    "demo --linger 0",
    "--sick A1 --linger 0",
    "demo --sick A1 --linger -1",
    "demo --sick A1 --linger 0 --since 2026-02-30",
  )

  with_tool(() => {
    result = run_command(arguments)
    expect result.exit_code == 2 and result.stdout == ""
  })
}

test "a second sick animal is refused, and doesn't replace the first" with scenarios {
  with_tool(() => {
    expect run_command("demo --sick A1 --sick B3 --linger 2")
      == CommandResult { exit_code: 2, stderr: "pasture: --sick was given twice (see --help)\n" }
  })
}

test "asking for help prints it, and gives 0" with scenarios {
  arguments = each("--help", "-h", "demo --sick A1 --linger 0 --help")
  with_tool(() => {
    result = run_command(arguments)
    expect result.exit_code == 0 and result.stderr == ""
    expect result.stdout.starts_with("usage: pasture [options] FILE...\nFinds the cattle")
    expect result.stdout.ends_with("\n  -h, --help\n")
  })
}

test "a reader that goes away ends the tool with 141" with scenarios {
  arguments = each("demo --sick A1 --linger 0", "--help")
  with_tool(() => {
    process = start_command(arguments)
    process.close_output()
    expect process.wait_for_exit(1m) == 141
  })
}

const header_with_notes = "animal,herd,paddock,arrived,left,notes\n"

test "ditto marks that would swallow a row are refused" with scenarios {
  input = header_with_notes
    + "A1,Alder,Creek,2026-03-01,2026-03-10,lame\n"
    + "A2,Alder,Ridge,2026-03-01,2026-03-10,\"\n"
    + "B1,Birch,Creek,2026-03-05,2026-03-12,\"\n"
  with_tool(() => {
    write_file("stays.csv", input)
    expect run_command("stays.csv --sick A1 --linger 0") == CommandResult {
      exit_code: 1,
      stderr: "pasture: stays.csv:3: the row runs over several lines and may have swallowed "
        + "another, so look for a stray quote mark (\")\n",
    }
  })
}

test "a note may have several lines and a few commas, or one line and many" with scenarios {
  input = header_with_notes
    + "A1,Alder,Creek,2026-03-01,2026-03-10,\"lame, thin, coughing,\noff feed, slow\"\n"
    + "B1,Birch,Creek,2026-03-05,2026-03-12,\"red, horned, calm, bred, tagged, weighed, dosed\"\n"
  report = """
    Sick animal: A1, of Alder
    Assuming: contagious from 2026-03-01, and lingering for 0 days
    1 possible contact in 1 herd, earliest exposure first.

    herd   first exposed  contacts  herd size
    Birch  2026-03-05            1          1

    """
  check_report("- --sick A1 --linger 0 --herds-only", report, input)
}

test "a paddock is the same despite extra spaces and invisible characters" with scenarios {
  input = header
    + "A1,Alder,North Creek,2026-03-01,2026-03-10\n"
    + "B1,Birch,North  Creek,2026-03-05,2026-03-12\n"
    + "C1,Cedar,north\u{a0}creek,2026-03-06,2026-03-12\n"
    + "D1,Dogwood,\u{200b} North \u{200b} Cre\u{ad}ek\u{feff},2026-03-07,2026-03-12\n"
    + "E1,Elm,NorthCreek,2026-03-07,2026-03-12\n"
    + "F1,Fir,North\u{200b}Creek,2026-03-07,2026-03-12\n"
    + "G1,Gum,North-Creek,2026-03-07,2026-03-12\n"
  report = """
    Sick animal: A1, of Alder
    Assuming: contagious from 2026-03-01, and lingering for 0 days
    3 possible contacts in 3 herds, earliest exposure first.

    herd     first exposed  contacts  herd size
    Birch    2026-03-05            1          1
    Cedar    2026-03-06            1          1
    Dogwood  2026-03-07            1          1

    herd     animal  exposed     chain
    Birch    B1      2026-03-05  A1 > B1 (North Creek, 2026-03-05)
    Cedar    C1      2026-03-06  A1 > C1 (North Creek, 2026-03-06)
    Dogwood  D1      2026-03-07  A1 > D1 (North Creek, 2026-03-07)

    """
  check_report("- --sick A1 --linger 0", report, input)
}

test "so are a tag, a herd and the --sick tag, which are printed as first spelled" with scenarios {
  input = header
    + "UK 1,Alder,Creek,2026-03-01,2026-03-10\n"
    + "UK 2,Birch  Farm,Creek,2026-03-05,2026-03-12\n"
    + "UK\t2\u{2060},Birch Farm,Ridge,2026-03-10,2026-03-20\n"
    + "UK 3,Birch\u{a0}Farm,Ridge,2026-03-18,2026-03-25\n"
  report = """
    Sick animal: UK 1, of Alder
    Assuming: contagious from 2026-03-01, and lingering for 0 days
    2 possible contacts in 1 herd, earliest exposure first.

    herd         first exposed  contacts  herd size
    Birch  Farm  2026-03-05            2          2

    herd         animal  exposed     chain
    Birch  Farm  UK 2    2026-03-05  UK 1 > UK 2 (Creek, 2026-03-05)
    Birch  Farm  UK 3    2026-03-18  UK 1 > UK 2 (Creek, 2026-03-05) > UK 3 (Ridge, 2026-03-18)

    """
  check_report("- --sick '\u{202a}UK\u{a0} 1\u{202c}' --linger 0", report, input)
}

test "a tag of only spaces and invisible characters is blank" with scenarios {
  input = header
    + "A1,Alder,Creek,2026-03-01,2026-03-10\n"
    + "\u{200b} \u{200b},Alder,Creek,2026-03-01,2026-03-10\n"
  with_tool(() => {
    write_file("stays.csv", input)
    expect run_command("stays.csv --sick A1 --linger 0")
      == CommandResult { exit_code: 1, stderr: "pasture: stays.csv:3: \"animal\" is blank\n" }
  })
}

const clash_advice = "pasture: give the animals different tags, or correct the dates of the sale\n"

test "a tag that two ranches use at once is refused" with scenarios {
  with_tool(() => {
    write_file("cedar.csv", header + "S1,Cedar,Creek,2026-03-01,2026-03-10\n")
    write_file(
      "alder.csv",
      header + "101,Alder,Creek,2026-03-05,2026-03-12\n101,Alder,Alder home,2026-03-12,\n",
    )
    write_file(
      "birch.csv",
      header + "101,Birch,Birch home,2026-04-01,\n102,Birch,Birch home,2026-04-01,\n",
    )
    expect run_command("cedar.csv alder.csv birch.csv --sick S1 --linger 0") == CommandResult {
      exit_code: 1,
      stderr: "pasture: 1 tag is in two herds at once for two days or more\n"
        + "pasture: \"101\" is in both \"Alder\" and \"Birch\" on 2026-04-01\n"
        + clash_advice,
    }
  })
}

test "two shared days are enough, even with --herds-only and far from the trace" with scenarios {
  input = header
    + "K77,Elm,Elm home,2026-01-01,2026-01-11\n"
    + "K77,Elm,Elm pen,2026-01-05,2026-01-06\n"
    + "S1,Cedar,Creek,2026-03-01,2026-03-10\n"
    + "K77,Fir,Fir hill,2026-02-01,2026-02-20\n"
    + "k77,Fir,Fir home,2026-01-10,2026-01-31\n"
  with_tool(() => {
    expect run_command("- --sick S1 --linger 0 --herds-only", input: input) == CommandResult {
      exit_code: 1,
      stderr: "pasture: 1 tag is in two herds at once for two days or more\n"
        + "pasture: \"K77\" is in both \"Elm\" and \"Fir\" on 2026-01-10\n"
        + clash_advice,
    }
  })
}

test "a sale keeps its chain, and a bull may be lent and come back" with scenarios {
  input = header
    + "S1,Cedar,Creek,2026-03-01,2026-03-10\n"
    + "101,Alder,Creek,2026-03-05,2026-03-12\n"
    + "101,Birch,Birch home,2026-03-12,\n"
    + "102,Birch,Birch home,2026-02-01,\n"
    + "X9,Dogwood,Dogwood home,2026-01-01,2026-03-20\n"
    + "X9,Birch,Birch home,2026-03-20,2026-04-20\n"
    + "X9,Dogwood,Dogwood home,2026-04-20,\n"
    + "X9,DOGWOOD,Ridge,2026-05-01,2026-05-09\n"
  report = """
    Sick animal: S1, of Cedar
    Assuming: contagious from 2026-03-01, and lingering for 0 days
    3 possible contacts in 2 herds, earliest exposure first.

    herd     first exposed  contacts  herd size
    Birch    2026-03-05            2          2
    Dogwood  2026-03-20            1          1

    herd     animal  exposed     chain
    Birch    101     2026-03-05  S1 > 101 (Creek, 2026-03-05)
    Birch    102     2026-03-12  S1 > 101 (Creek, 2026-03-05) > 102 (Birch home, 2026-03-12)
    Dogwood  X9      2026-03-20  S1 > 101 (Creek, 2026-03-05) > X9 (Birch home, 2026-03-20)

    """
  check_report("- --sick S1 --linger 0", report, input)
}

test "a run is refused just if tags clash, however the rows are ordered and filed" (
  seed: u64,
  has_mobs: Bool,
  is_shuffled: Bool,
  is_herds_only: Bool,
) with scenarios {
  var rng = random.new(seed)
  var all = if has_mobs { helpers.mob_stays(seed) } else { helpers.sale_stays(seed) }
  if is_shuffled { rng.shuffle(edit all) }
  expected = model.clashes(all)
  tags =
    Set.of(all.map(each => each.animal)).filter(tag => expected.any(each => each.animal == tag))
  with_tool(() => {
    write_file("sick", header + "S1,Cedar,Creek,2026-03-01,\n")
    var command = "sick --sick S1 --linger 0{if is_herds_only { " --herds-only" } else { "" }}"
    for number, rows in all.chunks(1 + all.size / (1 + rng.below(4))) {
      write_file("list{number}", helpers.file_of(rows))
      command.add(" list{number}")
    }

    result = run_command(command)
    if tags.is_empty() {
      expect result.exit_code == 0 and result.stderr == ""
      return
    }

    lines = result.stderr.lines()
    expect result.exit_code == 1 and result.stdout == ""
    expect lines[0].starts_with("pasture: {tags.size} tag") and lines.size == tags.size + 2
    for at, tag in tags {
      true_lines = expected.filter(each => each.animal == tag).map(each => {
        herds = "\"{each.herd}\" and \"{each.other_herd}\""
        "pasture: \"{tag}\" is in both {herds} on {stays.date_of(i32(each.day))}"
      })

      expect true_lines.has(lines[at + 1])
    }
  })
}

test "every clashing tag is counted, and the first 20 are shown" with scenarios {
  count = each(20, 21)
  rows = List.filled_by(count, n => "T{n},Elm,P,2026-03-01,\nT{n},Fir,P,2026-03-01,\n")
  shown =
    List.filled_by(20, n => "pasture: \"T{n}\" is in both \"Elm\" and \"Fir\" on 2026-03-01\n")
  with_tool(() => {
    expect run_command("- --sick T0 --linger 0", input: header + rows.join("")) == CommandResult {
      exit_code: 1,
      stderr: "pasture: {count} tags are in two herds at once for two days or more\n"
        + shown.join("")
        + (if count == 21 { "pasture: and 1 more\n" } else { "" })
        + clash_advice,
    }
  })
}

test "a bad row is reported before a clash, even from a later file" with scenarios {
  with_tool(() => {
    write_file("clash", header + "B3,Elm,Creek,2026-03-01,\n")
    write_file("bad", header + "E1,Elm,,2026-03-01,\n")
    expect run_command("demo clash bad --sick A1 --linger 0")
      == CommandResult { exit_code: 1, stderr: "pasture: bad:2: \"paddock\" is blank\n" }
  })
}

test "respelling a tag doesn't hide a clash, and respelling a herd doesn't make one"
    with scenarios {
  start = header + "UK 1,Elm Farm,Creek,2026-03-01,\n"
  command = "demo - --sick A1 --linger 0"
  with_tool(() => {
    expect run_command(command, input: start + "uk  1\u{200e},Fir,Hill,2026-03-02,\n").stderr
      .contains(`"UK 1" is in both "Elm Farm" and "Fir" on 2026-03-02`)
    expect run_command(command, input: start + "UK 1,elm\u{a0}farm,Hill,2026-03-02,\n").exit_code
      == 0
  })
}

const creek_stays = """
  animal,herd,paddock,arrived,left
  S1,Alder,Creek,2026-03-01,2026-03-10
  B1,Birch,Creek,2026-03-05,2026-03-12
  B1,Birch,Birch home,2026-03-13,
  B2,Birch,Birch home,2026-01-01,
  C1,Cedar,Creek,2026-03-14,2026-03-15
  C1,Cedar,Cedar home,2026-03-16,
  C2,Cedar,Cedar home,2026-01-01,

  """

test "an exposure on the last day counts, and an animal that's sold later is in its buyer's herd"
    with scenarios {
  input = """
    animal,herd,paddock,arrived,left
    S1,Alder,Creek,2026-03-01,2026-03-10
    B1,Birch,Creek,2026-03-05,2026-03-12
    B1,Birch,Birch home,2026-03-13,2026-04-01
    B2,Birch,Birch home,2026-03-20,
    B3,Birch,Birch home,2026-03-21,
    B1,Dogwood,Dogwood home,2026-04-01,
    D1,Dogwood,Dogwood home,2026-01-01,

    """
  report = """
    Sick animal: S1, of Alder
    Traced until: 2026-03-20
    Assuming: contagious from 2026-03-01, and lingering for 0 days
    2 possible contacts in 2 herds, earliest exposure first.

    herd     first exposed  contacts  herd size
    Dogwood  2026-03-05            1          2
    Birch    2026-03-20            1          2

    herd     animal  exposed     chain
    Dogwood  B1      2026-03-05  S1 > B1 (Creek, 2026-03-05)
    Birch    B2      2026-03-20  S1 > B1 (Creek, 2026-03-05) > B2 (Birch home, 2026-03-20)

    """
  check_report("- --sick S1 --linger 0 --until 2026-03-20", report, input)
}

test "a trace may end on the day that it starts, or before it" with scenarios {
  report = """
    Sick animal: S1, of Alder
    Traced until: 2026-03-06
    Assuming: contagious from 2026-03-07, and lingering for 2 days
    No possible contacts, but the trace ends before that day.

    Sick animal: S1, of Alder
    Traced until: 2026-03-06
    Assuming: contagious from 2026-03-06, and lingering for 2 days
    1 possible contact in 1 herd, earliest exposure first.

    herd   first exposed  contacts  herd size
    Birch  2026-03-06            1          2

    herd   animal  exposed     chain
    Birch  B1      2026-03-06  S1 > B1 (Creek, 2026-03-06)

    """
  check_report(
    "- --sick S1 --linger 2 --since 2026-03-07 --since 2026-03-06 --until 2026-03-06",
    report,
    creek_stays,
  )
}

test "ending before the start is the first reason for having no contacts" with scenarios {
  start = "demo --sick A1 --linger 0{each("", " --herds-only")}"
  options = each("--until 2026-01-31", "--since 2026-03-11 --until 2026-03-10")
  with_tool(() => {
    expect run_command("{start} {options}").stdout
      .ends_with("days\nNo possible contacts, but the trace ends before that day.\n")
    expect run_command("{start} --since 2026-03-11 --until 2026-03-11").stdout
      .ends_with("but the sick animal has no recorded stay on or after that day.\n")
  })
}

test "the calendar's last day is shown like any other" with scenarios {
  with_tool(() => {
    whole = run_command("demo --sick A1 --linger 2").stdout
    expect run_command("demo --sick A1 --linger 2 --until 9999-12-31").stdout
      == whole.replace("Assuming", "Traced until: 9999-12-31\nAssuming")
  })
}

test "a bad row or a clash after the last day still refuses the run" with scenarios {
  row = each("E1,Elm,Creek,2027-03-09,2027-03-01\n", "B2,Elm,Creek,2027-03-01,\n")
  with_tool(() => {
    result = run_command("- --sick S1 --linger 2 --until 2026-03-20", input: creek_stays + row)
    expect result.exit_code == 1 and result.stdout == ""
  })
}

test "a wrong or second --until gives 2, and is named" with scenarios {
  value = each(
    "",
    "2026-02-30",
    "10000-01-01",
    "-0001-01-01",
    "today",
    "2026-03-20 --until 2026-03-21",
    "2026-03-20 --until 2026-03-20",
  )
  with_tool(() => {
    result = run_command("- --sick S1 --linger 2 --until {value}", input: creek_stays)
    expect result.exit_code == 2 and result.stdout == "" and result.stderr.contains("--until")
  })
}

test "a stay that ends on the first contagious day lingers, and an earlier one doesn't"
    with scenarios {
  report = """
    Sick animal: S1, of Alder
    Assuming: contagious from 2026-03-01, incubating for 7 days, and lingering for 2 days
    4 possible contacts in 2 herds, earliest exposure first.

    herd   first exposed  contacts  herd size
    Birch  2026-03-05            2          2
    Cedar  2026-03-14            2          2

    herd   animal  exposed     contagious from  chain
    Birch  B1      2026-03-05  2026-03-12       S1 > B1 (Creek, 2026-03-05)
    Birch  B2      2026-03-13  2026-03-20       S1 > B1 (Creek, 2026-03-05) > B2 (Birch home, 2026-03-13)
    Cedar  C1      2026-03-14  2026-03-21       S1 > B1 (Creek, 2026-03-05) > C1 (Creek, 2026-03-14)
    Cedar  C2      2026-03-21  2026-03-28       S1 > B1 (Creek, 2026-03-05) > C1 (Creek, 2026-03-14) > C2 (Cedar home, 2026-03-21)

    Sick animal: S1, of Alder
    Assuming: contagious from 2026-03-01, incubating for 8 days, and lingering for 2 days
    2 possible contacts in 1 herd, earliest exposure first.

    herd   first exposed  contacts  herd size
    Birch  2026-03-05            2          2

    herd   animal  exposed     contagious from  chain
    Birch  B1      2026-03-05  2026-03-13       S1 > B1 (Creek, 2026-03-05)
    Birch  B2      2026-03-13  2026-03-21       S1 > B1 (Creek, 2026-03-05) > B2 (Birch home, 2026-03-13)

    """
  check_report("- --sick S1 --linger 2 --incubation 7 --incubation 8", report, creek_stays)
}

test "a longer incubation may leave a contact to a later chain" with scenarios {
  input = """
    animal,herd,paddock,arrived,left
    S1,Alder,Creek,2026-03-01,2026-03-01
    S1,Alder,Ridge,2026-03-09,2026-03-20
    B1,Birch,Creek,2026-03-01,2026-03-01
    B1,Birch,Yard,2026-03-02,2026-03-04
    C1,Cedar,Yard,2026-03-02,2026-03-04
    C1,Cedar,Ridge,2026-03-12,2026-03-13

    """
  report = """
    Sick animal: S1, of Alder
    Assuming: contagious from 2026-03-01, incubating for 0 days, and lingering for 0 days
    2 possible contacts in 2 herds, earliest exposure first.

    herd   first exposed  contacts  herd size
    Birch  2026-03-01            1          1
    Cedar  2026-03-02            1          1

    herd   animal  exposed     contagious from  chain
    Birch  B1      2026-03-01  2026-03-01       S1 > B1 (Creek, 2026-03-01)
    Cedar  C1      2026-03-02  2026-03-02       S1 > B1 (Creek, 2026-03-01) > C1 (Yard, 2026-03-02)

    Sick animal: S1, of Alder
    Assuming: contagious from 2026-03-01, incubating for 1 day, and lingering for 0 days
    2 possible contacts in 2 herds, earliest exposure first.

    herd   first exposed  contacts  herd size
    Birch  2026-03-01            1          1
    Cedar  2026-03-02            1          1

    herd   animal  exposed     contagious from  chain
    Birch  B1      2026-03-01  2026-03-02       S1 > B1 (Creek, 2026-03-01)
    Cedar  C1      2026-03-02  2026-03-03       S1 > B1 (Creek, 2026-03-01) > C1 (Yard, 2026-03-02)

    Sick animal: S1, of Alder
    Assuming: contagious from 2026-03-01, incubating for 4 days, and lingering for 0 days
    2 possible contacts in 2 herds, earliest exposure first.

    herd   first exposed  contacts  herd size
    Birch  2026-03-01            1          1
    Cedar  2026-03-12            1          1

    herd   animal  exposed     contagious from  chain
    Birch  B1      2026-03-01  2026-03-05       S1 > B1 (Creek, 2026-03-01)
    Cedar  C1      2026-03-12  2026-03-16       S1 > C1 (Ridge, 2026-03-12)

    """
  check_report("- --sick S1 --linger 0 --incubation 0 --incubation 1 --incubation 4", report, input)
}

test "a contact whose incubation outlasts the calendar is never contagious" with scenarios {
  report = """
    Sick animal: S1, of Alder
    Assuming: contagious from 2026-03-01, incubating for 3,000,000 days, and lingering for 2 days
    1 possible contact in 1 herd, earliest exposure first.

    herd   first exposed  contacts  herd size
    Birch  2026-03-05            1          2

    herd   animal  exposed     contagious from  chain
    Birch  B1      2026-03-05  never            S1 > B1 (Creek, 2026-03-05)

    """
  check_report("- --sick S1 --linger 2 --incubation 3000000", report, creek_stays)
}

test "reports go by --since, --linger and --incubation, each in the order given" with scenarios {
  start = "demo --sick A1{each("", " --herds-only")}{each("", " --until 2026-03-27")}"
  with_tool(() => {
    var reports = List<Text>()
    for since in ["2026-03-09", "2026-02-01"] {
      for linger in [2, 0] {
        for days in [Int.max_value(), 0, 9] {
          result = run_command("{start} --since {since} --linger {linger} --incubation {days}")
          reports.push(result.stdout)
        }
      }
    }

    options = "--incubation {Int.max_value()} --linger 2 --incubation 0 --since 2026-03-09"
      + " --linger 0 --since 2026-02-01 --incubation 9"
    expect run_command("{start} {options}") == CommandResult { stdout: reports.join("\n") }
  })
}

test "a wrong --incubation gives 2, and is named" with scenarios {
  value = each("", "-1", "1.5", "7d", "99999999999999999999", "7 --incubation -7")
  with_tool(() => {
    result = run_command("demo --sick A1 --linger 2 --incubation {value}")
    expect result.exit_code == 2 and result.stdout == "" and result.stderr.contains("--incubation")
  })
}

test "a contact that's still incubating is listed, but isn't counted as contagious" with scenarios {
  report = """
    Sick animal: S1, of Alder
    Traced until: 2026-03-20
    Assuming: contagious from 2026-03-01, incubating for 7 days, and lingering for 2 days
    3 possible contacts in 2 herds, earliest exposure first.

    herd   first exposed  contacts  contagious  herd size
    Birch  2026-03-05            2           2          2
    Cedar  2026-03-14            1           0          2

    herd   animal  exposed     contagious from  chain
    Birch  B1      2026-03-05  2026-03-12       S1 > B1 (Creek, 2026-03-05)
    Birch  B2      2026-03-13  2026-03-20       S1 > B1 (Creek, 2026-03-05) > B2 (Birch home, 2026-03-13)
    Cedar  C1      2026-03-14  2026-03-21       S1 > B1 (Creek, 2026-03-05) > C1 (Creek, 2026-03-14)

    """
  check_report("- --sick S1 --linger 2 --incubation 7 --until 2026-03-20", report, creek_stays)
}

test "--herds-only counts the contagious for each combination" with scenarios {
  report = """
    Sick animal: S1, of Alder
    Traced until: 2026-03-21
    Assuming: contagious from 2026-03-01, incubating for 7 days, and lingering for 2 days
    4 possible contacts in 2 herds, earliest exposure first.

    herd   first exposed  contacts  contagious  herd size
    Birch  2026-03-05            2           2          2
    Cedar  2026-03-14            2           1          2

    Sick animal: S1, of Alder
    Traced until: 2026-03-21
    Assuming: contagious from 2026-03-01, incubating for 0 days, and lingering for 2 days
    4 possible contacts in 2 herds, earliest exposure first.

    herd   first exposed  contacts  contagious  herd size
    Birch  2026-03-05            2           2          2
    Cedar  2026-03-14            2           2          2

    Sick animal: S1, of Alder
    Traced until: 2026-03-21
    Assuming: contagious from 2026-03-01, incubating for 7 days, and lingering for 14 days
    4 possible contacts in 2 herds, earliest exposure first.

    herd   first exposed  contacts  contagious  herd size
    Birch  2026-03-05            2           2          2
    Cedar  2026-03-14            2           1          2

    Sick animal: S1, of Alder
    Traced until: 2026-03-21
    Assuming: contagious from 2026-03-01, incubating for 0 days, and lingering for 14 days
    4 possible contacts in 2 herds, earliest exposure first.

    herd   first exposed  contacts  contagious  herd size
    Birch  2026-03-05            2           2          2
    Cedar  2026-03-14            2           2          2

    """
  options = "--linger 2 --linger 14 --incubation 7 --incubation 0 --until 2026-03-21"
  check_report("- --sick S1 {options} --herds-only", report, creek_stays)
}

test "--direct-only leaves out the contacts that never met the sick animal" with scenarios {
  report = """
    Sick animal: A1, of Alder
    Assuming: contagious from 2026-03-04, and lingering for 2 days
    2 direct contacts in 1 herd, earliest exposure first.

    herd   first exposed  contacts  herd size
    Birch  2026-03-08            2          3

    herd   animal  exposed     chain
    Birch  B1      2026-03-08  A1 > B1 (Creek, 2026-03-08)
    Birch  B2      2026-03-08  A1 > B2 (Creek, 2026-03-08)

    """
  check_report("demo --sick A1 --since 2026-03-04 --linger 2 --direct-only", report)
}

test "each lingering period has its own direct contacts" with scenarios {
  input = """
    animal,herd,paddock,arrived,left
    S1,Alder,Creek,2026-03-01,2026-03-10
    B1,Birch,Creek,2026-03-10,2026-03-20
    C1,Cedar,Creek,2026-03-12,2026-03-12
    D1,Dogwood,Creek,2026-03-13,2026-03-15
    A2,Alder,Alder home,2026-01-01,

    """
  report = """
    Sick animal: S1, of Alder
    Assuming: contagious from 2026-03-01, and lingering for 0 days
    1 direct contact in 1 herd, earliest exposure first.

    herd   first exposed  contacts  herd size
    Birch  2026-03-10            1          1

    herd   animal  exposed     chain
    Birch  B1      2026-03-10  S1 > B1 (Creek, 2026-03-10)

    Sick animal: S1, of Alder
    Assuming: contagious from 2026-03-01, and lingering for 2 days
    2 direct contacts in 2 herds, earliest exposure first.

    herd   first exposed  contacts  herd size
    Birch  2026-03-10            1          1
    Cedar  2026-03-12            1          1

    herd   animal  exposed     chain
    Birch  B1      2026-03-10  S1 > B1 (Creek, 2026-03-10)
    Cedar  C1      2026-03-12  S1 > C1 (Creek, 2026-03-12)

    """
  check_report("- --sick S1 --linger 0 --linger 2 --direct-only", report, input)
}

const ranking_stays = """
  animal,herd,paddock,arrived,left
  S1,Alder,Creek,2026-03-01,2026-03-10
  B1,Birch,Creek,2026-03-05,2026-03-08
  B1,Birch,Birch home,2026-03-09,
  B2,Birch,Birch home,2026-01-01,
  B3,Birch,Birch home,2026-01-01,
  C1,Cedar,Creek,2026-03-05,2026-03-06
  C2,Cedar,Creek,2026-03-07,2026-03-08
  D1,Dogwood,Birch home,2026-03-15,2026-03-16

  """

test "herds are ranked by their direct contacts alone" with scenarios {
  report = """
    Sick animal: S1, of Alder
    Assuming: contagious from 2026-03-01, and lingering for 0 days
    3 direct contacts in 2 herds, earliest exposure first.

    herd   first exposed  contacts  herd size
    Cedar  2026-03-05            2          2
    Birch  2026-03-05            1          3

    herd   animal  exposed     chain
    Cedar  C1      2026-03-05  S1 > C1 (Creek, 2026-03-05)
    Cedar  C2      2026-03-07  S1 > C2 (Creek, 2026-03-07)
    Birch  B1      2026-03-05  S1 > B1 (Creek, 2026-03-05)

    """
  check_report("- --sick S1 --linger 0 --direct-only", report, ranking_stays)
}

test "--herds-only gives the same table of direct contacts" with scenarios {
  report = """
    Sick animal: S1, of Alder
    Assuming: contagious from 2026-03-01, and lingering for 0 days
    3 direct contacts in 2 herds, earliest exposure first.

    herd   first exposed  contacts  herd size
    Cedar  2026-03-05            2          2
    Birch  2026-03-05            1          3

    """
  check_report("- --sick S1 --linger 0 --direct-only --herds-only", report, ranking_stays)
}

test "direct contacts incubate, stop at the last day, and are in their buyers' herds"
    with scenarios {
  input = """
    animal,herd,paddock,arrived,left
    S1,Alder,Creek,2026-03-01,2026-03-31
    B1,Birch,Creek,2026-03-02,2026-03-04
    B1,Elm,Elm home,2026-03-04,
    E1,Elm,Elm home,2026-01-01,
    C1,Cedar,Creek,2026-03-13,2026-03-14
    C2,Cedar,Creek,2026-03-20,2026-03-22
    D1,Dogwood,Creek,2026-03-21,2026-03-22

    """
  report = """
    Sick animal: S1, of Alder
    Traced until: 2026-03-20
    Assuming: contagious from 2026-03-01, incubating for 7 days, and lingering for 1 day
    3 direct contacts in 2 herds, earliest exposure first.

    herd   first exposed  contacts  contagious  herd size
    Elm    2026-03-02            1           1          2
    Cedar  2026-03-13            2           1          2

    herd   animal  exposed     contagious from  chain
    Elm    B1      2026-03-02  2026-03-09       S1 > B1 (Creek, 2026-03-02)
    Cedar  C1      2026-03-13  2026-03-20       S1 > C1 (Creek, 2026-03-13)
    Cedar  C2      2026-03-20  2026-03-27       S1 > C2 (Creek, 2026-03-20)

    """
  check_report(
    "- --sick S1 --linger 1 --incubation 7 --until 2026-03-20 --direct-only",
    report,
    input,
  )
}

test "--direct-only doesn't change a report with no contacts" with scenarios {
  input = """
    animal,herd,paddock,arrived,left
    S1,Alder,Creek,2026-03-01,2026-03-10
    S1,Alder,Pen,2026-03-11,2026-03-15
    B1,Birch,Creek,2026-03-12,2026-03-14
    B1,Birch,Birch home,2026-03-15,
    B2,Birch,Birch home,2026-01-01,

    """
  report = """
    Sick animal: S1, of Alder
    Traced until: 2026-03-31
    Assuming: contagious from 2026-03-10, and lingering for 5 days
    1 direct contact in 1 herd, earliest exposure first.

    herd   first exposed  contacts  herd size
    Birch  2026-03-12            1          2

    Sick animal: S1, of Alder
    Traced until: 2026-03-31
    Assuming: contagious from 2026-03-11, and lingering for 5 days
    No possible contacts.

    Sick animal: S1, of Alder
    Traced until: 2026-03-31
    Assuming: contagious from 2026-03-16, and lingering for 5 days
    No possible contacts, but the sick animal has no recorded stay on or after that day.

    Sick animal: S1, of Alder
    Traced until: 2026-03-31
    Assuming: contagious from 2026-04-01, and lingering for 5 days
    No possible contacts, but the trace ends before that day.

    """
  options = "--since 2026-03-10 --since 2026-03-11 --since 2026-03-16 --since 2026-04-01"
    + " --linger 5 --until 2026-03-31 --direct-only --herds-only"
  check_report("- --sick S1 {options}", report, input)
}

test "a bad row that's far from the sick animal still refuses --direct-only" with scenarios {
  input = ranking_stays + "E1,Elm,Elm home,2026-02-30,\n"
  with_tool(() => {
    write_file("stays.csv", input)
    result = run_command("stays.csv --sick S1 --linger 0 --direct-only")
    expect result.exit_code == 1 and result.stdout == "" and result.stderr.contains("stays.csv:10")
  })
}

// C1 is exposed through B1 and B2 before it meets S1. B2 never does.
const late_meeting_stays = """
  animal,herd,paddock,arrived,left
  S1,Alder,Creek,2026-03-01,2026-03-01
  S1,Alder,Ridge,2026-03-09,2026-03-20
  B1,Birch,Creek,2026-03-01,2026-03-01
  B1,Birch,Lane,2026-03-02,2026-03-02
  B2,Birch,Lane,2026-03-02,2026-03-02
  B2,Birch,Yard,2026-03-03,2026-03-04
  C1,Cedar,Yard,2026-03-03,2026-03-04
  C1,Cedar,Ridge,2026-03-12,2026-03-13

  """

test "a direct contact that others exposed first is listed, with its earliest exposure"
    with scenarios {
  report = """
    Sick animal: S1, of Alder
    Assuming: contagious from 2026-03-01, and lingering for 0 days
    2 direct contacts in 2 herds, earliest exposure first.

    herd   first exposed  contacts  herd size
    Birch  2026-03-01            1          2
    Cedar  2026-03-03            1          1

    herd   animal  exposed     chain
    Birch  B1      2026-03-01  S1 > B1 (Creek, 2026-03-01)
    Cedar  C1      2026-03-03  S1 > B1 (Creek, 2026-03-01) > B2 (Lane, 2026-03-02) > C1 (Yard, 2026-03-03)

    """
  check_report("- --sick S1 --linger 0 --direct-only", report, late_meeting_stays)
}

test "a last day leaves out a contact that's exposed by then, and meets the sick one later"
    with scenarios {
  report = """
    Sick animal: S1, of Alder
    Traced until: 2026-03-04
    Assuming: contagious from 2026-03-01, incubating for 1 day, and lingering for 0 days
    1 direct contact in 1 herd, earliest exposure first.

    herd   first exposed  contacts  contagious  herd size
    Birch  2026-03-01            1           1          2

    """
  check_report(
    "- --sick S1 --linger 0 --incubation 1 --until 2026-03-04 --direct-only --herds-only",
    report,
    late_meeting_stays,
  )
}

const sick_in_creek = header + "A1,Alder,Creek,2026-03-01,2026-03-10\n"

const rounded_tag = "\"animal\" is a number that a spreadsheet has rounded, "
  + "so format that column as text and enter the tags again\n"

test "a tag that a spreadsheet has rounded is refused, even far from the trace" with scenarios {
  birch = header
    + "8.40522E+14,Birch,Creek,2026-03-05,2026-03-06\n"
    + "8.40522E+14,Birch,Ridge,2026-03-01,2026-03-20\n"
  both = sick_in_creek
    + "840522000000017,Birch,Ridge,2026-03-01,2026-03-20\n"
    + " 9e+14 ,Birch,Ridge,2026-03-01,2026-03-20\n"
  with_tool(() => {
    write_file("alder.csv", sick_in_creek)
    write_file("birch.csv", birch)
    write_file("stays.csv", both)
    expect run_command("alder.csv birch.csv --sick A1 --linger 0")
      == CommandResult { exit_code: 1, stderr: "pasture: birch.csv:2: {rounded_tag}" }
    expect run_command("stays.csv --sick A1 --linger 0 --herds-only")
      == CommandResult { exit_code: 1, stderr: "pasture: stays.csv:4: {rounded_tag}" }
  })
}

test "other tags may look like numbers, and so may a paddock" with scenarios {
  input = """
    animal,herd,paddock,arrived,left,"weight
    in kg"
    A1,Alder,Creek,2026-03-01,2026-03-10,410
    840522000000017,Birch,Creek,2026-03-02,2026-03-06,
    12E4,Birch,Creek,2026-03-03,2026-03-06,
    E+14,Birch,Creek,2026-03-04,2026-03-06,
    0017,Birch,Creek,2026-03-05,2026-03-06,
    17,Cedar,1E+2,2026-03-01,,

    """
  report = """
    Sick animal: A1, of Alder
    Assuming: contagious from 2026-03-01, and lingering for 0 days
    4 possible contacts in 1 herd, earliest exposure first.

    herd   first exposed  contacts  herd size
    Birch  2026-03-02            4          4

    herd   animal           exposed     chain
    Birch  840522000000017  2026-03-02  A1 > 840522000000017 (Creek, 2026-03-02)
    Birch  12E4             2026-03-03  A1 > 12E4 (Creek, 2026-03-03)
    Birch  E+14             2026-03-04  A1 > E+14 (Creek, 2026-03-04)
    Birch  0017             2026-03-05  A1 > 0017 (Creek, 2026-03-05)

    """
  check_report("- --sick A1 --linger 0", report, input)
}

test "a day's loan doesn't take an animal from its owner, even the sick one" with scenarios {
  input = sick_in_creek + """
    A1,Fir,Clinic,2026-03-04,2026-03-04
    B1,Birch,Creek,2026-01-01,
    B1,Cedar,Show ring,2026-02-01,2026-02-01
    B2,Birch,Birch home,2026-01-01,
    D1,Elm,Yard,2026-03-06,2026-03-06
    D1,Dogwood,Creek,2026-03-02,2026-03-06
    G1,Cedar,Cedar home,2026-03-08,2026-03-20
    G1,Gum,Creek,2026-03-08,2026-03-08

    """
  report = """
    Sick animal: A1, of Alder
    Assuming: contagious from 2026-03-01, and lingering for 0 days
    3 possible contacts in 3 herds, earliest exposure first.

    herd   first exposed  contacts  herd size
    Birch  2026-03-01            1          2
    Elm    2026-03-02            1          1
    Cedar  2026-03-08            1          1

    herd   animal  exposed     chain
    Birch  B1      2026-03-01  A1 > B1 (Creek, 2026-03-01)
    Elm    D1      2026-03-02  A1 > D1 (Creek, 2026-03-02)
    Cedar  G1      2026-03-08  A1 > G1 (Creek, 2026-03-08)

    """
  check_report("- --sick A1 --linger 0", report, input)
}

const no_stays = "the file has no stays, so look for a stray quote mark (\"), "
  + "export it again or leave it out\n"

test "a file that gives no stays is refused, even if another has some" with scenarios {
  swallowed = "animal,herd,paddock,arrived,left,horns,\"note\n"
    + "B1,Birch,Creek,2026-03-05,2026-03-06,6\",lame\n"
  birch = each(swallowed, header, header + "\n,,,,\n")
  with_tool(() => {
    write_file("alder.csv", sick_in_creek)
    write_file("birch.csv", birch)
    refusal = CommandResult { exit_code: 1, stderr: "pasture: birch.csv:1: {no_stays}" }
    expect run_command("alder.csv birch.csv --sick A1 --linger 0") == refusal
    expect run_command("birch.csv alder.csv --sick A1 --linger 0 --herds-only") == refusal
    expect run_command("alder.csv - --sick A1 --linger 0", input: birch)
      == CommandResult { exit_code: 1, stderr: "pasture: -:1: {no_stays}" }
  })
}

// C1, E2 and F1 are exposed through B1 in March, and don't stand on A1's ground until later.
const april_meeting_stays = """
  animal,herd,paddock,arrived,left
  A1,Alder,Creek,2026-03-01,2026-03-10
  A1,Alder,Pen,2026-03-25,2026-03-29
  A1,Alder,Yard,2026-03-30,2026-05-02
  B1,Birch,Creek,2026-03-05,2026-03-06
  B1,Birch,Ridge,2026-03-07,2026-03-10
  C1,Cedar,Ridge,2026-03-07,2026-03-08
  C1,Cedar,Yard,2026-04-01,2026-04-02
  D1,Dogwood,Ridge,2026-03-08,2026-03-08
  D1,Dogwood,Yard,2026-03-31,2026-04-02
  E1,Elm,Ridge,2026-03-10,2026-03-10
  E1,Elm,Pen,2026-03-31,2026-04-02
  E2,Elm,Ridge,2026-03-09,2026-03-09
  E2,Elm,Pen,2026-04-01,2026-04-02
  F1,Fir,Ridge,2026-03-10,2026-03-10
  F1,Fir,Hill,2026-03-11,
  A1,Alder,Hill,2026-05-03,

  """

test "a contact isn't direct if it first meets the sick animal after the last day" with scenarios {
  report = """
    Sick animal: A1, of Alder
    Traced until: 2026-03-31
    Assuming: contagious from 2026-03-01, and lingering for 0 days
    2 direct contacts in 2 herds, earliest exposure first.

    herd     first exposed  contacts  herd size
    Birch    2026-03-05            1          1
    Dogwood  2026-03-08            1          1

    herd     animal  exposed     chain
    Birch    B1      2026-03-05  A1 > B1 (Creek, 2026-03-05)
    Dogwood  D1      2026-03-08  A1 > B1 (Creek, 2026-03-05) > D1 (Ridge, 2026-03-08)

    """
  command = "- --sick A1 --linger 0 --until 2026-03-31 --direct-only"
  check_report(command, report, april_meeting_stays)
}

test "lingering only makes a direct contact up to the last day, with --herds-only too"
    with scenarios {
  report = """
    Sick animal: A1, of Alder
    Traced until: 2026-03-31
    Assuming: contagious from 2026-03-01, incubating for 2 days, and lingering for 1 day
    2 direct contacts in 2 herds, earliest exposure first.

    herd     first exposed  contacts  contagious  herd size
    Birch    2026-03-05            1           1          1
    Dogwood  2026-03-08            1           1          1

    Sick animal: A1, of Alder
    Traced until: 2026-03-31
    Assuming: contagious from 2026-03-01, incubating for 2 days, and lingering for 7 days
    3 direct contacts in 3 herds, earliest exposure first.

    herd     first exposed  contacts  contagious  herd size
    Birch    2026-03-05            1           1          1
    Dogwood  2026-03-08            1           1          1
    Elm      2026-03-10            1           1          2

    """
  command = "- --sick A1 --linger 1 --linger 7 --incubation 2 --until 2026-03-31"
    + " --direct-only --herds-only"
  check_report(command, report, april_meeting_stays)
}
