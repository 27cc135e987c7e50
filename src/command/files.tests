// Which files and rows are read, and which refuse the run.
import server/scenarios { CommandResult, run_command, write_file }
import ../helpers { header }
import ../main { check_report, creek_stays, ranking_stays, sick_in_creek, with_tool }

test "ranches' files are joined, whatever their columns and line endings" with scenarios {
  with_tool(() => {
    other = "\u{feff}Herd,Animal,Arrived,Left,Paddock\r\n牧場,É1,2026-05-01,,BIRCH HOME\r\n"
    expect run_command("demo - --sick B3 --linger 0", input: other).stdout.ends_with("""
      herd  animal  exposed     chain
      牧場  É1      2026-05-01  B3 > É1 (Birch home, 2026-05-01)

      """)
  })
}

test "a spreadsheet's export may have notes, empty rows and stays that haven't ended"
    with scenarios {
  input = "\u{feff}Left,Paddock,Note,Animal,Arrived,Herd\r\n"
    + "2026-03-12,CREEK,\"lame, thin\",B1,2026-03-10,Birch\r\n"
    + ",,,,,\r\n"
    + ",Birch home,,B1,2026-03-13,Birch\r\n"
    + "9999-12-31,birch home,,B2,2026-01-01,BIRCH\r\n"
  report = """
    Sick animal: A1, of Alder
    Assuming: contagious from 2026-03-01, and lingering for 0 days
    2 possible contacts in 1 herd, earliest exposure first.

    herd   first exposed  contacts  herd size
    Birch  2026-03-10            2          2

    herd   animal  exposed     chain
    Birch  B1      2026-03-10  A1 > B1 (Creek, 2026-03-10)
    Birch  B2      2026-03-13  A1 > B1 (Creek, 2026-03-10) > B2 (Birch home, 2026-03-13)

    """
  with_tool(() => {
    write_file("alder.csv", sick_in_creek)
    expect run_command("alder.csv - --sick a1 --linger 0", input: input)
      == CommandResult { stdout: report }
  })
}

test "a missing file gives 2" with scenarios {
  with_tool(() => {
    expect run_command("demo x --sick A1 --linger 0")
      == CommandResult { exit_code: 2, stderr: "pasture: \"x\": no such file or folder\n" }
    write_file("alder.csv", sick_in_creek)
    expect run_command("alder.csv birch.csv --sick A1 --linger 0")
      == CommandResult { exit_code: 2, stderr: "pasture: \"birch.csv\": no such file or folder\n" }
  })
}

test "a bad record or an unknown animal gives 1, and no trace" with scenarios {
  with_tool(() => {
    write_file("bad", header + "E1,Elm,Creek,2026-03-09,2026-03-01\n")
    expect run_command("demo bad --sick A1 --linger 0")
      == CommandResult { exit_code: 1, stderr: "pasture: bad:2: \"left\" is before \"arrived\"\n" }
    expect run_command("- --sick A1 --linger 0", input: header + "E1,Elm,Creek,2026-03-09,\n")
      == CommandResult { exit_code: 1, stderr: "pasture: no stay is recorded for \"A1\"\n" }
    write_file("stays.csv", sick_in_creek)
    expect run_command("stays.csv --sick Z9 --linger 0")
      == CommandResult { exit_code: 1, stderr: "pasture: no stay is recorded for \"Z9\"\n" }
  })
}

test "a bad row or a clash after the last day still refuses the run" with scenarios {
  row = each("E1,Elm,Creek,2027-03-09,2027-03-01\n", "B2,Elm,Creek,2027-03-01,\n")
  with_tool(() => {
    result = run_command("- --sick S1 --linger 2 --until 2026-03-20", input: creek_stays + row)
    expect result.exit_code == 1 and result.stdout == ""
  })
}

test "a bad row that's far from the sick animal still refuses --direct-only" with scenarios {
  input = ranking_stays + "E1,Elm,Elm home,2026-02-30,\n"
  with_tool(() => {
    write_file("stays.csv", input)
    result = run_command("stays.csv --sick S1 --linger 0 --direct-only")
    expect result.exit_code == 1 and result.stdout == "" and result.stderr.contains("stays.csv:10")
  })
}

const no_stays = "the file has no stays, so look for a stray quote mark (\"), "
  + "export it again or leave it out\n"

test "a file that gives no stays is refused, even if another has some" with scenarios {
  swallowed = "animal,herd,paddock,arrived,left,horns,\"note\n"
    + "B1,Birch,Creek,2026-03-05,2026-03-06,6\",lame\n"
  birch = each(swallowed, header, header + "\n,,,,\n")
  with_tool(() => {
    write_file("alder.csv", sick_in_creek)
    write_file("birch.csv", birch)
    refusal = CommandResult { exit_code: 1, stderr: "pasture: birch.csv:1: {no_stays}" }
    expect run_command("alder.csv birch.csv --sick A1 --linger 0") == refusal
    expect run_command("birch.csv alder.csv --sick A1 --linger 0 --herds-only") == refusal
    expect run_command("alder.csv - --sick A1 --linger 0", input: birch)
      == CommandResult { exit_code: 1, stderr: "pasture: -:1: {no_stays}" }
  })
}

test "the refusal names the header's line, below any empty rows" with scenarios {
  with_tool(() => {
    write_file("alder.csv", sick_in_creek)
    expect run_command("alder.csv - --sick A1 --linger 0", input: "\n,,,,\n{header},,,,\n")
      == CommandResult { exit_code: 1, stderr: "pasture: -:3: {no_stays}" }
  })
}

const header_with_notes = "animal,herd,paddock,arrived,left,notes\n"

test "ditto marks that would swallow a row are refused" with scenarios {
  input = header_with_notes
    + "A1,Alder,Creek,2026-03-01,2026-03-10,lame\n"
    + "A2,Alder,Ridge,2026-03-01,2026-03-10,\"\n"
    + "B1,Birch,Creek,2026-03-05,2026-03-12,\"\n"
  with_tool(() => {
    write_file("stays.csv", input)
    expect run_command("stays.csv --sick A1 --linger 0") == CommandResult {
      exit_code: 1,
      stderr: "pasture: stays.csv:3: the row runs over several lines and may have swallowed "
        + "another, so look for a stray quote mark (\")\n",
    }
  })
}

test "a note may have several lines and a few commas, or one line and many" with scenarios {
  input = header_with_notes
    + "A1,Alder,Creek,2026-03-01,2026-03-10,\"lame, thin, coughing,\noff feed, slow\"\n"
    + "B1,Birch,Creek,2026-03-05,2026-03-12,\"red, horned, calm, bred, tagged, weighed, dosed\"\n"
  report = """
    Sick animal: A1, of Alder
    Assuming: contagious from 2026-03-01, and lingering for 0 days
    1 possible contact in 1 herd, earliest exposure first.

    herd   first exposed  contacts  herd size
    Birch  2026-03-05            1          1

    """
  check_report("- --sick A1 --linger 0 --herds-only", report, input)
}

const rounded_tag = "\"animal\" is a number that a spreadsheet has rounded, "
  + "so format that column as text and enter the tags again\n"

test "a tag that a spreadsheet has rounded is refused, even far from the trace" with scenarios {
  birch = header
    + "8.40522E+14,Birch,Creek,2026-03-05,2026-03-06\n"
    + "8.40522E+14,Birch,Ridge,2026-03-01,2026-03-20\n"
  both = sick_in_creek
    + "840522000000017,Birch,Ridge,2026-03-01,2026-03-20\n"
    + " 9e+14 ,Birch,Ridge,2026-03-01,2026-03-20\n"
  with_tool(() => {
    write_file("alder.csv", sick_in_creek)
    write_file("birch.csv", birch)
    write_file("stays.csv", both)
    expect run_command("alder.csv birch.csv --sick A1 --linger 0")
      == CommandResult { exit_code: 1, stderr: "pasture: birch.csv:2: {rounded_tag}" }
    expect run_command("stays.csv --sick A1 --linger 0 --herds-only")
      == CommandResult { exit_code: 1, stderr: "pasture: stays.csv:4: {rounded_tag}" }
  })
}

test "other tags may look like numbers, and so may a paddock" with scenarios {
  input = """
    animal,herd,paddock,arrived,left,"weight
    in kg"
    A1,Alder,Creek,2026-03-01,2026-03-10,410
    840522000000017,Birch,Creek,2026-03-02,2026-03-06,
    12E4,Birch,Creek,2026-03-03,2026-03-06,
    E+14,Birch,Creek,2026-03-04,2026-03-06,
    0017,Birch,Creek,2026-03-05,2026-03-06,
    17,Cedar,1E+2,2026-03-01,,

    """
  report = """
    Sick animal: A1, of Alder
    Assuming: contagious from 2026-03-01, and lingering for 0 days
    4 possible contacts in 1 herd, earliest exposure first.

    herd   first exposed  contacts  herd size
    Birch  2026-03-02            4          4

    herd   animal           exposed     chain
    Birch  840522000000017  2026-03-02  A1 > 840522000000017 (Creek, 2026-03-02)
    Birch  12E4             2026-03-03  A1 > 12E4 (Creek, 2026-03-03)
    Birch  E+14             2026-03-04  A1 > E+14 (Creek, 2026-03-04)
    Birch  0017             2026-03-05  A1 > 0017 (Creek, 2026-03-05)

    """
  check_report("- --sick A1 --linger 0", report, input)
}
