// What a report says, and the order of several.
import server/scenarios { CommandResult, run_command }
import ../helpers { header }
import ../main { check_report, with_tool }

test "it prints the herds, and then each contact with its chain" with scenarios {
  report = """
    Sick animal: A1, of Alder
    Assuming: contagious from 2026-03-04, and lingering for 2 days
    4 possible contacts in 2 herds, earliest exposure first.

    herd     first exposed  contacts  herd size
    Birch    2026-03-08            2          3
    Dogwood  2026-03-27            2          2

    herd     animal  exposed     chain
    Birch    B1      2026-03-08  A1 > B1 (Creek, 2026-03-08)
    Birch    B2      2026-03-08  A1 > B2 (Creek, 2026-03-08)
    Dogwood  D1      2026-03-27  A1 > B1 (Creek, 2026-03-08) > D1 (Ridge, 2026-03-27)
    Dogwood  D2      2026-04-06  A1 > B1 (Creek, 2026-03-08) > D1 (Ridge, 2026-03-27) > D2 (Dogwood home, 2026-04-06)

    """
  check_report("demo --sick a1 --since 2026-03-04 --linger 2", report)
}

test "--herds-only leaves out the chains" with scenarios {
  with_tool(() => {
    expect run_command("demo --sick D1 --linger 0 --herds-only").stdout == """
      Sick animal: D1, of Dogwood
      Assuming: contagious from 2026-03-27, and lingering for 0 days
      1 possible contact in 1 herd, earliest exposure first.

      herd     first exposed  contacts  herd size
      Dogwood  2026-04-06            1          2

      """
  })
}

test "herds that tie go by most contacts and then name, and a day's contacts by tag"
    with scenarios {
  input = """
    animal,herd,paddock,arrived,left
    A1,Alder,Creek,2026-03-01,2026-03-10
    E1,Elm,Creek,2026-03-05,2026-03-05
    D1,Dogwood,Creek,2026-03-05,2026-03-05
    F9,Fir,Creek,2026-03-05,2026-03-05
    F10,Fir,Creek,2026-03-05,2026-03-05
    F1,Fir,Creek,2026-03-08,2026-03-08
    Y1,Yew,Creek,2026-03-04,2026-03-04

    """
  report = """
    Sick animal: A1, of Alder
    Assuming: contagious from 2026-03-01, and lingering for 0 days
    6 possible contacts in 4 herds, earliest exposure first.

    herd     first exposed  contacts  herd size
    Yew      2026-03-04            1          1
    Fir      2026-03-05            3          3
    Dogwood  2026-03-05            1          1
    Elm      2026-03-05            1          1

    herd     animal  exposed     chain
    Yew      Y1      2026-03-04  A1 > Y1 (Creek, 2026-03-04)
    Fir      F10     2026-03-05  A1 > F10 (Creek, 2026-03-05)
    Fir      F9      2026-03-05  A1 > F9 (Creek, 2026-03-05)
    Fir      F1      2026-03-08  A1 > F1 (Creek, 2026-03-08)
    Dogwood  D1      2026-03-05  A1 > D1 (Creek, 2026-03-05)
    Elm      E1      2026-03-05  A1 > E1 (Creek, 2026-03-05)

    """
  check_report("- --sick A1 --linger 0", report, input)
}

test "a chain may have several links on one day, and the shortest is shown" with scenarios {
  input = """
    animal,herd,paddock,arrived,left
    A1,Alder,Creek,2026-03-01,2026-03-10
    B1,Birch,Ridge,2026-02-20,2026-03-04
    G1,Gum,Ridge,2026-02-20,2026-03-31
    B1,Birch,Creek,2026-03-05,2026-03-05
    B1,Birch,Yard,2026-03-05,2026-03-05
    C1,Cedar,Yard,2026-03-05,2026-03-05
    C1,Cedar,Lane,2026-03-05,2026-03-09
    D1,Dogwood,Lane,2026-03-05,2026-03-05
    E1,Elm,Lane,2026-03-09,2026-03-09
    E1,Elm,Creek,2026-03-09,2026-03-09

    """
  report = """
    Sick animal: A1, of Alder
    Assuming: contagious from 2026-03-01, and lingering for 3 days
    4 possible contacts in 4 herds, earliest exposure first.

    herd     first exposed  contacts  herd size
    Birch    2026-03-05            1          1
    Cedar    2026-03-05            1          1
    Dogwood  2026-03-05            1          1
    Elm      2026-03-09            1          1

    herd     animal  exposed     chain
    Birch    B1      2026-03-05  A1 > B1 (Creek, 2026-03-05)
    Cedar    C1      2026-03-05  A1 > B1 (Creek, 2026-03-05) > C1 (Yard, 2026-03-05)
    Dogwood  D1      2026-03-05  A1 > B1 (Creek, 2026-03-05) > C1 (Yard, 2026-03-05) > D1 (Lane, 2026-03-05)
    Elm      E1      2026-03-09  A1 > E1 (Creek, 2026-03-09)

    """
  check_report("- --sick A1 --linger 3", report, input)
}

test "with no --since, the trace starts at the sick animal's first stay" with scenarios {
  with_tool(() => {
    output = run_command("demo --sick A1 --linger 0").stdout
    expect output.contains("contagious from 2026-02-01")
    expect output.contains("A1 > A2 (Alder home, 2026-02-01)\n")
  })
}

test "it says so if there's no contact, or no stay to trace from" with scenarios {
  lone = header + "A,H,P,2026-03-01,2026-03-02\n"
  with_tool(() => {
    expect run_command("demo --sick B3 --linger 1").stdout == """
      Sick animal: B3, of Birch
      Assuming: contagious from 2026-02-01, and lingering for 1 day
      No possible contacts.

      """
    expect run_command("demo --sick A1 --linger 9 --since 2026-03-11").stdout
      .ends_with("but the sick animal has no recorded stay on or after that day.\n")
    expect run_command("- --sick A --linger 0 --since 2026-03-02", input: lone).stdout
      .ends_with("No possible contacts.\n")
  })
}

test "several assumptions give what separate runs do" with scenarios {
  start = "demo --sick A1{each("", " --herds-only")}"
  days = each(["2026-02-01", "2026-03-09"], ["2026-03-09", "2026-02-01"])
  with_tool(() => {
    var reports = List<Text>()
    for since in days {
      for linger in [2, 0] {
        reports.push(run_command("{start} --since {since} --linger {linger}").stdout)
      }
    }

    expect run_command("{start} --since {days[0]} --since {days[1]} --linger 2 --linger 0")
      == CommandResult { stdout: reports.join("\n") }
  })
}

test "reports go by --since, --linger and --incubation, each in the order given" with scenarios {
  start = "demo --sick A1{each("", " --herds-only")}{each("", " --until 2026-03-27")}"
  with_tool(() => {
    var reports = List<Text>()
    for since in ["2026-03-09", "2026-02-01"] {
      for linger in [2, 0] {
        for days in [Int.max_value(), 0, 9] {
          result = run_command("{start} --since {since} --linger {linger} --incubation {days}")
          reports.push(result.stdout)
        }
      }
    }

    options = "--incubation {Int.max_value()} --linger 2 --incubation 0 --since 2026-03-09"
      + " --linger 0 --since 2026-02-01 --incubation 9"
    expect run_command("{start} {options}") == CommandResult { stdout: reports.join("\n") }
  })
}
