// The last day traced.
import server/scenarios { run_command }
import ../main { check_report, creek_stays, with_tool }

test "a trace may end on the day that it starts, or before it" with scenarios {
  report = """
    Sick animal: S1, of Alder
    Traced until: 2026-03-06
    Assuming: contagious from 2026-03-07, and lingering for 2 days
    No possible contacts, but the trace ends before that day.

    Sick animal: S1, of Alder
    Traced until: 2026-03-06
    Assuming: contagious from 2026-03-06, and lingering for 2 days
    1 possible contact in 1 herd, earliest exposure first.

    herd   first exposed  contacts  herd size
    Birch  2026-03-06            1          2

    herd   animal  exposed     chain
    Birch  B1      2026-03-06  S1 > B1 (Creek, 2026-03-06)

    """
  check_report(
    "- --sick S1 --linger 2 --since 2026-03-07 --since 2026-03-06 --until 2026-03-06",
    report,
    creek_stays,
  )
}

test "ending before the start is the first reason for having no contacts" with scenarios {
  start = "demo --sick A1 --linger 0{each("", " --herds-only")}"
  options = each("--until 2026-01-31", "--since 2026-03-11 --until 2026-03-10")
  with_tool(() => {
    expect run_command("{start} {options}").stdout
      .ends_with("days\nNo possible contacts, but the trace ends before that day.\n")
    expect run_command("{start} --since 2026-03-11 --until 2026-03-11").stdout
      .ends_with("but the sick animal has no recorded stay on or after that day.\n")
  })
}

test "the calendar's last day is shown like any other" with scenarios {
  with_tool(() => {
    whole = run_command("demo --sick A1 --linger 2").stdout
    expect run_command("demo --sick A1 --linger 2 --until 9999-12-31").stdout
      == whole.replace("Assuming", "Traced until: 9999-12-31\nAssuming")
  })
}

test "a wrong or second --until gives 2, and is named" with scenarios {
  value = each(
    "",
    "2026-02-30",
    "10000-01-01",
    "-0001-01-01",
    "today",
    "2026-03-20 --until 2026-03-21",
    "2026-03-20 --until 2026-03-20",
  )
  with_tool(() => {
    result = run_command("- --sick S1 --linger 2 --until {value}", input: creek_stays)
    expect result.exit_code == 2 and result.stdout == "" and result.stderr.contains("--until")
  })
}
