// A contact only passes the disease on once its incubation is over.
import server/scenarios { run_command }
import ../main { check_report, creek_stays, with_tool }

test "a stay that ends on the first contagious day lingers, and an earlier one doesn't"
    with scenarios {
  report = """
    Sick animal: S1, of Alder
    Assuming: contagious from 2026-03-01, incubating for 7 days, and lingering for 2 days
    4 possible contacts in 2 herds, earliest exposure first.

    herd   first exposed  contacts  herd size
    Birch  2026-03-05            2          2
    Cedar  2026-03-14            2          2

    herd   animal  exposed     contagious from  chain
    Birch  B1      2026-03-05  2026-03-12       S1 > B1 (Creek, 2026-03-05)
    Birch  B2      2026-03-13  2026-03-20       S1 > B1 (Creek, 2026-03-05) > B2 (Birch home, 2026-03-13)
    Cedar  C1      2026-03-14  2026-03-21       S1 > B1 (Creek, 2026-03-05) > C1 (Creek, 2026-03-14)
    Cedar  C2      2026-03-21  2026-03-28       S1 > B1 (Creek, 2026-03-05) > C1 (Creek, 2026-03-14) > C2 (Cedar home, 2026-03-21)

    Sick animal: S1, of Alder
    Assuming: contagious from 2026-03-01, incubating for 8 days, and lingering for 2 days
    2 possible contacts in 1 herd, earliest exposure first.

    herd   first exposed  contacts  herd size
    Birch  2026-03-05            2          2

    herd   animal  exposed     contagious from  chain
    Birch  B1      2026-03-05  2026-03-13       S1 > B1 (Creek, 2026-03-05)
    Birch  B2      2026-03-13  2026-03-21       S1 > B1 (Creek, 2026-03-05) > B2 (Birch home, 2026-03-13)

    """
  check_report("- --sick S1 --linger 2 --incubation 7 --incubation 8", report, creek_stays)
}

test "a longer incubation may leave a contact to a later chain" with scenarios {
  input = """
    animal,herd,paddock,arrived,left
    S1,Alder,Creek,2026-03-01,2026-03-01
    S1,Alder,Ridge,2026-03-09,2026-03-20
    B1,Birch,Creek,2026-03-01,2026-03-01
    B1,Birch,Yard,2026-03-02,2026-03-04
    C1,Cedar,Yard,2026-03-02,2026-03-04
    C1,Cedar,Ridge,2026-03-12,2026-03-13

    """
  report = """
    Sick animal: S1, of Alder
    Assuming: contagious from 2026-03-01, incubating for 0 days, and lingering for 0 days
    2 possible contacts in 2 herds, earliest exposure first.

    herd   first exposed  contacts  herd size
    Birch  2026-03-01            1          1
    Cedar  2026-03-02            1          1

    herd   animal  exposed     contagious from  chain
    Birch  B1      2026-03-01  2026-03-01       S1 > B1 (Creek, 2026-03-01)
    Cedar  C1      2026-03-02  2026-03-02       S1 > B1 (Creek, 2026-03-01) > C1 (Yard, 2026-03-02)

    Sick animal: S1, of Alder
    Assuming: contagious from 2026-03-01, incubating for 1 day, and lingering for 0 days
    2 possible contacts in 2 herds, earliest exposure first.

    herd   first exposed  contacts  herd size
    Birch  2026-03-01            1          1
    Cedar  2026-03-02            1          1

    herd   animal  exposed     contagious from  chain
    Birch  B1      2026-03-01  2026-03-02       S1 > B1 (Creek, 2026-03-01)
    Cedar  C1      2026-03-02  2026-03-03       S1 > B1 (Creek, 2026-03-01) > C1 (Yard, 2026-03-02)

    Sick animal: S1, of Alder
    Assuming: contagious from 2026-03-01, incubating for 4 days, and lingering for 0 days
    2 possible contacts in 2 herds, earliest exposure first.

    herd   first exposed  contacts  herd size
    Birch  2026-03-01            1          1
    Cedar  2026-03-12            1          1

    herd   animal  exposed     contagious from  chain
    Birch  B1      2026-03-01  2026-03-05       S1 > B1 (Creek, 2026-03-01)
    Cedar  C1      2026-03-12  2026-03-16       S1 > C1 (Ridge, 2026-03-12)

    """
  check_report("- --sick S1 --linger 0 --incubation 0 --incubation 1 --incubation 4", report, input)
}

test "a contact whose incubation outlasts the calendar is never contagious" with scenarios {
  report = """
    Sick animal: S1, of Alder
    Assuming: contagious from 2026-03-01, incubating for 3,000,000 days, and lingering for 2 days
    1 possible contact in 1 herd, earliest exposure first.

    herd   first exposed  contacts  herd size
    Birch  2026-03-05            1          2

    herd   animal  exposed     contagious from  chain
    Birch  B1      2026-03-05  never            S1 > B1 (Creek, 2026-03-05)

    """
  check_report("- --sick S1 --linger 2 --incubation 3000000", report, creek_stays)
}

test "a contact that's still incubating is listed, but isn't counted as contagious" with scenarios {
  report = """
    Sick animal: S1, of Alder
    Traced until: 2026-03-20
    Assuming: contagious from 2026-03-01, incubating for 7 days, and lingering for 2 days
    3 possible contacts in 2 herds, earliest exposure first.

    herd   first exposed  contacts  contagious  herd size
    Birch  2026-03-05            2           2          2
    Cedar  2026-03-14            1           0          2

    herd   animal  exposed     contagious from  chain
    Birch  B1      2026-03-05  2026-03-12       S1 > B1 (Creek, 2026-03-05)
    Birch  B2      2026-03-13  2026-03-20       S1 > B1 (Creek, 2026-03-05) > B2 (Birch home, 2026-03-13)
    Cedar  C1      2026-03-14  2026-03-21       S1 > B1 (Creek, 2026-03-05) > C1 (Creek, 2026-03-14)

    """
  check_report("- --sick S1 --linger 2 --incubation 7 --until 2026-03-20", report, creek_stays)
}

test "--herds-only counts the contagious for each combination" with scenarios {
  report = """
    Sick animal: S1, of Alder
    Traced until: 2026-03-21
    Assuming: contagious from 2026-03-01, incubating for 7 days, and lingering for 2 days
    4 possible contacts in 2 herds, earliest exposure first.

    herd   first exposed  contacts  contagious  herd size
    Birch  2026-03-05            2           2          2
    Cedar  2026-03-14            2           1          2

    Sick animal: S1, of Alder
    Traced until: 2026-03-21
    Assuming: contagious from 2026-03-01, incubating for 0 days, and lingering for 2 days
    4 possible contacts in 2 herds, earliest exposure first.

    herd   first exposed  contacts  contagious  herd size
    Birch  2026-03-05            2           2          2
    Cedar  2026-03-14            2           2          2

    Sick animal: S1, of Alder
    Traced until: 2026-03-21
    Assuming: contagious from 2026-03-01, incubating for 7 days, and lingering for 14 days
    4 possible contacts in 2 herds, earliest exposure first.

    herd   first exposed  contacts  contagious  herd size
    Birch  2026-03-05            2           2          2
    Cedar  2026-03-14            2           1          2

    Sick animal: S1, of Alder
    Traced until: 2026-03-21
    Assuming: contagious from 2026-03-01, incubating for 0 days, and lingering for 14 days
    4 possible contacts in 2 herds, earliest exposure first.

    herd   first exposed  contacts  contagious  herd size
    Birch  2026-03-05            2           2          2
    Cedar  2026-03-14            2           2          2

    """
  options = "--linger 2 --linger 14 --incubation 7 --incubation 0 --until 2026-03-21"
  check_report("- --sick S1 {options} --herds-only", report, creek_stays)
}

test "a wrong --incubation gives 2, and is named" with scenarios {
  value = each("", "-1", "1.5", "7d", "99999999999999999999", "7 --incubation -7")
  with_tool(() => {
    result = run_command("demo --sick A1 --linger 2 --incubation {value}")
    expect result.exit_code == 2 and result.stdout == "" and result.stderr.contains("--incubation")
  })
}
