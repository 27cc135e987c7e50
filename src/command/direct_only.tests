// Which contacts --direct-only lists.
import server/scenarios
import ../main { check_report, ranking_stays }

test "--direct-only leaves out the contacts that never met the sick animal" with scenarios {
  report = """
    Sick animal: A1, of Alder
    Assuming: contagious from 2026-03-04, and lingering for 2 days
    2 direct contacts in 1 herd, earliest exposure first.

    herd   first exposed  contacts  herd size
    Birch  2026-03-08            2          3

    herd   animal  exposed     chain
    Birch  B1      2026-03-08  A1 > B1 (Creek, 2026-03-08)
    Birch  B2      2026-03-08  A1 > B2 (Creek, 2026-03-08)

    """
  check_report("demo --sick A1 --since 2026-03-04 --linger 2 --direct-only", report)
}

test "each lingering period has its own direct contacts" with scenarios {
  input = """
    animal,herd,paddock,arrived,left
    S1,Alder,Creek,2026-03-01,2026-03-10
    B1,Birch,Creek,2026-03-10,2026-03-20
    C1,Cedar,Creek,2026-03-12,2026-03-12
    D1,Dogwood,Creek,2026-03-13,2026-03-15
    A2,Alder,Alder home,2026-01-01,

    """
  report = """
    Sick animal: S1, of Alder
    Assuming: contagious from 2026-03-01, and lingering for 0 days
    1 direct contact in 1 herd, earliest exposure first.

    herd   first exposed  contacts  herd size
    Birch  2026-03-10            1          1

    herd   animal  exposed     chain
    Birch  B1      2026-03-10  S1 > B1 (Creek, 2026-03-10)

    Sick animal: S1, of Alder
    Assuming: contagious from 2026-03-01, and lingering for 2 days
    2 direct contacts in 2 herds, earliest exposure first.

    herd   first exposed  contacts  herd size
    Birch  2026-03-10            1          1
    Cedar  2026-03-12            1          1

    herd   animal  exposed     chain
    Birch  B1      2026-03-10  S1 > B1 (Creek, 2026-03-10)
    Cedar  C1      2026-03-12  S1 > C1 (Creek, 2026-03-12)

    """
  check_report("- --sick S1 --linger 0 --linger 2 --direct-only", report, input)
}

test "herds are ranked by their direct contacts alone" with scenarios {
  report = """
    Sick animal: S1, of Alder
    Assuming: contagious from 2026-03-01, and lingering for 0 days
    3 direct contacts in 2 herds, earliest exposure first.

    herd   first exposed  contacts  herd size
    Cedar  2026-03-05            2          2
    Birch  2026-03-05            1          3

    herd   animal  exposed     chain
    Cedar  C1      2026-03-05  S1 > C1 (Creek, 2026-03-05)
    Cedar  C2      2026-03-07  S1 > C2 (Creek, 2026-03-07)
    Birch  B1      2026-03-05  S1 > B1 (Creek, 2026-03-05)

    """
  check_report("- --sick S1 --linger 0 --direct-only", report, ranking_stays)
}

test "--herds-only gives the same table of direct contacts" with scenarios {
  report = """
    Sick animal: S1, of Alder
    Assuming: contagious from 2026-03-01, and lingering for 0 days
    3 direct contacts in 2 herds, earliest exposure first.

    herd   first exposed  contacts  herd size
    Cedar  2026-03-05            2          2
    Birch  2026-03-05            1          3

    """
  check_report("- --sick S1 --linger 0 --direct-only --herds-only", report, ranking_stays)
}

test "--direct-only doesn't change a report with no contacts" with scenarios {
  input = """
    animal,herd,paddock,arrived,left
    S1,Alder,Creek,2026-03-01,2026-03-10
    S1,Alder,Pen,2026-03-11,2026-03-15
    B1,Birch,Creek,2026-03-12,2026-03-14
    B1,Birch,Birch home,2026-03-15,
    B2,Birch,Birch home,2026-01-01,

    """
  report = """
    Sick animal: S1, of Alder
    Traced until: 2026-03-31
    Assuming: contagious from 2026-03-10, and lingering for 5 days
    1 direct contact in 1 herd, earliest exposure first.

    herd   first exposed  contacts  herd size
    Birch  2026-03-12            1          2

    Sick animal: S1, of Alder
    Traced until: 2026-03-31
    Assuming: contagious from 2026-03-11, and lingering for 5 days
    No possible contacts.

    Sick animal: S1, of Alder
    Traced until: 2026-03-31
    Assuming: contagious from 2026-03-16, and lingering for 5 days
    No possible contacts, but the sick animal has no recorded stay on or after that day.

    Sick animal: S1, of Alder
    Traced until: 2026-03-31
    Assuming: contagious from 2026-04-01, and lingering for 5 days
    No possible contacts, but the trace ends before that day.

    """
  options = "--since 2026-03-10 --since 2026-03-11 --since 2026-03-16 --since 2026-04-01"
    + " --linger 5 --until 2026-03-31 --direct-only --herds-only"
  check_report("- --sick S1 {options}", report, input)
}

// C1 is exposed through B1 and B2 before it meets S1. B2 never does.
const late_meeting_stays = """
  animal,herd,paddock,arrived,left
  S1,Alder,Creek,2026-03-01,2026-03-01
  S1,Alder,Ridge,2026-03-09,2026-03-20
  B1,Birch,Creek,2026-03-01,2026-03-01
  B1,Birch,Lane,2026-03-02,2026-03-02
  B2,Birch,Lane,2026-03-02,2026-03-02
  B2,Birch,Yard,2026-03-03,2026-03-04
  C1,Cedar,Yard,2026-03-03,2026-03-04
  C1,Cedar,Ridge,2026-03-12,2026-03-13

  """

test "a direct contact that others exposed first is listed, with its earliest exposure"
    with scenarios {
  report = """
    Sick animal: S1, of Alder
    Assuming: contagious from 2026-03-01, and lingering for 0 days
    2 direct contacts in 2 herds, earliest exposure first.

    herd   first exposed  contacts  herd size
    Birch  2026-03-01            1          2
    Cedar  2026-03-03            1          1

    herd   animal  exposed     chain
    Birch  B1      2026-03-01  S1 > B1 (Creek, 2026-03-01)
    Cedar  C1      2026-03-03  S1 > B1 (Creek, 2026-03-01) > B2 (Lane, 2026-03-02) > C1 (Yard, 2026-03-03)

    """
  check_report("- --sick S1 --linger 0 --direct-only", report, late_meeting_stays)
}

test "a last day leaves out a contact that's exposed by then, and meets the sick one later"
    with scenarios {
  report = """
    Sick animal: S1, of Alder
    Traced until: 2026-03-04
    Assuming: contagious from 2026-03-01, incubating for 1 day, and lingering for 0 days
    1 direct contact in 1 herd, earliest exposure first.

    herd   first exposed  contacts  contagious  herd size
    Birch  2026-03-01            1           1          2

    """
  check_report(
    "- --sick S1 --linger 0 --incubation 1 --until 2026-03-04 --direct-only --herds-only",
    report,
    late_meeting_stays,
  )
}

// C1, E2 and F1 are exposed through B1 in March, and don't stand on A1's ground until later.
const april_meeting_stays = """
  animal,herd,paddock,arrived,left
  A1,Alder,Creek,2026-03-01,2026-03-10
  A1,Alder,Pen,2026-03-25,2026-03-29
  A1,Alder,Yard,2026-03-30,2026-05-02
  B1,Birch,Creek,2026-03-05,2026-03-06
  B1,Birch,Ridge,2026-03-07,2026-03-10
  C1,Cedar,Ridge,2026-03-07,2026-03-08
  C1,Cedar,Yard,2026-04-01,2026-04-02
  D1,Dogwood,Ridge,2026-03-08,2026-03-08
  D1,Dogwood,Yard,2026-03-31,2026-04-02
  E1,Elm,Ridge,2026-03-10,2026-03-10
  E1,Elm,Pen,2026-03-31,2026-04-02
  E2,Elm,Ridge,2026-03-09,2026-03-09
  E2,Elm,Pen,2026-04-01,2026-04-02
  F1,Fir,Ridge,2026-03-10,2026-03-10
  F1,Fir,Hill,2026-03-11,
  A1,Alder,Hill,2026-05-03,

  """

test "a contact isn't direct if it first meets the sick animal after the last day" with scenarios {
  report = """
    Sick animal: A1, of Alder
    Traced until: 2026-03-31
    Assuming: contagious from 2026-03-01, and lingering for 0 days
    2 direct contacts in 2 herds, earliest exposure first.

    herd     first exposed  contacts  herd size
    Birch    2026-03-05            1          1
    Dogwood  2026-03-08            1          1

    herd     animal  exposed     chain
    Birch    B1      2026-03-05  A1 > B1 (Creek, 2026-03-05)
    Dogwood  D1      2026-03-08  A1 > B1 (Creek, 2026-03-05) > D1 (Ridge, 2026-03-08)

    """
  command = "- --sick A1 --linger 0 --until 2026-03-31 --direct-only"
  check_report(command, report, april_meeting_stays)
}

test "lingering only makes a direct contact up to the last day, with --herds-only too"
    with scenarios {
  report = """
    Sick animal: A1, of Alder
    Traced until: 2026-03-31
    Assuming: contagious from 2026-03-01, incubating for 2 days, and lingering for 1 day
    2 direct contacts in 2 herds, earliest exposure first.

    herd     first exposed  contacts  contagious  herd size
    Birch    2026-03-05            1           1          1
    Dogwood  2026-03-08            1           1          1

    Sick animal: A1, of Alder
    Traced until: 2026-03-31
    Assuming: contagious from 2026-03-01, incubating for 2 days, and lingering for 7 days
    3 direct contacts in 3 herds, earliest exposure first.

    herd     first exposed  contacts  contagious  herd size
    Birch    2026-03-05            1           1          1
    Dogwood  2026-03-08            1           1          1
    Elm      2026-03-10            1           1          2

    """
  command = "- --sick A1 --linger 1 --linger 7 --incubation 2 --until 2026-03-31"
    + " --direct-only --herds-only"
  check_report(command, report, april_meeting_stays)
}
