// An animal is in the herd of its stay that ends last.
import server/scenarios { CommandResult, run_command, write_file }
import ../helpers { header }
import ../main { check_report, sick_in_creek, with_tool }

test "a day's loan doesn't take an animal from its owner, even the sick one" with scenarios {
  input = sick_in_creek + """
    A1,Fir,Clinic,2026-03-04,2026-03-04
    B1,Birch,Creek,2026-01-01,
    B1,Cedar,Show ring,2026-02-01,2026-02-01
    B2,Birch,Birch home,2026-01-01,
    D1,Elm,Yard,2026-03-06,2026-03-06
    D1,Dogwood,Creek,2026-03-02,2026-03-06
    G1,Cedar,Cedar home,2026-03-08,2026-03-20
    G1,Gum,Creek,2026-03-08,2026-03-08

    """
  report = """
    Sick animal: A1, of Alder
    Assuming: contagious from 2026-03-01, and lingering for 0 days
    3 possible contacts in 3 herds, earliest exposure first.

    herd   first exposed  contacts  herd size
    Birch  2026-03-01            1          2
    Elm    2026-03-02            1          1
    Cedar  2026-03-08            1          1

    herd   animal  exposed     chain
    Birch  B1      2026-03-01  A1 > B1 (Creek, 2026-03-01)
    Elm    D1      2026-03-02  A1 > D1 (Creek, 2026-03-02)
    Cedar  G1      2026-03-08  A1 > G1 (Creek, 2026-03-08)

    """
  check_report("- --sick A1 --linger 0", report, input)
}

test "if two herds' last stays have the same dates, the last row read decides" with scenarios {
  report = """
    Sick animal: A1, of Alder
    Assuming: contagious from 2026-03-01, and lingering for 0 days
    1 possible contact in 1 herd, earliest exposure first.

    herd   first exposed  contacts  herd size
    Birch  2026-03-05            1          1

    herd   animal  exposed     chain
    Birch  X1      2026-03-05  A1 > X1 (Creek, 2026-03-05)

    """
  with_tool(() => {
    write_file("alder.csv", sick_in_creek)
    write_file("birch.csv", header + "X1,Birch,Creek,2026-03-05,2026-03-05\n")
    write_file("cedar.csv", header + "X1,Cedar,Creek,2026-03-05,2026-03-05\n")
    expect run_command("alder.csv cedar.csv birch.csv --sick A1 --linger 0")
      == CommandResult { stdout: report }
  })
}

test "an exposure on the last day counts, and an animal that's sold later is in its buyer's herd"
    with scenarios {
  input = """
    animal,herd,paddock,arrived,left
    S1,Alder,Creek,2026-03-01,2026-03-10
    B1,Birch,Creek,2026-03-05,2026-03-12
    B1,Birch,Birch home,2026-03-13,2026-04-01
    B2,Birch,Birch home,2026-03-20,
    B3,Birch,Birch home,2026-03-21,
    B1,Dogwood,Dogwood home,2026-04-01,
    D1,Dogwood,Dogwood home,2026-01-01,

    """
  report = """
    Sick animal: S1, of Alder
    Traced until: 2026-03-20
    Assuming: contagious from 2026-03-01, and lingering for 0 days
    2 possible contacts in 2 herds, earliest exposure first.

    herd     first exposed  contacts  herd size
    Dogwood  2026-03-05            1          2
    Birch    2026-03-20            1          2

    herd     animal  exposed     chain
    Dogwood  B1      2026-03-05  S1 > B1 (Creek, 2026-03-05)
    Birch    B2      2026-03-20  S1 > B1 (Creek, 2026-03-05) > B2 (Birch home, 2026-03-20)

    """
  check_report("- --sick S1 --linger 0 --until 2026-03-20", report, input)
}

test "direct contacts incubate, stop at the last day, and are in their buyers' herds"
    with scenarios {
  input = """
    animal,herd,paddock,arrived,left
    S1,Alder,Creek,2026-03-01,2026-03-31
    B1,Birch,Creek,2026-03-02,2026-03-04
    B1,Elm,Elm home,2026-03-04,
    E1,Elm,Elm home,2026-01-01,
    C1,Cedar,Creek,2026-03-13,2026-03-14
    C2,Cedar,Creek,2026-03-20,2026-03-22
    D1,Dogwood,Creek,2026-03-21,2026-03-22

    """
  report = """
    Sick animal: S1, of Alder
    Traced until: 2026-03-20
    Assuming: contagious from 2026-03-01, incubating for 7 days, and lingering for 1 day
    3 direct contacts in 2 herds, earliest exposure first.

    herd   first exposed  contacts  contagious  herd size
    Elm    2026-03-02            1           1          2
    Cedar  2026-03-13            2           1          2

    herd   animal  exposed     contagious from  chain
    Elm    B1      2026-03-02  2026-03-09       S1 > B1 (Creek, 2026-03-02)
    Cedar  C1      2026-03-13  2026-03-20       S1 > C1 (Creek, 2026-03-13)
    Cedar  C2      2026-03-20  2026-03-27       S1 > C2 (Creek, 2026-03-20)

    """
  check_report(
    "- --sick S1 --linger 1 --incubation 7 --until 2026-03-20 --direct-only",
    report,
    input,
  )
}
