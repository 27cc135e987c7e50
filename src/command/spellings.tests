// Which spellings are the same name.
import server/scenarios { CommandResult, run_command, write_file }
import ../helpers { header }
import ../main { check_report, with_tool }

test "a paddock is the same despite extra spaces and invisible characters" with scenarios {
  input = header
    + "A1,Alder,North Creek,2026-03-01,2026-03-10\n"
    + "B1,Birch,North  Creek,2026-03-05,2026-03-12\n"
    + "C1,Cedar,north\u{a0}creek,2026-03-06,2026-03-12\n"
    + "D1,Dogwood,\u{200b} North \u{200b} Cre\u{ad}ek\u{feff},2026-03-07,2026-03-12\n"
    + "E1,Elm,NorthCreek,2026-03-07,2026-03-12\n"
    + "F1,Fir,North\u{200b}Creek,2026-03-07,2026-03-12\n"
    + "G1,Gum,North-Creek,2026-03-07,2026-03-12\n"
  report = """
    Sick animal: A1, of Alder
    Assuming: contagious from 2026-03-01, and lingering for 0 days
    3 possible contacts in 3 herds, earliest exposure first.

    herd     first exposed  contacts  herd size
    Birch    2026-03-05            1          1
    Cedar    2026-03-06            1          1
    Dogwood  2026-03-07            1          1

    herd     animal  exposed     chain
    Birch    B1      2026-03-05  A1 > B1 (North Creek, 2026-03-05)
    Cedar    C1      2026-03-06  A1 > C1 (North Creek, 2026-03-06)
    Dogwood  D1      2026-03-07  A1 > D1 (North Creek, 2026-03-07)

    """
  check_report("- --sick A1 --linger 0", report, input)
}

test "so are a tag, a herd and the --sick tag, which are printed as first spelled" with scenarios {
  input = header
    + "UK 1,Alder,Creek,2026-03-01,2026-03-10\n"
    + "UK 2,Birch  Farm,Creek,2026-03-05,2026-03-12\n"
    + "UK\t2\u{2060},Birch Farm,Ridge,2026-03-10,2026-03-20\n"
    + "UK 3,Birch\u{a0}Farm,Ridge,2026-03-18,2026-03-25\n"
  report = """
    Sick animal: UK 1, of Alder
    Assuming: contagious from 2026-03-01, and lingering for 0 days
    2 possible contacts in 1 herd, earliest exposure first.

    herd         first exposed  contacts  herd size
    Birch  Farm  2026-03-05            2          2

    herd         animal  exposed     chain
    Birch  Farm  UK 2    2026-03-05  UK 1 > UK 2 (Creek, 2026-03-05)
    Birch  Farm  UK 3    2026-03-18  UK 1 > UK 2 (Creek, 2026-03-05) > UK 3 (Ridge, 2026-03-18)

    """
  check_report("- --sick '\u{202a}UK\u{a0} 1\u{202c}' --linger 0", report, input)
}

test "a tag of only spaces and invisible characters is blank" with scenarios {
  input = header
    + "A1,Alder,Creek,2026-03-01,2026-03-10\n"
    + "\u{200b} \u{200b},Alder,Creek,2026-03-01,2026-03-10\n"
  with_tool(() => {
    write_file("stays.csv", input)
    expect run_command("stays.csv --sick A1 --linger 0")
      == CommandResult { exit_code: 1, stderr: "pasture: stays.csv:3: \"animal\" is blank\n" }
  })
}
