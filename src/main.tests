// Runs the real main on a simulated machine. The tests here are of the command line itself. Each
// other rule has a file of tests in command/, and those share these helpers.
import server/scenarios { CommandResult, run_command, start_command, write_file }
import ./helpers { header }

const demo: [u8] = embed "../demo/stays.csv"

pub const sick_in_creek = header + "A1,Alder,Creek,2026-03-01,2026-03-10\n"

pub const creek_stays = """
  animal,herd,paddock,arrived,left
  S1,Alder,Creek,2026-03-01,2026-03-10
  B1,Birch,Creek,2026-03-05,2026-03-12
  B1,Birch,Birch home,2026-03-13,
  B2,Birch,Birch home,2026-01-01,
  C1,Cedar,Creek,2026-03-14,2026-03-15
  C1,Cedar,Cedar home,2026-03-16,
  C2,Cedar,Cedar home,2026-01-01,

  """

pub const ranking_stays = """
  animal,herd,paddock,arrived,left
  S1,Alder,Creek,2026-03-01,2026-03-10
  B1,Birch,Creek,2026-03-05,2026-03-08
  B1,Birch,Birch home,2026-03-09,
  B2,Birch,Birch home,2026-01-01,
  B3,Birch,Birch home,2026-01-01,
  C1,Cedar,Creek,2026-03-05,2026-03-06
  C2,Cedar,Creek,2026-03-07,2026-03-08
  D1,Dogwood,Birch home,2026-03-15,2026-03-16

  """

pub fn with_tool(scene: fn()) {
  scenarios.run(main, autostart: false, () => {
    write_file("demo", demo)
    scene()
  })
}

// Runs the command, and expects just this report.
pub fn check_report(command: Str, report: Str, input: Str = "") {
  with_tool(() => {
    expect run_command(command, input: input) == CommandResult { stdout: report }
  })
}

test "a wrong command line gives 2" with scenarios {
  arguments = each(
    "demo --sick A1",
    "demo --linger 0",
    "--sick A1 --linger 0",
    "demo --sick A1 --linger -1",
    "demo --sick A1 --linger 0 --since 2026-02-30",
  )

  with_tool(() => {
    result = run_command(arguments)
    expect result.exit_code == 2 and result.stdout == ""
  })
}

test "a second sick animal is refused, and doesn't replace the first" with scenarios {
  arguments =
    each("demo --sick A1 --sick B3 --linger 2", "stays.csv --sick A1 --sick B1 --linger 0")
  with_tool(() => {
    write_file("stays.csv", sick_in_creek + "B1,Birch,Creek,2026-03-05,\n")
    expect run_command(arguments)
      == CommandResult { exit_code: 2, stderr: "pasture: --sick was given twice (see --help)\n" }
  })
}

test "asking for help prints it, and gives 0" with scenarios {
  arguments = each("--help", "-h", "demo --sick A1 --linger 0 --help")
  with_tool(() => {
    result = run_command(arguments)
    expect result.exit_code == 0 and result.stderr == ""
    expect result.stdout.starts_with("usage: pasture [options] FILE...\nFinds the cattle")
    expect result.stdout.ends_with("\n  -h, --help\n")
  })
}

test "a reader that goes away ends the tool with 141" with scenarios {
  arguments = each("demo --sick A1 --linger 0", "--help")
  with_tool(() => {
    process = start_command(arguments)
    process.close_output()
    expect process.wait_for_exit(1m) == 141
  })
}
