// The command: it reads and indexes the files, and prints a trace for each assumption.
import cli
import io
import system
import time
import ./chains
import ./choices { Choices, combinations }
import ./clashes
import ./loading { BadRecord, Input }
import ./records { Records }
import ./report { Given }
import ./spread
import ./stays { Incubation, Linger }
import ./trace

// All output goes through `print`, which fails if any is lost. So cli mustn't print the help.
claim never uses Stdout except [print, cli.read, cli.report]
claim before cli.read<Options>(_, _, _, _, prints_help) { not prints_help }
claim before cli.report(e) { e.reason is not :help }

type Files = List<cli.FileOrDash> where it.size > 0
type Lingers = List<Linger> where it.size > 0

// Finds the cattle that shared ground with a sick animal, directly or through others.
// Each FILE is CSV with the columns animal, herd, paddock, arrived and left.
// Repeat --since, --linger or --incubation to try every combination of them.
// Incubation is the time until an animal is contagious, not until it looks sick.
// With --direct-only, a contact keeps its earliest exposure, even if that came through others.
data Options {
  files: Files,     // a list of stays, or - for standard input
  sick: Text,       // the sick animal's tag
  linger: Lingers,  // days that ground stays contaminated after an animal leaves
  // days from a contact's exposure until it's contagious (default: 0)
  incubation: List<Incubation>,
  // when the sick one became contagious, as YYYY-MM-DD (default: its first stay)
  since: List<time.Date>,
  until: time.Date?,  // the last day to trace, as YYYY-MM-DD (default: no limit)
  herds_only: Bool,   // list the herds, without each contact and its chain
  direct_only: Bool,  // list only the contacts that shared ground with the sick animal itself
}

Options is cli.Cli {
  files as "FILE",
  sick as "--sick TAG",
  linger as "--linger DAYS",
  incubation as "--incubation DAYS",
  since as "--since DATE",
  until as "--until DATE"
}

data Failure { exit_code: u8, lines: List<Text> }

const bad_records: u8 = 1
const unreadable: u8 = 2
const output_lost: u8 = 3

fn read_records(files: [cli.FileOrDash]) -> Records {
  loading.read_records(files.map(file => Input { name: file.text(), path: file.path() })) catch e {
    fail match e {
      BadRecord(bad) => Failure {
        exit_code: bad_records,
        lines: ["{bad.file}:{bad.line}: {bad.problem.message()}"],
      }
      io.Error(error) => Failure { exit_code: unreadable, lines: ["{error}"] }
    }
  }
}

fn run(options: Options) {
  records = read_records(options.files)
  clashing = clashes.find_all(records)
  if not clashing.is_empty() {
    fail Failure { exit_code: bad_records, lines: report.refusal(records, clashing) }
  }

  sick = records.find_animal(options.sick) else fail Failure {
    exit_code: bad_records,
    lines: ["no stay is recorded for \"{options.sick}\""],
  }

  var start_days = options.since.map(date => stays.day_of(date))
  if start_days.is_empty() { start_days.push(records.first_arrival(sick)) }
  choices = Choices {
    sick,
    start_days,
    lingers: options.linger,
    incubations: if options.incubation.is_empty() { [0] } else { options.incubation },
    until: options.until.map(date => stays.day_of(date)) else stays.last_day,
    direct_only: options.direct_only,
  }

  given = Given { incubation: not options.incubation.is_empty(), until: options.until is not none }
  if options.herds_only {
    print_herds(records, choices, given)
  } else {
    print_chains(records, choices, given)
  }
}

fn print_herds(records: Records, choices: Choices, given: Given) {
  proved require clashes.has_none(records)

  assumptions = combinations(choices)
  found = spread.find_all_herds(records, choices)
  print(report.summaries(records, assumptions, found, given))
}

fn print_chains(records: Records, choices: Choices, given: Given) {
  proved require clashes.has_none(records)

  for at, assumption in combinations(choices) {
    if at > 0 { print("\n") }
    found = trace.find_contacts(records, assumption)
    print(report.summary(records, assumption, found.herds, given))
    chains.write_contacts(records, assumption, found, given, bytes => print(bytes))
  }
}

fn print(bytes: [u8]) {
  io.with_stdout(write => write(bytes)) catch e {
    fail Failure { exit_code: output_lost, lines: ["the output is incomplete: {e}"] }
  }
}

fn run_command_line() -> u8 {
  options = cli.read<Options>("pasture", reject_repeats: true, prints_help: false) catch e {
    if e.reason is not :help { return cli.report(e) }
    print(e.help.map(line => "{line}\n").join(""))
    return 0
  }

  run(options)
  0
}

fn main() -> u8 {
  run_command_line() catch failure {
    for line in failure.lines { Log.line("pasture: {system.unquoted_line(line)}") }
    failure.exit_code
  }
}
