// Another program changes a file while it's read, at each file operation in turn.
import io
import sim
import tasks
import server/scenarios { run_command, write_file }
import ./helpers
import ./loading { Input }
import ./plain_sheet

// Its notes make it take several reads.
fn list_of(paddock: Str, row_count: Size = 4) -> Text {
  rows = List.filled_by(row_count, n => "A{n},H,{paddock},2026-03-01,,{"n".repeat(40_000)}\n")
  "animal,herd,paddock,arrived,left,note\n" + rows.join("")
}

type Change = rewritten | lengthened | rewritten_longer | shortened | replaced

fn Change.contents(self) -> Text {
  match self {
    :rewritten | :replaced => list_of("Q")
    :lengthened => list_of("P", 5)
    :rewritten_longer => list_of("Q", 5)
    :shortened => list_of("Q", 3)
  }
}

fn Change.make(self) {
  _ = tasks.sleep(1s)  // A change within one tick of the disk's clock may leave no sign.
  if self is :replaced { return io.save("list", @contents()) }
  file = io.open_to_write("list")
  file.write_at(0, @contents())
  file.resize(@contents().size)
}

type Route = whole | in_parts | redirected

// Standard input after `< list`.
type Redirection {}

Redirection is Stdin {
  fn open_file(self) -> Stdin.open_file {
    file = io.open("list") catch e { return :failed(e.reason) }
    :ok(file.into_handle())
  }

  fn read(self, _max_bytes: Int) -> Stdin.read { :closed }

  fn read_into(self, edit _into: [u8]) -> Stdin.read_into { :closed }

  fn stat_file(self) -> Stdin.stat_file {
    stat = io.open("list").stat() catch e { panic("{e}") }
    :ok(stat)
  }
}

fn Route.read(self) -> List<Text> {
  input = Input { name: "list", path: if self is :redirected { none } else { "list" } }
  part_bytes = if self is :in_parts { 50_000 } else { 1 << 20 }
  with Stdin = Redirection {} { helpers.describe(loading.read_records([input], part_bytes)) }
}

// Prints the stays, or gives 2 if the file can't be read.
fn print_stays(route: Route) -> u8 {
  stays = route.read() catch e {
    return if e is io.Error(_) { 2 } else { 1 }
  }

  Console.print(stays.join("\n"))
  0
}

fn printed(contents: Str) -> Text {
  helpers.describe(helpers.records_of(plain_sheet.stays_of(contents))).join("\n") + "\n"
}

const operation_limit = 40

test "a file is read as one whole version, or else refused as unreadable" with scenarios {
  (route, change, operation) = (each(Route.all), each(Change.all), each(1..=operation_limit))
  scenarios.run(() => print_stays(route), autostart: false, () => {
    write_file("list", list_of("P"))
    (result, made) = sim.pause_at_file_operation(
      operation,
      1m,
      () => run_command(""),
      _ => change.make() catch e { panic("{e}") },
    )

    if operation == operation_limit { expect made is none }  // So no operation was left out.
    if made is none {
      expect result.stdout == printed(list_of("P"))
    } else if result.exit_code != 2 {
      expect result.stdout == printed(list_of("P")) or result.stdout == printed(change.contents())
    }
  })
}
