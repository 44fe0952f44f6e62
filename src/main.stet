// polytap --phases N --taps N --window SHAPE [--ratio IN:OUT] [--symmetric] [--timeout TIME]
//   [--dry-run]
// polytap --plan FILE [--activate NAME] [--symmetric] [--timeout TIME] [--dry-run]
//
// Generates a polyphase scaler's coefficients, uploads them to the display configurator at
// CONFIGURATOR_URL, and makes them active.
import cli
import client
import io
import system { unquoted_line }
import ./configurator { HttpConfigurator }
import ./design { Count, Design, Ratio, is_symmetric }
import ./plan { Entry }
import ./publish { Configurator, Failure, TableId, publish }
import ./tap_table { TapTable }
import ./window { Window }

// No call or request gets around `publish`, whose claims say when a table may be made active.
claim never uses Configurator except [publish]
claim never uses network except [publish]

// If a buffered print is lost, the runtime exits with its own code in place of main's. So only
// --help and a dry run print that way, since their output is all that they do.
claim never uses Stdout except [cli.read, cli.report, print_table, io.write_stdout]

// Generates a polyphase scaler's coefficients, uploads them, and makes them active.
// It needs either --phases, --taps and --window, or --plan.
data Options {
  phases: Count?,          // how many positions there are from one input pixel to the next
  taps: Count?,            // how many input pixels go into each output pixel
  window: Window?,         // the shape that tapers the sinc
  ratio: Ratio?,           // input and output sizes, such as 1920:1280, if the scaler shrinks
  plan: cli.File?,         // a set of tables, with NAME PHASES TAPS WINDOW [IN:OUT] on each line
  activate: cli.AnyText?,  // which of the plan's tables to make active, once all are uploaded
  symmetric: Bool,         // make opposite phases mirror each other exactly, in every table
  timeout: Timeout = 30s,  // the limit for each whole request, sending included
  dry_run: Bool,           // print each table as CSV, and send nothing
}

Options is cli.Cli {
  window as "--window",
  ratio as "--ratio IN:OUT",
  plan as "--plan FILE",
  activate as "--activate NAME"
}

type Timeout = Duration where it > 0s, "must be more than zero"

// The tables that a run makes, and the position of the one that it makes active.
data Job { entries: List<Entry>, chosen: Size? }

data BadInput { message: LogLine }

fn Options.job(self) -> Job {
  claim if succeeds { not result.entries.is_empty() }

  // Without a plan, it's the one table that the options give, which is made active.
  claim if succeeds and @plan is none {
    result.entries is [entry]
      and entry.name is none
      and asks_for(self, entry.design)
      and result.chosen == 0
  }

  // With one, it's all of the plan's tables, and only the one that's named is made active.
  claim if succeeds and @plan is some(file) {
    any io.read(path, _) returned contents {
      path == file.path()
        and plan.parse(contents.utf8_lossy()) returns entries
        and result.entries == entries
    }
  }

  claim if succeeds and @plan is not none {
    match @activate {
      some(name) => result.chosen is some(at)
        and at < result.entries.size
        and result.entries[at].name == name.text()
      none => result.chosen is none
    }
  }

  name = @activate.map(name => name.text())
  file = @plan else {
    if name is some(given) {
      fail BadInput { message: "--activate {unquoted_line(given)} needs --plan (see --help)" }
    }

    return Job { entries: [Entry { name: none, design: @design() }], chosen: 0 }
  }

  if (@phases, @taps, @window, @ratio) is not (none, none, none, none) {
    fail BadInput {
      message: "--plan can't be used with --phases, --taps, --window or --ratio (see --help)",
    }
  }

  entries = read_plan(file.path())
  wanted = name else return Job { entries, chosen: none }
  chosen = entries.find_where(entry => entry.name == wanted)
    else fail BadInput { message: "the plan has no table named {unquoted_line(wanted)}" }
  Job { entries, chosen }
}

spec fn asks_for(options: Options, design: Design) -> Bool {
  (options.phases, options.taps, options.window)
      == (some(design.phases), some(design.taps), some(design.window))
    and design.ratio == (options.ratio else Ratio { input: 1, output: 1 })
}

fn Options.design(self) -> Design {
  Design {
    phases: @phases else fail missing("--phases"),
    taps: @taps else fail missing("--taps"),
    window: @window else fail missing("--window"),
    ratio: @ratio else Ratio {},
  }
}

fn missing(option: Str) -> BadInput {
  BadInput { message: "{unquoted_line(option)} is needed (see --help)" }
}

fn read_plan(path: Path) -> List<Entry> {
  contents = io.read(path) catch e { fail BadInput { message: "the plan can't be read: {e}" } }

  // Bytes that aren't UTF-8 make their line wrong, unless they're in a comment.
  plan.parse(contents.utf8_lossy()) catch e { fail BadInput { message: "the plan is wrong: {e}" } }
}

fn Job.tables(self, symmetric: Bool) -> List<TapTable> {
  @entries.map(entry => TapTable(entry.design, entry.name, symmetric))
}

spec fn are_made_from(tables: [TapTable], entries: [Entry], symmetric: Bool) -> Bool {
  tables.size == entries.size and every at, entry in entries {
    publish.is_same_table(tables[at], TapTable(entry.design, entry.name, symmetric))
  }
}

spec fn exit_code_for(failure: Failure) -> Int {
  match failure {
    :not_acknowledged(_, _) => 1
    :activation_refused(_, _) => 3
    :activation_unconfirmed(_, _) => 4
  }
}

fn print_table(table: TapTable) {
  if table.description.name is some(name) { Console.print("# {name}") }
  Console.print(table.csv.trim_end())
}

// The table is stored whether or not this can be printed, so it doesn't fail.
fn report_acknowledged(table: TapTable, id: TableId) {
  name = table.description.name else return
  line: LogLine = "{unquoted_line(name)} {unquoted_line(table.description.sha256)} {id}"
  io.write_stdout("{line}\n") catch _ { Log.line(line) }
}

// The table is active whether or not this can be printed, so it doesn't fail.
fn report_active(id: TableId, has_plan: Bool) {
  message: LogLine = "Table {id} is active."
  io.write_stdout("{message}\n") catch e {
    if has_plan { Log.line(message) }  // Like each of the plan's lines before it.
    Log.line("polytap: table {id} is active, but that couldn't be printed: {e}")
  }
}

fn report_failure(failure: Failure) -> u8 {
  match failure {
    :not_acknowledged(name, reason) => {
      upload =
        unquoted_line(if name is some(table) { "the upload of {table}" } else { "the upload" })
      io.report(
        1,
        "polytap: {upload} wasn't acknowledged, so nothing was made active: {unquoted_line(reason)}",
      )
    }
    :activation_refused(id, reason) =>
      io.report(3, "polytap: table {id} was uploaded, but not made active: {unquoted_line(reason)}")
    :activation_unconfirmed(id, reason) => io.report(
      4,
      "polytap: table {id} may or may not be active, so check the configurator: {unquoted_line(reason)}",
    )
  }
}

fn main() -> u8 {
  // What's published is the job that the command line asks for, once, and never in a dry run.
  claim publish.publish.calls.size <= 1
  claim before publish(tables, chosen, _) {
    any cli.read<Options>(_, _, _, _, _) returned asked {
      not asked.dry_run
        and any Options.job(options) returned job {
          identical(options, asked)
            and chosen == job.chosen
            and are_made_from(tables, job.entries, asked.symmetric)
        }
    }
  }

  // With --symmetric, no lopsided table is printed or uploaded.
  claim before print_table(table) {
    any cli.read<Options>(_, _, _, _, _) returned asked {
      if asked.symmetric { is_symmetric(table.phases) }
    }
  }

  claim before publish(tables, _, _) {
    any cli.read<Options>(_, _, _, _, _) returned asked {
      if asked.symmetric {
        every table in tables { is_symmetric(table.phases) }
      }
    }
  }

  // The exit code is true to how publishing ended. Without publishing, only a dry run or a
  // request such as --help gives 0.
  claim cli.read<Options> called
  claim if publish returned _ { result == 0 }
  claim every publish(_, _, _) failed failure { result == exit_code_for(failure) }
  claim if result == 0 {
    after cli.read<Options>(_, _, _, _, _) returned asked { asked.dry_run or publish returned _ }
  }

  // Only the real configurator's word makes a run succeed, or say that it did.
  claim if result == 0 {
    publish never called
      or publish(chosen: none) called
      or HttpConfigurator.activate returned :active
  }

  claim if result == 0 {
    publish never called or HttpConfigurator.upload returned :stored(_)
  }

  claim if result == 0 {
    HttpConfigurator.upload.calls.size == report_acknowledged.calls.size
  }

  claim before report_acknowledged(table, id) {
    last HttpConfigurator.upload(_, sent) returned :stored(receipt)
      and publish.is_same_table(sent, table)
      and receipt.id == id
  }

  claim never uses io.write_stdout except [report_acknowledged, report_active]
  claim before report_active(_, _) { HttpConfigurator.activate returned :active }
  claim before io.write_stdout(_) {
    HttpConfigurator.activate returned :active
      or any cli.read<Options>(_, _, _, _, _) returned asked { asked.plan is not none }
  }

  // A run that publishes has no buffered print to lose.
  claim publish never called or (cli.report never called and print_table never called)

  options = cli.read<Options>("polytap", reject_repeats: true) catch e { return cli.report(e) }
  job = options.job() catch e { return io.report(2, "polytap: {e.message}") }
  if options.dry_run {
    for table in job.tables(options.symmetric) { print_table(table) }
    return 0
  }

  remote = configurator.from_env(options.timeout) catch e { return io.report(2, "polytap: {e}") }

  // The client's own log lines repeat ours, and name limits that this program doesn't have.
  with Http = client.new_pool(quiet: true), Configurator = remote {
    active = publish(
      job.tables(options.symmetric),
      job.chosen,
      (table, id) => report_acknowledged(table, id),
    ) catch failure {
      return report_failure(failure)
    }

    if active is some(id) { report_active(id, options.plan is not none) }
  }

  0
}
