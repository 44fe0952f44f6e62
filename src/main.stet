// polytap --phases N --taps N --window SHAPE [--ratio IN:OUT] [--timeout TIME] [--dry-run]
//
// Generates a polyphase scaler's coefficients, uploads them to the display configurator at
// CONFIGURATOR_URL, and makes them active.
import cli
import io
import system { unquoted_line }
import ./configurator { HttpConfigurator }
import ./design { Count, Design, Ratio }
import ./publish { Configurator, Failure, TableId, publish }
import ./tap_table { TapTable }
import ./window { Window }

// No call or request gets around `publish`, whose claims say when a table may be made active.
claim never uses Configurator except [publish]
claim never uses network except [publish]

// If a buffered print is lost, the runtime exits with its own code in place of main's. So only
// --help and a dry run print that way, since their output is all that they do.
claim never uses Stdout except [cli.read, cli.report, print_table, io.write_stdout]

// Generates a polyphase scaler's coefficients, uploads them, and makes them active.
data Options {
  phases: Count,           // how many positions there are from one input pixel to the next
  taps: Count,             // how many input pixels go into each output pixel
  window: Window,          // the shape that tapers the sinc
  ratio: Ratio?,           // input and output sizes, such as 1920:1280, if the scaler shrinks
  timeout: Timeout = 30s,  // how long to wait for each of the configurator's answers
  dry_run: Bool,           // print the table as CSV, and send nothing
}

Options is cli.Cli { window as "--window", ratio as "--ratio IN:OUT" }

type Timeout = Duration where it > 0s, "must be more than zero"

fn Options.design(self) -> Design {
  Design { phases: @phases, taps: @taps, window: @window, ratio: @ratio else Ratio {} }
}

spec fn asks_for(options: Options, design: Design) -> Bool {
  (design.phases, design.taps, design.window) == (options.phases, options.taps, options.window)
    and design.ratio == (options.ratio else Ratio { input: 1, output: 1 })
}

spec fn exit_code_for(failure: Failure) -> Int {
  match failure {
    :not_acknowledged(_, _) => 1
    :activation_refused(_, _) => 3
    :activation_unconfirmed(_, _) => 4
  }
}

fn print_table(table: TapTable) { Console.print(table.csv.trim_end()) }

// The table is active whether or not this can be printed, so it doesn't fail.
fn report_active(id: TableId) {
  message: LogLine = "Table {id} is active."
  io.write_stdout("{message}\n") catch e {
    Log.line("polytap: table {id} is active, but that couldn't be printed: {e}")
  }
}

fn report_failure(failure: Failure) -> u8 {
  match failure {
    :not_acknowledged(name, reason) => {
      upload =
        unquoted_line(if name is some(table) { "the upload of {table}" } else { "the upload" })
      io.report(
        1,
        "polytap: {upload} wasn't acknowledged, so nothing was made active: {unquoted_line(reason)}",
      )
    }
    :activation_refused(id, reason) =>
      io.report(3, "polytap: table {id} was uploaded, but not made active: {unquoted_line(reason)}")
    :activation_unconfirmed(id, reason) => io.report(
      4,
      "polytap: table {id} may or may not be active, so check the configurator: {unquoted_line(reason)}",
    )
  }
}

fn main() -> u8 {
  // What's published is the table that the command line asks for, once, and never in a dry run.
  claim publish.publish.calls.size <= 1
  claim before publish(tables, chosen, _) {
    any cli.read<Options>(_, _, _, _, _) returned asked {
      not asked.dry_run
        and any TapTable.new(design) returned built {
          asks_for(asked, design)
            and tables is [table]
            and publish.is_same_table(built, table)
            and chosen == 0
        }
    }
  }

  // The exit code is true to how publishing ended. Without publishing, only a dry run or a
  // request such as --help gives 0.
  claim cli.read<Options> called
  claim if publish returned _ { result == 0 }
  claim every publish(_, _, _) failed failure { result == exit_code_for(failure) }
  claim if result == 0 {
    after cli.read<Options>(_, _, _, _, _) returned asked { asked.dry_run or publish returned _ }
  }

  // Only the real configurator's word makes a run succeed, or say that it did.
  claim if result == 0 {
    publish never called or HttpConfigurator.activate returned :active
  }

  claim before io.write_stdout(_) { HttpConfigurator.activate returned :active }

  // A run that publishes has no buffered print to lose.
  claim publish never called or (cli.report never called and print_table never called)

  options = cli.read<Options>("polytap") catch e { return cli.report(e) }
  if options.dry_run {
    print_table(TapTable(options.design()))
    return 0
  }

  remote = configurator.from_env(options.timeout) catch e { return io.report(2, "polytap: {e}") }
  with Configurator = remote {
    tables: List<TapTable> = [TapTable(options.design())]
    active = publish(tables, 0, (_, _) => {}) catch failure { return report_failure(failure) }
    if active is some(id) { report_active(id) }
  }

  0
}
