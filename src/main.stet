// polytap --phases N --taps N --window SHAPE [--ratio IN:OUT] [--timeout TIME] [--dry-run]
//
// Generates a polyphase scaler's coefficients, uploads them to the display configurator at
// CONFIGURATOR_URL, and makes them active.
import cli
import io
import system { unquoted_line }
import ./configurator
import ./design { Count, Design, Ratio }
import ./publish { Configurator, Failure, publish }
import ./tap_table { TapTable }
import ./window { Window }

// Nothing gets around `publish`, whose claims say when a table may be made active.
claim never uses Configurator except [publish]

// Generates a polyphase scaler's coefficients, uploads them, and makes them active.
data Options {
  phases: Count,           // how many positions there are from one input pixel to the next
  taps: Count,             // how many input pixels go into each output pixel
  window: Window,          // the shape that tapers the sinc
  ratio: Ratio?,           // input and output sizes, such as 1920:1280, if the scaler shrinks
  timeout: Timeout = 30s,  // how long to wait for each of the configurator's answers
  dry_run: Bool,           // print the table as CSV, and send nothing
}

Options is cli.Cli { window as "--window", ratio as "--ratio IN:OUT" }

type Timeout = Duration where it > 0s, "must be more than zero"

fn Options.design(self) -> Design {
  Design { phases: @phases, taps: @taps, window: @window, ratio: @ratio else Ratio {} }
}

fn report_failure(failure: Failure) -> u8 {
  match failure {
    :not_acknowledged(reason) => io.report(
      1,
      "polytap: the upload wasn't acknowledged, so nothing was made active: {unquoted_line(reason)}",
    )
    :activation_refused(id, reason) =>
      io.report(3, "polytap: table {id} was uploaded, but not made active: {unquoted_line(reason)}")
    :activation_unconfirmed(id, reason) => io.report(
      4,
      "polytap: table {id} may or may not be active, so check the configurator: {unquoted_line(reason)}",
    )
  }
}

fn main() -> u8 {
  options = cli.read<Options>("polytap") catch e { return cli.report(e) }
  if options.dry_run {
    Console.print(TapTable(options.design()).csv.trim_end())
    return 0
  }

  remote = configurator.from_env(options.timeout) catch e { return io.report(2, "polytap: {e}") }
  with Configurator = remote {
    id = publish(TapTable(options.design())) catch failure { return report_failure(failure) }
    Console.line("Table {id} is active.")
  }

  0
}
