// The command line. The comments on `Options` and its fields are the text of --help.
import cli
import ./design { Count, Ratio }
import ./window { Window }

// Generates a polyphase scaler's coefficients, uploads them, and makes them active.
// It needs either --phases, --taps and --window, or --plan.
pub data Options {
  phases: Count?,          // how many positions there are from one input pixel to the next
  taps: Count?,            // how many input pixels go into each output pixel
  window: Window?,         // the shape that tapers the sinc
  ratio: Ratio?,           // input and output sizes, such as 1920:1280, if the scaler shrinks
  plan: cli.File?,         // a set of tables, with NAME PHASES TAPS WINDOW [IN:OUT] on each line
  activate: cli.AnyText?,  // which of the plan's tables to make active, once all are uploaded
  symmetric: Bool,         // make opposite phases mirror each other exactly, in every table
  timeout: Timeout = 30s,  // the limit for each whole request, sending included
  dry_run: Bool,           // print each table as CSV, and send nothing
}

pub Options is cli.Cli {
  window as "--window",
  ratio as "--ratio IN:OUT",
  plan as "--plan FILE",
  activate as "--activate NAME"
}

pub type Timeout = Duration where it > 0s, "must be more than zero"
