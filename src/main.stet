// polytap --phases N --taps N --window SHAPE [--ratio IN:OUT]
//
// Generates a polyphase scaler's coefficients.
import cli
import ./design { Count, Design, Ratio }
import ./tap_table { TapTable }
import ./window { Window }

// Generates a polyphase scaler's coefficients.
data Options {
  phases: Count,   // how many positions there are from one input pixel to the next
  taps: Count,     // how many input pixels go into each output pixel
  window: Window,  // the shape that tapers the sinc
  ratio: Ratio?,   // input and output sizes, such as 1920:1280, if the scaler shrinks
}

Options is cli.Cli { window as "--window", ratio as "--ratio IN:OUT" }

fn Options.design(self) -> Design {
  Design { phases: @phases, taps: @taps, window: @window, ratio: @ratio else Ratio {} }
}

fn main() -> u8 {
  options = cli.read<Options>("polytap") catch e { return cli.report(e) }
  Console.print(TapTable(options.design()).csv.trim_end())
  0
}
