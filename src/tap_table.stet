// A design's coefficients and the description of how they were made, as the configurator takes
// them.
import codec
import json { Json }
import sha256
import ./design { Design, Ratio }
import ./quantize { Phase, fraction_bits }

pub type TapTable {
  pub readonly csv: Text,  // A line for each phase, with its taps in decimal.
  pub readonly description: Description,
}

pub data Description {
  phases: Int,
  taps: Int,
  window: Text,
  ratio: Ratio,
  cutoff: F64,
  origin: F64,
  fraction_bits: Int,
  rounding: Text,
  sha256: Text,  // Of the CSV, in lowercase hex.
}

pub Description is Json

pub fn TapTable.new(design: Design) -> TapTable {
  csv = to_csv(design.coefficients())
  description = Description {
    phases: design.phases,
    taps: design.taps,
    window: design.window.name,
    ratio: design.ratio,
    cutoff: design.ratio.cutoff(),
    origin: design.origin(),
    fraction_bits,
    rounding: "largest remainder",
    sha256: codec.hex(sha256.sha256(csv)),
  }

  TapTable { csv, description }
}

fn to_csv(phases: [Phase]) -> Text {
  var csv = ""
  for phase in phases { csv.add(phase.taps.map(tap => "{tap}").join(",") + "\n") }
  csv
}
