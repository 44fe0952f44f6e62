// A design's coefficients, as the configurator takes them.
import ./design { Design }
import ./quantize { Phase }

// The file has a line for each phase, with its taps in decimal.
pub type TapTable { pub readonly csv: Text }

pub fn TapTable.new(design: Design) -> TapTable { TapTable { csv: to_csv(design.coefficients()) } }

fn to_csv(phases: [Phase]) -> Text {
  var csv = ""
  for phase in phases { csv.add(phase.taps.map(tap => "{tap}").join(",") + "\n") }
  csv
}
