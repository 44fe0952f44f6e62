import ./design { Count }
import ./window { Window }

type Few = Count where it <= 12

test "the file holds every phase's taps, in order" (phases: Few, taps: Few, window: Window) {
  design = Design { phases, taps, window }
  read_back = TapTable(design).csv.lines().map(line => line.split(',').map(cell => cell.to_int()))
  expect read_back == design.coefficients().map(phase => phase.taps.map(tap => some(Int(tap))))
}
