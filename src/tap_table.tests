import ./design { Count }
import ./window { Window }

type Few = Count where it <= 12

test "the file holds every phase's taps, in order" (phases: Few, taps: Few, window: Window) {
  design = Design { phases, taps, window }
  read_back = TapTable(design).csv.lines().map(line => line.split(',').map(cell => cell.to_int()))
  expect read_back == design.coefficients().map(phase => phase.taps.map(tap => some(Int(tap))))
}

test "the description says how the table was made" {
  design = Design { phases: 1, taps: 4, window: :hann, ratio: Ratio { input: 1920, output: 960 } }
  expect json.encode(TapTable(design).description)
    == `{"phases":1,"taps":4,"window":"hann","ratio":"1920:960","cutoff":0.5,"origin":1,`
      + `"fraction_bits":14,"rounding":"largest remainder",`
      + `"sha256":"0d77646730635fc8b9b1a9ee219cd9513ef0722c198fd3c72178298cabee5af1"}`
}

test "a name is added to the description, and changes nothing else" {
  design = Design { phases: 2, taps: 4, window: :hann }
  named = TapTable(design, "uhd")
  expect named.csv == TapTable(design).csv
  expect json.encode(named.description)
    == `{"name":"uhd",` + json.encode(TapTable(design).description)[1..]
}

test "the description says that symmetry was asked for, even if no tap changed" {
  design = Design { phases: 4, taps: 4, window: :lanczos }
  (plain, symmetric) = (TapTable(design), TapTable(design, symmetric: true))
  expect symmetric.csv == plain.csv
  expect json.encode(symmetric.description)
    == json.encode(plain.description).replace(`"sha256"`, `"symmetric":true,"sha256"`)
}
