import math { pi }

type Few = Count where it <= 24
type Pixels = Count where it <= 8192

fn rows(design: Design) -> List<List<i16>> { design.coefficients().map(phase => phase.taps) }

// The textbook form, in floats: each window runs from 0 to 1, and every `phases`th sample of one
// long filter belongs to the same phase.
fn exact_taps(design: Design, phase: Int) -> List<F64> {
  length = design.taps * design.phases
  cutoff = min(1.0, F64(design.ratio.output) / F64(design.ratio.input))
  samples = List.filled_by(design.taps, tap => {
    n = (tap + 1) * design.phases - phase
    if n == length { return 0.0 }
    along = F64(n) / F64(length)
    angle = pi * (2.0 * along - 1.0)
    is_middle = 2 * n == length
    taper = match design.window {
      :lanczos => if is_middle { 1.0 } else { angle.sin() / angle }
      :hann => (pi * along).sin().powi(2)
      :hamming => 0.54 - 0.46 * (2.0 * pi * along).cos()
      :blackman => 0.42 - 0.5 * (2.0 * pi * along).cos() + 0.08 * (4.0 * pi * along).cos()
      :rectangular => 1.0
    }

    x = angle * F64(design.taps) / 2.0
    taper * if is_middle { cutoff } else { (cutoff * x).sin() / x }
  })

  total = math.sum(samples)
  samples.map(sample => sample / total * 16384.0)
}

fn expect_textbook_taps(design: Design) {
  table = rows(design)
  expect table.size == design.phases
  for phase, taps in table {
    exact = if design.taps == 1 { [16384.0] } else { exact_taps(design, phase) }
    expect taps.size == design.taps and taps.sum(tap => Int(tap)) == 16384
    for at, tap in taps { expect (F64(tap) - exact[at]).abs() < 1.0 }
  }
}

test "each tap is within one unit of the textbook's" (
  phases: Few,
  taps: Few,
  window: Window,
  input: Pixels,
  output: Pixels,
) {
  expect_textbook_taps(Design { phases, taps, window, ratio: Ratio { input, output } })
}

test "the shortest filters fit at any ratio" {
  input = each(10, 11, 13, 15, 20, 30, 1 << 56)
  ratio = Ratio { input, output: 10 }
  expect_textbook_taps(Design { phases: 32, taps: each(1..6), window: each(Window.all), ratio })
}

test "Lanczos-2 gives its well-known half-pixel taps" {
  expect rows(Design { phases: 2, taps: 4, window: :lanczos })
    == [[0, 16384, 0, 0], [-1024, 9216, 9216, -1024]]
}

test "a scaler that doesn't shrink copies the pixels that it lands on" {
  window = each(Window.all)
  ratio = Ratio { input: 720, output: each(720, 1080) }
  expect rows(Design { phases: 4, taps: 6, window, ratio })[0] == [0, 0, 16384, 0, 0, 0]
  expect rows(Design { phases: 4, taps: 5, window, ratio })[2] == [0, 0, 16384, 0, 0]
}

test "halving a picture removes its finest stripes" {
  ratio = Ratio { input: 2, output: 1 }
  for taps in rows(Design { phases: 8, taps: 16, window: :blackman, ratio }) {
    stripes = List.filled_by(16, at => if at % 2 == 0 { Int(taps[at]) } else { -Int(taps[at]) })
    expect stripes.sum().abs() < 16
  }
}

test "each phase samples where the origin says" {
  design = Design { phases: 8, taps: each(7, 8), window: :blackman }
  for phase, taps in rows(design) {
    center = F64(List.filled_by(taps.size, at => at * taps[at]).sum()) / 16384.0
    expect (center - design.origin() - F64(phase) / 8.0).abs() < 0.002
  }
}

test "opposite phases have mirrored weights" (phases: Few, taps: Few, window: Window, input: Few) {
  design = Design { phases, taps, window, ratio: Ratio { input } }
  for phase in 1..phases {
    expect design.weights(phase) == design.weights(phases - phase).reversed()
  }
}

test "a ratio reads back" (ratio: Ratio) { expect Ratio.read("{ratio}") == ratio }

test "a ratio is two sizes of at least 1" {
  expect Ratio.read(each("", "2", "2:", ":1", "0:1", "1:0", "-2:1", "1.5:1", "3:2:1")) is none
}
