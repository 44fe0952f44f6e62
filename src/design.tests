import math { pi }

pub type Few = Count where it <= 24
pub type Pixels = Count where it <= 8192

pub fn rows(design: Design) -> List<List<i16>> { design.coefficients().map(phase => phase.taps) }

// The textbook form, in floats: each window runs from 0 to 1, and every `phases`th sample of one
// long filter belongs to the same phase.
pub fn exact_taps(design: Design, phase: Int) -> List<F64> {
  length = design.taps * design.phases
  cutoff = min(1.0, F64(design.ratio.output) / F64(design.ratio.input))
  samples = List.filled_by(design.taps, tap => {
    n = (tap + 1) * design.phases - phase
    if n == length { return 0.0 }
    along = F64(n) / F64(length)
    angle = pi * (2.0 * along - 1.0)
    is_middle = 2 * n == length
    taper = match design.window {
      :lanczos => if is_middle { 1.0 } else { angle.sin() / angle }
      :hann => (pi * along).sin().powi(2)
      :hamming => 0.54 - 0.46 * (2.0 * pi * along).cos()
      :blackman => 0.42 - 0.5 * (2.0 * pi * along).cos() + 0.08 * (4.0 * pi * along).cos()
      :rectangular => 1.0
    }

    x = angle * F64(design.taps) / 2.0
    taper * if is_middle { cutoff } else { (cutoff * x).sin() / x }
  })

  total = math.sum(samples)
  samples.map(sample => sample / total * 16384.0)
}

fn expect_textbook_taps(design: Design) {
  table = rows(design)
  expect table.size == design.phases
  for phase, taps in table {
    exact = if design.taps == 1 { [16384.0] } else { exact_taps(design, phase) }
    expect taps.size == design.taps and taps.sum(tap => Int(tap)) == 16384
    for at, tap in taps { expect (F64(tap) - exact[at]).abs() < 1.0 }

    // The weights are so close to the textbook's that the proofs about them are about it too.
    weights = design.weights(phase)
    total = F64(weights.sum())
    for at, weight in weights {
      expect (F64(weight) / total * 16384.0 - exact[at]).abs() < 1e-9
    }
  }
}

test "each tap is within one unit of the textbook's" (
  phases: Few,
  taps: Few,
  window: Window,
  input: Pixels,
  output: Pixels,
) {
  expect_textbook_taps(Design { phases, taps, window, ratio: Ratio { input, output } })
}

test "the shortest filters fit at any ratio" {
  input = each(10, 11, 13, 15, 20, 30, 1 << 56)
  ratio = Ratio { input, output: 10 }
  expect_textbook_taps(Design { phases: 32, taps: each(1..6), window: each(Window.all), ratio })
}

test "a weight is the windowed sinc to 48 fraction bits" {
  // These are the weights times 2^48, from 60-digit arithmetic.
  (window, exact) = each(
    (Window.lanczos, [20232778222746.2, 256168649925337.1, 150664550673859.5, -5480770758770.4]),
    (Window.hann, [12837655490963.9, 251854344462565.7, 134516971619789.9, -1684275357283.3]),
    (Window.hamming, [15438916995545.1, 252903974312983.7, 138765697952120.9, -4270738786594.3]),
    (Window.blackman, [6947189744760.3, 243873089788702.7, 110148253220229.9, -659713751148.7]),
    (
      Window.rectangular,
      [45353424298228.3, 264974717592791.2, 187626050773927.4, -34015068223671.2],
    ),
  )
  design = Design { phases: 7, taps: 4, window, ratio: Ratio { input: 3, output: 2 } }
  for at, weight in design.weights(2) { expect (F64(weight) - exact[at]).abs() < 1.0 }
}

test "Lanczos-2 gives its well-known half-pixel taps" {
  expect rows(Design { phases: 2, taps: 4, window: :lanczos })
    == [[0, 16384, 0, 0], [-1024, 9216, 9216, -1024]]
}

test "a scaler that doesn't shrink copies the pixels that it lands on" {
  window = each(Window.all)
  ratio = Ratio { input: 720, output: each(720, 1080) }
  expect rows(Design { phases: 4, taps: 6, window, ratio })[0] == [0, 0, 16384, 0, 0, 0]
  expect rows(Design { phases: 4, taps: 5, window, ratio })[2] == [0, 0, 16384, 0, 0]
}

test "halving a picture removes its finest stripes" {
  ratio = Ratio { input: 2, output: 1 }
  for taps in rows(Design { phases: 8, taps: 16, window: :blackman, ratio }) {
    stripes = List.filled_by(16, at => if at % 2 == 0 { Int(taps[at]) } else { -Int(taps[at]) })
    expect stripes.sum().abs() < 16
  }
}

test "each phase samples where the origin says" {
  design = Design { phases: 8, taps: each(7, 8), window: :blackman }
  for phase, taps in rows(design) {
    center = F64(List.filled_by(taps.size, at => at * taps[at]).sum()) / 16384.0
    expect (center - design.origin() - F64(phase) / 8.0).abs() < 0.002
  }
}

test "opposite phases have mirrored weights" (phases: Few, taps: Few, window: Window, input: Few) {
  design = Design { phases, taps, window, ratio: Ratio { input } }
  for phase in 1..phases {
    expect design.weights(phase) == design.weights(phases - phase).reversed()
  }
}

test "of two taps with the same weight, the earlier is never the smaller" (
  phases: Few,
  taps: Few,
  window: Window,
  input: Few,
) {
  design = Design { phases, taps, window, ratio: Ratio { input } }
  for phase, row in rows(design) {
    weights = design.weights(phase)
    for later in 0..taps {
      for earlier in 0..later {
        if weights[earlier] == weights[later] { expect row[earlier] - row[later] is 0 | 1 }
      }
    }
  }
}

test "the weights' rounding settles a tie between taps of different sizes" {
  // The first and last taps are 2642.579412… and 594.579412…, with the same remainder to 40 digits.
  design = Design { phases: 24, taps: 3, window: :hann, ratio: Ratio { input: 3, output: 2 } }
  expect rows(design)[9] == [2642, 13147, 595]
}

test "a ratio reads back" (ratio: Ratio) { expect Ratio.read("{ratio}") == ratio }

test "a ratio is two sizes of at least 1" {
  expect Ratio.read(each("", "2", "2:", ":1", "0:1", "1:0", "-2:1", "1.5:1", "3:2:1")) is none
}

// ## Every tap fits in 16 bits

type Many = Count where it <= 4096

// A tap may be anywhere from -2 to 2. These limits are about -0.27 and 1.05, so that a design
// between two that were tried is still far from overflowing.
fn expect_headroom(design: Design, phase: Size) {
  quantized = quantize(design.weights(phase)) else panic("the phase doesn't fit")
  expect quantized.taps.all(tap => -4400 <= tap <= 17200)
}

test "short filters, whose taps are the largest, have headroom at each position and cutoff" {
  window = each(Window.all)
  for taps in 1..=10 {
    for output in 1..=25 {
      design = Design { phases: 64, taps, window, ratio: Ratio { input: 25, output } }
      for phase in 0..64 { expect_headroom(design, phase) }
    }
  }
}

test "a phase has headroom in a design of any size" (
  earlier: u32,
  later: u32,
  taps: Many,
  window: Window,
  ratio: Ratio,
) {
  expect_headroom(Design { phases: Int(earlier) + 1 + later, taps, window, ratio }, earlier)
}

test "the most extreme designs have headroom" {
  most = Int.max_value()
  phases = 1 << 56
  (input, output) = each((1, 1), (most, 1), (1, most), (most, most - 1), (1000, 1))
  ratio = Ratio { input, output }
  design = Design { phases, taps: each(2, 3, 4, 1001), window: each(Window.all), ratio }
  for phase in [0, 1, phases / 2 - 1, phases / 2, phases - 1] { expect_headroom(design, phase) }
}

// The next two tests are why a longer filter or another window can't be much worse. A window that
// only falls is a stack of rectangles, and each rectangle adds up the sinc at the nearest few taps.
// If every such sum is over 0.9 of the nearest tap's sinc, which is the largest, then no tap is
// over 1 / 0.9 of its phase's sum.

test "every window only falls from its middle to its edge" {
  window = each(Window.all)
  heights = List.filled_by(1001, step => window.height(F64(step) / 1000.0))
  expect heights.reversed().is_sorted()
}

test "the sinc at any number of the nearest taps sums to over 0.9 of the nearest" {
  for output in 1..=40 {
    cutoff = F64(output) / 40.0
    for step in 0..=16 {
      offset = F64(step) / 32.0
      nearest = sinc(offset * cutoff)
      var total = 0.0
      for pixels in 0..500 {
        for distance in [F64(pixels) + offset, F64(pixels + 1) - offset] {
          total += sinc(distance * cutoff)
          expect total > 0.9 * nearest
        }
      }
    }
  }
}
