import ./design { Few, Pixels, Ratio, exact_taps, rows }
import ./quantize { taps_of }
import ./window { Window }

// ## Whole tables

fn symmetric_rows(design: Design) -> List<List<i16>> {
  symmetric_coefficients(design).map(phase => phase.taps)
}

fn expect_symmetric_textbook_taps(design: Design) {
  (plain, table) = (rows(design), symmetric_rows(design))
  expect table.size == design.phases
  for phase in 1..design.phases {
    expect table[design.phases - phase] == table[phase].reversed()
  }

  paired = design.taps - 1
  expect table[0][..paired] == table[0][..paired].reversed()

  if plain[0][..paired] == plain[0][..paired].reversed() { expect table[0] == plain[0] }
  for phase in 1..design.phases {
    is_lower = phase < design.phases - phase
    is_matched = plain[phase] == plain[design.phases - phase].reversed()
    if is_lower or is_matched { expect table[phase] == plain[phase] }
  }

  for phase, taps in table {
    exact = if design.taps == 1 { [16384.0] } else { exact_taps(design, phase) }
    expect taps.size == design.taps and taps.sum(tap => Int(tap)) == 16384
    for at, tap in taps { expect (F64(tap) - exact[at]).abs() < 1.0 }
  }
}

test "a symmetric table keeps the taps that it can, and is within one unit of the textbook's" (
  phases: Few,
  taps: Few,
  window: Window,
  input: Pixels,
  output: Pixels,
) {
  expect_symmetric_textbook_taps(Design { phases, taps, window, ratio: Ratio { input, output } })
}

test "every small table can be made symmetric, even if all of its taps tie" {
  window = each(Window.all)
  ratio = Ratio { input: each(2, 3, 4, 1 << 56), output: 2 }
  for phases in 1..=6 {
    for taps in 1..=16 {
      expect_symmetric_textbook_taps(Design { phases, taps, window, ratio })
    }
  }
}

test "a lopsided phase 0 is evened out, and its last tap stays 0" {
  design = Design { phases: 1, taps: 4, window: :hann, ratio: Ratio { input: 2 } }
  expect rows(design) == [[3187, 10011, 3186, 0]]
  expect symmetric_rows(design) == [[3187, 10010, 3187, 0]]
}

test "a lopsided middle phase is evened out" {
  design = Design { phases: 2, taps: 3, window: :rectangular, ratio: Ratio { input: 1 << 56 } }
  expect rows(design)[1] == [5462, 5461, 5461]
  expect symmetric_rows(design)[1] == [5461, 5462, 5461]
}

test "the weights' rounding settles a center tap that's all but exactly odd" {
  // The center is within 1e-10 of 1 at either ratio, and has to be even.
  (input, center) = each((1_000_000_000, 2), (1_000_000_000_000, 0))
  design = Design { phases: 1, taps: 32768, window: :hann, ratio: Ratio { input } }
  expect rows(design)[0][16383] == 1 and symmetric_rows(design)[0][16383] == center
}

// ## Evening a phase out

fn evened_taps_of(weights: [Weight], span: Size) -> List<i16> {
  phase = quantize(weights) else panic("the weights were refused")
  evened_out(phase, weights, span).taps
}

test "taps that already match aren't moved" {
  expect evened_taps_of([-1, 9, 9, -1], 4) == [-1024, 9216, 9216, -1024]
  expect evened_taps_of([1, 4, 1, 0], 3) == [2731, 10922, 2731, 0]
  expect evened_taps_of([7, 0], 1) == [16384, 0]
  expect evened_taps_of([7], 0) == [16384]
}

test "pairs that don't match take turns to go down and up, from the outside in" {
  expect taps_of([1, 1, 1, 1, 1, 1]) == [2731, 2731, 2731, 2731, 2730, 2730]
  expect evened_taps_of([1, 1, 1, 1, 1, 1], 6) == [2730, 2731, 2731, 2731, 2731, 2730]
}

test "an odd center tap is rounded the other way, and a pair makes up for it" {
  // Each scaled value is 5461.33.
  expect taps_of([1, 1, 1]) == [5462, 5461, 5461]
  expect evened_taps_of([1, 1, 1], 3) == [5461, 5462, 5461]

  // Each is 3276.8.
  expect taps_of([1, 1, 1, 1, 1, 0]) == [3277, 3277, 3277, 3277, 3276, 0]
  expect evened_taps_of([1, 1, 1, 1, 1, 0], 5) == [3277, 3277, 3276, 3277, 3277, 0]

  // These are 9830.4 and -3276.8.
  expect taps_of([3, -1, 3]) == [9831, -3277, 9830]
  expect evened_taps_of([3, -1, 3], 3) == [9830, -3276, 9830]
}

test "a center tap whose scaled value is exactly odd goes up, never below its floor" {
  expect evened_taps_of([16383, 2, 16383], 3) == [8191, 2, 8191]
  expect evened_taps_of([16385, -2, 16385], 3) == [8192, 0, 8192]
}

test "an evened phase is symmetric, and each tap is still its floor or one more" (
  lobes: List<i8>,
  peak: u8,
  has_center: Bool,
) {
  half = lobes.map(lobe => Int(lobe))
  height = 6 * half.sum(weight => weight.abs()) + peak + 1
  weights = half + List.filled(if has_center { 1 } else { 2 }, height) + half.reversed()
  taps = evened_taps_of(weights, weights.size)
  expect taps == taps.reversed() and taps.sum(tap => Int(tap)) == 16384
  for at, tap in taps {
    expect tap - (weights[at] * 16384).floor_div(weights.sum()) is 0 | 1
  }
}
