pub fn taps_of(weights: [Weight]) -> List<i16>? { quantize(weights)?.taps }

test "weights that scale to whole numbers aren't moved" {
  expect taps_of([7]) == [16384]
  expect taps_of([0, 5, 0, 0]) == [0, 16384, 0, 0]
  expect taps_of([-1, 9, 9, -1]) == [-1024, 9216, 9216, -1024]
}

test "the lost units go to the largest remainders" {
  // The scaled values are 2340.57, 4681.14 and 9362.29.
  expect taps_of([1, 2, 4]) == [2341, 4681, 9362]

  // These are -2340.57, 14043.43 and 4681.14, and the first one's floor is -2341.
  expect taps_of([-2, 12, 4]) == [-2340, 14043, 4681]

  // These are -3276.8, 13107.2 and 6553.6.
  expect taps_of([-1, 4, 2]) == [-3277, 13107, 6554]
}

test "the earlier tap wins a tie" {
  expect taps_of([1, 1, 1]) == [5462, 5461, 5461]
  expect taps_of([0, 1, 1, 1, 1, 1]) == [0, 3277, 3277, 3277, 3277, 3276]
}

test "there may be more taps than units" {
  expect taps_of(List.filled(20_000, 1))
    == List.filled_by(20_000, i => i16(if i < 16384 { 1 } else { 0 }))
}

test "the largest weights don't overflow" {
  expect taps_of([Int.max_value(), Int.max_value()]) == [8192, 8192]
}

test "weights without a positive sum are refused" {
  expect taps_of([]) is none
  expect taps_of([0, 0]) is none
  expect taps_of([3, -3]) is none
  expect taps_of([-1]) is none
}

test "a tap may reach either end of 16 bits, but not pass it" {
  expect taps_of([32767, -16383]) == [32767, -16383]
  expect taps_of([32768, -16384]) is none
  expect taps_of([65535, -32767]) is none  // The first is 32767.5.
  expect taps_of([-32768, 24576, 24576]) == [-32768, 24576, 24576]
  expect taps_of([-65537, 49152, 49153]) is none  // The first is -32768.5.
}

test "no unit could be moved to another tap to make the error smaller" (lobes: List<i8>, peak: u8) {
  // The peak outweighs all of the lobes together, so these weights are never refused.
  var weights = lobes.map(lobe => Int(lobe))
  weights.push(3 * weights.sum(weight => weight.abs()) + peak + 1)
  taps = taps_of(weights) else panic("the weights were refused")
  total = weights.sum()
  errors = List.filled_by(taps.size, i => Int(taps[i]) * total - weights[i] * 16384)
  expect taps.sum(tap => Int(tap)) == 16384
  expect errors.all(error => error.abs() < total)
  expect errors.all(high => errors.all(low => high - low <= total))
}
