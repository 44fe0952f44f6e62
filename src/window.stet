// The window shapes that taper a sinc to a finite number of taps.
import math { pi }

pub type Window = lanczos | hann | hamming | blackman | rectangular

// Returns the window's height at `x`, where 0 is its middle and 1 is either edge.
//
// Every shape is zero on the edge itself. Phase 0 has a tap on one edge and none on the other, so
// any other height would make it lopsided, and shift the picture.
pub fn Window.height(self, x: F64) -> F64 {
  if x.abs() >= 1.0 { return 0.0 }

  match self {
    :lanczos => sinc(x)
    :hann => 0.5 + 0.5 * (pi * x).cos()
    :hamming => 0.54 + 0.46 * (pi * x).cos()
    :blackman => 0.42 + 0.5 * (pi * x).cos() + 0.08 * (2.0 * pi * x).cos()
    :rectangular => 1.0
  }
}

// The normalized sinc, which is 1 at 0, and 0 at every other whole number.
pub fn sinc(x: F64) -> F64 {
  if x == 0.0 { 1.0 } else { (pi * x).sin() / (pi * x) }
}

test "every window is 1 in the middle and 0 at the edges" {
  window = each(Window.all)
  expect window.height(0.0).is_near(1.0, 1e-15)
  expect window.height(each(-1.0, 1.0)) == 0.0
}

test "each window has its textbook height halfway out" {
  x = each(-0.5, 0.5)
  expect Window.lanczos.height(x).is_near(2.0 / pi, 1e-15)
  expect Window.hann.height(x).is_near(0.5, 1e-15)
  expect Window.hamming.height(x).is_near(0.54, 1e-15)
  expect Window.blackman.height(x).is_near(0.34, 1e-15)
  expect Window.rectangular.height(x) == 1.0
}
