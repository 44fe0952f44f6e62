// Computes the windowed sinc taps of each phase of a scaler.
import ./quantize { Phase, Weight, quantize }
import ./window { Window, sinc }

// A weight has this many fraction bits, which is about all that a float's sine gets right.
const weight_bits = 48

pub type Count = Int where it >= 1

// The scaler turns `input` pixels into `output` pixels.
pub data Ratio { input: Count = 1, output: Count = 1 }

pub Ratio is Shown {
  fn text(self) -> Text {
    claim result.bytes.parts(':') is [input, output]
      and parsed_int(input) == some(@input)
      and parsed_int(output) == some(@output)

    "{@input}:{@output}"
  }
}

pub Ratio is FromText {
  misfit = "must be two sizes of at least 1, as in 1920:1280"

  fn read(text: Str) -> Ratio? {
    (input, output) = text.cut(':')
    Ratio { input: try parse_unsigned_size(input), output: try parse_unsigned_size(try output) }
  }
}

// A size is only digits, so unlike a count of phases or taps, it can't have a sign.
fn parse_unsigned_size(text: Str) -> Count? { Count.of(try text.parse_digits(10)) }

pub data Design { phases: Count, taps: Count, window: Window, ratio: Ratio = Ratio {} }

// The sinc's cutoff, as a fraction of the input's Nyquist frequency. A scaler that shrinks has to
// remove the detail that its output can't hold.
pub fn Ratio.cutoff(self) -> F64 {
  if @output < @input { F64(@output) / F64(@input) } else { 1.0 }
}

// Where phase 0 samples the input, in pixels after tap 0. Each later phase is 1 / phases further.
pub fn Design.origin(self) -> F64 { F64(@taps) / 2.0 - 1.0 }

// How far a tap is from the point that a phase samples, in input pixels. It's counted in integers
// first, so that phases which mirror each other get exactly the same weights.
fn Design.distance(self, phase: Size, tap: Size) -> F64 {
  steps = (2 * i128(tap) + 2 - @taps) * @phases - 2 * i128(phase)
  F64(steps.abs()) / (2.0 * F64(@phases))
}

fn Design.weight(self, phase: Size, tap: Size) -> Weight {
  // A lone tap carries the whole pixel, even where the window is zero.
  if @taps == 1 { return 1 }

  distance = @distance(phase, tap)
  height = sinc(distance * @ratio.cutoff()) * @window.height(2.0 * distance / F64(@taps))
  height.ldexp(weight_bits).round().to_int() else panic("a windowed sinc is between -1 and 1")
}

pub fn Design.weights(self, phase: Size) -> List<Weight> {
  claim result.size == @taps

  List.filled_by(@taps, tap => @weight(phase, tap))
}

pub fn Design.coefficients(self) -> List<Phase> {
  claim result.size == @phases and every phase in result { phase.taps.size == @taps }
  claim every at, phase in result { quantize(@weights(at)) == phase }

  var phases = List<Phase>()
  for at in 0..@phases {
    phase = quantize(@weights(at)) else panic("no tap of a windowed sinc is near twice their sum")
    phases.push(phase)
  }

  phases
}

// Opposite phases have the same weights, backwards. It's here because it looks inside `distance`.
pub proof fn opposite_weights_mirror(design: Design, phase: Size, opposite: Size) {
  require phase + opposite == design.phases and design.taps <= 1 << 56
  claim if design.weights(phase) returns ours and design.weights(opposite) returns theirs {
    ours == theirs.reversed()
  }

  prove every tap in 0..design.taps {
    identical(design.distance(phase, tap), design.distance(opposite, design.taps - 1 - tap))
  } by {
    prove (2 * tap + 2 - design.taps) * design.phases - 2 * phase
      == -((2 * (design.taps - 1 - tap) + 2 - design.taps) * design.phases - 2 * opposite)
  }
}
