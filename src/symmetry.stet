// Makes a table symmetric, for --symmetric.
//
// Opposite phases have mirrored weights, but rounding can leave their taps one apart. So each phase
// past the middle is replaced by its opposite, backwards. Phase 0 and the middle phase have no
// other phase to copy, so they're *evened out*, by moving units between their own taps.
import ./design { Design, opposite_weights_mirror }
import ./quantize { Phase, Weight, error_of, quantize, unity }

// Whether opposite phases are each other backwards, and phase 0 without its last tap reads the same
// from either end.
pub spec fn is_symmetric(phases: [Phase]) -> Bool {
  phases.size >= 1
    and is_palindrome(phases[0].taps, phases[0].taps.size - 1)
    and every at in 1..phases.size { phases[phases.size - at].taps == phases[at].taps.reversed() }
}

// Whether the first `span` items read the same from either end.
spec fn is_palindrome<T: Exact + Equal>(items: [T], span: Int) -> Bool {
  0 <= span <= items.size and every i in 0..span { items[i] == items[span - 1 - i] }
}

// Whether each tap is its scaled value rounded down, or one more.
spec fn is_rounded_from(taps: [i16], weights: [Weight]) -> Bool {
  taps.size == weights.size
    and every i in 0..weights.size { -weights.sum() < error_of(taps, weights, i) <= weights.sum() }
}

pub fn symmetric_coefficients(design: Design) -> List<Phase> {
  claim result.size == design.phases and every phase in result { phase.taps.size == design.taps }
  claim is_symmetric(result)

  // No phase's filter is bent, not even that of one that's copied from its opposite.
  claim every at, phase in result { is_rounded_from(phase.taps, design.weights(at)) }

  // The lower of two opposite phases keeps its taps, as does a phase that needs no evening out.
  claim every at, phase in design.coefficients() {
    span = if at == 0 { design.taps - 1 } else { design.taps }
    if 0 < 2 * at < design.phases
        or ((at == 0 or 2 * at == design.phases) and is_palindrome(phase.taps, span)) {
      result[at] == phase
    }
  }

  var phases = design.coefficients()

  // Phase 0's last tap is on the window's edge, and has no partner.
  phases[0] = evened_out(phases[0], design.weights(0), design.taps - 1)

  middle = design.phases / 2
  if design.phases % 2 == 0 {
    phases[middle] = evened_out(phases[middle], design.weights(middle), design.taps)
  }

  spec lower = phases[..middle + 1]
  for at in middle + 1..design.phases {
    invariant phases.size == design.phases and phases[..middle + 1] == lower
    invariant every phase in phases { phase.taps.size == design.taps }
    invariant every done in middle + 1..at {
      phases[done].taps == lower[design.phases - done].taps.reversed()
    }

    invariant every done in 0..at { is_rounded_from(phases[done].taps, design.weights(done)) }

    proof opposite_weights_mirror(design, at, design.phases - at)
    proof mirrored_rounding(phases[design.phases - at].taps, design.weights(design.phases - at))
    phases[at] = mirrored(phases[design.phases - at])
  }

  prove every at in 1..design.phases {
    phases[design.phases - at].taps == phases[at].taps.reversed()
  } by {
    cases 2 * at < design.phases
  }

  phases
}

fn mirrored(phase: Phase) -> Phase {
  claim result.taps == phase.taps.reversed()

  Phase(phase.taps.reversed())
}

// Makes the first `span` taps read the same from either end, as their weights do.
fn evened_out(phase: Phase, weights: [Weight], span: Size) -> Phase {
  proved require quantize(weights) == phase and is_palindrome(weights, span)

  // Pairs only add up to even numbers, so the taps that are left out have to as well.
  require span <= phase.taps.size and phase.taps[span..].sum() % 2 == 0
  claim is_palindrome(result.taps, span) and is_rounded_from(result.taps, weights)
  claim if is_palindrome(phase.taps, span) { result == phase }

  // Only a center tap can be a whole unit from its scaled value.
  claim every i in 0..weights.size {
    error_of(result.taps, weights, i) < weights.sum() or 2 * i + 1 == span
  }

  var taps = phase.taps

  // How many units the taps are short of unity, which is -1, 0 or 1.
  var spare = 0

  // The center tap has to be even too, so an odd one is rounded the other way.
  center = span / 2
  prove every left in 0..center { 0 <= phase.taps[left] - phase.taps[span - 1 - left] <= 1 }
  if span % 2 == 1 and taps[center] % 2 != 0 {
    total = weights.sum(weight => i128(weight))
    was_rounded_up = taps[center] * total > i128(weights[center]) * unity
    spare = if was_rounded_up { 1 } else { -1 }
    taps[center] = i16.of(taps[center] - spare) else panic("a tap of 32767 can't be rounded up")
  }

  spec centered = taps
  proof if is_palindrome(phase.taps, span) { palindrome_sum(phase.taps, span) }

  // In a pair that doesn't match, the left tap was rounded up, and the right one down.
  for left in 0..center {
    invariant taps.size == phase.taps.size and taps.sum() + spare == 16384
    invariant -1 <= spare <= 1
    invariant every i in 0..left { taps[i] == taps[span - 1 - i] }
    invariant every i in 0..left {
      taps[i] == phase.taps[i] or taps[i] == phase.taps[span - 1 - i]
    }

    invariant every i in left..span - left { taps[i] == centered[i] }
    invariant taps[span..] == phase.taps[span..]

    right = span - 1 - left
    if taps[left] == taps[right] { continue }
    if spare > 0 {
      taps[right] = taps[left]
      spare -= 1
    } else {
      taps[left] = taps[right]
      spare += 1
    }
  }

  proof palindrome_sum(taps, span)
  Phase(taps)
}

// A palindrome's sum is odd only if it has an odd center.
proof fn palindrome_sum(taps: [i16], span: Int) {
  require is_palindrome(taps, span)
  claim taps.sum()
    == 2 * taps[..span / 2].sum()
      + (if span % 2 == 1 { taps[span / 2] } else { 0 })
      + taps[span..].sum()

  prove taps[span - span / 2..span] == taps[..span / 2].reversed()
}

proof fn mirrored_rounding(taps: [i16], weights: [Weight]) {
  require is_rounded_from(taps, weights)
  claim is_rounded_from(taps.reversed(), weights.reversed())
}
