# Notes

## Open questions
- **What is the configurator's API?** SPEC.md gives none, so the command assumes the one in
  README.md, with no sign-in. Check it against the real configurator before the first use.
- **What counts as an acknowledgment?** The command takes the strict reading: a 200 or a 201 that
  gives the table an id and repeats the SHA-256 of the file that was sent. One from a configurator
  that's seen to stop reading the upload doesn't count, even if it had that file already.
- **Is the ratio an input?** SPEC.md speaks of a table for every ratio, but lists only phases, taps
  and window. A scaler that shrinks needs a lower cutoff, so there's an optional `--ratio`.

## Rules that must always hold
1. A flat color stays flat: each phase's taps sum to exactly 16384.
2. Rounding doesn't bend my filter: each tap is its exact scaled value rounded down, plus at most
   one, so it's within one unit of that value.
3. Every tap fits my hardware's signed 16-bit registers. None is ever clamped or wrapped.
4. The configurator is never asked to make a table active before it has acknowledged that table's
   upload.
5. I'm told that my table is active only if the configurator said so, and that it wasn't made
   active only if that's certain.

## Other rules
- The units that flooring loses go to the taps with the largest remainders, as worked out from the
  48-bit weights. Of two taps with the same weight the earlier goes first, so a symmetric phase can
  come out one unit lopsided. If two taps of different sizes have exact remainders that tie, or
  nearly tie, either may go first.
- Every window is zero on its very edge, even Hamming and rectangular, so phase 0 is symmetric.
- With one tap, every phase is 16384.
- A ratio that shrinks doesn't add taps. A large reduction needs a larger `--taps` to filter well.
- An activation counts as not made only if it was never sent, or got a 4xx other than 408 or 499
  that doesn't say the work was done. Any 5xx leaves it in doubt, even one with Retry-After.
- Each request has a connection of its own, so the configurator may close one after any answer.
- No call is retried. Running the command again uploads the table again.
- Only memory limits the table's size. One that doesn't fit ends the program before anything is sent.
