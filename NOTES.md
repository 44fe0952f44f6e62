# Notes

## Open questions
- **What is the configurator's API?** SPEC.md gives none, so the command assumes the one in
  README.md, with no sign-in. Check it against the real configurator before the first use.
- **What counts as an acknowledgment?** The command takes the strict reading: a 200 or a 201 that
  gives the table an id and repeats the SHA-256 of the file that was sent. One from a configurator
  that's seen to stop reading the upload doesn't count, even if it had that file already.
- **Does the configurator work out the checksum itself?** The command trusts that it does. The
  description has the checksum too, so one that copies it can acknowledge a file that it never read,
  and with a table of ordinary size the command can't tell. Leaving the checksum out of the
  description would rule that out, but the configurator could then no longer check the file.
- **Is the ratio an input?** SPEC.md speaks of a table for every ratio, but lists only phases, taps
  and window. A scaler that shrinks needs a lower cutoff, so there's an optional `--ratio`.
- **Should Hamming and rectangular be zero on their very edge?** Every window is, so that phase 0 is
  symmetric. The cost is a jump after it when the scaler shrinks: with 4 rectangular taps at 4:1,
  phase 0 of 64 is 5267,5850,5267,0 and phase 1 is 4271,4760,4299,3054. The textbook's heights of
  0.08 and 1 would remove that jump, and make phase 0 lopsided.
- **Where does your scaler put phase 0 with an odd number of taps?** Here it's halfway between two
  pixels, so three taps give 8192,8192,0. Hardware that expects 0,16384,0 would be half a pixel off.
- **Is there a largest table?** SPEC.md gives none, so only memory limits it. One that doesn't fit
  ends the program before anything is sent, but a mistyped `--phases` fills memory first. A limit
  from the hardware would let the command refuse it at once.
- **Should Ctrl-C say how far the run got?** A signal ends it with no message, though the table may
  be active by then. It could wait, and report the activation as in doubt.

## Rules that must always hold
1. A flat color stays flat: each phase's taps sum to exactly 16384.
2. Rounding doesn't bend my filter: each tap is its exact scaled value rounded down, plus at most
   one, so it's within one unit of that value.
3. Every tap fits my hardware's signed 16-bit registers. None is ever clamped or wrapped.
4. The configurator is never asked to make a table active before it has acknowledged that table's
   upload.
5. I'm told that my table is active only if the configurator said so, and that it wasn't made
   active only if that's certain.

## Other rules
- The units that flooring loses go to the taps with the largest remainders, as worked out from the
  48-bit weights. Of two taps with the same weight the earlier goes first, so a symmetric phase can
  come out one unit lopsided. If two taps of different sizes have exact remainders that tie, or
  nearly tie, either may go first.
- With one tap, every phase is 16384.
- A ratio that shrinks doesn't add taps. A large reduction needs a larger `--taps` to filter well.
- An activation counts as not made only if it was never sent, or got a 4xx other than 408 or 499
  that doesn't say the work was done. Any 5xx leaves it in doubt, even one with Retry-After.
- Each request has a connection of its own, so the configurator may close one after any answer.
- No call is retried. Running the command again uploads the table again.
