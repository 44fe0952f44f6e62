# Notes

## Open questions
- Should a comment be refused if it has one of Unicode's rarer line breaks (U+000B, U+000C, U+0085,
  U+2028 or U+2029)? An editor that breaks the line there could show a table that's really part of
  the comment, against rule 12. Only CR was decided, so they're still ordinary text in a comment.

## Rules that must always hold
1. A flat color stays flat: each phase's taps sum to exactly 16384.
2. Rounding doesn't bend my filter: each tap is its exact scaled value rounded down, plus at most
   one, so it's within one unit of that value.
3. Every tap fits my hardware's signed 16-bit registers. None is ever clamped or wrapped.
4. The configurator is never asked to make a table active before it has acknowledged that table's
   upload.
5. I'm told that my table is active only if the configurator said so, and that it wasn't made
   active only if that's certain.
6. No table of a plan is made active until every table in it has been acknowledged, and then only
   the one that I named.
7. Each table of a plan is, byte for byte, the file that a run of its own gives.
8. Publishing a plan exits with 0 only if every table was acknowledged, and the one that I named, if
   any, is active.
9. With `--symmetric`, every table that's printed or uploaded is symmetric: of N phases, phase N − p
   is phase p backwards, and phase 0 without its last tap reads the same from either end.
10. Without `--symmetric`, every file and description is, byte for byte, what it was before that
    option existed.
11. A whole, correct receipt is accepted over HTTPS just as over plain HTTP, and a partial one never
    is.
12. No table of my plan is silently left out, and no option's value is silently replaced.

## Other rules
### Decided by the owner
- The configurator's API is the one in README.md, with no sign-in.
- An acknowledgment is a 200 or a 201 that gives the table an id and repeats the SHA-256 of the file
  that was sent. One from a configurator that's seen to stop reading the upload doesn't count, even
  if it had that file already. Nor does one whose id this run already got for a different file.
- The description keeps its checksum, and the configurator is trusted to work out its own. One that
  copies it can acknowledge a file that it never read.
- The ratio is an optional input, since a scaler that shrinks needs a lower cutoff.
- Every window is zero on its very edge, so that phase 0 is symmetric. With Hamming and rectangular,
  that leaves a jump after phase 0 when the scaler shrinks.
- With an odd number of taps, phase 0 is halfway between two pixels, so three give 8192,8192,0.
- Only memory limits a table's size. It can run out at any step, even after some uploads.
- A signal such as Ctrl-C ends the run with no message, though a table may be active by then.
- When a refusal's body breaks off, it's enough to say so. None of it is shown.
- An answer that gives no length ends when its connection closes, with or without TLS's
  close_notify. A refusal's text is then shown as far as it came.
- A plan's last line needs no newline, so a plan that was cut short can still be accepted.
- A 200, 201 or 204 confirms an activation, whatever its body.
- `--timeout` covers each whole request, sending included, and a TLS handshake gets 10 s at most.

### Plans
- Only spaces and tabs separate a line's fields, and only LF or CRLF ends a line. A byte order mark
  at the start is skipped, and a comment needn't be UTF-8.
- If a line has a lone CR and another mistake, the CR is what's reported.
- A name may begin with `-`, so `--activate` takes the next argument, whatever it is.
- The command line and the whole plan are checked before `CONFIGURATOR_URL`, which a dry run doesn't
  need.
- All of a plan's tables are in memory at once, even in a dry run.
- If a reused id had gone to several identical files, the message names the first of them.
- A line that can't be printed goes to standard error as it is. A pipe whose reader is only slow
  doesn't count as full, so the run waits for it.

### Symmetric tables
- Of two opposite phases, the lower-numbered one keeps its taps. Phase 0 and the middle phase keep
  theirs if they already read the same from either end.
- Rules 1 to 3 still hold. A center tap has to be even for its phase to sum to 16384, so one whose
  exact value is an odd whole number goes up by one. No other tap is ever a whole unit off. That
  value is worked out from the 48-bit weights, so a center that's all but exactly odd may go either
  way. With 32,768 Hann taps and a vast reduction, a center of 1 becomes 0 or 2.
- The description has `"symmetric": true` even if no tap changed, and its `rounding` is still
  `largest remainder`.

### Taps and requests
- The units that flooring loses go to the taps with the largest remainders, as worked out from the
  48-bit weights. Of two taps with the same weight the earlier goes first, so without `--symmetric`
  a phase can come out one unit lopsided. If two taps of different sizes have exact remainders that
  tie, or nearly tie, either may go first.
- With one tap, every phase is 16384.
- A ratio that shrinks doesn't add taps. A large reduction needs a larger `--taps` to filter well.
- An activation counts as not made only if it was never sent, or got a 4xx other than 408 or 499
  that doesn't say the work was done. Any 5xx leaves it in doubt, even one with Retry-After.
- Each request has a connection of its own, so the configurator may close one after any answer.
- A failed request's `polytap:` line says why, and the HTTP library's `client:` lines aren't shown.
  After a failed TLS handshake or name lookup, Stet's runtime may put a line of detail before it.
- Over HTTPS, a refusal can be lost if the configurator closes the connection while a large upload
  is still being sent. The message then only says that it was closed or reset.
- No call is retried. Running the command again uploads the table again.
- Of the 200 characters that are shown of a 4xx's or a 5xx's body, each is a Unicode code point,
  counted before it's escaped. Bytes that aren't UTF-8 are shown as U+FFFD.
