# Notes

## Rules that must always hold
1. A flat color stays flat: each phase's taps sum to exactly 16384.
2. Rounding doesn't bend my filter: each tap is its exact scaled value rounded down, plus at most
   one, so it's within one unit of that value.
3. Every tap fits my hardware's signed 16-bit registers. None is ever clamped or wrapped.
4. The configurator is never asked to make a table active before it has acknowledged every table of
   the run. With a plan, it's then asked only for the one that I named.
5. I'm told that my table is active only if the configurator said so, and that it wasn't made
   active only if that's certain. Publishing exits with 0 only if every table was acknowledged, and
   the one to make active, if any, is active.
6. Each table of a plan is, byte for byte, the file that a run of its own gives.
7. With `--symmetric`, every table that's printed or uploaded is symmetric: of N phases, phase N − p
   is phase p backwards, and phase 0 without its last tap reads the same from either end.
8. A whole, correct receipt is accepted over HTTPS just as over plain HTTP, and a partial one never
   is.
9. No table of my plan is silently left out, and no option's value is silently replaced.

## Other rules
### Taps
- Every window is zero on its very edge, so that phase 0 is symmetric. With Hamming and rectangular,
  that leaves a jump after phase 0 when the scaler shrinks.
- With one tap, every phase is 16384.
- A ratio that shrinks doesn't add taps. A large reduction needs a larger `--taps` to filter well.
- Remainders are worked out from the 48-bit weights. So if two taps of different sizes have exact
  remainders that tie, or nearly tie, either may get the spare unit.
- With `--symmetric`, a center tap whose exact value is an odd whole number goes up by one. That
  value also comes from the 48-bit weights, so a center that's all but exactly odd may go either
  way. With 32,768 Hann taps and a vast reduction, a center of 1 becomes 0 or 2.
- With `--symmetric`, the description says so even if no tap changed, and its `rounding` is still
  `largest remainder`.
- Only memory limits a table's size. All of a plan's tables are in memory at once, even in a dry
  run.

### Options and plans
- The command line and the whole plan are checked before `CONFIGURATOR_URL`.
- A count of phases or taps may begin with `+`, in an option or in a plan. A ratio's sizes may not.
- A name may begin with `-`, so `--activate` takes the next argument, whatever it is.
- A byte order mark at the start of a plan is skipped, and a comment needn't be UTF-8.
- A plan's last line needs no newline, so a plan that was cut short can still be accepted.
- If a line has a lone CR and another mistake, the CR is what's reported.

### Requests
- There's no sign-in.
- The configurator is trusted to work out its own checksum. One that copies the description's can
  acknowledge a file that it never read.
- A 200, 201 or 204 confirms an activation, whatever its body.
- A 4xx that says the work was already done leaves an activation in doubt. So does any 5xx, even one
  with Retry-After.
- An answer that gives no length ends when its connection closes, with or without TLS's
  close_notify. A refusal's text is then shown as far as it came.
- Each request has a connection of its own, so the configurator may close one after any answer.
- Running the command again uploads its tables again.

### Messages
- A failed request's `polytap:` line says why, and the HTTP library's `client:` lines aren't shown.
  After a failed TLS handshake or name lookup, Stet's runtime may put a line of detail before it.
- Of the 200 characters that are shown of a 4xx's or a 5xx's body, each is a Unicode code point,
  counted before it's escaped. Bytes that aren't UTF-8 are shown as U+FFFD.
- When a refusal's body breaks off, the message says so, and shows none of it.
- Over HTTPS, a refusal can be lost if the configurator closes the connection while a large upload
  is still being sent. The message then only says that it was closed or reset.
- If a reused id had gone to several identical files, the message names the first of them.
- A pipe whose reader is only slow doesn't count as full, so the run waits for it.
- A signal such as Ctrl-C ends the run with no message.
