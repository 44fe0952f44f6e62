# Reviews

## 2027-01-07, at 0f15d32
**No bug found.**

### For the owner to decide
Each of these was seen in the built program. None breaks SPEC.md, README.md or NOTES.md. The worst is first.

1. **A comment can hide the rest of a plan whose lines end in a lone CR.** `sd 4 4 hann # first<CR>hd 4 6 lanczos 3:2<CR>` uploads only `sd`, and exits with 0 and no warning. NOTES.md says that only LF or CRLF ends a line, and a lone CR outside a comment is refused. Should one inside a comment be refused too?
2. **A plan that's cut short can publish the wrong filter.** `hd 4 4 lanczos 1920:12`, with no final newline, is published and made active at that ratio, with exit code 0. A last line needs no newline, so the program can't tell. Is that acceptable?
3. **Any 200 confirms an activation, whatever its body.** For `{"id":"t1"}`, answers of 200 with `{"error":"locked"}`, `{"id":"t0"}` or a sign-in page each give `Table t1 is active.` and 0. That follows the API in README.md. It only matters if the configurator, or a gateway, ever answers that way.
4. **`--timeout` also counts the time spent sending.** It's described as the wait for an answer. With `--timeout 2s`, a 600,000 x 4 table that the server was still reading steadily ended with 1 and "no response arrived in time". Should it count only the wait?
5. **A timeout's message names the wrong default.** After the default 30 s, the HTTP library logs `client: there was no response within the call's timeout (10 s by default, or in a job its try_timeout)`. The program's own line follows, and it and the exit code are right. Should the library's line be shown?

The gaps that the owner has already decided behave as NOTES.md says: a configurator that copies the checksum, a signal, a table too large for memory, and the jump after phase 0. So does the center tap of 32,768 Hann taps, which with `--symmetric` is 2 at 10^11:1 and 0 at 10^12:1.

### What was tried
- **Taps:** 5,825 designs, with and without `--symmetric`, against an independent 50-digit model and README.md's steps for evening out. They cover every window, 1 to 1,025 taps, ties, and ratios up to 2^63 − 1. All agreed, and the option changed 1,513 of them. The 15 given cases pass too.
- **Sizes:** 2 x 4,000,001, 3,000,000 x 2 and 65,536 x 128 tables, and a dry run of a 500,000-line plan, each took about a second. Publishing 5,000 tables took 6 s.
- **Plans and options:** odd numbers, names that look like options, byte order marks, CR, NUL and bytes that aren't UTF-8. Plans that were reached through links or pipes, replaced during a run, or made of the program's own output.
- **The configurator:** interim, chunked, close-delimited, compressed, oversized, broken and stalled answers; redirects and refusals; odd, repeated and reused ids; a failure in the middle of a plan; odd URLs and IPv6; and three runs at once.
- **Output:** standard output and error closed or full while publishing, and SIGINT and SIGTERM during a plan.

Not tried: a successful connection over HTTPS.
