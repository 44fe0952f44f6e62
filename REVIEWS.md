# Reviews
The bugs and points in the two reviews of 2027-01-07 have all been fixed or decided since. README.md and NOTES.md say what holds today.

## 2027-01-07, at 0f15d32
**No bug found.**

### For the owner to decide
Each of these was seen in the built program. None breaks SPEC.md, README.md or NOTES.md. The worst is first.

1. **A comment can hide the rest of a plan whose lines end in a lone CR.** `sd 4 4 hann # first<CR>hd 4 6 lanczos 3:2<CR>` uploads only `sd`, and exits with 0 and no warning. NOTES.md says that only LF or CRLF ends a line, and a lone CR outside a comment is refused. Should one inside a comment be refused too?
2. **A plan that's cut short can publish the wrong filter.** `hd 4 4 lanczos 1920:12`, with no final newline, is published and made active at that ratio, with exit code 0. A last line needs no newline, so the program can't tell. Is that acceptable?
3. **Any 200 confirms an activation, whatever its body.** For `{"id":"t1"}`, answers of 200 with `{"error":"locked"}`, `{"id":"t0"}` or a sign-in page each give `Table t1 is active.` and 0. That follows the API in README.md. It only matters if the configurator, or a gateway, ever answers that way.
4. **`--timeout` also counts the time spent sending.** It's described as the wait for an answer. With `--timeout 2s`, a 600,000 x 4 table that the server was still reading steadily ended with 1 and "no response arrived in time". Should it count only the wait?
5. **A timeout's message names the wrong default.** After the default 30 s, the HTTP library logs `client: there was no response within the call's timeout (10 s by default, or in a job its try_timeout)`. The program's own line follows, and it and the exit code are right. Should the library's line be shown?

The gaps that the owner has already decided behave as NOTES.md says: a configurator that copies the checksum, a signal, a table too large for memory, and the jump after phase 0. So does the center tap of 32,768 Hann taps, which with `--symmetric` is 2 at 10^11:1 and 0 at 10^12:1.

### What was tried
- **Taps:** 5,825 designs, with and without `--symmetric`, against an independent 50-digit model and README.md's steps for evening out. They cover every window, 1 to 1,025 taps, ties, and ratios up to 2^63 − 1. All agreed, and the option changed 1,513 of them. The 15 given cases pass too.
- **Sizes:** 2 x 4,000,001, 3,000,000 x 2 and 65,536 x 128 tables, and a dry run of a 500,000-line plan, each took about a second. Publishing 5,000 tables took 6 s.
- **Plans and options:** odd numbers, names that look like options, byte order marks, CR, NUL and bytes that aren't UTF-8. Plans that were reached through links or pipes, replaced during a run, or made of the program's own output.
- **The configurator:** interim, chunked, close-delimited, compressed, oversized, broken and stalled answers; redirects and refusals; odd, repeated and reused ids; a failure in the middle of a plan; odd URLs and IPv6; and three runs at once.
- **Output:** standard output and error closed or full while publishing, and SIGINT and SIGTERM during a plan.

Not tried: a successful connection over HTTPS.

## 2027-01-07, at ae1ce05
This one looked where the review above didn't, mostly at HTTPS and at running short of memory. **It found two bugs.** Neither makes a wrong table active.

### Bugs
1. **Over HTTPS, a good acknowledgment is refused if the configurator ends it by closing the connection.**
   - **Input:** `--phases 4 --taps 4 --window lanczos`, with an https `CONFIGURATOR_URL` and its CA in `SSL_CERT_FILE`. The configurator reads the whole upload, and answers 201 with `{"id": "t1", "sha256": "…"}` and the right checksum. It gives no Content-Length, and closes without TLS's close_notify. Python's `http.server` on an `ssl` socket does that by default.
   - **Right answer:** `Table t1 is active.` and 0. By NOTES.md, an acknowledgment is a 200 or a 201 with an id and the file's SHA-256, and neither exception applies. HTTP lets a client doubt a body that ends this way, but this one is a whole JSON object, so it wasn't cut short. The same server over plain HTTP gives 0, and curl accepts its answer over HTTPS.
   - **What it did:** it exited with 1 in 10 runs of 10, so nothing can be made active on such a configurator, and each try uploads another copy. It said "the upload wasn't acknowledged … the response was incomplete … (to accept that, set Request.allow_close_delimited)", which a user can't do. TLS 1.2 and 1.3 are alike, and with close_notify both give 0.
2. **A plan's table that doesn't fit in memory can end the run after earlier tables were sent.**
   - **Input:** under `ulimit -d 460000`, `--plan m.plan --activate a`, where the plan's lines are `a 4 4 hann` and `b 2000000 16 lanczos 2:1`.
   - **Right answer:** both tables are published, or nothing is sent. NOTES.md says that a table that doesn't fit "ends the program before anything is sent".
   - **What it did:** it uploaded `a`, printed its line, and stopped with `stopped: Memory` and 102, in 6 runs of 6. A dry run under that limit exits with 0. Limits of 384 to 512 MB did the same, by `-d` or `-v`, while 320 MB sent nothing and 640 MB published. It's minor, since `b` is a 139 MB file and the active table is left alone.

### For the owner to decide
1. **A refusal's reason is lost from a configurator like the one in bug 1.** A 409 whose whole body, `locked by Ann`, had arrived gave "Its body broke off". The exit code, 3, is right. Plain text can't show that it's whole, but over plain HTTP it's shown. Should it be over HTTPS too?
2. **The last of a repeated option wins, with no warning.** `--activate b --activate c` makes `c` active, and a second `--plan` replaces the first. Should a repeat be refused?
3. **`--timeout` can't give a TLS handshake more than 10 s.** With `--timeout 60s`, a configurator that took 12 s to start its handshake gave 1 after 10 s. Is that long enough?

### What was tried
Most of this used the release build.
- **HTTPS:** TLS 1.2 and 1.3, RSA and EC keys, three ciphers, 30 MB uploads and a 3,000-table plan. Expired, untrusted and wrongly named certificates, and a demand for a client's. An activation that's met by a reset, an alert, a corrupt record or silence always gave 4, and one whose handshake failed gave 3.
- **Slow configurators:** an answer after 40 s, a 15 s pause in reading, a receipt sent a byte at a time, and headers sent before the upload was read.
- **Tables:** for 3,000 designs without `--symmetric`, the files and descriptions are byte for byte those of 0e3aaa1, from before that option. With and without it, a dry run prints what's uploaded, multiplying both sizes of the ratio changes nothing, and tripling the phases keeps the original ones.
- **The process:** limits on memory and open files, closed standard streams, a slow or non-blocking pipe, terminal or socket as output, being suspended during an activation, ignored signals, proxy variables, and the TLS helper missing or killed.
- **Options:** repeats, flags given values, timeouts from 1 µs to 292 years, and names and ids of 70,000 characters.

Not tried: a host name that needs a DNS server, and a container's memory limit.
