# Reviews

## 2027-01-08, of ff24c10
One bug, in uploads when memory is short. No wrong crop, view or caption was found.

### Bug: an upload that runs short of memory after its line costs the client its connection
**Input.** Start the server with `STET_MEMORY=512M`.
1. Client A uploads "keep", 120 by 80. It then sends the line of a well-formed upload of 4096 by 4096, and the first 1 MiB of its grid, as a slow link would.
2. Client B uploads pictures of 1024 by 1024 until one is refused as `server_busy`. That takes 87 of them. Four largest grids are a connection's limit, so B uses two connections, and keeps both open.
3. A sends the rest of its grid, and then an `open` on "keep".

**The right answer** is `refused` with `server_busy`, and then `opened` and `done`. NOTES.md says that a well-formed upload that there's no memory for is refused as `server_busy` once its grid has arrived, and rule 8 says that this costs nothing else. The same upload gets that refusal if its line comes after step 2.

**What the program did.** A heard nothing for 30 seconds, and then got `bye` with `server_full`. The upload and the `open` had no reply, and "keep" was gone. The server hadn't run right out of memory: it logged about 356 MB of 512 in use. It's the same with none of the grid sent in step 1, or with `STET_MEMORY=256M`. With 8 MiB sent, A got the right answer.

**It needs no staging.** With `STET_MEMORY=1G`, 60 clients each uploaded a small picture and then two of 4096 by 4096, all at once, at 256 KiB every 0.1 s. In one run 29 of them got `bye` with `server_full`, and in another 32 lost their connections. Sent at full speed, every upload was accepted or refused, and nobody was dropped.

### For the owner to decide
README.md or NOTES.md names each of these. Each was tried, and could hurt a user.
1. **Headroom can fall short with no warning.** On a flat grid of 120 by 80 with "ann" at (20, 30, 16, 20), a 1500 by 500 banner with `headroom` 100 and the button (0, 300, 1500, 200) is `done` at y 26. That leaves 50 pixels, and the notice looks like any other.
2. **A stalled upload loses answers that were ready.** Open a call that takes a few seconds, send half of another upload's grid, and stop. A minute later the client gets `bye` with `idle`, and never the call's notice. README.md says that a connection is never `idle` while it has an unfinished call, and only NOTES.md gives the minute.
3. **A large grid can be impossible where a small one is padded,** since a view's sides stop at 8,192. On 6000 by 2700, with subjects at (500, 900, 400, 1200) and (5100, 900, 400, 1200), a 1080 by 1920 story with `pad` 90 is `subjects_would_be_cut`, with no `needs`. The same picture at half the size is `padded`, with `bars` 70. The ticket set that limit, but the answer doesn't hint that a smaller grid would do.
4. **A crop can be tiny, even with a `pad`.** On 1200 by 800, with a subject at (600, 10, 20, 20), a story with the button (0, 0, 1080, 250) and `pad` 40 is `done` with a crop of 36 by 64. That's 0.24% of the picture. The owner has already settled that there's no smallest crop.

### What was tried, and held
- 106,000 random small pictures, on the built server, against a separate model that tries every layout. It checked sizes, reasons, `needs`, `bars`, equal bars, the order of optional subjects, captions on bars and `headroom`, which moved 3,700 of the crops.
- 3,100 random calls on grids of up to the largest size, and 2,200 more in a search for slow shapes, some with `headroom`. None failed, and the slowest took under a second. In 1,151 calls on a flat grid, the caption had its margin wherever there was room for one.
- About 40 odd lines: `null`s, repeated and escaped names, exponents, a byte-order mark, CRLF, bytes that aren't UTF-8, deep nesting, and lengths on each side of 64 KiB.
- Pauses of 45 to 75 seconds in a line, in a grid and between requests, a stranger naming another's picture, a shutdown with calls running, and README.md's examples, 100 times over.

**Not tried:** the 30-minute and ten-minute limits, and filling the memory with no `STET_MEMORY` set.
