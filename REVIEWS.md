# Reviews
Each describes the program at the commit that it names. The three bugs below have since been fixed, and a stalled upload no longer loses answers.

## 2027-01-08, of ff24c10
One bug, in uploads when memory is short. No wrong crop, view or caption was found.

### Bug: an upload that runs short of memory after its line costs the client its connection
**Input.** Start the server with `STET_MEMORY=512M`.
1. Client A uploads "keep", 120 by 80. It then sends the line of a well-formed upload of 4096 by 4096, and the first 1 MiB of its grid, as a slow link would.
2. Client B uploads pictures of 1024 by 1024 until one is refused as `server_busy`. That takes 87 of them. Four largest grids are a connection's limit, so B uses two connections, and keeps both open.
3. A sends the rest of its grid, and then an `open` on "keep".

**The right answer** is `refused` with `server_busy`, and then `opened` and `done`. NOTES.md says that a well-formed upload that there's no memory for is refused as `server_busy` once its grid has arrived, and rule 8 says that this costs nothing else. The same upload gets that refusal if its line comes after step 2.

**What the program did.** A heard nothing for 30 seconds, and then got `bye` with `server_full`. The upload and the `open` had no reply, and "keep" was gone. The server hadn't run right out of memory: it logged about 356 MB of 512 in use. It's the same with none of the grid sent in step 1, or with `STET_MEMORY=256M`. With 8 MiB sent, A got the right answer.

**It needs no staging.** With `STET_MEMORY=1G`, 60 clients each uploaded a small picture and then two of 4096 by 4096, all at once, at 256 KiB every 0.1 s. In one run 29 of them got `bye` with `server_full`, and in another 32 lost their connections. Sent at full speed, every upload was accepted or refused, and nobody was dropped.

### For the owner to decide
README.md or NOTES.md names each of these. Each was tried, and could hurt a user.
1. **Headroom can fall short with no warning.** On a flat grid of 120 by 80 with "ann" at (20, 30, 16, 20), a 1500 by 500 banner with `headroom` 100 and the button (0, 300, 1500, 200) is `done` at y 26. That leaves 50 pixels, and the notice looks like any other.
2. **A stalled upload loses answers that were ready.** Open a call that takes a few seconds, send half of another upload's grid, and stop. A minute later the client gets `bye` with `idle`, and never the call's notice. README.md says that a connection is never `idle` while it has an unfinished call, and only NOTES.md gives the minute.
3. **A large grid can be impossible where a small one is padded,** since a view's sides stop at 8,192. On 6000 by 2700, with subjects at (500, 900, 400, 1200) and (5100, 900, 400, 1200), a 1080 by 1920 story with `pad` 90 is `subjects_would_be_cut`, with no `needs`. The same picture at half the size is `padded`, with `bars` 70. The ticket set that limit, but the answer doesn't hint that a smaller grid would do.
4. **A crop can be tiny, even with a `pad`.** On 1200 by 800, with a subject at (600, 10, 20, 20), a story with the button (0, 0, 1080, 250) and `pad` 40 is `done` with a crop of 36 by 64. That's 0.24% of the picture. The owner has already settled that there's no smallest crop.

### What was tried, and held
- 106,000 random small pictures, on the built server, against a separate model that tries every layout. It checked sizes, reasons, `needs`, `bars`, equal bars, the order of optional subjects, captions on bars and `headroom`, which moved 3,700 of the crops.
- 3,100 random calls on grids of up to the largest size, and 2,200 more in a search for slow shapes, some with `headroom`. None failed, and the slowest took under a second. In 1,151 calls on a flat grid, the caption had its margin wherever there was room for one.
- About 40 odd lines: `null`s, repeated and escaped names, exponents, a byte-order mark, CRLF, bytes that aren't UTF-8, deep nesting, and lengths on each side of 64 KiB.
- Pauses of 45 to 75 seconds in a line, in a grid and between requests, a stranger naming another's picture, a shutdown with calls running, and README.md's examples, 100 times over.

**Not tried:** the 30-minute and ten-minute limits, and filling the memory with no `STET_MEMORY` set.

## 2027-01-08, of 8d77ba0
This looked where the review above didn't, and found two more bugs. Neither harms a required subject. The code hasn't changed since that review, so its bug is still open too.

### Bug 1: a crop leaves a clean place to cut an optional subject in half
**Input.** A picture of 1200 by 800, whose cells are 100 except in two boxes.
- The required "ann" is at (300, 300, 200, 400), in plain clothes: her cells are 120.
- The optional "bob" is at (650, 300, 200, 400), in stripes: his cells are 200 where y / 4, rounded down, is odd.

Open a frame of 1080 by 1920, with nothing else in the shape. Its crop is 450 wide, so it can't keep them both.

**The right answer** is a crop at an x from 50 to 200, each of which holds ann and leaves bob wholly out. NOTES.md says that the crop avoids slicing through an optional subject that it can't keep. Avoiding it here doesn't even take ann off center: on a flat grid, the same boxes get x 175, with her in the middle.

**What the program did.** It's `done` with the crop (300, 0, 450, 800). The right edge runs down the middle of bob, and ann touches the left edge. `lost` names "bob", just as it does when he's cleanly left out, so the client isn't warned.

**It happens when both are equally busy, too.** On 120 by 80, take the required (53, 55, 19, 25) and the optional (95, 36, 23, 44), with cells of 200 where x + y is odd inside both, and 100 elsewhere. A frame of 1080 by 1350 gets x 50, which slices the second, though the centered crop at x 30 doesn't. Of 1,037 random pairs like that, where one was lost and some crop of that size would have left it wholly out, 54 were sliced. In the other 53, the clean crop was off center, which an owner might fairly not want.

### Bug 2: a client that has closed its sending side is reset after half the promised minute
**Input.** Upload a picture of 120 by 80 with 32 optional subjects, each with a name of 100 bytes and the box (0, 0, 120, 80). Send 256 `open`s for a frame of 1080 by 1080, which makes 42 KB of requests in all. Close the sending side, as README.md's examples do. Wait 35 seconds, and then read.

**The right answer** is 256 `opened` and 256 `done`. NOTES.md says that a client that closes its sending side still gets its answers, and README.md gives a client a minute to take some of its output. A client that leaves its sending side open does get them all, even after 55 seconds.

**What the program did.** It reset the connection, with no `bye`, and only 35 of the 256 notices arrived. A wait of 28 seconds was safe, and one of 32 wasn't. A client that read steadily at 4 KB a second was reset too, where one that hadn't closed its side wasn't. It takes enough unread output to fill the network's buffers, which was over 400 KB here, so few clients will meet it.

### For the owner to decide
NOTES.md says that proportions are never rounded, but warns only of `picture_too_small`. **A grid that's a little too coarse gives a tight crop or needless bars instead.** On 512 by 341, with a subject at (200, 100, 80, 120), a link card of 1200 by 628 is `done` with a crop of 300 by 157, which is 27% of the picture. If the subject is 160 tall, it's `subjects_would_be_cut`, or `padded` with `bars` 15 under a `pad` of 40. On 600 by 400, both get a crop of the full width. Nothing in the answer points to the grid's size.

### What was tried, and held
- **The long limits, in real time.** A silent client got `bye` with `idle` at 30 minutes, and a request at 29½ kept its connection. Grids that took nine minutes to arrive were taken, and slower requests were cut off at ten. A stream of uploads that lasted longer wasn't.
- **Memory.** With no `STET_MEMORY`, on 24 GB, the 263rd largest grid was refused as `server_busy`, calls still worked, and the memory came back. With 512M, there was room for 86 or 87 pictures of 1024 by 1024 both before and after a million rounds of upload, open, move and forget, forgets during slow calls, and 100 resets during work.
- **Load.** 5,000 connections with 20 calls each, 600 moves in a drag over slow calls, uploads beside 60 clients' full queues, two million requests sent before reading, a server paused for 12 seconds in a call, and newcomers to a full server while a client was partway through a grid.
- **Requests.** Each field of each request with about 30 odd values, and 25,000 lines with damaged bytes, against a separate model of where the next request starts. Names and grids that look like HTTP.
- **Shutdowns,** by SIGTERM and SIGINT, partway through a line, a grid and a malformed upload's grid.
- **How layouts look.** In 9,700 calls with captions and buttons on a flat grid, the crop was within 1% of its size of the most central safe place. In 400 busy pictures with one quiet band, the caption was on it to within 6 pixels.
