# One Picture, Many Crops

A TCP server that chooses crops and caption positions for many picture shapes at once, keeping marked subjects whole and clear of on-screen buttons. When no crop will do, it can zoom out and pad the picture with bars.

    stet build
    tmp/main --listen 127.0.0.1:9000

There's no sign-in or encryption, so listen on a private network. Nothing is saved: a picture belongs to the connection that uploaded it, and goes when that ends.

## An example
This asks for a square and a story, and moves a box before they're finished.

```python
import json, socket

def box(x, y, width, height): return dict(x=x, y=y, width=width, height=height)
def size(width, height): return dict(width=width, height=height)
def line(**request): return json.dumps(request).encode() + b"\n"

server = socket.create_connection(("127.0.0.1", 9000))
sky_over_sand = bytes(200 if y < 40 else 90 + x * y % 50 for y in range(80) for x in range(120))
server.sendall(
    line(type="upload", picture="beach", size=size(120, 80),
         subjects=[dict(name="ann", box=box(20, 30, 16, 30))])
    + sky_over_sand
    + line(type="open", picture="beach", label="square",
           shape=dict(frame=size(1080, 1080), caption=size(700, 140)))
    + line(type="open", picture="beach", label="story",
           shape=dict(frame=size(1080, 1920), buttons=[box(0, 1600, 1080, 320)]))
    + line(type="move", picture="beach", subject="ann", box=box(50, 30, 60, 30)))
server.shutdown(socket.SHUT_WR)
print(server.makefile().read(), end="")
```

It prints this, though the last two lines may come in either order:

```
{"type":"uploaded","picture":"beach","revision":1}
{"type":"opened","call":1,"label":"square"}
{"type":"opened","call":2,"label":"story"}
{"type":"replaced","call":1,"label":"square","successor":3}
{"type":"replaced","call":2,"label":"story","successor":4}
{"type":"moved","picture":"beach","revision":2}
{"type":"done","call":3,"label":"square","revision":2,"crop":{"x":40,"y":0,"width":80,"height":80},"caption":{"x":190,"y":227,"width":700,"height":140},"lost":[]}
{"type":"impossible","call":4,"label":"story","revision":2,"reason":"subjects_would_be_cut","message":"no crop with those proportions holds all the required subjects"}
```

## A padded story
Two people stand too far apart for any crop of a story, so this one allows up to 40% bars. It has the same helpers and grid as above, on a new connection.

```python
server = socket.create_connection(("127.0.0.1", 9000))
server.sendall(
    line(type="upload", picture="beach", size=size(120, 80),
         subjects=[dict(name="ann", box=box(20, 30, 16, 30)),
                   dict(name="bob", box=box(67, 30, 16, 30))])
    + sky_over_sand
    + line(type="open", picture="beach", label="story",
           shape=dict(frame=size(1080, 1920), caption=size(800, 200),
                      buttons=[box(0, 1600, 1080, 320)], pad=40)))
server.shutdown(socket.SHUT_WR)
print(server.makefile().readlines()[-1], end="")
```

```
{"type":"padded","call":1,"label":"story","revision":1,"view":{"x":20,"y":-16,"width":63,"height":112},"caption":{"x":140,"y":74,"width":800,"height":200},"lost":[],"bars":29}
```

With a `pad` under 29, the call would be `impossible`, with `"needs":29`.

**To draw it:**
1. Fill the frame with the bars' color.
2. Work out the pixels in a cell: `scale = frame.width / view.width`, which is 17.14 here. It's the same down as across.
3. Draw the whole photograph at `(-view.x * scale, -view.y * scale)`, with the grid's size times `scale`, and clip it to the frame. Here that's at (-342.9, 274.3), and 2057.1 by 1371.4 pixels, which leaves a bar of 274.3 above and below. Round only at the end.
4. Draw the caption in its box, which is already in the frame's pixels. Here it's on the top bar.

The same steps draw a `crop`, which leaves no bars.

## Choosing your grid's size
**A grid 1,200 or 2,400 cells wide suits the usual shapes.** An answer never says that the grid's size is at fault, so check it against your frames in two ways.

**Too coarse a grid gives tight crops or needless bars.** A crop has exactly the frame's proportions in whole cells, so its size is a multiple of the frame's in lowest terms. That's 9 by 16 for a story, which hardly matters, but 300 by 157 for a link card of 1200 by 628. On a grid 512 wide, the card's crop is only 300 wide, and subjects that don't fit in that get bars or are `impossible`. On one that's 600 or 1,200 wide, the crop can take the full width. So reduce each frame to its lowest terms, and make the grid's width a multiple of the widest result. For a frame that's narrower in shape than the photograph, it's the height that counts.

**Too fine a grid can't be padded.** A view's sides are at most 8,192 cells, so a story's view is at most 4,608 wide. On a wider grid, a story can be `impossible`, with no `needs`, where a smaller grid of the same photograph would be padded. Keep the grid's width within 8,192 times the frame's width over its height, and the grid's height within 8,192 times the frame's height over its width. Stay well under that if buttons or a caption may need a larger view.

## The protocol
Each message is a JSON object on one line, and its `type` says what it is. Blank lines are skipped, and unknown fields are refused. A *size* is `{width, height}`, and a *box* is `{x, y, width, height}` from the top left, all in whole numbers. Subjects, crops and views are measured in the grid's cells, which are square. Buttons and captions are measured in the pixels of the *frame*, the screen that the crop or view is scaled to fill.

Each request gets one reply, in order, so you can send several without waiting. Start reading before you've sent 80 MiB, or sooner if the server is short of memory. Otherwise it may stop reading too. Whether or not your sending side is closed, it resets you for not reading only when you've taken none of your output for a minute.

| Request | Its fields | Reply |
|-|-|-|
| `upload` | `picture` (a name), `size`, and optionally `subjects`. Each has a `name`, a `box` and `required`, which is true if it's left out. Straight after the line's newline comes the grid: one raw byte of brightness for each cell, row by row from the top | `uploaded`, with `revision` 1 |
| `open` | `picture`, `label` (your name for the call) and `shape`. That has a `frame` (a size), and optionally a `caption` (a size), `buttons` (boxes), `pad` (0 to 90: the most of the frame's area, in percent, that may be bars) and `headroom` (0 to 8,192: the frame's pixels to leave above the required subjects) | `opened`, with the number of the `call` |
| `move` | `picture`, `subject` and its new `box` | `moved`, with the next `revision` |
| `forget` | `picture` | `forgotten` |

Any reply may instead be `refused`, with a `reason` and a `message`, and then nothing has changed. src/protocol.stet lists the reasons.

Each call ends with one notice, which has its `call` and `label`. Notices come between the replies, as calls end.

| Notice | What it says |
|-|-|
| `done` | The `crop`, the `caption`'s box if you asked for one, and the `revision` that they're for. `lost` names the optional subjects that are cut, covered or left out |
| `padded` | No crop will do, but a view within `pad` will. It has the fields of `done`, with `view` in place of `crop`, and `bars`, the view's bar share |
| `impossible` | No crop keeps the rules at this `revision`, and no view is allowed that does. The `reason` is `picture_too_small`, `subjects_would_be_cut`, `buttons_would_cover` or `no_room_for_caption`, and is about crops. If the shape has a `pad`, and a larger one would have given a view, `needs` is the least that would |
| `replaced` | A box moved, and the call numbered `successor` does the same work with the new boxes. These come before the `moved` reply |
| `canceled` | The picture was forgotten |
| `failed` | The server gave up, with the `reason` `too_slow`, `server_busy` or `internal_error`. The shape may still be possible |

**A view** is a box that's scaled to fill the frame, as a crop is, but it's wider or taller than the picture, or both, so its `x` and `y` may be negative. What's outside the picture is *bars*, and the *bar share* is the percent of the view's area that they take, rounded up. Across, a view either lies within the picture or takes in all of it, and likewise down. Buttons and the caption may lie over bars. A call that's `picture_too_small` is never padded, and has no `needs`.

**A crop slices a subject** if it holds some of the box, but not all of it. The lost subjects are taken in the order that they were listed. Each is left unsliced if some crop of that size can do so while it keeps the rules, keeps the same subjects, and slices none of the earlier ones that were left unsliced. So a clean crop wins even when it's off center. A view does the same, among the places that have the same bars. `lost` doesn't say which subjects are sliced.

**Headroom** keeps heads off a crop's top edge. The crop is chosen as usual. If the highest required subject is then less than `headroom` pixels below the top, the crop moves straight up by the fewest whole cells that give it that much. In a 1500 by 500 banner of a grid that's 120 wide, a cell is 12.5 pixels, so a `headroom` of 50 leaves four cells, and 51 leaves five. Leaving it out, or `null`, is the same as 0.
- The caption and `lost` are for the moved crop. Optional subjects aren't measured to, and may be lost or sliced to make the room.
- You may get less than you asked for, and the answer doesn't say so. If the whole move would leave the picture, cut a required subject, put one under a button or leave no room for the caption, the crop makes the longest shorter move that doesn't, which may be none.
- It changes nothing if the picture has no required subject, or the call is `padded` or `impossible`.

`bye` ends the connection, and any unfinished calls with it. Its `reason` is `unreadable`, `line_too_long`, `idle`, `server_full` or `shutting_down`. If the server runs right out of memory, it may reset a connection with no `bye`.

**A request that stalls** for a minute, or takes over ten minutes in all to arrive, gets no reply, and the server reads no more. Each call that was opened still gets its notice, and then comes `bye` with `idle`.

**Malformed requests** are refused as `bad_request`. The connection carries on if the server can tell where the next request starts, which is in two cases:
- The line is an upload whose *size can be read*. That's a JSON object with one `type`, which is `upload`, and one `size`, which has one `width`, one `height` and nothing else. Each is a whole number from 1 to 8,192, written without a point (`12e1` is malformed, but can be read). The width times height bytes that follow are passed over, even if that's more cells than a picture may have, so send the whole grid whatever the reply. The reason is `bad_request` even if the name is taken, or there's no room or memory.
- The line is a JSON object whose `type` is `open`, `move` or `forget`, with no repeated name, byte-order mark or half of a surrogate pair, and at most 100 levels.

After any other malformed line, the refusal is followed by `bye` with `unreadable`. That includes one with `NaN` or with bytes that aren't UTF-8, since it isn't JSON. A line of over 64 KiB gets only `bye` with `line_too_long`, whatever it holds.

**Limits.** A side is at most 8,192, a grid 16,777,216 cells, a name 100 bytes and a line 64 KiB. A picture has up to 32 subjects, and a shape 16 buttons. A connection holds up to 256 unfinished calls, and 256 pictures with the cells of four of the largest grids between them. It's `idle` 30 minutes after its last request, but never while it has an unfinished call. A call gets 10 seconds of processor time: a usual one takes a few milliseconds at most, padded or not. The slowest that a search for hard shapes found takes about three seconds, or four with a `pad`.

## How it chooses
1. An upload is analyzed once. A cell's *detail* is the most that it differs from a neighbor (src/detail.stet).
2. A call finds the largest crop that keeps the rules (src/rules.stet, src/search.stet). If there's none and it has a `pad`, it finds the smallest view that does, and compares its bar share with `pad` (src/bars.stet).
3. At that size, it adds each optional subject that still fits, in the order they were listed (src/plan.stet).
4. It makes a view's top and bottom bars as nearly equal as it can, and then its left and right ones. In a tie, the top or left bar is the thinner (src/balance.stet).
5. It slides the crop, or the view along a direction with no bars, to leave each lost subject unsliced if it can (src/spare.stet). Among the places that remain, it holds the most detail with the subjects near the middle (src/compose.stet).
6. It puts the caption wholly off the picture if there's a place for it, and otherwise over the least detail, of which bars have none. It leaves a margin if it can.
7. If a crop lacks its `headroom`, it moves it up (src/headroom.stet), and does steps 3 and 6 again with the crop held there.

src/talk.stet handles a connection, src/grid.stet holds a grid as it arrives, src/session.stet and src/calls.stet hold its state, and src/workers.stet does its long work. src/transcript.stet states the rule about the order of messages.

## What's proved, and what's tested
**Proved,** for every picture and shape, of the answer that's worked out for a call. Only views with sides of at most 8,192 count, so a very large grid can be `impossible`, with no `needs`, where a smaller grid of the same photograph would be padded.
- A crop lies inside the picture, and a view never has a bar opposite a side that's cut off. Both have exactly the frame's proportions.
- No required subject is cut, or covered by a button or the caption, even by part of a pixel. `lost` names the other subjects that are, and no more.
- A subject is lost only if no crop or view of that size could keep it along with those that are kept. If `headroom` has moved the crop, it's lost only if that very crop couldn't.
- Unless `headroom` has moved it, a crop or view slices a subject only if no other could spare it along with the earlier ones that are spared, at the same size, with the same bars and the same subjects kept.
- The caption has the size that was asked for, is inside the frame, and is under no button.
- If any crop of whole cells, with a caption on whole pixels, keeps those rules, the answer is `done`, whatever the `pad`, and its crop is the largest that does.
- An impossible call's `reason` is the first demand that can't be met: the proportions, then whole subjects, then the buttons, then the caption.
- A call is `padded` just when no crop will do, the reason isn't `picture_too_small`, and some view within its `pad` keeps the rules. It gets the smallest. `bars` is that view's bar share, and no view that keeps the rules has less.
- An impossible call has `needs` just when it has a `pad`, and a larger one up to 90 would have given a view. It's the least that would.
- The top and bottom bars are as nearly equal as they can be at that size, with the same subjects kept. So are the left and right ones, once the top and bottom are fixed. The caption is wholly off the picture if that view has such a place for it.
- `headroom` changes only a crop that lacks the room. That crop moves straight up at the same size, and no farther than it needs to. If the whole move would leave the picture, harm a required subject or leave no room for the caption, it makes the longest shorter move that doesn't, which may be none.

**Proved** of a request, once it has been read:
- An uploaded picture has the size and the subjects that were sent. Its boxes are always inside it.
- An `open`, a `move` or a `forget` is accepted unless it names something that isn't there, a box or a button is out of bounds, or an `open` finds 256 unfinished calls. An upload with a new name and valid subjects is accepted once it has been analyzed, if the connection has room. A refusal changes no picture and no call.
- A new call has the shape that was asked for. Every unfinished call has its picture's latest boxes.
- A move changes only the named box. It replaces each unfinished call on its picture with a new one for the same request, and queues a notice that names it. A `forget` cancels them. Other pictures and their calls are left alone.
- Once its size has been read, an upload never leads to `unreadable`. Whether it's accepted or refused, it takes just width times height bytes from the input, unless the connection ends first.
- A malformed line gets one `bad_request`. It changes no picture and no call, unless it's `unreadable`, which ends the connection.
- Only an upload leads to an analysis. Calls and moves share the one that the picture has.

**Proved** of the messages that are queued for a connection:
- Every call is either unfinished, or has had exactly one ending notice queued. A late result for a call that has ended is dropped.
- A worker's answer is the one for its own call's shape and boxes, and the notice says just what that answer does.
- Each `done`, `padded` or `impossible` is for the revision in the last `uploaded` or `moved` before it on that picture. So no answer for the old boxes follows a move's reply.
- Nothing is dropped from the queue or put out of order, and each write from it has its messages in that order.
- A connection whose input is closed, stalled or too slow goes on sending until it finds that the client is owed nothing, unless a write fails or the server shuts down first. That it rightly tells what's owed is only tested.

**Where the proofs stop.** Each is about one step: a request, a worker's turn or a write. That the steps share one session, that a worker takes up the call that the session gave it, and that the next step ever comes, are only tested. So it's tested, and not proved, that every call does end and that every queued message arrives.

Nothing proves that a connection stays open. When it ends, its pictures go, and so do any notices that haven't been sent.

**Also only tested:**
- Splitting the input into lines, and reading a request or a malformed upload's size from one.
- That each well-formed request is acted on, that an upload is analyzed when there's memory for it, and that the client is told when either is refused.
- Reading from a client that isn't reading yet, the minute that it has to read, and the JSON that's written. slow/pauses.stet checks the minute on real sockets, and is run by hand.
- That no connection can see or change another's pictures. Several clients send generated requests at once, malformed uploads among them, and each checks every line against a model of its own requests alone (src/talk.tests). They do share the server's time and memory, so a delay or `server_busy` can show that others are busy.
- The detail scores, that a `pad` doesn't move a crop or its caption, that earlier optional subjects are kept in preference to later ones, and how good a layout looks. Small pictures are compared with trying every layout, and test/run.stet gives the built server the largest ones.
- A client that closes its sending side, even partway through a grid, a request that stalls or trickles at any byte, a shutdown, and a `bye` for `idle` or `server_full`.
- `failed` with `too_slow` or `server_busy`, under limits that are far smaller than the real ones. test/memory.stet fills the built server's memory, and checks that uploads of any size that begin after that are refused, and that no client is left waiting.
- That a shortage of memory never costs an uploader its connection. test/memory.stet fills the memory at drawn points in the grids of up to 400 clients, and each has to get its reply and then have a call served.

**Not tested:** a call that ends with `internal_error`, which takes a bug.

**Checked at run time:** indexes, number ranges and overflow, and the limits on a request's sizes as it's read. If a check failed in a call's work, the call would end as `failed`.
