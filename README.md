# One Picture, Many Crops

A social media team needs each photograph as a square, a banner and a tall story. This server chooses a crop for each of those, and a quiet place for its caption. It keeps the people and things that you mark whole, and clear of the caption and of on-screen buttons. If that can't be managed, it says why.

Your tool talks to it over TCP, and does the drawing itself. These are the words that it needs:
- A **grid** stands for the photograph. It's a rectangle of square *cells*, each with one byte of brightness, and it's usually a scaled-down copy.
- A **subject** is a named box around something important in the grid. A *required* subject is never cut or covered. An *optional* one is kept if it fits, and is otherwise *lost*.
- A **picture** is a grid and its subjects, which you upload once under a name.
- A **shape** is one place where the picture will be shown. It has a *frame*, which is that screen's size in pixels. It may also have the size of a *caption*, and the boxes that *buttons* will cover.
- A **call** asks for one picture in one shape. The server replies at once with the call's number, and ends the call later with a *notice*, which usually has the crop.

## Running it
    stet build
    tmp/main --listen 127.0.0.1:9000

There's no sign-in or encryption, so listen on a private network. Nothing is saved. A picture belongs to the connection that uploaded it, nobody else can see or change it, and it goes when that connection ends.

The largest grid, 4,096 by 4,096, needs a memory limit of about 210 MB, and more if the server holds other pictures. Set the limit with the environment variable `STET_MEMORY`, as in `STET_MEMORY=210M tmp/main --listen 127.0.0.1:9000`. Without it, the limit is the container's, or else the whole machine's memory. An upload that there's no memory for is refused as `server_busy`.

## A square, a banner and a story
With the server running, this Python program uploads a picture of Ann on a beach, and opens a call for each shape.

```python
import json, socket

def box(x, y, width, height): return dict(x=x, y=y, width=width, height=height)
def size(width, height): return dict(width=width, height=height)
def line(**request): return json.dumps(request).encode() + b"\n"

def upload(*subjects):
    sky_over_sand = bytes(200 if y < 40 else 90 + x * y % 50 for y in range(80) for x in range(120))
    return line(type="upload", picture="beach", size=size(120, 80), subjects=subjects) + sky_over_sand

def call(label, **shape): return line(type="open", picture="beach", label=label, shape=shape)

# Sends the requests on a new connection, and returns all the lines that come back.
def ask(*requests):
    with socket.create_connection(("127.0.0.1", 9000)) as server:
        server.sendall(b"".join(requests))
        server.shutdown(socket.SHUT_WR)
        return server.makefile().read().splitlines()

ann = dict(name="ann", box=box(20, 30, 16, 30))
lines = ask(
    upload(ann),
    call("square", frame=size(1080, 1080), caption=size(700, 140)),
    call("banner", frame=size(1500, 500)),
    call("story", frame=size(1080, 1920), buttons=[box(0, 1600, 1080, 320)]))

# Calls can end in any order, so this sorts the lines by call.
print(*sorted(lines, key=lambda text: json.loads(text).get("call", 0)), sep="\n")
```

It prints this:

```
{"type":"uploaded","picture":"beach","revision":1}
{"type":"opened","call":1,"label":"square"}
{"type":"done","call":1,"label":"square","revision":1,"crop":{"x":0,"y":0,"width":80,"height":80},"caption":{"x":190,"y":227,"width":700,"height":140},"lost":[]}
{"type":"opened","call":2,"label":"banner"}
{"type":"done","call":2,"label":"banner","revision":1,"crop":{"x":0,"y":30,"width":120,"height":40},"lost":[]}
{"type":"opened","call":3,"label":"story"}
{"type":"done","call":3,"label":"story","revision":1,"crop":{"x":6,"y":0,"width":45,"height":80},"lost":[]}
```

To draw a shape, scale its `crop`, which is in the grid's cells, to fill the frame. Then draw your words in the `caption` box, which is in the frame's pixels.

## Moving a subject
When a subject's box moves, each unfinished call on that picture is replaced by a new one, which uses the new box. Calls that have finished are left alone. Each move gives the picture its next *revision*, and each answer names the revision that it was made for. Add this to the program above:

```python
print(*ask(
    upload(ann),
    call("square", frame=size(1080, 1080)),
    line(type="move", picture="beach", subject="ann", box=box(70, 30, 16, 30))), sep="\n")
```

```
{"type":"uploaded","picture":"beach","revision":1}
{"type":"opened","call":1,"label":"square"}
{"type":"replaced","call":1,"label":"square","successor":2}
{"type":"moved","picture":"beach","revision":2}
{"type":"done","call":2,"label":"square","revision":2,"crop":{"x":38,"y":0,"width":80,"height":80},"lost":[]}
```

## Padding with bars
When no crop will do, the server can zoom out to a *view* that's larger than the picture, and leave *bars* around it. Here Ann and Bob stand too far apart for any crop of a story, so the shape's `pad` allows up to 40% bars. Add this to the program too:

```python
bob = dict(name="bob", box=box(67, 30, 16, 30))
print(ask(
    upload(ann, bob),
    call("story", frame=size(1080, 1920), caption=size(800, 200),
         buttons=[box(0, 1600, 1080, 320)], pad=40))[-1])
```

```
{"type":"padded","call":1,"label":"story","revision":1,"view":{"x":20,"y":-16,"width":63,"height":112},"caption":{"x":140,"y":74,"width":800,"height":200},"lost":[],"bars":29}
```

With a `pad` under 29, the call would be `impossible`, with `"needs":29`.

**To draw a view:**
1. Fill the frame with the bars' color.
2. Work out the pixels in a cell: `scale = frame.width / view.width`, which is 17.14 here. It's the same down as across.
3. Draw the whole photograph at `(-view.x * scale, -view.y * scale)`, with the grid's size times `scale`, and clip it to the frame. Here that's at (-342.9, 274.3), and 2057.1 by 1371.4 pixels, which leaves a bar of 274.3 above and below. Round only at the end.
4. Draw the caption in its box, which is already in the frame's pixels. Here it's on the top bar.

## Choosing your grid's size
**A grid 1,200 or 2,400 cells wide suits the usual shapes.** An answer never says that the grid's size is at fault, so check it against your frames in two ways.

**Too coarse a grid gives tight crops or needless bars.** Proportions are never rounded, so a crop's size in cells is a multiple of the frame's in lowest terms. That's 9 by 16 for a story, which hardly matters, but 300 by 157 for a link card of 1200 by 628. On a grid 512 wide, the card's crop is only 300 wide, and subjects that don't fit in that get bars or are `impossible`. On one that's 600 or 1,200 wide, the crop can take the full width, and on one that's under 300 wide, the call is `picture_too_small`. So reduce each frame to its lowest terms, and make the grid's width a multiple of the widest result. For a frame that's narrower in shape than the photograph, it's the height that counts.

**Too fine a grid can't be padded.** A view's sides are at most 8,192 cells, so a story's view is at most 4,608 wide. On a wider grid, a story can be `impossible`, with no `needs`, where a smaller grid of the same photograph would be padded. Keep the grid's width within 8,192 times the frame's width over its height, and the grid's height within 8,192 times the frame's height over its width. Stay well under that if buttons or a caption may need a larger view.

## The protocol
Each message is a JSON object on one line, and its `type` says what it is. Blank lines are skipped, and unknown fields are refused. A *size* is `{width, height}`, and a *box* is `{x, y, width, height}` from the top left, all in whole numbers. Subjects, crops and views are measured in the grid's cells. Buttons and captions are measured in the frame's pixels.

### Requests
Each request gets one reply, in order, so you can send several without waiting. Start reading before you've sent 80 MiB, or sooner if the server is short of memory. Otherwise it may stop reading too. Whether or not your sending side is closed, it resets you for not reading only when you've taken none of your output for a minute.

| Request | Its fields | Reply |
|-|-|-|
| `upload` | `picture` (a name), `size`, and optionally `subjects`. Each has a `name`, a `box` and `required`, which is true if it's left out. Straight after the line's newline comes the grid: one raw byte of brightness for each cell, row by row from the top | `uploaded`, with `revision` 1 |
| `open` | `picture`, `label` (your name for the call) and `shape`. That has a `frame` (a size), and optionally a `caption` (a size), `buttons` (boxes), `pad` (0 to 90: the most of the frame's area, in percent, that may be bars) and `headroom` (0 to 8,192: the frame's pixels to leave above the required subjects) | `opened`, with the number of the `call` |
| `move` | `picture`, `subject` and its new `box` | `moved`, with the next `revision` |
| `forget` | `picture` | `forgotten` |

Any reply may instead be `refused`, with a `reason` and a `message`, and then nothing has changed. A subject's box has to lie inside the picture, and a button inside the frame. The reasons are `bad_request`, `outside_picture`, `duplicate_subject`, `outside_frame`, `no_such_picture`, `no_such_subject`, `picture_exists`, `too_many_pictures`, `too_many_calls`, `server_busy` and `internal_error`.

### Notices
Each call ends with one notice, which has its `call` and `label`. Notices come between the replies, as calls end.

| Notice | What it says |
|-|-|
| `done` | The `crop`, the `caption`'s box if you asked for one, and the `revision` that they're for. `lost` names the optional subjects that are cut, covered or left out |
| `padded` | No crop will do, but a view within `pad` will. It has the fields of `done`, with `view` in place of `crop`, and `bars`, the view's bar share |
| `impossible` | No crop keeps the rules at this `revision`, and no view is allowed that does. The `reason` is `picture_too_small`, `subjects_would_be_cut`, `buttons_would_cover` or `no_room_for_caption`, and is about crops. If the shape has a `pad`, and a larger one would have given a view, `needs` is the least that would |
| `replaced` | A box moved, and the call numbered `successor` does the same work with the new boxes. These come before the `moved` reply |
| `canceled` | The picture was forgotten |
| `failed` | The server gave up, with the `reason` `too_slow`, `server_busy` or `internal_error`. The shape may still be possible |

### How a layout is chosen
A *layout* is a crop or a view, with a place for the caption. It *keeps the rules* if it has exactly the frame's proportions, every required subject is whole and clear of the buttons and the caption, and the caption is in the frame and under no button.

**A view** is a box that's scaled to fill the frame, as a crop is, but it's wider or taller than the picture, or both, so its `x` and `y` may be negative. What's outside the picture is *bars*, and the *bar share* is the percent of the view's area that they take, rounded up. Across, a view either lies within the picture or takes in all of it, and likewise down. Buttons and the caption may lie over bars. A call that's `picture_too_small` is never padded, and has no `needs`.

The server takes these steps:
1. **Size.** It finds the largest crop that keeps the rules. If there's none and the shape has a `pad`, it finds the smallest view that does, and compares its bar share with `pad`.
2. **Optional subjects.** At that size, it keeps each one that still fits, in the order they were listed. So they never make a crop smaller or a view larger, though they may make the bars unequal.
3. **Equal bars.** It makes a view's top and bottom bars as nearly equal as it can. Only when those are fixed does it do the same for the left and right ones. In a tie, the top or left bar is the thinner.
4. **Slicing.** A crop *slices* a subject if it holds some of the box, but not all of it. The lost subjects are taken in the order that they were listed. Each is left unsliced if some crop of that size can do so while it keeps the rules, keeps the same subjects, and slices none of the earlier ones that were left unsliced. So a clean crop wins even when it's off center. A view does the same, among the places that have the same bars. `lost` doesn't say which subjects are sliced.
5. **Looks.** Among the places that remain, it holds the most detail with the subjects near the middle. A cell's *detail* is the most that it differs from a neighbor, and bars have none.
6. **The caption** goes wholly off the picture if there's a place for it. Among the places that are left, it goes over the least detail, with a margin if it can.
7. **Headroom** keeps heads off a crop's top edge. If the highest required subject is less than `headroom` pixels below the top, the crop moves straight up by the fewest whole cells that give it that much. In a 1500 by 500 banner of a grid that's 120 wide, a cell is 12.5 pixels, so a `headroom` of 50 leaves four cells, and 51 leaves five. Leaving it out, or `null`, is the same as 0.
   - The caption and `lost` are for the moved crop. Optional subjects aren't measured to, and may be lost or sliced to make the room.
   - You may get less than you asked for, and the answer doesn't say so. If the whole move would leave the picture, cut a required subject, put one under a button or leave no room for the caption, the crop makes the longest shorter move that doesn't, which may be none.
   - It changes nothing if the picture has no required subject, or the call is `padded` or `impossible`.

### How a connection ends
`bye` ends the connection, and any unfinished calls with it. Its `reason` is `unreadable`, `line_too_long`, `idle`, `server_full` or `shutting_down`. If the server runs right out of memory, it may reset a connection with no `bye`.

A request that stalls for a minute, or takes over ten minutes in all to arrive, gets no reply, and the server reads no more. Each call that was opened still gets its notice, and then comes `bye` with `idle`.

A connection is also `idle` 30 minutes after its last request, but never while it has an unfinished call.

### Malformed requests
A malformed request is refused as `bad_request`. The connection carries on if the server can tell where the next request starts, which is in two cases:
- The line is an upload whose *size can be read*. That's a JSON object with one `type`, which is `upload`, and one `size`, which has one `width`, one `height` and nothing else. Each is a whole number from 1 to 8,192, written without a point (`12e1` is malformed, but can be read). The width times height bytes that follow are passed over, even if that's more cells than a picture may have, so send the whole grid whatever the reply. The reason is `bad_request` even if the name is taken, or there's no room or memory.
- The line is a JSON object whose `type` is `open`, `move` or `forget`, with no repeated name, byte-order mark or half of a surrogate pair, and at most 100 levels.

After any other malformed line, the refusal is followed by `bye` with `unreadable`. That includes one with `NaN` or with bytes that aren't UTF-8, since it isn't JSON. A line of over 64 KiB gets only `bye` with `line_too_long`, whatever it holds.

### Limits
A side that you send is at most 8,192, a grid 16,777,216 cells, and a name or a label 100 bytes. A picture has up to 32 subjects, and a shape 16 buttons. A connection holds up to 256 unfinished calls, and 256 pictures with the cells of four of the largest grids between them. A call gets 10 seconds of processor time: a usual one takes a few milliseconds at most, padded or not. The slowest that a search for hard shapes found takes about three seconds, or four with a `pad`.

## What's proved, and what's tested
**It's proved that the answer that's worked out for a call keeps the rules,** for every picture and shape. A crop lies inside the picture and has exactly the frame's proportions, and no required subject is cut or covered. You get the largest crop that will do, and you get bars or `impossible` only when no crop will.

**It's proved that the messages that are queued for you agree with each other.** A call never gets two endings, a replaced call names its successor, and no answer for the old boxes follows a move's reply.

**Much else is only tested.** That includes how good a layout looks, reading and writing JSON, that every call does end and every message arrives, that clients are kept apart, and what happens when a client is slow or memory is short. Nothing proves that a connection stays open.

The sections below say just how far each of those goes.

### Proved of an answer
These hold of the answer that's worked out for a call. Only views within [the limit on their sides](#choosing-your-grids-size) count.

**It's safe.** A crop lies inside the picture, and a view never has a bar opposite a side that's cut off. Both keep the rules, and no required subject is covered by even part of a pixel. The caption has the size that was asked for. `lost` names the optional subjects that are cut, covered or left out, and no others.

**It's the right kind of answer.** If any crop of whole cells, with a caption on whole pixels, keeps the rules, the call is `done` with the largest, whatever its `pad`. It's `padded` just when no crop will do, the reason isn't `picture_too_small`, and some view within its `pad` keeps the rules. It then gets the smallest, `bars` is that view's bar share, and no view that keeps the rules has less. An impossible call's `reason` is the first demand that can't be met: the proportions, then whole subjects, then the buttons, then the caption. It has `needs` just when it has a `pad` and a larger one up to 90 would have given a view, and that's the least that would.

**It follows these parts of [the steps](#how-a-layout-is-chosen).**
- A subject is lost only if no crop or view of that size could keep it along with those that are kept. If `headroom` has moved the crop, it's lost only if that very crop couldn't.
- The bars are as step 3 says, among the views of that size that keep the same subjects.
- Unless `headroom` has moved the crop, subjects are sliced only as step 4 allows.
- A view's caption is wholly off the picture if that view has such a place for it.
- `headroom` changes only a crop that lacks the room. That crop moves straight up at the same size, no farther than it needs to, and stops short only as step 7 says.

### Proved of requests and messages
**A request, once it has been read, does just what it asks.** An uploaded picture has the size and the subjects that were sent, and its boxes are always inside it. A new call has the shape that was asked for, and every unfinished call has its picture's latest boxes. A move changes only the named box, replaces each unfinished call on its picture with a new one for the same request, and queues a notice that names it. A `forget` cancels those calls. Other pictures and their calls are left alone. Only an upload leads to an analysis, which its calls and moves share.

**It's refused only for a reason.** An `open`, a `move` or a `forget` is accepted unless it names something that isn't there, a box or a button is out of bounds, or an `open` finds 256 unfinished calls. An upload with a new name and valid subjects is accepted once it has been analyzed, if the connection has room. A refusal changes no picture and no call.

**A bad line does no other harm.** A malformed line gets one `bad_request`, and changes no picture and no call, unless it's `unreadable`, which ends the connection. Once its size has been read, an upload never leads to `unreadable`. Whether it's accepted or refused, it takes just width times height bytes from the input, unless the connection ends first.

**Each call is unfinished, or has had exactly one ending queued.** A late result for a call that has ended is dropped. A worker's answer is the one for its own call's shape and boxes, and the notice says just what that answer does. Each `done`, `padded` or `impossible` is for the revision in the last `uploaded` or `moved` before it on that picture.

**The queue keeps its order.** Nothing is dropped from it or put out of order, and each write from it has its messages in that order. A connection whose input is closed, stalled or too slow goes on sending until it finds that the client is owed nothing, unless a write fails or the server shuts down first.

### Only tested
Each proof is about one step: a request, a worker's turn or a write. It's only tested that the steps share one session, that a worker takes up the call that the session gave it, and that the next step ever comes. When a connection ends, any notices that haven't been sent go with it. These are only tested too:
- **Layouts.** The tests cover the detail scores, that a `pad` doesn't move a crop or its caption, that earlier optional subjects are kept in preference to later ones, and how good a layout looks. Small pictures are compared with trying every layout, and the built server is given the largest ones.
- **Input.** They cover splitting the input into lines, and reading a request or a malformed upload's size from one. They check that each well-formed request is acted on, that an upload is analyzed when there's memory for it, and that the client is told when either is refused.
- **Output.** They cover the JSON that's written, telling what a client is still owed, reading from a client that isn't reading yet, and the minute that it has to read.
- **Keeping clients apart.** Several clients send generated requests at once, malformed uploads among them, and each checks every line against a model of its own requests alone. Clients do share the server's time and memory, so a delay or `server_busy` can show that others are busy.
- **Endings.** The tests have a client that closes its sending side, even partway through a grid, a request that stalls or trickles at any byte, a shutdown, and a `bye` for `idle` or `server_full`.
- **Shortages.** Calls end as `failed` with `too_slow` or `server_busy`, under limits that are far smaller than the real ones. With the built server's memory full, uploads of any size have to be refused, and no client left waiting. It's also filled at drawn points in the grids of up to 400 clients, and each has to get its reply and then have a call served.

Indexes, number ranges, overflow and the limits on a request's sizes are checked at run time. If a check failed in a call's work, the call would end as `failed` with `internal_error`. That takes a bug, and isn't tested.

## Finding your way in the code
| To see | Read, in src/ |
|-|-|
| A connection, from its first line to its goodbye | main.stet and talk.stet |
| The messages, and how a request is run | protocol.stet and requests.stet |
| How a grid is read and analyzed, and when that's `server_busy` | uploads.stet and detail.stet |
| How replies and notices are sent | output.stet |
| A connection's pictures and calls | session.stet, picture.stet and calls.stet |
| How a call is answered | workers.stet, and then plan.stet |
| How a layout that keeps the rules is found | search.stet, which uses zoom.stet, area.stet, bars.stet and geometry.stet |
| How it's improved | compose.stet, which uses balance.stet, spare.stet and taste.stet, and then headroom.stet |
| The terms that the claims are written in | rules.stet for layouts, promises.stet for answers, and transcript.stet for the order of messages |

`stet prove --thorough` proves the claims, and `stet test --thorough --scripts` runs the tests.
- A module's own tests are beside it, and src/model.tests is the slow model that layouts are compared with.
- src/scenes/ runs the whole server on a simulated network, with a file for each subject, such as padding.tests or endings.tests. Its helpers are in helpers.tests, expected.tests and steps.tests.
- test/run.stet gives the built server the largest requests, and test/memory.stet runs it short of memory. slow/pauses.stet checks the one-minute limits on real sockets, and is run by hand. All three start the server through test/harness.stet.
- test/wire.stet writes the requests for both the scenes and the scripts.
