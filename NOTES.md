# Notes

## Open questions about the spec
- **Does rule 15 cover an upload that's still arriving after ten minutes?** It doesn't. That's a request that takes too long to arrive, so it gets no reply, and the client gets its notices and `bye` with `idle`.

## Rules that must always hold
1. Every crop lies inside the picture, and has exactly the proportions that I asked for.
2. A required subject is never cut, and neither a button nor the caption covers any of it.
3. My caption has the size that I asked for, is wholly on screen, and is under no button.
4. I'm told that a shape is impossible only when it really is: no crop will do, and nor will any view that my `pad` allows. Bars never make up for a grid that's too coarse for any crop.
5. Once my move is confirmed, I never get an answer that was made for the old boxes.
6. While I'm connected, each call ends exactly once, and a replaced call names the successor that carries on its work.
7. A picture is analyzed once, however many shapes I ask for and however often I move a box.
8. A refused upload whose size can be read costs me nothing else: my pictures stay as they were, and each of my calls still ends once.
9. When an upload's size can be read, no byte of its grid is ever taken for a request, and no byte of my next request is taken for its grid.
10. I get bars only when no crop would do, and then never more than I allowed, or than are needed.
11. A padded picture is never stretched, and its required subjects and caption are as safe as in a crop.
12. There's never a bar on one side while the opposite side of the picture is cut off.
13. `headroom` never changes a crop's size, and never moves it sideways or down.
14. A crop never moves farther up than my `headroom` needs.
15. A well-formed upload that keeps arriving is accepted or refused, and a shortage of memory for its grid never costs me my connection.
16. Before `headroom` moves it, a crop never slices a lost subject that it could have spared at the same size, with the same subjects kept and the same earlier ones spared.
17. While I'm reading, neither a stalled request nor closing my sending side costs me the notice of a call that was opened.

## Other rules
- A picture belongs to the connection that uploaded it, and nobody else can see or change it.
- A move leaves finished calls alone. Each answer names the revision of the boxes that it was made for.
- There's no smallest crop. If only a tight one keeps the required subjects clear of the buttons, that's the answer, even with a `pad`.
- An optional subject never makes a crop smaller or a view larger, though it may make the bars unequal. It's kept whole and clear where it can be, and the answer names it otherwise.
- An optional subject never holds a crop back from its `headroom`, even if only part of that can be had. In a moved crop they're all considered afresh, so one that was lost may be kept.
- A crop doesn't go farther up than its `headroom` needs to get a subject past a button. It stops short, even if a higher crop would be safe and have all the room.
- A caption is only a box. The server lays out no text.
- `open` isn't refused when memory is short, so pictures that fill the server don't stop anyone's calls. A full queue takes about 300 KB, and clients whose queues overrun the memory may be reset.
- Quick calls get no priority over other clients' slow ones.
- Proportions are never rounded. A 1200 by 628 frame needs a crop that's a multiple of 300 by 157 cells, so a coarse grid can be `picture_too_small`.
- Things that only touch along an edge don't cover each other. Subjects may overlap one another, and so may buttons.
- A subject's box has to lie inside the picture, and a button inside the frame, or the request is refused. A caption that's larger than its frame makes the call `impossible`.
- A move to the place where the box already is still counts as a move.
- A picture's name can't be reused until it's forgotten, and its revisions then start again at 1. A call's number is never reused on its connection.
- A successor takes its predecessor's place in the queue. A connection's calls start in order, four at a time.
- Where the detail doesn't decide, the crop is centered on the subjects, or else on the picture, and the caption goes near the middle of the bottom edge.
- A lost subject that's wholly in the crop, but under a button or the caption, isn't sliced. So a crop may spare it that way.
- A `pad` of 0 allows no bars, but still asks for `needs`. A `pad` of `null` is the same as none, and one that's written as `40.0` or `4e1` is a `bad_request`, like any other whole number. The same goes for `headroom`.
- A tie between the top and bottom bars is settled before the side bars are looked at, even if the other choice would have let those be more nearly equal.
- The bars are never made less equal so that the caption can fit on one. Among the places that are off the picture, it's chosen as in a crop.
- An upload's `size` with a third field can't be read, and a line that isn't JSON, even by one `NaN`, can't be either. Both end the connection.
- A client that closes its sending side still gets its answers. A last line with no newline is ignored, and an upload whose grid is cut short is refused as a `bad_request`.
- At a shutdown, a client that has closed its sending side, or is partway through a request, gets up to four seconds more before its `bye`.
- A malformed upload is refused as soon as its line is read, and isn't refused again if its grid is cut short.
- A well-formed upload that there's no memory for is refused as `server_busy` once its grid has arrived, whatever else is wrong with its name or its boxes. It doesn't wait for memory, and is refused even if the shortage has passed by then.
- The part of a grid that has arrived takes memory as a picture does, so slow uploads can make others `server_busy`.
- The server sees a client's reading only as the network reports it, in steps of up to a few hundred KB. One that reads less than that in a minute counts as having taken nothing.
- Notices wait while a grid is arriving or being analyzed.
- When a full server drops a very slow sender for a newcomer, the sender's calls get their notices before its `bye` with `server_full`. The newcomer may be turned away meanwhile.
