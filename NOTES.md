# Notes

## Rules that must always hold
1. Every crop or view has exactly the proportions that I asked for, so my picture is never stretched. A crop lies inside the picture, and a view never has a bar on one side while the opposite side of the picture is cut off.
2. In a crop or a view, a required subject is never cut, and neither a button nor the caption covers any of it. The caption has the size that I asked for, is wholly on screen, and is under no button.
3. I get bars only when no crop would do, and then never more than I allowed, or than are needed. I'm told that a shape is impossible only when no crop will do, and nor will any view that my `pad` allows. Bars never make up for a grid that's too coarse for any crop.
4. Before `headroom` moves it, a crop never slices a lost subject that it could have spared at the same size, with the same subjects kept and the same earlier ones spared.
5. `headroom` only moves a crop straight up, at the same size, and never farther than it needs. That holds even where a button stops it short, and a higher crop would be safe and have all the room.
6. Once my move is confirmed, I never get an answer that was made for the old boxes.
7. While I'm connected, each call ends exactly once, and a replaced call names the successor that carries on its work. While I'm reading, neither a stalled request nor closing my sending side costs me a call's notice.
8. A picture is analyzed once, however many shapes I ask for and however often I move a box.
9. When an upload's size can be read, no byte of its grid is ever taken for a request, and no byte of my next request is taken for its grid. If it's refused, that costs me nothing else: my pictures stay as they were, and each of my calls still ends once.
10. A request has ten minutes to arrive, even an upload that keeps arriving. A well-formed upload that arrives in that time without stalling is accepted or refused, and a shortage of memory for its grid never costs me my connection.

## Other rules
### Layouts
- There's no smallest crop. If only a tight one keeps the required subjects clear of the buttons, that's the answer, even with a `pad`.
- Things that only touch along an edge don't cover each other. Subjects may overlap one another, and so may buttons.
- A caption that's larger than its frame makes the call `impossible`.
- Where the detail doesn't decide, the crop is centered on the subjects, or else on the picture, and the caption goes near the middle of the bottom edge.
- A lost subject that's wholly in the crop, but under a button or the caption, isn't sliced. So a crop may spare it that way.
- An optional subject never holds a crop back from its `headroom`, even if only part of that can be had. In a moved crop they're all considered afresh, so one that was lost may be kept.
- The bars are never made less equal so that the caption can fit on one.
- A caption is only a box. The server lays out no text.

### Requests
- A `pad` of 0 allows no bars, but still asks for `needs`. A `pad` of `null` is the same as none.
- A whole number that's written as `40.0` or `4e1` is a `bad_request`.
- A move to the place where the box already is still counts as a move.
- A picture's name can't be reused until it's forgotten, and its revisions then start again at 1. A call's number is never reused on its connection.
- A connection's calls start in order, four at a time, and a successor takes its predecessor's place in the queue. Quick calls get no priority over other clients' slow ones.
- Notices wait while a grid is arriving or being analyzed.
- A malformed upload is refused as soon as its line is read, and isn't refused again if its grid is cut short.

### Memory
- A well-formed upload that there's no memory for is refused as `server_busy` once its grid has arrived, whatever else is wrong with its name or its boxes. It doesn't wait for memory, and is refused even if the shortage has passed by then.
- The part of a grid that has arrived takes memory as a picture does, so slow uploads can make others `server_busy`.
- `open` isn't refused when memory is short, so pictures that fill the server don't stop anyone's calls. A full queue takes about 300 KB, and clients whose queues overrun the memory may be reset.

### Endings
- When a client closes its sending side, a last line with no newline is ignored, and an upload whose grid is cut short is refused as a `bad_request`.
- At a shutdown, a client that has closed its sending side, or is partway through a request, gets up to four seconds more before its `bye`.
- The server sees a client's reading only as the network reports it, in steps of up to a few hundred KB. One that reads less than that in a minute counts as having taken nothing.
- When a full server drops a very slow sender for a newcomer, the sender's calls get their notices before its `bye` with `server_full`. The newcomer may be turned away meanwhile.
