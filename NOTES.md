# Notes

## Open questions about the spec
- **What should a contradiction do to an early answer?** The spec only says that the piece is refused. But then either the piece or the summary is wrong, and a route may rest on that summary. So the square is also marked as disputed, and proves nothing until its cells arrive and match. This can withdraw an answer.
- **Does a summary prove a depth?** We say yes, or there could be no early answer. But nothing can check its extremes until a finer piece arrives, so a launch that gets them wrong, or sends its summaries in the wrong order, can cause a wrong `OPEN`, and someone who used `ASK` isn't told when it's withdrawn. The alternative is to fetch the cells under a route before calling it open, which makes the answer later.
- **How far should one contradiction spread doubt?** We dispute only its own square, and go on trusting that launch's other summaries. If the disk is full, the dispute can't be saved, so the launch gets `ERR down` and the early answer stands. The alternative is to trust none of a survey's summaries while it has a dispute, or while a save is failing.
- **Is a diagonal step continuous?** We say no. A route only steps between cells that share an edge, since two shoals that touch at a corner leave no water between them.
- **Is a gap in the survey a barrier?** We say yes. An unsurveyed cell can never be part of a route, so a barrier may be made of them. It means "no surveyed channel", and not "no channel".
- **How wide is a channel?** The spec gives no beam, so one cell is enough. The required depth has to include any allowance for tide and clearance.
- **Who may connect?** The spec doesn't say. A false depth could ground a ship, so launches and staff sign in with separate tokens.

## Rules that must always hold
1. A route is called open only if it's unbroken, and every cell on it is proven to be deep enough. An unsurveyed cell never is.
2. A barrier is reported only if no route could get past it, whatever the rest of the upload holds.
3. A piece that contradicts its summary is refused, and none of its depths are kept.
4. Once an upload finishes, every depth is the launch's original whole number.
5. A question is answered as soon as what has arrived settles it, and the pieces that could settle it are requested first.
6. An upload that's cut off, by the link or by a crash, can always be finished, and loses nothing that the server had confirmed.

## Other rules
- A cell of exactly the required depth is deep enough. Both endpoints have to be deep enough too.
- An open route is a shortest one through the cells proven so far, so a shorter one may appear later. A watcher gets each change, at most four times a second.
- A barrier is the rim of the water that may be reachable from the first endpoint, without its islands, so it can include shoreline. If an endpoint is blocked, the barrier is just that cell.
- The possible route behind an `UNDECIDED` isn't shown, so that nobody takes it for a proven one.
- Only a dispute or a drop withdraws an answer, and only a watcher is told. Someone who used `ASK` has to ask again.
- Open questions steer the upload one at a time, oldest first. They outlast their asker's connection and a restart. One that only a refused square could settle waits for another connection.
- A square that's flat, or wholly unsurveyed, is filled in from its summary and never requested.
- Two connections may upload the same grid at once. A piece for a square that the other has already split or filled isn't kept, but still gets `REFUSED` if it contradicts that square's summary. That disputes each part of the square whose cells haven't arrived. A second overview is only checked against the grid's checksum.
- A name belongs to one grid, known by its size and checksum, until staff drop it. Any launch may resume any survey. If a dropped grid is announced again, a connection that was still sending it starts again at the overview.
- There's room for 32 surveys, and 64 undecided questions about each. Past that, a new survey or a new undecided question gets `ERR full`. A watcher whose answer is withdrawn gets `UNDECIDED` first, even if the question then can't be saved. Any `ERR` ends a watch.
- A connection that's silent for five minutes is closed, unless it's watching.
