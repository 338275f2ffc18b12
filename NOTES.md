# Notes

## Open questions about the spec
None.

## Rules that must always hold
1. A route is called open only if it's unbroken, and every cell under the ship, all the way along it, is in the grid and proven to be deep enough. An unsurveyed cell never is.
2. A barrier is reported only if its cells are proven too shallow or unsurveyed, and would stop that ship even if every other cell were deep.
3. Any piece that contradicts an earlier summary is refused, even an overview, and none of its depths are kept.
4. Once an upload finishes, every depth is the launch's original whole number.
5. A question is answered as soon as what has arrived settles it, and the pieces that could settle it are requested first.
6. An upload that's cut off, by the link or by a crash, can always be finished, and loses nothing that the server had confirmed.
7. `WIDEST` never calls a beam proven that couldn't get through, nor rules out one that could.
8. A renamed survey gives the same grid and the same answers as it did under its old name.
9. Even after a crash, a renamed survey has exactly one of its two names, and it's the new one if staff got `OK`.
10. A rename changes or replaces no other survey, and one that's turned down changes nothing.
11. No reply waits for a later command.
12. Whatever staff rename, an unfinished upload can resume under its own name, with its pieces and undecided questions.

## Other rules

### Decided by the owner
- A summary proves a depth. Unless its square is too small for them, nothing can check its extremes until another piece arrives, so a launch that gets them wrong, or sends its summaries in the wrong order, can cause a wrong `OPEN`.
- A contradiction disputes its own square, which proves nothing until its cells arrive and match. That can withdraw an answer. The launch's other summaries are still trusted.
- If the disk is full, a dispute can't be saved, so the launch gets `ERR down` and the early answer stands.
- A route only steps between cells that share an edge, and never diagonally.
- A gap in the survey can be part of a barrier, which means "no surveyed channel", and not "no channel".
- A channel has to be as wide as the ship's beam, which is 1 to 255 cells, and 1 if it's left out. The beam has to include any margin, and the required depth any allowance for tide and clearance.
- The ship is a circle of that diameter, centered on a route's cell. It's over the cell `dx,dy` away when `max(0, 2|dx|-1)² + max(0, 2|dy|-1)² < beam²`.
- A barrier leaves out a shoal that the ship could only come over while sticking out of the grid. A shoal that only joins the grid's edge to the first endpoint's own water is an island, as it is for beam 1.
- The two-second limit doesn't cover an `ASK` that finds all 64 places taken. `ERR full` means that all 64 questions are still undecided, and finding that out takes about 7 s at the largest size.
- Launches and staff sign in with separate tokens, and the server doesn't start otherwise. Its message names the variable and the problem, but never a token. Choosing good ones is left to whoever runs the server.
- An unfinished survey can't be renamed, since its launch would be stranded.
- If the disk fails so that a rename may or may not have been saved, the connection is closed with no reply, since any `ERR` would mean that nothing changed.
- One question may hold up an upload for minutes, and staff can't withdraw it.
- Staff aren't shown a survey's disputes, or that an answer rests on summaries. The squares under an open route aren't checked any sooner than the rest.
- A malformed piece gets `ERR bad` and disputes nothing. A survey with a wrong summary has to be dropped and sent again.
- README.md's limits stand: the memory for 32 surveys, the delay that many watchers cause, even past the times below, the launch's five minutes for a round, and stopping the server before its data is replaced.

### The rest
- A cell of exactly the required depth is deep enough. The cells under the ship at both endpoints have to be deep enough too, and if it would stick out of the grid at either, the reply is `ERR outside`.
- An open route is a shortest one through the cells proven so far, so a shorter one may appear later. A watcher gets each change, at most four times a second.
- A barrier is the shoals and gaps that the ship would come over by one step out of the water that it may reach from the first endpoint, without its islands, so it can include shoreline. If the ship is blocked at an endpoint, it's just those under it there, trying the first endpoint first. They come row by row, each once.
- The possible route behind an `UNDECIDED` isn't shown, so that nobody takes it for a proven one.
- Only a dispute, anywhere under the ship, a drop or a rename withdraws an answer, and only a watcher is told. Someone who used `ASK` has to ask again.
- Open questions steer the upload one at a time, oldest first, to the undecided squares under the ship's whole width. They outlast their asker's connection and a restart, and keep their beam. One that was saved before there were beams has beam 1. One that only a refused square could settle waits for another connection.
- A square that's flat, or wholly unsurveyed, is filled in from its summary and never requested.
- Two connections may upload the same grid at once. A piece for a square that the other has already split or filled isn't kept, but still gets `REFUSED` if it contradicts that square's summary, or that of any part of it. That disputes each part of the square whose cells haven't arrived. The upload goes on: it's asked for those parts' cells, and can still get `DONE`.
- A name belongs to one grid, known by its size and checksum, until staff drop or rename it. Any launch may resume any survey. If a dropped grid is announced again, a connection that was still sending it starts again at the overview. The pieces that it was already asked for are checked against any new summaries, and one that doesn't fit the square around it disputes that square.
- A survey is finished, and can be renamed, as soon as its last cells are saved. A launch or a watcher that hasn't been told by then gets `ERR missing`, unless the same grid has taken the old name.
- There's room for 32 surveys, and 64 undecided questions about each. Questions that differ only in beam each take a place. Past that, a new survey or a new undecided question gets `ERR full`. A watcher whose answer is withdrawn gets `UNDECIDED` first, even if the question then can't be saved. Any `ERR` ends a watch.
- Both of `WIDEST`'s numbers describe the same moment of the upload, and neither is over 255. It saves no question and steers nothing, so it never gets `ERR full`.
- On a 2048 × 2048 fairway, an `ASK` with any beam takes under two seconds unless it has to make room for its question, and `WIDEST` under ten. `RENAME` takes under ten for any survey. A command's time counts from its arrival or the reply before it, whichever is later.
- A connection that's silent for five minutes is closed, unless it's watching.
