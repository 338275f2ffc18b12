# Notes

## Open questions about the spec
None.

## Rules that must always hold
1. A route is called open only if it's unbroken, and every cell under the ship, all the way along it, is in the grid and proven to be deep enough. An unsurveyed cell never is.
2. A barrier is reported only if its cells are proven too shallow or unsurveyed, and would stop that ship even if every other cell were deep.
3. `WIDEST` never calls a beam proven that couldn't get through, nor rules out one that could.
4. A question is answered as soon as what has arrived settles it, and the pieces that could settle it are requested first.
5. Any piece that contradicts an earlier summary is refused, even an overview, and none of its depths are kept.
6. Once an upload finishes, every depth is the launch's original whole number.
7. An upload that's cut off, by the link or by a crash, can always be finished under its own name, whatever staff rename. It loses no piece or undecided question that the server had confirmed.
8. A rename changes only one survey's name, and one that's turned down changes nothing. The survey gives the same grid and the same answers as before. Even after a crash it has exactly one of its two names, and that's the new one if staff got `OK`.
9. No reply waits for a later command.

## Other rules

### Answers
- An open route is a shortest one through the cells proven so far, so a shorter one may appear later.
- A barrier is the shoals and gaps that the ship would come over by one step out of the water that it may reach from the first endpoint, so it can include shoreline. It leaves out that water's islands, including a shoal that only joins the water to the grid's edge, and any shoal that the ship could only come over while sticking out of the grid.
- If the ship is blocked at an endpoint, the barrier is just the shoals and gaps under it there, trying the first endpoint first. Any barrier's cells come row by row, each once.
- The possible route behind an `UNDECIDED` isn't shown, so that nobody takes it for a proven one.
- Only a drop, a rename or a dispute anywhere under the ship withdraws an answer.
- A watcher gets each change, at most four times a second. If its answer is withdrawn, it gets `UNDECIDED` first, even if the question then can't be saved.
- Both of `WIDEST`'s numbers describe the same moment of the upload, and neither is over 255. It saves no question, so it never gets `ERR full`.

### Undecided questions
- They steer the upload one at a time, oldest first, to the undecided squares under the ship's whole width. One that only a refused square could settle waits for another connection.
- They outlast their asker's connection and a restart, and keep their beam. One that was saved before there were beams has beam 1.
- Questions that differ only in beam each take a place. `ERR full` means that every question that holds a place is still undecided.

### Uploads
- A square that's flat, or wholly unsurveyed, is filled in from its summary and never requested.
- A name belongs to one grid, known by its size and checksum, until staff drop or rename it. Any launch may resume any survey, and two connections may upload one at once.
- If a dropped grid is announced again, a connection that was still sending it starts again at the overview.
- A survey is finished, and can be renamed, as soon as its last cells are saved. If it's renamed before a launch or a watcher has been told, they get `ERR missing`, unless the same grid has taken the old name.

### Disputes
- A refused piece disputes each stored square that it overlaps, unless that square's cells have arrived. A disputed square proves nothing until its cells arrive and match. The launch's other summaries are still trusted.
- A piece for a square that's already split or filled isn't kept. Nor is one for a square with no summary, as when its survey was dropped and announced again. It's still refused if it contradicts the summary of that square, of any part of it, or of the square around it. That upload goes on: it's asked for the cells of any parts that were disputed, and can still get `DONE`.
- A malformed piece gets `ERR bad`, and disputes nothing. If the disk is full, a dispute can't be saved, so the launch gets `ERR down` and the early answer stands.

### Tokens
- If the server won't start with its tokens, its message names the variable and the problem, but never a token.

### Time limits
- On a 2048 × 2048 fairway, an `ASK` with any beam takes under two seconds, unless it has to make room for its question, and `WIDEST` takes under ten. `RENAME` takes under ten for any survey. A command's time counts from its arrival or the reply before it, whichever is later. Many watchers may delay it past these limits.
