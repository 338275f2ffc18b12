# Reviews

Both reviews' bugs have since been fixed. So have their points about a launch that's stranded by a rename, a second overview, damaged grid files and tokens. The owner has decided that the other points stay as they are, and NOTES.md records them.

## 2027-01-08, at 3e58640

One small bug. I found no lost depth, no panic and no wrong answer about an honest launch's grid.

### The bug: two quick renames can lose a survey's open question

The author of `RENAME` suspected this, but hadn't seen it.

**Input.** The grid is 2048 × 2048. Column 1000 has depth 20, except in rows 900 to 1100, and every other cell has `100 + (x + y) mod 2`. The question is `50 200,1000 1800,1000 201`.
1. Announce the grid as `b`, send only its overview, ask the question (`UNDECIDED`), and disconnect.
2. Announce it as `a`, ask the same question (`UNDECIDED`), and send the overview and the next four rounds. The fourth settles it.
3. From 5 to 30 ms after sending that round, before the next `NEED`, send `RENAME a old` and `RENAME b a` as staff. Both get `OK`.
4. Resume `a` on a new connection.

**The right answer** is `NEED quarters:960,896,64,64 quarters:960,1088,64,64 …`, which is what comes if the renames wait for that `NEED`. The question is still undecided in this survey, and NOTES.md says that a renamed survey keeps its open questions, and that their pieces are requested first (rule 5).

**The program** sent `NEED cells:960,0,64,64`, in five tries out of five. The question no longer steers, and nobody is told. No answer is wrong, and asking again restores it.

### For the owner to decide

I saw each of these. README.md or NOTES.md already names the first four.
1. **A summary in the wrong place gives a wrong `OPEN`, even after the launch has been caught out.** With a 10-deep and a 100-deep square swapped in the overview, `ASK` for depth 50 was `OPEN` across the shoal. It still was after the other square of the pair got `REFUSED`. If the dispute can't be saved, the wrong answer stands too. Staff can't see that a survey has disputes, or that an answer rests on summaries. You've accepted the rule, but should they be shown?
2. **One question can hold up an upload for minutes.** A 2048 × 2048 zigzag, with a wall on every other row, uploads in 0.6 s. After one `ASK` from end to end, it took 262 s and 2,927 rounds. Staff can't withdraw a question. Noisy and patchy seabeds took 1 to 6 s.
3. **A launch that reruns its command after a rename starts a second survey,** and reports success, while the renamed one stays unfinished. This is the open question in NOTES.md.
4. **`ERR full` is slow** with 64 undecided questions. It took 4.4 s, within what you've accepted.
5. **The server needs about 1 GB for 32 surveys of the largest size, and nothing says so.** With `STET_MEMORY` at 512 MB, the 19th upload got `ERR down`. Then `ASK` with beam 9 and `WIDEST`, on a survey that was complete, reset the connection with no reply. `DROP` still worked.
6. **Watchers count against `ASK`'s two seconds.** During an upload of the largest size, an `ASK` with beam 9 took 0.7 s with 30 watchers, 1.6 s with 60 and 3 s with 100. NOTES.md gives the limit with no such exception.
7. **The launch gives up on a round that takes over five minutes to get through a tunnel.** Through a relay at 60 bytes a second, it ended after 301 s with "the session was idle for too long", while its overview was still arriving. The relay delivered the rest, and the server kept it.
8. **A grid file whose lines end in a bare CR is read as one row.** `1 2\r3 4\r` was uploaded as 4 × 1, with no warning. It takes a grid of at most 2,048 cells.

### What I tried, and found right
- About 7,800 random uploads through the built server, against a model of my own, with beams, gaps, extreme depths, false pieces, renames and kills. It checked each kind of answer, the routes' lengths, the barriers' cells, `WIDEST` and the finished grids.
- Seven grids of the largest size, including a route and a barrier of 18 MB each.
- 32 such surveys uploaded at once, renamed by 32 staff, and 12 kills during or just after a rename.
- Odd commands, names and grid files, a `DROP` that's cut off, wrong roles and tokens, and a watch that's silent for seven minutes.
- A second server on one data folder, a log that can't grow, and a log cut short. The last is taken for a crash, so the server logs it, and starts without the changes that were cut.

## 2027-01-08, a second look, at d25ed40

One more small bug. Again I found no panic, and no wrong depth or answer from an honest launch.

### The bug: when commands are sent together, the first reply waits for the last

**Input.** Upload the grid of the bug above as `lock`, to `DONE`. As staff, send these 13 lines in one write, as README.md's `printf` example does:
- `ASK lock 50 200,1000 1800,1000 201`
- `WIDEST lock D 200,1000 1800,1000`, for each D from 50 to 61

**The right answer** is `OPEN` within two seconds, which NOTES.md promises for this grid. Nothing is ahead of that `ASK`, and sent alone it takes 0.1 s.

**The program** sent nothing for 15 to 17 s, and then all 13 replies. Likewise, a `RENAME` ahead of those `WIDEST`s got its `OK` after 12 s, against the ten promised. The first of 36 `WIDEST`s took 38 s, and the first of 60 undecided `ASK`s took 2.8 s.

**A reply can go stale while it waits.** Upload the grid again, with `80..101` in place of `20..101` in the overview's summary of `960,0,64,64`, until that square's cells are requested. Send `ASK name 50 990,30 1010,30` and the twelve `WIDEST`s, and a second later send the true cells, which get `REFUSED`. Another connection's `ASK` then says `UNDECIDED`. The first one got `OPEN`, across the shoal at `1000,30`, 10 to 14 s after the refusal, in three tries out of three.

A client that waits for each reply before its next command isn't affected.

### For the owner to decide

I saw each of these.
1. **A summary that hides a rock is among the last to be checked.** The shallowest squares are collected first, and an `OPEN` steers nothing. In a 2048 × 2048 fairway, with one square's `12..152` sent as `145..152`, a watched route over the rock stood until round 1,008 of 1,024. Should the squares under an open route come first?
2. **Two signs of a false summary leave its `OPEN` standing.** One is a second connection's overview, which said `10..101` where the first said `90..101`, and was passed in silence. NOTES.md names that gap. The other is a line of cells that showed the shoal but was one cell short, which got `ERR bad` and disputed nothing.
3. **One wrong digit in a summary's extremes costs the whole upload.** Every honest resume gets `ERR disputed`, and `GRID` gives none of the cells that arrived. README.md says to drop the survey, which means sending it all again over the slow link.
4. **With many watchers, a withdrawal is late.** A lone watcher lost its false route 0.1 s after the `REFUSED`. The last of 101 lost it after 3.7 s.
5. **A data folder that's replaced while the server runs loses what comes next.** I moved it aside and put a copy in its place, as a restore might. The next upload got `DONE`, nothing was logged, and after a restart that survey was gone. Deleting the folder does give `ERR down`. README.md could say to stop the server first.
6. **A grid file that's cut inside its last number is uploaded as it is.** `100 100\n100 10` gave a last depth of 10, with no warning. The missing newline is the only sign.
7. **The server starts with tokens that can't do their job.** One that's in both variables signs in as staff, though NOTES.md says that they're separate. One with a space in it, or of 256 characters, always gets `ERR bad`.

### What I tried, and found right
- 554 random grids, each sent by four connections at once, three of them with false pieces, under three watchers. I checked each `REFUSED`, each watcher's kinds of answer, the water under its routes, and the finished grid.
- How early the answer comes at the largest size, among scattered rocks or gaps, and with a blocked or walled-in endpoint. All twelve questions were settled within 1% of the upload.
- 300 single flipped bits in the data folder. The server either exited with 4 or gave every depth.
- 60 rounds of upload, drop and rename at the largest size. Memory stayed under 150 MB, and the log was rewritten as it grew.
- `GRID` while its survey is dropped and replaced, during a shutdown, and to slow readers. One that read 1,200 bytes a second was reset after 107 s, but not with a small receive buffer, so I put that down to the loopback's large one.
- A handover by `STET_TAKE_OVER` during an upload, 200 stalled strangers with few file descriptors, a linked data folder, a linked or piped grid file, and tokens that look like the start of an HTTP request.
