# Reviews

## 2027-01-08, at 3e58640

One small bug. I found no lost depth, no panic and no wrong answer about an honest launch's grid.

### The bug: two quick renames can lose a survey's open question

The author of `RENAME` suspected this, but hadn't seen it.

**Input.** The grid is 2048 × 2048. Column 1000 has depth 20, except in rows 900 to 1100, and every other cell has `100 + (x + y) mod 2`. The question is `50 200,1000 1800,1000 201`.
1. Announce the grid as `b`, send only its overview, ask the question (`UNDECIDED`), and disconnect.
2. Announce it as `a`, ask the same question (`UNDECIDED`), and send the overview and the next four rounds. The fourth settles it.
3. From 5 to 30 ms after sending that round, before the next `NEED`, send `RENAME a old` and `RENAME b a` as staff. Both get `OK`.
4. Resume `a` on a new connection.

**The right answer** is `NEED quarters:960,896,64,64 quarters:960,1088,64,64 …`, which is what comes if the renames wait for that `NEED`. The question is still undecided in this survey, and NOTES.md says that a renamed survey keeps its open questions, and that their pieces are requested first (rule 5).

**The program** sent `NEED cells:960,0,64,64`, in five tries out of five. The question no longer steers, and nobody is told. No answer is wrong, and asking again restores it.

### For the owner to decide

I saw each of these. README.md or NOTES.md already names the first four.
1. **A summary in the wrong place gives a wrong `OPEN`, even after the launch has been caught out.** With a 10-deep and a 100-deep square swapped in the overview, `ASK` for depth 50 was `OPEN` across the shoal. It still was after the other square of the pair got `REFUSED`. If the dispute can't be saved, the wrong answer stands too. Staff can't see that a survey has disputes, or that an answer rests on summaries. You've accepted the rule, but should they be shown?
2. **One question can hold up an upload for minutes.** A 2048 × 2048 zigzag, with a wall on every other row, uploads in 0.6 s. After one `ASK` from end to end, it took 262 s and 2,927 rounds. Staff can't withdraw a question. Noisy and patchy seabeds took 1 to 6 s.
3. **A launch that reruns its command after a rename starts a second survey,** and reports success, while the renamed one stays unfinished. This is the open question in NOTES.md.
4. **`ERR full` is slow** with 64 undecided questions. It took 4.4 s, within what you've accepted.
5. **The server needs about 1 GB for 32 surveys of the largest size, and nothing says so.** With `STET_MEMORY` at 512 MB, the 19th upload got `ERR down`. Then `ASK` with beam 9 and `WIDEST`, on a survey that was complete, reset the connection with no reply. `DROP` still worked.
6. **Watchers count against `ASK`'s two seconds.** During an upload of the largest size, an `ASK` with beam 9 took 0.7 s with 30 watchers, 1.6 s with 60 and 3 s with 100. NOTES.md gives the limit with no such exception.
7. **The launch gives up on a round that takes over five minutes to get through a tunnel.** Through a relay at 60 bytes a second, it ended after 301 s with "the session was idle for too long", while its overview was still arriving. The relay delivered the rest, and the server kept it.
8. **A grid file whose lines end in a bare CR is read as one row.** `1 2\r3 4\r` was uploaded as 4 × 1, with no warning. It takes a grid of at most 2,048 cells.

### What I tried, and found right
- About 7,800 random uploads through the built server, against a model of my own, with beams, gaps, extreme depths, false pieces, renames and kills. It checked each kind of answer, the routes' lengths, the barriers' cells, `WIDEST` and the finished grids.
- Seven grids of the largest size, including a route and a barrier of 18 MB each.
- 32 such surveys uploaded at once, renamed by 32 staff, and 12 kills during or just after a rename.
- Odd commands, names and grid files, a `DROP` that's cut off, wrong roles and tokens, and a watch that's silent for seven minutes.
- A second server on one data folder, a log that can't grow, and a log cut short. The last is taken for a crash, so the server logs it, and starts without the changes that were cut.
