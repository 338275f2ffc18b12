# Shallowest Soundings First

A survey launch has measured the depth of a harbor's seabed, and is uploading that grid over a slow link. Harbor staff want to know whether a ship can get from one place to another, without waiting for the whole upload. This TCP server gives them that early answer.

The launch first sends only the shallowest and deepest value in each 64 × 64 square. When staff ask whether a channel of some depth and width joins two cells, the server requests finer pieces just where that's undecided, and reports an open route or a barrier. Then it collects the rest of the grid, shallowest squares first.

## Warning: a false summary can give a wrong `OPEN`

An early answer takes the launch's summaries on trust. The checksum catches accidents and not forgery, and it doesn't cover a summary's extremes, its gaps or its place in a line. So a summary that hides a shoal, or two that are swapped, can give a wrong `OPEN`, `BARRIER` or `WIDEST`.

A false summary is trusted until another piece about its own square is refused, which may be near the end of the upload. Staff aren't shown that an answer rests on summaries, or that a survey has disputes. Use `WATCH` to be told if an answer is withdrawn, since someone who used `ASK` has to ask again.

## Running it

In bash, build the server and the launch's program, make a token for each role, and start the server:

    stet build -o tmp/soundings
    stet build src/launch/main.stet -o tmp/launch

    export LAUNCH_TOKEN=$(openssl rand -hex 16) STAFF_TOKEN=$(openssl rand -hex 16)
    LAUNCH_TOKENS=petrel:$LAUNCH_TOKEN STAFF_TOKENS=ann:$STAFF_TOKEN \
      tmp/soundings --listen 127.0.0.1:9000 --data data &
    sleep 1

It prints `listening on 127.0.0.1:9000`, and keeps its surveys in the folder `data`.

### An early answer

The grid in examples/harbor.txt would upload in an instant, so this plays a slow launch by hand. Staff ask for a channel that's 55 deep, from the left edge to the right. Each comment shows the server's reply.

    exec 3<> /dev/tcp/127.0.0.1/9000 4<> /dev/tcp/127.0.0.1/9000
    staff() { echo "$*" >&3; head -1 <&3; }
    launch() { echo "$*" >&4; head -1 <&4; }

    staff STAFF "$STAFF_TOKEN"                  # OK
    launch LAUNCH "$LAUNCH_TOKEN"               # OK
    launch UPLOAD harbor 12 6 125b1ec3689353d8  # NEED overview
    staff ASK harbor 55 0,1 11,1                # UNDECIDED
    launch '-4..93?/125b1ec3689353d8'           # NEED quarters:0,0,12,6
    launch '64..93/32b9d96d39ffd6a0 55..91/08688f21e3c10d9e' \
      '9..91/1e8b6482fcccde3c -4..88?/b8ad51b14e05915e'
    # NEED cells:6,3,6,3 cells:0,3,6,3 cells:6,0,6,3 cells:0,0,6,3
    staff ASK harbor 55 0,1 11,1                # OPEN 0,1 1,1 2,1 3,1 4,1 5,1 6,1 7,1 8,1 9,1 10,1 11,1
    staff GRID harbor                           # ERR incomplete

The route is open before the launch has sent a single cell, because the two top quarters are at least 55 deep throughout. A ship that needs 63 has to wait for more. Close the link that you played by hand, and let the real launch resume the upload. The last line removes the survey, so that you can try again:

    staff ASK harbor 63 0,1 11,1                # UNDECIDED
    exec 4>&-
    tmp/launch --server 127.0.0.1:9000 harbor examples/harbor.txt  # uploaded harbor
    staff ASK harbor 63 0,1 11,1                # BARRIER 6,0 6,1 6,2 4,3 5,3 3,4 2,5
    staff DROP harbor                           # OK

Stop the server with `kill %1`.

### Uploading your own grid

Give `tmp/launch` a name for the survey and a file, as above. If the link drops, run the same command again to resume.

The file has a line for each row, with a whole number for each cell, or `?` for a *gap*, which is a cell that wasn't surveyed. Every line, including the last, has to end in LF or CRLF, and a CR may come nowhere else. Otherwise the launch names the first bad line, and exits before it connects. A file that's cut exactly between rows can't be told from a shorter grid.

### Tokens

`LAUNCH_TOKENS` and `STAFF_TOKENS` each hold `name:token` pairs, separated by commas. The server won't start if a token is in both, has a space in it, or is too long for its sign-in line, which is over 249 bytes for a launch, or 250 for staff. It's up to you to choose tokens that can't be guessed. Nothing is encrypted, so use a tunnel on a network that you don't trust.

### Exit codes

| Code | The server | The launch |
|-|-|-|
| 0 | It was stopped by SIGTERM or SIGINT. | The whole grid is uploaded. |
| 1 | Something else failed, such as listening on a port that's taken. | The file can't be read or isn't a grid, the link failed, or the server sent an `ERR`, which the message quotes. |
| 2 | A flag or a variable of tokens is missing or bad, or this build can't use the saved data. | An argument is missing or bad, or `LAUNCH_TOKEN` isn't set. |
| 3 | Another server is using the data folder. | |
| 4 | The saved data is damaged. | |

The server may also exit with 101 after a panic, 102 if it runs out of memory, or 143 if a shutdown interrupts a write.

## Limits and timings

- A grid has 1 to 2048 cells each way. There's room for 32 surveys, and for 64 undecided questions about each.
- The server needs about 1 GB of memory for 32 surveys of the largest size. With too little, uploads get `ERR down`, and a question's connection may be reset.
- A connection that's silent for five minutes is closed with no `ERR`, unless it's watching. The launch also gives up if a round takes over five minutes to get through. Run it again to resume.
- Stop the server before you replace its data folder, as in a restore. Otherwise later uploads get `DONE`, but are gone after a restart.

These figures are for grids of the largest size:

- On a test estuary with a bar across it, the answer comes after 26 to 51 KB of a 9.5 MB upload. In a maze, each round's search takes up to 0.2 s, and an answer can take thousands of rounds. So one question can hold up an upload for minutes, and staff can't withdraw it.
- An `ASK` with any beam takes about 0.2 s, and `WIDEST` up to about 2 s. But once 64 questions are saved, a new undecided one may have to search them all, which takes about 7 s.
- A rename takes 0.1 to 1 s, and other changes wait for it.
- Many watchers delay answers and withdrawals. During an upload with about 100 watchers, an `ASK` took 3 s, and the last watcher lost a false route after nearly 4 s.

## The protocol

The protocol is lines of text, which end in LF or CRLF. A client's first line is `LAUNCH token` or `STAFF token`, and gets `OK`. Commands are in upper case, and have at most 256 bytes before the LF. Several lines may be sent together, and each reply is sent, in order, as soon as it's ready.

A cell is `x,y`, from `0,0` at the top left, and a square is `x,y,width,height`. A depth is a signed 32-bit number in any unit, and larger is deeper. A survey's name has 1 to 64 lower-case letters, digits and hyphens.

### Staff

| Command | Reply |
|-|-|
| `ASK name depth from to [beam]` | `OPEN` and the cells of the ship's center, `BARRIER` and the shoals and gaps that the ship can't get past, or `UNDECIDED`. An undecided question steers the upload until it's settled. |
| `WATCH name depth from to [beam]` | The same, and again as the answer changes. It ends with `COMPLETE` when the upload does, with `STOPPED` if you send another command, or with any `ERR`. |
| `WIDEST name depth from to` | `WIDEST proven possible`: the greatest beam for which `ASK` would now say `OPEN`, and the greatest for which it would say `OPEN` or `UNDECIDED`. Each is 0 if there's none. It doesn't steer the upload. |
| `SURVEYS` | `SURVEYS n`, and then `name width height cells-received` for each. |
| `GRID name` | `GRID width height`, and then the rows. The upload has to be complete. |
| `DROP name` | `OK`, once the survey is removed. |
| `RENAME old new` | `OK`, once the survey is saved under the new name, which frees the old one. It's `ERR missing` if no survey has the old name, otherwise `ERR exists` if any has the new one, and otherwise `ERR incomplete` if the upload is unfinished. It needs no spare place. |

A route only steps between cells that share an edge, and never diagonally. A cell of exactly the required depth is deep enough, so include any allowance for tide and clearance. A gap can be part of a barrier, which therefore means that there's no surveyed channel, and not that there's no channel.

The beam is the ship's width in cells, with any margin included. It's a whole number from 1 to 255, and is 1 if it's left out. The ship is a circle of that diameter, centered on a route's cell, and is over every cell that the circle overlaps: the cell `dx,dy` away when `max(0, 2|dx|-1)² + max(0, 2|dy|-1)² < beam²`. So beams 2 and 3 both cover 3 × 3 cells, and beam 4 covers 5 × 5 without the corners. The ship has to stay wholly in the grid and in deep enough water, even at the endpoints.

A rename that gets any `ERR` has changed nothing, and the survey's launches and watchers carry on. If the connection closes with no reply, the survey has one name or the other, and `SURVEYS` shows which. A launch that missed its `DONE` before the rename starts a new survey under the old name, if it's run again.

### Launches

The launch sends `UPLOAD name width height checksum`, to start or to resume. The server then sends `NEED` lines. The launch replies to each with a line for each of its requests, in order.

| Request | The launch's line |
|-|-|
| `overview` | A summary of each 64 × 64 square, row by row. Those at the edges are cut short. |
| `quarters:square` | A summary of each quarter, row by row. The left and top ones get the odd column and row, and empty ones are left out. |
| `cells:square` | Each cell's depth, or `?` if it's unsurveyed, row by row. |

    launch: UPLOAD tiny 3 2 7db2fbd5b40ea2f5
    server: NEED overview
    launch: 31..92?/7db2fbd5b40ea2f5
    server: NEED cells:0,0,3,2
    launch: 90 31 80 92 55 ?
    server: DONE

A summary is `shallowest..deepest/checksum`. It has a `?` before the slash if any cell is unsurveyed, and is `?/0000000000000000` if they all are.

A checksum is 16 hex digits. It's the sum, modulo 2^64, of a number for each surveyed cell: SplitMix64's first output for the seed `x << 48 | y << 32 | depth & 0xffffffff`. So quarters add up to their square, and each piece is checked as it arrives.

An overview gets `ERR contradiction`, and changes nothing, if it doesn't add up to the grid's checksum, if a flat square's checksum is wrong, or if a square has too few cells for its summary: one for each different extreme, and one more for a `?`.

A piece whose extremes, gaps or checksum differ from its summary's gets `REFUSED square`, and that square is *disputed*. The upload goes on without it, and ends with `ERR disputed` in place of `DONE`. The next connection is asked for that square's cells. If it was the summary that was wrong, staff have to drop the survey. Each `NEED` or `DONE` confirms that the earlier pieces are saved, unless they were refused or were no longer needed.

If two connections both send an overview, the later one has to pass the same checks, and agree with the first. Each large square whose extremes, gaps or checksum differ gets `REFUSED square`, row by row, even if it has since been split or filled. The first summary is still the one to match.

### Errors

Any request may get `ERR` and one of these words. An error closes a launch's connection, or one that hasn't signed in. Staff's stays open, except after `bad` or `down`.

| Word | Meaning |
|-|-|
| `bad` | The line is malformed or too long, or a number is out of range. |
| `denied` | The token isn't one for that role. |
| `busy` | The server can't do it now, so try again later. |
| `missing` | No survey has that name, or it has been dropped or renamed meanwhile. |
| `exists` | A different grid already has that name, or for a rename, any survey does. |
| `full` | There's no room for another survey, or for another undecided question. |
| `outside` | The ship wouldn't be wholly in the grid at an endpoint. For `WIDEST`, an endpoint isn't in the grid. |
| `incomplete` | The survey hasn't all arrived yet. |
| `contradiction` | The overview doesn't agree with itself, or with the grid's size or checksum. |
| `disputed` | The upload can't finish, because some of its pieces were refused. |
| `down` | A change couldn't be saved, as when the disk is full. |

## What's proved

The compiler proves these rules for every input. A launch is *honest* if its header and pieces all describe one seabed, as the protocol says (src/original.stet).

**Answers.** These hold if what the server has accepted is true of the seabed, as it always is from an honest launch.
- An open route is unbroken and joins the two endpoints. Every cell under the ship along it is in the grid, surveyed and deep enough, by the formula above for the ship's shape.
- If the answer is a barrier, no such route exists. Each of its cells is too shallow or unsurveyed, and they'd stop that ship even if every other cell were deep.
- A ship of each beam up to `WIDEST`'s first number has a route. No ship of a beam above its second, up to 255, has one.

Each route and barrier that the search finds is checked on every call, and it's those checks that are proved.

**Contradictions.** A square is *stored whole* from when its summary is accepted until it's split into quarters.
- While a square is stored whole, its quarters or cells are refused just when they don't add up to its summary, or a quarter fails the checks that an overview's squares get.
- A later overview is refused in a large square that's stored whole just when it differs there from the earlier summary.
- An overview is only accepted if it adds up to the grid's checksum, and each flat square's checksum is right.
- A piece is only accepted for the grid that its launch announced.
- None of a refused piece is stored. Each stored square that overlaps a refused one is marked as disputed, unless its cells have arrived, and no other square changes.
- An accepted piece never makes a square shallower or deeper than its summary said, or adds a gap that it left out.
- Until a survey is dropped, a depth that has arrived never changes, and only cells that match its summary clear a disputed square.

**The finished grid.**
- After the overview, a survey's squares always cover each cell of its grid exactly once.
- The count of cells received is exact, so a survey is complete just when all of its cells have arrived.
- An honest launch's pieces pass every check, and each one that's still needed is stored in its place.
- When its upload is complete, every cell of the exported grid is that launch's original, even in a flat square that was never sent. False pieces that were refused along the way make no difference.
- Cells that are written in plain decimal are read as the same whole numbers, and each row is printed that way.

**Renaming.**
- A rename is refused as `missing` if no survey has the old name, otherwise as `exists` if any has the new one, and otherwise as `incomplete` if the upload is unfinished. A refusal changes nothing.
- No rename changes an unfinished survey's name, pieces or questions.
- In the server's memory, a rename that isn't refused moves the whole survey to the new name, and leaves nothing under the old one.
- The grid and the answers are worked out from exactly the same pieces as before, and the rename changes no other survey.

**Connections.**
- Each reply is handed to the network before the server reads that connection's next line, or saves or searches for it.
- A connection only gets to the staff's commands, or to an upload, after sign-in has given it that role.

### Where the proofs stop

- A false piece may pass the checks, as the warning at the top explains.
- The search itself isn't proved. Nothing proves that a question is ever settled, since `UNDECIDED` breaks none of these rules.
- The proofs trust Stet's store, and assume that only this server has written the data folder. Nothing checks at startup that the saved squares cover their grids.
- The proofs are about one step at a time, such as checking a piece, making a change, finding an answer or exporting a row.

## What's only tested

**Answers.**
- A question is answered as soon as the pieces allow, an open route is a shortest one, and watchers hear of changes.
- A barrier lists just the shoals that NOTES.md says, in order, and `WIDEST`'s numbers are the greatest that `ASK` would allow.
- An undecided question is kept until it's settled, even if its survey's name has just been reused.

**Contradictions.**
- Once another connection has split a square, a piece is still compared with that square's old summary. It's also refused if it contradicts a smaller or a larger square's summary.
- A summary isn't accepted if its square has too few cells for it.
- The checksum notices a wrong or misplaced depth.

**Uploads.**
- The `launch` program is honest, and reads its file correctly.
- The server requests the right pieces in the right order, and an upload comes to an end.
- An upload resumes after a cut link or a crash, and data from an older build opens.

**Renaming.**
- A rename is saved whole or not at all through a crash or a failing disk, and its reply agrees with what was saved. It works with 32 surveys, and at the largest size.

**Connections.**
- Tokens are checked, the server only starts with ones that can sign in, and a stranger is told nothing.
- The rest of parsing and printing is right, and so are the values that pass between a connection and the proved steps.
- Connections can act at the same time, and replies come within their time limits.

The tests play generated uploads through the whole server, with several questions and beams, false pieces, second overviews, cut links, power cuts, and dropped and renamed surveys. They compare each request and answer with a slow model. They also inject disk faults, and run grids of the largest size through the built programs.

To check all of this, run `stet prove --thorough` and `stet test --thorough --scripts`. The time limits for `ASK`, `WIDEST` and `RENAME` need an optimized build, so slow/timed.sh checks those.
