# Shallowest Soundings First

A TCP server that pulls a survey launch's depth grid in stages. The launch first sends the shallowest and deepest value in each 64 × 64 square. When harbor staff ask whether a channel of some depth and width joins two cells, the server requests finer pieces just where that's undecided, and reports a route or a barrier. Then it collects the rest of the grid, shallowest squares first.

On a 2048 × 2048 test estuary with a bar across it, the answer comes after 26 to 51 KB of a 9.5 MB upload. In a maze of that size, each round's search takes up to 0.2 s, and an answer can take thousands of rounds. At that size, an `ASK` with any beam takes about 0.2 s, and `WIDEST` up to about 2 s. But once 64 questions are saved, a new undecided one may have to search them all, which takes about 7 s.

## Running it

    stet build -o tmp/soundings
    stet build src/launch/main.stet -o tmp/launch

    export LAUNCH_TOKEN=$(openssl rand -hex 16) STAFF_TOKEN=$(openssl rand -hex 16)
    LAUNCH_TOKENS=petrel:$LAUNCH_TOKEN STAFF_TOKENS=ann:$STAFF_TOKEN \
      tmp/soundings --listen 127.0.0.1:9000 --data data &

Once it's listening, upload a grid. The file has a line for each row, with a whole number or `?` for each cell. If the link drops, run the same command again to resume.

    tmp/launch --server 127.0.0.1:9000 harbor examples/harbor.txt

Every line, including the last, has to end in LF or CRLF, and a CR may come nowhere else. Otherwise the launch names the first bad line, and exits with 1 before it connects. A file that's cut exactly between rows can't be told from a shorter grid.

Staff can use any line client, such as bash:

    exec 3<> /dev/tcp/127.0.0.1/9000
    printf 'STAFF %s\nASK harbor 55 0,2 7,2\nASK harbor 56 0,2 7,2\n' "$STAFF_TOKEN" >&3
    head -3 <&3

That prints:

    OK
    OPEN 0,2 1,2 2,2 3,2 4,2 5,2 6,2 7,2
    BARRIER 4,0 4,1 4,2 4,3

Each of the server's two variables holds `name:token` pairs, separated by commas. The server exits with 2, before it listens, if a token is in both, has a space in it, or is too long for its sign-in line: over 249 bytes for a launch, or 250 for staff. Nothing is encrypted, so use a tunnel on a network that you don't trust.

### Limits

- The server needs about 1 GB of memory for 32 surveys of the largest size. With too little, uploads get `ERR down`, and a question's connection may be reset.
- Many watchers delay answers and withdrawals. During an upload of the largest size, with about 100 watchers, an `ASK` took 3 s, and the last watcher lost a false route after nearly 4 s.
- The launch gives up if a round takes over five minutes to get through. Run it again to resume.
- Stop the server before you replace its data folder, as in a restore. Otherwise later uploads get `DONE`, but are gone after a restart.

## The protocol

It's lines of text. The first is `LAUNCH token` or `STAFF token`, and gets `OK`. Any request may get `ERR word`, and src/rejection.stet explains each word but `down`, which means that a change couldn't be saved. An error closes a launch's connection. Staff's stays open, except after `bad` or `down`. Several lines may be sent together, and each reply is sent, in order, as soon as it's ready.

A cell is `x,y`, from `0,0` at the top left, and a square is `x,y,width,height`. A depth is a signed 32-bit number in any unit, and larger is deeper. A grid has 1 to 2048 cells each way. A survey's name has 1 to 64 lower-case letters, digits and hyphens.

### Staff

| Command | Reply |
|-|-|
| `ASK name depth from to [beam]` | `OPEN` and the cells of the ship's center, `BARRIER` and the shoals and gaps that the ship can't get past, or `UNDECIDED`. An undecided question steers the upload until it's settled. |
| `WATCH name depth from to [beam]` | The same, and again as the answer changes. It ends with `COMPLETE` when the upload does, or with `STOPPED` if you send another command. |
| `WIDEST name depth from to` | `WIDEST proven possible`: the greatest beam for which `ASK` would now say `OPEN`, and the greatest for which it would say `OPEN` or `UNDECIDED`. Each is 0 if there's none. It doesn't steer the upload. |
| `SURVEYS` | `SURVEYS n`, and then `name width height cells-received` for each. |
| `GRID name` | `GRID width height`, and then the rows. The upload has to be complete. |
| `DROP name` | `OK`, once the survey is removed. |
| `RENAME old new` | `OK`, once the survey is saved under the new name, which frees the old one. It's `ERR missing` if no survey has the old name, otherwise `ERR exists` if any has the new one, and otherwise `ERR incomplete` if the upload is unfinished. It needs no spare place. |

The beam is the ship's width in cells, with any margin included. It's a whole number from 1 to 255, and is 1 if it's left out. The ship is a circle of that diameter, centered on a route's cell, and is over every cell that the circle overlaps: the cell `dx,dy` away when `max(0, 2|dx|-1)² + max(0, 2|dy|-1)² < beam²`. So beams 2 and 3 both cover 3 × 3 cells, and beam 4 covers 5 × 5 without the corners. The ship has to stay wholly in the grid, and if it would stick out at an endpoint, the reply is `ERR outside`.

Only a finished survey can be renamed. A launch that missed its `DONE` before the rename starts a new survey under the old name, if it's run again. A rename that gets any `ERR` has changed nothing, and the survey's launches and watchers carry on. If the connection closes with no reply, the survey has one name or the other, and `SURVEYS` shows which. At the largest size, a rename takes 0.1 to 1 s, and other changes wait for it.

### Launches

The launch sends `UPLOAD name width height checksum`, to start or to resume. The server then sends `NEED` lines. The launch replies to each with a line for each of its requests, in order.

| Request | The launch's line |
|-|-|
| `overview` | A summary of each 64 × 64 square, row by row. Those at the edges are cut short. |
| `quarters:square` | A summary of each quarter, row by row. The left and top ones get the odd column and row, and empty ones are left out. |
| `cells:square` | Each cell's depth, or `?` if it's unsurveyed, row by row. |

    launch: UPLOAD tiny 3 2 7db2fbd5b40ea2f5
    server: NEED overview
    launch: 31..92?/7db2fbd5b40ea2f5
    server: NEED cells:0,0,3,2
    launch: 90 31 80 92 55 ?
    server: DONE

A summary is `shallowest..deepest/checksum`. It has a `?` before the slash if any cell is unsurveyed, and is `?/0000000000000000` if they all are.

A checksum is 16 hex digits. It's the sum, modulo 2^64, of a number for each surveyed cell: SplitMix64's first output for the seed `x << 48 | y << 32 | depth & 0xffffffff`. So quarters add up to their square, and each piece is checked as it arrives.

An overview gets `ERR contradiction`, and changes nothing, if it doesn't add up to the grid's checksum, if a flat square's checksum is wrong, or if a square has too few cells for its summary: one for each different extreme, and one more for a `?`.

A piece whose extremes, gaps or checksum differ from its summary's gets `REFUSED square`. The upload goes on without it, and ends with `ERR disputed` in place of `DONE`. The next connection is asked for that square's cells. If it was the summary that was wrong, staff have to drop the survey. Each `NEED` or `DONE` confirms that the earlier pieces are saved, unless they were refused or were no longer needed.

If two connections both send an overview, the later one has to pass the same checks, and agree with the first. Each large square whose extremes, gaps or checksum differ gets `REFUSED square`, row by row, even if it has since been split or filled. The first summary is still the one to match.

## What's proved

A launch is *honest* if its header and pieces all describe one seabed, as the protocol says (src/original.stet). That the `launch` program here is honest, and reads its file correctly, is only tested.

**Answers.** These hold if what the server has accepted is true of the seabed, as it always is from an honest launch.
- An open route is unbroken and joins the two endpoints. Every cell under the ship along it is in the grid, surveyed and deep enough, by the formula above for the ship's shape.
- If the answer is a barrier, no such route exists. Each of its cells is too shallow or unsurveyed, and they'd stop that ship even if every other cell were deep.
- A ship of each beam up to `WIDEST`'s first number has a route. No ship of a beam above its second, up to 255, has one.

The search itself isn't proved. Each route and barrier that it finds is checked on every call, and it's those checks that are proved. Nothing proves that a question is ever settled, since `UNDECIDED` breaks none of these rules.

**Contradictions.**
- A square's quarters or cells are refused if they don't add up to its summary, or a quarter fails the checks that an overview's squares get. While that square is stored whole, they're refused for no other reason.
- A later overview is refused in exactly those large squares where it differs from the earlier summary.
- In both, if another connection has split the square meanwhile, finding its old summary is only tested. So is refusing a piece that contradicts a smaller or a larger square's summary.
- An overview is only accepted if it adds up to the grid's checksum, each flat square's checksum is right, and each square has enough cells for its summary. How many that takes is only tested.
- A piece is only accepted for the grid that its launch announced.
- None of a refused piece is stored. Each stored square that overlaps a refused one is marked as disputed, unless its cells have arrived, and no other square changes.
- An accepted piece never makes a square shallower or deeper than its summary said, or adds a gap that it left out.
- Until a survey is dropped, a depth that has arrived never changes, and only cells that match its summary clear a disputed square.

**The finished grid.**
- After the overview, a survey's squares always cover each cell of its grid exactly once.
- The count of cells received is exact, so a survey is complete just when all of its cells have arrived.
- An honest launch's pieces pass every check, and each one that's still needed is stored in its place.
- When its upload is complete, every cell of the exported grid is that launch's original, even in a flat square that was never sent. False pieces that were refused along the way make no difference.
- Cells that are written in plain decimal are read as the same whole numbers, and each row is printed that way.

**Renaming.**
- A rename is refused as `missing` if no survey has the old name, otherwise as `exists` if any has the new one, and otherwise as `incomplete` if the upload is unfinished. A refusal changes nothing.
- No rename changes an unfinished survey's name, pieces or questions.
- A rename that isn't refused moves the whole survey to the new name, and leaves nothing under the old one. Saving that is only tested.
- The grid and the answers are worked out from exactly the same pieces as before, and the rename changes no other survey.

**Replies.** Each reply is handed to the network before the server reads that connection's next line, or saves or searches for it. How long a reply takes is only tested.

**Roles.** A connection only gets to the staff's commands, or to an upload, after sign-in has given it that role. Checking the token is only tested.

### Where the proofs stop

- **A false piece may pass the checks.** The checksum catches accidents and not forgery, and doesn't cover a summary's extremes, its gaps or its place in a line. So a summary that hides a shoal, or two that are swapped, can give a wrong `OPEN`, `BARRIER` or `WIDEST`. A false summary is trusted until another piece about its own square is refused.
- The proofs trust Stet's store, and assume that only this server has written the data folder. Nothing checks at startup that the saved squares cover their grids.
- They're about one step at a time: checking a piece, making a change, finding an answer or exporting a row. Passing values between those steps and a connection is only tested.

### What's only tested

- That a question is answered as soon as the pieces allow, that an open route is a shortest one, and that watchers hear of changes.
- Just which shoals a barrier lists, and in what order, and that `WIDEST`'s numbers are the greatest that `ASK` would allow.
- The choice and order of requests, that older data opens, and that an upload comes to an end.
- That an open question is kept until it's settled, even if its survey's name has just been reused.
- That the checksum notices a wrong or misplaced depth.
- The rest of parsing and printing, what a stranger is told, and which tokens the server starts with.
- That a rename is saved whole or not at all through a crash or a failing disk, that its reply agrees with what was saved, and that it works with 32 surveys and at the largest size.
- Resuming after a cut link or a crash, and connections that act at the same time.

The tests play generated uploads through the whole server, with several questions and beams, false pieces, second overviews, cut links, power cuts, and dropped and renamed surveys, and compare each request and answer with a slow model. They also inject disk faults, and run grids of the largest size through the built programs. slow/timed.sh checks the time limits for `ASK`, `WIDEST` and `RENAME`, alone and sent together, which need an optimized build.
