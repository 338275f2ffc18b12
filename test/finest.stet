// Renames the survey that takes the most room to save, which is about 62 of the 64 MiB that the
// store allows one change. Steering an upload into that many squares would take too long, so this
// writes the data folder itself. The test runner sets PROGRAM and PORT.
import exec
import net
import settings
import tasks
import server/listener
import server/rules
import server/saved_state
import ../src/grid { Grid, Square }
import ../src/state { database, Header, Name, Piece }
import ../src/summary { Sounding, Summary }

const token: Literal = "the-harbor-office-s-token"

// The store's log takes two bytes for each newline, so the depths are almost all made of those.
fn cells_of(square: Square) -> List<Sounding> {
  List.filled_by(
    square.area(),
    i => :depth(if i % 8 == 0 and i / square.width % 8 == 0 { 0x0a0a_0a0b } else { 0x0a0a_0a0a }),
  )
}

fn summaries_of(squares: [Square]) -> List<Summary> {
  squares.map(square => summary.of_cells(square, cells_of(square)))
}

// Splits a square as finely as steering ever does.
fn pieces_of(square: Square) -> List<Piece> {
  if square.area() <= 64 { return [:cells(square, cells_of(square))] }
  var pieces: List<Piece> = [:quarters(square, summaries_of(square.quarters()))]
  for quarter in square.quarters() { pieces.append(pieces_of(quarter)) }

  pieces
}

fn save(header: Header, piece: Piece) {
  refused = database.change(rules.no_caller(), (state, _) => state.receive(header, piece))
  if not refused.is_empty() { panic("a piece was refused") }
}

fn write_survey(name: Name) {
  grid = Grid { width: 2048, height: 2048 }
  overview = summaries_of(grid.large_squares())
  header = Header { name, grid, checksum: summary.of_parts(overview).checksum }
  with saved_state.Store = database.open_in("data") {
    database.change(rules.no_caller(), (state, _) => state.announce(header))
    save(header, :overview(overview))

    // Changes that are made at the same time share a sync.
    _ = tasks.map(
      grid.large_squares(),
      square => for piece in pieces_of(square) { save(header, piece) },
    )

    database.close()
  }
}

fn main() {
  (from, to) = ("a".repeat(64), "b".repeat(64))
  write_survey(from)

  program = Env.get("PROGRAM") else panic("PROGRAM isn't set")
  port = settings.port("PORT") else panic("PORT isn't set")
  command = exec.any_program(program, ["--listen", "127.0.0.1:{port}"])
  :started(server) = exec.start(command, exec.Start {
    output: :pipe,
    error: :inherit,
    settings: [
      exec.EnvVar { name: "LAUNCH_TOKENS", value: "petrel:the-launch-s-own-token" },
      exec.EnvVar { name: "STAFF_TOKENS", value: "ann:{token}" },
    ],
  }) else panic("the server didn't start")

  if Exec.stream(server, :output)?.next() is none { panic("the server didn't start") }

  socket = net.connect("127.0.0.1", port)
  var staff = listener.wrap_outgoing(socket.id(), 5m)
  staff.send("STAFF {token}\nRENAME {from} {to}\nSURVEYS\n")
  for expected in ["OK", "OK", "SURVEYS 1", "{to} 2048 2048 4194304"] {
    line = staff.read_line(256).utf8_lossy()
    if line != expected { panic("expected {expected}, and got {line}") }
  }

  if exec.stop(server, :term, 1m) is not :exited(0) { panic("the server didn't stop cleanly") }
}
