// Pulls a survey from a launch, in rounds. Each NEED line confirms that all of the earlier pieces
// are on disk, apart from any that were refused or no longer needed.
import server/listener
import server/rules
import ./grid { Square }
import ./planner { Planner }
import ./protocol
import ./rejection { Rejection }
import ./state { database, Header, Request }
import ./talk { has_flushed_every_reply }

// A large square's cells take up to 48 KB, and an overview up to 42 KB.
const max_piece_size = 64 << 10

pub fn pull(edit connection: listener.Connection, header: Header) {
  database.change(rules.no_caller(), (state, _) => state.announce(header))

  var planner = Planner(header)
  loop {
    invariant has_flushed_every_reply()

    requests = planner.next_round()
    if requests.is_empty() { break }

    connection.send("{protocol.need_line(requests)}\n")
    connection.flush()
    for request in requests {
      invariant has_flushed_every_reply()

      for square in receive(edit connection, header, request) {
        invariant has_flushed_every_reply()

        planner.note_refusal(square)
        connection.send("REFUSED {protocol.square_word(square)}\n")
        connection.flush()
      }
    }
  }

  if not database.state().survey_of(header).is_complete() { fail Rejection.disputed }
  connection.send("DONE\n")
}

// Reads a piece and saves it. Returns the squares that were refused.
fn receive(edit connection: listener.Connection, header: Header, request: Request) -> List<Square> {
  connection.mark_idle()  // The launch can resume, so a shutdown needn't wait for the round.
  line = connection.read_line(max_piece_size).utf8_lossy()
  piece = protocol.parse_piece(header.grid, request, line) else fail Rejection.bad
  database.change(rules.no_caller(), (state, _) => state.receive(header, piece))
}
