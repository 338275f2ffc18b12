// Chooses which pieces to request next.
import ./grid { Square, large_side }
import ./state { Header, Name, Request, State }

// A new question has to wait for the round in progress, so rounds are kept short.
const cells_per_round = large_side * large_side

// Returns no requests once there's nothing left to ask this launch for.
pub fn next_round(state: State, header: Header, refused: Set<Square>) -> List<Request> {
  if state.survey_of(header).pieces == 0 { return [:overview] }
  to_collect(state, header.name, refused)
}

// Requests the cells of the squares that hold the shallowest soundings.
fn to_collect(state: State, name: Name, refused: Set<Square>) -> List<Request> {
  var requests = List<Request>(), cells = 0
  for row in state.patches.all_by(it => it.unfilled).under(name) {
    square = row.value().square
    if refused.has(square) { continue }
    cells += square.area()
    if cells > cells_per_round { break }
    requests.push(:cells(square))
  }

  requests
}
