// Chooses which pieces to request next.
import server/rules
import ./grid { Square, large_side }
import ./searches
import ./state { database, Header, Request, State, Survey }
import ./steering

// A new question has to wait for the round in progress, so rounds are kept short.
const cells_per_round = large_side * large_side

// Works on the oldest open question, and forgets those that are settled. With none, it collects the
// rest of the grid. Returns no requests once there's nothing left to ask this launch for.
pub fn next_round(header: Header, refused: Set<Square>) -> List<Request> {
  // During any wait, the survey may be dropped and announced again. So each read checks afresh.
  Survey { questions, .. } = database.state().survey_of(header)
  for question in questions {
    wanted = searches.run<List<Request>?>(:steering, header, (survey, patches) => {
      if survey.pieces == 0 { return [:overview] }
      steering.requests_for(survey.grid, patches, question, refused)
    })

    if wanted is some(requests) {
      if not requests.is_empty() { return requests }
    } else {
      database.change(rules.no_caller(), (state, _) => state.forget(header, question))
    }
  }

  to_collect(database.state(), header, refused)
}

// Requests the cells of the squares that hold the shallowest soundings.
fn to_collect(state: State, header: Header, refused: Set<Square>) -> List<Request> {
  if state.survey_of(header).pieces == 0 { return [:overview] }
  var requests = List<Request>(), cells = 0
  for row in state.patches.all_by(it => it.unfilled).under(header.name) {
    square = row.value().square
    if refused.has(square) { continue }
    cells += square.area()
    if cells > cells_per_round { break }
    requests.push(:cells(square))
  }

  requests
}
