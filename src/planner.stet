// Chooses which pieces to request next.
import server/rules
import ./answer { Question }
import ./grid { Square, large_side }
import ./state { database, Header, Request, State, Survey }
import ./steering { Plan }
import ./workers

// A new question has to wait for the round in progress, so rounds are kept short.
const cells_per_round = large_side * large_side

// One connection's part in an upload.
pub type Planner {
  header: Header,
  refused: Set<Square> = Set(),    // Asking this launch for these again would get the same piece.
  stalled: Set<Question> = Set(),  // Only a refused square could settle these.
}

pub fn Planner.new(header: Header) -> Planner { Planner { header } }

pub fn Planner.note_refusal(edit self, square: Square) { @refused.add(square) }

// The survey has no patches to choose among.
data NoOverview {}

// Returns no requests once there's nothing left to ask this launch for.
pub fn Planner.next_round(edit self) -> List<Request> {
  @choose_pieces() catch NoOverview(_) { [:overview] }
}

// Works on the oldest undecided question, and forgets those that are settled. With none, it
// collects the rest of the grid.
fn Planner.choose_pieces(edit self) -> List<Request> {
  // During any wait, the survey may be dropped and announced again. So each read checks afresh.
  @forget_ended_disputes()
  before = database.state().survey_of(@header)
  for question in before.questions {
    if @stalled.has(question) { continue }
    match @plan_for(question) {
      :request(requests) => return requests
      :stalled => @stalled.add(question)
      :settled =>
        database.change(rules.no_caller(), (state, _) => state.forget(@header, question, before))
    }
  }

  @forget_ended_disputes()
  to_collect(database.state(), @header, @refused)
}

fn Planner.plan_for(self, question: Question) -> Plan {
  workers.run<Plan?>(:steering, @header, (survey, patches) => {
    if not survey.has_overview() { return none }
    steering.plan_for(survey.grid, patches, question, @refused)
  }) else fail NoOverview {}
}

// A dispute ends when another connection sends the cells, or when staff drop the survey.
fn Planner.forget_ended_disputes(edit self) {
  state = database.state()
  name = @header.name
  count = @refused.size
  @refused.retain(square => state.is_disputed(name, square))
  if @refused.size < count { @stalled.clear() }
}

// Requests the cells of the squares that hold the shallowest soundings.
fn to_collect(state: State, header: Header, refused: Set<Square>) -> List<Request> {
  if not state.survey_of(header).has_overview() { fail NoOverview {} }
  var requests = List<Request>(), cells = 0
  for row in state.patches.all_by(it => it.unfilled).under(header.name) {
    square = row.value().square
    if refused.has(square) { continue }
    cells += square.area()
    if cells > cells_per_round { break }
    requests.push(:cells(square))
  }

  requests
}
