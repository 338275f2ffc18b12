// Picks the pieces that are likeliest to settle a question.
import ./answer { Question }
import ./chart { Chart }
import ./grid { Cell, Grid, Square }
import ./patch { Patch, patch_covering }
import ./search
import ./ship { Beam }
import ./state { Request }

// The first route's squares are the likeliest to matter. The others save round trips when there's a
// long shoal, all of which has to be looked at.
const routes_per_round = 4
const max_requests = 32

// Below this many cells, quarters would save too little to be worth another round.
const max_area_sent_whole = 64

pub type Plan =
  | request(List<Request>)
  | stalled  // The question is only waiting on squares that were refused.
  | settled

// Requests the undecided squares under the ship on a few possible routes that share none.
pub fn plan_for(grid: Grid, patches: [Patch], question: Question, refused: Set<Square>) -> Plan {
  var chart = Chart.of(grid, patches, question.required), requests = List<Request>()
  :undecided(first_route) = answer.decide(chart, question) else return :settled

  var route = first_route
  for route_number in 1..=routes_per_round {
    for patch in rule_out_undecided(edit chart, patches, question.beam, route) {
      if not refused.has(patch.square) { requests.push(request_for(patch)) }
      if requests.size == max_requests { return :request(requests) }
    }

    if route_number == routes_per_round { break }

    // The first route may show a barrier, but only one that avoids the refused squares can open.
    if route_number == 1 {
      for square in refused { chart.rule_out(square) }
    }

    route = possible_route(chart, question) else break
  }

  if requests.is_empty() { :stalled } else { :request(requests) }
}

fn possible_route(chart: Chart, question: Question) -> List<Cell>? {
  // A ship of beam 1 is only over its center, so widening the chart would take time for nothing.
  places = if question.beam == 1 { chart } else { chart.for_ship(question.beam) }
  search.spread(chart.grid, question.from, question.to, cell => places.at(cell)).way_to(question.to)
}

// Rules out the undecided squares that the ship comes over, and returns their patches. The
// shallowest come first, since they're the likeliest to block the route.
fn rule_out_undecided(
  edit chart: Chart,
  patches: [Patch],
  beam: Beam,
  route: [Cell],
) -> List<Patch> {
  var found = List<Patch>()
  ship.sweep(beam, route, cell => {
    if chart.at(cell) is not :undecided { return }
    patch = patch_covering(patches, cell) else panic("the patches cover the grid")
    chart.rule_out(patch.square)
    found.push(patch)
  })

  found.sorted_by(patch => {
    patch.summary.span?.shallowest else panic("a square with no soundings is never undecided")
  })
}

fn request_for(patch: Patch) -> Request {
  if patch.detail is :disputed or patch.square.area() <= max_area_sent_whole {
    :cells(patch.square)
  } else {
    :quarters(patch.square)
  }
}
