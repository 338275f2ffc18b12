const square: Square = Square { x: 0, y: 0, width: 2, height: 1 }
const cells: List<Sounding> = [:depth(4), :depth(6)]
const wrong_cells: List<Sounding> = [:depth(3), :depth(6)]

// Returns a state with one survey, whose overview has arrived.
fn after_overview() -> (State, Header) {
  whole = summaries.of_cells(square, cells)
  header = Header { name: "bar", grid: Grid { width: 2, height: 1 }, checksum: whole.checksum }
  var state = State.new()
  state.announce(header)
  expect state.receive(header, :overview([whole])).is_empty()
  (state, header)
}

test "dropping a survey leaves alone one whose name starts the same way" {
  (fresh, header) = after_overview()
  var state = fresh
  state.announce(Header { ..header, name: "ba" })
  expect state.snapshot("ba").1.is_empty()
  state.drop("ba")
  expect state.snapshot("bar").1.size == 1
}

// Returns whether `State.rules` allows this edit, after the launch has sent these cells.
fn is_allowed(sent: List<Sounding>, make_edit: fn(edit State, Patch) fails Rejection) -> Bool {
  (fresh, header) = after_overview()
  var before = fresh
  expect before.receive(header, :cells(square, sent)).is_empty() == (sent == cells)

  var after = copy before, tx = saved_state.fake_tx("", Moment.epoch())
  make_edit(edit after, before.snapshot("bar").1[0])
  saved_state.run_rules(before, after, edit tx)
  tx.broken_rule is none
}

test "cells that have arrived can only go along with their survey" {
  key = key_of("bar", square)
  expect not is_allowed(cells, (state, patch) => state.patches.put(key, patch.disputed()))
  expect not is_allowed(cells, (state, _) => state.patches.remove(key))
  expect is_allowed(cells, (state, _) => state.drop("bar"))
}

test "a disputed square can only be filled under the same summary, or dropped" {
  key = key_of("bar", square)
  summarized = Patch(square, summaries.of_cells(square, cells))
  filled = summarized.filled_with(cells)
  revised = Patch(square, summaries.of_cells(square, wrong_cells)).filled_with(wrong_cells)
  expect not is_allowed(wrong_cells, (state, _) => state.patches.put(key, summarized))
  expect not is_allowed(wrong_cells, (state, _) => state.patches.put(key, revised))
  expect not is_allowed(wrong_cells, (state, _) => state.patches.remove(key))
  expect is_allowed(wrong_cells, (state, _) => state.patches.put(key, filled))
  expect is_allowed(wrong_cells, (state, _) => state.drop("bar"))
}
