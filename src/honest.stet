// What's proved of a whole upload from an honest launch. A survey is true of the launch's seabed
// when it's announced, and `State.receive` claims to keep it so.
part of state

pub spec fn Header.is_true_of(self, seabed: Seabed) -> Bool {
  @checksum == original.total_in(seabed, @grid.whole()).floor_mod(1 << 64)
}

pub spec fn Piece.is_true_of(self, seabed: Seabed, grid: Grid) -> Bool {
  match self {
    :overview(parts) => original.are_summaries_of(seabed, grid.large_squares(), parts)
    :quarters(square, parts) => original.are_summaries_of(seabed, square.quarters(), parts)
    :cells(square, cells) => cells == original.soundings_in(seabed, square)
  }
}

pub spec fn State.is_true_of(self, seabed: Seabed, name: Name) -> Bool {
  every key: PatchKey {
    if key.0 == name and @patches.row(key) is some(patch) { patch.is_true_of(seabed) }
  }
}

pub proof fn new_survey_is_true(seabed: Seabed, state: State, name: Name) {
  require state.is_valid(), state.surveys.row(name)?.has_overview() == false
  claim state.is_true_of(seabed, name)
}

// Once the upload finishes, every depth is the launch's original.
pub proof fn finished_grid_is_the_original(seabed: Seabed, state: State, name: Name, cell: Cell) {
  require state.is_valid(), state.is_true_of(seabed, name)
  claim if state.snapshot(name) returns (survey, found)
      and survey.is_complete()
      and survey.grid.has(cell)
      and export.row(survey.grid, found, cell.y) returns row {
    row[cell.x] == original.sounding_at(seabed, cell)
  }

  answers_are_about_the_original(seabed, state, name)
}

// So the claims of `answer.of` hold for the launch's own seabed.
pub proof fn answers_are_about_the_original(seabed: Seabed, state: State, name: Name) {
  require state.is_true_of(seabed, name)
  claim if state.snapshot(name) returns (_, found) { answer.could_be(seabed, found) }

  if state.snapshot(name) returns (_, found) {
    prove every patch in found {
      every cell: Cell {
        if patch.square.has(cell) { patch.allows(cell, original.sounding_at(seabed, cell)) }
      }
    } by {
      true_patch_allows_the_original(seabed, patch)
    }
  }
}
