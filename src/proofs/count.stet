// Lemmas about a survey's count of the cells that have arrived, which says when it's complete.
part of state

spec fn is_filled_in(finer: [Patch], cell: Cell) -> Bool {
  any patch in finer { patch.is_filled() and patch.square.has(cell) }
}

spec fn filled_area(finer: [Patch]) -> Int {
  finer.sum(patch => if patch.is_filled() { patch.square.area() } else { 0 })
}

proof fn filled_area_counts_cells(whole: Square, finer: [Patch]) {
  require are_apart(finer.map(patch => patch.square))
  require every patch in finer { whole.contains(patch.square) }
  claim whole.cells().count(cell => is_filled_in(finer, cell)) == filled_area(finer)
  decreases finer.size

  if finer.last() is some(last) {
    rest = finer[..finer.size - 1]
    filled_area_counts_cells(whole, rest)
    grid.part_has_its_area(whole, last.square)
    counts_add(
      whole.cells(),
      cell => is_filled_in(finer, cell),
      cell => is_filled_in(rest, cell),
      cell => last.is_filled() and last.square.has(cell),
    )
  }
}

proof fn counts_add(
  cells: [Cell],
  either: fn(Cell) -> Bool,
  a: fn(Cell) -> Bool,
  b: fn(Cell) -> Bool,
) {
  require every cell in cells { Int(either(cell)) == Int(a(cell)) + Int(b(cell)) }
  claim cells.count(either) == cells.count(a) + cells.count(b)
}

spec fn State.has_same_depths(self, before: State, name: Name) -> Bool {
  every key: PatchKey {
    if key.0 == name
        and (@patches.row(key)?.is_filled() == true
          or before.patches.row(key)?.is_filled() == true) {
      @patches.row(key) == before.patches.row(key)
    }
  }
}

proof fn same_depths_same_count(before: State, after: State, name: Name, grid: Grid) {
  about before.arrived_in(name, grid), after.arrived_in(name, grid)
  claim if after.has_same_depths(before, name) {
    after.arrived_in(name, grid) == before.arrived_in(name, grid)
  }
}

proof fn storing_adds_to_count(
  before: State,
  after: State,
  name: Name,
  place: Square,
  finer: [Patch],
) {
  require before.is_valid(),
    before.has_place_for(name, place, finer),
    after.has_stored(before, name, finer)
  claim if before.surveys.row(name) is some(survey) {
    after.arrived_in(name, survey.grid) == before.arrived_in(name, survey.grid) + filled_area(finer)
  }

  if before.surveys.row(name) is some(survey) {
    whole = survey.grid.whole()
    filled_area_counts_cells(whole, finer)

    counts_add(
      whole.cells(),
      cell => after.has_arrived(name, cell),
      cell => before.has_arrived(name, cell),
      cell => is_filled_in(finer, cell),
    )
  }
}

proof fn complete_when_all_filled(state: State, name: Name, survey: Survey) {
  require state.is_valid(), state.surveys.row(name) == survey
  claim survey.is_complete()
    == (survey.has_overview() and every key: PatchKey {
      if key.0 == name and state.patches.row(key) is some(patch) { patch.is_filled() }
    })

  cells = survey.grid.whole().cells()
  prove survey.filled_cells == cells.count(cell => state.has_arrived(name, cell))
  prove survey.is_complete() == every cell in cells { state.has_arrived(name, cell) }
  if survey.is_complete() {
    prove every key: PatchKey {
      if key.0 == name and state.patches.row(key) is some(patch) { patch.is_filled() }
    } by {
      if key.0 == name and state.patches.row(key) is some(patch) {
        corner = Cell { x: patch.square.x, y: patch.square.y }
        prove cells[survey.grid.whole().index_of(corner)] == corner
      }
    }
  }
}
