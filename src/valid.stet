// What's true of every state that the server can reach. `State.rules` has each change prove that it
// keeps this true, so none of it runs.
part of state

pub spec fn State.is_valid(self) -> Bool {
  @patches_are_in_place()
    and @patches_are_apart()
    and @patches_cover_grids()
    and @counts_are_right()
}

pub proof fn new_state_is_valid() { claim State.new().is_valid() }

// Each patch is under its own key, and inside the grid of a survey whose overview has arrived.
spec fn State.patches_are_in_place(self) -> Bool {
  every key: PatchKey {
    if @patches.row(key) is some(patch) {
      key == key_of(key.0, patch.square)
        and patch.is_valid()
        and @surveys.row(key.0) is some(survey)
        and survey.has_overview()
        and survey.grid.whole().contains(patch.square)
    }
  }
}

spec fn State.patches_are_apart(self) -> Bool {
  every a: PatchKey, b: PatchKey {
    if a != b
        and a.0 == b.0
        and @patches.row(a) is some(first)
        and @patches.row(b) is some(second) {
      not first.square.overlaps(second.square)
    }
  }
}

spec fn State.patches_cover_grids(self) -> Bool {
  every name: Name, cell: Cell {
    if @surveys.row(name) is some(survey) and survey.has_overview() and survey.grid.has(cell) {
      @covers(name, cell)
    }
  }
}

spec fn State.covers(self, name: Name, cell: Cell) -> Bool {
  any key: PatchKey {
    key.0 == name and @patches.row(key) is some(patch) and patch.square.has(cell)
  }
}

spec fn State.counts_are_right(self) -> Bool {
  every name: Name {
    if @surveys.row(name) is some(survey) { survey.filled_cells == @arrived_in(name, survey.grid) }
  }
}

spec fn State.arrived_in(self, name: Name, grid: Grid) -> Int {
  opaque

  grid.whole().cells().count(cell => @has_arrived(name, cell))
}

spec fn State.has_arrived(self, name: Name, cell: Cell) -> Bool {
  any key: PatchKey {
    key.0 == name
      and @patches.row(key) is some(patch)
      and patch.square.has(cell)
      and patch.is_filled()
  }
}

// Returns whether the list has all of a survey's patches, and no others.
pub spec fn State.has_just(self, name: Name, listed: [Patch]) -> Bool {
  (every key: PatchKey {
    if key.0 == name and @patches.row(key) is some(patch) { listed.has(patch) }
  })
    and every patch in listed {
      any key: PatchKey { key.0 == name and @patches.row(key) == patch }
    }
}

// Returns whether a change has only added detail, to the surveys that it didn't drop.
pub spec fn State.only_refines(self, before: State) -> Bool {
  (every name: Name {
    if before.surveys.row(name) is some(was) and @surveys.row(name) is some(now) {
      now.grid == was.grid and now.checksum == was.checksum and now.pieces >= was.pieces
    }
  })
    and (every key: PatchKey {
      if before.patches.row(key) is not none and @surveys.row(key.0) is not none {
        @patches.row(key) is not none
      }
    })
    and (every a: PatchKey, b: PatchKey {
      if a.0 == b.0
          and before.patches.row(a) is some(earlier)
          and @patches.row(b) is some(later)
          and later.square.overlaps(earlier.square) {
        later == earlier or later.can_follow(earlier)
      }
    })
}
