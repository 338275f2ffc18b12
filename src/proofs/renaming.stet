// Lemmas that show that a rename changes nothing but the name.
part of state

proof fn moving_keeps_state_valid(before: State, after: State, from: Name, to: Name) {
  require before.is_valid(), after.has_moved(before, from, to)
  require before.surveys.has(from), not before.surveys.has(to)
  claim after.is_valid() and after.only_refines(before)

  prove every key: PatchKey {
    if key.0 == from {
      after.patches.row((to, key.1, key.2)) == before.patches.row(key)
    }
  }

  prove after.patches_cover_grids()
  prove every cell: Cell {
    after.has_arrived(to, cell) == before.has_arrived(from, cell)
  }
}

// Each grid and answer is worked out from a snapshot alone, so a rename changes none of them.
pub proof fn moving_keeps_snapshots(before: State, after: State, from: Name, to: Name, name: Name) {
  require before.is_valid(), after.is_valid(), after.has_moved(before, from, to)
  require before.surveys.has(from), not before.surveys.has(to)

  spec new_name = if name == from { to } else { name }
  claim if before.snapshot(name) returns earlier {
    after.snapshot(new_name) returns later and later == earlier
  }

  if before.snapshot(name) returns (_, earlier) and after.snapshot(new_name) returns (_, later) {
    prove every key: PatchKey {
      if key.0 == from {
        after.patches.row((to, key.1, key.2)) == before.patches.row(key)
      }
    }

    prove every patch in earlier { later.has(patch) }
    prove every patch in later { earlier.has(patch) }
    same_members_sorted(earlier, later, (a, b) => comes_before(a, b))
  }
}
