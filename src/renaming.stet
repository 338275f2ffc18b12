// Moves a survey to another name.
part of state

// Moves a finished survey and all of its patches to a name that's free.
pub fn State.rename(edit self, from: Name, to: Name) {
  claim if (old self).is_valid() { @is_valid() and @only_refines(old self) } by {
    if succeeds and (old self).is_valid() { moving_keeps_state_valid(old self, self, from, to) }
  }

  claim if not (old @surveys).has(from) {
    fails Rejection.missing
  } else if (old @surveys).has(to) {
    fails Rejection.exists
  } else if (old @surveys).row(from)?.is_complete() == false {
    fails Rejection.incomplete
  } else {
    succeeds
  }

  claim if fails { identical(self, old self) }
  claim if succeeds and (old self).is_valid() { @has_moved(old self, from, to) }

  // Every unfinished upload is left under the name that its launch knows, just as it was.
  claim every name: Name {
    if (old @surveys).row(name) is some(survey) and not survey.is_complete() {
      @surveys.row(name) == survey and every key: PatchKey {
        key.0 != name or @patches.row(key) == (old @patches).row(key)
      }
    }
  }

  survey = @survey(from)
  if @surveys.has(to) { fail Rejection.exists }
  if not survey.is_complete() { fail Rejection.incomplete }
  keys = @patches.keys_in(:under(from))
  for done, key in keys {
    invariant every other: PatchKey {
      @patches.row(other)
        == if keys[..done].has(other) {
          none
        } else if other.0 == to and keys[..done].has((from, other.1, other.2)) {
          (old @patches).row((from, other.1, other.2))
        } else {
          (old @patches).row(other)
        }
    }

    patch = @patches.get(key) else panic("the key was just listed")
    @patches.remove(key)
    @patches.put((to, key.1, key.2), patch)
  }

  @surveys.remove(from)
  @surveys.insert(to, survey)
  prove if (old self).is_valid() { @has_moved(old self, from, to) }
}

// Returns whether all that `from` had is now under `to`, and nothing else has changed.
spec fn State.has_moved(self, before: State, from: Name, to: Name) -> Bool {
  (every name: Name {
    @surveys.row(name)
      == if name == from {
        none
      } else {
        before.surveys.row(if name == to { from } else { name })
      }
  })
    and every key: PatchKey {
      @patches.row(key)
        == if key.0 == from {
          none
        } else {
          before.patches.row(if key.0 == to { (from, key.1, key.2) } else { key })
        }
    }
}
