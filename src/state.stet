// The stored surveys: their tables, and how one is found, announced and dropped. The other changes
// are in this module's parts. Nothing here waits.
import server/saved_state
import server/store
import ./answer { Question }
import ./export
import ./grid { Cell, Grid, Square, are_apart }
import ./original { Seabed }
import ./patch {
  Patch, are_in_order, are_laid_out, are_plausible, patches_of_overview, true_cells_are_accepted,
  true_overview_is_accepted, true_patch_allows_the_original, true_quarters_are_accepted,
}
import ./rejection { Rejection }
import ./summary as summaries { Depth, Sounding, Summary }

part pieces, questions, renaming
part honest, valid, proofs/count, proofs/renaming, proofs/state

const max_surveys = 32

pub type Name = Text where 1 <= it.size <= 64 and it.bytes.all(byte => is_name_byte(byte))

fn is_name_byte(byte: u8) -> Bool { byte is 'a'..='z' | '0'..='9' | '-' }

// What a launch says about its grid before it sends any of it.
pub data Header { name: Name, grid: Grid, checksum: u64 }

pub type Request = overview | quarters(Square) | cells(Square)

pub type Piece =
  | overview(List<Summary>)
  | quarters(Square, List<Summary>)
  | cells(Square, List<Sounding>)

pub data Survey {
  grid: Grid,
  checksum: u64,
  serial: Size = 0,  // tells apart uploads of one grid that have had the same name
  filled_cells: Size = 0,
  pieces: Size = 0,                // how many were accepted, the first being the overview
  disputes: Size = 0,              // how many squares have ever been disputed
  questions: List<Question> = [],  // those that steer the upload, oldest first
}

// The survey's name, and the y and x of the patch's top left cell.
type PatchKey = (Name, Int, Int)

// The patches whose cells have yet to arrive, by their shallowest depth.
pub data PatchIndexes { unfilled: store.Index<(Name, Depth)> }

pub PatchIndexes is store.Indexes<PatchKey, Patch> {
  fn add_keys(edit self, key: PatchKey, patch: Patch) {
    if not patch.is_filled() and patch.summary.span is some(span) {
      @unfilled.add((key.0, span.shallowest))
    }
  }
}

pub type State {
  pub readonly surveys: store.Table<Name, Survey> = store.Table(max_rows: max_surveys),
  pub readonly patches: store.Table<PatchKey, Patch, store.InMemory, PatchIndexes> = store.Table(),
  last_serial: Size = 0,
}

pub State is store.Tables

pub const database = saved_state.Database<State>.new()

pub fn State.new() -> State { State {} }

pub State is saved_state.Stored {
  // This runs after every change, and nothing is saved if a rule is broken.
  fn rules(before: State, after: State, edit tx: saved_state.Tx) {
    depths_are_fixed = after.patches.all_changes(
      before.patches,
      (key, earlier, _) => earlier?.is_filled() != true or not after.surveys.has(key.0),
    )
    tx.guard_rule("a depth that has arrived never changes", depths_are_fixed)

    disputes_stand = after.patches.all_changes(before.patches, (key, earlier, later) => {
      patch = earlier else return true
      if patch.detail is not :disputed or not after.surveys.has(key.0) { return true }
      later is some(next)
        and next.is_filled()
        and next.square == patch.square
        and next.summary == patch.summary
    })

    tx.guard_rule("only its cells clear a disputed square", disputes_stand)

    // These never run, and are proved of every change. Only a test can skip them.
    if not tx.skips_proof {
      proved require if before.is_valid() { after.is_valid() }
      proved require if before.is_valid() { after.only_refines(before) }
      proved require if before.is_valid() { depths_are_fixed }
      proved require if before.is_valid() { disputes_stand }
    }
  }
}

pub fn Survey.has_overview(self) -> Bool { @pieces > 0 }

pub fn Survey.is_complete(self) -> Bool { @filled_cells == @grid.area() }

pub fn Survey.has_header(self, header: Header) -> Bool {
  @grid == header.grid and @checksum == header.checksum
}

// ## Finding a survey and its patches

pub fn State.survey(self, name: Name) -> Survey { @surveys.get(name) else fail Rejection.missing }

// Fails if the name now belongs to some other grid.
pub fn State.survey_of(self, header: Header) -> Survey {
  survey = @survey(header.name)
  if not survey.has_header(header) { fail Rejection.missing }
  survey
}

fn key_of(name: Name, square: Square) -> PatchKey { (name, square.y, square.x) }

// Returns the patch for exactly this square. There's none once the square has been split, or while
// it has no summary of its own.
fn State.patch(self, name: Name, square: Square) -> Patch? {
  claim (result is not none) == (@patches.row(key_of(name, square))?.square == square)
  claim result is none or result == @patches.row(key_of(name, square))

  patch = try @patches.get(key_of(name, square))
  if patch.square == square { patch } else { none }
}

pub fn State.is_disputed(self, name: Name, square: Square) -> Bool {
  @patch(name, square)?.detail is some(:disputed)
}

// The patches come in order of their top rows. Their cells are shared, not copied.
fn State.patches_of(self, name: Name) -> List<Patch> {
  claim @has_just(name, result)
  claim if @is_valid() {
    result.strictly_sorted((a, b) => comes_before(a, b))
      and are_in_order(result)
      and are_apart(result.map(patch => patch.square))
  }

  // This takes the keys too, since the proof gets the patches' order from them.
  rows = @patches.all().under(name).to_list()
  found = rows.map(((_, patch)) => patch)
  prove every i, patch in found { rows[i].0.0 == name and @patches.row(rows[i].0) == patch }
  prove if @is_valid() {
    every i, patch in found { rows[i].0 == key_of(name, patch.square) }
  }

  found
}

// Returns all that a grid or an answer is worked out from.
pub fn State.snapshot(self, name: Name) -> (Survey, List<Patch>) {
  claim succeeds == @surveys.has(name)
  claim if succeeds { @surveys.row(name) == result.0 and @has_just(name, result.1) }
  claim if succeeds and @is_valid() and result.0.has_overview() {
    are_laid_out(result.0.grid, result.1)
  }

  claim if succeeds and @is_valid() { result.1.strictly_sorted((a, b) => comes_before(a, b)) }

  // A survey counts as complete exactly when the cells of every patch have arrived.
  claim if succeeds and @is_valid() {
    result.0.is_complete()
      == (result.0.has_overview() and every patch in result.1 { patch.is_filled() })
  } by {
    complete_when_all_filled(self, name, result.0)
  }

  (@survey(name), @patches_of(name))
}

spec fn comes_before(a: Patch, b: Patch) -> Bool {
  a.square.y < b.square.y or (a.square.y == b.square.y and a.square.x < b.square.x)
}

// ## Adding and removing a survey

// Starts a survey, unless the launch is resuming one.
pub fn State.announce(edit self, header: Header) {
  claim if (old self).is_valid() { @is_valid() and @only_refines(old self) }
  claim identical(@patches, old @patches)
  claim if succeeds { @surveys.row(header.name)?.has_header(header) == true }

  // A launch can always resume its own grid, and that loses nothing.
  claim if (old @surveys).row(header.name) is some(survey) {
    identical(self, old self)
      and succeeds == (survey.grid == header.grid and survey.checksum == header.checksum)
  }

  if @surveys.get(header.name) is some(survey) {
    if not survey.has_header(header) { fail Rejection.exists }
    return
  }

  if @surveys.size() >= max_surveys { fail Rejection.full }
  @last_serial += 1
  @surveys.insert(header.name, Survey {
    grid: header.grid,
    checksum: header.checksum,
    serial: @last_serial,
  })
}

pub fn State.drop(edit self, name: Name) {
  claim if (old self).is_valid() { @is_valid() and @only_refines(old self) }
  claim succeeds == (old @surveys).has(name) and not @surveys.has(name)
  claim every key: PatchKey {
    key.0 == name or @patches.row(key) == (old @patches).row(key)
  }

  if not @surveys.has(name) { fail Rejection.missing }
  @surveys.remove(name)
  _ = @patches.remove_range(:under(name))
}
