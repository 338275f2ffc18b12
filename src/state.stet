// The stored surveys, and the changes that can be made to them. Nothing here waits.
import server/saved_state
import server/store
import ./grid { Grid }
import ./rejection { Rejection }

const max_surveys = 32

pub type Name = Text where 1 <= it.size <= 64 and it.bytes.all(byte => is_name_byte(byte))

fn is_name_byte(byte: u8) -> Bool { byte is 'a'..='z' | '0'..='9' | '-' }

// What a launch says about its grid before it sends any of it.
pub data Header { name: Name, grid: Grid, checksum: u64 }

pub data Survey { grid: Grid, checksum: u64 }

pub type State { surveys: store.Table<Name, Survey> = store.Table(max_rows: max_surveys) }

pub State is store.Tables

pub const database = saved_state.Database<State>.new()

pub State is saved_state.Stored {
  fn rules(_before: State, _after: State, edit _tx: saved_state.Tx) {}
}

fn Survey.has_header(self, header: Header) -> Bool {
  @grid == header.grid and @checksum == header.checksum
}

// Starts a survey, unless the launch is resuming one.
pub fn State.announce(edit self, header: Header) {
  if @surveys.get(header.name) is some(survey) {
    if not survey.has_header(header) { fail Rejection.exists }
    return
  }

  if @surveys.size() >= max_surveys { fail Rejection.full }
  @surveys.insert(header.name, Survey { grid: header.grid, checksum: header.checksum })
}
