// The steps that the scenes share. A scene runs the real main on a simulated network, disk and
// clock. Its survey is called "bar", unless it gives another name.
import server/scenarios { close, wait, write_bytes }
import ../launch/seabed { Seabed }
import ../main

pub const launch_token = "the-launch-s-own-token"
pub const staff_token = "the-harbor-office-s-token"

// `launches` and `staff` are the server's two variables of tokens.
pub fn with_server(
  launches: Str = "petrel:{launch_token}",
  staff: Str = "ann:{staff_token}",
  autostart: Bool = true,
  scenario: fn(),
) {
  tokens = ["LAUNCH_TOKENS={launches}", "STAFF_TOKENS={staff}"]
  settings = ["--listen", "127.0.0.1:8090", tokens[0], tokens[1]]
  scenarios.run(main.main, autostart, settings, scenario)
}

// ## Any connection

// Sends a line on the named connection, which stays open, and returns what comes back.
pub fn send(connection: Str, line: Str) -> Text {
  write_bytes(connection, "{line}\n", 10s).bytes().utf8_lossy().trim_end()
}

// Returns what has been sent to a connection a second from now.
pub fn news(connection: Str) -> Text {
  wait(1s)
  write_bytes(connection, "", 100ms).bytes().utf8_lossy().trim_end()
}

// ## Launches

pub fn sign_in_launch(connection: Str) { expect send(connection, "LAUNCH {launch_token}") == "OK" }

// Signs in as a launch, and sends a header.
pub fn announce(connection: Str, header: Str) -> Text {
  sign_in_launch(connection)
  send(connection, header)
}

// Answers one round's requests, and returns what the server says next.
pub fn play_round(connection: Str, seabed: Seabed, need: Str) -> Text {
  send(connection, seabed.reply(need) else panic("not a request: {need}"))
}

// Answers requests until they stop, and returns the server's last words.
pub fn finish(connection: Str, seabed: Seabed, need: Str) -> Text {
  var said = copy need
  while said.starts_with("NEED ") { said = play_round(connection, seabed, said) }

  said
}

// Announces the survey "bar" and sends its overview. Returns the next request.
pub fn begin(connection: Str, seabed: Seabed) -> Text {
  play_round(connection, seabed, announce(connection, seabed.header("bar")))
}

// Connects again, and answers requests until they stop. Returns the server's last words.
pub fn resume(connection: Str, seabed: Seabed) -> Text {
  finish(connection, seabed, announce(connection, seabed.header("bar")))
}

// Uploads all of a new survey.
pub fn upload_whole(seabed: Seabed, name: Str = "bar") {
  expect announce("launch", seabed.header(name)) == "NEED overview"
  expect finish("launch", seabed, "NEED overview") == "DONE"
  close("launch")
}

// ## Overviews, true and false

pub fn overview_of(seabed: Seabed) -> Text { seabed.piece("overview") else panic("it has one") }

// The checksum doesn't cover a summary's extremes, so this passes with any `span`, such as "8..9".
pub fn overview_with_span(seabed: Seabed, span: Str) -> Text {
  [summary] = overview_of(seabed).words().list() else panic("the seabed has one large square")
  "{span}/{summary.cut('/').1 else panic("a summary has a checksum")}"
}

// A sum doesn't depend on its order, so this passes too.
pub fn swapped_overview(seabed: Seabed) -> Text {
  overview_of(seabed).words().list().reversed().join(" ")
}

// Announces the survey and sends this overview. Returns the next request.
pub fn begin_with_overview(connection: Str, seabed: Seabed, overview: Str) -> Text {
  expect announce(connection, seabed.header("bar")) == "NEED overview"
  send(connection, overview)
}

// ## Staff

pub fn sign_in_staff(connection: Str) { expect send(connection, "STAFF {staff_token}") == "OK" }

// Signs in staff, and has them ask a question before the overview. Returns the request after it.
pub fn begin_with_question(seabed: Seabed, ask: Str) -> Text {
  need = announce("launch", seabed.header("bar"))
  sign_in_staff("ann")
  expect send("ann", ask) == "UNDECIDED"
  play_round("launch", seabed, need)
}

pub fn expect_grid(connection: Str, seabed: Seabed, name: Str = "bar") {
  expect send(connection, "GRID {name}") == "GRID {seabed.width} {seabed.height}\n{seabed.text()}"
}

// Returns the words for the cells of a row, from the left edge.
pub fn along_row(y: Int, width: Size) -> Text { List.filled_by(width, x => "{x},{y}").join(" ") }
