// These tests run the real main on a simulated network, disk and clock.
import server/scenarios { power_loss, start, write_bytes }

with scenarios

const launch_token = "the-launch-s-own-token"
const staff_token = "the-harbor-office-s-token"

fn with_server(scenario: fn()) {
  tokens = ["LAUNCH_TOKENS=petrel:{launch_token}", "STAFF_TOKENS=ann:{staff_token}"]
  scenarios.run(main, settings: ["--listen", "127.0.0.1:8090", tokens[0], tokens[1]], scenario)
}

// Sends a line on the named connection, which stays open, and returns what comes back.
fn send(connection: Str, line: Str) -> Text {
  write_bytes(connection, "{line}\n", 10s).bytes().utf8_lossy().trim_end()
}

// Signs in as a launch, and sends a header.
fn announce(connection: Str, header: Str) -> Text {
  expect send(connection, "LAUNCH {launch_token}") == "OK"
  send(connection, header)
}

test "a token only works for its own role, and nothing runs without one" {
  with_server(() => {
    (greeting, error) = each(
      ("LAUNCH {staff_token}", "ERR denied\n"),
      ("STAFF {launch_token}", "ERR denied\n"),
      ("HELLO", "ERR bad\n"),
    )
    reply = write_bytes("stranger", "{greeting}\nUPLOAD bar 1 1 00000000000000ff\n", 10s)
    expect reply.bytes() == error
    expect reply.is_closed()
    expect announce("launch", "UPLOAD bar 2 2 00000000000000ff") == "NEED overview"
  })
}

test "a name belongs to the grid that first used it, even after a power failure" {
  with_server(() => {
    expect announce("first", "UPLOAD bar 100 70 00000000000000ff") == "NEED overview"

    power_loss()
    start([])
    expect announce("other size", "UPLOAD bar 100 71 00000000000000ff") == "ERR exists"
    expect announce("other depths", "UPLOAD bar 100 70 00000000000000fe") == "ERR exists"
    expect announce("same", "UPLOAD bar 100 70 00000000000000ff") == "NEED overview"
  })
}

test "a malformed header is rejected" {
  with_server(() => {
    header = each(
      "UPLOAD bar 0 70 00000000000000ff",
      "UPLOAD bar 100 2049 00000000000000ff",
      "UPLOAD Bar! 100 70 00000000000000ff",
      "UPLOAD bar 100 70 ff",
      "UPLOAD bar 100 70",
    )
    expect announce("launch", header) == "ERR bad"
  })
}

test "there's room for 32 surveys" {
  with_server(() => {
    for i in 0..32 {
      expect announce("{i}", "UPLOAD bar-{i} 1 1 00000000000000ff") == "NEED overview"
    }

    expect announce("late", "UPLOAD late 1 1 00000000000000ff") == "ERR full"
  })
}
