// These tests run the real main on a simulated network, disk and clock.
import server/scenarios { power_loss, start, write_bytes }

with scenarios

fn with_server(scenario: fn()) {
  scenarios.run(main, settings: ["--listen", "127.0.0.1:8090"], scenario)
}

// Sends a line on the named connection, which stays open, and returns what comes back.
fn send(connection: Str, line: Str) -> Text {
  write_bytes(connection, "{line}\n", 10s).bytes().utf8_lossy().trim_end()
}

test "a name belongs to the grid that first used it, even after a power failure" {
  with_server(() => {
    expect send("first", "UPLOAD bar 100 70 00000000000000ff") == "NEED overview"

    power_loss()
    start([])
    expect send("other size", "UPLOAD bar 100 71 00000000000000ff") == "ERR exists"
    expect send("other depths", "UPLOAD bar 100 70 00000000000000fe") == "ERR exists"
    expect send("same", "UPLOAD bar 100 70 00000000000000ff") == "NEED overview"
  })
}

test "a malformed header is rejected" {
  with_server(() => {
    header = each(
      "UPLOAD bar 0 70 00000000000000ff",
      "UPLOAD bar 100 2049 00000000000000ff",
      "UPLOAD Bar! 100 70 00000000000000ff",
      "UPLOAD bar 100 70 ff",
      "UPLOAD bar 100 70",
    )
    expect send("launch", header) == "ERR bad"
  })
}

test "there's room for 32 surveys" {
  with_server(() => {
    for i in 0..32 {
      expect send("{i}", "UPLOAD bar-{i} 1 1 00000000000000ff") == "NEED overview"
    }

    expect send("late", "UPLOAD late 1 1 00000000000000ff") == "ERR full"
  })
}
