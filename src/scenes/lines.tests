// How lines are read, and when their replies are sent.
import server/scenarios { set_disk_fault, write_bytes, write_bytes_until }
import ../launch/seabed { Seabed }
import ./helpers {
  begin, launch_token, overview_of, send, sign_in_staff, staff_token, upload_whole, with_server,
}
import ./seabeds { december, with_depth }

with scenarios

test "lines may end in CRLF, and words may have any spaces and tabs between them" {
  with_server(() => {
    expect send("ann", "STAFF {staff_token}\r") == "OK"
    expect send("ann", "SURVEYS\r") == "SURVEYS 0"
    expect send("launch", "LAUNCH {launch_token}\r") == "OK"
    expect send("launch", "UPLOAD tiny 3 2 7DB2FBD5B40EA2F5\r") == "NEED overview"
    expect send("launch", "31..92?/7DB2FBD5B40EA2F5\r") == "NEED cells:0,0,3,2"
    expect send("launch", "90  31\t80 92 55 ? \r") == "DONE"
    expect send("ann", "GRID tiny\r") == "GRID 3 2\n90 31 80\n92 55 ?"
  })
}

test "a command that's over 256 bytes, empty or in lower case ends the connection" {
  with_server(() => {
    upload_whole(december(), "tiny")
    sign_in_staff("ann")
    ask = "ASK tiny 55 0,0 1,1"
    expect send("ann", ask.pad_end(256)) == "OPEN 0,0 0,1 1,1"

    reply = write_bytes("ann", "{each<Text>(ask.pad_end(257), "", ask.lower_ascii())}\n", 10s)
    expect reply.bytes() == "ERR bad\n" and reply.is_closed()
  })
}

// ## Lines that are sent together

// Returns what comes back before a slow disk has saved anything.
fn send_on_slow_disk(connection: Str, lines: [Str]) -> Text {
  set_disk_fault(:slow(5s))
  reply = write_bytes_until(connection, "{lines.join("\n")}\n", 1s, _ => false)
  reply.bytes().utf8_lossy().trim_end()
}

test "staff's reply doesn't wait for the slow command behind it" {
  with_server(() => {
    _ = begin("launch", december())
    (command, reply) = each(
      ("ASK bar 99 0,0 2,0", "BARRIER 0,0"),
      ("WATCH bar 99 0,0 2,0", "BARRIER 0,0\nSTOPPED"),
      ("WIDEST bar 50 0,0 2,0", "WIDEST 0 1"),
      ("SURVEYS", "SURVEYS 1\nbar 3 2 0"),
      ("GRID quay", "ERR missing"),
    )
    expect send_on_slow_disk("ann", ["STAFF {staff_token}", command, "DROP bar"]) == "OK\n{reply}"
  })
}

test "a launch's OK, NEED and REFUSED don't wait for the lines behind them" {
  with_server(() => {
    seabed = Seabed.filled_by(128, 1, (x, _) => i32(5 + x % 2))
    pieces = with_depth(seabed, 0, 0, 1).reply("NEED cells:0,0,64,1 cells:64,0,64,1") else ""
    lines = ["LAUNCH {launch_token}", seabed.header("bar"), overview_of(seabed), pieces]
    expect send_on_slow_disk("launch", lines) == "OK"

    // Each of these follows a save.
    for reply in ["NEED overview", "NEED cells:0,0,64,1 cells:64,0,64,1", "REFUSED 0,0,64,1"] {
      expect write_bytes("launch", "", 10s).bytes() == "{reply}\n"
    }
  })
}
