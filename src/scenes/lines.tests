// How lines are read, and when their replies are sent.
import server/scenarios { set_disk_fault, write_bytes, write_bytes_until }
import ../launch/seabed { Seabed }
import ./helpers { begin, launch_token, overview_of, staff_token, with_server }
import ./seabeds { december, with_depth }

with scenarios

// ## Lines that are sent together

// Returns what comes back before a slow disk has saved anything.
fn send_on_slow_disk(connection: Str, lines: [Str]) -> Text {
  set_disk_fault(:slow(5s))
  reply = write_bytes_until(connection, "{lines.join("\n")}\n", 1s, _ => false)
  reply.bytes().utf8_lossy().trim_end()
}

test "staff's reply doesn't wait for the slow command behind it" {
  with_server(() => {
    _ = begin("launch", december())
    (command, reply) = each(
      ("ASK bar 99 0,0 2,0", "BARRIER 0,0"),
      ("WATCH bar 99 0,0 2,0", "BARRIER 0,0\nSTOPPED"),
      ("WIDEST bar 50 0,0 2,0", "WIDEST 0 1"),
      ("SURVEYS", "SURVEYS 1\nbar 3 2 0"),
      ("GRID quay", "ERR missing"),
    )
    expect send_on_slow_disk("ann", ["STAFF {staff_token}", command, "DROP bar"]) == "OK\n{reply}"
  })
}

test "a launch's OK, NEED and REFUSED don't wait for the lines behind them" {
  with_server(() => {
    seabed = Seabed.filled_by(128, 1, (x, _) => i32(5 + x % 2))
    pieces = with_depth(seabed, 0, 0, 1).reply("NEED cells:0,0,64,1 cells:64,0,64,1") else ""
    lines = ["LAUNCH {launch_token}", seabed.header("bar"), overview_of(seabed), pieces]
    expect send_on_slow_disk("launch", lines) == "OK"

    // Each of these follows a save.
    for reply in ["NEED overview", "NEED cells:0,0,64,1 cells:64,0,64,1", "REFUSED 0,0,64,1"] {
      expect write_bytes("launch", "", 10s).bytes() == "{reply}\n"
    }
  })
}
