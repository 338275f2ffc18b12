// Uploads that are cut off by the link, silence, a shutdown, a crash or the disk.
import server/scenarios { checkpoint, close, power_loss, send_sigterm, start, wait, write_bytes }
import ../launch/seabed { Seabed }
import ./helpers {
  announce, begin, begin_with_question, expect_grid, finish, news, play_round, resume, send,
  sign_in_staff, with_server,
}
import ./seabeds { small_bar }

with scenarios

test "a piece that's cut off by the link isn't taken for a whole one" {
  with_server(() => {
    seabed = Seabed.parse("4 5 66\n")
    _ = begin("launch", seabed)
    _ = write_bytes("launch", "4 5 6", 1s)
    close("launch")

    sign_in_staff("ann")
    expect send("ann", "ASK bar 4 0,0 2,0") == "OPEN 0,0 1,0 2,0"
    expect resume("again", seabed) == "DONE"
    expect_grid("ann", seabed)
  })
}

test "a connection that's silent for five minutes is closed with no ERR, unless it's watching" {
  with_server(() => {
    seabed = Seabed.parse("100 10 100\n")
    expect announce("launch", seabed.header("slow")) == "NEED overview"
    for name in ["ann", "bo"] { sign_in_staff(name) }

    expect send("ann", "WATCH slow 50 0,0 2,0") == "UNDECIDED"
    wait(290s)
    for silent in ["launch", "bo"] { expect not write_bytes(silent, "", 100ms).is_closed() }

    wait(20s)
    for silent in ["launch", "bo"] {
      reply = write_bytes(silent, "", 100ms)
      expect reply.bytes() == "" and reply.is_closed()
    }

    wait(1m)
    expect finish("again", seabed, announce("again", seabed.header("slow"))) == "DONE"
    expect news("ann") == "BARRIER 1,0\nCOMPLETE"
  })
}

// The listener gives a piece that has begun until its shutdown timeout.
test "a shutdown doesn't wait for a watcher, and only briefly for a piece that has begun" {
  with_server(() => {
    (sent_so_far, limit_ms) = each(("", 1000), ("1..21/", 4000))
    _ = begin_with_question(small_bar(), "WATCH bar 20 69,0 71,0")
    _ = write_bytes("launch", sent_so_far, 1s)
    since = checkpoint()
    send_sigterm()
    expect since.exit_codes() == [0]
    expect checkpoint().at - since.at < limit_ms
  })
}

// This runs many times, each with a different fault inside `simulate`: a crash, a power loss, a
// full disk or a failed sync, at each write and sync in turn.
test "whatever fails, a confirmed piece is kept and the upload can be finished" {
  set_time_limit(120s)
  with_server(() => {
    var need = announce("launch", small_bar().header("bar")), confirmed = List<Text>()
    sign_in_staff("ann")
    expect send("ann", "ASK bar 20 69,0 71,0") == "UNDECIDED"
    simulate(() => {
      while need.starts_with("NEED ") {
        next = play_round("launch", small_bar(), need)
        if next.starts_with("NEED ") or next == "DONE" { confirmed.push(need) }
        need = next
      }
    })

    need = announce("again", small_bar().header("bar"))
    while need.starts_with("NEED ") {
      expect not confirmed.has(need)
      need = play_round("again", small_bar(), need)
    }

    expect need == "DONE"
    power_loss()
    start([])
    sign_in_staff("bo")
    expect_grid("bo", small_bar())
  })
}
