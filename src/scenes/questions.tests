// What staff are told when they ask, and how an undecided question steers the upload.
import tasks
import server/scenarios { power_loss, set_disk_fault, start, wait, write_bytes }
import ../launch/seabed { Seabed }
import ./helpers {
  along_row, announce, begin, begin_with_question, expect_grid, finish, news, play_round, send,
  sign_in_launch, sign_in_staff, with_server,
}
import ./seabeds { bar_with_passage, slope, with_depth }

with scenarios

// ## Answers

test "the overview alone can show a route or a barrier" {
  with_server(() => {
    need = announce("launch", slope().header("bar"))
    sign_in_staff("ann")
    expect send("ann", "ASK bar 208 0,3 191,3") == "UNDECIDED"

    _ = play_round("launch", slope(), need)
    expect send("ann", "ASK bar 208 0,3 191,3") == "OPEN {along_row(3, 192)}"
    expect send("ann", "ASK bar 209 0,3 191,3") == "UNDECIDED"
    expect send("ann", "ASK bar 273 0,3 191,3") == "BARRIER 191,3"
  })
}

test "a gap in the survey is never crossed, however little depth is required" {
  with_server(() => {
    seabed = Seabed.parse("9 ? 9\n9 9 ?\n")
    need = begin("launch", seabed)
    sign_in_staff("ann")
    expect send("ann", "ASK bar -2147483648 0,0 2,0") == "UNDECIDED"
    expect finish("launch", seabed, need) == "DONE"
    expect send("ann", "ASK bar -2147483648 0,0 2,0") == "BARRIER 1,0 2,1"
  })
}

test "a question has to be about cells of a survey" {
  with_server(() => {
    _ = begin("launch", slope())
    sign_in_staff("ann")
    expect send("ann", "ASK other 5 0,0 1,1") == "ERR missing"
    for end in ["192,0", "0,64", "-1,0", "9223372036854775807,0"] {
      expect send("ann", "ASK bar 5 0,0 {end}") == "ERR outside"
      expect send("ann", "ASK bar 5 {end} 0,0") == "ERR outside"
    }

    expect send("ann", "ASK bar 5.5 0,0 1,1") == "ERR bad"
  })
}

// ## Steering

test "a question is settled by the squares along the bar, and then the rest is collected" {
  with_server(() => {
    (required, expected) = each(
      (30, "OPEN {along_row(20, 181)}"),
      (31, "BARRIER {List.filled_by(64, y => "100,{y}").join(" ")}"),
    )
    ask = "ASK bar {required} 0,20 180,20"
    var need = begin_with_question(bar_with_passage(), ask), requests = List<Text>()
    expect need == "NEED quarters:64,0,64,64"
    while send("ann", ask) == "UNDECIDED" {
      for request in need.trim_prefix("NEED ").words() { requests.push(request) }
      need = play_round("launch", bar_with_passage(), need)
    }

    expect send("ann", ask) == expected
    expect requests
      .filter(request => request.starts_with("cells:"))
      .all(request => request.starts_with("cells:96,") and request.ends_with(",8,8"))

    expect need == "NEED cells:192,0,64,64"
    expect finish("launch", bar_with_passage(), need) == "DONE"
    expect_grid("ann", bar_with_passage())
  })
}

test "flat quarters are filled in, and only the undecided one's cells are requested" {
  with_server(() => {
    edge = Seabed.filled_by(9, 9, (x, y) => if (x, y) == (8, 8) { 10 } else { 100 })
    ask = "ASK edge 50 0,0 8,7"
    expect announce("launch", "UPLOAD edge 9 9 38f173945168389a") == "NEED overview"
    sign_in_staff("ann")
    expect send("ann", ask) == "UNDECIDED"

    expect play_round("launch", edge, "NEED overview") == "NEED quarters:0,0,9,9"
    expect play_round("launch", edge, "NEED quarters:0,0,9,9") == "NEED cells:5,5,4,4"
    expect send("ann", "SURVEYS") == "SURVEYS 1\nedge 9 9 65"
    expect play_round("launch", edge, "NEED cells:5,5,4,4") == "DONE"
    expect send("ann", ask).starts_with("OPEN 0,0 ")
  })
}

test "the oldest undecided question steers first" {
  with_server(() => {
    at_bar = ("ASK bar 30 0,20 180,20", "NEED quarters:64,0,64,64")
    at_bank = ("ASK bar 30 180,20 240,20", "NEED quarters:192,0,64,64")
    ((older, expected), (newer, _)) = each((at_bar, at_bank), (at_bank, at_bar))
    _ = begin_with_question(bar_with_passage(), older)
    expect send("ann", newer) == "UNDECIDED"
    expect announce("again", bar_with_passage().header("bar")) == expected
  })
}

test "a question still steers the upload after a restart" {
  with_server(() => {
    _ = begin_with_question(bar_with_passage(), "ASK bar 30 0,20 180,20")
    power_loss()
    start([])
    expect announce("again", bar_with_passage().header("bar")) == "NEED quarters:64,0,64,64"
  })
}

test "refused quarters don't hold up the rest, and only the square's cells can clear it" {
  with_server(() => {
    need = begin_with_question(bar_with_passage(), "ASK bar 30 0,20 180,20")
    expect play_round("launch", with_depth(bar_with_passage(), 100, 3, 9), need)
      == "REFUSED 64,0,64,64\nNEED cells:192,0,64,64"
    expect announce("again", bar_with_passage().header("bar")) == "NEED cells:64,0,64,64"
  })
}

test "a question that waited on a refused square steers again once the dispute is gone" {
  with_server(() => {
    ask = "ASK bar 30 0,20 180,20"
    need = begin_with_question(bar_with_passage(), ask)
    expect play_round("launch", with_depth(bar_with_passage(), 100, 3, 9), need)
      == "REFUSED 64,0,64,64\nNEED cells:192,0,64,64"

    expect send("ann", "DROP bar") == "OK"
    _ = begin("other", bar_with_passage())
    expect send("ann", ask) == "UNDECIDED"
    expect play_round("launch", bar_with_passage(), "NEED cells:192,0,64,64") == need
  })
}

test "a question steers around refused squares, however many there are" {
  with_server(() => {
    // A bar runs through five large squares, and the shallowest water is somewhere else.
    seabed = Seabed.filled_by(194, 320, (x, y) => if x == 100 {
      10
    } else if (x, y) == (193, 0) {
      1
    } else {
      50
    })

    need = begin_with_question(seabed, "ASK bar 30 0,0 128,0")
    expect need == "NEED {[0, 64, 128, 192].map(y => "quarters:64,{y},64,64").join(" ")}"

    said = send("launch", (seabed.reply(need) else "").replace("10..", "11.."))
    expect said.count("REFUSED") == 4
    expect said.lines().last() == "NEED quarters:64,256,64,64"
  })
}

// ## Room for questions

test "a survey has room for 64 undecided questions, and a settled one frees its place" {
  with_server(() => {
    need = begin_with_question(slope(), "ASK bar 209 0,0 191,0")
    for y in 1..64 { expect send("ann", "ASK bar 209 0,0 191,{y}") == "UNDECIDED" }

    expect send("ann", "ASK bar 209 0,0 191,0") == "UNDECIDED"
    expect send("ann", "ASK bar 350 0,0 1,1") == "ERR full"

    var said = need
    while send("ann", "ASK bar 209 0,0 191,0") == "UNDECIDED" {
      said = play_round("launch", slope(), said)
    }

    expect send("ann", "ASK bar 350 0,0 1,1") == "UNDECIDED"
  })
}

test "settled questions leave room, even while an older one is still undecided" {
  with_server(() => {
    need = begin_with_question(slope(), "ASK bar 209 0,0 191,0")
    for y in 1..64 { expect send("ann", "ASK bar 220 0,0 130,{y}") == "UNDECIDED" }

    _ = play_round("launch", slope(), need)
    expect send("ann", "ASK bar 220 0,0 130,63").starts_with("OPEN ")
    expect send("ann", "ASK bar 350 0,0 1,1") == "UNDECIDED"
  })
}

test "a question gets ERR full just when 64 others are undecided" {
  set_time_limit(120s)
  with_server(() => {
    // The overview settles the questions at these places in the line, one way or the other.
    settled = each<List<Int>>([], [0], [1], [63], [0, 20, 21, 62])
    (command, required) = each(("ASK", 100), ("WATCH", 500))
    need = announce("launch", slope().header("bar"))
    sign_in_staff("ann")
    for y in 0..64 {
      expect send("ann", "ASK bar {if settled.has(y) { required } else { 209 }} 0,0 191,{y}")
        == "UNDECIDED"
    }

    _ = play_round("launch", slope(), need)
    for y in 0..=settled.size {
      sign_in_staff("bo-{y}")
      expect send("bo-{y}", "{command} bar 350 0,0 1,{y}")
        == if y < settled.size { "UNDECIDED" } else { "ERR full" }
    }
  })
}

test "several staff can take the places of settled questions at once" {
  with_server(() => {
    need = begin_with_question(slope(), "ASK bar 209 0,0 191,0")
    for y in 1..64 { expect send("ann", "ASK bar 220 0,0 130,{y}") == "UNDECIDED" }

    _ = play_round("launch", slope(), need)
    for y in 0..3 { sign_in_staff("bo-{y}") }

    expect tasks.map_index(3, y => send("bo-{y}", "ASK bar 350 0,0 1,{y}"))
      == ["UNDECIDED", "UNDECIDED", "UNDECIDED"]
  })
}

// ## Forgetting a settled question

// On a slow disk, one connection settles a question, and another's false piece reopens it. Staff
// ask again after `pause`. Returns what they're told, and what a launch is asked for afterward.
fn settle_and_reopen(pause: Duration) -> (Text, Text) {
  seabed = Seabed.filled_by(130, 1, (x, _) => if x == 100 { none } else { i32(5 + x) })
  ask = "ASK bar 5 0,0 64,0"
  expect begin("old", seabed).starts_with("NEED cells:0,0,64,1 ")
  sign_in_staff("ann")
  expect send("ann", ask) == "UNDECIDED"
  need = announce("new", seabed.header("bar"))
  expect need == "NEED cells:64,0,64,1"

  set_disk_fault(:slow(1s))
  _ = write_bytes("new", "{seabed.reply(need) else ""}\n", 100ms)
  _ = write_bytes("old", "{with_depth(seabed, 9, 0, 1).piece("cells:0,0,64,1") else ""}\n", 100ms)
  wait(pause)
  answer = send("ann", ask)
  set_disk_fault(:ok)
  wait(10s)
  (answer, announce("again", seabed.header("bar")))
}

test "a question that's reopened while it's being forgotten still steers" {
  with_server(() => {
    expect settle_and_reopen(0ms) == ("UNDECIDED", "NEED cells:0,0,64,1")
  })
}

test "an UNDECIDED always steers, wherever it falls among the saves" {
  with_server(() => {
    (answer, need) = settle_and_reopen(each(0..16) * 250ms)
    expect (answer == "UNDECIDED") == (need == "NEED cells:0,0,64,1")
  })
}

// On a slow disk, the old launch finds the question settled, and gets to forget it only after the
// same grid has taken the name and the question has been asked again.
test "a question that's settled in one survey isn't forgotten in the next to have its name" {
  with_server(() => {
    ask = "ASK bar 350 0,0 1,1"
    need = play_round("old", slope(), play_round("old", slope(), begin("old", slope())))
    sign_in_launch("new")
    for name in ["ann", "bo", "cy"] { sign_in_staff(name) }

    set_disk_fault(:slow(1s))
    _ = write_bytes("ann", "{ask}\n", 100ms)
    _ = write_bytes("old", "{slope().reply(need) else ""}\n", 100ms)
    _ = write_bytes("bo", "{each("RENAME bar dec", "DROP bar")}\n", 100ms)
    _ = write_bytes("new", "{slope().header("bar")}\n", 100ms)
    _ = write_bytes("cy", "{ask}\n", 100ms)
    wait(10s)
    set_disk_fault(:ok)

    expect [news("bo"), news("new"), news("cy")] == ["OK", "NEED overview", "UNDECIDED"]
    expect play_round("new", slope(), "NEED overview") == "NEED quarters:0,0,64,64"
  })
}
