// What a watcher hears, and when a watch ends.
import tasks
import server/scenarios { set_disk_fault, wait, write_bytes }
import ../launch/seabed { Seabed }
import ./helpers {
  along_row, announce, begin, begin_with_overview, begin_with_question, finish, launch_token, news,
  overview_with_span, play_round, send, sign_in_launch, sign_in_staff, with_server,
}
import ./seabeds { bar_with_passage, one_shoal, slope, with_depth }

with scenarios

test "a watcher hears of the route early, and then that the grid is complete" {
  with_server(() => {
    var need = begin_with_question(bar_with_passage(), "WATCH bar 30 0,20 180,20")
    wait(1h, jumps: 10)  // A slow link doesn't make a watcher idle.
    need = announce("again", bar_with_passage().header("bar"))
    while need != "NEED cells:192,0,64,64" { need = play_round("again", bar_with_passage(), need) }

    expect news("ann") == "OPEN {along_row(20, 181)}"
    expect finish("again", bar_with_passage(), need) == "DONE"
    expect news("ann") == "COMPLETE"
    expect send("ann", "WATCH bar 31 100,20 0,0") == "BARRIER 100,20\nCOMPLETE"
  })
}

test "a watch can be stopped while pieces keep arriving" {
  with_server(() => {
    seabed = Seabed.filled_by(2048, 1, (x, _) => i32(5 + x % 2))
    pieces = seabed.reply(begin("launch", seabed)) else ""
    sign_in_staff("ann")
    expect send("ann", "WATCH bar 5 0,0 0,0") == "OPEN 0,0"
    (_, heard) = tasks.all(
      () => for piece in pieces.lines() { _ = write_bytes("launch", "{piece}\n", 100ms) },
      () => write_bytes("ann", "GRID bar\n", 1s).bytes().utf8_lossy(),
    )
    expect heard == "STOPPED\nERR incomplete\n"
  })
}

test "a watch ends at the next command, or when its survey is dropped" {
  with_server(() => {
    _ = begin_with_question(slope(), "WATCH bar 209 0,5 191,5")
    wait(1s)
    expect send("ann", "SURVEYS") == "STOPPED\nSURVEYS 1\nbar 192 64 0"

    expect send("ann", "WATCH bar 209 0,5 191,5") == "UNDECIDED"
    sign_in_staff("bo")
    expect send("bo", "DROP bar") == "OK"
    expect news("ann") == "ERR missing"
  })
}

// ## Answers that are withdrawn

test "a watcher is told when a contradiction takes a route away" {
  with_server(() => {
    need = begin_with_question(slope(), "WATCH bar 100 0,5 191,5")
    expect news("ann") == "OPEN {along_row(5, 192)}"
    _ = play_round("launch", with_depth(slope(), 130, 5, 3), need)
    expect news("ann") == "UNDECIDED"

    _ = play_round("again", slope(), announce("again", slope().header("bar")))
    expect news("ann") == "OPEN {along_row(5, 192)}"
  })
}

test "a watcher is told that a route is gone, even if there's no room for the question" {
  with_server(() => {
    need = begin_with_question(slope(), "WATCH bar 100 0,5 191,5")
    expect news("ann") == "OPEN {along_row(5, 192)}"
    sign_in_staff("bo")
    for y in 0..64 { expect send("bo", "ASK bar 209 0,0 191,{y}") == "UNDECIDED" }

    _ = play_round("launch", with_depth(slope(), 130, 5, 3), need)
    expect news("ann") == "UNDECIDED\nERR full"
    expect send("ann", "WATCH bar 100 0,5 191,5") == "ERR full"
  })
}

test "a watcher is told that a route is gone, even if the question can't be saved" {
  with_server(() => {
    need = begin("launch", slope())
    sign_in_staff("ann")
    expect send("ann", "WATCH bar 100 0,5 191,5") == "OPEN {along_row(5, 192)}"
    _ = play_round("launch", with_depth(slope(), 130, 5, 3), need)
    set_disk_fault(:full)
    expect news("ann") == "UNDECIDED\nERR down"
  })
}

// ## A survey that's replaced between two searches

// Each `send` takes 100 ms, so two of them fit in the pause after a watcher's search.
test "a watcher loses a false route when its survey is dropped and at once announced again" {
  with_server(() => {
    seabed = one_shoal()
    _ = begin_with_overview("launch", seabed, overview_with_span(seabed, "8..9"))
    sign_in_staff("ann")
    sign_in_staff("bo")
    sign_in_launch("again")

    expect send("ann", "WATCH bar 8 0,0 2,0") == "OPEN 0,0 1,0 2,0"
    expect send("bo", "DROP bar") == "OK"
    expect send("again", seabed.header("bar")) == "NEED overview"
    expect news("ann") == "UNDECIDED"
  })
}

// Each state that the survey of `one_shoal` can be in: what has been sent, and what a watcher
// should then hear of a route that's 8 deep.
table Stage  | span: Str | has_cells: Bool | answer: Str {
  announced  | ""        | false           | "UNDECIDED"
  summarized | "2..9"    | false           | "UNDECIDED"
  too_deep   | "8..9"    | false           | "OPEN 0,0 1,0 2,0"
  too_shoal  | "2..7"    | false           | "BARRIER 0,0"
  disputed   | "8..9"    | true            | "UNDECIDED"
  complete   | "2..9"    | true            | "BARRIER 1,0\nCOMPLETE"
}

// Returns all of the lines that bring a new survey to this stage.
fn Stage.upload(self) -> Text {
  seabed = one_shoal()
  var lines: List<Text> = ["LAUNCH {launch_token}", seabed.header("bar")]
  if @span != "" { lines.push(overview_with_span(seabed, @span)) }
  if @has_cells { lines.push(seabed.text()) }
  lines.join("\n")
}

test "whatever a survey becomes between two searches, its watcher gets the current answer" {
  with_server(() => {
    (before, after) = (each(Stage.all.filter(stage => stage != :complete)), each(Stage.all))
    _ = send("first", before.upload())
    sign_in_staff("ann")
    sign_in_staff("bo")

    expect send("ann", "WATCH bar 8 0,0 2,0") == before.answer
    expect send("bo", "DROP bar") == "OK"
    _ = send("second", after.upload())
    expect news("ann") == if after.answer == before.answer { "" } else { after.answer }
  })
}

test "a watcher hears of a new answer at once, whatever the disk does next" {
  with_server(() => {
    (before, after) = (each(Stage.too_deep, Stage.too_shoal), each(Stage.all))
    _ = send("first", before.upload())
    sign_in_staff("ann")
    sign_in_staff("bo")
    expect send("ann", "WATCH bar 8 0,0 2,0") == before.answer
    expect send("bo", "DROP bar") == "OK"

    // This is saved just before the watcher's next search.
    _ = write_bytes("second", "{after.upload()}\n", 10ms)
    set_disk_fault(each(:full, :error, :slow(20s)), optional: true)
    expect news("ann").trim_suffix("\nERR down") == if after == before { "" } else { after.answer }
  })
}
