// Ships that are wider than one cell.
import tasks
import server/scenarios { power_loss, start }
import ../launch/seabed { Seabed }
import ./helpers {
  announce, begin, begin_with_question, finish, news, play_round, resume, send, sign_in_staff,
  upload_whole, with_server,
}
import ./seabeds { slope, with_depth }

with scenarios

// Column 7 is a shoal, apart from a passage of three cells.
fn narrow_passage() -> Seabed {
  Seabed.filled_by(15, 9, (x, y) => if x == 7 and not (3 <= y <= 5) { 20 } else { 100 })
}

// Deep water, with one unsurveyed cell.
fn one_gap() -> Seabed {
  Seabed.filled_by(9, 9, (x, y) => if (x, y) == (6, 6) { none } else { 100 })
}

// There's a rock just inside the last large square, and a shallower one in the square beside that.
fn rock() -> Seabed {
  flat = Seabed.filled_by(128, 128, (_, _) => 100)
  with_depth(with_depth(flat, 100, 66, 20), 5, 120, 5)
}

// The route that stops just short of the rock's square.
fn toward_rock() -> Text { "OPEN {List.filled_by(53, i => "100,{10 + i}").join(" ")}" }

// ## Asking with a beam

test "a passage of three cells lets beam 3 through, and is a barrier to beam 4" {
  with_server(() => {
    upload_whole(narrow_passage())
    sign_in_staff("ann")
    for beam in [" 3", " 2", " 1", ""] {
      expect send("ann", "ASK bar 50 3,4 11,4{beam}")
        == "OPEN 3,4 4,4 5,4 6,4 7,4 8,4 9,4 10,4 11,4"
    }

    expect send("ann", "ASK bar 50 3,4 11,4 4") == "BARRIER 7,1 7,2 7,6 7,7"
    expect send("ann", "WATCH bar 50 3,4 11,4 4") == "BARRIER 7,1 7,2 7,6 7,7\nCOMPLETE"
  })
}

test "a wide ship goes through the middle of a passage, and has to stay in the grid" {
  with_server(() => {
    upload_whole(narrow_passage())
    sign_in_staff("ann")
    expect send("ann", "ASK bar 50 3,3 11,3") == "OPEN 3,3 4,3 5,3 6,3 7,3 8,3 9,3 10,3 11,3"
    detour = send("ann", "ASK bar 50 3,3 11,3 3")
    expect detour.starts_with("OPEN ")
      and detour.count(",") == 11
      and detour.contains(" 6,4 7,4 8,4 ")

    expect send("ann", "ASK bar 50 1,4 11,4 3")
      == "OPEN 1,4 2,4 3,4 4,4 5,4 6,4 7,4 8,4 9,4 10,4 11,4"
    for ends in ["1,4 11,4", "11,4 1,4", "3,4 13,4", "3,1 11,4", "3,4 11,7", "7,2 11,7"] {
      expect send("ann", "ASK bar 50 {ends} 4") == "ERR outside"
      expect send("ann", "WATCH bar 50 {ends} 4") == "ERR outside"
    }

    expect send("ann", "ASK bar 50 3,4 11,4 255") == "ERR outside"
  })
}

test "a beam is one whole number from 1 to 255" {
  with_server(() => {
    upload_whole(narrow_passage())
    sign_in_staff("ann")
    beam = each("0", "256", "2.5", "-1", "wide", "3 3", "18446744073709551619")
    expect send("ann", "{each("ASK", "WATCH")} bar 50 3,4 11,4 {beam}") == "ERR bad"
  })
}

test "a ship is round, and is never over an unsurveyed cell" {
  with_server(() => {
    upload_whole(one_gap())
    sign_in_staff("ann")
    expect send("ann", "ASK bar 50 4,4 4,4 4") == "OPEN 4,4"
    expect send("ann", "ASK bar 50 4,4 4,4 5") == "BARRIER 6,6"
  })
}

test "a ship that overhangs an undecided square waits for it" {
  with_server(() => {
    need = begin("launch", rock())
    sign_in_staff("ann")
    expect send("ann", "ASK bar 50 100,10 100,62 3") == toward_rock()
    expect send("ann", "ASK bar 50 100,10 100,62 4") == "UNDECIDED"

    expect finish("launch", rock(), need) == "DONE"
    expect send("ann", "ASK bar 50 100,10 100,62 7") == toward_rock()
    expect send("ann", "ASK bar 50 100,10 100,62 8") == "BARRIER 100,66"
  })
}

test "a saved question keeps its beam, and steers to a square that its center never enters" {
  with_server(() => {
    ask = "ASK bar 50 100,10 100,62 7"
    upload_whole(rock())
    sign_in_staff("ann")
    expect send("ann", "DROP bar") == "OK"
    expect announce("second", rock().header("bar")) == "NEED overview"
    expect send("ann", ask) == "UNDECIDED"

    power_loss()
    start([])
    var need = begin("third", rock())
    expect need == "NEED quarters:64,64,64,64"
    while need != "NEED cells:0,64,64,64" {
      expect not need.contains(":0,")
      need = play_round("third", rock(), need)
    }

    sign_in_staff("bo")
    expect send("bo", ask) == toward_rock()
  })
}

test "a dispute under the ship withdraws its route, and not a narrower ship's" {
  with_server(() => {
    need = begin("launch", rock())
    for (watcher, beam) in [("ann", 7), ("bo", 3)] {
      sign_in_staff(watcher)
      expect send(watcher, "WATCH bar 20 100,10 100,62 {beam}") == toward_rock()
    }

    expect play_round("launch", rock(), need) == "NEED cells:64,64,64,64"
    expect play_round("launch", with_depth(rock(), 100, 66, 3), "NEED cells:64,64,64,64")
      == "REFUSED 64,64,64,64\nERR disputed"
    expect [news("ann"), news("bo")] == ["UNDECIDED", ""]

    expect resume("again", rock()) == "DONE"
    expect [news("ann"), news("bo")] == ["{toward_rock()}\nCOMPLETE", "COMPLETE"]
  })
}

test "questions that differ only in beam each take one of the 64 places" {
  with_server(() => {
    expect announce("launch", rock().header("bar")) == "NEED overview"
    sign_in_staff("ann")
    for beam in 1..=64 {
      expect send("ann", "ASK bar 50 64,64 64,65 {beam}") == "UNDECIDED"
    }

    expect send("ann", "ASK bar 50 64,64 64,65 65") == "ERR full"
    expect send("ann", "ASK bar 50 64,64 64,65") == "UNDECIDED"
  })
}

// ## The widest ship

test "the widest ship is the one that fits the passage, or that misses the unsurveyed cell" {
  with_server(() => {
    (seabed, question, expected) = each(
      (narrow_passage(), "50 3,4 11,4", "WIDEST 3 3"),
      (narrow_passage(), "101 3,4 11,4", "WIDEST 0 0"),
      (one_gap(), "50 4,4 4,4", "WIDEST 4 4"),
    )
    upload_whole(seabed)
    sign_in_staff("ann")
    expect send("ann", "WIDEST bar {question}") == expected
  })
}

test "the proven and possible beams meet as the upload goes on, which WIDEST doesn't steer" {
  with_server(() => {
    widest = "WIDEST bar 50 100,10 100,62"
    overview = announce("launch", rock().header("bar"))
    sign_in_staff("ann")
    expect send("ann", widest) == "WIDEST 0 21"

    need = play_round("launch", rock(), overview)
    expect need == "NEED cells:0,64,64,64"
    expect send("ann", widest) == "WIDEST 3 21"
    expect play_round("launch", rock(), need) == "NEED cells:64,64,64,64"
    expect play_round("launch", rock(), "NEED cells:64,64,64,64") == "DONE"
    expect send("ann", widest) == "WIDEST 7 7"
  })
}

test "WIDEST stops at 255" {
  with_server(() => {
    upload_whole(Seabed.filled_by(260, 260, (_, _) => 100))
    sign_in_staff("ann")
    expect send("ann", "WIDEST bar 50 130,130 129,130") == "WIDEST 255 255"
    expect send("ann", "WIDEST bar 50 130,130 126,130") == "WIDEST 253 253"
  })
}

test "WIDEST has the errors of an ASK with no beam, but needs no place for its question" {
  with_server(() => {
    _ = begin_with_question(slope(), "ASK bar 209 0,0 191,0")
    for y in 1..64 { expect send("ann", "ASK bar 209 0,0 191,{y}") == "UNDECIDED" }

    expect send("ann", "WIDEST bar 350 0,0 1,1") == "WIDEST 0 1"
    expect send("ann", "WIDEST other 5 0,0 1,1") == "ERR missing"
    for ends in ["0,0 192,0", "0,64 0,0", "-1,0 0,0", "0,0 9223372036854775807,0"] {
      expect send("ann", "WIDEST bar 5 {ends}") == "ERR outside"
    }

    expect send("ann", "WIDEST bar {each("5 0,0 1,1 1", "5 0,0", "5.5 0,0 1,1")}") == "ERR bad"
  })
}

// The cells of the rock's square change both numbers at once.
test "each WIDEST describes one moment, while several staff ask and pieces arrive" {
  with_server(() => {
    seabed = with_depth(Seabed.filled_by(68, 7, (_, _) => 100), 65, 3, 20)
    need = begin("launch", seabed)
    for i in 0..3 { sign_in_staff("ann-{i}") }

    (ending, replies) = simulate(
      only: [],
      () => tasks.all(
        () => finish("launch", seabed, need),
        () => tasks.map_index(
          3,
          i => List.filled_by(3, _ => send("ann-{i}", "WIDEST bar 50 60,3 62,3")),
        ),
      ),
    )

    expect ending == "DONE"
    for heard in replies {
      expect heard.all(reply => reply is "WIDEST 3 7" | "WIDEST 5 5") and heard.is_sorted()
    }
  })
}
