// Pieces that disagree with a summary, and summaries that are false.
import server/scenarios { close, power_loss, start }
import ../launch/seabed { Seabed }
import ./helpers {
  along_row, announce, begin, begin_with_overview, expect_grid, finish, news, overview_of,
  overview_with_span, play_round, resume, send, sign_in_staff, swapped_overview, with_server,
}
import ./seabeds { one_shoal, slope, with_depth }

with scenarios

// ## Quarters and cells

test "a piece that contradicts its summary is refused, and requested again after a reconnection" {
  with_server(() => {
    wrong = with_depth(slope(), 130, 5, each<i32?>(3, 900, 250, none))
    expect play_round("launch", wrong, begin("launch", slope()))
      == "REFUSED 128,0,64,64\nNEED cells:64,0,64,64"
    expect finish("launch", slope(), "NEED cells:64,0,64,64") == "ERR disputed"

    expect announce("again", slope().header("bar")) == "NEED cells:128,0,64,64"
    expect finish("again", slope(), "NEED cells:128,0,64,64") == "DONE"
  })
}

test "a square that was contradicted proves nothing until its cells arrive" {
  with_server(() => {
    need = begin("launch", slope())
    sign_in_staff("ann")
    expect send("ann", "ASK bar 100 0,5 191,5") == "OPEN {along_row(5, 192)}"
    _ = play_round("launch", with_depth(slope(), 130, 5, 3), need)
    expect send("ann", "ASK bar 100 0,5 191,5") == "UNDECIDED"

    expect resume("again", slope()) == "DONE"
    expect send("ann", "ASK bar 100 0,5 191,5") == "OPEN {along_row(5, 192)}"
  })
}

// ## False overviews

test "an overview of some other grid is rejected" {
  with_server(() => {
    need = announce("launch", slope().header("bar"))
    expect play_round("launch", with_depth(slope(), 1, 1, 397), need) == "ERR contradiction"
    expect announce("again", slope().header("bar")) == "NEED overview"
  })
}

test "a summary that hides a shoal loses its route, and its upload never finishes" {
  with_server(() => {
    seabed = one_shoal()
    need = begin_with_overview("launch", seabed, overview_with_span(seabed, "8..9"))
    sign_in_staff("ann")
    expect send("ann", "ASK bar 8 0,0 2,0") == "OPEN 0,0 1,0 2,0"

    expect finish("launch", seabed, need) == "REFUSED 0,0,3,1\nERR disputed"
    expect announce("again", seabed.header("bar")) == need
    expect send("again", each("8 2 9", "8 8 9")) == "REFUSED 0,0,3,1\nERR disputed"
    expect send("ann", "ASK bar 8 0,0 2,0") == "UNDECIDED"
    expect send("ann", "GRID bar") == "ERR incomplete"
  })
}

test "swapped summaries lose their route, and their upload never finishes" {
  with_server(() => {
    seabed = Seabed.filled_by(128, 1, (x, _) => i32(1 + x / 64 * 7 + x % 2))
    need = begin_with_overview("launch", seabed, swapped_overview(seabed))
    sign_in_staff("ann")
    expect send("ann", "ASK bar 8 0,0 1,0") == "OPEN 0,0 1,0"

    expect finish("launch", seabed, need) == "REFUSED 64,0,64,1\nREFUSED 0,0,64,1\nERR disputed"
    expect send("ann", "ASK bar 8 0,0 1,0") == "UNDECIDED"
    expect send("ann", "GRID bar") == "ERR incomplete"
  })
}

// ## Two overviews of one grid

// Two connections announce one grid, and both are asked for its overview.
fn announce_twice(header: Str) {
  for connection in ["first", "second"] { expect announce(connection, header) == "NEED overview" }
}

test "a second overview that contradicts the first is refused, whichever is the true one" {
  with_server(() => {
    announce_twice("UPLOAD bar 3 1 4efc30ea2fb8fb82")
    expect send("first", "90..101/4efc30ea2fb8fb82") == "NEED cells:0,0,3,1"
    sign_in_staff("ann")
    expect send("ann", "WATCH bar 50 0,0 2,0") == "OPEN 0,0 1,0 2,0"
    expect send("second", "10..101/4efc30ea2fb8fb82") == "REFUSED 0,0,3,1\nERR disputed"
    expect news("ann") == "UNDECIDED"

    power_loss()
    start([])
    sign_in_staff("bo")
    expect send("bo", "ASK bar 50 0,0 2,0") == "UNDECIDED"

    expect send("bo", "DROP bar") == "OK"
    for connection in ["first", "second"] { close(connection) }

    announce_twice("UPLOAD bar 3 1 4efc30ea2fb8fb82")
    expect send("first", "10..101/4efc30ea2fb8fb82") == "NEED cells:0,0,3,1"
    expect send("second", "90..101/4efc30ea2fb8fb82") == "REFUSED 0,0,3,1\nERR disputed"
    expect send("first", "90 10 101") == "DONE"
    expect send("bo", "ASK bar 50 0,0 2,0") == "BARRIER 1,0"
  })
}

test "a second overview that contradicts a finished survey is refused, and changes nothing" {
  with_server(() => {
    announce_twice("UPLOAD bar 3 1 4efc30ea2fb8fb82")
    expect send("first", "10..101/4efc30ea2fb8fb82") == "NEED cells:0,0,3,1"
    expect send("first", "90 10 101") == "DONE"
    expect send("second", "90..101/4efc30ea2fb8fb82") == "REFUSED 0,0,3,1\nDONE"

    sign_in_staff("ann")
    expect send("ann", "ASK bar 50 0,0 2,0") == "BARRIER 1,0"
    expect send("ann", "GRID bar") == "GRID 3 1\n90 10 101"
  })
}

test "two overviews that are the same get no REFUSED" {
  with_server(() => {
    announce_twice("UPLOAD bar 3 1 4efc30ea2fb8fb82")
    for connection in ["first", "second"] {
      expect send(connection, "10..101/4efc30ea2fb8fb82") == "NEED cells:0,0,3,1"
    }
  })
}

test "a second overview shows up each of two summaries that were swapped" {
  with_server(() => {
    seabed = Seabed.filled_by(128, 64, (x, y) => i32((if x < 64 { 100 } else { 10 }) + (x + y) % 2))
    announce_twice(seabed.header("swap"))
    _ = send("first", swapped_overview(seabed))
    sign_in_staff("ann")
    expect send("ann", "ASK swap 50 70,5 75,5") == "OPEN 70,5 71,5 72,5 73,5 74,5 75,5"

    expect send("second", overview_of(seabed))
      == "REFUSED 0,0,64,64\nREFUSED 64,0,64,64\nERR disputed"
    expect send("ann", "ASK swap 50 70,5 75,5") == "UNDECIDED"
    expect send("ann", "RENAME swap other") == "ERR incomplete"
  })
}

test "an overview is rejected if a square has too few cells for its summary" {
  with_server(() => {
    (one, two) = ("UPLOAD one 1 1 088712be8a582fca", "UPLOAD two 2 1 be6ef8c8ec1f04ca")
    expect announce("one", one) == "NEED overview"
    expect send("one", "50..60/088712be8a582fca") == "ERR contradiction"
    sign_in_staff("ann")
    expect send("ann", "ASK one 50 0,0 0,0") == "UNDECIDED"
    expect announce("one again", one) == "NEED overview"
    expect send("one again", "10..10/088712be8a582fca") == "DONE"

    announce_twice(two)
    expect announce("two", two) == "NEED overview"
    expect send("two", "10..90?/be6ef8c8ec1f04ca") == "ERR contradiction"
    expect announce("two again", two) == "NEED overview"
    expect send("two again", "10..90/be6ef8c8ec1f04ca") == "NEED cells:0,0,2,1"

    // A later overview that fails those checks disputes nothing.
    expect send("first", "10..90?/be6ef8c8ec1f04ca") == "ERR contradiction"
    expect send("second", "10..90/be6ef8c8ec1f04cb") == "ERR contradiction"
    expect send("ann", "ASK two 10 0,0 1,0") == "OPEN 0,0 1,0"
    expect send("two again", "10 90") == "DONE"
  })
}

// ## Pieces for a square that has been split

test "a contradiction is refused, even if another connection has since split its square" {
  with_server(() => {
    stale_need = begin("old", slope())
    sign_in_staff("ann")
    expect send("ann", "ASK bar 209 0,0 191,0") == "UNDECIDED"
    need = announce("new", slope().header("bar"))
    expect (stale_need, need) == ("NEED cells:128,0,64,64", "NEED quarters:128,0,64,64")
    _ = play_round("new", slope(), need)

    expect play_round("old", with_depth(slope(), 130, 5, 3), stale_need).lines().first()
      == "REFUSED 128,0,64,64"
    expect send("ann", "ASK bar 100 0,5 130,5") == "UNDECIDED"
    expect resume("again", slope()) == "DONE"
    expect_grid("ann", slope())
  })
}

// Each half of this one large square has a shoal, so a half can hide its own and still add up.
fn two_shoals() -> Seabed {
  Seabed.filled_by(64, 2, (x, _) => if x % 32 == 5 { 10 } else { i32(90 + x % 2) })
}

test "a late piece that adds up to its square is still refused if it contradicts a quarter" {
  with_server(() => {
    need = begin("launch", two_shoals())
    expect need == "NEED cells:0,0,64,2"
    sign_in_staff("ann")
    ask = "ASK bar 50 4,0 6,0"
    expect send("ann", ask) == "UNDECIDED"
    split = "NEED quarters:0,0,64,2"
    for connection in ["first", "second"] {
      expect announce(connection, two_shoals().header("bar")) == split
    }

    _ = send("first", "90{(two_shoals().reply(split) else "").trim_prefix("10")}")
    expect send("ann", ask) == "OPEN 4,0 5,0 6,0"

    (late, request) = each(("launch", need), ("second", split))
    expect play_round(late, two_shoals(), request).lines().first() == "REFUSED 0,0,64,2"
    expect send("ann", ask) == "UNDECIDED"
  })
}
