// An honest launch's upload, from its header to the finished grid.
import tasks
import server/scenarios { power_loss, set_disk_fault, start, wait, write_bytes }
import ../launch/seabed { Seabed }
import ./helpers {
  announce, begin, begin_with_question, expect_grid, finish, news, play_round, resume, send,
  sign_in_launch, sign_in_staff, with_server,
}
import ./seabeds { slope, small_bar, with_depth }

with scenarios

// ## Announcing a survey

test "a name belongs to the grid that first used it, even after a power failure" {
  with_server(() => {
    expect announce("first", "UPLOAD bar 100 70 00000000000000ff") == "NEED overview"

    power_loss()
    start([])
    expect announce("other size", "UPLOAD bar 100 71 00000000000000ff") == "ERR exists"
    expect announce("other depths", "UPLOAD bar 100 70 00000000000000fe") == "ERR exists"
    expect announce("same", "UPLOAD bar 100 70 00000000000000ff") == "NEED overview"
  })
}

test "a malformed header is rejected" {
  with_server(() => {
    header = each(
      "UPLOAD bar 0 70 00000000000000ff",
      "UPLOAD bar 100 2049 00000000000000ff",
      "UPLOAD Bar! 100 70 00000000000000ff",
      "UPLOAD bar 100 70 ff",
      "UPLOAD bar 100 70",
    )
    expect announce("launch", header) == "ERR bad"
  })
}

test "there's room for 32 surveys" {
  with_server(() => {
    for i in 0..32 {
      expect announce("{i}", "UPLOAD bar-{i} 1 1 00000000000000ff") == "NEED overview"
    }

    expect announce("late", "UPLOAD late 1 1 00000000000000ff") == "ERR full"
  })
}

// ## Pieces

// This checksum was worked out from README.md's description, and not by either program.
test "the upload in README.md" {
  with_server(() => {
    expect announce("launch", "UPLOAD tiny 3 2 7db2fbd5b40ea2f5") == "NEED overview"
    expect send("launch", "31..92?/7db2fbd5b40ea2f5") == "NEED cells:0,0,3,2"
    expect send("launch", "90 31 80 92 55 ?") == "DONE"
  })
}

test "with no question to settle, the shallowest squares come first" {
  with_server(() => {
    var said = begin("launch", slope())
    for x in [128, 64, 0] {
      expect said == "NEED cells:{x},0,64,64"
      said = play_round("launch", slope(), said)
    }

    expect said == "DONE"
    expect announce("again", slope().header("bar")) == "DONE"
  })
}

test "flat and unsurveyed squares are never requested" {
  with_server(() => {
    expect begin("launch", Seabed.filled_by(100, 9, (x, _) => if x < 64 { 7 } else { none }))
      == "DONE"
  })
}

test "a malformed piece ends the connection, and changes nothing" {
  with_server(() => {
    seabed = Seabed.parse("4 5 6\n")
    expect begin("launch", seabed) == "NEED cells:0,0,3,1"
    expect send("launch", each("4 5", "4 5 6 7", "4 5.0 6", "4 5 4294967302", "")) == "ERR bad"
    expect resume("again", seabed) == "DONE"
  })
}

test "staff get back exactly the launch's grid, and only once it has all arrived" {
  with_server(() => {
    odd_ones: List<i32?> = [i32.min_value(), i32.max_value(), none, 0, -1]
    seabed = Seabed.filled_by(67, 65, (x, y) => if x == y { odd_ones[x % 5] } else { i32(x * y) })
    sign_in_staff("ann")
    expect send("ann", "GRID bar") == "ERR missing"

    need = play_round("launch", seabed, begin("launch", seabed))
    expect send("ann", "GRID bar") == "ERR incomplete"
    expect send("ann", "SURVEYS") == "SURVEYS 1\nbar 67 65 4096"

    expect finish("launch", seabed, need) == "DONE"
    expect_grid("ann", seabed)
  })
}

// ## Several connections

test "two connections can send one grid at once, while staff ask about it" {
  with_server(() => {
    sign_in_staff("ann")
    needs = List.filled_by(2, i => announce("launch-{i}", small_bar().header("bar")))
    (endings, answers) = simulate(
      only: [],
      () => tasks.all(
        () => tasks.map_index(2, i => finish("launch-{i}", small_bar(), needs[i])),
        () => List.filled_by(3, _ => send("ann", "ASK bar 20 69,0 71,0")),
      ),
    )

    expect endings == ["DONE", "DONE"]
    expect answers.all(answer => answer is "UNDECIDED" | "OPEN 69,0 69,1 70,1 71,1 71,0")
    expect send("ann", "SURVEYS") == "SURVEYS 1\nbar 104 2 208"
    expect_grid("ann", small_bar())
  })
}

test "a late piece from an old connection can't undo the cells that have arrived" {
  with_server(() => {
    stale_need = begin_with_question(small_bar(), "ASK bar 20 69,0 71,0")
    expect stale_need == "NEED quarters:64,0,40,2"
    expect resume("new", small_bar()) == "DONE"

    expect play_round("launch", small_bar(), stale_need) == "DONE"
    expect_grid("ann", small_bar())
  })
}

// ## Dropping a survey

test "a launch can't add to a survey that was dropped, or to a new one with its name" {
  with_server(() => {
    need = begin("old", slope())
    sign_in_staff("ann")
    expect send("ann", "DROP bar") == "OK"
    expect send("ann", "DROP bar") == "ERR missing"

    revised = with_depth(slope(), 130, 5, 3)
    revised_need = begin("new", revised)
    expect play_round("old", slope(), need) == "ERR missing"
    expect finish("new", revised, revised_need) == "DONE"
    expect_grid("ann", revised)
  })
}

// On a slow disk, the survey starts afresh while the server is forgetting a settled question.
test "a survey that's dropped and announced again between two rounds restarts at its overview" {
  with_server(() => {
    need = announce("old", small_bar().header("bar"))
    sign_in_staff("ann")
    sign_in_launch("new")
    expect send("ann", "ASK bar 1 0,0 1,0") == "UNDECIDED"
    if each(true, false) { expect send("ann", "ASK bar 20 69,0 71,0") == "UNDECIDED" }

    set_disk_fault(:slow(1s))
    _ = write_bytes("old", "{small_bar().reply(need) else ""}\n", 100ms)
    _ = write_bytes("ann", "DROP bar\n", 100ms)
    _ = write_bytes("new", "{small_bar().header("bar")}\n", 100ms)
    wait(10s)
    set_disk_fault(:ok)

    expect [news("ann"), news("new"), news("old")] == ["OK", "NEED overview", "NEED overview"]
    expect finish("old", small_bar(), "NEED overview") == "DONE"
    expect_grid("ann", small_bar())
  })
}

test "a square that was refused before its survey was dropped is requested again" {
  with_server(() => {
    _ = play_round("old", with_depth(slope(), 130, 5, 3), begin("old", slope()))
    sign_in_staff("ann")
    expect send("ann", "DROP bar") == "OK"
    expect announce("new", slope().header("bar")) == "NEED overview"

    expect finish("old", slope(), "NEED cells:64,0,64,64") == "DONE"
    expect_grid("ann", slope())
  })
}
