// Renaming a survey.
import tasks
import server/scenarios { kill, power_loss, set_disk_fault, start, wait, write_bytes }
import ./helpers {
  announce, begin, begin_with_question, expect_grid, finish, news, play_round, resume, send,
  sign_in_launch, sign_in_staff, upload_whole, with_server,
}
import ./seabeds { bar_with_passage, december, january, slope, small_bar, with_depth }

with scenarios

// Leaves December's grid as harbor-dec and January's as harbor, and signs in staff.
fn keep_both_months() {
  upload_whole(december(), "harbor")
  sign_in_staff("ann")
  expect send("ann", "RENAME harbor harbor-dec") == "OK"
  upload_whole(january(), "harbor")
}

fn expect_both_months(connection: Str) {
  expect send(connection, "SURVEYS") == "SURVEYS 2\nharbor 3 2 6\nharbor-dec 3 2 6"
  expect_grid(connection, december(), "harbor-dec")
  expect_grid(connection, january(), "harbor")
}

test "a renamed survey is only known by its new name" {
  with_server(() => {
    upload_whole(december(), "harbor")
    expect announce("early", "UPLOAD harbor 3 2 1bd8448e7f0dde11") == "ERR exists"
    sign_in_staff("ann")
    expect send("ann", "RENAME harbor harbor-dec") == "OK"
    expect send("ann", "SURVEYS") == "SURVEYS 1\nharbor-dec 3 2 6"
    expect_grid("ann", december(), "harbor-dec")
    expect send("ann", "GRID harbor") == "ERR missing"
  })
}

test "the old name is free for another grid, and each survey gives its own answers" {
  with_server(() => {
    keep_both_months()
    expect send("ann", "ASK harbor 50 0,0 2,0") == "OPEN 0,0 1,0 2,0"
    expect send("ann", "ASK harbor-dec 50 0,0 2,0") == "BARRIER 1,0 2,1"
    expect send("ann", "WIDEST harbor 50 0,0 2,0") == "WIDEST 1 1"
    expect send("ann", "WIDEST harbor-dec 50 0,0 2,0") == "WIDEST 0 0"
    expect send("ann", "WATCH harbor-dec 50 0,0 2,0") == "BARRIER 1,0 2,1\nCOMPLETE"

    expect send("ann", "DROP harbor-dec") == "OK"
    expect_grid("ann", january(), "harbor")
  })
}

test "a rename that's turned down changes nothing" {
  with_server(() => {
    keep_both_months()
    (names, error) = each(
      ("harbor harbor-dec", "ERR exists"),
      ("harbor harbor", "ERR exists"),
      ("quay harbor", "ERR missing"),
      ("quay quay", "ERR missing"),
      ("harbor Harbor", "ERR bad"),
      ("Harbor quay", "ERR bad"),
      ("harbor {"q".repeat(65)}", "ERR bad"),
      ("harbor", "ERR bad"),
      ("harbor a b", "ERR bad"),
    )
    expect send("ann", "RENAME {names}") == error
    sign_in_staff("bo")
    expect_both_months("bo")
  })
}

test "only staff may rename" {
  with_server(() => {
    keep_both_months()
    expect announce("launch", "RENAME harbor quay") == "ERR bad"
    expect send("stranger", "RENAME harbor quay") == "ERR bad"
    expect_both_months("ann")
  })
}

test "a rename needs no spare place and frees none, and never replaces even the same grid" {
  with_server(() => {
    keep_both_months()
    for i in 1..=30 { upload_whole(december(), "s{i}") }

    expect send("ann", "RENAME s1 s2") == "ERR exists"
    expect send("ann", "RENAME s1 spare") == "OK"
    expect send("ann", "SURVEYS").starts_with("SURVEYS 32\n")
    expect announce("late", "UPLOAD s1 3 2 7db2fbd5b40ea2f5") == "ERR full"
  })
}

// ## Unfinished surveys

test "a survey can only be renamed once it's finished, and until then its launch and watcher go on" {
  with_server(() => {
    upload_whole(january(), "lock-dec")
    expect announce("launch", "UPLOAD harbor 3 2 7db2fbd5b40ea2f5") == "NEED overview"
    sign_in_staff("ann")
    sign_in_staff("bo")
    expect send("bo", "WATCH harbor 50 0,0 2,0") == "UNDECIDED"
    expect send("ann", "RENAME harbor dec") == "ERR incomplete"
    expect send("ann", "RENAME harbor lock-dec") == "ERR exists"
    expect send("ann", "RENAME harbor harbor") == "ERR exists"
    expect send("ann", "RENAME quay dec") == "ERR missing"

    expect send("launch", "31..92?/7db2fbd5b40ea2f5") == "NEED cells:0,0,3,2"
    expect send("ann", "RENAME harbor dec") == "ERR incomplete"
    expect send("launch", "90 31 80 92 55 ?") == "DONE"
    expect news("bo") == "BARRIER 1,0 2,1\nCOMPLETE"
    expect send("ann", "RENAME harbor dec") == "OK"
  })
}

test "an unfinished survey keeps its name, with its questions and disputes" {
  with_server(() => {
    need = begin_with_question(bar_with_passage(), "ASK bar 30 0,20 180,20")
    expect play_round("launch", with_depth(bar_with_passage(), 100, 3, 9), need)
      == "REFUSED 64,0,64,64\nNEED cells:192,0,64,64"
    expect send("ann", "RENAME bar dec") == "ERR incomplete"

    // Only the question puts this square first, and only the dispute asks for its cells.
    expect announce("again", bar_with_passage().header("bar")) == "NEED cells:64,0,64,64"
    expect finish("again", bar_with_passage(), "NEED cells:64,0,64,64") == "DONE"
    expect_grid("ann", bar_with_passage())
  })
}

// ## Other connections

// The survey is finished and renamed in the pause after the watcher's search.
test "a launch or a watcher of a renamed survey never reaches another grid that takes its name" {
  with_server(() => {
    upload_whole(january(), "jan")
    expect begin("old", december()) == "NEED cells:0,0,3,2"
    expect announce("new", december().header("bar")) == "NEED cells:0,0,3,2"
    sign_in_staff("ann")
    sign_in_staff("bo")
    expect send("bo", "WATCH bar 50 0,0 2,0") == "UNDECIDED"
    expect send("new", "90 31 80 92 55 ?") == "DONE"
    expect send("ann", "RENAME bar dec\nRENAME jan bar") == "OK\nOK"

    expect news("bo") == "ERR missing"
    expect send("old", "90 31 80 92 55 ?") == "ERR missing"
    expect send("ann", "SURVEYS") == "SURVEYS 2\nbar 3 2 6\ndec 3 2 6"
    expect_grid("ann", january(), "bar")
  })
}

test "a launch that missed its DONE before a rename starts a new survey under the old name" {
  with_server(() => {
    need = begin("old", slope())
    expect resume("other", slope()) == "DONE"
    sign_in_staff("ann")
    expect send("ann", "RENAME bar dec") == "OK"
    expect announce("new", slope().header("bar")) == "NEED overview"

    expect play_round("old", slope(), need) == "NEED overview"
    expect send("ann", "SURVEYS") == "SURVEYS 2\nbar 192 64 0\ndec 192 64 12288"
    expect finish("old", slope(), "NEED overview") == "DONE"
    expect send("ann", "SURVEYS") == "SURVEYS 2\nbar 192 64 12288\ndec 192 64 12288"
  })
}

// On a slow disk, the question is searched before the last piece is saved, and is saved itself
// after another grid has taken the name.
test "a question about a survey that's being renamed isn't saved in the one that takes its name" {
  with_server(() => {
    other = with_depth(bar_with_passage(), 0, 0, 60)
    expect announce("old", bar_with_passage().header("bar")) == "NEED overview"
    var need = play_round("old", bar_with_passage(), "NEED overview")
    while need != "NEED cells:128,0,64,64" { need = play_round("old", bar_with_passage(), need) }

    sign_in_launch("other")
    for name in ["ann", "bo"] { sign_in_staff(name) }

    set_disk_fault(:slow(1s))
    _ = write_bytes("old", "{bar_with_passage().reply(need) else ""}\n", 100ms)
    _ = write_bytes("ann", "RENAME bar dec\n", 100ms)
    _ = write_bytes("other", "{other.header("bar")}\n", 100ms)
    _ = write_bytes("bo", "ASK bar 51 130,20 180,20\n", 100ms)
    wait(10s)
    set_disk_fault(:ok)

    expect [news("ann"), news("other"), news("bo")] == ["OK", "NEED overview", "ERR missing"]
    expect play_round("other", other, "NEED overview") == "NEED cells:192,0,64,64"
  })
}

test "when several staff rename at once, each name goes to one survey and none is lost" {
  with_server(() => {
    keep_both_months()
    commands = ["RENAME harbor quay", "RENAME harbor-dec quay", "RENAME harbor jan"]
    for i in 0..3 { sign_in_staff("bo-{i}") }

    replies = simulate(only: [], () => tasks.map_index(3, i => send("bo-{i}", commands[i])))
    (december_name, january_name) = match replies {
      ["OK", "ERR exists", "ERR missing"] => ("harbor-dec", "quay")
      ["ERR exists" | "ERR missing", "OK", "OK"] => ("quay", "jan")
      else => panic("no order of the commands gives {replies}")
    }

    expect send("ann", "SURVEYS").starts_with("SURVEYS 2\n")
    expect_grid("ann", december(), december_name)
    expect_grid("ann", january(), january_name)
  })
}

// ## Crashes and failing disks

test "a rename that got OK outlasts a crash, and the survey takes its new name's place in the list" {
  with_server(() => {
    keep_both_months()
    expect send("ann", "RENAME harbor-dec dec") == "OK"
    if each(true, false) { kill() } else { power_loss() }
    start([])

    sign_in_staff("bo")
    expect send("bo", "SURVEYS") == "SURVEYS 2\ndec 3 2 6\nharbor 3 2 6"
    expect_grid("bo", december(), "dec")
    expect announce("again", "UPLOAD dec 3 2 7db2fbd5b40ea2f5") == "DONE"
  })
}

test "whatever fails, a survey has one of its two names, and staff aren't told the wrong one" {
  set_time_limit(120s)
  with_server(() => {
    upload_whole(january(), "harbor")
    upload_whole(small_bar(), "old")
    sign_in_staff("ann")
    reply = simulate(() => send("ann", "RENAME old new"))
    if each(true, false) { kill() } else { power_loss() }
    start([])

    sign_in_staff("bo")
    listing = send("bo", "SURVEYS")
    name = if listing.contains("new") { "new" } else { "old" }
    expect listing == "SURVEYS 2\nharbor 3 2 6\n{name} 104 2 208"
    expect reply is "" or reply == if name == "new" { "OK" } else { "ERR down" }
    expect_grid("bo", small_bar(), name)
    expect_grid("bo", january(), "harbor")
  })
}

test "a rename gets ERR down if the disk is full, and no reply if it may have been saved" {
  with_server(() => {
    keep_both_months()
    is_full = each(true, false)
    set_disk_fault(if is_full { :full } else { :error })
    reply = write_bytes("ann", "RENAME harbor quay\n", 10s)
    expect reply.bytes() == if is_full { "ERR down\n" } else { "" }
    expect reply.is_closed()

    if is_full {
      sign_in_staff("bo")
      expect_both_months("bo")
    }
  })
}
