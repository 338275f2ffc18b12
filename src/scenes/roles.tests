// Signing in, and what a launch, staff and a stranger may each do.
import server/scenarios { write_bytes }
import ../launch/seabed { Seabed }
import ./helpers {
  announce, begin, expect_grid, finish, launch_token, send, sign_in_staff, staff_token, with_server,
}
import ./seabeds { slope }

with scenarios

test "a token only works for its own role, and nothing runs without one" {
  with_server(() => {
    (greeting, error) = each(
      ("LAUNCH {staff_token}", "ERR denied\n"),
      ("STAFF {launch_token}", "ERR denied\n"),
      ("HELLO", "ERR bad\n"),
    )
    reply = write_bytes("stranger", "{greeting}\nUPLOAD bar 1 1 00000000000000ff\n", 10s)
    expect reply.bytes() == error
    expect reply.is_closed()
    expect announce("launch", "UPLOAD bar 2 2 00000000000000ff") == "NEED overview"
  })
}

test "a launch can't use staff's commands, nor staff a launch's" {
  with_server(() => {
    expect announce("launch", "SURVEYS") == "ERR bad"
    sign_in_staff("ann")
    expect send("ann", slope().header("bar")) == "ERR bad"
  })
}

// A reply that depended on the survey, or that named a token, would differ from these.
test "a stranger learns nothing of the surveys or the tokens, and can't drop anything" {
  with_server(() => {
    seabed = Seabed.parse("4 5 6\n")
    expect finish("launch", seabed, begin("launch", seabed)) == "DONE"
    name = each("bar", "other")
    (greeting, error) = each(
      ("", "ERR bad\n"),
      ("STAFF\n", "ERR bad\n"),
      ("STAFF {staff_token}x\n", "ERR denied\n"),
      ("STAFF {staff_token.first_bytes(staff_token.size - 1)}\n", "ERR denied\n"),
    )
    reply = write_bytes("stranger", "{greeting}GRID {name}\nDROP {name}\n", 10s)
    expect reply.bytes() == error and reply.is_closed()

    sign_in_staff("ann")
    expect_grid("ann", seabed)
  })
}
