#!/usr/bin/env python3
# Tries to rename two unfinished surveys while the server is searching one of them. A scene can't,
# since a search takes no time there.
import time
import grids
from grids import THROUGH_LOCK
from harness import Relay, Server, Staff

grids.save("rippled-lock", grids.rippled_lock())
with Server():
    staff, b = Staff(), Relay("b", "rippled-lock")
    b.play_round()
    assert staff.send(f"ASK b {THROUGH_LOCK} 201") == "UNDECIDED"
    b.disconnect()

    # The last of these rounds settles the question in `a`.
    a = Relay("a", "rippled-lock")
    assert staff.send(f"ASK a {THROUGH_LOCK} 201") == "UNDECIDED"
    for _ in range(4):
        a.play_round()

    a.send_round()
    time.sleep(0.02)
    assert [staff.send("RENAME a old\nRENAME b a"), staff.read()] == ["ERR incomplete", "ERR exists"]
    assert a.hear_server().startswith("NEED cells:")
    a.disconnect()

    b = Relay("b", "rippled-lock")
    assert b.said.startswith("NEED quarters:960,896,64,64 ")
    b.disconnect()
