#!/usr/bin/env python3
# Renames a grid of the largest size, and reads it back before and after a crash.
import grids
from grids import SIDE, STRAIGHT_ROUTE
from harness import Server, Staff, upload_whole


def check_renamed():
    staff = Staff()
    assert staff.send("SURVEYS") == "SURVEYS 1"
    assert staff.read() == f"big-dec {SIDE} {SIDE} {SIDE * SIDE}"
    staff.expect_grid("big-dec", "big")
    assert staff.send("ASK big-dec 100 200,1000 1800,1000 201") == STRAIGHT_ROUTE


grids.save("big", grids.filled_by(lambda x, y: 100 + (7 * x + 13 * y) % 50))
with Server() as server:
    upload_whole("big", "big")
    assert Staff().send_within(10, "RENAME big big-dec") == "OK"
    check_renamed()

    server.kill_and_restart()
    check_renamed()
