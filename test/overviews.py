#!/usr/bin/env python3
# Sends two overviews of the largest size, which differ in every square.
import grids
from grids import SIDE, STRAIGHT_ROUTE, THROUGH_LOCK
from harness import Relay, Server, Staff

grids.save("rippled-lock", grids.rippled_lock())
with Server():
    staff, first, second = Staff(), Relay("lock", "rippled-lock"), Relay("lock", "rippled-lock")
    first.play_round()
    assert staff.send(f"ASK lock {THROUGH_LOCK}") == STRAIGHT_ROUTE

    second.play_round(alter=lambda _, overview: overview.replace("..101/", "..102/"))
    corners = [(x, y) for y in range(0, SIDE, 64) for x in range(0, SIDE, 64)]
    assert second.refusals == [f"REFUSED {x},{y},64,64" for x, y in corners]
    assert second.said == "ERR disputed" and second.server.read() == b""
    assert staff.send(f"ASK lock {THROUGH_LOCK}") == "UNDECIDED"
    first.disconnect()
    second.disconnect()
