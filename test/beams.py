#!/usr/bin/env python3
# Asks about the widest ships on a grid of the largest size.
import grids
from grids import STRAIGHT_ROUTE, THROUGH_LOCK
from harness import Server, Staff, upload_while_asking

grids.save("flat-lock", grids.flat_lock())
with Server():
    answer, early, total = upload_while_asking("lock", "flat-lock", f"{THROUGH_LOCK} 201")
    print(f"lock: open after {early:,} of {total:,} bytes")
    assert answer == STRAIGHT_ROUTE and early < total / 5

    staff = Staff()
    assert staff.send_within(2, f"ASK lock {THROUGH_LOCK} 201") == STRAIGHT_ROUTE
    for beam in (202, 255):
        kind, *words = staff.send_within(2, f"ASK lock {THROUGH_LOCK} {beam}").split()
        assert kind == "BARRIER" and "1000,899" in words and "1000,1101" in words
        assert all(grids.is_lock_wall(*map(int, word.split(","))) for word in words)

    assert staff.send_within(10, f"WIDEST lock {THROUGH_LOCK}") == "WIDEST 201 201"
