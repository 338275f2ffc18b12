#!/usr/bin/env python3
# Checks that questions which can't steer an upload don't slow it down. A scene can't, since work
# takes no time there.
import time
import grids
from harness import Relay, Server, Staff

SIDE = 1024
LIMIT = 60  # seconds. An upload takes a few, and would take minutes with a search each round.


def depth(x, y):
    """The water is 50 or 51 deep, apart from a rock in the first large square."""
    return 1 if (x, y) == (5, 5) else 50 + x % 2


def last_line_of_upload(name, questions, spoiled=None):
    """Asks the questions before the overview, and sends a false piece for the `spoiled` request."""
    relay, staff = Relay(name, "grid"), Staff()
    for question in questions:
        assert staff.send(f"ASK {name} {question}") == "UNDECIDED"

    began = time.monotonic()
    while relay.has_requests():
        relay.play_round(alter=lambda request, piece: "2" + piece[1:] if request == spoiled else piece)
        assert time.monotonic() - began < LIMIT, f"{name}: the upload is too slow"

    relay.finish()
    print(f"{name}: {time.monotonic() - began:.0f} s")
    return relay.said


grids.save("grid", grids.filled_by(depth, SIDE))
with Server():
    far = [f"{SIDE - 1},{SIDE - 1 - i}" for i in range(16)]
    assert last_line_of_upload("open", [f"20 64,0 {end}" for end in far]) == "DONE"
    assert last_line_of_upload("barrier", [f"52 0,0 {end}" for end in far]) == "DONE"

    rock = "quarters:0,0,64,64"
    to_rock, from_rock = [f"20 {end} 0,0" for end in far], [f"20 0,0 {end}" for end in far]
    assert last_line_of_upload("to-refused", to_rock, spoiled=rock) == "ERR disputed"
    assert last_line_of_upload("from-refused", from_rock, spoiled=rock) == "ERR disputed"
