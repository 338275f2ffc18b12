#!/usr/bin/env python3
# Starts the server on before-beams/, which the last build without beams wrote. It has the overview
# of README.md's survey `tiny`, and the question below.
import os, shutil
import grids
from harness import Server, Staff, upload_whole

SAVED = "ASK tiny 55 0,0 1,1"

shutil.copytree(os.path.join(os.path.dirname(__file__), "before-beams"), "data")
with Server():
    staff = Staff()
    assert staff.send("ASK tiny 31 0,0 2,0") == "UNDECIDED"
    for depth in range(31, 93):
        assert staff.send(f"ASK tiny {depth} 0,0 1,0") == "UNDECIDED"

    # The saved question has the last of the 64 places, and is the same one as with beam 1.
    assert staff.send("ASK tiny 55 0,0 0,1") == "ERR full"
    assert staff.send(f"{SAVED} 1") == "UNDECIDED"

    grids.save("tiny", [[90, 31, 80], [92, 55, None]])
    upload_whole("tiny", "tiny")
    assert staff.send(SAVED) == "OPEN 0,0 0,1 1,1"
