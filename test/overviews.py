#!/usr/bin/env python3
# Sends two overviews of the largest size, which differ in every square. The test runner sets
# PROGRAM, BIN and PORT.
import os, subprocess
from beams import ENDS, STRAIGHT
from largest import PORT, SIDE, Staff, as_text
from grids import rippled_lock
from unfinished import Launch


def main():
    with open("lock", "w") as file:
        file.write(as_text(rippled_lock()))

    command = [os.environ["PROGRAM"], "--listen", f"127.0.0.1:{PORT}"]
    server = subprocess.Popen(command, stdout=subprocess.PIPE)
    try:
        server.stdout.readline()
        staff, first, second = Staff(), Launch("lock"), Launch("lock")
        first.play_round()
        assert staff.send(f"ASK lock {ENDS}") == STRAIGHT

        print(second.said, end="", file=second.launch, flush=True)
        second.server.write(second.launch.readline().replace("..101/", "..102/"))
        second.server.flush()
        corners = [(x, y) for y in range(0, SIDE, 64) for x in range(0, SIDE, 64)]
        refusals = [f"REFUSED {x},{y},64,64\n" for x, y in corners]
        assert second.server.readlines() == refusals + ["ERR disputed\n"]
        assert staff.send(f"ASK lock {ENDS}") == "UNDECIDED"
        first.disconnect()
        second.disconnect()
    finally:
        server.terminate()

    assert server.wait() == 0


if __name__ == "__main__":
    main()
