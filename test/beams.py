#!/usr/bin/env python3
# Asks about the widest ships on a grid of the largest size. The test runner sets PROGRAM, BIN and
# PORT. Its build may not be optimized, so the time limits only apply when slow/timed.sh runs this.
import os, subprocess, sys, time
from largest import PORT, SIDE, Staff, as_text, upload

ENDS = "50 200,1000 1800,1000"
STRAIGHT = "OPEN " + " ".join(f"{x},1000" for x in range(200, 1801))


def is_shallow(x, y):
    """Column 1000 is a wall, with a gap of 201 cells."""
    return x == 1000 and not 900 <= y <= 1100


def send_within(seconds, staff, line):
    began = time.monotonic()
    reply = staff.send(line)
    taken = time.monotonic() - began
    print(f"{line}: {taken:.1f} s")
    if "--timed" in sys.argv:
        assert taken < seconds

    return reply


def main():
    rows = [[20 if is_shallow(x, y) else 100 for x in range(SIDE)] for y in range(SIDE)]
    with open("lock", "w") as file:
        file.write(as_text(rows))

    command = [os.environ["PROGRAM"], "--listen", f"127.0.0.1:{PORT}"]
    server = subprocess.Popen(command, stdout=subprocess.PIPE)
    try:
        server.stdout.readline()
        answer, early, total = upload("lock", f"{ENDS} 201")
        print(f"lock: open after {early:,} of {total:,} bytes")
        assert answer == STRAIGHT and early < total / 5

        staff = Staff()
        assert send_within(2, staff, f"ASK lock {ENDS} 201") == STRAIGHT
        for beam in (202, 255):
            kind, *words = send_within(2, staff, f"ASK lock {ENDS} {beam}").split()
            assert kind == "BARRIER" and "1000,899" in words and "1000,1101" in words
            assert all(is_shallow(*map(int, word.split(","))) for word in words)

        assert send_within(10, staff, f"WIDEST lock {ENDS}") == "WIDEST 201 201"
    finally:
        server.terminate()

    assert server.wait() == 0


if __name__ == "__main__":
    main()
