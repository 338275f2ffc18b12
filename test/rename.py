#!/usr/bin/env python3
# Renames a grid of the largest size, and reads it back before and after a crash. The test runner
# sets PROGRAM, BIN and PORT. As in beams.py, the time limit only applies in slow/timed.sh.
import os, subprocess
from beams import STRAIGHT, send_within
from largest import PORT, SIDE, Staff, as_text


def start():
    command = [os.environ["PROGRAM"], "--listen", f"127.0.0.1:{PORT}", "--data", "renamed"]
    return subprocess.Popen(command, stdout=subprocess.PIPE)


def check(text):
    staff = Staff()
    assert staff.send("SURVEYS") == "SURVEYS 1"
    assert staff.read() == f"big-dec {SIDE} {SIDE} {SIDE * SIDE}"
    assert staff.send("GRID big-dec") == f"GRID {SIDE} {SIDE}"
    assert staff.file.read(len(text)) == text
    assert staff.send("ASK big-dec 100 200,1000 1800,1000 201") == STRAIGHT


def main():
    text = as_text([[100 + (7 * x + 13 * y) % 50 for x in range(SIDE)] for y in range(SIDE)])
    with open("big", "w") as file:
        file.write(text)

    server = start()
    try:
        server.stdout.readline()
        launch = [f"{os.environ['BIN']}/launch", "--server", f"127.0.0.1:{PORT}", "big", "big"]
        subprocess.run(launch, check=True)
        assert send_within(10, Staff(), "RENAME big big-dec") == "OK"
        check(text)

        server.kill()
        server.wait()
        server = start()
        server.stdout.readline()
        check(text)
    finally:
        server.terminate()

    assert server.wait() == 0


if __name__ == "__main__":
    main()
