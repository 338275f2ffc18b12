#!/usr/bin/env python3
# Starts the server on before-beams/, which the last build without beams wrote. It has the overview
# of README.md's survey `tiny`, and the question below. The test runner sets PROGRAM, BIN and PORT.
import os, shutil, subprocess
from largest import PORT, Staff

SAVED = "ASK tiny 55 0,0 1,1"


def main():
    shutil.copytree(os.path.join(os.path.dirname(__file__), "before-beams"), "data")
    command = [os.environ["PROGRAM"], "--listen", f"127.0.0.1:{PORT}"]
    server = subprocess.Popen(command, stdout=subprocess.PIPE)
    try:
        server.stdout.readline()
        staff = Staff()
        assert staff.send("ASK tiny 31 0,0 2,0") == "UNDECIDED"
        for depth in range(31, 93):
            assert staff.send(f"ASK tiny {depth} 0,0 1,0") == "UNDECIDED"

        # The saved question has the last of the 64 places, and is the same one as with beam 1.
        assert staff.send("ASK tiny 55 0,0 0,1") == "ERR full"
        assert staff.send(f"{SAVED} 1") == "UNDECIDED"

        with open("tiny", "w") as file:
            file.write("90 31 80\n92 55 ?\n")

        launch = [f"{os.environ['BIN']}/launch", "--server", f"127.0.0.1:{PORT}", "tiny", "tiny"]
        subprocess.run(launch, check=True)
        assert staff.send(SAVED) == "OPEN 0,0 0,1 1,1"
    finally:
        server.terminate()

    assert server.wait() == 0


if __name__ == "__main__":
    main()
