#!/usr/bin/env python3
# Checks that questions which can't steer an upload don't slow it down. A scene can't, since work
# takes no time there. The test runner sets PROGRAM, BIN and PORT.
import os, socket, subprocess, time
from largest import PORT, Staff, as_text

SIDE = 1024
LIMIT = 60  # seconds. An upload takes a few, and would take minutes with a search each round.


def depth(x, y):
    """The water is 50 or 51 deep, apart from a rock in the first large square."""
    return 1 if (x, y) == (5, 5) else 50 + x % 2


def upload(name, questions, spoiled):
    """Asks before the overview, and sends a false piece for one request. Returns the last line."""
    with socket.create_server(("127.0.0.1", 0)) as relay:
        relay.settimeout(LIMIT)
        address = f"127.0.0.1:{relay.getsockname()[1]}"
        command = [f"{os.environ['BIN']}/launch", "--server", address, name, "grid"]
        launch = subprocess.Popen(command, stderr=subprocess.DEVNULL)
        to_launch = relay.accept()[0].makefile("rw")

    server = socket.create_connection(("127.0.0.1", PORT), timeout=LIMIT).makefile("rw")
    print(to_launch.readline(), to_launch.readline(), sep="", end="", file=server, flush=True)
    assert server.readline() == "OK\n"
    said = server.readline()
    staff = Staff()
    for question in questions:
        assert staff.send(f"ASK {name} {question}") == "UNDECIDED"

    began = time.monotonic()
    while said.startswith(("NEED ", "REFUSED ")):
        assert time.monotonic() - began < LIMIT, f"{name}: the upload is too slow"
        print(said, end="", file=to_launch, flush=True)
        for request in said.split()[1:] if said.startswith("NEED ") else []:
            piece = to_launch.readline()
            server.write("2" + piece[1:] if request == spoiled else piece)
        server.flush()
        said = server.readline()

    print(said, end="", file=to_launch, flush=True)
    launch.wait()
    print(f"{name}: {time.monotonic() - began:.0f} s")
    return said.rstrip()


def main():
    with open("grid", "w") as file:
        file.write(as_text([[depth(x, y) for x in range(SIDE)] for y in range(SIDE)]))

    command = [os.environ["PROGRAM"], "--listen", f"127.0.0.1:{PORT}"]
    server = subprocess.Popen(command, stdout=subprocess.PIPE)
    try:
        server.stdout.readline()
        far = [f"{SIDE - 1},{SIDE - 1 - i}" for i in range(16)]
        rock = "quarters:0,0,64,64"
        assert upload("open", [f"20 64,0 {end}" for end in far], None) == "DONE"
        assert upload("barrier", [f"52 0,0 {end}" for end in far], None) == "DONE"
        assert upload("to-refused", [f"20 {end} 0,0" for end in far], rock) == "ERR disputed"
        assert upload("from-refused", [f"20 0,0 {end}" for end in far], rock) == "ERR disputed"
    finally:
        server.terminate()

    assert server.wait() == 0


if __name__ == "__main__":
    main()
