#!/usr/bin/env python3
# Tries to rename two unfinished surveys while the server is searching one of them. A scene can't,
# since a search takes no time there. The test runner sets PROGRAM, BIN and PORT.
import os, socket, subprocess, time
from beams import ENDS
from largest import PORT, Staff, as_text
from grids import rippled_lock


class Launch:
    """Announces the lock grid with the built launch, whose lines are passed on a round at a time."""

    def __init__(self, name):
        with socket.create_server(("127.0.0.1", 0)) as relay:
            relay.settimeout(300)
            address = f"127.0.0.1:{relay.getsockname()[1]}"
            command = [f"{os.environ['BIN']}/launch", "--server", address, name, "lock"]
            self.process = subprocess.Popen(command, stderr=subprocess.DEVNULL)
            self.launch = relay.accept()[0].makefile("rw")

        self.server = socket.create_connection(("127.0.0.1", PORT), timeout=300).makefile("rw")
        self.pass_up(2)
        assert self.server.readline() == "OK\n"
        self.listen()

    def listen(self):
        self.said = self.server.readline()

    def pass_up(self, count):
        self.server.write("".join(self.launch.readline() for _ in range(count)))
        self.server.flush()

    def send_round(self):
        print(self.said, end="", file=self.launch, flush=True)
        self.pass_up(len(self.said.split()) - 1)

    def play_round(self):
        self.send_round()
        self.listen()

    def disconnect(self):
        self.server.close()
        self.launch.close()
        self.process.wait()


def main():
    with open("lock", "w") as file:
        file.write(as_text(rippled_lock()))

    command = [os.environ["PROGRAM"], "--listen", f"127.0.0.1:{PORT}"]
    server = subprocess.Popen(command, stdout=subprocess.PIPE)
    try:
        server.stdout.readline()
        staff, b = Staff(), Launch("b")
        b.play_round()
        assert staff.send(f"ASK b {ENDS} 201") == "UNDECIDED"
        b.disconnect()

        # The last of these rounds settles the question in `a`.
        a = Launch("a")
        assert staff.send(f"ASK a {ENDS} 201") == "UNDECIDED"
        for _ in range(4):
            a.play_round()

        a.send_round()
        time.sleep(0.02)
        assert [staff.send("RENAME a old\nRENAME b a"), staff.read()] == ["ERR incomplete", "ERR exists"]
        assert a.server.readline().startswith("NEED cells:")
        a.disconnect()

        b = Launch("b")
        assert b.said.startswith("NEED quarters:960,896,64,64 ")
        b.disconnect()
    finally:
        server.terminate()

    assert server.wait() == 0


if __name__ == "__main__":
    main()
