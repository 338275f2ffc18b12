#!/usr/bin/env python3
# Uploads grids of the largest size with the built programs, through a relay that counts the
# launch's bytes. The test runner sets PROGRAM, BIN and PORT.
import math, os, random, socket, subprocess, time

SIDE = 2048
PORT = int(os.environ["PORT"])
LAUNCH_TOKEN, STAFF_TOKEN = "the-launch-s-own-token", "the-harbor-office-s-token"
os.environ.update(
    LAUNCH_TOKEN=LAUNCH_TOKEN,
    LAUNCH_TOKENS=f"petrel:{LAUNCH_TOKEN}",
    STAFF_TOKENS=f"ann:{STAFF_TOKEN}",
)


def channel_y(x):
    return SIDE // 2 + int(400 * math.sin(x / 250))


def estuary():
    """A channel 150 deep winds between dry banks, and a bar that's 60 deep crosses it."""
    rng = random.Random(1)
    middles = [channel_y(x) for x in range(SIDE)]

    def depth(x, y):
        bed = min(150 - abs(y - middles[x]) // 4, 60 + abs(x - 1300))
        return None if bed < -20 else bed + rng.getrandbits(2)

    return [[depth(x, y) for x in range(SIDE)] for y in range(SIDE)]


def extremes():
    """Every depth takes the most room that one can, and each large square is different."""
    rng = random.Random(2)
    return [[-(2**31) + rng.getrandbits(30) for _ in range(SIDE)] for _ in range(SIDE)]


def as_text(rows):
    return "".join(" ".join("?" if d is None else str(d) for d in row) + "\n" for row in rows)


class Staff:
    def __init__(self):
        self.file = socket.create_connection(("127.0.0.1", PORT), timeout=300).makefile("rw")
        assert self.send(f"STAFF {STAFF_TOKEN}") == "OK"

    def send(self, line):
        print(line, file=self.file, flush=True)
        return self.read()

    def read(self):
        return self.file.readline().rstrip("\n")


def upload(name, question):
    """Returns the first answer that settles the question, and the bytes sent by then and in all."""
    with socket.create_server(("127.0.0.1", 0)) as relay:
        relay.settimeout(300)
        address = f"127.0.0.1:{relay.getsockname()[1]}"
        launch = subprocess.Popen([f"{os.environ['BIN']}/launch", "--server", address, name, name])
        to_launch, _ = relay.accept()

    launch_lines = to_launch.makefile("rb")
    server = socket.create_connection(("127.0.0.1", PORT), timeout=300).makefile("rwb")
    staff = Staff()

    def pass_up(count):
        lines = b"".join(launch_lines.readline() for _ in range(count))
        server.write(lines)
        server.flush()
        return len(lines)

    sent = pass_up(2)
    assert server.readline() == b"OK\n"
    answer, sent_by_answer = "UNDECIDED", None
    while (need := server.readline()).startswith(b"NEED "):
        if answer == "UNDECIDED":
            answer, sent_by_answer = staff.send(f"ASK {name} {question}"), sent
        to_launch.sendall(need)
        sent += pass_up(len(need.split()) - 1)

    assert need == b"DONE\n", need
    to_launch.sendall(need)
    assert launch.wait() == 0
    return answer, sent_by_answer, sent


def check(name, rows, required, start, end, expected):
    text = as_text(rows)
    with open(name, "w") as file:
        file.write(text)

    began = time.monotonic()
    answer, early, total = upload(name, f"{required} {start[0]},{start[1]} {end[0]},{end[1]}")
    kind, *words = answer.split()
    print(f"{name}: {kind} after {early:,} of {total:,} bytes, {time.monotonic() - began:.0f} s")
    assert kind == expected and early < total / 50

    cells = [tuple(map(int, word.split(","))) for word in words]
    is_deep = [rows[y][x] is not None and rows[y][x] >= required for x, y in cells]
    if kind == "OPEN":
        assert all(is_deep) and cells[0] == start and cells[-1] == end
        assert all(math.dist(a, b) == 1 for a, b in zip(cells, cells[1:]))
    else:
        assert not any(is_deep)

    staff = Staff()
    assert staff.send(f"GRID {name}") == f"GRID {SIDE} {SIDE}"
    assert staff.file.read(len(text)) == text


def main():
    command = [os.environ["PROGRAM"], "--listen", f"127.0.0.1:{PORT}"]
    server = subprocess.Popen(command, stdout=subprocess.PIPE)
    try:
        server.stdout.readline()
        rows, sea, quay = estuary(), (0, channel_y(0)), (SIDE - 1, channel_y(SIDE - 1))
        check("open", rows, 62, sea, quay, "OPEN")
        check("closed", rows, 64, sea, quay, "BARRIER")
        check("extremes", extremes(), -(2**31), (0, 0), (SIDE - 1, SIDE - 1), "OPEN")
        assert Staff().send("DROP extremes") == "OK"
    finally:
        server.terminate()

    assert server.wait() == 0


if __name__ == "__main__":
    main()
