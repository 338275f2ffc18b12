#!/usr/bin/env python3
# Uploads grids of the largest size, and counts how few of the launch's bytes settle a question.
import math, random, time
import grids
from grids import SIDE
from harness import Server, Staff, upload_while_asking


def channel_y(x):
    return SIDE // 2 + int(400 * math.sin(x / 250))


def estuary():
    """A channel 150 deep winds between dry banks, and a bar that's 60 deep crosses it."""
    rng = random.Random(1)
    middles = [channel_y(x) for x in range(SIDE)]

    def depth(x, y):
        bed = min(150 - abs(y - middles[x]) // 4, 60 + abs(x - 1300))
        return None if bed < -20 else bed + rng.getrandbits(2)

    return grids.filled_by(depth)


def extremes():
    """Every depth takes the most room that one can, and each large square is different."""
    rng = random.Random(2)
    return grids.filled_by(lambda x, y: -(2**31) + rng.getrandbits(30))


def check(name, rows, required, start, end, expected):
    grids.save(name, rows)
    began = time.monotonic()
    question = f"{required} {start[0]},{start[1]} {end[0]},{end[1]}"
    answer, early, total = upload_while_asking(name, name, question)
    kind, *words = answer.split()
    print(f"{name}: {kind} after {early:,} of {total:,} bytes, {time.monotonic() - began:.0f} s")
    assert kind == expected and early < total / 50

    cells = [tuple(map(int, word.split(","))) for word in words]
    is_deep = [rows[y][x] is not None and rows[y][x] >= required for x, y in cells]
    if kind == "OPEN":
        assert all(is_deep) and cells[0] == start and cells[-1] == end
        assert all(math.dist(a, b) == 1 for a, b in zip(cells, cells[1:]))
    else:
        assert not any(is_deep)

    Staff().expect_grid(name, name)


with Server():
    seabed, sea, quay = estuary(), (0, channel_y(0)), (SIDE - 1, channel_y(SIDE - 1))
    check("open", seabed, 62, sea, quay, "OPEN")
    check("closed", seabed, 64, sea, quay, "BARRIER")
    check("extremes", extremes(), -(2**31), (0, 0), (SIDE - 1, SIDE - 1), "OPEN")
    assert Staff().send("DROP extremes") == "OK"
