#!/usr/bin/env python3
# Checks what each program prints and exits with, when it can do its job and when it can't.
import os, subprocess
import grids
from harness import (
    PATIENCE, PORT, STAFF_TOKEN, Server, Staff, launch_command, server_command, upload_whole,
)


def run(command, **changes):
    """Each change gives an environment variable a new value, or None to unset it."""
    variables = {name: value for name, value in (os.environ | changes).items() if value is not None}
    return subprocess.run(command, env=variables, capture_output=True, text=True, timeout=PATIENCE)


def launch(name, text, **changes):
    with open("grid", "w") as file:
        file.write(text)

    return run(launch_command(name, "grid"), **changes)


def expect_failure(ended, code, reason=""):
    assert ended.returncode == code and reason in ended.stderr and ended.stdout == "", ended


def expect_four_surveys():
    staff = Staff()
    assert staff.send("SURVEYS") == "SURVEYS 4"
    assert [staff.read() for _ in range(4)] == ["bar 3 1 3", "edge 9 9 81", "tabs 2 2 4", "tiny 3 2 6"]


with Server():
    edge = grids.filled_by(lambda x, y: 10 if (x, y) == (8, 8) else 100, 9)
    tiny, bar = [[90, 31, 80], [92, 55, None]], [[90, 10, 101]]
    for name, rows in [("tiny", tiny), ("bar", bar), ("edge", edge)]:
        grids.save(name, rows)
        upload_whole(name, name)

    ended = launch("tabs", "1\t2\n3  4 \n")
    assert (ended.returncode, ended.stdout) == (0, "uploaded tabs\n")
    staff = Staff()
    assert [staff.send("GRID tabs"), staff.read(), staff.read()] == ["GRID 2 2", "1 2", "3 4"]

    expect_failure(launch("new", "1 2\n3 4\n\n"), 1, "line 3")
    expect_failure(launch("tiny", "1 2\n3 4\n"), 1, "ERR exists")
    expect_failure(launch("new", "1 2\n3 4\n", LAUNCH_TOKEN=STAFF_TOKEN), 1, "ERR denied")
    expect_failure(launch("new", "1 2\n3 4\n", LAUNCH_TOKEN=None), 2, "LAUNCH_TOKEN")
    expect_four_surveys()

    # A second server needs its own data folder, its own port and both variables.
    other_port, other_data = server_command(PORT + 1), ["--data", "other"]
    expect_failure(run(other_port), 3)
    expect_failure(run(server_command(PORT) + other_data), 1)
    for variable in ["LAUNCH_TOKENS", "STAFF_TOKENS"]:
        expect_failure(run(other_port + other_data, **{variable: None}), 2, variable)

    expect_four_surveys()
