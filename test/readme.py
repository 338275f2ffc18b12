#!/usr/bin/env python3
# Runs README.md's example of an early answer, and expects the replies that its comments show.
import os, re, subprocess
from harness import PATIENCE, PORT, STAFF_TOKEN, Server

PROJECT = os.path.join(os.path.dirname(os.path.abspath(__file__)), "..")

with open(f"{PROJECT}/README.md") as file:
    section = file.read().split("### An early answer")[1].split("\n### ")[0]

example = "".join(re.findall(r"^    (.*\n)", section, re.MULTILINE))
replies = re.findall(r"# (.*)", example)
assert any(reply.startswith("OPEN ") for reply in replies)

script = example.replace("9000", str(PORT)).replace("tmp/launch", '"$BIN/launch"')
with Server():
    printed = subprocess.check_output(
        ["bash", "-e", "-c", script],
        cwd=PROJECT,
        env=os.environ | {"STAFF_TOKEN": STAFF_TOKEN},
        text=True,
        timeout=PATIENCE,
    )
    assert printed.splitlines() == replies, printed
