#!/bin/bash
# Builds the programs as README.md says, and holds test/beams.py to its time limits. Run this from
# the project's top, on a machine that's otherwise idle.
set -e
export BIN=$(mktemp -d) PORT=${PORT:-9000}
export PROGRAM=$BIN/soundings
trap 'rm -r "$BIN"' EXIT

stet build -o "$PROGRAM"
stet build src/launch/main.stet -o "$BIN/launch"
script=$PWD/test/beams.py
cd "$BIN"
"$script" --timed
