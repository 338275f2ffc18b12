#!/bin/bash
# Builds the programs as README.md says, and holds three of the scripts in test/ to their time
# limits. Run this from the project's top, on a machine that's otherwise idle.
set -e
export BIN=$(mktemp -d) PORT=${PORT:-9000}
export PROGRAM=$BIN/soundings
trap 'rm -r "$BIN"' EXIT

stet build -o "$PROGRAM"
stet build src/launch/main.stet -o "$BIN/launch"
scripts=$PWD/test
for script in beams rename together; do
  mkdir "$BIN/$script"
  (cd "$BIN/$script" && "$scripts/$script.py" --timed)
done
