#!/usr/bin/env python3
# Sends commands in one write, with slow WIDESTs behind them. The test runner sets PROGRAM, BIN and
# PORT. As in beams.py, the time limits only apply in slow/timed.sh, which also sends more WIDESTs.
import os, socket, subprocess, sys, time
from beams import ENDS, STRAIGHT, is_shallow
from largest import PORT, SIDE, STAFF_TOKEN, as_text

IS_TIMED = "--timed" in sys.argv
DEPTHS = range(50, 62 if IS_TIMED else 51)


def lock_grid():
    return [[20 if is_shallow(x, y) else 100 + (x + y) % 2 for x in range(SIDE)] for y in range(SIDE)]


def send_before_widests(staff, name, exchanges):
    """Each exchange is a command, its reply, and the seconds that it has after the reply before."""
    widests = [(f"WIDEST {name} {d} 200,1000 1800,1000", "WIDEST 201 201", 10) for d in DEPTHS]
    staff.write("".join(f"{command}\n" for command, _, _ in exchanges + widests))
    staff.flush()

    times = [time.monotonic()]
    for command, reply, seconds in exchanges + widests:
        assert staff.readline() == f"{reply}\n"
        times.append(time.monotonic())
        print(f"{command}: {times[-1] - times[-2]:.1f} s")
        assert times[-1] - times[-2] < seconds or not IS_TIMED

    # On any machine, a WIDEST takes longer than this.
    assert times[-1] - times[len(exchanges)] > 0.05, "the first replies waited for the last"


def main():
    with open("lock", "w") as file:
        file.write(as_text(lock_grid()))

    command = [os.environ["PROGRAM"], "--listen", f"127.0.0.1:{PORT}", "--data", "together"]
    server = subprocess.Popen(command, stdout=subprocess.PIPE)
    try:
        server.stdout.readline()
        launch = [f"{os.environ['BIN']}/launch", "--server", f"127.0.0.1:{PORT}", "lock", "lock"]
        subprocess.run(launch, check=True)

        staff = socket.create_connection(("127.0.0.1", PORT), timeout=300).makefile("rw")
        sign_in, ask = (f"STAFF {STAFF_TOKEN}", "OK", 0.5), (f"ASK lock {ENDS} 201", STRAIGHT, 1.5)
        send_before_widests(staff, "lock", [sign_in, ask])
        grid, rename = ("GRID quay", "ERR missing", 0.5), ("RENAME lock lock-dec", "OK", 9.5)
        send_before_widests(staff, "lock-dec", [grid, rename])
    finally:
        server.terminate()

    assert server.wait() == 0


if __name__ == "__main__":
    main()
