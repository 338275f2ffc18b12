#!/usr/bin/env python3
# Sends commands in one write, with slow WIDESTs behind them. In slow/timed.sh there are more WIDESTs.
import time
import grids
from grids import STRAIGHT_ROUTE, THROUGH_LOCK
from harness import IS_TIMED, STAFF_TOKEN, Server, check_time, connect, upload_whole

DEPTHS = range(50, 62 if IS_TIMED else 51)


def send_before_widests(staff, name, exchanges):
    """Each exchange is a command, its reply, and the seconds that it has after the reply before."""
    widests = [(f"WIDEST {name} {d} 200,1000 1800,1000", "WIDEST 201 201", 10) for d in DEPTHS]
    staff.write("".join(f"{command}\n" for command, _, _ in exchanges + widests))
    staff.flush()

    times = [time.monotonic()]
    for command, reply, seconds in exchanges + widests:
        assert staff.readline() == f"{reply}\n"
        times.append(time.monotonic())
        check_time(command, times[-1] - times[-2], seconds)

    # On any machine, a WIDEST takes longer than this.
    assert times[-1] - times[len(exchanges)] > 0.05, "the first replies waited for the last"


grids.save("rippled-lock", grids.rippled_lock())
with Server():
    upload_whole("lock", "rippled-lock")

    staff = connect()
    sign_in = (f"STAFF {STAFF_TOKEN}", "OK", 0.5)
    ask = (f"ASK lock {THROUGH_LOCK} 201", STRAIGHT_ROUTE, 1.5)
    send_before_widests(staff, "lock", [sign_in, ask])

    grid = ("GRID quay", "ERR missing", 0.5)
    rename = ("RENAME lock lock-dec", "OK", 9.5)
    send_before_widests(staff, "lock-dec", [grid, rename])
