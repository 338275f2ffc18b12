# What the scripts share: the built server, staff's connection, and the built launch. The test runner
# sets PROGRAM, BIN and PORT, and starts each script in an empty folder.
import os, socket, subprocess, sys, time

PORT = int(os.environ["PORT"])
LAUNCH_TOKEN, STAFF_TOKEN = "the-launch-s-own-token", "the-harbor-office-s-token"
os.environ.update(
    LAUNCH_TOKEN=LAUNCH_TOKEN,
    LAUNCH_TOKENS=f"petrel:{LAUNCH_TOKEN}",
    STAFF_TOKENS=f"ann:{STAFF_TOKEN}",
)

PATIENCE = 300  # seconds to wait for any one line

# The runner's build may not be optimized, so the time limits only apply in slow/timed.sh.
IS_TIMED = "--timed" in sys.argv


def check_time(command, taken, limit):
    print(f"{command}: {taken:.1f} s")
    assert taken < limit or not IS_TIMED


def server_command(port=PORT):
    return [os.environ["PROGRAM"], "--listen", f"127.0.0.1:{port}"]


class Server:
    """Runs the server during a `with` block, and checks that it then stops cleanly."""

    def __enter__(self):
        self.start()
        return self

    def __exit__(self, failure, *_):
        self.process.terminate()
        assert self.process.wait() == 0 or failure

    def start(self):
        self.process = subprocess.Popen(server_command(), stdout=subprocess.PIPE)
        assert self.process.stdout.readline().startswith(b"listening")

    def kill_and_restart(self):
        self.process.kill()
        self.process.wait()
        self.start()


def connect(mode="rw"):
    return socket.create_connection(("127.0.0.1", PORT), timeout=PATIENCE).makefile(mode)


class Staff:
    def __init__(self):
        self.file = connect()
        assert self.send(f"STAFF {STAFF_TOKEN}") == "OK"

    def send(self, line):
        print(line, file=self.file, flush=True)
        return self.read()

    def read(self):
        return self.file.readline().rstrip("\n")

    def send_within(self, seconds, line):
        began = time.monotonic()
        reply = self.send(line)
        check_time(line, time.monotonic() - began, seconds)
        return reply

    def expect_grid(self, name, path):
        with open(path) as file:
            rows = file.readlines()

        assert self.send(f"GRID {name}") == f"GRID {len(rows[0].split())} {len(rows)}"
        assert [self.file.readline() for _ in rows] == rows


def launch_command(name, path, port=PORT):
    return [f"{os.environ['BIN']}/launch", "--server", f"127.0.0.1:{port}", name, path]


def upload_whole(name, path):
    subprocess.run(launch_command(name, path), check=True)
