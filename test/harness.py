# What the scripts share: the built server, staff's connection, and the built launch. The test runner
# sets PROGRAM, BIN and PORT, and starts each script in an empty folder.
import os, socket, subprocess, sys, time

PORT = int(os.environ["PORT"])
LAUNCH_TOKEN, STAFF_TOKEN = "the-launch-s-own-token", "the-harbor-office-s-token"
os.environ.update(
    LAUNCH_TOKEN=LAUNCH_TOKEN,
    LAUNCH_TOKENS=f"petrel:{LAUNCH_TOKEN}",
    STAFF_TOKENS=f"ann:{STAFF_TOKEN}",
)

PATIENCE = 300  # seconds to wait for any one line

# The runner's build may not be optimized, so the time limits only apply in slow/timed.sh.
IS_TIMED = "--timed" in sys.argv


def check_time(command, taken, limit):
    print(f"{command}: {taken:.1f} s")
    assert taken < limit or not IS_TIMED


def server_command(port=PORT):
    return [os.environ["PROGRAM"], "--listen", f"127.0.0.1:{port}"]


class Server:
    """Runs the server during a `with` block, and checks that it then stops cleanly."""

    def __enter__(self):
        self.start()
        return self

    def __exit__(self, failure, *_):
        self.process.terminate()
        assert self.process.wait() == 0 or failure

    def start(self):
        self.process = subprocess.Popen(server_command(), stdout=subprocess.PIPE)
        assert self.process.stdout.readline().startswith(b"listening")

    def kill_and_restart(self):
        self.process.kill()
        self.process.wait()
        self.start()


def connect(mode="rw"):
    return socket.create_connection(("127.0.0.1", PORT), timeout=PATIENCE).makefile(mode)


class Staff:
    def __init__(self):
        self.file = connect()
        assert self.send(f"STAFF {STAFF_TOKEN}") == "OK"

    def send(self, line):
        print(line, file=self.file, flush=True)
        return self.read()

    def read(self):
        return self.file.readline().rstrip("\n")

    def send_within(self, seconds, line):
        began = time.monotonic()
        reply = self.send(line)
        check_time(line, time.monotonic() - began, seconds)
        return reply

    def expect_grid(self, name, path):
        with open(path) as file:
            rows = file.readlines()

        assert self.send(f"GRID {name}") == f"GRID {len(rows[0].split())} {len(rows)}"
        assert [self.file.readline() for _ in rows] == rows


def launch_command(name, path, port=PORT):
    return [f"{os.environ['BIN']}/launch", "--server", f"127.0.0.1:{port}", name, path]


def upload_whole(name, path):
    subprocess.run(launch_command(name, path), check=True)


class Relay:
    """Runs the built launch, and passes its lines to the server a round at a time.

    It starts with the survey announced. `said` is the server's latest line, apart from REFUSED."""

    def __init__(self, name, path):
        with socket.create_server(("127.0.0.1", 0)) as listener:
            listener.settimeout(PATIENCE)
            command = launch_command(name, path, listener.getsockname()[1])
            self.process = subprocess.Popen(command, stderr=subprocess.DEVNULL)
            self.launch = listener.accept()[0].makefile("rwb")

        self.server = connect("rwb")
        self.bytes_sent, self.refusals = 0, []
        self.tell_server(self.hear_launch() + self.hear_launch())
        assert self.hear_server() == "OK"
        self.listen()

    def hear_launch(self):
        return self.launch.readline().decode()

    def hear_server(self):
        return self.server.readline().decode().rstrip("\n")

    def tell_launch(self, line):
        self.launch.write(f"{line}\n".encode())
        self.launch.flush()

    def tell_server(self, lines):
        self.bytes_sent += self.server.write(lines.encode())
        self.server.flush()

    def listen(self):
        while (line := self.hear_server()).startswith("REFUSED "):
            self.refusals.append(line)
            self.tell_launch(line)

        self.said = line

    def has_requests(self):
        return self.said.startswith("NEED ")

    def send_round(self, alter=lambda request, piece: piece):
        """`alter` returns what to send in place of the launch's piece."""
        self.tell_launch(self.said)
        requests = self.said.split()[1:]
        self.tell_server("".join(alter(request, self.hear_launch()) for request in requests))

    def play_round(self, **options):
        self.send_round(**options)
        self.listen()

    def finish(self):
        """Passes on the server's last line, and returns the launch's exit code."""
        self.tell_launch(self.said)
        return self.process.wait()

    def disconnect(self):
        self.server.close()
        self.launch.close()
        self.process.wait()


def upload_while_asking(name, path, question):
    """Returns the first answer that settles the question, and the bytes sent by then and in all."""
    relay, staff = Relay(name, path), Staff()
    answer, sent_by_answer = "UNDECIDED", None
    while relay.has_requests():
        if answer == "UNDECIDED":
            answer, sent_by_answer = staff.send(f"ASK {name} {question}"), relay.bytes_sent
        relay.play_round()

    assert relay.said == "DONE" and not relay.refusals, relay.said
    assert relay.finish() == 0
    return answer, sent_by_answer, relay.bytes_sent
