"""Starts the built server, and talks to it. PROGRAM and PORT have to be set."""
import contextlib
import os
import resource
import socket
import subprocess
import time

PORT = int(os.environ["PORT"])
JOBS = 50  # as many as fit on a route
TOWN = [("depot", "mill", 300), ("mill", "park", 300)]
WINDOW = "2020-01-01T00:00:00Z 2999-01-01T00:00:00Z"


def window_until(closes):
    return time.strftime("2020-01-01T00:00:00Z %Y-%m-%dT%H:%M:%SZ", time.gmtime(closes))


def token(name):
    return f"the-test-token-of-{name}"


def hello(name):
    """The line that signs in. "desk" is the dispatcher, and the rest are couriers."""
    return f"HELLO {'dispatcher' if name == 'desk' else 'courier'} {token(name)}\n".encode()


@contextlib.contextmanager
def running_server(folder, couriers, flags="", travel=TOWN, open_files=None, **settings):
    """Yields the process, and kills it at the end. `travel` has rows of (from, to, seconds)."""
    with open("travel.csv", "w") as file:
        file.write("from,to,seconds\n")
        file.writelines(f"{start},{end},{seconds}\n" for start, end, seconds in travel)
    env = dict(os.environ, DISPATCHERS=f"desk:{token('desk')}", **settings)
    env["COURIERS"] = ",".join(f"{name}:{token(name)}" for name in couriers)
    flags = f"--listen 127.0.0.1:{PORT} --travel travel.csv --data {folder} {flags}"

    def limit_files():
        if open_files:
            resource.setrlimit(resource.RLIMIT_NOFILE, (open_files, open_files))

    command = [env["PROGRAM"], *flags.split()]
    server = subprocess.Popen(command, env=env, stdout=subprocess.PIPE, preexec_fn=limit_files)
    try:
        assert server.stdout.readline().startswith(b"listening"), "the server didn't start"
        assert os.listdir(folder), "the data isn't in its folder"
        yield server
    finally:
        server.kill()
        server.wait()


class Goodbye(AssertionError):
    """The server sent BYE."""


class Client:
    def __init__(self, name):
        self.name = name
        self.socket = socket.create_connection(("127.0.0.1", PORT), timeout=200)
        self.lines = self.socket.makefile()
        self.socket.sendall(hello(name))
        self.briefing = self.read_until("OK")

    def close(self):
        self.lines.close()
        self.socket.close()

    def send(self, requests):
        self.socket.sendall("".join(f"{request}\n" for request in requests).encode())

    def read_until(self, last_word):
        """Returns the first word of each notice that comes before a line with this one."""
        notices = []
        for line in self.lines:
            word = line.split(maxsplit=1)[0]
            if word == "BYE":
                raise Goodbye(f"{self.name} got {line.strip()}")
            assert word != "ERR", f"{self.name} got {line.strip()}"
            if word == last_word:
                return notices
            notices.append(word)
        raise AssertionError(f"{self.name} was disconnected")

    def read_reply(self):
        return next(line.strip() for line in self.lines if line.startswith(("OK", "ERR")))

    def ask(self, requests):
        self.send(requests)
        for _ in requests:
            self.read_until("OK")


def parcel_id(name, job):
    """The id of one of this courier's parcels, which is of the largest size."""
    return f"{name[-32:]}-{job:02}".zfill(64)


def win_parcels(desk, couriers, job, place, window=WINDOW):
    """Each courier wins a parcel whose two stops are at this place.

    They have to be there already, and `job` has to be their route's version.
    """
    ids = {van: parcel_id(van.name, job) for van in couriers}
    desk.ask([f"SUBMIT {ids[van]} {place} {place} {window}" for van in couriers])
    bidders = couriers
    while bidders:  # A busy machine can miss the deadline.
        for van in bidders:
            van.send([f"BID {ids[van]} {job} 0 0 0"])
        bidders = [van for van in bidders if van.read_reply() == "ERR bidding_closed"]
        desk.ask([f"RETRY {ids[van]}" for van in bidders])
    for van in couriers:
        van.read_until("OFFER")
        van.send([f"CONFIRM {ids[van]} 1"])
    for van in couriers:
        van.read_until("OK")


def fill_routes(desk, couriers, place, window=WINDOW):
    """Gives couriers who have no route yet a full one, with every stop at this place."""
    for van in couriers:
        van.ask([f"AT {place}"])
    for job in range(1, JOBS + 1):
        win_parcels(desk, couriers, job, place, window)
