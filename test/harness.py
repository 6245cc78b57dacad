"""Starts the built server, and talks to it. PROGRAM and PORT have to be set."""
import contextlib
import os
import resource
import socket
import subprocess

PORT = int(os.environ["PORT"])
WINDOW = "2020-01-01T00:00:00Z 2999-01-01T00:00:00Z"


def token(name):
    return f"the-test-token-of-{name}"


@contextlib.contextmanager
def running_server(
    folder, couriers, flags, open_files=None, suburbs=0, to_mill=300, travel=None, **settings
):
    with open("travel.csv", "w") as file:
        file.write(travel or f"from,to,seconds\ndepot,mill,{to_mill}\nmill,park,300\n")
        file.writelines(f"depot,{i:064},900\n" for i in range(suburbs))
    env = dict(os.environ, DISPATCHERS=f"desk:{token('desk')}", **settings)
    env["COURIERS"] = ",".join(f"{name}:{token(name)}" for name in couriers)
    flags = f"--listen 127.0.0.1:{PORT} --travel travel.csv --data {folder} {flags}"

    def limit_files():
        if open_files:
            resource.setrlimit(resource.RLIMIT_NOFILE, (open_files, open_files))

    command = [env["PROGRAM"], *flags.split()]
    server = subprocess.Popen(command, env=env, stdout=subprocess.PIPE, preexec_fn=limit_files)
    try:
        assert server.stdout.readline().startswith(b"listening"), "the server didn't start"
        assert os.listdir(folder), "the data isn't in its folder"
        yield
    finally:
        server.kill()
        server.wait()


class Goodbye(AssertionError):
    """The server sent BYE."""


class Client:
    def __init__(self, name):
        self.name = name
        self.socket = socket.create_connection(("127.0.0.1", PORT), timeout=200)
        self.lines = self.socket.makefile()
        self.send([f"HELLO {'dispatcher' if name == 'desk' else 'courier'} {token(name)}"])
        self.briefing = self.read_until("OK")

    def close(self):
        self.lines.close()
        self.socket.close()

    def send(self, requests):
        self.socket.sendall("".join(f"{request}\n" for request in requests).encode())

    def read_until(self, last_word):
        """Returns the first word of each notice that comes before a line with this one."""
        notices = []
        for line in self.lines:
            word = line.split(maxsplit=1)[0]
            if word == "BYE":
                raise Goodbye(f"{self.name} got {line.strip()}")
            assert word != "ERR", f"{self.name} got {line.strip()}"
            if word == last_word:
                return notices
            notices.append(word)
        raise AssertionError(f"{self.name} was disconnected")

    def read_reply(self):
        return next(line.strip() for line in self.lines if line.startswith(("OK", "ERR")))

    def ask(self, requests):
        self.send(requests)
        for _ in requests:
            self.read_until("OK")


def win_parcel(desk, courier, parcel, version, place="mill", window=WINDOW):
    """The courier is at this place, and so are both of the parcel's stops."""
    desk.ask([f"SUBMIT {parcel} {place} {place} {window}"])
    courier.send([f"BID {parcel} {version} 0 0 0"])
    while courier.read_reply() == "ERR bidding_closed":  # A busy machine can miss the deadline.
        desk.ask([f"RETRY {parcel}"])
        courier.send([f"BID {parcel} {version} 0 0 0"])
    courier.read_until("OFFER")
    courier.ask([f"CONFIRM {parcel} 1"])


def fill_route(desk, courier, place, window=WINDOW):
    """Gives a courier who has no route yet a full one, with ids of the largest size."""
    courier.ask([f"AT {place}"])
    for version in range(1, 51):
        parcel = f"{courier.name[-32:]}{version}".zfill(64)
        win_parcel(desk, courier, parcel, version, place, window)
