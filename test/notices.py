#!/usr/bin/env python3
"""Runs the built server under the loads that make the most notices.

The test runner sets PROGRAM and PORT.
"""
import contextlib
import os
import socket
import subprocess

PORT = int(os.environ["PORT"])
WINDOW = "2020-01-01T00:00:00Z 2999-01-01T00:00:00Z"


def token(name):
    return f"the-test-token-of-{name}"


@contextlib.contextmanager
def running_server(folder, couriers, flags, **settings):
    with open("travel.csv", "w") as file:
        file.write("from,to,seconds\ndepot,mill,300\nmill,park,300\n")
    env = dict(os.environ, DISPATCHERS=f"desk:{token('desk')}", **settings)
    env["COURIERS"] = ",".join(f"{name}:{token(name)}" for name in couriers)
    flags = f"--listen 127.0.0.1:{PORT} --travel travel.csv --data {folder} {flags}"
    server = subprocess.Popen([env["PROGRAM"], *flags.split()], env=env, stdout=subprocess.PIPE)
    try:
        assert server.stdout.readline().startswith(b"listening"), "the server didn't start"
        assert os.listdir(folder), "the data isn't in its folder"
        yield
    finally:
        server.kill()
        server.wait()


class Client:
    def __init__(self, name):
        self.name = name
        self.socket = socket.create_connection(("127.0.0.1", PORT), timeout=60)
        self.lines = self.socket.makefile()
        self.ask([f"HELLO {'dispatcher' if name == 'desk' else 'courier'} {token(name)}"])

    def send(self, requests):
        self.socket.sendall("".join(f"{request}\n" for request in requests).encode())

    def read_until(self, last_word):
        """Returns the first word of each notice that comes before a line with this one."""
        notices = []
        for line in self.lines:
            word = line.split(maxsplit=1)[0]
            assert word not in ("ERR", "BYE"), f"{self.name} got {line.strip()}"
            if word == last_word:
                return notices
            notices.append(word)
        raise AssertionError(f"{self.name} was disconnected")

    def read_reply(self):
        return next(line.strip() for line in self.lines if line.startswith(("OK", "ERR")))

    def ask(self, requests):
        self.send(requests)
        for _ in requests:
            self.read_until("OK")


def a_burst_drops_nobody():
    """Every courier sets off at the same moment, which voids 54,000 bids."""
    names, parcels = [f"van{i}" for i in range(900)], range(60)
    with running_server("burst", names, "--bid-time 10m"):
        Client("desk").ask([f"SUBMIT p{i} mill park {WINDOW}" for i in parcels])
        vans = [Client(name) for name in names]
        for van in vans:
            van.send(["AT depot"] + [f"BID p{i} 1 600 0 0" for i in parcels])
        for van in vans:
            for _ in range(1 + len(parcels)):
                van.read_until("OK")

        for van in vans:
            van.send(["GOING mill"])
        for van in vans:
            assert van.read_until("OK") == ["ROUTE"] + ["VOID"] * len(parcels)


def win_parcel(desk, courier, parcel, version):
    desk.ask([f"SUBMIT {parcel} mill mill {WINDOW}"])
    courier.send([f"BID {parcel} {version} 0 0 0"])
    while courier.read_reply() == "ERR bidding_closed":  # A busy machine can miss the deadline.
        desk.ask([f"RETRY {parcel}"])
        courier.send([f"BID {parcel} {version} 0 0 0"])
    courier.read_until("OFFER")
    courier.ask([f"CONFIRM {parcel} 1"])


def catching_up_takes_little_memory():
    """Twelve connections each fall 30 MB behind a route of the largest size, and then read on."""
    with running_server("backlog", ["ann"], "--bid-time 100ms", STET_MEMORY="192M"):
        ann, desk = Client("ann"), Client("desk")
        ann.ask(["AT mill"])
        for version in range(1, 51):
            win_parcel(desk, ann, f"{version:064}", version)

        laggards, moves = [Client("ann") for _ in range(12)], 3_000
        for _ in range(moves // 100):
            ann.ask(["AT park", "AT mill"] * 50)

        for laggard in laggards:
            laggard.send(["PING"])
            for _ in range(moves // 3):
                laggard.read_until("ROUTE")
        for laggard in laggards:
            assert laggard.read_until("OK") == ["ROUTE"] * (moves - moves // 3)


a_burst_drops_nobody()
catching_up_takes_little_memory()
