#!/usr/bin/env python3
"""Runs the built server with little memory, under each kind of flood that reports can cause.

The routes are full, and the ids and names are of the largest size. Whatever is reported, other
people's changes have to be accepted, and they mustn't miss a notice. The test runner sets PROGRAM
and PORT.
"""
import contextlib
import itertools
import sys
import time

sys.dont_write_bytecode = True
from harness import WINDOW, Client, fill_route, running_server

HOME, NEAR, FAR = "h" * 64, "n" * 64, "f" * 64
TRAVEL = f"from,to,seconds\n{HOME},{NEAR},1\n{HOME},{FAR},1000000\nmill,park,300\n"
NAME = "a" * 64
CLOSES = time.strftime("%Y-%m-%dT%H:%M:%SZ", time.gmtime(time.time() + 100_000))
ids = itertools.count()


def small_server(flags=""):
    return running_server("data", [NAME, "bo"], flags, travel=TRAVEL, STET_MEMORY="64M")


@contextlib.contextmanager
def others_carry_on():
    with small_server():
        desk, bo = Client("desk"), Client("bo")
        yield desk
        desk.ask([f"SUBMIT p{next(ids)} mill park {WINDOW}"])
        bo.ask(["AT park", "AT mill"])


def flood(courier, word, place, count):
    for _ in range(count // 100):
        courier.ask([f"{word} {place}", f"{word} {HOME}"] * 50)


def routes_take_little_room():
    for word in ["GOING", "AT"]:
        with others_carry_on():
            flood(Client(NAME), word, NEAR, 4_000)


def warnings_take_little_room():
    """Each report starts or ends 50 warnings, and the dispatcher only reads them afterwards."""
    with others_carry_on() as desk:
        flood(Client(NAME), "AT", FAR, 10_000)
        desk.send(["PING"])
        warnings = [word for word in desk.read_until("OK") if word != "PARCEL"]
        assert warnings == (["LATE"] * 50 + ["ONTIME"] * 50) * 5_000


def unread_connections_take_little_room():
    """Each one gets stuck on its notices at a different time, until she has as many as she may."""
    with others_carry_on():
        courier, stuck = Client(NAME), []
        for _ in range(15):
            stuck.append(Client(NAME))
            flood(courier, "AT", NEAR, 400)
        for connection in stuck:
            connection.lines.read(4_000_000)
        flood(courier, "AT", NEAR, 400)


with small_server("--bid-time 100ms"):
    fill_route(Client("desk"), Client(NAME), HOME, f"2020-01-01T00:00:00Z {CLOSES}")
routes_take_little_room()
warnings_take_little_room()
unread_connections_take_little_room()
