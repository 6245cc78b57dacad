#!/usr/bin/env python3
"""Runs the built server with full routes, whose deliveries all become late at the same moment.

The test runner sets PROGRAM and PORT. For another size, pass the number of couriers. With 1,000 it
takes about five minutes.
"""
import sys
import time

sys.dont_write_bytecode = True
from harness import JOBS, Client, fill_routes, parcel_id, running_server, window_until

COURIERS = int(sys.argv[1]) if sys.argv[1:] else 20
NAMES = [f"van{i:033}" for i in range(COURIERS)]
CLOSES = int(time.time()) + 100_000


def server_with_drive(seconds):
    """Starts the server again, with this travel time from the depot to the mill."""
    return running_server("data", NAMES, travel=[("depot", "mill", seconds)])


def load_every_van():
    """Leaves each courier at the depot, with all of their stops at the mill."""
    with running_server("data", NAMES, "--bid-time 150ms --confirm-time 1m"):
        for first in range(0, COURIERS, 50):
            vans = [Client(name) for name in NAMES[first : first + 50]]
            fill_routes(Client("desk"), vans, "mill", window_until(CLOSES))
            for van in vans:
                van.ask(["AT depot"])


def everything_becomes_late():
    """The server restarts with a drive to the mill that only fits for a few more seconds."""
    last_departure = int(time.time()) + 8
    with server_with_drive(CLOSES - last_departure):
        desk = Client("desk")
        for _ in range(COURIERS * JOBS):
            assert desk.read_until("LATE") == []
        delay = time.time() - last_departure
        assert 0 < delay < 1, f"the warnings took {delay:.2f} s"
        print(f"{COURIERS * JOBS} warnings took {delay:.2f} s")


def a_restless_device_is_reported_in_full():
    """Each of its reports starts or ends 50 warnings."""
    with server_with_drive(1_000_000):
        desk = Client("desk")
        assert desk.briefing == ["PARCEL"] * (COURIERS * JOBS) + ["LATE"] * (COURIERS * JOBS)

        van = Client(NAMES[0])
        for _ in range(20):
            van.ask(["AT mill", "AT depot"] * 50)
            desk.send(["PING"])
            assert desk.read_until("OK") == (["ONTIME"] * JOBS + ["LATE"] * JOBS) * 50

        recalled, canceled = parcel_id(van.name, 1), parcel_id(van.name, 2)
        desk.send([f"RECALL {recalled} {van.name}", f"CANCEL {canceled}"])
        assert desk.read_until("OK") == desk.read_until("OK") == ["PARCEL"]
        desk.send([f"WHERE {van.name}"])
        assert desk.read_reply().count(" delivery,") == JOBS - 2


def new_windows_end_the_warnings():
    """One full route is rescheduled, a parcel at a time, and stays on time after a crash."""
    ids = [parcel_id(NAMES[-1], job) for job in range(1, JOBS + 1)]
    with server_with_drive(1_000_000):
        desk = Client("desk")
        began = time.time()
        desk.send([f"RESCHEDULE {id} 2020-01-01T00:00:00Z 9999-01-01T00:00:00Z" for id in ids])
        for _ in ids:
            assert desk.read_until("OK") == ["RESCHEDULED", "ONTIME"]
        print(f"{JOBS} new windows took {time.time() - began:.2f} s")

    with server_with_drive(1_000_000):
        assert Client("desk").briefing.count("LATE") == desk.briefing.count("LATE") - JOBS


load_every_van()
everything_becomes_late()
a_restless_device_is_reported_in_full()
new_windows_end_the_warnings()
