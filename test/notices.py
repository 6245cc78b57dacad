#!/usr/bin/env python3
"""Runs the built server under the loads that make the most notices.

The test runner sets PROGRAM and PORT.
"""
import sys

sys.dont_write_bytecode = True
from harness import WINDOW, Client, fill_routes, running_server


def a_burst_drops_nobody():
    """Every courier sets off at the same moment, which voids 54,000 bids."""
    names, parcels = [f"van{i}" for i in range(900)], range(60)
    with running_server("burst", names, "--bid-time 10m"):
        Client("desk").ask([f"SUBMIT p{i} mill park {WINDOW}" for i in parcels])
        vans = [Client(name) for name in names]
        for van in vans:
            van.send(["AT depot"] + [f"BID p{i} 1 600 0 0" for i in parcels])
        for van in vans:
            for _ in range(1 + len(parcels)):
                van.read_until("OK")

        for van in vans:
            van.send(["GOING mill"])
        for van in vans:
            assert van.read_until("OK") == ["ROUTE"] + ["VOID"] * len(parcels)


def catching_up_takes_little_memory():
    """Twelve connections each fall 30 MB behind a route of the largest size, and then read on."""
    with running_server("backlog", ["ann"], "--bid-time 100ms", STET_MEMORY="192M"):
        ann, desk = Client("ann"), Client("desk")
        fill_routes(desk, [ann], "mill")

        laggards, moves = [Client("ann") for _ in range(12)], 3_000
        for _ in range(moves // 100):
            ann.ask(["AT park", "AT mill"] * 50)

        for laggard in laggards:
            laggard.send(["PING"])
            for _ in range(moves // 3):
                laggard.read_until("ROUTE")
        for laggard in laggards:
            assert laggard.read_until("OK") == ["ROUTE"] * (moves - moves // 3)


a_burst_drops_nobody()
catching_up_takes_little_memory()
