#!/usr/bin/env python3
"""Runs the built server with little memory, under each kind of flood that reports can cause.

The routes are full, and the ids and names are of the largest size. Whatever is reported, other
people's changes have to be accepted, and they mustn't miss a notice. The test runner sets PROGRAM
and PORT.
"""
import sys
import time

sys.dont_write_bytecode = True
from floods import FAR, HOME, NEAR, flood, get_connections_stuck, others_carry_on, small_server
from harness import Client, fill_routes, window_until

NAME, MEMORY = "a" * 64, "64M"


def routes_take_little_room():
    for word in ["GOING", "AT"]:
        with others_carry_on("data", [NAME], MEMORY):
            flood(Client(NAME), word, NEAR, 4_000)


def warnings_take_little_room():
    """Each report starts or ends 50 warnings, and the dispatcher only reads them afterwards."""
    with others_carry_on("data", [NAME], MEMORY) as (desk, _):
        flood(Client(NAME), "AT", FAR, 10_000)
        desk.send(["PING"])
        warnings = [word for word in desk.read_until("OK") if word != "PARCEL"]
        assert warnings == (["LATE"] * 50 + ["ONTIME"] * 50) * 5_000


def unread_connections_take_little_room():
    """Each one gets stuck on its notices at a different time, and then again further on."""
    with others_carry_on("data", [NAME], MEMORY):
        courier = Client(NAME)
        stuck = get_connections_stuck(courier, reports_each=400)
        for connection in stuck:
            connection.lines.read(4_000_000)
        flood(courier, "AT", NEAR, 400)


with small_server("data", [NAME], MEMORY, "--bid-time 100ms"):
    fill_routes(Client("desk"), [Client(NAME)], HOME, window_until(time.time() + 100_000))
routes_take_little_room()
warnings_take_little_room()
unread_connections_take_little_room()
