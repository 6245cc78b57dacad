#!/usr/bin/env python3
"""Has couriers with full routes and long names report without a pause, with little memory.

Everyone else's changes have to be accepted meanwhile, just after it and 70 s later. It takes about
six minutes. Run it in an empty folder, with the built server in PROGRAM and a free port in PORT.
"""
import concurrent.futures
import itertools
import pathlib
import sys
import time

ROOT = pathlib.Path(__file__).parent.parent
sys.dont_write_bytecode = True
sys.path.append(str(ROOT / "test"))
from harness import WINDOW, Client, fill_route, running_server, win_parcel

A, B = "a" * 64, "b" * 64
TRAVEL = (ROOT / "sample/travel.csv").read_text() + f"{A},{B},60\n"
FLAGS = "--bid-time 100ms"
ids = itertools.count()


def flood(courier):
    end, reports = time.time() + 20, 0
    while time.time() < end:
        courier.ask([f"AT {B}"])
        courier.ask([f"AT {A}"])
        reports += 2
    courier.close()
    return reports


def work_as_usual(desk, bo):
    desk.ask([f"SUBMIT p{next(ids)} mill park {WINDOW}"])
    bo.ask(["AT park", "AT mill"])


def others_carry_on(memory, names):
    with running_server(memory, ["bo", *names], FLAGS, travel=TRAVEL, STET_MEMORY=memory):
        desk, bo = Client("desk"), Client("bo")
        bo.ask(["AT mill"])
        win_parcel(desk, bo, "first", 1)
        faulty = [Client(name) for name in names]
        for courier in faulty:
            fill_route(desk, courier, A)

        with concurrent.futures.ThreadPoolExecutor() as pool:
            floods = [pool.submit(flood, courier) for courier in faulty]
            while not all(each.done() for each in floods):
                work_as_usual(desk, bo)
                time.sleep(0.1)

        work_as_usual(desk, bo)
        time.sleep(70)
        work_as_usual(desk, bo)
        bo.ask(["COLLECTED first"])
        print(f"{memory} was enough for {sum(each.result() for each in floods)} reports")


def stuck_connections_keep_no_old_notices():
    """Each of her connections stops reading after all of the notices have been replaced again."""
    with running_server("stuck", ["ann", "bo"], FLAGS, travel=TRAVEL, STET_MEMORY="64M"):
        desk, bo, ann, stuck = Client("desk"), Client("bo"), Client("ann"), []
        fill_route(desk, ann, A)
        for _ in range(15):
            stuck.append(Client("ann"))
            for _ in range(100):
                ann.ask([f"AT {B}", f"AT {A}"] * 50)
        work_as_usual(desk, bo)


stuck_connections_keep_no_old_notices()
others_carry_on("256M", ["ann"])
others_carry_on("512M", ["ann", "cy", "di"])
