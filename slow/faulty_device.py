#!/usr/bin/env python3
"""Has couriers with full routes and long names report without a pause, with little memory.

Everyone else's changes have to be accepted meanwhile, just after it and 70 s later. It takes about
six minutes. Run it in an empty folder, with the built server in PROGRAM and a free port in PORT.
"""
import concurrent.futures
import pathlib
import sys
import time

sys.dont_write_bytecode = True
sys.path.append(str(pathlib.Path(__file__).parent.parent / "test"))
from floods import HOME, NEAR, flood, get_connections_stuck, others_carry_on, work_as_usual
from harness import Client, fill_routes, parcel_id, win_parcels

FLAGS = "--bid-time 100ms"


def report_for_20_seconds(courier):
    """Waits for each reply, disconnects at the end, and returns the number of reports."""
    end, reports = time.time() + 20, 0
    while time.time() < end:
        flood(courier, "AT", NEAR, 2, at_once=1)
        reports += 2
    courier.close()
    return reports


def faulty_devices_stop_nobody(memory, names):
    with others_carry_on(memory, names, memory, FLAGS) as (desk, bo):
        bo.ask(["AT mill"])
        win_parcels(desk, [bo], 1, "mill")
        faulty = [Client(name) for name in names]
        fill_routes(desk, faulty, HOME)

        with concurrent.futures.ThreadPoolExecutor() as pool:
            floods = [pool.submit(report_for_20_seconds, courier) for courier in faulty]
            while not all(each.done() for each in floods):
                work_as_usual(desk, bo)
                time.sleep(0.1)

        work_as_usual(desk, bo)
        time.sleep(70)
        work_as_usual(desk, bo)
        bo.ask([f"COLLECTED {parcel_id('bo', 1)}"])
    print(f"{memory} was enough for {sum(each.result() for each in floods)} reports")


def stuck_connections_keep_no_old_notices():
    """Each of her connections stops reading after all of the notices have been replaced again."""
    with others_carry_on("stuck", ["ann"], "64M", FLAGS) as (desk, _):
        ann = Client("ann")
        fill_routes(desk, [ann], HOME)
        _still_open = get_connections_stuck(ann, reports_each=10_000)


stuck_connections_keep_no_old_notices()
faulty_devices_stop_nobody("256M", ["ann"])
faulty_devices_stop_nobody("512M", ["ann", "cy", "di"])
