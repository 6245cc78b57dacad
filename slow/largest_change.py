#!/usr/bin/env python3
"""Makes the largest change that the stated sizes allow, which removes a million bids.

One courier has every offer, and all the other bids have become too late for their windows. So that
courier's confirmation reopens every other auction. It takes about three minutes. Run it in an empty
folder, with the built server in PROGRAM and a free port in PORT.
"""
import datetime
import pathlib
import sys
import time

sys.dont_write_bytecode = True
sys.path.append(str(pathlib.Path(__file__).parent.parent / "test"))
from harness import Client, running_server

BID_SECONDS = 150
NAMES = [f"van{i:033}" for i in range(1_000)]
PARCELS = [f"{i:064}" for i in range(1_000)]


def timestamp(seconds):
    return datetime.datetime.fromtimestamp(seconds, datetime.timezone.utc).isoformat()


with running_server("data", NAMES, f"--bid-time {BID_SECONDS}s --confirm-time 5m"):
    # The job takes 600 s from the depot, which only fits while the bidding lasts.
    began, desk = time.time(), Client("desk")
    window = f"{timestamp(began)} {timestamp(began + BID_SECONDS + 600)}"
    desk.ask([f"SUBMIT {parcel} mill park {window}" for parcel in PARCELS])

    near, far = Client(NAMES[0]), [Client(name) for name in NAMES[1:]]
    near.ask(["AT mill"] + [f"BID {parcel} 1 300 0 0" for parcel in PARCELS])
    for van in far:
        van.send(["AT depot"] + [f"BID {parcel} 1 600 0 0" for parcel in PARCELS])
    for van in far:
        for _ in range(1 + len(PARCELS)):
            van.read_until("OK")
    far.clear()

    time.sleep(max(0, began + BID_SECONDS - time.time()))
    for _ in PARCELS:
        near.read_until("OFFER")

    began = time.time()
    near.send([f"CONFIRM {PARCELS[0]} 1"])
    notices = near.read_until("OK")
    assert notices.count("WITHDRAWN") == notices.count("AUCTION") == len(PARCELS) - 1
    took = time.time() - began
    print(f"the confirmation took {took:.1f} s")

    # That delay came out of each reopened auction's time, so they're all announced again.
    for _ in range(len(PARCELS) - 1 if took > 2 else 0):
        word, *_, deadline = near.lines.readline().split()
        left = datetime.datetime.fromisoformat(deadline).timestamp() - time.time()
        assert word == "AUCTION" and left >= BID_SECONDS - 2, f"{word} left {left:.1f} s"

# The server was killed, so this one has to read that change back.
with running_server("data", NAMES):
    desk = Client("desk")
    desk.send([f"STATUS {PARCELS[0]}", f"STATUS {PARCELS[-1]}"])
    assert desk.read_reply().endswith(f" assigned {NAMES[0]}")
    assert desk.read_reply().endswith(" bidding")
    print("it survived a restart")
