#!/usr/bin/env python3
"""Runs the built server with a fleet of devices that bid their best insertion.

A burst of parcels is submitted at once, the server is killed halfway through, and the dispatcher
retries whatever comes back unassigned. Every parcel has to end up on exactly one route.
The test runner sets PROGRAM and PORT. For another size, pass the numbers of couriers and parcels.
"""
import asyncio
import random
import sys
import time

sys.dont_write_bytecode = True
from harness import PORT, WINDOW, hello, running_server

COURIERS, PARCELS = map(int, sys.argv[1:] or (100, 150))
FLAGS = "--bid-time 2s --confirm-time 2s"

rng = random.Random(1)
PLACES = {f"place{i}": (rng.randrange(900), rng.randrange(900)) for i in range(200)}
NAMES = [f"van{i}" for i in range(COURIERS)]


def seconds(a, b):
    return sum(abs(x - y) for x, y in zip(PLACES[a], PLACES[b]))


def length(path):
    return sum(map(seconds, path, path[1:]))


def best_insertion(start, stops, pickup, destination):
    before = length([start] + stops)
    return min(
        (length([start, *stops[:i], pickup, *stops[i:j], destination, *stops[j:]]) - before, i, j)
        for j in range(len(stops) + 1)
        for i in range(j + 1)
    )


async def connect(name):
    reader, writer = await asyncio.open_connection("127.0.0.1", PORT)
    writer.write(hello(name))
    return reader, writer


async def run_device(name):
    """Bids on every auction, and confirms nine offers in ten."""
    reader, writer = await connect(name)
    home = rng.choice(list(PLACES))
    writer.write(f"AT {home}\n".encode())
    version, place, stops, waiting = None, None, [], []
    try:
        async for line in reader:
            match line.decode().split():
                case ["ROUTE", version, place, _, *listed]:
                    stops = [stop.split(",")[2] for stop in listed]
                case ["AUCTION", parcel, pickup, destination, *_]:
                    waiting.append((parcel, pickup, destination))
                case ["OFFER", parcel, number, *_] if rng.random() < 0.9:
                    writer.write(f"CONFIRM {parcel} {number}\n".encode())
                case ["ERR", reason]:
                    assert reason in ("stale_route", "bidding_closed", "no_offer"), reason
                case ["BYE", reason]:
                    raise AssertionError(reason)
            while version and waiting:
                parcel, pickup, destination = waiting.pop()
                cost, i, j = best_insertion(place, stops, pickup, destination)
                writer.write(f"BID {parcel} {version} {cost} {i} {j}\n".encode())
    finally:
        writer.close()


async def run_dispatcher(owners, goal):
    """Records each parcel's courier in `owners`, until `goal` parcels have one."""
    reader, writer = await connect("desk")
    for i in range(PARCELS):
        pickup, destination = random.Random(i).sample(list(PLACES), 2)
        writer.write(f"SUBMIT p{i} {pickup} {destination} {WINDOW}\n".encode())
    while len(owners) < goal:
        match (await reader.readline()).decode().split():
            case ["PARCEL", parcel, "assigned", name]:
                assert owners.setdefault(parcel, name) == name, f"{parcel} changed hands"
            case ["PARCEL", parcel, "unassigned"]:
                assert parcel not in owners, f"{parcel} lost its courier"
                writer.write(f"RETRY {parcel}\n".encode())
            case [] | ["ERR" | "BYE", _] as words:
                raise AssertionError(f"the dispatcher got {words}")
    writer.close()


async def assign(owners, goal):
    async with asyncio.TaskGroup() as group:
        devices = [group.create_task(run_device(name)) for name in NAMES]
        await run_dispatcher(owners, goal)
        for device in devices:
            device.cancel()


async def deliveries(name):
    reader, writer = await connect(name)
    _, _, _, _, *stops = (await reader.readline()).decode().split()
    writer.close()
    return [(stop.split(",")[1], name) for stop in stops if stop.startswith("delivery")]


async def main():
    travel = [(a, b, seconds(a, b)) for a in PLACES for b in PLACES if a < b]
    owners, began = {}, time.monotonic()
    with running_server("data", NAMES, FLAGS, travel):
        await assign(owners, PARCELS // 2)

    with running_server("data", NAMES, FLAGS, travel) as server:
        await assign(owners, PARCELS)
        on_routes = [pair for name in NAMES for pair in await deliveries(name)]
        assert sorted(on_routes) == sorted(owners.items()), "the routes don't match the owners"
        server.terminate()
        assert server.wait(10) == 0, "the server didn't stop cleanly"
    print(f"{PARCELS} parcels went to {COURIERS} couriers in {time.monotonic() - began:.1f} s")


asyncio.run(asyncio.wait_for(main(), 240))
