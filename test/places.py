#!/usr/bin/env python3
"""Runs the built server with room for about 160 connections, and sees who gets a place.

The test runner sets PROGRAM and PORT.
"""
import contextlib
import itertools
import socket
import sys
import time

sys.dont_write_bytecode = True
from harness import PORT, TOWN, WINDOW, Client, Goodbye, hello, running_server

OPEN_FILES = 256
SUBURBS = [("depot", f"{i:064}", 900) for i in range(1_000)]  # for a long reply to PLACES


def one_device_locks_nobody_out():
    """Ann signs in 1,000 times, closes nothing, and reads nothing after each OK."""
    with running_server("again", ["ann", "bo"], open_files=OPEN_FILES):
        clients = [Client("ann") for _ in range(1_000)]
        clients += [Client("desk"), Client("bo")]


def sign_in_without_reading(name):
    connection = socket.socket()
    connection.setsockopt(socket.SOL_SOCKET, socket.SO_RCVBUF, 1_024)
    connection.settimeout(60)
    connection.connect(("127.0.0.1", PORT))
    connection.sendall(hello(name))
    assert connection.recv(3, socket.MSG_PEEK) != b"BYE", f"{name} was turned away"
    connection.setblocking(False)
    return connection


def a_device_that_reads_nothing_locks_nobody_out(folder, requests):
    """Ann's connections leave a long briefing unread, and the latest 200 keep sending requests."""
    with running_server(folder, ["ann", "bo"], "--bid-time 10m", TOWN + SUBURBS, OPEN_FILES):
        Client("desk").ask([f"SUBMIT {i:064} mill park {WINDOW}" for i in range(1_000)])
        connections = []
        for _ in range(300):
            connections.append(sign_in_without_reading("ann"))
            for connection in connections[-200:]:
                with contextlib.suppress(BlockingIOError, ConnectionError):
                    connection.send(requests)
        connections += [Client("desk"), Client("bo")]


def sign_in_unless_full(name):
    try:
        return Client(name)
    except Goodbye as goodbye:
        assert str(goodbye) == f"{name} got BYE full", goodbye
        return None


def a_silent_courier_keeps_their_place():
    """The server is full of couriers who have been silent for longer than an idle one is spared."""
    names = [f"van{i}" for i in range(OPEN_FILES)]
    with running_server("full", names, open_files=OPEN_FILES):
        vans = list(itertools.takewhile(bool, map(sign_in_unless_full, names)))
        assert 100 < len(vans) < len(names) - 1, f"{len(vans)} couriers had a place"
        time.sleep(7)
        assert sign_in_unless_full(names[-1]) is None, "a newcomer took someone's place"
        for van in vans:
            van.ask(["PING"])


one_device_locks_nobody_out()
a_silent_courier_keeps_their_place()
a_device_that_reads_nothing_locks_nobody_out("silent", b"")
a_device_that_reads_nothing_locks_nobody_out("pinging", b"PING\n" * 100)
a_device_that_reads_nothing_locks_nobody_out("stuck", b"PLACES\n" * 100)  # 6 MB of replies
a_device_that_reads_nothing_locks_nobody_out("moving", b"AT mill\nAT park\n")
