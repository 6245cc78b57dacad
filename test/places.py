#!/usr/bin/env python3
"""Runs the built server with room for about 160 connections, and sees who gets a place.

The test runner sets PROGRAM and PORT.
"""
import sys

sys.dont_write_bytecode = True
from harness import Client, running_server

OPEN_FILES = 256


def one_device_locks_nobody_out():
    """Ann signs in 1,000 times, closes nothing, and reads nothing after each OK."""
    with running_server("again", ["ann", "bo"], "", OPEN_FILES):
        clients = [Client("ann") for _ in range(1_000)]
        clients += [Client("desk"), Client("bo")]


one_device_locks_nobody_out()
