"""What the scripts share that flood a small server with couriers' reports."""
import contextlib
import itertools

from harness import TOWN, WINDOW, Client, running_server

HOME, NEAR, FAR = "h" * 64, "n" * 64, "f" * 64
TRAVEL = TOWN + [(HOME, NEAR, 1), (HOME, FAR, 1_000_000)]
ids = itertools.count()


def small_server(folder, names, memory, flags=""):
    """Its couriers are these, and Bo, who only does ordinary work."""
    return running_server(folder, [*names, "bo"], flags, TRAVEL, STET_MEMORY=memory)


def work_as_usual(desk, bo):
    desk.ask([f"SUBMIT p{next(ids)} mill park {WINDOW}"])
    bo.ask(["AT park", "AT mill"])


@contextlib.contextmanager
def others_carry_on(folder, names, memory, flags=""):
    """Yields the dispatcher and Bo, whose changes have to be accepted afterwards."""
    with small_server(folder, names, memory, flags):
        desk, bo = Client("desk"), Client("bo")
        yield desk, bo
        work_as_usual(desk, bo)


def flood(courier, word, place, count, at_once=100):
    """Sends this many reports, to that place and home in turn."""
    reports = [f"{word} {place}", f"{word} {HOME}"] * (count // 2)
    for first in range(0, count, at_once):
        courier.ask(reports[first : first + at_once])


def get_connections_stuck(courier, reports_each):
    """Returns as many more connections as the courier may have, which read none of their notices.

    Each one signs in that many reports after the one before.
    """
    stuck = []
    for _ in range(15):
        stuck.append(Client(courier.name))
        flood(courier, "AT", NEAR, reports_each)
    return stuck
