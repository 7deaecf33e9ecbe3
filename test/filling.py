"""Fills the built server's memory, for the scripts in this folder."""
import time
from contextlib import contextmanager

from built_server import Team, call, server


def fill_with(team, size, has_huge_rows=False):
    """Submits runs that have no jobs and a command of that size, and returns how many fit."""
    count, step = 0, {"name": "s", "command": "c" * size, "matrix": {"n": ["1"]}, "exclude": [{"n": "1"}]}

    # The store can't compact a row of megabytes once it's nearly full, and fails a write or two by trying.
    statuses = [201, 507, 500] if has_huge_rows else [201, 507]
    while True:
        reply = call(team.token, "POST", f"{team.path}/runs", {"name": "x", "steps": [step]}, statuses)
        if "id" in reply:
            count += 1
        elif reply["error"] != "unsure":
            return count


def fill(team, has_huge_rows=False):
    """Leaves no room for even a small run."""
    for size in [60_000, 1_000]:
        fill_with(team, size, has_huge_rows)


@contextmanager
def server_to_fill(data):
    """Starts a small server for a new team, and fills it once the block has set up its runs."""
    with server(STET_MEMORY="128M", DATA=data):
        team = Team()
        yield team
        fill(team)


@contextmanager
def overfull_server(team, data):
    """Restarts a full server with less memory. Right at its limit, an ordinary job sometimes fits."""
    with server(STET_MEMORY="126M", DATA=data):
        fill(team)  # Just after it starts, the store may let a few writes through.
        yield


def expect_room_back(team):
    """With no log, deleting the run of full_deletion.py makes room for about 230 runs. Nine tenths of that will do."""
    count, deadline = 0, time.monotonic() + 120
    while count < 207:
        assert time.monotonic() < deadline, f"there was room for only {count}"
        time.sleep(2)
        count += fill_with(team, 60_000)
    assert "is stuck" not in open("server.log").read()
