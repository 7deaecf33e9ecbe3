"""Fills the built server's memory, for the scripts in this folder."""
from contextlib import contextmanager

from built_server import call, server


def fill(team):
    """Submits runs that have no jobs, until there's no room for even a small one."""
    for size in [60_000, 1_000]:
        step = {"name": "s", "command": "c" * size, "matrix": {"n": ["1"]}, "exclude": [{"n": "1"}]}
        while "id" in call(team.token, "POST", f"{team.path}/runs", {"name": "x", "steps": [step]}, [201, 507]):
            pass


@contextmanager
def overfull_server(team, data):
    """Restarts a full server with less memory. Right at its limit, an ordinary job sometimes fits."""
    with server(STET_MEMORY="126M", DATA=data):
        fill(team)  # Just after it starts, the store may let a few writes through.
        yield
