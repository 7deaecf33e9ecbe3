#!/usr/bin/env python3
"""Fills the built server's memory, and has a maintainer end and delete a run to make room."""
from built_server import Team, call, server, work


def fill(team):
    """Submits runs that have no jobs, until there's no room for even a small one."""
    for size in [60_000, 1_000]:
        step = {"name": "s", "command": "c" * size, "matrix": {"n": ["1"]}, "exclude": [{"n": "1"}]}
        while "id" in call(team.token, "POST", f"{team.path}/runs", {"name": "x", "steps": [step]}, [201, 507]):
            pass


with server(STET_MEMORY="128M"):
    team = Team()
    key = team.add_runner([])
    run = team.submit([
        {"name": "build", "command": ""},
        {"name": "tidy", "command": "", "needs": ["build"], "when": "cleanup",
         "matrix": {"n": [str(i) for i in range(100)]}},
    ])
    fill(team)
    call(team.token, "POST", f"{run}/cancel")
    assert work(key, {}) == 100
    call(team.token, "DELETE", run)
