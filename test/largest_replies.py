#!/usr/bin/env python3
"""Asks the built server for the largest replies that it can be made to send."""
from concurrent.futures import ThreadPoolExecutor

from built_server import Team, call, server, timed, work

# A terminal's colors begin with this, and JSON takes six bytes for it.
ESCAPE = "\x1b"


def escaped(size, ending=""):
    return str(ending).rjust(size, ESCAPE)


OUTPUTS = {str(i).rjust(100, "o"): escaped(163) for i in range(100)}

# 16 axes, and 999 combinations.
MATRIX = {
    str(axis).rjust(100, "a"): [escaped(200, option) for option in range(options)]
    for axis, options in enumerate([1] * 13 + [3, 9, 37])
}

with server():
    team = Team()
    keys = [team.add_runner([]) for _ in range(4)]
    last_key = team.add_runner(["last"])
    team.submit([
        {"name": "build", "command": "", "matrix": MATRIX},
        {"name": "last", "command": "", "needs": ["build"], "labels": ["last"]},
    ])
    with ThreadPoolExecutor(4) as pool:
        assert sum(pool.map(lambda key: work(key, OUTPUTS), keys)) == 999

    last = call(last_key, "POST", "/runner/attempts")["id"]
    with timed("read the inputs"):
        inputs = call(last_key, "GET", f"/runner/attempts/{last}/inputs")
    assert [job["outputs"] for job in inputs["steps"]["build"]] == [OUTPUTS] * 999
