#!/usr/bin/env python3
"""Has the built server compare the most cleanup jobs with the most runners, to give up on them."""
from concurrent.futures import ThreadPoolExecutor

from built_server import Team, call, server, timed
from pipelines import long

WANTED = [long(i) for i in range(16)]


def near_miss(number):
    """100 labels, among which are all that the jobs want but one of the last two."""
    return WANTED[:14] + [WANTED[14 + number % 2]] + [long(f"{number}-{i}") for i in range(85)]


with server():
    team = Team()
    with ThreadPoolExecutor(4) as pool:
        list(pool.map(lambda number: team.add_runner(near_miss(number)), range(1000)))
    run = team.submit([
        {"name": "tidy", "command": "", "when": "cleanup", "labels": WANTED,
         "matrix": {"shard": [long(i) for i in range(1000)]}},
    ])
    with timed("give up on 1,000 jobs that 1,000 runners nearly suit"):
        assert call(team.token, "POST", f"{run}/abandon")["status"] == "failed"
    call(team.token, "DELETE", run)
