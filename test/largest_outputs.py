#!/usr/bin/env python3
"""Has the built server pass the largest outputs that it allows to the longest condition."""
from concurrent.futures import ThreadPoolExecutor

from built_server import Team, call, server, timed, work

with server():
    team = Team()
    keys = [team.add_runner([]) for _ in range(4)]
    last_key = team.add_runner(["last"])

    test = {"output": {"step": "build", "name": "report", "equals": "bad"}}
    team.submit([
        {"name": "build", "command": "", "matrix": {"shard": [str(i) for i in range(999)]}},
        {"name": "last", "command": "", "needs": ["build"], "labels": ["last"],
         "condition": {"none_of": [test] * 249}},
    ])
    with timed("report one long output from each job"), ThreadPoolExecutor(4) as pool:
        assert sum(pool.map(lambda key: work(key, {"report": "v" * 16_384}), keys)) == 999
    assert call(last_key, "POST", "/runner/attempts")["step"] == "last"
