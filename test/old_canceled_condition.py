#!/usr/bin/env python3
"""Checks that a saved condition on a result of "canceled" is false. The data has the types in saved/0001.

There ann has a project, with one runner and one run that hasn't started. The run's steps b and c
need a. b's condition is that a's result equals "canceled", and c's is the same inside a none_of.
"""
from built_server import Team, call, server, unpack, work

RUNNER_KEY = "key_8e6341d10d86f8f058aa893cb075baa3"

unpack("old_canceled_condition.tar.gz")

with server(DATA="data", JOIN_CODE="open sesame 42"):
    team = Team.saved()
    [runner] = team.list(f"{team.path}/runners")
    assert "registered_by" not in runner
    assert work(RUNNER_KEY) == 2

with server(DATA="data"):
    steps = call(team.token, "GET", team.only_run())["steps"]
    assert [(step["name"], step["result"], step["findings"]) for step in steps] == [
        ("a", "succeeded", []),
        ("b", "skipped", ["the result of a is succeeded"]),
        ("c", "succeeded", ["the result of a is succeeded"]),
    ]
