#!/usr/bin/env python3
"""Has one submission replace 200 of the largest runs, and prints how long that takes."""
from built_server import Team, server, timed

# A terminal's colors begin with this, and a finding takes six bytes for it.
ESCAPE = "\x1b"


def largest():
    """1,000 jobs with half a million links, and a condition that has left a megabyte of findings."""
    first = "s" * 100
    matrix = {"os": ["linux"], "n": list("0123456789")}
    tests = [{"output": {"step": first, "name": "o" * 100, "equals": str(i).rjust(640, ESCAPE)}} for i in range(249)]
    return [
        {"name": first, "command": "", "matrix": matrix, "when": "failure"},
        {"name": "s1", "command": "", "matrix": matrix, "when": "finished", "needs": [first],
         "condition": {"none_of": tests}},
    ] + [
        {"name": f"s{i}", "command": "", "matrix": matrix, "needs": [{"step": f"s{i - 1}", "match": ["os"]}]}
        for i in range(2, 100)
    ]


with server():
    team, steps = Team(), largest()
    with timed("fill the queue"):
        for _ in range(200):
            team.submit(steps)
    with timed("replace it"):
        new_id = team.submit(steps, replace=True).rpartition("/")[2]

# All of that outlasts a kill.
with server():
    fates = [(run["status"], run.get("replaced_by")) for run in team.list(f"{team.path}/runs")]
    assert fates == [("running", None)] + [("canceled", new_id)] * 200
