#!/usr/bin/env python3
"""Has one submission replace 200 of the largest runs, and prints how long that takes."""
from built_server import Team, server, timed
from pipelines import ESCAPE, most_values, numbers, output_tests


def largest():
    """1,000 jobs with half a million links, and a condition that takes nearly all of a request's megabyte."""
    first = "s" * 100
    matrix = {"os": ["linux"], "n": numbers(10)}
    tests = output_tests(first, "o" * 100, most_values(640, ESCAPE))
    return [
        {"name": first, "command": "", "matrix": matrix, "when": "failure"},
        {"name": "s1", "command": "", "matrix": matrix, "when": "finished", "needs": [first],
         "condition": {"none_of": tests}},
    ] + [
        {"name": f"s{i}", "command": "", "matrix": matrix, "needs": [{"step": f"s{i - 1}", "match": ["os"]}]}
        for i in range(2, 100)
    ]


with server():
    team, steps = Team(), largest()
    with timed("fill the queue"):
        for _ in range(200):
            team.submit(steps)
    with timed("replace it"):
        new_id = team.submit(steps, replace=True).rpartition("/")[2]

# All of that outlasts a kill.
with server():
    fates = [(run["status"], run.get("replaced_by")) for run in team.list(f"{team.path}/runs")]
    assert fates == [("running", None)] + [("canceled", new_id)] * 200
