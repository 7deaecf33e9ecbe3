#!/usr/bin/env python3
"""Draws runs whose every text may be at its longest. A full server has to show each, at every stage."""
import random

from built_server import Team, call, server, work
from filling import fill
from pipelines import ESCAPE, output_is


def drawn_steps(rng, is_longest):
    def up_to(size):
        return size if is_longest else rng.choice([1, rng.randint(1, size), size])

    def text(size, ending=""):
        return str(ending).rjust(up_to(size), ESCAPE if is_longest else rng.choice([ESCAPE, '"', "v"]))

    sizes = [1] * (up_to(14) - 1) + ([5, 10, 10] if is_longest else rng.choice([[2, 2, 2], [5, 10, 10]]))
    matrix = {str(axis).rjust(up_to(100), "a"): [text(200, f":{i}") for i in range(size)] for axis, size in enumerate(sizes)}
    first = {axis: options[0] for axis, options in matrix.items()}
    shared = list(matrix)[:-3]
    is_matched = bool(shared) and (is_longest or rng.random() < 0.5)
    tests = up_to(3 if is_matched and sizes[-1] == 10 else 80)
    wide = {"command": "", "matrix": matrix, "labels": [text(200) for _ in range(up_to(16))]}
    return [
        {"name": "build", "command": text(60_000), "matrix": {axis: [option] for axis, option in first.items()}},
        wide | {
            "name": "test", "when": "finished", "needs": [{"step": "build", "match": shared} if is_matched else "build"],
            "condition": {"none_of": [output_is("build", "o", text(1000)) for _ in range(tests)]},
        },
        wide | {"name": "ship", "needs": ["test"], "exclude": [first]},
    ]


def fail_builds():
    work(key, outcome="failed")


def cancel_runs():
    for run in runs:
        call(team.token, "POST", f"{run}/cancel")


rng = random.Random(0)
longest_command = [
    {"name": "build", "command": "é\n" * 130_000},
    {"name": "s", "command": "", "labels": ["missing"]},
]
with server():
    team = Team()
    key = team.add_runner([])
    runs = [team.submit(longest_command)] + [team.submit(drawn_steps(rng, is_longest=i == 0)) for i in range(5)]

for advance in [lambda: None, fail_builds, cancel_runs]:
    with server():
        advance()
        with_room = [call(team.token, "GET", run) for run in runs]
        assert longest_command[0]["command"] in [step["command"] for step in with_room[0]["steps"]]

    with server(STET_MEMORY="128M"):
        for run, expected in zip(runs, with_room):
            fill(team, has_huge_rows=True)
            assert call(team.token, "GET", run, None, [200]) == expected
