#!/usr/bin/env python3
"""Draws pipelines from all over the limits, whose shape mustn't matter to a full server."""
import random

from built_server import call, report, take
from filling import overfull_server, server_to_fill
from pipelines import ESCAPE, numbers, output_is, output_tests

OUTPUTS = {"o": "v" * 1000}


def drawn_condition(rng, parts):
    """Tests of `build`, in a group that every one of them helps to settle."""
    # JSON takes six bytes for an escape, and the store's journal two for a line break.
    letter, size = rng.choice([("v", 3), ("v", 1000), (ESCAPE, 450), ("\n", 1000)])
    name = rng.choice(["o", "o" * 100])
    tests = [
        {"result": {"step": "build", "equals": "failed"}} if rng.random() < 0.1
        else output_is("build", name, str(i).rjust(size, letter))
        for i in range(max(parts - 1, 1))
    ]
    return tests[0] if parts == 1 else {rng.choice(["any_of", "none_of"]): tests}


def drawn_steps(rng):
    """`build`, which is the only job that a runner can take, and steps that depend on it."""
    count = rng.choice([1, 10, 70, 99])
    jobs = rng.choice([1, 8, 999 // count])
    matched_share, chained_share = rng.choice([0, 0.5, 1]), rng.choice([0, 0, 1])
    parts = 250 // count
    steps = [{"name": "build", "command": "", "matrix": {"os": ["linux"]}}]
    for i in range(count):
        is_matched = rng.random() < matched_share
        needs = [step["name"] for step in steps] if rng.random() < chained_share else ["build"]
        step = {
            "name": f"s{i}", "command": "", "labels": ["missing"],
            "matrix": {"os": ["linux"], "n": numbers(jobs)},
            "needs": [{"step": need, "match": ["os"]} for need in needs] if is_matched else needs,
            "when": rng.choice(["success"] * 6 + ["finished"] * 3 + ["failure"]),
        }
        own_parts = min(parts, 2000 // (count * jobs)) if is_matched else parts
        if rng.random() < 0.8:
            step["condition"] = drawn_condition(rng, own_parts)
        steps.append(step)
    return steps


def largest(is_matched):
    """The most that a run saves: half a million links, and a condition with the longest names and values."""
    name, matrix = "b" * 100, {"os": ["linux"], "n": numbers(10)}
    tests = output_tests(name, "o" * 100, [(ESCAPE * 500 + number).rjust(1000, "v") for number in numbers(249)])
    steps = [
        {"name": name, "command": "", "matrix": {"os": ["linux"]}},
        {"name": "s1", "command": "", "labels": ["missing"], "matrix": matrix | {"n": numbers(8)},
         "needs": [{"step": name, "match": ["os"]} if is_matched else name], "condition": {"none_of": tests}},
    ]
    return steps + [
        {"name": f"s{i}", "command": "", "matrix": matrix,
         "needs": [f"s{j}" for j in range(1, i - 1)] + [{"step": f"s{i - 1}", "match": ["os"]}]}
        for i in range(2, 100)
    ]


def status_of(team, run):
    return next(each["status"] for each in team.list(f"{team.path}/runs") if run.endswith(each["id"]))


def all_at_once(steps):
    """The same steps, with nothing to stop them all from being ready as soon as `build` succeeds."""
    return steps[:1] + [step | {"needs": step["needs"][:1], "when": "success", "condition": None} for step in steps[1:]]


def drawn(seed):
    rng = random.Random(seed)
    return [drawn_steps(rng) for _ in range(20)]


batches = [[largest(False), largest(True)], drawn(0), drawn(1), drawn(2), [all_at_once(steps) for steps in drawn(3)]]
for number, pipelines in enumerate(batches):
    data = f"data-{number}"
    with server_to_fill(data) as team:
        key = team.add_runner([])
        runs = [team.submit(steps) for steps in pipelines]
        builds = [take(key) for _ in runs]

    # Changes to several large runs in a row can take up the reserve for a moment, as README.md says.
    for at, (run, build) in enumerate(zip(runs, builds)):
        with overfull_server(team, data):
            # Most runs are canceled with their later jobs ready, and the rest while those wait.
            is_early = at % 4 == 3
            if is_early:
                assert call(team.token, "POST", f"{run}/cancel", None, [200])["status"] == "canceling"
            report(key, build, outputs=OUTPUTS)
            if not is_early and status_of(team, run) == "running":
                assert call(team.token, "POST", f"{run}/cancel", None, [200])["status"] == "canceled"
            call(team.token, "DELETE", run, None, [204])
