#!/usr/bin/env python3
"""Sends the built server the largest pipelines with matched needs, and prints how long they take."""
from collections import Counter

from built_server import Team, call, report, server, take, timed, work, work_together
from pipelines import ESCAPE, most_values, numbers, output_is


def statuses(run):
    return Counter(job["status"] for job in team.jobs_of(run))


def end_next(outcome):
    job = take(keys[0])
    report(keys[0], job, outcome)
    return job


def deepest():
    """100 steps of 10 jobs, each of which matches all of those before it."""
    run = team.submit([
        {"name": f"s{i}", "command": "", "matrix": {"n": numbers(10)},
         "needs": [{"step": f"s{j}", "match": ["n"]} for j in range(i)]}
        for i in range(100)
    ])
    for outcome in ["succeeded", "succeeded", "succeeded", "failed"]:
        job = end_next(outcome)
    assert (job["step"], job["matrix"]) == ("s0", {"n": "3"})
    work_together(keys)
    assert statuses(run) == {"succeeded": 900, "failed": 1, "skipped": 99}
    call(team.token, "POST", f"{run}/retry")
    assert work_together(keys) == 100 and statuses(run) == {"succeeded": 1000}
    call(team.token, "DELETE", run)


def most_links():
    """Each job depends on every earlier step's jobs, which it matches on 15 long options."""
    shared = {chr(ord("a") + axis): ["x" * 200] for axis in range(15)}
    with timed("  submit"):
        run = team.submit([
            {"name": f"s{i}", "command": "", "matrix": shared | {"shard": numbers(10)},
             "needs": [{"step": f"s{j}", "match": list(shared)} for j in range(i)]}
            for i in range(100)
        ])
    for action in ["cancel", "retry"]:
        with timed(f"  {action}"):
            call(team.token, "POST", f"{run}/{action}")
    for outcome in ["succeeded"] * 9 + ["failed"]:
        end_next(outcome)
    with timed("  show"):
        assert statuses(run) == {"succeeded": 9, "failed": 1, "skipped": 990}
    call(team.token, "DELETE", run)


def most_reading():
    """Eight jobs each compare an output of 992 others with 249 values that nearly match."""
    outputs = {str(i).rjust(100, "o"): "v" * 1000 for i in range(16)}
    tests = [output_is("build", list(outputs)[i % 16], value) for i, value in enumerate(most_values())]
    run = team.submit([
        {"name": "build", "command": "", "matrix": {"os": ["linux"], "shard": numbers(992)}},
        {"name": "last", "command": "", "matrix": {"os": ["linux"], "n": numbers(8)}, "labels": ["last"],
         "needs": [{"step": "build", "match": ["os"]}], "condition": {"none_of": tests}},
    ])
    assert work_together(keys, outputs) == 992
    for action in ["cancel", "retry"]:
        with timed(f"  {action}"):
            call(team.token, "POST", f"{run}/{action}")
    with timed("  show"):
        assert [len(job["findings"]) for job in team.jobs_of(run)[992:]] == [249] * 8
    with timed("  run the last 8"):
        assert work(last_key) == 8
    call(team.token, "DELETE", run)


def longest_explanations():
    """500 jobs with the longest findings, and 499 whose `why` has the longest options."""
    matrix = {
        str(axis).rjust(100, "a"): [str(option).rjust(200, ESCAPE) for option in range(options)]
        for axis, options in enumerate([1] * 13 + [5, 10, 10])
    }
    first = {axis: options[0] for axis, options in matrix.items()}
    test = output_is("build", "o" * 100, ESCAPE * 1000)
    labels = [str(i).rjust(200, ESCAPE) for i in range(16)]
    run = team.submit([
        {"name": "build", "command": "", "matrix": {axis: [option] for axis, option in first.items()}},
        {"name": "test", "command": "", "matrix": matrix, "labels": labels, "when": "finished",
         "needs": [{"step": "build", "match": list(matrix)[:13]}], "condition": {"none_of": [test] * 3}},
        {"name": "ship", "command": "", "matrix": matrix, "labels": labels, "needs": ["test"],
         "exclude": [first]},
    ])
    end_next("failed")
    with timed("  show"):
        jobs = team.jobs_of(run)
    assert [len(job["findings"]) for job in jobs[1:501]] == [3] * 500
    assert all(option in job["why"] for job in jobs[501:] for option in first.values())


with server(STET_MEMORY="256M"):
    team = Team()
    keys = [team.add_runner([]) for _ in range(4)]
    last_key = team.add_runner(["last"])
    for case in [longest_explanations, most_links, most_reading, deepest]:
        with timed(case.__name__):
            case()
