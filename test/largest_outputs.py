#!/usr/bin/env python3
"""Has the built server pass the largest outputs that it allows to the longest condition."""
from built_server import Team, call, report, server, take, timed, work, work_together
from pipelines import most_values, numbers, output_tests


def filled(count):
    """Shares an attempt's 16 KiB among that many outputs."""
    return {str(i).rjust(100, "o"): "v" * (16_384 // count) for i in range(count)}


def pipeline(outputs):
    """999 jobs, and a step that compares an output of each with 249 values that nearly match."""
    name, value = next(iter(outputs.items()))
    tests = output_tests("build", name, [value[:997] + ending for ending in most_values(3, "0")])
    return [
        {"name": "build", "command": "", "matrix": {"shard": numbers(999)}},
        {"name": "last", "command": "", "needs": ["build"], "labels": ["last"],
         "condition": {"none_of": tests}},
    ]


with server():
    team = Team()
    keys = [team.add_runner([]) for _ in range(4)]
    last_key = team.add_runner(["last"])

    for count in [1, 2, 16, 100]:
        outputs = filled(count)
        run = team.submit(pipeline(outputs))
        with timed(f"report {count} from each job"):
            assert work_together(keys, outputs) == 999

        with timed("show its findings"):
            assert len(call(team.token, "GET", run)["steps"][1]["findings"]) == 249

        # A retry evaluates the condition too.
        report(last_key, take(last_key), "failed")
        with timed("retry the last step"):
            call(team.token, "POST", f"{run}/retry")
        assert work(last_key) == 1
        call(team.token, "DELETE", run)
