#!/usr/bin/env python3
"""Has the built server show a run whose longest condition is on its largest matrix."""
from built_server import Team, call, report, server, take, timed
from pipelines import most_values, numbers, output_tests

VALUES = most_values()


def expect_shown(status, why):
    with timed("show the run"):
        step = call(team.token, "GET", run, None, [200])["steps"][1]
    assert [(job["status"], job["why"]) for job in step["jobs"]] == [(status, why)] * 999
    assert step["findings"] == [f'o is "{value}" in 0 of 1 jobs of build' for value in VALUES]


for settings in [{"DATA": "usual"}, {"DATA": "small", "STET_MEMORY": "128M"}]:
    with server(**settings):
        team = Team()
        key = team.add_runner([])
        run = team.submit([
            {"name": "build", "command": ""},
            {"name": "test", "command": "", "needs": ["build"], "matrix": {"n": numbers(999)},
             "condition": {"none_of": output_tests("build", "o", VALUES)}},
        ])
        report(key, take(key))
        expect_shown("ready", "The steps that it needs succeeded. Its condition held.")
        call(team.token, "POST", f"{run}/cancel")

    with server(**settings):
        expect_shown("canceled", "The run was canceled before it could start.")
