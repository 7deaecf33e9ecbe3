#!/usr/bin/env python3
"""Has one call to a full server decide or cancel many steps, or decide a long condition."""
from contextlib import contextmanager

from built_server import call, report, take
from filling import overfull_server, server_to_fill
from pipelines import most_values, output_is, output_tests

BUILD = {"name": "build", "command": ""}


@contextmanager
def built_when_full(data, steps):
    """A runner takes `build`, the server fills, and the runner reports that it succeeded."""
    with server_to_fill(data) as team:
        key, run = team.add_runner([]), team.submit([BUILD] + steps)
        build = take(key)

    with overfull_server(team, data):
        report(key, build)
        yield team, key, run


for count in [40, 98]:
    tidy = {"name": "tidy", "command": "", "needs": ["build"], "when": "cleanup"}
    testers = [
        {"name": f"d{i}", "command": "", "needs": ["build"], "condition": output_is("build", f"changed{i}", "yes")}
        for i in range(count)
    ]
    with built_when_full(f"steps-{count}", [tidy] + testers) as (team, key, run):
        shown = {step["name"]: step for step in call(team.token, "GET", run)["steps"]}
        assert shown["build"]["result"] == "succeeded"
        for i in range(count):
            [job] = shown[f"d{i}"]["jobs"]
            assert (job["status"], job["why"]) == ("skipped", "Its condition was false.")
            assert shown[f"d{i}"]["findings"] == [f'changed{i} is "yes" in 0 of 1 jobs of build']

        report(key, take(key))
        assert call(team.token, "GET", run)["status"] == "succeeded"
        call(team.token, "DELETE", run, None, [204])

values = most_values()
tester = {"name": "d", "command": "", "needs": ["build"], "condition": {"any_of": output_tests("build", "o", values)}}
with built_when_full("long", [tester]) as (team, key, run):
    shown = call(team.token, "GET", run)
    assert (shown["status"], shown["steps"][1]["result"]) == ("succeeded", "skipped")
    assert shown["steps"][1]["findings"] == [f'o is "{value}" in 0 of 1 jobs of build' for value in values]

for count in [70, 99]:
    with server_to_fill(f"matched-{count}") as team:
        both = {"matrix": {"os": ["linux", "mac"]}}
        key = team.add_runner([])
        run = team.submit([BUILD | both] + [
            {"name": f"t{i}", "command": "", "needs": [{"step": "build", "match": ["os"]}]} | both for i in range(count)
        ])
        for build in [take(key) for _ in range(2)]:
            report(key, build)

    with overfull_server(team, f"matched-{count}"):
        assert call(team.token, "POST", f"{run}/cancel", None, [200])["status"] == "canceled"
        statuses = [job["status"] for job in team.jobs_of(run)]
        assert statuses == ["succeeded"] * 2 + ["canceled"] * (2 * count)
        call(team.token, "DELETE", run, None, [204])
