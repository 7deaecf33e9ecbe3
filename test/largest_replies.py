#!/usr/bin/env python3
"""Asks the built server for the largest replies that it can be made to send."""
from built_server import Team, call, inputs_of, report, send_log, server, take, timed, work_together
from pipelines import ESCAPE


def escaped(size, ending=""):
    return str(ending).rjust(size, ESCAPE)


OUTPUTS = {str(i).rjust(100, "o"): escaped(163) for i in range(100)}

# 16 axes, and 999 combinations.
MATRIX = {
    str(axis).rjust(100, "a"): [escaped(200, option) for option in range(options)]
    for axis, options in enumerate([1] * 13 + [3, 9, 37])
}
LABELS = [escaped(200, i) for i in range(16)]
PIECE = escaped(128 << 10)

# With little memory, a reply that's built in one go fails however fast the machine is.
with server(STET_MEMORY="256M"):
    team = Team()
    keys = [team.add_runner(LABELS) for _ in range(4)]
    last_key = team.add_runner(["last"])
    run = team.submit([
        {"name": "build", "command": "", "matrix": MATRIX, "labels": LABELS},
        {"name": "last", "command": "", "needs": ["build"], "labels": ["last"]},
    ])
    assert work_together(keys, OUTPUTS) == 999

    last = take(last_key)
    with timed("read the inputs"):
        inputs = inputs_of(last_key, last)
    assert [job["outputs"] for job in inputs["steps"]["build"]] == [OUTPUTS] * 999

    with timed("show the run"):
        jobs = call(team.token, "GET", run)["steps"][0]["jobs"]
    assert [job["labels"] for job in jobs] == [LABELS] * 999
    assert [job["matrix"] for job in jobs] == [job["matrix"] for job in inputs["steps"]["build"]]

    with timed("list its attempts"):
        attempts = team.list(f"{run}/attempts")
    assert [attempt["outputs"] for attempt in attempts[:-1]] == [OUTPUTS] * 999

    for piece in range(200):
        send_log(last_key, last, piece * len(PIECE), PIECE)
    report(last_key, last)
    with timed("read the log"):
        assert team.log_of(last) == [PIECE] * 200

    most_labels = [escaped(200, i) for i in range(50)]
    for _ in range(200):
        team.add_runner(most_labels)
    with timed("list the runners"):
        runners = team.list(f"{team.path}/runners")
    assert [runner["labels"] for runner in runners[5:]] == [most_labels] * 200
