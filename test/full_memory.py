#!/usr/bin/env python3
"""Fills the built server's memory, and has a maintainer end and delete a run to make room."""
from built_server import Team, call, server

# A full store lets a change add only about a kilobyte.
OUTPUTS = {"report": "v" * 500}


def shards(count):
    return {"shard": [str(i) for i in range(count)]}


def fill(team):
    """Submits runs that have no jobs, until there's no room for even a small one."""
    for size in [60_000, 1_000]:
        step = {"name": "s", "command": "c" * size, "matrix": {"n": ["1"]}, "exclude": [{"n": "1"}]}
        while "id" in call(team.token, "POST", f"{team.path}/runs", {"name": "x", "steps": [step]}, [201, 507]):
            pass


def finish(key, job):
    """Makes each call that a runner needs to see a job through."""
    attempt = f"/runner/attempts/{job['id']}"
    call(key, "GET", f"{attempt}/inputs")
    call(key, "POST", f"{attempt}/heartbeat")
    call(key, "POST", f"{attempt}/result", {"outcome": "succeeded", "outputs": OUTPUTS})


with server(STET_MEMORY="128M"):
    team = Team()
    key = team.add_runner([])
    run = team.submit([
        {"name": "build", "command": "", "matrix": shards(500)},
        {"name": "tidy", "command": "", "needs": ["build"], "when": "cleanup", "matrix": shards(20)},
    ])
    running = [call(key, "POST", "/runner/attempts") for _ in range(10)]
    fill(team)

    # Ordinary jobs stop being handed out, but those that were can end, and then the cleanup runs.
    while "id" in (job := call(key, "POST", "/runner/attempts", None, [201, 507])):
        running.append(job)
    for job in running:
        finish(key, job)
    call(team.token, "POST", f"{run}/cancel")
    while job := call(key, "POST", "/runner/attempts"):
        finish(key, job)

    statuses = [[job["status"] for job in step["jobs"]] for step in call(team.token, "GET", run)["steps"]]
    assert statuses == [["succeeded"] * len(running) + ["canceled"] * (500 - len(running)), ["succeeded"] * 20]
    call(team.token, "DELETE", run)

# A newer run's cleanup isn't stuck behind an older run's ordinary jobs.
with server(STET_MEMORY="128M", DATA="two-runs"):
    team = Team()
    key = team.add_runner([])
    older = team.submit([{"name": "build", "command": "", "matrix": shards(900)}])
    newer = team.submit([
        {"name": "up", "command": ""},
        {"name": "tidy", "command": "", "needs": ["up"], "when": "cleanup"},
    ])
    fill(team)
    while "id" in call(key, "POST", "/runner/attempts", None, [201, 507]):
        pass

    call(team.token, "POST", f"{newer}/cancel")
    job = call(key, "POST", "/runner/attempts")
    assert job["step"] == "tidy"
    finish(key, job)
    call(team.token, "DELETE", newer)
    assert call(team.token, "GET", older)["status"] == "running"
