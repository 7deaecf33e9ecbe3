#!/usr/bin/env python3
"""Fills the built server's memory, and checks that cleanup jobs still go out, so that runs can end."""
import random
from concurrent.futures import ThreadPoolExecutor

from built_server import Team, call, inputs_of, report, server, take
from filling import fill, overfull_server, server_to_fill
from pipelines import numbers

# A full store lets a change add only about a kilobyte.
OUTPUTS = {"report": "v" * 500}


def shards(count):
    return {"shard": numbers(count)}


def finish(key, job):
    """Makes each call that a runner needs to see a job through."""
    inputs_of(key, job)
    call(key, "POST", f"/runner/attempts/{job['id']}/heartbeat")
    report(key, job, outputs=OUTPUTS)


def end_and_delete_a_run():
    """A maintainer can end a run on a full server, and delete it to make room."""
    with server(STET_MEMORY="128M"):
        team = Team()
        key = team.add_runner([])
        run = team.submit([
            {"name": "build", "command": "", "matrix": shards(500)},
            {"name": "tidy", "command": "", "needs": ["build"], "when": "cleanup", "matrix": shards(20)},
        ])
        running = [take(key) for _ in range(10)]
        fill(team)

        # Ordinary jobs stop being handed out, but those that were can end, and then the cleanup runs.
        while "id" in (job := take(key, [201, 507])):
            running.append(job)
        for job in running:
            finish(key, job)
        call(team.token, "POST", f"{run}/cancel")
        while job := take(key):
            finish(key, job)

        statuses = [[job["status"] for job in step["jobs"]] for step in call(team.token, "GET", run)["steps"]]
        assert statuses == [["succeeded"] * len(running) + ["canceled"] * (500 - len(running)), ["succeeded"] * 20]
        call(team.token, "DELETE", run)


def pass_an_older_run():
    """A newer run's cleanup isn't stuck behind an older run's ordinary jobs."""
    with server_to_fill("two-runs") as team:
        key = team.add_runner([])
        older = team.submit([{"name": "build", "command": "", "matrix": shards(900)}])
        newer = team.submit([
            {"name": "up", "command": ""},
            {"name": "tidy", "command": "", "needs": ["up"], "when": "cleanup"},
        ])

    with overfull_server(team, "two-runs"):
        while "id" in take(key, [201, 507]):
            pass

        call(team.token, "POST", f"{newer}/cancel")
        job = take(key)
        assert job["step"] == "tidy"
        finish(key, job)
        call(team.token, "DELETE", newer)
        assert call(team.token, "GET", older)["status"] == "running"


def race_for_cleanups():
    """Runners that ask a full server at the same time get different cleanup jobs, and the rest get 507."""
    with server_to_fill("race") as team:
        keys = [team.add_runner([]) for _ in range(8)]
        team.submit([{"name": "build", "command": "", "matrix": shards(20)}])
        team.submit([{"name": "tidy", "command": "", "when": "cleanup", "matrix": shards(5)}])

    with overfull_server(team, "race"), ThreadPoolExecutor(8) as pool:
        replies = pool.map(lambda key: take(key, [201, 507]), keys)
        given = sorted((job["step"], job["matrix"]["shard"]) for job in replies if "id" in job)
        assert given == [("tidy", str(i)) for i in range(5)]


def decide_many_matched_jobs():
    """A full server can decide hundreds of matched jobs at once, by a result or by a cancellation."""
    with server_to_fill("matched") as team:
        key = team.add_runner([])
        matched = {"command": "", "matrix": {"os": ["linux"]} | shards(330),
                   "needs": [{"step": "up", "match": ["os"]}]}
        run = team.submit([
            {"name": "up", "command": "", "matrix": {"os": ["linux"]}},
            matched | {"name": "test", "condition": {"result": {"step": "up", "equals": "succeeded"}}},
            matched | {"name": "ship", "needs": [{"step": "test", "match": ["shard"]}]},
            matched | {"name": "down", "needs": [{"step": "ship", "match": ["shard"]}], "when": "cleanup"},
        ])
        up = take(key)

    with overfull_server(team, "matched"):
        finish(key, up)
        call(team.token, "POST", f"{run}/cancel")
        statuses = [{job["status"] for job in step["jobs"]} for step in call(team.token, "GET", run)["steps"]]
        assert statuses == [{"succeeded"}, {"canceled"}, {"canceled"}, {"ready"}]
        finish(key, take(key))


def refuse_a_replacement():
    """A full server refuses a run that would replace another, and cancels nothing."""
    with server_to_fill("replaced") as team:
        steps = [{"name": "build", "command": ""}]
        run = team.submit(steps)

    with overfull_server(team, "replaced"):
        team.submit(steps, 507, replace=True)
        assert call(team.token, "GET", run)["status"] == "running"


def drawn_steps(rng):
    return [
        {"name": f"s{i}", "command": "", "when": rng.choice(["success", "cleanup"]), "labels": ["{os}"],
         "matrix": {"os": rng.sample(["linux", "mac", "bsd"], rng.randint(1, 3))}}
        for i in range(3)
    ]


def ready_jobs(team, runs, labels, kinds):
    """The ready jobs of those kinds that suit a runner, in the order that it should get them."""
    shown = [call(team.token, "GET", run) for run in runs]
    return [
        (run["id"], step["name"], job["matrix"])
        for run in shown for step in run["steps"] for job in step["jobs"]
        if step["when"] in kinds and job["status"] == "ready" and set(job["labels"]) <= set(labels)
    ]


def take_in_order(key, expected):
    """The runner gets just these jobs next, and each again if it repeats its request."""
    for run, step, matrix in expected:
        repeat = f"{run}-{step}-{matrix['os']}"
        job = take(key, idempotency_key=repeat)
        assert (job["run"], job["step"], job["matrix"]) == (run, step, matrix)
        assert take(key, idempotency_key=repeat) == job
        finish(key, job)


def end_drawn_runs(seed):
    """Whatever is queued, a full server hands out every cleanup job that suits, and all runs can end."""
    with server_to_fill(f"drawn-{seed}") as team:
        rng = random.Random(seed)
        runners = [(team.add_runner(labels), labels) for labels in [["mac"], ["linux", "mac"]]]
        runs = [team.submit(drawn_steps(rng)) for _ in range(6)]
        for key, labels in runners:
            take_in_order(key, ready_jobs(team, runs, labels, ["success", "cleanup"])[:2])

    with overfull_server(team, f"drawn-{seed}"):
        for key, labels in runners:
            take_in_order(key, ready_jobs(team, runs, labels, ["cleanup"]))
            status = 507 if ready_jobs(team, runs, labels, ["success"]) else 204
            take(key, [status])

        for run in runs:
            if ready_jobs(team, [run], ["bsd"], ["cleanup"]):
                call(team.token, "POST", f"{run}/abandon")
            if call(team.token, "GET", run)["status"] == "running":
                assert call(team.token, "POST", f"{run}/cancel")["status"] == "canceled"
            call(team.token, "DELETE", run)


end_and_delete_a_run()
pass_an_older_run()
race_for_cleanups()
decide_many_matched_jobs()
refuse_a_replacement()
for seed in range(3):
    end_drawn_runs(seed)
