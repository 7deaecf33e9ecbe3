#!/usr/bin/env python3
"""Sends the built server the largest requests that it allows, and prints how long they take."""
from built_server import Team, call, inputs_of, report, send_log, server, take, timed, work, work_together
from pipelines import long, numbers, output_is

LABELS = [long(i) for i in range(16)]
OUTPUTS = {str(i).rjust(100, "o"): "v" * 163 for i in range(100)}


def widest():
    """999 jobs with the most axes and labels, and a step whose 250-part condition reads them all."""
    matrix = {f"axis{i}": [long(i)] for i in range(15)} | {"shard": [long(i) for i in range(999)]}
    test = output_is("build", next(iter(OUTPUTS)), "v" * 163)
    return [
        {"name": "build", "command": "make", "matrix": matrix, "labels": LABELS},
        {"name": "last", "command": "c" * 500_000, "needs": ["build"], "labels": ["last"],
         "condition": {"all_of": [test] * 249}},
    ]


def deepest():
    """100 steps of 10 jobs, each of which needs all of those before it."""
    return [
        {"name": f"s{i}", "command": "", "needs": [f"s{j}" for j in range(i)], "matrix": {"n": numbers(10)}}
        for i in range(100)
    ]


def most_excluded():
    """10,000 combinations, of which 1,000 exclusions leave 90."""
    options = [long(i) for i in range(100)]
    pairs = [{"a": a, "b": b} for a in options[90:] for b in options][:910]
    return [{"name": "s", "command": "", "matrix": {"a": options, "b": options},
             "exclude": pairs + [{"a": a} for a in options[:90]]}]


with server():
    team = Team()
    ann, project = team.token, team.path
    keys = [team.add_runner(LABELS) for _ in range(8)]
    last_key = team.add_runner(["last"])

    with timed("submit the widest run"):
        wide = team.submit(widest())
    with timed("run it on 8 runners"):
        assert work_together(keys, OUTPUTS) == 999
    last = take(last_key)
    with timed("read the largest inputs"):
        inputs = inputs_of(last_key, last)
    assert [job["outputs"] for job in inputs["steps"]["build"]] == [OUTPUTS] * 999
    with timed("send the longest log"):
        for offset in range(0, 64 << 20, 128 << 10):
            send_log(last_key, last, offset, "l" * (128 << 10))
    send_log(last_key, last, 64 << 20, "l", status=413)
    report(last_key, last, "failed", {"a": "v" * 16_385}, status=400)
    report(last_key, last, "failed")

# All of that outlasts a kill.
with server():
    with timed("read the longest log"):
        assert sum(len(text) for text in team.log_of(last)) == 64 << 20
    with timed("retry the widest run"):
        call(ann, "POST", f"{wide}/retry")
    assert work(keys[0], OUTPUTS) == 0 and work(last_key, OUTPUTS) == 1
    with timed("show it"):
        assert call(ann, "GET", wide)["status"] == "succeeded"
    with timed("list its attempts"):
        assert len(team.list(f"{wide}/attempts")) == 1001
    call(ann, "DELETE", wide)

    with timed("submit the deepest run"):
        deep = team.submit(deepest())
    with timed("cancel and retry it"):
        assert call(ann, "POST", f"{deep}/cancel")["status"] == "canceled"
        call(ann, "POST", f"{deep}/retry")
    with timed("run it on 1 runner"):
        assert work(keys[0], OUTPUTS) == 1000

    with timed("submit the most exclusions"):
        team.submit(most_excluded())
    assert work(keys[0], OUTPUTS) == 90

    stuck = [{"name": "s", "command": "", "matrix": {"n": numbers(1000)},
              "labels": LABELS[:15] + ["missing-{n}"]}]
    with timed("fill the queue with jobs that no runner can do"):
        for _ in range(200):
            team.submit(stuck)
    team.submit(stuck, 409)
    with timed("poll that queue"):
        assert work(keys[0], OUTPUTS) == 0
    with timed("list its runs"):
        assert len(call(ann, "GET", f"{project}/runs?limit=200")["items"]) == 200
