#!/usr/bin/env python3
"""Sends the built server the largest requests that it allows, and prints how long they take."""
import http.client
import json
import os
import subprocess
import time
from concurrent.futures import ThreadPoolExecutor
from contextlib import contextmanager


@contextmanager
def server():
    child = subprocess.Popen([os.environ["PROGRAM"]], stdout=subprocess.PIPE, stderr=open("server.log", "a"))
    try:
        assert child.stdout.readline(), "the server didn't start"
        yield
    finally:
        child.kill()
        child.wait()


@contextmanager
def timed(what):
    start = time.monotonic()
    yield
    print(f"{what}: {time.monotonic() - start:.3f} s", flush=True)


def call(token, method, path, body=None, status=None):
    connection = http.client.HTTPConnection("127.0.0.1", int(os.environ["PORT"]), timeout=60)
    headers = {"content-type": "application/json"}
    if token:
        headers["authorization"] = f"Bearer {token}"
    connection.request(method, path, None if body is None else json.dumps(body), headers)
    reply = connection.getresponse()
    text = reply.read()
    connection.close()
    assert reply.status == status if status else reply.status < 300, (path, reply.status, text[:300])
    return json.loads(text) if text else None


def long(text):
    return str(text).rjust(200, "x")


LABELS = [long(i) for i in range(16)]
OUTPUTS = {str(i).rjust(100, "o"): "v" * 163 for i in range(100)}


def widest():
    """999 jobs with the most axes and labels, and a step whose 250-part condition reads them all."""
    matrix = {f"axis{i}": [long(i)] for i in range(15)} | {"shard": [long(i) for i in range(999)]}
    test = {"output": {"step": "build", "name": next(iter(OUTPUTS)), "equals": "v" * 163}}
    return [
        {"name": "build", "command": "make", "matrix": matrix, "labels": LABELS},
        {"name": "last", "command": "c" * 500_000, "needs": ["build"], "labels": ["last"],
         "condition": {"all_of": [test] * 249}},
    ]


def deepest():
    """100 steps of 10 jobs, each of which needs all of those before it."""
    return [
        {"name": f"s{i}", "command": "", "needs": [f"s{j}" for j in range(i)], "matrix": {"n": list("0123456789")}}
        for i in range(100)
    ]


def most_excluded():
    """10,000 combinations, of which 1,000 exclusions leave 90."""
    options = [long(i) for i in range(100)]
    pairs = [{"a": a, "b": b} for a in options[90:] for b in options][:910]
    return [{"name": "s", "command": "", "matrix": {"a": options, "b": options},
             "exclude": pairs + [{"a": a} for a in options[:90]]}]


def submit(steps, status=201):
    made = call(ann, "POST", f"{project}/runs", {"name": "large", "steps": steps}, status)
    return f"{project}/runs/{made.get('id')}"


def add_runner(labels):
    return call(ann, "POST", f"{project}/runners", {"name": "runner", "labels": labels})["key"]


def work(key):
    count = 0
    while job := call(key, "POST", "/runner/attempts"):
        call(key, "POST", f"/runner/attempts/{job['id']}/result", {"outcome": "succeeded", "outputs": OUTPUTS})
        count += 1
    return count


with server():
    ann = call(None, "POST", "/join", {"name": "ann", "password": "a long password"})["token"]
    project = "/projects/" + call(ann, "POST", "/projects", {"name": "app"})["id"]
    keys = [add_runner(LABELS) for _ in range(8)]
    last_key = add_runner(["last"])

    with timed("submit the widest run"):
        wide = submit(widest())
    with timed("run it on 8 runners"), ThreadPoolExecutor(8) as pool:
        assert sum(pool.map(work, keys)) == 999
    last = call(last_key, "POST", "/runner/attempts")["id"]
    with timed("read the largest inputs"):
        inputs = call(last_key, "GET", f"/runner/attempts/{last}/inputs")
    assert [job["outputs"] for job in inputs["steps"]["build"]] == [OUTPUTS] * 999
    with timed("send the longest log"):
        for offset in range(0, 64 << 20, 128 << 10):
            call(last_key, "POST", f"/runner/attempts/{last}/log", {"offset": offset, "text": "l" * (128 << 10)})
    call(last_key, "POST", f"/runner/attempts/{last}/log", {"offset": 64 << 20, "text": "l"}, 413)
    too_much = {"outcome": "failed", "outputs": {"a": "v" * 16_385}}
    call(last_key, "POST", f"/runner/attempts/{last}/result", too_much, 400)
    call(last_key, "POST", f"/runner/attempts/{last}/result", {"outcome": "failed"})

# All of that outlasts a kill.
with server():
    with timed("read the longest log"):
        size, page = 0, {"next_offset": 0, "is_complete": False}
        while not page["is_complete"]:
            page = call(ann, "GET", f"{project}/attempts/{last}/log?limit=200&offset={page['next_offset']}")
            size += sum(len(piece["text"]) for piece in page["pieces"])
    assert size == 64 << 20
    with timed("retry the widest run"):
        call(ann, "POST", f"{wide}/retry")
    assert work(keys[0]) == 0 and work(last_key) == 1
    with timed("show it"):
        assert call(ann, "GET", wide)["status"] == "succeeded"
    with timed("list its attempts"):
        count, page = 0, {"next": ""}
        while page["next"] is not None:
            page = call(ann, "GET", f"{wide}/attempts?limit=200&from={page['next']}")
            count += len(page["items"])
    assert count == 1001
    call(ann, "DELETE", wide)

    with timed("submit the deepest run"):
        deep = submit(deepest())
    with timed("cancel and retry it"):
        assert call(ann, "POST", f"{deep}/cancel")["status"] == "canceled"
        call(ann, "POST", f"{deep}/retry")
    with timed("run it on 1 runner"):
        assert work(keys[0]) == 1000

    with timed("submit the most exclusions"):
        submit(most_excluded())
    assert work(keys[0]) == 90

    stuck = [{"name": "s", "command": "", "matrix": {"n": [str(i) for i in range(1000)]},
              "labels": LABELS[:15] + ["missing-{n}"]}]
    with timed("fill the queue with jobs that no runner can do"):
        for _ in range(200):
            submit(stuck)
    submit(stuck, 409)
    with timed("poll that queue"):
        assert work(keys[0]) == 0
    with timed("list its runs"):
        assert len(call(ann, "GET", f"{project}/runs?limit=200")["items"]) == 200
