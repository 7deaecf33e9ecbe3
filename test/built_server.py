"""Starts and calls the built server, for the scripts in this folder."""
import http.client
import json
import os
import subprocess
import tarfile
import time
from concurrent.futures import ThreadPoolExecutor
from contextlib import contextmanager
from pathlib import Path


@contextmanager
def server(**settings):
    child = subprocess.Popen(
        [os.environ["PROGRAM"]], env=os.environ | settings, stdout=subprocess.PIPE, stderr=open("server.log", "a")
    )
    try:
        assert child.stdout.readline(), "the server didn't start"
        yield
    finally:
        child.kill()
        child.wait()


def unpack(archive_name):
    """Leaves what an earlier build saved in the folder `data`."""
    with tarfile.open(Path(__file__).with_name(archive_name)) as archive:
        archive.extractall()


@contextmanager
def timed(what):
    start = time.monotonic()
    yield
    print(f"{what}: {time.monotonic() - start:.3f} s", flush=True)


def call(token, method, path, body=None, statuses=(200, 201, 204), idempotency_key=None):
    connection = http.client.HTTPConnection("127.0.0.1", int(os.environ["PORT"]), timeout=60)
    headers = {"content-type": "application/json"}
    if token:
        headers["authorization"] = f"Bearer {token}"
    if idempotency_key:
        headers["idempotency-key"] = idempotency_key
    connection.request(method, path, None if body is None else json.dumps(body), headers)
    reply = connection.getresponse()
    text = reply.read()
    connection.close()
    assert reply.status in statuses, (path, reply.status, text[:300])
    return json.loads(text) if text else None


class Team:
    """A new project, and the maintainer who created it."""

    def __init__(self):
        self.token = call(None, "POST", "/join", {"name": "ann", "password": "a long password"})["token"]
        self.path = "/projects/" + call(self.token, "POST", "/projects", {"name": "app"})["id"]

    @classmethod
    def saved(cls):
        """The same project and maintainer, in data that's already there."""
        team = cls.__new__(cls)
        team.token = call(None, "POST", "/login", {"name": "ann", "password": "a long password"})["token"]
        [project] = [each for each in team.list("/projects") if each["name"] == "app"]
        team.path = f"/projects/{project['id']}"
        return team

    def submit(self, steps, status=201, **fields):
        made = call(self.token, "POST", f"{self.path}/runs", {"name": "large", "steps": steps} | fields, [status])
        return f"{self.path}/runs/{made.get('id')}"

    def add_runner(self, labels):
        return call(self.token, "POST", f"{self.path}/runners", {"name": "runner", "labels": labels})["key"]

    def list(self, path):
        """Reads a whole list, in the largest pages."""
        items, page = [], {"next": ""}
        while page["next"] is not None:
            page = call(self.token, "GET", f"{path}?limit=200&from={page['next']}")
            items += page["items"]
        return items

    def only_run(self):
        [run] = self.list(f"{self.path}/runs")
        return f"{self.path}/runs/{run['id']}"

    def jobs_of(self, run):
        """A run's jobs, one step after another."""
        return [job for step in call(self.token, "GET", run)["steps"] for job in step["jobs"]]

    def log_of(self, job):
        """Reads the whole log of a job that has ended, in the largest pages, and returns its pieces' texts."""
        texts, page = [], {"next_offset": 0, "is_complete": False}
        while not page["is_complete"]:
            page = call(self.token, "GET", f"{self.path}/attempts/{job['id']}/log?limit=200&offset={page['next_offset']}")
            texts += [piece["text"] for piece in page["pieces"]]
        return texts


def take(key, statuses=(201, 204), idempotency_key=None):
    """Asks for a job as that runner, and returns it, or None if there's none."""
    return call(key, "POST", "/runner/attempts", None, statuses, idempotency_key)


def inputs_of(key, job):
    return call(key, "GET", f"/runner/attempts/{job['id']}/inputs")


def send_log(key, job, offset, text, status=204):
    call(key, "POST", f"/runner/attempts/{job['id']}/log", {"offset": offset, "text": text}, [status])


def report(key, job, outcome="succeeded", outputs=None, status=204):
    result = {"outcome": outcome} if outputs is None else {"outcome": outcome, "outputs": outputs}
    call(key, "POST", f"/runner/attempts/{job['id']}/result", result, [status])


def work(key, outputs=None, outcome="succeeded"):
    """Does jobs until there are none for this runner, and returns how many."""
    count = 0
    while job := take(key):
        report(key, job, outcome, outputs)
        count += 1
    return count


def work_together(keys, outputs=None):
    """The same for several runners at once."""
    with ThreadPoolExecutor(len(keys)) as pool:
        return sum(pool.map(lambda key: work(key, outputs), keys))
