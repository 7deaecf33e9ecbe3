#!/usr/bin/env python3
"""Starts the built server on a run that was saved with the types in saved/0002, before `match`.

Its steps are build, test, package and publish, each of which needs the one before. The first three
run on linux, mac and win, and test has four shards. The Linux and Windows builds have succeeded.
"""
import tarfile
from pathlib import Path

from built_server import call, report, server, take, work

with tarfile.open(Path(__file__).with_name("old_run.tar.gz")) as archive:
    archive.extractall()


def shown(field):
    return [job[field] for step in call(ann, "GET", run)["steps"] for job in step["jobs"]]


with server(DATA="data"):
    ann = call(None, "POST", "/login", {"name": "ann", "password": "a long password"})["token"]
    project = "/projects/" + call(ann, "GET", "/projects")["items"][0]["id"]
    run = f"{project}/runs/" + call(ann, "GET", f"{project}/runs")["items"][0]["id"]
    assert shown("status") == ["succeeded", "ready", "succeeded"] + ["waiting"] * 16
    assert shown("why")[3:] == ["It's waiting for build to end."] * 16

    key = call(ann, "POST", f"{project}/runners", {"name": "all", "labels": ["linux", "mac", "win"]})["key"]
    report(key, take(key), "failed")
    assert shown("status") == ["succeeded", "failed", "succeeded"] + ["skipped"] * 16
    assert shown("why")[3:] == ["It depends on build, which failed."] * 16

with server(DATA="data"):
    call(ann, "POST", f"{run}/retry")
    assert work(key) == 17
    assert call(ann, "GET", run)["status"] == "succeeded"
