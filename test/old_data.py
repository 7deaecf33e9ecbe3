#!/usr/bin/env python3
"""Starts the built server on data that was saved with the types in saved/0001.

There ann has a project, with one runner and one run that hasn't started. The run's steps b and c
need a. b's condition is that a's result equals "canceled", and c's is the same inside a none_of.
"""
import tarfile
from pathlib import Path

from built_server import call, server, work

RUNNER_KEY = "key_8e6341d10d86f8f058aa893cb075baa3"

with tarfile.open(Path(__file__).with_name("old_data.tar.gz")) as archive:
    archive.extractall()

with server(DATA="data", JOIN_CODE="open sesame 42"):
    ann = call(None, "POST", "/login", {"name": "ann", "password": "a long password"})["token"]
    project = "/projects/" + call(ann, "GET", "/projects")["items"][0]["id"]

    [runner] = call(ann, "GET", f"{project}/runners")["items"]
    assert "registered_by" not in runner
    assert work(RUNNER_KEY) == 2

with server(DATA="data"):
    [run] = call(ann, "GET", f"{project}/runs")["items"]
    steps = call(ann, "GET", f"{project}/runs/{run['id']}")["steps"]
    assert [(step["name"], step["result"], step["findings"]) for step in steps] == [
        ("a", "succeeded", []),
        ("b", "skipped", ["the result of a is succeeded"]),
        ("c", "succeeded", ["the result of a is succeeded"]),
    ]
