#!/usr/bin/env python3
"""Replaces a run that was saved with the types in saved/0003, before `replace`.

It's named main, and has one job, which is ready.
"""
import tarfile
from pathlib import Path

from built_server import call, server

with tarfile.open(Path(__file__).with_name("old_replaced.tar.gz")) as archive:
    archive.extractall()

with server(DATA="data"):
    ann = call(None, "POST", "/login", {"name": "ann", "password": "a long password"})["token"]
    runs = "/projects/" + call(ann, "GET", "/projects")["items"][0]["id"] + "/runs"
    [old] = call(ann, "GET", runs)["items"]
    assert old["status"] == "running" and "replaced_by" not in old

    new = call(ann, "POST", runs, {"name": "main", "replace": True, "steps": [{"name": "a", "command": ""}]})["id"]
    call(ann, "POST", f"{runs}/{new}/cancel")
    call(ann, "DELETE", f"{runs}/{new}")

with server(DATA="data"):
    [listed] = call(ann, "GET", runs)["items"]
    for shown in [listed, call(ann, "GET", f"{runs}/{old['id']}")]:
        assert (shown["status"], shown["replaced_by"]) == ("canceled", new)
