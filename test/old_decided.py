#!/usr/bin/env python3
"""Fills a server whose runs were saved with the types in saved/0004, when a run kept its findings.

shown.json has each run as that build showed it, by name:
- decided: its conditions held, were false, and held with nothing to find.
- stopped: it was canceled with one matched job ready, and another waiting.
- matched: it has 99 matched steps, which are ready.
- long: its ready step has a megabyte of findings.
- new: `build` is ready, and 99 steps test its outputs.
"""
import json

from built_server import Team, call, report, server, take, unpack
from filling import fill, overfull_server

unpack("old_decided.tar.gz")

with server(STET_MEMORY="128M", DATA="data"):
    team, shown = Team.saved(), json.load(open("shown.json"))
    runs = {name: f"{team.path}/runs/{run['id']}" for name, run in shown.items()}
    assert {name: call(team.token, "GET", run) for name, run in runs.items()} == shown

    key = team.add_runner(["build"])
    build = take(key)
    fill(team)

with overfull_server(team, "data"):
    report(key, build)
    for name in ["matched", "long"]:
        assert call(team.token, "POST", f"{runs[name]}/cancel", None, [200])["status"] == "canceled"
    for name in ["new", "matched", "long"]:
        call(team.token, "DELETE", runs[name], None, [204])
