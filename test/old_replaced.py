#!/usr/bin/env python3
"""Replaces a run that was saved with the types in saved/0003, before `replace`.

It's named main, and has one job, which is ready.
"""
from built_server import Team, call, server, unpack

unpack("old_replaced.tar.gz")

with server(DATA="data"):
    team = Team.saved()
    [old] = team.list(f"{team.path}/runs")
    assert old["status"] == "running" and "replaced_by" not in old

    new = team.submit([{"name": "a", "command": ""}], name="main", replace=True)
    call(team.token, "POST", f"{new}/cancel")
    call(team.token, "DELETE", new)

with server(DATA="data"):
    [listed] = team.list(f"{team.path}/runs")
    for shown in [listed, call(team.token, "GET", f"{team.path}/runs/{old['id']}")]:
        assert (shown["status"], shown["replaced_by"]) == ("canceled", new.rpartition("/")[2])
