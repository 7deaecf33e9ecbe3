#!/usr/bin/env python3
"""Starts the built server on full data, in which the build of saved/0004 was stuck deleting a run.

The run was as in full_deletion.py, with a log of 200 short pieces and 200 of 128 KiB. That build removed
the short ones, and then kept running out of memory. Ann's other project has 951 runs.
"""
from built_server import Team, server, unpack
from filling import expect_room_back

unpack("old_stuck.tar.xz")

with server(STET_MEMORY="128M", DATA="data"):
    team = Team.saved()
    expect_room_back(team)
    [other] = [project for project in team.list("/projects") if project["name"] == "other"]
    assert len(team.list(f"/projects/{other['id']}/runs")) == 951
