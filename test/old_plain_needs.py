#!/usr/bin/env python3
"""Checks that a run from before `match` still needs whole steps. The data has the types in saved/0002.

Its steps are build, test, package and publish, each of which needs the one before. The first three
run on linux, mac and win, and test has four shards. The Linux and Windows builds have succeeded.
"""
from built_server import Team, call, report, server, take, unpack, work

unpack("old_plain_needs.tar.gz")


def shown(field):
    return [job[field] for job in team.jobs_of(run)]


with server(DATA="data"):
    team = Team.saved()
    run = team.only_run()
    assert shown("status") == ["succeeded", "ready", "succeeded"] + ["waiting"] * 16
    assert shown("why")[3:] == ["It's waiting for build to end."] * 16

    key = team.add_runner(["linux", "mac", "win"])
    report(key, take(key), "failed")
    assert shown("status") == ["succeeded", "failed", "succeeded"] + ["skipped"] * 16
    assert shown("why")[3:] == ["It depends on build, which failed."] * 16

with server(DATA="data"):
    call(team.token, "POST", f"{run}/retry")
    assert work(key) == 17
    assert call(team.token, "GET", run)["status"] == "succeeded"
