#!/usr/bin/env python3
"""Deletes a run from a full server, and measures the room that comes back. Its logs mustn't matter."""
import os
import random
import time
from concurrent.futures import ProcessPoolExecutor

from built_server import Team, call, report, send_log, server, take, work
from filling import expect_room_back, fill
from pipelines import numbers

LARGEST_PIECE = 128 << 10


def delete_when_full(logs):
    """Deletes a run of 1,000 jobs, with 16 MB of outputs. `logs` has the sizes of its first jobs' pieces."""
    team, outputs = Team(), {"o": "v" * 16_000}
    key = team.add_runner([])
    run = team.submit([{"name": "build", "command": "", "matrix": {"n": numbers(1000)}}])
    for sizes in logs:
        job, offset = take(key), 0
        for size in sizes:
            send_log(key, job, offset, "l" * size)
            offset += size
        report(key, job, outputs=outputs)
    work(key, outputs)

    fill(team)
    time.sleep(1)  # A server that's only just full may find a little more room.
    fill(team)
    call(team.token, "DELETE", run, None, [204])
    return team


def drawn_logs(rng, jobs, smallest, largest):
    """24 MB in pieces of one kind, since the store treats small pieces and large ones differently."""
    pieces = 48_000_000 // (smallest + largest) // jobs
    return [[rng.randint(smallest, largest) for _ in range(pieces)] for _ in range(jobs)]


def try_each(port, cases):
    os.environ["PORT"] = str(port)
    for name, logs in cases.items():
        with server(STET_MEMORY="128M", DATA=name):
            expect_room_back(delete_when_full(logs))


if __name__ == "__main__":
    rng, first_port = random.Random(0), int(os.environ["PORT"])
    fixed = {"no-log": [[]], "long-log": [[LARGEST_PIECE] * 200], "longest-log": [[LARGEST_PIECE] * 512]}
    drawn = {
        "small-pieces": drawn_logs(rng, 1, 1, 20_000),
        "large-pieces": drawn_logs(rng, 6, 20_000, LARGEST_PIECE),
        "many-logs": drawn_logs(rng, 300, 1, LARGEST_PIECE),
    }

    # One after another, they take over a minute.
    with ProcessPoolExecutor(2) as pool:
        list(pool.map(try_each, [first_port, first_port + 1], [fixed, drawn]))
