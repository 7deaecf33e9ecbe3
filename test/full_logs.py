#!/usr/bin/env python3
"""Draws logs of all kinds, which mustn't matter to the room that deleting their run makes."""
import random

from built_server import server
from filling import delete_when_full, expect_room_back

rng = random.Random(0)

# The store treats small pieces and large ones differently, so each of these has 24 MB of one kind.
for jobs, smallest, largest in [(1, 1, 20_000), (6, 20_000, 128 << 10), (300, 1, 128 << 10)]:
    pieces = 48_000_000 // (smallest + largest) // jobs
    logs = [[rng.randint(smallest, largest) for _ in range(pieces)] for _ in range(jobs)]
    with server(STET_MEMORY="128M", DATA=f"jobs-{jobs}"):
        expect_room_back(delete_when_full(logs))
