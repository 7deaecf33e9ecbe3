#!/usr/bin/env python3
"""Deletes a run with a long log from a full server, and measures the room that comes back."""
from built_server import server
from filling import delete_when_full, expect_room_back

for pieces in [0, 200, 512]:
    with server(STET_MEMORY="128M", DATA=f"pieces-{pieces}"):
        expect_room_back(delete_when_full([[128 << 10] * pieces]))
