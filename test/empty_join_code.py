#!/usr/bin/env python3
"""Checks that the built server refuses an empty JOIN_CODE. A scene can't set a variable to that."""
import os
import subprocess

ended = subprocess.run(
    [os.environ["PROGRAM"]], env=os.environ | {"JOIN_CODE": "", "DATA": "data"}, capture_output=True, timeout=30
)
assert ended.returncode == 2 and b"JOIN_CODE: can't be empty" in ended.stderr, ended
assert not os.path.exists("data")
