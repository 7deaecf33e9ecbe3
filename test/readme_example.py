#!/usr/bin/env python3
"""Runs the script under "A first run" in README.md, and checks that it prints what the page says."""
import os
import re
import subprocess
from pathlib import Path

from built_server import server

page = (Path(__file__).parent.parent / "README.md").read_text()
[script] = re.findall(r"```sh\n(.*?)```", page, re.DOTALL)
[expected] = re.findall(r"```text\n(.*?)```", page, re.DOTALL)

with server():
    script = script.replace("127.0.0.1:8080", f"127.0.0.1:{os.environ['PORT']}")
    printed = subprocess.run(["sh", "-ec", script], stdout=subprocess.PIPE, text=True, check=True, timeout=60).stdout
assert printed == expected, printed
