#!/usr/bin/env python3
"""Checks that the built program reports output that can't be written, and exits with 1."""
import os
import subprocess

from helpers import run

if os.path.exists("/dev/full"):
    with open("/dev/full", "wb") as full:
        lost = run("instruments", stdout=full, stderr=subprocess.PIPE, check=False)
    assert lost.returncode == 1 and b"the output is incomplete" in lost.stderr, lost
else:
    with open(os.environ["SKIP_FILE"], "w") as reason:
        reason.write("this machine has no /dev/full")
