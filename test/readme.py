#!/usr/bin/env python3
"""Runs the example in README.md as it's shown there, on a free port."""
import os
import re
import subprocess
from pathlib import Path

readme = (Path(__file__).resolve().parent.parent / "README.md").read_text()
readme = re.sub(r"(127\.0\.0\.1[:/])7000", rf"\g<1>{os.environ['PORT']}", readme)
start, example, shown = re.findall(r"```\w+\n(.*?)```", readme, re.DOTALL)


def without_length(output):
    """How much is removed depends on the tick at which the dump arrives."""
    return re.sub(r"removed=[1-9]\d*", "removed=", output)


relay = subprocess.Popen(["bash", "-c", start.replace("tmp/main", 'exec "$PROGRAM"')], stdout=subprocess.PIPE)
try:
    assert relay.stdout.readline().startswith(b"listening")
    output = subprocess.run(["bash", "-c", example], stdout=subprocess.PIPE, text=True, timeout=50).stdout
    assert without_length(output) == without_length(shown), output
finally:
    relay.kill()
