#!/usr/bin/env python3
"""Runs the examples in README.md, in order, with the built program, $PROGRAM."""
import re
import subprocess
from pathlib import Path

readme = (Path(__file__).resolve().parent.parent / "README.md").read_text()

# A text block directly below an example is all that it prints.
examples = re.findall(r"```sh\n(.*?)```\n(?:```text\n(.*?)```)?", readme, re.DOTALL)
assert examples

for commands, printed in examples:
    script = 'docket() { "$PROGRAM" "$@"; }\n' + commands
    done = subprocess.run(["sh", "-euc", script], capture_output=True, text=True)
    assert done.returncode == 0 and done.stderr == "", done
    if printed:
        assert done.stdout == printed, done
