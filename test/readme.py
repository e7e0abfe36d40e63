#!/usr/bin/env python3
"""Runs README.md's commands in one shell, and looks for the output that's shown below each."""
import os
import re
import subprocess
import tempfile
from pathlib import Path

project = Path(__file__).resolve().parent.parent
steps = re.findall(r"(?s)```sh\n(.*?)```\n```text\n(.*?)```", (project / "README.md").read_text())
assert steps

# Some editors save a file with no line break at its end.
drop_last_line_break = 'if [ -f sample.txt ]; then printf %s "$(cat sample.txt)" > cut.txt; mv cut.txt sample.txt; fi\n'

for between in ("", drop_last_line_break):
    with tempfile.TemporaryDirectory() as folder:
        os.mkdir(f"{folder}/out")
        os.symlink(os.environ["PROGRAM"], f"{folder}/out/ballots-enough")
        os.symlink(project / "example", f"{folder}/example")
        script = "".join(f"{commands}{between}echo ----\n" for commands, _ in steps)
        done = subprocess.run(["sh", "-c", script], cwd=folder, capture_output=True, text=True, timeout=60)

    outputs = done.stdout.split("----\n")[:-1]
    assert done.stderr == "" and len(outputs) == len(steps), done
    for (commands, shown), printed in zip(steps, outputs):
        assert f"\n{shown}" in f"\n{printed}", f"{commands}printed:\n{printed}\nwithout:\n{shown}"
