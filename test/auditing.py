"""Runs the built program, $PROGRAM, for the scripts that compare it with real runs."""
import json
import os
import re
import subprocess
import tempfile
from pathlib import Path

UNTRACED = "can't be traced"
SOURCES = [{"function": "tuition", "kind": "decimal", "places": 2},
           {"function": "rate", "kind": "decimal", "places": 4},
           {"function": "hours", "kind": "int"},
           {"function": "quoted_fee", "kind": "text", "places": 2},
           {"function": "legacy_fee", "kind": "float", "places": 2}]


def audit(files, **policy):
    """Returns the report's section on each failed charge, by its file's path and its line."""
    policy.update(sources=SOURCES, charges=[{"function": "post", "position": 1}])
    with tempfile.TemporaryDirectory(dir=".") as folder:
        for path, text in {**files, "policy.json": json.dumps(policy)}.items():
            Path(folder, path).parent.mkdir(exist_ok=True)
            Path(folder, path).write_text(text)
        done = subprocess.run([os.environ["PROGRAM"], "--policy", "policy.json", "."],
                              cwd=folder, capture_output=True, text=True)
    assert done.returncode == 1, done.stderr
    return {(found[1], int(found[2])): found[0]
            for found in re.finditer(r"FAIL (\S+):(\d+):.*?\n\n", done.stdout, re.DOTALL)}
