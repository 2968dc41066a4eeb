"""Runs the built program, $PROGRAM, for the scripts that compare it with real runs."""
import contextlib
import json
import os
import re
import subprocess
import tempfile
from pathlib import Path

UNTRACED = "can't be traced"
SOURCES = [{"function": "tuition", "kind": "decimal", "places": 2},
           {"function": "rate", "kind": "decimal", "places": 4},
           {"function": "hours", "kind": "int"},
           {"function": "quoted_fee", "kind": "text", "places": 2},
           {"function": "legacy_fee", "kind": "float", "places": 2}]


@contextlib.contextmanager
def folder_of(files):
    """`files` has each path's text, or a Path if it's a link to that."""
    with tempfile.TemporaryDirectory(dir=".") as folder:
        for name, contents in files.items():
            path = Path(folder, name)
            path.parent.mkdir(parents=True, exist_ok=True)
            if isinstance(contents, Path):
                path.symlink_to(contents)
            else:
                path.write_text(contents)
        yield folder


def run_audit(files, charge="post", position=1, **policy):
    policy = {"sources": SOURCES, "charges": [{"function": charge, "position": position}], **policy}
    with folder_of({**files, "policy.json": json.dumps(policy)}) as folder:
        return subprocess.run([os.environ["PROGRAM"], "--policy", "policy.json", "."],
                              cwd=folder, capture_output=True, text=True)


def audit(files, **policy):
    """Returns the report's section on each failed charge, by its file's path and its line."""
    done = run_audit(files, **policy)
    assert done.returncode == 1, done.stderr
    return {(found[1], int(found[2])): found[0]
            for found in re.finditer(r"FAIL (\S+):(\d+):.*?\n\n", done.stdout, re.DOTALL)}
