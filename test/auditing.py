"""Runs the built program, $PROGRAM, and reads its report, for the other scripts."""
import contextlib
import json
import os
import re
import subprocess
import tempfile
from pathlib import Path

UNTRACED = "can't be traced"
SOURCES = [{"function": "tuition", "kind": "decimal", "places": 2},
           {"function": "rate", "kind": "decimal", "places": 4},
           {"function": "hours", "kind": "int"},
           {"function": "quoted_fee", "kind": "text", "places": 2},
           {"function": "legacy_fee", "kind": "float", "places": 2}]


@contextlib.contextmanager
def folder_of(files):
    """`files` has each path's text, or a Path if it's a link to that."""
    with tempfile.TemporaryDirectory(dir=".") as folder:
        for name, contents in files.items():
            path = Path(folder, name)
            path.parent.mkdir(parents=True, exist_ok=True)
            if isinstance(contents, Path):
                path.symlink_to(contents)
            else:
                path.write_text(contents)
        yield folder


def run_program(folder, *arguments, policy="policy.json"):
    return subprocess.run([os.environ["PROGRAM"], "--policy", policy, *arguments], cwd=folder, capture_output=True, text=True)


def run_audit(files, *options, charge="post", position=1, **policy):
    """Audits a folder of these files. Any other keyword is a field of the policy."""
    policy = {"sources": SOURCES, "charges": [{"function": charge, "position": position}], **policy}
    with folder_of({**files, "policy.json": json.dumps(policy)}) as folder:
        return run_program(folder, *options, ".")


def sections(report, verdict="FAIL"):
    """Returns the report's section on each charge with that verdict, by its file's path and its line."""
    return {(found[1], int(found[2])): found[0]
            for found in re.finditer(rf"(?m)^{verdict} (\S+):(\d+):.*\n(  .*\n)*", report)}


def audit(files, **policy):
    """Returns the sections on the failed charges of an audit that isn't clean."""
    done = run_audit(files, **policy)
    assert done.returncode == 1, done.stderr
    return sections(done.stdout)
