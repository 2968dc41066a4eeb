#!/usr/bin/env python3
"""With --keep-going, the report is the one from naming the other files by hand, plus a line for each that's left out.

Its count has each charge that didn't fail as unconfirmed. The files are the example's, and copies of them that
are damaged at random. Takes a seed as its argument.
"""
import functools
import random
import sys
from pathlib import Path

from auditing import folder_of, run_program

EXAMPLE = Path(__file__).parent.parent / "example"
CODE = {f"billing/{path.name}": path.read_text() for path in sorted(EXAMPLE.glob("billing/*.py"))}
DAMAGE = ["", "(", "'", "\0", " ", "yield\n", "x = 1" + " + 1" * 9000 + "\n"]
random.seed(sys.argv[1] if len(sys.argv) > 1 else 1)
run = functools.partial(run_program, policy=EXAMPLE.resolve() / "policy.json")


def damaged(code):
    lines = code.splitlines(keepends=True)
    lines.insert(random.randrange(len(lines) + 1), random.choice(DAMAGE))
    return "".join(lines)


for _ in range(8):
    files = CODE | {f"billing/draft{n}.py": damaged(random.choice(list(CODE.values()))) for n in range(4)}
    files["billing/export.py"] = 'print "exported"\n'
    names = random.sample(list(files), len(files))
    with folder_of(files) as folder:
        messages = {name: done.stderr for name in names if (done := run(folder, name)).returncode == 2}
        *findings, count = run(folder, *(name for name in names if name not in messages)).stdout.splitlines()
        done = run(folder, "--keep-going", *names, "billing")

    left_out = [f"{name} can't be parsed, and was left out." for name in messages]
    assert done.stdout.splitlines() == [*findings, *left_out, count.replace(" passed", " unconfirmed")], done.stdout
    assert (done.returncode, done.stderr) == (1, "".join(messages.values())), done.stderr

# A file that can't be opened still stops the audit.
with folder_of(CODE | {"billing/gone.py": Path("nowhere.py")}) as folder:
    done = run(folder, "--keep-going", "billing")
assert (done.returncode, done.stdout) == (2, "") and "gone.py" in done.stderr, done
