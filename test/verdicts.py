"""Compares the audit's verdict on a small program with what that program really posts.

A program is a dict of files, or just the code of main.py. Each is audited and run by itself, so that
one can't give another away.
"""
import subprocess
import sys
from concurrent.futures import ThreadPoolExecutor

from auditing import folder_of, run_audit

GOOD, BAD = "tuition()", "0.5"

# An audited decorator that passes everything on unchanged.
LOGGED = "def logged(f): return lambda *given, **named: f(*given, **named)\n"

# Runs main.py, and then its `host` if it has one, which is text so that the audit doesn't see it.
RUNNER = """\
import builtins, sys, types
from decimal import Decimal
builtins.post = lambda amount: print(repr(amount))
builtins.tuition = lambda: Decimal("12345678.25")
sys.modules["erp"] = types.SimpleNamespace(post=post, submit=post, bill=post)
sys.path += sys.argv[1:]
import main
exec(getattr(main, "host", ""), vars(main))
"""


def files_of(program, amount=GOOD):
    files = {"main.py": program} if isinstance(program, str) else program
    return {name: code.replace("AMOUNT", amount) if isinstance(code, str) else code for name, code in files.items()}


def posted(files):
    """Runs a program, and returns each amount that it posts. Folders named src or site-packages are on its path."""
    roots = {name.partition(root)[0] + root for name in files for root in ["src/", "site-packages/"] if root in name}
    with folder_of(files) as folder:
        done = subprocess.run([sys.executable, "-BSc", RUNNER, *roots], cwd=folder, capture_output=True, text=True)
    assert done.returncode == 0, f"{shown(files)}\n{done.stderr}"
    return done.stdout.splitlines()


def verdict(files, **policy):
    done = run_audit(files, **policy)
    return {(0, False): "passes", (1, True): "fails"}.get((done.returncode, "FAIL" in done.stdout), "isn't judged")


def shown(files):
    return "\n".join(f"# {name}\n{code}" for name, code in files.items())


def check_each(programs, find_mistake):
    with ThreadPoolExecutor(4) as pool:
        mistakes = list(filter(None, pool.map(find_mistake, programs)))
    assert not mistakes, f"{len(mistakes)} of {len(programs)} programs get a wrong verdict, such as\n{min(mistakes, key=len)}"


def check(programs, is_traceable=True, **policy):
    """Each program posts its AMOUNT. It has to fail if that's a float, and with cents pass just if it's traceable."""
    def find_mistake(program):
        bad, good = files_of(program, BAD), files_of(program, GOOD)
        assert BAD in posted(bad), f"nothing bad was posted by\n{shown(bad)}"
        if (found := verdict(bad, **policy)) != "fails":
            return f"a bad charge that {found}:\n{shown(bad)}"
        if (found := verdict(good, **policy)) != ("passes" if is_traceable else "fails"):
            return f"a good charge that {found}:\n{shown(good)}"

    check_each(programs, find_mistake)
