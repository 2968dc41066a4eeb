#!/usr/bin/env python3
"""An amount that's only mended in a block that may be cut short is judged as it was before, too."""
from verdicts import check

OWN = "class Quiet:\n def __enter__(self): pass\n def __exit__(self, *error): return True"
YIELDING = "import contextlib\n@contextlib.contextmanager\ndef quiet():\n try: yield\n except KeyError: pass"
MANAGERS = [("import contextlib", "contextlib.suppress(KeyError)"), ("from contextlib import *", "suppress(KeyError)"),
            ("from contextlib import suppress as ignoring", "ignoring(KeyError)"), (OWN, "Quiet()"), (YIELDING, "quiet()")]
USES = ["with M:", "kept = M\nwith kept:", "def made(): return M\nwith made():", "with open(__file__), M as it:"]

check([f"{definitions}\nfee = AMOUNT\n{use.replace('M', manager)} dict()[0]; fee = 1\npost(fee)"
       for definitions, manager in MANAGERS for use in USES])
