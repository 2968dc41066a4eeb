#!/usr/bin/env python3
"""An amount that's only mended in a block that may be cut short is judged as it was before, too."""
from verdicts import check

OWN = "class Quiet:\n def __enter__(self): pass\n def __exit__(self, *error): return True"
YIELDING = "import contextlib\n@contextlib.contextmanager\ndef quiet():\n try: yield\n except KeyError: pass"
OUTSIDE = f"{OWN}\nquiet = Quiet()\nopen = localcontext = Quiet"
MANAGERS = [("import contextlib", "contextlib.suppress(KeyError)"), ("from contextlib import *", "suppress(KeyError)"),
            ("from contextlib import suppress as ignoring", "ignoring(KeyError)"), (OWN, "Quiet()"), (YIELDING, "quiet()"),
            ("import campus", "campus.Quiet()"), ("import campus", "campus.quiet"), ("import campus", "campus.open()"),
            ("from campus import localcontext", "localcontext()"),
            ("import campus", "(open(__file__) if not campus else campus.Quiet())"),
            ("import campus", "(campus.Quiet() if campus else open(__file__))")]
USES = ["with M:", "kept = M\nwith kept:", "def made(): return M\nwith made():", "with open(__file__), M as it:"]
BLOCKS = ["fee = AMOUNT\nUSE dict()[0]; fee = 1\npost(fee)", "post(1)\nUSE raise KeyError\npost(AMOUNT)"]

check([{"main.py": f"{definitions}\n{block.replace('USE', use.replace('M', manager))}", "site-packages/campus.py": OUTSIDE}
       for definitions, manager in MANAGERS for use in USES for block in BLOCKS])
