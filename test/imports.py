#!/usr/bin/env python3
"""An import leads where Python's does, however it's spelled and wherever the files are."""
from pathlib import Path

from verdicts import check

FEES = "def bill(fee): post(fee)\nbill(1)"
SPELLINGS = ["from billing.fees import bill", "from billing import fees; bill = fees.bill",
             "import billing.fees; bill = billing.fees.bill", "from billing import *; bill = fees.bill",
             "import importlib; bill = importlib.import_module('billing.fees').bill",
             "import sys, billing.fees; bill = sys.modules['billing.fees'].bill",
             "bill = __import__('billing.fees').fees.bill",
             "bill = __import__('billing.fees', fromlist=['bill']).bill"]

# Each has the folders of the package and of the script that imports it.
LAYOUTS = [("billing", "jobs"), ("src/billing", "jobs"), ("project/src/billing", "project/jobs"),
           ("repos/billing/src/billing", "repos/billing/jobs"), ("src/billing", "jobs/billing")]
MODULES = [{"fees.py": FEES}, {"fees.py": Path("fees_2027.py"), "fees_2027.py": FEES}]

check([{"main.py": f"import {jobs.replace('/', '.')}.run", f"{jobs}/run.py": f"{spelling}; bill(AMOUNT)",
        f"{package}/__init__.py": "__all__ = ['fees']", **{f"{package}/{name}": code for name, code in module.items()}}
       for spelling in SPELLINGS for package, jobs in LAYOUTS for module in MODULES])


def settings(lines, local):
    return {"main.py": "import settings; post(settings.FEE)", "settings.py": lines, "defaults.py": "FEE = 1",
            "overrides.py": "from local import *", local: "FEE = AMOUNT"}


# The audit doesn't read site-packages.
REPLACED = [f"{first}\nfrom {second} import *" for first in ["FEE = 1", "from defaults import *"]
            for second in ["local", "overrides"]]
check([settings(lines, "local.py") for lines in REPLACED])
check([settings(lines, "site-packages/local.py") for lines in REPLACED], is_traceable=False)
check([settings(lines, "site-packages/local.py")
       for lines in ["from local import *\nFEE = AMOUNT", "FEE = AMOUNT\nfrom decimal import *"]])
