#!/usr/bin/env python3
"""Whatever Python calls by the policy's name is a charge, however it's defined and however it's reached."""
from verdicts import check

POST = "def post(amount): erp.submit(amount)"
METHOD = "\n def post(self, amount): erp.submit(amount)\n"

FUNCTIONS = [POST, "from .core import post", "from .core import *", "from .core import send as post",
             "from erp import post", "post = erp.bill", "post = lambda amount: erp.submit(amount)",
             "def make():\n def send(amount): erp.submit(amount)\n return send\npost = make()",
             "class Books:\n def send(self, amount): erp.submit(amount)\npost = Books().send"]
FUNCTION_CALLS = ["import ledger; ledger.post(AMOUNT)", "from ledger import post as bill; bill(AMOUNT)",
                  "from ledger import *; post(AMOUNT)", "import ledger; list(map(ledger.post, [AMOUNT]))"]

CLASSES = [f"class Ledger:{METHOD}Books = Ledger",
           f"class Base:{METHOD}class Ledger(Base): pass\nBooks = Ledger",
           f"class Ledger:{METHOD}class Books(Ledger): pass",
           f"class Ledger:{METHOD}class Books(Ledger):{METHOD}",
           f"class Ledger:{METHOD}class Mixin:{METHOD}class Books(Mixin, Ledger): pass",
           f"class Ledger:{METHOD}class Books(Ledger):\n @(lambda f: lambda *given: f(*given)){METHOD}",
           "class Ledger:\n def send(self, amount): erp.submit(amount)\n post = send\nBooks = Ledger"]
METHOD_CALLS = ["Books().post(AMOUNT)", "Books.post(Books(), AMOUNT)", "send = Books().post; send(AMOUNT)",
                "def bill(books): books.post(AMOUNT)\nhost = 'bill(Books())'",
                "books = None\ndef bill(): books.post(AMOUNT)\nhost = 'books = Books(); bill()'",
                "every = []\ndef bill(): every[0].post(AMOUNT)\nhost = 'every.append(Books()); bill()'"]

check([{"main.py": call, "ledger/__init__.py": f"import erp\n{function}",
        "ledger/core.py": f"import erp\n{POST}\n{POST.replace('post', 'send')}"}
       for function in FUNCTIONS for call in FUNCTION_CALLS], charge="ledger.post")
check([f"import erp\n{classes}\n{call}" for classes in CLASSES for call in METHOD_CALLS], charge="Ledger.post")
