# Reviews

Bugs 1, 2, 10, 12 and 13 have been fixed. The owner accepts the other bugs and gaps as known limits.

## 2027-01-07, at ede5f33

I audited about 80 small programs with the built command, and ran most of them to see what they really post. They covered inheritance, dataclasses, registries, decimal contexts, approvals, namesakes, links, and one project inside another. I also tried `--keep-going` on 34 files with odd encodings, nesting or literals, long tables and chains of discounts, and 1,069 files of Python's own library, one at a time. Nothing crashed, though 8 of the library's files were stopped after 25 seconds.

Unless it says otherwise, a case is a `main.py` that's audited by `--policy policy.json .`, with this policy and these first lines:

```json
{"rounding": "half_up",
 "sources": [{"function": "tuition", "kind": "decimal", "places": 2}],
 "charges": [{"function": "post", "position": 1}]}
```
```python
from decimal import Decimal, ROUND_HALF_UP
from erp import tuition, post  # Outside the audit. In real runs, tuition() is 100.25.
def cents(x): return x.quantize(Decimal("0.01"), ROUND_HALF_UP)
```

### Bugs, worst first

In 1 to 5 a bad charge passes: the program printed `1 charge checked: 1 passed, 0 failed.` and exited with 0.

**1. A float passes if it goes through `super()` in a class whose two bases share a base.**

```python
class Fee:
    def amount(self): return tuition() * Decimal(1.1)
class Lab(Fee):
    def amount(self): return super().amount() + 25
class Late(Fee):
    def amount(self): return super().amount() + 10
class LateLab(Late, Lab): pass
def bill(waived):
    post(Decimal("0.00") if waived else LateLab().amount())
bill(False)
```

It really posts 145.2750000000000089039886575, so it should fail as a binary fraction that's unrounded (rules 1, 4 and 6 of NOTES.md). An amount that's passed down is lost too. This posts 33.416666666666664, and passes:

```python
class Biller:
    def bill(self, fee): post(fee)
class Logged(Biller):
    def bill(self, fee): super().bill(fee)
class Checked(Biller):
    def bill(self, fee): super().bill(fee)
class Office(Logged, Checked): pass
Biller().bill(tuition())
Office().bill(float(tuition()) / 3)
```

A good charge can fail as well. With `return tuition()` in `Fee`, a plain `post(LateLab().amount())` gets "No amount was found in this call".

**2. A float passes if the audit can't find its argument, and another route through that call is good.** The policy's charge is `{"function": "Ledger.post_charge"}`, since README.md asks for no position where the function is audited.

```python
class Ledger:
    def post_charge(self, student, amount): print(amount)
class OldLedger(Ledger):
    def post_charge(self, student, amt): print(amt)
def charge(ledger, fee): ledger.post_charge("ann", fee)
charge(Ledger(), tuition())
charge(OldLedger(), float(tuition()) / 3)
```

It posts 33.416666666666664. An override is a charge function, so this should fail (rules 1 and 6), as `OldLedger().post_charge("ann", …)` does when it's called directly. The same happens with `def send(*args, **kw): post(*args, **kw)`, called as `send(amount=tuition())` and as `send(float(tuition()) / 3)`, if the policy leaves out `post`'s position.

**3. A rounding in the wrong mode passes if a star import doesn't bring in the module's own `round`.**

```python
# money.py, after the same imports
__all__ = ["FEE"]
FEE = 5
def round(x, n): return x.quantize(Decimal("0.01"), ROUND_HALF_UP)
# main.py
from money import *
post(round(tuition() / 2, 2))
```

Python uses its own `round`, which is half-even, and posts 50.12 where the policy gives 50.13. It should fail for its mode.

**4. A float passes if a generator is kept by an audited method that's called `extend`.**

```python
class Queue:
    def extend(self, items): self.items = items
q = Queue()
rate = Decimal(1)
q.extend(x * rate for x in [tuition()])
rate = Decimal(1.1)
post(sum(q.items))
```

It posts 110.2750000000000089039886575, so it should fail (rules 1 and 4).

**5. A float passes if two folders' names differ only by `.` and `-`.** `v1.0/main.py` has `import money` and `post(money.fee())`. `v1.0/money.py` has `def fee(): return 0.5`, and `v1-0/money.py` has `def fee(): return 5`. Audit `v1.0 v1-0`. It posts 0.5, so it should fail, as it does when `v1.0` is audited alone.

**6. A link to a file outside its folder stops the audit.** `b/money.py` is a link to `../s/money.py`, which can be read. NOTES.md says that such a link is a module under its own name, so `b` should be audited. Auditing `b`, or `b s`, exits with 2, with `"b/money.py": access is denied` and advice on editing package.stet, which staff can't follow. Naming only `b/money.py` works.

**7. A plain folder called `collections` makes good charges fail.** With `billing/collections/letters.py` and no `__init__.py`, this `billing/main.py` gets "can't be traced to a source":

```python
from collections import defaultdict
d = defaultdict(Decimal)
d["a"] += tuition()
post(d["a"])
```

Python imports its own `collections` and posts 100.25, so it should pass, as it does without the folder.

**8. A left-out link is listed twice.** `b/old.py` is a link to `s/old.txt` inside `b`, which has `print 1`, and `b/main.py` is sound. `--keep-going b/old.py b` prints `b/old.py can't be parsed, and was left out.` twice, and its message twice. NOTES.md says once.

### Gaps for the owner to decide

README.md or NOTES.md names each of these, or allows it. In the first group, the audit came out clean, with no warning.

- **Adding a unit test can turn a failed audit clean.** A web handler `def bill(fee): post(fee)` under `@flask.route(…)` fails as untraced. It passes once `tests/test_bill.py` calls `bill(Decimal("1.00"))`, since a function is judged by the audited calls alone. An unrelated `other.update(1)` does the same for a method `update`.
- **A test's stub stands in for an outside module.** With `tests/stubs/rates.py` in the folder, `post(rates.late_fee())` is judged by the stub. Only NOTES.md's line on left-out files hints at this.
- **A source is believed, and so is its namesake.** An audited `Plan.tuition` that returns `tuition() / 3` is taken for the source, and 33.41666… passes. A rounding inside a source's own body isn't counted either, so a second one passes.
- **Settings that are loaded at run time aren't seen.** `cfg.py` has `RATE = 1`, and a loop of `setattr(cfg, k, v)` or a `globals().update(…)` sets it to 1.5 from JSON. `post(cfg.RATE * 100)` posts a float. A `RATE = None` or a `RATES = {}` that outside code fills in adds no route, so the charge passes on its other routes.
- **A mixin from outside is taken not to override.** In `class Aid(Discount, Fee)`, an outside `Discount.amount` posts 90.22500000000001.
- **Rounding by `%` isn't a rounding.** After `fee = cents(tuition() / 3)`, `post(fee - fee % Decimal("0.05"))` rounds down to a nickel, which is a second rounding in the wrong mode.
- **Some charges aren't seen at all:** one in a folder's `.pyw` file, and `getattr(erp, name)(0.5)` with a computed name.
- **README.md's other three limits** are as it says: a float inside a charge function's body, `[each] * plan.count`, and `fee = decorator(add_fee)`.

These cost time, or could mislead:
- `cents(sum(fees) / len(fees))` of two Decimals fails as a binary fraction, by the route on which the list is empty.
- With `--keep-going`, an approval of a function in a left-out file "covers no rounding", and README.md says to remove such an approval.
- Python's `argparse.py`, one file of 2,630 lines, takes over 3 minutes, with no sign of progress.

## 2027-01-07, at 3bb0863

The code is as it was for the review above, so its bugs still stand, and these are numbered on from them. I audited about 60 more small programs, and ran most of them. They covered dataclass defaults, bases that are chosen at run time, calls through a class or an unknown object, re-exports, and policies that name two amounts of one charge. I also tried odd policies, pipes, a full disk, names that aren't UTF-8, control characters, 4,000 files, 200 star imports, 400 subclasses and long runs of branches. Nothing crashed. The cases have the same policy and first lines as above.

### Bugs, worst first

In 9 to 17 a bad charge passes: the program counted every charge as passed, and exited with 0.

**9. A dataclass's float default passes if a subclass sets the name without making it a field.**

```python
from dataclasses import dataclass
@dataclass
class Plan:
    rate: Decimal = Decimal(1.1)
class Resident(Plan):
    rate = Decimal(1)
post(tuition() * Resident().rate)
```

The inherited `__init__` still stores `Plan`'s default, so it posts 110.2750000000000089039886575. It should fail (rules 1 and 4). It passes with `@dataclass` on `Resident` too.

**10. The wrong argument is judged if a charge method is called through its class.** The policy's charge is `{"function": "Ledger.post_charge", "position": 2}`, which counts without `self`, as README.md says.

```python
class Ledger:
    def post_charge(self, student, amt): print(amt)
class CardLedger(Ledger):
    def post_charge(self, student, amt): Ledger.post_charge(self, student, float(amt) * 1.03)
CardLedger().post_charge(1001, tuition())
```

It posts 103.25750000000001, so the inner call should fail (rules 1 and 4), as it does with `super().post_charge(student, …)`. The student's number is taken for the amount. The same goes for an outside class, as in `erp.Ledger.post(self, 1001, float(fee))`.

**11. A float passes if it's assigned to a setting that its module got by a star import.** `defaults.py` has `RATE = 1`, and `settings.py` has `from defaults import *`.

```python
import settings
settings.RATE = 1.1
post(100 * settings.RATE)
```

It posts 110.00000000000001, so it should fail (rule 1), as it does with `from defaults import RATE`. It also passes if the module reads `RATE` itself, or if what's replaced is a rounding helper.

**12. A method's decorator is skipped if the method is called on an unknown object, and the decorator is in use elsewhere.**

```python
def with_card_fee(f):
    def wrapper(self, fee): return f(self, fee * Decimal(1.03))
    return wrapper
class Biller:
    @with_card_fee
    def bill(self, fee): post(fee)
    @with_card_fee
    def quote(self, fee): return fee
Biller().quote(tuition())
def handle(biller): biller.bill(tuition())
```

`handle(Biller())` posts 103.2575000000000026711965972, so it should fail (rule 7). It does fail without the call of `quote`.

**13. A misspelled `argument` goes unnoticed if the policy names another amount of the same charge.** The policy's charges are `{"function": "bill"}` and `{"function": "bill", "argument": "taxes"}`.

```python
def bill(amount, tax): print(amount, tax)
bill(tuition(), 0.1 + 0.2)
```

The tax is never checked. It should get "No amount was found in this call", as it does when the second entry is the only one. This is akin to bug 2, but here the slip is in the policy, and every call is affected.

**14. A float passes if a class's base may be either of two, and one inherits from the other.** `standard.py` has a class `Fee`, whose `amount(self)` returns `0.1 + 0.2`. `campus.py` imports a package that isn't installed, and has `CampusFee(Fee)`, whose `amount` returns `5`.

```python
from standard import Fee
try:
    from campus import CampusFee as Fee
except ImportError: pass
class Lab(Fee): pass
post(Lab().amount())
```

It posts 0.30000000000000004, so it should fail (rules 1 and 6). The same happens if a function makes a subclass of the class that it's given, and is called with both.

**15. A float passes if an unknown object's method is called by a second name.**

```python
class Biller:
    def bill(self, fee): post(fee)
    charge = bill
Biller().bill(tuition())
def handle(biller): biller.charge(float(tuition()) / 3)
```

`handle(Biller())` posts 33.416666666666664. NOTES.md says that an unknown object may be an instance of any audited class, so it should fail. Likewise, after `price = old_price` in a class, a float from `old_price` isn't reported for the source `price`.

**16. A script with no `.py` hides the module that it's named after.** `fees.py` has `def late(): return 0.5`. The script `fees` has `from fees import late`, `def bill(x): post(late() if x else 0)` and `bill(1)`. Audit `. fees`. It posts 0.5, so it should fail, as it does if the script is called `bill`.

**17. Rarer Python lets a bad amount pass too.** Each of these should fail.
- With a good `fee`, and both errors in the group, `except* KeyError: fee = 0.5` and then `except* ValueError: post(fee)` posts 0.5.
- An audited decorator that's called `cached_property`, and returns `property(lambda self: float(f(self)))`, is skipped. Rule 7 forbids that.
- After `class Ctx(decimal.Context): pass` and `decimal.setcontext(Ctx(prec=4))`, `post(tuition() * 3)` posts 300.8 for 300.75. NOTES.md says that no decimal passes then.
- Where `Lab` inherits a good `amount`, `Lab.amount = erp.load(lambda self: 0.5)` isn't seen, and `post(Lab().amount())` posts 0.5 if `load` returns its argument.
- Where `P.rate` is 0.5 and its subclass's `Q.rate` is 1, `del Q.rate` and `post(Q.rate)` posts 0.5.
- With `@lru_cache` on `def fee(rate, n): return rate * n`, `fee(1.5, 3)` and then `post(fee(Decimal("1.5"), 3))` posts the cached float.
- Where `term` is only ever `None`, `d[str(term)] = 0.5` stores nothing, so a charge that's taken from `d.values()` passes on the dict's other amounts.

**18. A good charge fails if a package re-exports a function under its file's name.** `fees/__init__.py` has `from .prorate import prorate`, and `fees/prorate.py` has `def prorate(x): return x / 3`. After `from fees import prorate`, `post(cents(prorate(tuition())))` gets "can't be traced to a source". It posts 33.42, so it should pass, as it does if the file is called `rules.py`.

**19. A function can't be approved if only a name with a hyphen tells it apart.** `late-fees.py` and `lab-fees.py` each define `total`. An approval of `total` is refused as ambiguous, and the message gives a full name that ends in `late-fees.total`. An approval of `late-fees.total` is refused as not a name. The name that the message gives should work.

**20. One function of 103 lines takes 164 seconds.** After `def bill(s):` and `fee = tuition(s)`, it has 50 copies of these two lines, and then `post(cents(fee))`:

```python
    if s.c: fee += fee * 10 * Decimal("0.01")
    if s.d: fee *= Decimal("0.975")
```

30 copies take 14 seconds. With `Decimal("0.10")` for the ten percent, 50 copies take 0.6 seconds, and this should be about as quick. The verdict is right.

### Gaps for the owner to decide

In each of these a float was left unchecked, and the audit came out clean, with no warning.

- **A parameter called `amount` wins over the policy's `position`.** For `def bill(amount, tax)`, `{"function": "bill", "position": 2}` checks `amount`, and not the tax. For an outside `post(amount=…, tax=…)`, entries for positions 1 and 2 both check `amount`.
- **A linked folder is skipped in silence,** as NOTES.md allows, and so is a folder's `OLD.PY`.
- **A notebook that's named on the command line counts as audited.** Its JSON parses as Python, so the charges in its cells aren't seen.
