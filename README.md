# Tuition Rounding Audit

This command is for a bursar's office whose bills come out a cent off. You name the functions that supply amounts and those that post charges, and it traces the money between them through your Python billing code. It lists each charge whose amount passes through a binary fraction, gets rounded twice or reaches the bill unrounded, with every step along the way. It reads the code with Python's `ast` module, and never runs it.

A clean audit isn't a proof that every charge is right, so read [Limits](#limits) before you sign code off.

## Running an audit

You need Stet and Python 3.11 or later to build the command, and it then reads that Python's syntax. From the top of this repository, these lines build it and audit the example:

    stet build
    cd example
    ../tmp/main --policy policy.json billing

The example has three bad charges, so the command exits with 1. It prints [example/report.txt](example/report.txt), which ends:

```
FAIL billing/term.py:30: ledger.post_charge(student, fee)
  Route 1 of 2 reaches the bill unrounded:
    billing/term.py:8   catalog.price_per_credit()                        supplied             decimal, 2 places
    billing/term.py:8   student.credit_hours()                            supplied             int
    billing/term.py:8   catalog.price_per_credit() * student.credit_h...  multiplied           decimal, 2 places
    billing/term.py:27  tuition(student)                                  returned             decimal, 2 places
    billing/term.py:27  fee                                               assigned             decimal, 2 places
    billing/term.py:29  2                                                 written in the code  int
    billing/term.py:29  fee /= 2                                          divided              decimal, unknown places
    billing/term.py:29  fee                                               assigned             decimal, unknown places
    billing/term.py:30  ledger.post_charge(student, fee)                  charged              decimal, unknown places

4 charges checked: 1 passed, 3 failed.
```

To audit your own code, write a policy and name any number of files or folders. The command exits with 0 if every charge passes or is approved, 1 if the audit found something or left a file out, and 2 if the policy or the code can't be read. If you move the command, keep `main.foreign` beside it.

## The policy

```json
{
  "places": 2,
  "rounding": "half_up",
  "sources": [
    {"function": "catalog.price_per_credit", "kind": "decimal", "places": 2},
    {"function": "catalog.aid_rate", "kind": "decimal", "places": 4},
    {"function": "credit_hours", "kind": "int"}
  ],
  "charges": [
    {"function": "ledger.post_charge", "argument": "amount", "position": 2}
  ]
}
```

- `places` is the most that an amount on a bill may have. It's 2 if left out.
- `rounding` is the mode that every rounding has to use: `half_up`, `half_even`, `half_down`, `up`, `down`, `ceiling`, `floor` or `zero_five_up`. Leave it out to allow any.
- `sources` supply amounts, rates and quantities. A `kind` is `decimal`, `int`, `float` or `text`. Leave out `places` if they aren't known.
- `charges` post them. `argument` names the amount's parameter, and is `amount` if left out. If the function isn't defined in the audited code, also give its `position`, counting from 1 and without `self`.

A name matches the end of a function's full name, so `post`, `Ledger.post` and `books.Ledger.post` all work. For a source that's a method of an object from outside the audit, as `student.credit_hours()` is, give just the method's name.

## Reading the report

A charge passes only if every route to it satisfies the policy. Routes go through assignments, branches, loops, exceptions, helpers, imports, containers, classes and decorators. A charge is judged by the amount that its function's audited decorators pass on, and a float from a source's audited decorator is reported. A rounding inside a `with` block may have been skipped after it, unless the block is Python's `open` or `localcontext`. A rounding doesn't count if the amount is known to fit already, or if it drops only known zeros, so `int(fee * 100)` of a fee in cents passes.

An amount that "can't be traced to a source" came from code that the audit can't see, or is a parameter of a function that nothing calls. Audit that code too, or name it as a source.

"No amount was found in this call" means that on some route the call has no argument that the policy describes, as when an override gives the amount another name. The charge fails, however sound its other routes are. Giving the `position` usually mends that.

Routes that leave an amount in the same condition are shown once, so run the audit again after a fix.

## Approving a rounding

Where the office's rules call for a rounding, the policy can approve it in one place:

```json
"approvals": [
  {"function": "term.bill_installment", "variable": "installment", "reason": "Payment plans, rule 7"}
]
```

- `function` is a function in the audited code, and the approval is of what it returns. The policy is refused if the name matches functions with different full names.
- With `variable`, it's instead of each amount that the function's own body assigns to that variable, including by `+=`.
- `rounding` and `places` are the policy's if left out. If neither gives a mode, any will do.
- `reason` is one line, for the report.

An amount is covered if at that place it has been rounded once, in that mode, and has at most that many places. From there on it counts as never rounded, so it may be rounded once more, or approved again. Floats, untraced amounts, too many places on the bill and other roundings are still reported.

**Approving a shared rounding helper, such as `to_cents`, approves every use of it.** Approve the function or the variable that the rule is about.

A charge that's only sound because of approvals is listed as approved, and doesn't keep the audit from being clean. With the approval above, the example's report ends:

```
APPROVED billing/term.py:23: ledger.post_charge(student, to_cents(installm...
Approval of installment in term.bill_installment: Payment plans, rule 7
4 charges checked: 1 passed, 1 approved, 2 failed.
```

A failed route has an `approved` step wherever it was covered. An approval that covers no rounding is reported and makes the exit code 1, so remove it along with the code that it was for. A report only mentions approvals if the policy has some.

## Files that can't be parsed

A file that can't be parsed stops the audit. With `--keep-going` it's left out, and the other files are audited. That goes for a syntax error, a bad encoding, a null byte or nesting that's too deep. Standard error gets the file's line and reason, and the report names it just before the count:

```
billing/old/export.py can't be parsed, and was left out.
4 charges checked: 3 unconfirmed, 1 failed.
```

Every charge that didn't fail is then unconfirmed, even one that's listed as approved. Nobody can tell what the file does: it may call a helper with a float, change a global or the precision, or define a decorator, a source or an override. Mend it and run the audit again before you sign anything off.

Such an audit is never clean, and exits with 1. The file's own charges and calls aren't seen, and an amount that comes from it can't be traced, unless it's a source's. The command still exits with 2, and prints no report, if the policy is bad, a file is missing or can't be opened, or no file can be parsed.

## Limits

The limits below are known, and the owner accepts them. [NOTES.md](NOTES.md) has the finer rules, and what the audit assumes about code that it can't see.

### A bad charge can pass

- A function that the audited code calls is judged by those calls alone, so a unit test's call in the audited folder can make its charge pass. A test's stub can likewise stand in for an outside module, so leave tests out of the audit.
- The policy is believed about a source, and about any other function that matches its name, so an audited `Plan.tuition` that returns `tuition() / 3` is taken for the source `tuition`. A rounding inside a source isn't counted, so a second one passes.
- Settings that are loaded at run time aren't seen, whether they come by `setattr`, by `globals().update(…)` or from outside code that fills in a `None` or an empty dict. Nor is `settings.RATE = 1.1`, if `settings` got `RATE` by a star import.
- A parameter called `amount` wins over the policy's `position`, so for `def bill(amount, tax)`, position 2 checks the amount and not the tax. Give `"argument": "tax"` as well.
- The audit stops at a charge function's body, so it doesn't see a `float(amount)` there. Also name what that function calls to store the amount as a charge.
- The code can't show whether an outside class's method takes an instance. When a method calls through an outside base of its own class and passes its own `self` first, as in `erp.Ledger.post_charge(self, student, fee)`, that argument isn't counted toward `position`. In other calls through an outside class it is, so `erp.Ledger.post_charge(ledger, student, fee)` is judged by the student. Write that as `ledger.post_charge(student, fee)`, or pass the amount by the keyword that the policy gives. The rule also picks the wrong argument if the base's method is static, and is given `self` as the student.
- A call on an unknown object counts as a call of each audited method with the same name. So if an unrelated `other.update(1)` is the only call seen of an audited `update`, that method is judged by the `1`.
- A list or a tuple times something untraced can't be traced, except for one item that's written in place, as in `[each] * plan.count`. That's taken to repeat the item, though `plan.count` could be an array of floats.
- A decorator that outside code makes from an audited function is only followed if that function is the call's first argument and defines a function of its own, as in `partial(card_fee, percent=3)`. After `fee = decorator(add_fee)`, `@fee` is taken to pass the amount on unchanged, whatever `add_fee` does to it.

### A good charge can fail

The audit errs toward reporting, so a listed route may be one that can't happen.

- It doesn't evaluate conditions, and takes every branch.
- If several bases of a class have a method of one name, each is a route, unless the classes use `super()`. Then Python's own order is followed.
- A field, a container, or a variable that's read from another function or a generator holds everything that was ever stored in it. So round an amount before you store it there, and not in place afterward.
- A function that a package re-exports under its file's name can't be traced, as when `fees/__init__.py` has `from .prorate import prorate`. Giving the file another name mends that.

### Rarer limits

A bad charge can also pass in these cases:
- An amount is rounded with `%`, as in `fee - fee % Decimal("0.05")`.
- The charge is called by `getattr` with a computed name, or is in a folder's `.pyw` or `.PY` file, or in a notebook that's named on the command line.
- A module defines its own `round` but leaves it out of `__all__`, and is imported with a star.
- An audited method that's called `extend` keeps a generator, whose variables change later.
- Two folders' names differ only by `.` and `-`, or a script with no `.py` has the name of a module.
- A subclass of a dataclass sets a field's name without making it a field, which hides the default.
- A class's base may be either of two classes, and one inherits from the other.
- An unknown object's method is called by a second name, as after `charge = bill` in its class.
- An inherited method is replaced by what outside code returns, or `del` uncovers a base's attribute.
- One `except*` handler changes an amount that the next one posts.
- An audited decorator is called `cached_property`.
- The precision is lowered through a subclass of `decimal.Context`.
- `lru_cache` returns a float that it kept for an equal argument.
- An amount is stored in a dict under a key that's made from something that's only ever `None`.

These cases can mislead, or stop an audit:
- A rounded `sum(fees) / len(fees)` of Decimals fails as a binary fraction, by the route on which the list is empty.
- A plain folder that's named like one of Python's modules, such as `collections`, makes amounts that go through that module untraced.
- A link in a folder to a file outside it stops the audit with "access is denied". Naming just that file works.
- An approval can't name a file with a hyphen, so it can't tell `total` in `late-fees.py` from one in `lab-fees.py`.
- With `--keep-going`, an approval of a function in a file that's left out "covers no rounding", though it may still be needed. A link that's left out is listed twice if you name both it and its folder.

### Speed

50,000 lines of plain billing code take about 5 seconds. Code in which most objects can reach most others takes far longer: several minutes for Python's own `asyncio` or `argparse`, with no sign of progress. Each level of nested loops can double the time too, so 18 levels take 20 seconds. A long run of branches that each multiply a fee by 10 or 100 is slow as well, and a function with 100 such branches and discounts can take minutes. With approvals the code is traced twice, so it can take twice as long. A chain of 20,000 helpers runs out of stack, and exits with 101.

## What's proved, and what's tested

The proofs are about each step of a route, and about the verdict on the routes that were found. Finding the charges and their routes is only tested. If a route is missed, its charge can pass on the others, so a clean audit isn't a proof that no bad charge exists.

These things are proved of each step:
- No arithmetic, power, rounding or conversion forgets that an amount was a float, was untraced, was rounded or went through `normalize()`.
- An int divided by an int is a float, and so is one raised to a power that may be negative.
- For ints and decimals, a sum or a remainder has the places of its longer side, and a product those of both sides together. A power with a known exponent of 0 or more has that many times its base's places. After `/` the places are unknown, and further sums and products leave them so.
- `Decimal(fee)` and `Decimal(str(fee))` keep the places and history of an int or a decimal. `Decimal` of a float has unknown places.
- Each rounding counts, and so does `int()`, unless the amount fits already or drops only known zeros. `//` of two numbers always counts.
- A step only takes a digit for a zero if its inputs make it one. No zeros are known after a division, after a rounding that counts, or in a float that the step makes.
- A fee that's multiplied or divided by a rate, and then rounded as the policy asks, passes if both are decimals straight from a source.
- A decimal with 2 places that passes still does as `int(fee * 100)`.
- An approval covers an amount exactly if it was rounded once, in the approval's mode, and has at most the approval's places.
- Covering an amount only clears the record of that rounding. It adds no fault, and the only one that it takes away is a mode that the approval names. A traced decimal that was never a float may then be multiplied or divided by a rate from a source, and rounded once more.

These are proved of the routes that were found:
- Where routes meet, as after an `if`, no amount is lost. One that keeps growing, as in a loop, may end up with unknown places or fewer known zeros.
- Arithmetic combines every route of one side with every route of the other.
- At an approval's place, no amount is lost, and only those that are covered change.
- Every charge that was found is judged on all of the routes that were found for it, and on no others.
- A charge that's noted as lacking an amount on some route fails. Any other passes exactly if it has a route and, without approvals, every route is sound. A sound route's amount is traced, was never a float, has at most the policy's places, and was rounded at most once and in the policy's mode. A charge is approved exactly if it takes the approvals to make that true.

These are proved of the whole audit:
- It's clean exactly if no file was left out, every charge that was found passes or is approved, a call of each charge function was found, and each approval covers some amount.
- It keeps a list of exactly the files that the parser left out. The parser is only told to leave files out with `--keep-going`.
- It counts each charge once, by its verdict. If a file was left out, it counts none as passed or approved, and each that didn't fail as unconfirmed.
- The exit code is 0 just for a clean audit, 1 just for one that isn't, and otherwise 2. That doesn't cover printing the help or usage, or a crash.

These jobs are only tested:
- Reading the policy, finding the files in a folder, and which files the parser leaves out.
- Following the code: its imports, calls, classes and loops, which argument is a charge's amount, whether it's missing, and where each approval's place is.
- Choosing the right rule for each piece of Python, including the mode that a rounding uses.
- The places and zeros of literals and formats, and the places from `scaleb` and `Decimal(10) ** -2`.
- The text of the report, including how it prints those counts, and its lines on files that were left out.

Besides fixed examples, the tests audit Python programs and then run them, to compare each report with what's really posted. Some of those programs are drawn at random, and the rest combine lists of ways to write one thing. Python has other ways, which no test tries.

To check all of this yourself, run `stet prove --thorough` and then `stet test --thorough --scripts`.
