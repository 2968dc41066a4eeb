# Notes

## Rules that must always hold
1. An amount that has ever been a binary fraction is reported, whatever is done to it afterward.
2. Decimal places are counted exactly through sums and products, and are unknown after a division until the amount is rounded. An amount that may have more places than a bill does is reported.
3. Every rounding that could change an amount counts, and an amount with two of them is reported. An approval excuses only the rounding that it covers, so floats, untraced amounts, too many places, and other roundings that come twice or in the wrong mode are still reported. Every charge that would fail without approvals is still listed, as failed or as approved.
4. A charge is judged by the amount that really reaches it, whether through `super()`, its class or an audited decorator, and passes only if every traced route satisfies the policy. None passes because the audit couldn't read or follow the code, or skipped an audited decorator that turns the amount into a float or spoils it on its way into the charge function. None passes or is approved if, on some route, an amount that the policy names wasn't found.
5. A file that can't be parsed stops the audit, unless `--keep-going` leaves it out. An audit that left a file out names every such file, counts no charge as passed or approved, and is never clean.

## Other rules

### Roundings
- `round`, `quantize`, `to_integral_value`, `int`, `//`, `math.floor`, `ceil`, `trunc` and formats like `.2f` are all roundings, whether of money or of a quantity that goes into it.
- A total of lines that were each rounded once has been rounded once. It's rounded twice if it then gains places, as from a tax rate, and is rounded again.
- Rounding to fewer places than a bill has, as to whole dollars, is allowed.
- Zeros are known from 10, 100, 1000 and so on, written in the code as an int or a decimal, and from padding to more places. They're carried through sums, products, powers, assignments and helpers. None are known in a float, or after `/`, `//` or `%`. They don't change the places that are shown, or held against the policy's. A rounding that drops only known zeros may be in any mode.
- `normalize()` is taken to keep an amount's places. But a step for `quantize` has unknown places once it has been through `normalize()`, been made a float or been rounded as one.
- `"%.2f" % x` goes through a float, but `f"{n:.2f}"` of an int is taken not to.
- A Decimal's default mode is half-even. If any code sets a context or its rounding, the default is unknown. If any lowers its precision below 28 digits, no charge that's made from a decimal passes. Otherwise amounts are taken to fit the precision.

### Approvals
- An approval with a mode only covers an amount that's known to have been rounded in it. Copies made earlier, and amounts inside a container or an object, aren't covered.
- Where several approvals share a place, each is tried on the amount as it arrives, so each may count as covering it.
- An approval that names a class or `math.floor` covers nothing. What a generator yields isn't returned.
- An approval of a decorated function is of what its own `return` gives, so it doesn't cover a rounding that its decorator does. The office can approve the decorator's wrapper, which approves every use of it.
- An approval's `variable` is one word. It's assigned by `=`, `+=` and the like, unpacking, `for`, `with`, `:=` and `case`, but not by being passed in, by an inner function or by a comprehension's own `for`. In `a = fee = …` only `fee` is covered, while the value of `(fee := …)` is. `:=` and `case` have no `assigned` step before their `approved` one.

### Which calls are charges
- Whatever the policy's name for a charge holds is a charge function: one that the module imports or makes, a method that the class inherits, and a subclass's override.
- A call whose definition can't be seen is a charge if the last word of its name is a charge function's. So is a call on something that the audited code only ever leaves as `None` or empty.
- If the policy names a charge function that's never called, the report says so.

### A charge's amount
- `None` isn't a route. A charge that no amount reaches fails.
- Every amount that the policy names for a function has to be found in each call of it. A call on an unknown object needs no `position` if an audited charge method of that name has room for its arguments, and names the amount. A call of `bank.post` needn't have the amount of `erp.post`, if the policy names both.
- A charge's `position` leaves out the instance that a method is given through its class, as in `Ledger.post(self, …)`. An audited function takes one if it's no static method, and its first parameter is called `self` or is given an instance of its class. If a class's function has no `self` and is given something unknown first, the arguments at both positions are judged.
- An amount is found in `**kwargs` if its name is among the keys. If the keys aren't known, or after `*args` of an unknown size, all that's in them is judged. With no `position`, the amount then counts as not found if the call has other arguments by position, unless it fails as untraced anyway.

### Decorators
- Each call of a decorated charge function is one charge. It fails if the audited decorators pass nothing on or give the function to outside code, and if a decorator is an instance of a class. What they pass on later, as from a queue, or through a class's `__call__`, counts for every call.
- The policy is believed about a source, except that a float that its audited body or an audited decorator returns is still reported. If the decorator's result comes from outside code, so is a float from any function that it gave to that code.
- A decorator from outside is taken to pass arguments on unchanged. The function's result is untraced, unless it's a source or a charge function. `@allowed(is_staff)` is such a decorator, even if its callback is audited.

### Classes and unknown objects
- If a class or any of its bases uses `super()` but Python's order of them isn't known, each base that may come next is a route. That happens when a base is chosen at run time, or an outside base comes before an audited one further up. A decorator from outside is taken not to change the order.
- A base class from outside may change its subclass's constants, and a metaclass may do anything with its class. `ABC`, `ABCMeta` and `NamedTuple` are known not to. Such a base is taken not to override an audited base's methods.
- A dataclass's `init` and `kw_only` options are only read where they're written as `True` or `False`.
- The result of a class's own operator is untraced. Python may call an operator, a setter or another special method where the audit can't see, so their parameters are untraced too, apart from a constructor's.
- An unknown object may be an instance of any audited class, so what's done to `other.lines` is done to every audited `lines`. Its methods and properties are called through their audited decorators. If more than 8 classes decorate a method of one name, the calls of each are judged together, which may add routes. It's taken not to be an audited class or module. A module that's imported by a computed name is unknown.

### Outside code
- An outside function's result is untraced, and keeps the history of the amounts that it was given. It may change any container, object or class that it's given, and call any function or method. Sources, charges, printing and logging are taken not to.
- Outside code is taken not to change the audited code's globals or replace its methods, and nor are `eval`, `exec`, `globals()` and assigning to `__class__`.
- An outside object is taken not to change a container that it's only compared with, indexed by or on the right of, as in `cache[fees]`.
- A list or a tuple plus or minus something untraced can't be traced. An int that was made from something untraced is untraced too. A set minus something keeps its own items.
- Any context manager may swallow an exception, apart from Python's `open` and `localcontext`. So a charge after a block that always raises is counted.
- `from x import *` of an outside module may replace the data above it, unless the module is one of Python's own. It's taken not to replace a function, or a builtin such as `round`. Nor is `math.floor = …` taken to replace one of Python's.

### Files
- In a folder, hidden folders, `site-packages` and links to folders are skipped. Name one on the command line to audit it. A link to a file is a module under its own name if it's found in a folder, and under its target's if it's named on the command line.
- The files that `--keep-going` leaves out are each named once, in the order that they're read. If no file can be parsed, each still gets its message on standard error.
- A file that's left out is outside code, even the part above its mistake. Imports still lead to it, so a namesake in another folder doesn't stand in for it, and a left-out `__init__.py` still makes its folder a package.
