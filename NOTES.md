# Notes

## Open questions
None.

## Rules that must always hold
1. An amount that has ever been a binary fraction is reported, whatever is done to it afterward.
2. An amount that is rounded, and later rounded again in a way that could change it, is reported, unless an approval covered it in between.
3. Decimal places are counted exactly through sums and products, and are unknown after a division until the amount is rounded.
4. An amount that may have more places than a bill does is reported.
5. A charge passes only if every traced route satisfies the policy.
6. No charge passes because the audit couldn't read or follow the code.
7. No charge passes because the audit skipped a decorator in the audited code that turns its amount into a float, or that changes it on its way into the charge function so that it breaks the policy.
8. A rounding that could change an amount always counts, unless an approval covers it.
9. An approval excuses only roundings that it covers. Floats, untraced amounts, too many places, and other roundings that come twice or in the wrong mode are still reported.
10. Every charge that would fail without approvals is still listed, as failed or as approved.
11. With no approvals, a report says nothing of them.
12. An audit that left a file out is never clean, and names every such file.
13. Without `--keep-going`, no file is left out: one that can't be parsed stops the audit.
14. A charge is judged by the amount that really reaches it, through `super()`, through its class or through an audited decorator.
15. No charge passes, or is approved, if on some route an amount that the policy names wasn't found.
16. An audit that left a file out counts no charge as passed or approved.

## Other rules
- `round`, `quantize`, `to_integral_value`, `int`, `//`, `math.floor`, `ceil`, `trunc` and formats like `.2f` are all roundings, whether of money or of a quantity that goes into it.
- Rounding an amount to places that it's known to fit already doesn't count.
- A total of lines that were each rounded once has been rounded once. It's rounded twice if it then gains places, as from a tax rate, and is rounded again.
- A rounding that drops only known zeros doesn't count, as a second rounding or for its mode, so `int(fee * 100)` of a fee in cents passes. Zeros are known from 10, 100, 1000 and so on, written in the code as an int or a decimal, and from padding to more places. They're carried through sums, products, powers, assignments and helpers. None are known in a float, or after `/`, `//` or `%`, and `//` always counts. They don't change the places that are shown, or held against the policy's.
- Rounding to fewer places than a bill has, as to whole dollars, is allowed.
- An approval covers an amount that, at its place, has been rounded once, is known to have been rounded in its mode, and has at most its places. From there on the amount counts as never rounded, and nothing else about it changes. Copies made earlier, and amounts inside a container or an object, aren't covered.
- Where several approvals share a place, each is tried on the amount as it arrives, so each may count as covering it.
- An approval's `function` has to be defined in the audited code, so one that names a class or `math.floor` covers nothing. What a generator yields isn't returned. The policy is refused if the name matches functions with different full names.
- An approval of a decorated function is of what its own `return` gives, so it doesn't cover a rounding that its decorator does. The office can approve the decorator's wrapper, which approves every use of it.
- An approval's `variable` is one word. It's assigned by `=`, `+=` and the like, unpacking, `for`, `with`, `:=` and `case`, but not by being passed in, by an inner function or by a comprehension's own `for`. In `a = fee = …` only `fee` is covered, while the value of `(fee := …)` is. `:=` and `case` have no `assigned` step before their `approved` one.
- A charge that's sound with the approvals but would fail without them is approved, and doesn't keep an audit from being clean. One that passes without them has passed. An approval that covers no amount anywhere makes the exit code 1.
- Dividing an int by an int makes a float, and so does raising one to a power that may be negative. `"%.2f" % x` goes through a float too, but `f"{n:.2f}"` of an int is taken not to.
- Places that keep growing, as in a loop of products, become unknown.
- A charge doesn't pass if its amount comes from code that can't be traced.
- An outside function's result is untraced, and keeps the history of the amounts that it was given. It may change any container, object or class that it's given, and call any function or method. Sources, charges, printing and logging are taken not to.
- Any context manager may swallow an exception, apart from Python's `open` and `localcontext`. So a rounding inside its block may have been skipped after it, and a charge after a block that always raises is counted.
- An outside object is taken not to change a container that it's only compared with, indexed by or on the right of, as in `cache[fees]`.
- A list or a tuple plus, minus or times something untraced can't be traced, apart from README.md's exception for one item. An int that was made from something untraced is untraced too. A set minus something keeps its own items.
- A function that the audited code calls is judged by those calls alone. Outside code is taken not to change the audited code's globals or replace its methods, and nor are `eval`, `exec`, `globals()` and assigning to `__class__`.
- The result of a class's own operator is untraced. Python may call an operator, a setter or another special method where the audit can't see, so their parameters are untraced too, apart from a constructor's.
- An unknown object may be an instance of any audited class, so what's done to `other.lines` is done to every audited `lines`. Its methods and properties are called through their audited decorators. If more than 8 classes decorate a method of one name, the calls of each are judged together, which may add routes. It's taken not to be an audited class or module. A module that's imported by a computed name is unknown.
- A base class from outside may change its subclass's constants, and a metaclass may do anything with its class. `ABC`, `ABCMeta` and `NamedTuple` are known not to. Such a base is taken not to override an audited base's methods.
- If a class or any of its bases uses `super()`, names are looked up in Python's own order. Otherwise each base that has the name is a route. So is each that may come next if the order isn't known, as when a base is chosen at run time, or an outside base comes before an audited one further up. A decorator from outside is taken not to change that order.
- A dataclass's `init` and `kw_only` options are only read where they're written as `True` or `False`.
- A decorator from outside is taken to pass arguments on unchanged. The function's result is untraced, unless it's a source or a charge function.
- A decorator that outside code makes from an audited function is an audited one if that function is the outside call's first argument and defines a function of its own, as in `partial(card_fee, percent=3)`. Any other is a decorator from outside, as after `fee = decorator(add_fee)`, or with the callback in `@allowed(is_staff)`.
- Each call of a charge function is one charge, which is judged by the amount that the function's audited decorators pass on. It fails if they pass nothing on or give the function to outside code, and if a decorator is an instance of a class. What they pass on later, as from a queue, or through a class's `__call__`, counts for every call.
- `from x import *` of an outside module may replace the data above it, unless the module is one of Python's own. It's taken not to replace a function, or a builtin such as `round`. Nor is `math.floor = …` taken to replace one of Python's.
- The policy is believed about a source, except that a float that its audited body or an audited decorator returns is still reported. If the decorator's result comes from outside code, so is a float from any function that it gave to that code.
- A call whose definition can't be seen is a charge if the last word of its name is a charge function's. So is a call on something that the audited code only ever leaves as `None` or empty.
- A charge's `position` leaves out the instance that a method is given through its class, as in `Ledger.post(self, …)`. An audited function takes one if it's no static method, and its first parameter is called `self` or is given an instance of its class. If a class's function has no `self` and is given something unknown first, the arguments at both positions are judged.
- Whatever the policy's name for a charge holds is a charge function: one that the module imports or makes, a method that the class inherits, and a subclass's override.
- `normalize()` is taken to keep an amount's places. But a step for `quantize` has unknown places once it has been through `normalize()`, been made a float or been rounded as one.
- `None` isn't a route. A charge that no amount reaches fails.
- Every amount that the policy names for a function has to be found in each call of it. A call on an unknown object needs no `position` if an audited charge method of that name has room for its arguments, and names the amount. A call of `bank.post` needn't have the amount of `erp.post`, if the policy names both.
- An amount is found in `**kwargs` if its name is among the keys. If the keys aren't known, or after `*args` of an unknown size, all that's in them is judged. With no `position`, the amount then counts as not found if the call has other arguments by position, unless it fails as untraced anyway.
- If the policy names a charge function that's never called, the report says so and the exit code is 1.
- A Decimal's default mode is half-even. If any code sets a context or its rounding, the default is unknown. If any lowers its precision below 28 digits, no charge that's made from a decimal passes. Otherwise amounts are taken to fit the precision.
- In a folder, hidden folders, `site-packages` and links to folders are skipped. Name one on the command line to audit it. A link to a file is a module under its own name if it's found in a folder, and under its target's if it's named on the command line.
- Each file that `--keep-going` leaves out gets its message on standard error, and a line just before the report's closing count, once and in the order that the files are read. If no file can be parsed, each still gets its message, but there's no report and the exit code is 2.
- A file that's left out is outside code, even the part above its mistake. Imports still lead to it, so a namesake in another folder doesn't stand in for it, and a left-out `__init__.py` still makes its folder a package.
