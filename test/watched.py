"""Python's real numbers, each with a record of what has happened to it, and a way to run billing code on them."""
import dataclasses
import decimal
import importlib
import math
import operator
import re
import sys
import tempfile
from fractions import Fraction
from pathlib import Path

BINARY, TWICE, UNROUNDED, WRONG_MODE = "binary fraction", "rounded twice", "unrounded", "policy's mode"
decimal.getcontext().prec = 500


def arithmetic(operation):
    """Returns an operator's method, and the one for when the sides are swapped."""
    return (lambda self, other: self.apply(operation, watched(other)),
            lambda self, other: watched(other).apply(operation, self))


@dataclasses.dataclass
class Watched:
    number: int | decimal.Decimal | float | str
    was_float: bool = False
    roundings: int = 0
    modes: frozenset = frozenset()
    zeros: int = 0  # How many of its last digits the rules know to be zeros.

    def __post_init__(self):
        if isinstance(self.number, float):
            self.was_float, self.zeros = True, 0
        if abs(decimal.Decimal(self.number)) > 10**200:
            raise OverflowError

    def holding(self, number):
        return dataclasses.replace(self, number=number)

    def places(self):
        exact = decimal.Decimal(str(self.number))
        return -(exact.normalize() if isinstance(self.number, float) else exact).as_tuple().exponent

    def needed(self):
        """Its places, less its known zeros."""
        return self.places() - self.zeros

    def needing(self, places):
        return dataclasses.replace(self, zeros=self.places() - places)

    def faults(self, mode):
        """What's wrong with this amount on a bill in cents."""
        found = {BINARY: self.was_float, TWICE: self.roundings > 1, UNROUNDED: self.places() > 2,
                 WRONG_MODE: mode and self.modes - {mode}}
        return frozenset(filter(found.get, found))

    def approved(self, mode, places):
        """What's left after an approval of that many places, in that mode or without one in any."""
        if self.roundings == 1 and (mode is None or self.modes == {mode}) and self.places() <= places:
            return dataclasses.replace(self, roundings=0, modes=frozenset())
        return self

    def apply(self, operation, other):
        result = Watched(operation(self.number, other.number), self.was_float or other.was_float,
                         max(self.roundings, other.roundings), self.modes | other.modes)
        if operation in (operator.add, operator.sub):
            return result.needing(max(self.needed(), other.needed()))
        if operation is operator.mul:
            return result.needing(self.needed() + other.needed())
        if operation is operator.pow and other.number >= 0:
            return result.needing(self.needed() * other.number)
        if operation is not operator.floordiv or not self.number % other.number:
            return result
        mode = decimal.ROUND_DOWN if isinstance(result.number, decimal.Decimal) else decimal.ROUND_FLOOR
        return result.holding(decimal.Decimal(self.number) / other.number).rounded(result.number, 0, mode)

    def rounded(self, result, places, mode):
        """`result` is Python's answer, which shows that `places` and `mode` are what it really used."""
        expected = decimal.Decimal(self.number).quantize(decimal.Decimal(1).scaleb(-places), mode)
        assert result == float(expected) if isinstance(result, float) else Fraction(result) == expected
        if self.needed() <= places:
            assert isinstance(self.number, float) or expected == decimal.Decimal(self.number), "it changed, but didn't count"
            return self.holding(result) if isinstance(self.number, float) else self.holding(result).needing(self.needed())
        return Watched(result, self.was_float, self.roundings + 1, self.modes | {mode})

    __add__, __radd__ = arithmetic(operator.add)
    __sub__, __rsub__ = arithmetic(operator.sub)
    __mul__, __rmul__ = arithmetic(operator.mul)
    __truediv__, __rtruediv__ = arithmetic(operator.truediv)
    __floordiv__, __rfloordiv__ = arithmetic(operator.floordiv)
    __mod__, __rmod__ = arithmetic(operator.mod)
    __pow__, __rpow__ = arithmetic(operator.pow)

    def __neg__(self): return self.holding(-self.number)
    def __abs__(self): return self.holding(abs(self.number))
    def __lt__(self, other): return self.number < other.number
    def __floor__(self): return self.rounded(math.floor(self.number), 0, decimal.ROUND_FLOOR)
    def __ceil__(self): return self.rounded(math.ceil(self.number), 0, decimal.ROUND_CEILING)
    def __trunc__(self): return self.rounded(math.trunc(self.number), 0, decimal.ROUND_DOWN)
    def __round__(self, places=None): return self.rounded(round(self.number, places), places or 0, decimal.ROUND_HALF_EVEN)
    def scaleb(self, shift): return self.holding(self.number.scaleb(shift))

    def quantize(self, step, rounding=decimal.ROUND_HALF_EVEN):
        return self.rounded(self.number.quantize(step.number, rounding), step.places(), rounding)

    def to_integral_value(self, rounding=decimal.ROUND_HALF_EVEN):
        return self.rounded(self.number.to_integral_value(rounding), 0, rounding)


class Template(str):
    """A format such as "{:.2f}" or "%.2f"."""
    def format(self, amount): return self.written(amount, super().format(amount.number))
    def __mod__(self, amount): return self.written(amount.holding(float(amount.number)), super().__mod__(amount.number))

    def written(self, amount, text):
        places = re.search(r"\d", self)
        if places and isinstance(amount.number, int) and float(amount.number) != amount.number:
            raise OverflowError  # Python formats an int with 53 bits, and amounts are taken to fit their precision.
        return amount.rounded(text, int(places[0]), decimal.ROUND_HALF_EVEN) if places else amount.holding(text)


def watched(value):
    """Anything that isn't watched yet is written in the code."""
    if isinstance(value, Watched):
        return value
    found = re.fullmatch(r"10+(\.0*)?", str(value))
    return Watched(value, zeros=found[0].count("0") if found else 0)


def conversion(kind):
    return lambda value: watched(value).holding(kind(watched(value).number))


STAND_INS = {
    "Decimal": conversion(decimal.Decimal), "float": conversion(float), "str": conversion(str), "Template": Template,
    "int": lambda amount: amount.rounded(int(amount.number), 0, decimal.ROUND_DOWN),
    "format": lambda amount, spec: Template("{:" + spec + "}").format(amount),
}


def load(module, files, names):
    """Imports a module from `files`, a dict of paths and code, all of which can see `names`.

    A file's first line has to be its import of Decimal, and only its formats may be in double quotes.
    """
    STAND_INS.update(names)
    with tempfile.TemporaryDirectory(dir=".") as folder:
        for path, code in files.items():
            code = re.sub(r'f"\{([^"]*?)(:\.\df)?\}"', r'"{\2}".format(\1)', code)
            code = re.sub(r'"[^"]*"', r"Template(\g<0>)", code)
            code = code.replace("from decimal import Decimal", "import watched; globals().update(watched.STAND_INS)")
            Path(folder, path).parent.mkdir(exist_ok=True)
            Path(folder, path).write_text(code)
        sys.path.append(folder)
        loaded = importlib.import_module(module)
        sys.path.pop()
    return loaded
