"""Turns Python's values into the Constants of syntax.stet, and back."""
import decimal

from stet import Constant, Kind, Shape

MAX_DEPTH = 60  # Stet can't be handed a much deeper tree.
MAX_DIGITS = 2000  # No float has as many.
KINDS = {int: Kind.whole, float: Kind.float, decimal.Decimal: Kind.decimal}
SHAPES = {tuple: Shape.tuple, list: Shape.list, set: Shape.set, frozenset: Shape.set}


def constant_of(value, depth=0):
    """Raises ValueError if the value has no Constant. A subclass has none, since it may act otherwise."""
    if depth > MAX_DEPTH:
        raise ValueError
    kind = type(value)
    if value is None:
        return Constant.nothing
    if kind is bool:
        return Constant.flag(value)
    if kind is str:
        return Constant.text(value.encode().decode())  # This rejects a lone surrogate.
    if kind in KINDS:
        # Unlike Decimal(), from_float works even if the file traps FloatOperation.
        exact = value if kind is decimal.Decimal else decimal.Decimal.from_float(value)
        if is_ordinary(exact):
            return Constant.number(KINDS[kind], format(exact, "f"))
    if kind in SHAPES:
        return Constant.collection(SHAPES[kind], [constant_of(item, depth + 1) for item in value])
    if kind is dict:
        return Constant.mapping([(constant_of(key, depth + 1), constant_of(item, depth + 1))
                                 for key, item in value.items()])
    raise ValueError


def is_ordinary(number):
    """Rules out infinities, NaNs, and numbers with more digits than any float has."""
    return number.is_finite() and len(number.as_tuple().digits) + abs(number.as_tuple().exponent) < MAX_DIGITS


def value_of(argument):
    match argument:
        case Constant.number(kind, digits):
            return next(make(digits) for make, each in KINDS.items() if each == kind)
        case Constant.text(value) | Constant.flag(value):
            return value
    return None
