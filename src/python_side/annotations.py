"""Reads which types of value a parameter's annotation asks for."""
import builtins
import collections
import decimal
import types
import typing

from stet import Allows

from .constants import KINDS

# Where a ForwardRef, a NewType and a `type` statement keep what they stand for.
WRAPPED = ("__forward_arg__", "__supertype__", "__value__")


def type_names(namespace):
    """An annotation in quotes may name what's only imported for a type checker."""
    return collections.defaultdict(lambda: object, {
        **vars(typing), "decimal": decimal, "Decimal": decimal.Decimal, **vars(builtins), **namespace,
    })


def asked_for(annotation, names):
    """Returns what the annotation allows, and whether its numbers are passed as Decimals."""
    classes = classes_in(annotation, names)
    is_decimal = float not in classes and any(issubclass(each, decimal.Decimal) for each in classes)
    return allowed_by(classes), is_decimal


def classes_in(annotation, names, being_read=()):
    """Returns the classes that an annotation allows, through quotes, unions and aliases.

    A part that isn't understood counts as `object`, since it might allow anything.
    """
    if annotation is None:
        return [types.NoneType]
    if annotation is typing.LiteralString:
        return [str]
    if isinstance(annotation, str):
        if annotation in being_read:
            return []
        try:
            meant = eval(annotation, {}, names)
        except Exception:
            return [object]  # An annotation may be any text.
        return classes_in(meant, names, (*being_read, annotation))

    origin, arguments = typing.get_origin(annotation), typing.get_args(annotation)
    if origin in (typing.Union, types.UnionType):
        parts = arguments
    elif origin is typing.Annotated:
        parts = arguments[:1]
    elif origin is typing.Literal:
        parts = map(type, arguments)
    elif isinstance(annotation, type):
        return [annotation]
    else:
        parts = [getattr(annotation, name) for name in WRAPPED if hasattr(annotation, name)] or [object]
    return [each for part in parts for each in classes_in(part, names, being_read)]


def allowed_by(classes):
    if not classes:
        return Allows.anything
    if all(issubclass(each, (*KINDS, types.NoneType)) for each in classes):
        return Allows.no_text
    if all(issubclass(each, (str, types.NoneType)) for each in classes):
        return Allows.only_text
    return Allows.anything
