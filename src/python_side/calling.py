"""Calls the original function, and reports what it did."""
import inspect

from stet import Reply

from .constants import constant_of, value_of


def replies(pricing, names, calls):
    signature = signature_of(pricing)
    return [reply(pricing, signature, zip(names, map(value_of, each))) for each in calls]


def reply(pricing, signature, arguments):
    bound = signature.bind_partial()
    bound.arguments.update(arguments)
    bound.apply_defaults()
    try:
        result = pricing(*bound.args, **bound.kwargs)
    except BaseException as error:
        return Reply.raised(type(error).__name__)
    try:
        return Reply.returned(constant_of(result))
    except ValueError:
        return Reply.other(ascii(result))


def signature_of(function):
    return inspect.signature(function, follow_wrapped=False)
