"""Answers the port in python.stet. Each job has its own module in python_side."""
from python_side.calling import replies
from python_side.loading import check_decimal_context, load, silenced, under_watch


def read(source, function):
    # Each call starts a new process, and only this one needs the translator's modules.
    from python_side.functions import translate

    with silenced(), under_watch(source):
        tree, namespace = load(source)
        if function not in namespace:
            return None
        check_decimal_context(tree)
        return translate(tree, namespace, function)


def call(source, function, names, calls):
    with silenced():
        _, namespace = load(source)
        return replies(namespace[function], names, calls)
