"""Runs the program on a made-up function, and compares its table with that function for every order.

An order gives each parameter's value as it's written, as in {"tier": "pro", "quantity": "12"}.
"""
import contextlib
import decimal
import itertools
import os
import re
import subprocess
import traceback
from fractions import Fraction

from made_up import CENT
from staff import is_for, plain_step, read_table, rounded, rows_named, work_out


@contextlib.contextmanager
def showing(seed, case):
    try:
        yield
    except Exception:
        print(f"seed {seed}, in {case.unit}, with {case.ranges}:\n{case.source}")
        raise


def run_program(case, *options):
    with open("prices.py", "w") as file:
        file.write(case.source)
    ranges = [f"{name}={values}" for name, values in case.ranges.items()]
    unit = ["--dollars"] if case.unit == "dollars" else []
    return subprocess.run([os.environ["PROGRAM"], "prices.py", "price", *ranges, *unit, *options],
                          capture_output=True, encoding="utf-8")


def labels(declared):
    if ".." not in declared:
        return declared.split(",")
    low, high = map(decimal.Decimal, declared.split(".."))
    step = decimal.Decimal(1).scaleb(low.as_tuple().exponent)
    return [str(low + step * count) for count in range(int((high - low) / step) + 1)]


def every_order(case):
    return [dict(zip(case.ranges, each)) for each in itertools.product(*map(labels, case.ranges.values()))]


def is_number(label):
    return re.fullmatch(r"-?[\d.]+", label)


def unflagged(to_cents):
    def call(total):
        with decimal.localcontext():
            return to_cents(total)
    return call


class Crash(Exception):
    """The function raised an error that it didn't mean to, at the line that's given."""


class Register:
    def __init__(self, case):
        namespace = {}
        exec(compile(case.source, "prices.py", "exec"), namespace)
        namespace["to_cents"] = unflagged(namespace.get("to_cents"))
        self.price = namespace["price"]
        self.lines = case.source.split("\n")
        self.cent = Fraction(CENT[case.unit])

    def argument(self, name, label):
        if not is_number(label):
            return {"True": True, "False": False, "None": None}.get(label, label)
        if self.price.__annotations__.get(name) is decimal.Decimal:
            return decimal.Decimal(label)
        return float(label) if "." in label else int(label)

    def call(self, order):
        return self.price(**{name: self.argument(name, label) for name, label in order.items()})

    def charged(self, order):
        """Returns whole cents, or what a row should say if the order is turned away."""
        try:
            result = self.call(order)
        except Exception as error:
            line = traceback.extract_tb(error.__traceback__)[-1].lineno
            written = self.lines[line - 1].strip()
            if not written.startswith("assert " if type(error) is AssertionError else f"raise {type(error).__name__}"):
                raise Crash(line) from error
            is_literal = error.args and repr(error.args[0]) in written
            return f"no price: {error if is_literal else type(error).__name__}"
        if result is None:
            return "no price: None"
        meant = Fraction(f"{result:.13g}" if isinstance(result, float) else result)
        return rounded(meant / self.cent, decimal.ROUND_HALF_UP)

    def crash_line(self, order):
        try:
            self.charged(order)
        except Crash as crash:
            return crash.args[0]
        return None

    def loses_digits(self, order):
        """Asks Python whether it cut any result to 28 digits, apart from those that to_cents is meant to."""
        with decimal.localcontext(flags=[]) as context:
            self.charged(order)
            return context.flags[decimal.Inexact]


def example_of(case, row):
    parts = zip(case.ranges, row["Example order"].split(", "), strict=True)
    return {name: part.removeprefix(f"{name} ") for name, part in parts}


def quote(case, notes, words, order):
    """Returns the cents that staff work out from a price's words, or the words if there's no price."""
    if words.startswith("no price"):
        return words
    usual = (re.search(r'"rounded" means rounded(.*?)\.', notes) or [None, None])[1]
    amounts = {name: Fraction(label) for name, label in order.items() if is_number(label)}
    return work_out(words, amounts, usual, plain_step(notes)) / Fraction(CENT[case.unit])


def check_table(case, run):
    """An order may differ only in a row that a note names."""
    assert run.returncode == 0, run.stderr

    register = Register(case)
    rows, notes = read_table(run.stdout)
    with_floats, with_28_digits = rows_named("floating point", notes), rows_named("28 digits", notes)

    def quoted(row, order):
        return quote(case, notes, row[f"Price in {case.unit}"], order)

    def matching(order):
        return [row for row in rows if is_for(row, order)]

    orders, used, inexact = every_order(case), set(), set()
    for order in orders:
        [row] = matching(order)
        used.add(row["Row"])
        if register.loses_digits(order):
            inexact.add(row["Row"])
        by_hand, charged = quoted(row, order), register.charged(order)
        if by_hand == charged:
            continue
        assert not isinstance(by_hand, str) and not isinstance(charged, str), (order, row, charged)
        if row["Row"] in with_28_digits:
            assert register.loses_digits(order), (order, row, by_hand)
        else:
            # Floats may tip one rounding, which can be of each item's price or to ten cents.
            words = row[f"Price in {case.unit}"]
            step = int(order["quantity"]) if "times quantity" in words else 10 if "multiple" in words else 1
            assert row["Row"] in with_floats and abs(by_hand - charged) == step, (order, row, by_hand)
    assert len(used) == len(rows), "a row matches no order"
    assert used.intersection(with_28_digits) <= inexact, "a row is named though its arithmetic always fits"

    for row in rows:
        order = example_of(case, row)
        assert order in orders and matching(order) == [row], row
        assert '"That" is' in notes or not re.search(r"\bthat\b", row[f"Price in {case.unit}"]), row
        charged = register.charged(order)
        assert charged == quoted(row, order), row
        if isinstance(charged, str):
            assert row["Costs"] == "-", row
        else:
            assert Fraction(row["Costs"].replace("$", "")) * 100 == charged, row


def refusal(run):
    """Returns the line and the reason."""
    assert (run.returncode, run.stdout) == (1, ""), run
    found = re.fullmatch(r"discount-table: prices\.py, line (\d+): (.*)\n", run.stderr)
    assert found, run.stderr
    return int(found[1]), found[2]


def named_order(reason):
    _, _, named = reason.partition(", for the order ")
    assert named, reason
    return dict(part.split("=") for part in named.split(", "))
