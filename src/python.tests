// Reads a function whose second line is `line`, and says why it's refused.
fn refusal_of(line: Str, top_level: Str = "") -> Text {
  _ = read(
    "def price(tier, quantity):\n    {line}\n    return 1\n{top_level}",
    "price",
  ) catch Refusal(refusal) {
    return "{refusal.line}: {refusal.reason}"
  }

  "accepted"
}

test "top-level values are read as they are once the file has loaded" {
  program = read("RATE = 1\ndef price(tier):\n    return RATE\nRATE += 0.5\nprint(RATE)", "price")
  expect program.constants == [:number(:float, "1.5")]
  expect program.pricing.body is [statement] and statement.line == 3
}

test "every kind of loop is refused, even where no order reaches it" {
  reason = "a loop can't be turned into table rows"
  expect refusal_of("for n in range(3): pass") == "2: {reason}"
  expect refusal_of("if False:\n        while True: pass") == "3: {reason}"
  expect refusal_of("x = sum(n for n in (1, 2))") == "2: {reason}"
  expect refusal_of("x = [n for n in (1, 2)]") == "2: {reason}"
}

test "unsupported code is refused with its line" {
  expect refusal_of("if len(tier) > 3: pass") == "2: `len(tier)` isn't supported"
  expect refusal_of("if (tier and\n quantity & 1): pass") == "3: `quantity & 1` isn't supported"
  expect refusal_of("if tier.level > 1: pass") == "2: `tier.level` isn't supported"
  expect refusal_of("log.info(tier)") == "2: `log.info(tier)` isn't supported"
  expect refusal_of("x = round(quantity, 1, ndigits=2)")
    == "2: `round(quantity, 1, ndigits=2)` isn't supported"
  expect refusal_of("global RATE") == "2: `global RATE` isn't supported"
  expect refusal_of("SEEN[tier] = 1", "SEEN = dict()")
    == "2: assigning to `SEEN[tier]` isn't supported"
  expect refusal_of("x = CAP", "CAP = float('inf')") == "2: the value of `CAP` isn't supported"
  expect refusal_of("x = RATE") == "2: `RATE` isn't defined"
}

test "a name that hides a builtin isn't taken for it" {
  expect refusal_of("x = round(quantity)") == "accepted"
  expect refusal_of("x = round(quantity)", "round = len") == "2: `round(quantity)` isn't supported"
}

test "a file that can't be loaded is refused with its line" {
  expect refusal_of("if:") == "2: this isn't valid Python: invalid syntax"
  expect refusal_of("pass", "raise SystemExit(3)") == "4: loading the file raised SystemExit(3)"
  expect refusal_of("pass", "import functools\nprice = functools.cache(price)")
    == "1: `price` isn't a plain function that's defined in this file"
}

expect read("x = 1", "price") fails Trouble.no_such_function

test "the original function is called by its parameters' names" {
  source = "def price(tier, /, fee=2, *, quantity):\n    return quantity * fee if tier else 1 / 0"
  calls: List<List<Constant>> = [
    [:number(:float, "1.5"), :text("pro")],
    [:number(:whole, "1"), :nothing],
  ]
  expect call(source, "price", ["quantity", "tier"], calls)
    == [:returned(:number(:float, "3")), :raised("ZeroDivisionError")]
}

test "a helper is held to the same rules" {
  expect refusal_of("x = rate()", "def rate():\n    while True: pass")
    == "5: a loop can't be turned into table rows"
  expect refusal_of("check()", "def check():\n    while True: pass")
    == "5: a loop can't be turned into table rows"
  expect refusal_of("x = rate()", "def rate():\n    return price(1, 2)")
    == "5: recursion is a loop, and can't be turned into table rows"
  expect refusal_of("x = rate(1)", "def rate(): pass")
    == "2: this call would fail: too many positional arguments"
  expect refusal_of("pass", "def unused():\n    while True: pass") == "accepted"
}

test "code is read up to the deepest nesting, and refused beyond it" {
  helper = "def same(x): return x"
  expect refusal_of("x = {"same(".repeat(59)}1{")".repeat(59)}", helper) == "accepted"
  expect refusal_of("x = {"same(".repeat(60)}1{")".repeat(60)}", helper)
    == "2: this is nested more than 60 levels deep"

  ifs = List.filled_by(59, depth => "if tier:\n     {" ".repeat(depth)}").join("")
  expect refusal_of("{ifs}x = 1") == "accepted"
  expect refusal_of("if tier: pass{"\n    elif tier: pass".repeat(200)}") == "accepted"
}

// The first of each pair is a type, and the second says whether it asks for Decimals.
const types: List<(Text, Bool)> = [
  ("Decimal", true),
  ("decimal.Decimal", true),
  ("Money", true),
  ("Dollars", true),
  ("Exact", true),
  ("float", false),
  ("Rate", false),
  ("Union[Decimal, float]", false),
  ("list[Decimal]", false),
  ("Annotated[int, Decimal]", false),
]

// None of these changes which numbers T asks for.
const wrappers: List<Text> = [
  "T",
  "Optional[T]",
  "T | None",
  "Union[int, T]",
  "Annotated[T, 'each']",
]

test "an annotation asks for Decimals however it's spelled" {
  header = """
    {each("", "from __future__ import annotations")}
    import decimal
    from decimal import Decimal
    from typing import Annotated, NewType, Optional, Union
    Money, Dollars, Rate = Decimal, NewType("Dollars", Decimal), float
    class Exact(Decimal): pass
    """
  outer = each(wrappers)
  quotes = each("", "\"")
  var parameters = List<Text>(), expected = List<(Text, Bool)>()
  for (name, is_decimal) in types {
    for inner in wrappers.map(wrapper => wrapper.replace("T", name)) + ["Optional['{name}']"] {
      annotation = "{quotes}{outer.replace("T", inner)}{quotes}"
      parameters.push("p{parameters.size}: {annotation}")
      expected.push((annotation, is_decimal))
    }
  }

  program = read("{header}\ndef price({parameters.join(", ")}): pass", "price")
  for at, parameter in program.pricing.parameters {
    expect (expected[at].0, parameter.is_decimal) == expected[at]
  }
}

test "an annotation may name what's only imported for a type checker, or be no type at all" {
  source = """
    def price(a: "Decimal", b: "Optional[decimal.Decimal]", c: "Decimal | Missing", d: "Missing",
              e: "per item", f: "Itself", g: [1]): pass
    Itself = "Itself"
    """
  expect read(source, "price").pricing.parameters.map(parameter => parameter.is_decimal)
    == [true, true, true, false, false, false, false]
}

fn with_setting(statement: Str) -> Text {
  """
    "Prices in the context of the trade counter."
    import contextlib
    from decimal import *
    def unrelated(): return localcontext()
    {statement}
    def price(amount, divisor): return round(Decimal(amount) / divisor, 2)
    """
}

fn sample_prices(source: Str) -> List<Reply> {
  var calls = List<List<Constant>>()
  for amount in ["1", "1.005", "1.015", "1.500", "0.00001", "12345678901234567890.12"] {
    for divisor in ["1", "3"] { calls.push([:text(amount), :number(:whole, divisor)]) }
  }

  call(source, "price", ["amount", "divisor"], calls)
}

const signals: List<Text> = [
  "Clamped", "DivisionByZero", "FloatOperation", "Inexact", "InvalidOperation", "Overflow",
  "Rounded", "Subnormal", "Underflow",
]

const other_settings: List<Text> = [
  "prec = 28",
  "prec = 10",
  "rounding = ROUND_HALF_UP",
  "Emin = 0; context.traps[Subnormal] = True",
  "Emax = 9",
  "Emax = MAX_EMAX",
  "capitals = 0",
  "clamp = 1",
]

test "a setting for all Decimals is refused with its line, just if it changes what they give" {
  setting = each(signals.map(signal => "traps[{signal}] = True") + other_settings)
  source = with_setting(
    each(
      "context = getcontext(); context.{setting}",
      "context = Context(); context.{setting}; setcontext(context)",
    )
  )
  if sample_prices(source) == sample_prices(with_setting("pass")) {
    expect read(source, "price").pricing.line == 6
  } else {
    expect read(source, "price") fails Refusal { line: 5, .. }
  }
}

test "a call of an object is refused with its line" {
  rule = """
    import dataclasses
    @dataclasses.dataclass
    class Off:
        percent: int
        def __call__(self, total): return total * (100 - self.percent) // 100
    TRADE = Off(10)
    """
  expect refusal_of("x = TRADE(quantity)", rule) == "2: `TRADE(quantity)` isn't supported"
}

test "a file that keeps floats out of its Decimals may still have a float" {
  strict = "import decimal\ndecimal.getcontext().traps[decimal.FloatOperation] = True"
  expect refusal_of("x = quantity > 2.5", strict) == "accepted"
}

test "any top-level value, used in any way, is either read or refused with its line" {
  value = each(
    "2.5",
    "10 ** 30",
    "float('nan')",
    "Decimal('sNaN')",
    "Decimal('1e999')",
    "'\\ud800'",
    "b'x'",
    "1j",
    "range(3)",
    "len",
    "Decimal",
    "decimal",
    "lambda x: x",
    "Rule()",
    "Rule",
    "[Rule()]",
    "[]; VALUE.append(VALUE)",
    "eval('[' * 150 + ']' * 150)",
  )
  top_level = """
    import decimal
    from decimal import Decimal
    decimal.getcontext().traps[decimal.FloatOperation] = True
    class Rule:
        def __eq__(self, other): return False
        def __call__(self, total): return total
    VALUE = {value}
    """
  use = each(
    "x = VALUE",
    "x = VALUE(quantity)",
    "VALUE(quantity)",
    "x = VALUE; x = round(quantity, ndigits=x)",
    "x = VALUE.rate",
    "x = round(quantity, VALUE)",
    "x = tier.quantize(VALUE)",
    "x = tier.quantize(Decimal('1'), VALUE)",
    "raise VALUE(VALUE)",
  )
  refusal = refusal_of(use, top_level)
  expect refusal == "accepted" or refusal.starts_with("2: ")
}

// Each is a way to look outside the file, and what it looks for.
const looks: List<(Text, Text)> = [
  ("open('rates.json')", "'rates.json'"),
  ("open(b'rates\\xff', 'r+b')", "'rates\\udcff'"),
  ("open(os.devnull)", "'/dev/null'"),
  ("os.open('rates.json', os.O_RDONLY)", "'rates.json'"),
  ("Path('shop', 'rates.json').read_text()", "'shop/rates.json'"),
  ("open(os.path.join(os.path.dirname(__file__), 'rates.json'))", "'./rates.json'"),
  ("Path(__file__).with_name('rates.json').open()", "'rates.json'"),
  ("Path('/shop/rates.json').resolve().open()", "'/shop/rates.json'"),
  ("os.path.exists('rates.json')", "'rates.json'"),
  ("Path('rates.json').is_file()", "'rates.json'"),
  ("os.path.lexists('rates.json')", "'rates.json'"),
  ("os.access(path='rates.json', mode=os.R_OK)", "'rates.json'"),
  ("os.listdir()", "'.'"),
  ("list(os.walk('rates'))", "'rates'"),
  ("import glob; glob.glob('rates*.json')", "'rates*.json'"),
  ("import linecache; linecache.getline('rates.txt', 1)", "'rates.txt'"),
  ("import runpy; runpy.run_path('/shop/rates.py')", "'/shop/rates.py'"),
  ("import sqlite3; sqlite3.connect('rates.db')", "'rates.db'"),
  (
    "import threading; t = threading.Thread(target=open, args=['rates']); t.start(); t.join()",
    "'rates'",
  ),
  ("importlib.machinery.SourceFileLoader('rates', 'rates.py').get_code('rates')", "'rates.py'"),
  ("os.environ['PRO']", "the environment variable 'PRO'"),
  ("os.getenv('LANG')", "the environment variable 'LANG'"),
  ("'PRO' in os.environ", "the environment variable 'PRO'"),
  ("os.environb.get(b'PRO')", "the environment variable 'PRO'"),
  ("os.path.expandvars('$PRO')", "the environment variable 'PRO'"),
  ("dict(os.environ)", "the environment variables"),
  ("os.environ.copy()", "the environment variables"),
  ("import local_rates", "the module 'local_rates'"),
  ("from shop.rates import PRO", "the module 'shop.rates'"),
  ("from .rates import PRO", "the module '.rates'"),
  ("from . import rates", "the module '.rates'"),
  ("from __main__ import PRO", "the module '__main__'"),
  ("import json.rates", "the module 'json.rates'"),
  ("import winreg", "the module 'winreg'"),
  ("exec('import rates')", "the module 'rates'"),
  ("__import__('rates')", "the module 'rates'"),
  ("importlib.__import__('rates')", "the module 'rates'"),
  ("importlib.import_module('rates')", "the module 'rates'"),
  ("importlib.util.find_spec('rates')", "the module 'rates'"),
]

// Each has a place for a statement on its second line.
const surroundings: List<Text> = [
  "pass\nSTATEMENT",
  "try:\n STATEMENT\nexcept: pass",
  "def rates():\n STATEMENT\ntry: rates()\nexcept Exception: pass\nimport later_rates",
]

fn loading(top_level: Str) -> Text {
  imports = "import importlib.machinery, importlib.util, os; from pathlib import Path"
  refusal_of("pass", "{imports}\n{top_level}")
}

test "any look outside the file is refused with its line, whatever comes of it" {
  set_time_limit(120s)
  (statement, what) = each(looks)
  expect loading(each(surroundings).replace("STATEMENT", statement))
    .starts_with("6: the file looks for {what} as it loads")
}

test "a file that keeps trying to read its rates is refused at once" {
  expect loading("while not os.path.exists('rates'): pass").starts_with("5: the file looks for")
}

test "a rate that's only looked for when its value is read is refused too" {
  rates = """
    import os
    class Lazy(type):
        def __getattr__(cls, name): return int(os.environ.get(name, 450))
    class Rates(metaclass=Lazy): pass
    """
  expect refusal_of("x = Rates.PRO", rates)
    .starts_with("6: the file looks for the environment variable 'PRO'")
}

test "a file that looks for nothing isn't refused for what Python does by itself" {
  statement = each(
    "import argparse, configparser, csv, datetime, json, logging, random, shutil, tempfile, uuid",
    "import asyncio, copy, locale, pickle, platform, sqlite3, ssl, subprocess, zoneinfo",
    "importlib.import_module('statistics'), importlib.util.find_spec('fractions')",
    "import datetime; datetime.datetime.strptime('2027', '%Y'), datetime.date.today()",
    "'x'.encode('cp1252')",
    "import dataclasses; dataclasses.make_dataclass('Rate', ['percent'])",
    "import logging; logging.basicConfig(); logging.warning('loaded', stack_info=True)",
    "import warnings; warnings.warn('these rates are old')",
    "import inspect; inspect.stack()",
    "import sqlite3; sqlite3.connect(':memory:')",
    "os.environ['TZ'] = 'UTC'",
    "LOG = Path('prices.log').resolve(), os.path.realpath('prices.log')",
    "try: os.makedirs('logs', exist_ok=True)\nexcept OSError: pass",
    "try: open('prices.log', 'a')\nexcept OSError: pass",
    "try: from collections import Mapping\nexcept ImportError: pass",
    "try: HERE = Path(__file__).resolve().parent\nexcept NameError: pass",
    "if __name__ == '__main__': open(os.environ['ORDERS'])",
    "def unused(): import local_rates",
  )
  expect loading(statement) == "accepted"
}

test "the file has no __file__" {
  expect loading("NAME = __file__").starts_with("5: loading the file raised NameError")
}

test "a file that asks to quit is refused with its line, whatever comes of it" {
  statement = each(
    "os._exit(3)",
    "from os import _exit; _exit(status=0)",
    "os.abort()",
    "os.execl('/bin/true', 'true')",
    "os.kill(os.getpid(), 9)",
    "import signal; signal.raise_signal(signal.SIGTERM)",
    "import threading; t = threading.Thread(target=os._exit, args=[0]); t.start(); t.join()",
  )
  expect loading(each(surroundings).replace("STATEMENT", statement))
    == "6: the file quits as it loads"
}

expect loading("os.kill(os.getpid(), 0)\nif __name__ == '__main__': os._exit(0)") == "accepted"
