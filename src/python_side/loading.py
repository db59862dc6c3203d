"""Runs a pricing file's top level, and refuses a file whose rates or arithmetic can't be trusted."""
import ast
import contextlib
import decimal
import io
import sys
import traceback
import types

from stet import Refusal

from .lookout import Lookout

MODULE_NAME = "pricing_file"
CONTEXT_NAMES = ("getcontext", "setcontext", "DefaultContext")


@contextlib.contextmanager
def silenced():
    """Keeps whatever the pricing file prints out of the table and the messages."""
    with contextlib.redirect_stdout(io.StringIO()), contextlib.redirect_stderr(io.StringIO()):
        yield


def load(source, **preset):
    """Runs the file as an import would, so that its rates have the values that the register sees."""
    module = sys.modules[MODULE_NAME] = types.ModuleType(MODULE_NAME)
    vars(module).update(preset)
    try:
        tree = ast.parse(source, MODULE_NAME)
        exec(compile(source, MODULE_NAME, "exec"), vars(module))
    except BaseException as error:
        frames = traceback.extract_tb(error.__traceback__)
        lines = [frame.lineno for frame in frames if frame.filename == MODULE_NAME]
        if isinstance(error, SyntaxError) and not lines:
            raise Refusal(error.lineno or 1, f"this isn't valid Python: {error.msg}") from None
        raise Refusal(lines[-1] if lines else 1, f"loading the file raised {error!r}") from None
    return tree, vars(module)


@contextlib.contextmanager
def under_watch(source):
    """Refuses a file that looks outside itself or quits, whatever else comes of loading and reading it."""
    lookout = Lookout(MODULE_NAME)
    try:
        # The lack of a __file__ would stop it before it looked, with an error that it may catch.
        if b"__file__" in source:
            with contextlib.suppress(Refusal):
                load(source, __file__=f"./{MODULE_NAME}.py")
        yield
    finally:
        if lookout.seen:
            line, act = lookout.seen[0]
            raise Refusal(line, act.reason)


def check_decimal_context(tree):
    """numbers.stet only follows Decimals that are rounded in the usual way, and over the usual range."""
    context = decimal.getcontext()
    if (context.prec, context.rounding) != (28, decimal.ROUND_HALF_EVEN):
        change = "changing the precision or rounding of all Decimals"
    elif context.traps[decimal.Inexact] or context.traps[decimal.Rounded]:
        change = "making it an error to round a Decimal"
    elif context.Emin > -999999 or context.Emax < 999999:
        change = "narrowing the range of all Decimals"
    else:
        return
    lines = [node.lineno for node in ast.walk(tree)
             if isinstance(node, (ast.Name, ast.Attribute)) and ast.unparse(node).endswith(CONTEXT_NAMES)]
    raise Refusal(min(lines, default=1), f"{change} isn't supported")
