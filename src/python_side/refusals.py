"""Words the refusal for code that can't be followed."""
import ast

from stet import Refusal


def unsupported(node):
    first_line = ast.unparse(node).partition("\n")[0]
    return Refusal(node.lineno, f"`{first_line}` isn't supported")
