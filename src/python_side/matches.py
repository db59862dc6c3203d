"""Rewrites a match statement in plainer syntax, which is then translated as if it had been written so."""
import ast

from .refusals import unsupported

SUBJECT = "match subject"  # No variable of the function's own can have this name.


def without_matches(nodes):
    """Rewrites a block's own statements, and not those in the blocks inside it."""
    return [each for node in nodes for each in (as_ifs(node) if isinstance(node, ast.Match) else [node])]


def as_ifs(match):
    """Rewrites a match statement as assignments and an if."""
    subject = ast.Name(SUBJECT, lineno=match.lineno)
    rest = []
    for case in reversed(match.cases):
        line = case.pattern.lineno
        guards = [case.guard] if case.guard else []
        fits = pattern_test(case.pattern, subject, match.subject)
        test = ast.BoolOp(ast.And(), [fits, *guards], lineno=line)
        rest = [ast.If(test, case.body, rest, lineno=line)]
        if is_capture(case.pattern):
            rest.insert(0, ast.Assign([ast.Name(case.pattern.name)], subject, lineno=line))
    return [ast.Assign([subject], match.subject, lineno=match.lineno), *rest]


def is_capture(pattern):
    return isinstance(pattern, ast.MatchAs) and pattern.pattern is None and pattern.name is not None


def pattern_test(pattern, subject, written, is_whole=True):
    line = pattern.lineno
    match pattern, written:
        case ast.MatchValue(value), _:
            return ast.Compare(subject, [ast.Eq()], [value], lineno=line)
        case ast.MatchSingleton(value), _:
            return ast.Compare(subject, [ast.Is()], [ast.Constant(value, lineno=line)], lineno=line)
        case ast.MatchAs(None, name), _ if name is None or is_whole:
            return ast.Constant(True, lineno=line)
        case ast.MatchOr(options), _:
            tests = [pattern_test(each, subject, written, is_whole=False) for each in options]
            return ast.BoolOp(ast.Or(), tests, lineno=line)
        case ast.MatchSequence([_, *_] as parts), ast.Tuple(items) if len(parts) == len(items):
            tests = [
                pattern_test(part, ast.Subscript(subject, ast.Constant(at, lineno=line), lineno=line),
                             items[at], is_whole=False)
                for at, part in enumerate(parts)
            ]
            return ast.BoolOp(ast.And(), tests, lineno=line)
    raise unsupported(pattern)
