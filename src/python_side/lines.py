"""Translates a simple statement or an expression into the syntax of syntax.stet."""
import ast
import builtins
import decimal
import math

from stet import (
    Action, Arm, Builtin, Expression, Form, Kind, NoPrice, Operator, Refusal, Relation, Round, Shape, Statement,
    Target,
)

from .calling import signature_of
from .constants import MAX_DIGITS, is_ordinary
from .refusals import unsupported

EAGER = (ast.JoinedStr, ast.FormattedValue, ast.Call, ast.keyword, ast.Attribute, ast.BinOp, ast.Subscript,
         ast.Tuple, ast.List)
DISPLAYS = {ast.Tuple: Shape.tuple, ast.List: Shape.list, ast.Set: Shape.set}
OPERATORS = {
    ast.Add: Operator.add, ast.Sub: Operator.subtract, ast.Mult: Operator.multiply,
    ast.Div: Operator.divide, ast.FloorDiv: Operator.floor_divide, ast.Mod: Operator.remainder,
}
RELATIONS = {
    ast.Eq: Relation.equal, ast.NotEq: Relation.unequal, ast.Lt: Relation.below,
    ast.LtE: Relation.at_most, ast.Gt: Relation.above, ast.GtE: Relation.at_least,
    ast.In: Relation.inside, ast.NotIn: Relation.outside,
    ast.Is: Relation.same, ast.IsNot: Relation.different,
}
TO_WHOLE = {int: Round.down, math.trunc: Round.down, math.floor: Round.floor, math.ceil: Round.ceiling}
DECIMAL_ROUNDINGS = {
    decimal.ROUND_UP: Round.up, decimal.ROUND_DOWN: Round.down, decimal.ROUND_FLOOR: Round.floor,
    decimal.ROUND_CEILING: Round.ceiling, decimal.ROUND_HALF_UP: Round.half_up,
    decimal.ROUND_HALF_DOWN: Round.half_down, decimal.ROUND_HALF_EVEN: Round.half_even,
}

# These go by their names and how many arguments they're given.
METHODS = {
    ("get", 1): Builtin.get, ("get", 2): Builtin.get, ("lower", 0): Builtin.lower,
    ("upper", 0): Builtin.upper, ("strip", 0): Builtin.strip,
    ("startswith", 1): Builtin.starts_with, ("endswith", 1): Builtin.ends_with,
}


def literal_text(node):
    match node:
        case ast.Constant(str(text)):
            return text.encode(errors="replace").decode()
    return ""


def by_name(call, *names):
    """Returns a call's arguments by these names, of which only the first is needed, or None if they don't fit."""
    given = dict(zip(names, call.args)) | {each.arg: each.value for each in call.keywords}
    fits = len(given) == len(call.args) + len(call.keywords) and {names[0]} <= given.keys() <= set(names)
    return given if fits else None


class LineReader:
    """Translates what has a single scope: a condition, or a statement with no block in it."""

    def __init__(self, file, scope, nesting):
        self.file = file
        self.scope = scope
        self.nesting = nesting

    def action(self, node):
        """Returns None for a statement that does nothing."""
        match node:
            case ast.Pass() | ast.Expr(ast.Constant()) | ast.AnnAssign(value=None):
                return None
            case ast.Expr(ast.Call(function) as call) if self.is_helper(function):
                return self.assign([], call)
            case ast.Assign(targets, value):
                return self.assign(targets, value)
            case ast.AnnAssign(target, _, value):
                return self.assign([target], value)
            case ast.AugAssign(target, operator, value) if type(operator) in OPERATORS:
                return self.assign([target], ast.BinOp(target, operator, value, lineno=node.lineno))
            case ast.Return(value):
                return Action.give(self.expression(value) if value else self.file.constant(None, node))
            case ast.Raise(ast.Call(error, arguments, keywords), cause):
                return self.decline(error, arguments, *keywords, cause)
            case ast.Raise(ast.Name() as error, cause):
                return self.decline(error, [], cause)
            case ast.Assert(test, message):
                failed = Expression(test.lineno, Form.negation(self.expression(test)))
                decline = Action.decline(NoPrice("AssertionError", literal_text(message)), self.parts(message))
                return Action.branch([Arm(failed, [Statement(node.lineno, decline)])])
        raise unsupported(node)

    def assign(self, targets, value):
        return Action.assign([self.target(each) for each in targets], self.expression(value))

    def target(self, node):
        match node:
            case ast.Name(name) if name in self.scope.local_names:
                return Target.local(name)
            case ast.Tuple(items) | ast.List(items):
                return Target.unpack([self.target(item) for item in items])
        raise Refusal(node.lineno, f"assigning to `{ast.unparse(node)}` isn't supported")

    def decline(self, error, arguments, *others):
        kind = self.scope.fixed_value(error)
        if not (isinstance(kind, type) and issubclass(kind, BaseException)):
            raise unsupported(error)
        message = literal_text(arguments[0]) if len(arguments) == 1 else ""
        return Action.decline(NoPrice(kind.__name__, message), self.parts(*arguments, *others))

    def parts(self, *messages):
        """Returns as much as can be followed of what Python always works out for these messages."""
        found = []
        for node in messages:
            if not isinstance(node, (ast.expr, ast.keyword)) or isinstance(node, (ast.Name, ast.Constant)):
                continue
            try:
                found.append(self.expression(node))
            except Refusal:
                if isinstance(node, EAGER):
                    found += self.parts(*ast.iter_child_nodes(node))
        return found

    def expressions(self, nodes):
        return [self.expression(node) for node in nodes]

    def expression(self, node):
        with self.nesting.inside(node):
            return Expression(node.lineno, self.form(node))

    def form(self, node):
        match node:
            case ast.Name(name) if name in self.scope.local_names:
                return Form.local(name)
            case ast.Constant() | ast.Name() | ast.Attribute():
                return self.file.constant(self.scope.fixed_value(node), node).form
            case ast.Tuple(items) | ast.List(items) | ast.Set(items):
                return Form.collection(DISPLAYS[type(node)], self.expressions(items))
            case ast.Dict(keys, values) if None not in keys:
                return Form.mapping(list(zip(self.expressions(keys), self.expressions(values))))
            case ast.BinOp(left, operator, right) if type(operator) in OPERATORS:
                return Form.arithmetic(OPERATORS[type(operator)], *self.expressions([left, right]))
            case ast.UnaryOp(ast.USub() | ast.UAdd() as sign, operand):
                operator = Operator.subtract if isinstance(sign, ast.USub) else Operator.add
                return Form.arithmetic(operator, self.file.constant(0, node), self.expression(operand))
            case ast.UnaryOp(ast.Not(), operand):
                return Form.negation(self.expression(operand))
            case ast.BoolOp(ast.And(), values):
                return Form.all_of(self.expressions(values))
            case ast.BoolOp(ast.Or(), values):
                return Form.any_of(self.expressions(values))
            case ast.Compare(left, [ast.In() | ast.NotIn() as relation], [ast.Call(function, ends, [])]) if (
                    self.names(function, range) and len(ends) in (1, 2)):
                low, high = [ast.Constant(0, lineno=node.lineno), *ends][-2:]
                inside = Form.builtin(Builtin.in_range, self.expressions([left, low, high]))
                if isinstance(relation, ast.In):
                    return inside
                return Form.negation(Expression(node.lineno, inside))
            case ast.Compare(left, relations, rights):
                links = zip([RELATIONS[type(each)] for each in relations], self.expressions(rights))
                return Form.comparison(self.expression(left), list(links))
            case ast.IfExp(test, body, otherwise):
                return Form.choose(*self.expressions([test, body, otherwise]))
            case ast.Subscript(value, key):
                return Form.builtin(Builtin.subscript, self.expressions([value, key]))
            case ast.Call():
                return self.call(node)
        raise unsupported(node)

    def call(self, node):
        match node:
            case ast.Call(ast.Attribute(owner, name), arguments, []) if (name, len(arguments)) in METHODS:
                return Form.builtin(METHODS[name, len(arguments)], self.expressions([owner, *arguments]))
            case ast.Call(ast.Attribute(owner, "quantize")) if given := by_name(node, "exp", "rounding"):
                return self.quantized(owner, given["exp"], given.get("rounding", ast.Constant(decimal.ROUND_HALF_EVEN)))

        match self.scope.fixed_value(node.func), node.args, node.keywords:
            case builtins.min, [_, *_], []:
                return Form.builtin(Builtin.least, self.expressions(node.args))
            case builtins.max, [_, *_], []:
                return Form.builtin(Builtin.most, self.expressions(node.args))
            case builtins.abs, [number], []:
                return Form.builtin(Builtin.absolute, [self.expression(number)])
            case builtins.float, [number], []:
                return Form.builtin(Builtin.convert(Kind.float), [self.expression(number)])
            case decimal.Decimal, [ast.Constant()], []:
                return self.file.constant(self.scope.fixed_value(node), node).form
            case decimal.Decimal, [ast.Call(inner, [number], [])], [] if self.names(inner, str):
                return Form.builtin(Builtin.decimal_of_str, [self.expression(number)])
            case decimal.Decimal, [number], []:
                return Form.builtin(Builtin.convert(Kind.decimal), [self.expression(number)])
            case builtins.round, _, _ if given := by_name(node, "number", "ndigits"):
                if "ndigits" not in given:
                    return Form.builtin(Builtin.to_whole(Round.half_even), [self.expression(given["number"])])
                places = self.scope.setting(given["ndigits"])
                if type(places) is int and abs(places) < MAX_DIGITS:
                    return self.rounding(Builtin.round(Round.half_even, places), given["number"], given["ndigits"])
            case function, [number], [] if any(function is each for each in TO_WHOLE):
                return Form.builtin(Builtin.to_whole(TO_WHOLE[function]), [self.expression(number)])
            case function, _, keywords if self.file.definition(function):
                if all(each.arg for each in keywords):
                    return self.helper_call(function, node)
        raise unsupported(node)

    def helper_call(self, function, node):
        position = self.file.helper(function, node.lineno)
        keywords = {each.arg: each.value for each in node.keywords}
        try:
            bound = signature_of(function).bind(*node.args, **keywords)
        except TypeError as error:
            raise Refusal(node.lineno, f"this call would fail: {error}") from None
        names = {each: name for name, each in bound.arguments.items()}
        as_written = [*node.args, *keywords.values()]
        return Form.helper(position, [(names[each], self.expression(each)) for each in as_written])

    def quantized(self, number, step, mode):
        size, rounding = self.scope.setting(step), self.scope.setting(mode)
        if type(size) is not decimal.Decimal or not is_ordinary(size):
            raise unsupported(step)
        if type(rounding) is not str or rounding not in DECIMAL_ROUNDINGS:
            raise unsupported(mode)
        quantize = Builtin.quantize(DECIMAL_ROUNDINGS[rounding], -size.as_tuple().exponent)
        return self.rounding(quantize, number, step, mode)

    def rounding(self, builtin, number, *settings):
        named = [each for each in settings if self.scope.may_be_set(each)]
        return Form.builtin(builtin, self.expressions([number, *named]))

    def is_helper(self, node):
        try:
            return self.file.definition(self.scope.fixed_value(node)) is not None
        except Refusal:
            return False

    def names(self, node, builtin):
        return isinstance(node, ast.Name) and self.scope.fixed_value(node) is builtin
