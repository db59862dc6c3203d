"""Translates a function and the helpers that it calls into a Program, a block at a time."""
import ast
import contextlib
import types

from stet import Action, Arm, Expression, Form, Function, Parameter, Program, Refusal, Statement

from .annotations import asked_for, type_names
from .calling import signature_of
from .constants import MAX_DEPTH, constant_of
from .lines import LineReader
from .loading import MODULE_NAME
from .matches import SUBJECT, without_matches
from .scopes import Scope

LOOPS = (ast.For, ast.AsyncFor, ast.While, ast.ListComp, ast.SetComp, ast.DictComp, ast.GeneratorExp)


def translate(tree, namespace, name):
    reader = FileReader(tree, namespace)
    line = next((node.lineno for node in tree.body if getattr(node, "name", "") == name), 1)
    try:
        pricing = reader.function(namespace[name], name, line)
        return Program(pricing, reader.helpers, reader.constants)
    except RecursionError:
        raise Refusal(line, "the function is nested too deeply for Python to follow") from None


class FileReader:
    def __init__(self, tree, namespace):
        self.namespace = namespace
        self.type_names = type_names(namespace)
        self.constants = []
        self.helpers = []
        self.positions = {}  # Each helper's place in self.helpers.
        self.being_read = set()
        self.definitions = {
            (node.name, min(each.lineno for each in [node, *node.decorator_list])): node
            for node in ast.walk(tree) if isinstance(node, ast.FunctionDef)
        }

    def constant(self, value, node):
        try:
            self.constants.append(constant_of(value))
        except ValueError:
            raise Refusal(node.lineno, f"the value of `{ast.unparse(node)}` isn't supported") from None
        return Expression(node.lineno, Form.constant(len(self.constants) - 1))

    def definition(self, function):
        """Finds the def that a function really came from, even if its name was bound again."""
        if type(function) is not types.FunctionType or function.__closure__:
            return None
        code = function.__code__
        if code.co_filename != MODULE_NAME:
            return None
        return self.definitions.get((code.co_name, code.co_firstlineno))

    def function(self, function, name, line):
        node = self.definition(function)
        if node is None:
            raise Refusal(line, f"`{name}` isn't a plain function that's defined in this file")
        loops = [each.lineno for each in ast.walk(node) if isinstance(each, LOOPS)]
        if loops:
            raise Refusal(min(loops), "a loop can't be turned into table rows")
        if node.args.vararg or node.args.kwarg:
            raise Refusal(node.lineno, "*args and **kwargs aren't supported")

        declared = signature_of(function).parameters.values()
        parameters = [self.parameter(each, node.lineno) for each in declared]
        local_names = {*function.__code__.co_varnames, SUBJECT}
        scope = Scope(self.namespace, local_names, settings={each.name: None for each in parameters})
        self.being_read.add(function)
        try:
            body, _ = BlockReader(self).block(node.body, scope)
        finally:
            self.being_read.remove(function)
        return Function(node.lineno, parameters, body)

    def parameter(self, parameter, line):
        allows, is_decimal = asked_for(parameter.annotation, self.type_names)
        if parameter.default is parameter.empty:
            return Parameter(parameter.name, None, allows, is_decimal)
        default = self.constant(parameter.default, ast.Name(parameter.name, lineno=line))
        return Parameter(parameter.name, default, allows, is_decimal)

    def helper(self, function, line):
        if function in self.being_read:
            raise Refusal(line, "recursion is a loop, and can't be turned into table rows")
        if function not in self.positions:
            self.helpers.append(self.function(function, function.__name__, line))
            self.positions[function] = len(self.helpers) - 1
        return self.positions[function]


class Nesting:
    """Counts the `if`s and expressions that are around the one that's being read."""

    def __init__(self):
        self.depth = 0

    @contextlib.contextmanager
    def inside(self, node):
        if self.depth == MAX_DEPTH:
            raise Refusal(node.lineno, f"this is nested more than {MAX_DEPTH} levels deep")
        self.depth += 1
        try:
            yield
        finally:
            self.depth -= 1


class BlockReader:
    """Translates one function's statements. Each is given a scope, and returns the one for the next."""

    def __init__(self, file):
        self.file = file
        self.nesting = Nesting()

    def block(self, nodes, scope):
        plain, statements = without_matches(nodes), []
        for node in plain:
            action, scope = self.statement(node, scope)
            if action:
                statements.append(Statement(node.lineno, action))
        return statements, scope.after_block(plain)

    def statement(self, node, scope):
        if isinstance(node, ast.If):
            return self.branch(node, scope)
        return LineReader(self.file, scope, self.nesting).action(node), scope.after(node)

    def branch(self, node, scope):
        with self.nesting.inside(node):
            arms, ends = self.arms(node, scope)
        return Action.branch(arms), scope.after_branches(ends)

    def arms(self, node, scope):
        """Returns the arms of an `if`, with the scope at the end of each."""
        branches = [(node.test, node.body)]
        while len(node.orelse) == 1 and isinstance(node.orelse[0], ast.If):
            node = node.orelse[0]
            branches.append((node.test, node.body))
        branches.append((ast.Constant(True, lineno=node.lineno), node.orelse))

        line, arms, ends = LineReader(self.file, scope, self.nesting), [], []
        for test, body in branches:
            condition = line.expression(test)
            statements, end = self.block(body, scope)
            arms.append(Arm(condition, statements))
            ends.append(end)
        return arms, ends
