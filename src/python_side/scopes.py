"""Works out what a function's names stand for at each line, as far as that's the same for every order.

A rounding's settings, which are its places, step and mode, have to be known before any order is. The
function may give one a name, so this follows its assignments through its branches.
"""
import ast
import builtins
import contextlib
import decimal
import types

from stet import Refusal

from .refusals import unsupported


class Scope:
    """The names at one line. It never changes, so each branch of an `if` can start from the same one."""

    def __init__(self, namespace, local_names, settings):
        self.namespace = namespace
        self.local_names = local_names
        # The local names that may be set by this line. Each has the value that it would give a
        # rounding, or None if that isn't fixed.
        self.settings = settings

    def with_settings(self, settings):
        return Scope(self.namespace, self.local_names, settings)

    def after(self, statement):
        """Returns the scope after a statement that has been translated, and isn't an `if`."""
        match statement:
            case ast.Assign(targets, value):
                given = [pair for each in targets for pair in self.settings_given(each, value)]
            case ast.AnnAssign(target, _, value) if value:
                given = self.settings_given(target, value)
            case ast.AugAssign(ast.Name(name)):
                given = [(name, None)]
            case _:
                return self
        return self.with_settings(self.settings | dict(given))

    def after_block(self, statements):
        """What a block sets reaches no later line if it returns or raises."""
        leaves = any(isinstance(each, (ast.Return, ast.Raise)) for each in statements)
        return self.with_settings({}) if leaves else self

    def after_branches(self, ends):
        """Takes the scope at the end of each branch. A name stays fixed only if all that set it agree."""
        settings = {}
        for end in ends:
            for name, value in end.settings.items():
                # Decimal("0.10") equals Decimal("0.1"), but is another step.
                settings[name] = value if repr(settings.get(name, value)) == repr(value) else None
        return self.with_settings(settings)

    def settings_given(self, target, value):
        """Returns each name in the target, with the setting that it gets."""
        match target, value:
            case ast.Name(name), _:
                with contextlib.suppress(Refusal):
                    if type(setting := self.setting(value)) in (int, str, decimal.Decimal):
                        return [(name, setting)]
            case _, ast.Tuple(items) | ast.List(items) if len(items) == len(target.elts):
                return [pair for each in zip(target.elts, items) for pair in self.settings_given(*each)]
        return [(each.id, None) for each in ast.walk(target) if isinstance(each, ast.Name)]

    def may_be_set(self, node):
        return isinstance(node, ast.Name) and node.id in self.settings

    def setting(self, node):
        """Returns a rounding's places, step or mode, which the function may have given a name."""
        named = self.settings.get(node.id) if isinstance(node, ast.Name) else None
        return self.fixed_value(node) if named is None else named

    def fixed_value(self, node):
        """Returns the value of a literal, or of a name from outside the function."""
        match node:
            case ast.Constant(value):
                return value
            case ast.UnaryOp(ast.USub(), ast.Constant(int(value))):
                return -value
            case ast.Call(maker, [ast.Constant(value)], []) if self.fixed_value(maker) is decimal.Decimal:
                with contextlib.suppress(decimal.InvalidOperation, TypeError):
                    return decimal.Decimal(value)
            case ast.Name(name) if name not in self.local_names:
                for names in self.namespace, vars(builtins):
                    if name in names:
                        return names[name]
                raise Refusal(node.lineno, f"`{name}` isn't defined")
            case ast.Attribute(ast.Name(owner_name) as owner, name) if owner_name not in self.local_names:
                holder = self.fixed_value(owner)
                if isinstance(holder, (types.ModuleType, type)) and hasattr(holder, name):
                    return getattr(holder, name)
        raise unsupported(node)
