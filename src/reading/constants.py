"""Lists the variables of a module and its classes, and takes their values apart."""
import ast

from stet import Constant, Key, Part

from .keys import choices_in, key_of, text_of
from .scopes import dotted


def constants_in(module, classes, messages):
    """`messages` has the message of each node that is one."""
    table = Table(messages)
    for scope in [module, *classes]:
        table.add_scope(scope)
    for constant, values in table.pending:  # Their parts join the end of the list.
        table.add_parts(constant, values)
    return table.constants


class Table:
    def __init__(self, messages):
        self.messages = messages
        self.constants = []
        self.pending = []

    def messages_in(self, values):
        nodes = (node for value in values for node in ast.walk(value))
        return [self.messages[node] for node in nodes if node in self.messages]

    def add(self, name, is_named, values):
        """Lists a constant, whose parts are added later, and returns its position."""
        constant = Constant(name, is_named, self.messages_in(values), [])
        self.constants.append(constant)
        if constant.messages:
            self.pending.append((constant, values))
        return len(self.constants) - 1

    def add_scope(self, scope):
        if is_exception(scope.node):
            values = [value for values in scope.assignments.values() for value in values]
            if messages := self.messages_in(values):
                self.constants.append(Constant(".".join(scope.path), True, messages, []))

        for name, values in scope.assignments.items():
            if scope.path or name not in scope.imports or self.messages_in(values):
                self.add(".".join([*scope.path, name]), True, values)

    def add_parts(self, constant, values):
        entries, shapeless = take_apart(values)
        for key, inner in entries.items():
            text = text_of(key)
            name = constant.name if text is None else f"{constant.name}.{text}"
            constant.parts.append(Part(key, self.add(name, constant.is_named and text is not None, inner)))

        if messages := self.messages_in(shapeless):
            # They may be behind any keys, at any depth, so this part is also a part of itself.
            part = Part(Key.unknown, len(self.constants))
            constant.parts.append(part)
            self.constants.append(Constant(constant.name, False, messages, [part]))


def take_apart(values):
    """Returns the values that each key has, and those whose shape isn't known, such as a call's."""
    pairs, shapeless, pending = [], [], list(values)
    for node in pending:
        match node:
            case ast.Dict():
                pairs += [(key_of(key), value) for key, value in zip(node.keys, node.values) if key]
                pending += [value for key, value in zip(node.keys, node.values) if not key]
            case ast.DictComp():
                pairs.append((Key.unknown, node.value))
                shapeless += node.generators
            case ast.Call(func=ast.Name(id="dict")):
                for each in node.args:
                    (shapeless if isinstance(each, (ast.List, ast.Tuple, ast.Set)) else pending).append(each)
                pairs += [(Key.literal(each.arg), each.value) for each in node.keywords if each.arg]
                pending += [each.value for each in node.keywords if not each.arg]
            case ast.List() | ast.Tuple() | ast.Set():
                pairs += [(Key.position, item) for item in node.elts if not isinstance(item, ast.Starred)]
                pending += [item.value for item in node.elts if isinstance(item, ast.Starred)]
            case ast.BinOp(op=ast.BitOr()):
                pending += [node.left, node.right]
            case ast.BoolOp() | ast.IfExp():
                pending += choices_in(node)
            case ast.Constant() | ast.JoinedStr():
                pass
            case _:
                shapeless.append(node)

    entries = {}
    for key, value in pairs:
        entries.setdefault(key, []).append(value)
    return entries, shapeless


def is_exception(node):
    if not isinstance(node, ast.ClassDef):
        return False
    names = [node.name, *(dotted(base)[-1] for base in node.bases)]
    return any(name.endswith(("Error", "Exception")) for name in names)
