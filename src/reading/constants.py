"""Lists the variables of a module and its classes, and takes their values apart."""
import ast

from stet import Constant, Key, Part, Read, Source, Target, Use

from .keys import choices_in, key_of, text_of
from .resolve import first_reads


def constants_in(module, classes, messages):
    """Returns the constants, and one more for each class. `messages` has the message of each node
    that is one."""
    reads = {}
    for mentions in {scope.mentions for scope in [module, *classes]}:
        reads.update(mentions.reads)
    table = Table(messages, reads)
    table.add_variables(module)
    class_constants = [table.add_class(scope) for scope in classes]
    for constant, values in table.pending:  # Their parts join the end of the list.
        table.add_parts(constant, values)
    return table.constants, class_constants


class Table:
    def __init__(self, messages, reads):
        self.messages = messages
        self.reads = reads
        self.constants = []
        self.pending = []

    def messages_in(self, values):
        nodes = (node for value in values for node in ast.walk(value))
        return [self.messages[node] for node in nodes if node in self.messages]

    def sources_in(self, nodes, replaced):
        return [
            Source(read, replaced.get(node, []))
            for node in nodes
            if (scope := self.reads.get(node) or self.reads.get(getattr(node, "func", None)))
            for read in first_reads([(node, scope)])
        ]

    def has_content(self, values):
        nodes = (node for value in values for node in ast.walk(value))
        return any(node in self.messages or node in self.reads for node in nodes)

    def add(self, name, is_named, values):
        """Lists a constant, whose parts are added later, and returns its position."""
        constant = Constant(name, is_named, self.messages_in(values), [], [])
        self.constants.append(constant)
        if self.has_content(values):
            self.pending.append((constant, values))
        return len(self.constants) - 1

    def add_variables(self, scope):
        variables = []
        for name, values in scope.assignments.items():
            position = self.add(".".join([*scope.path, name]), True, values)
            variables.append(Part(Key.attribute(name), position))
            self.constants[position].sources.extend(imports_of(name, scope))
        return variables

    def add_class(self, scope):
        sources = imports_of(scope.node.name, scope.parent)
        return Constant(".".join(scope.path), True, [], self.add_variables(scope), sources)

    def add_parts(self, constant, values):
        entries, shapeless, replaced = take_apart(values)
        constant.sources.extend(self.sources_in(shapeless, replaced))
        for key, inner in entries.items():
            text = text_of(key)
            name = constant.name if text is None else f"{constant.name}.{text}"
            constant.parts.append(Part(key, self.add(name, constant.is_named and text is not None, inner)))

        messages, sources = self.messages_in(shapeless), self.sources_in(items_in(shapeless), {})
        if messages or sources:
            # They may be behind any keys, at any depth, so this part is also a part of itself.
            part = Part(Key.unknown, len(self.constants))
            constant.parts.append(part)
            self.constants.append(Constant(constant.name, False, messages, [part], sources))


def imports_of(name, scope):
    """What a scope defines may only be for when its import of that name fails."""
    if name not in scope.imports:
        return []
    return [Source(Read(Use([Target.imported(scope.imports[name])], 1), [], None, False), [])]


def take_apart(values):
    """Returns the values that each key has, and those whose shape isn't known, such as a name or
    a call. The third result has the keys that replace a value's own, if it's spread into a dict."""
    entries, shapeless, replaced, pending = {}, [], {}, list(values)
    for node in pending:
        if (items := contents_of(node)) is None:
            shapeless.append(node)
            continue
        for at, (key, value) in enumerate(items):
            if key is None:
                replaced[value] = [later for later, _ in items[at + 1 :] if later is not None]
                pending.append(value)
            else:
                entries.setdefault(key, []).append(value)
    return entries, shapeless, replaced


def contents_of(node):
    """Returns what's in a value with the key of each, or None if its shape isn't known. What's spread
    into it, or may be the whole of it, has None for its key."""
    match node:
        case ast.Dict():
            return [(key and key_of(key), value) for key, value in zip(node.keys, node.values)]
        case ast.DictComp():
            return [(Key.unknown, node.value), *((None, each) for each in node.generators)]
        case ast.Call(func=ast.Name(id="dict"), args=[ast.List() | ast.Tuple()]):
            return None  # Its items are pairs, and not entries.
        case ast.Call(func=ast.Name(id="dict")):
            named = [(each.arg and Key.literal(each.arg), each.value) for each in node.keywords]
            return [(None, each) for each in node.args] + named
        case ast.List() | ast.Tuple() | ast.Set():
            return [(None if isinstance(each, ast.Starred) else Key.position, each) for each in node.elts]
        case ast.Starred():
            return [(None, node.value)]
        case ast.BinOp(op=ast.BitOr()):
            return [(None, node.left), (None, node.right)]
        case ast.BoolOp() | ast.IfExp():
            return [(None, choice) for choice in choices_in(node)]
        case ast.Constant() | ast.JoinedStr():
            return []


def items_in(values):
    """Yields what's in each dict, list, tuple or set, at any depth, unless it only builds a string."""
    pending = list(values)
    for node in pending:
        match node:
            case ast.BinOp(op=ast.Mod()) | ast.Call(func=ast.Attribute(attr="join" | "format")):
                continue
            case ast.Dict() | ast.List() | ast.Tuple() | ast.Set() | ast.Starred():
                yield from (value for _, value in contents_of(node))
        pending += ast.iter_child_nodes(node)
