"""Walks a tree, and collects what each scope says and binds. It looks no name up, since a later line may bind it."""
import ast

from stet import Key, Message, Name

from .comments import read_docstring
from .keys import as_lookup, lookups_in
from .scopes import DEFINITIONS, FUNCTIONS, Scope, dotted, names_for
from .strings import keys_in, message_parts, message_pieces

SCOPES = (*DEFINITIONS, ast.Lambda, ast.ListComp, ast.SetComp, ast.DictComp, ast.GeneratorExp)
DICT_METHODS = set(dir(dict))


class Walk:
    """Walks a tree in source order. It keeps its own stack, since a long chain of + is very deep."""

    def __init__(self, tree):
        self.module = Scope(tree)
        self.functions = []
        self.classes = []
        self.messages = {}
        self.fields = set()
        self.headers = {}
        pending = [(child, self.module) for child in reversed(read_docstring(self.module))]
        while pending:
            node, scope = pending.pop()
            scope = self.headers.pop(node, scope)
            if isinstance(node, SCOPES):
                scope = Scope(node, scope)
                children = self.enter(node, scope)
            else:
                note(scope, node)
                children = self.read(node, scope)
            pending.extend((child, scope) for child in reversed(children))

    def enter(self, node, scope):
        """Notes a new scope, and returns the nodes in it."""
        header = scope.header()
        self.headers.update(dict.fromkeys(header_of(node), header))
        if not isinstance(node, DEFINITIONS):
            return list(ast.iter_child_nodes(node))

        scope.parent.defined.add(node.name)
        scope.mentions.callees += [(decorator, header) for decorator in node.decorator_list]
        if isinstance(node, FUNCTIONS):
            self.functions.append(scope)
        else:
            self.classes.append(scope)
            scope.body.names.append(Name(node.name, node.lineno))
        return read_docstring(scope)

    def read(self, node, scope):
        """Notes what one node says, and returns the nodes in it that are still to be read."""
        if (parts := message_parts(node)) is not None:
            pieces = message_pieces(parts)
            if any(char.isalnum() for piece in pieces for char in piece):
                self.messages[node] = Message(pieces, node.lineno)
                scope.body.messages.append(self.messages[node])
            return [part for part in parts if not isinstance(part, str)]

        if name := identifier(node):
            scope.body.names.append(Name(name, node.lineno))
        if name := field_in(node, scope):
            self.fields.add(name)
        keys = keys_in(node)
        scope.body.names.extend(Name(text, key.lineno) for key, text in keys.items())
        return [child for child in ast.iter_child_nodes(node) if child not in keys]


def header_of(node):
    """Returns the parts of a scope's node that Python works out before it enters the scope."""
    match node:
        case ast.ClassDef():
            return [*node.decorator_list, *node.bases, *node.keywords]
        case ast.FunctionDef() | ast.AsyncFunctionDef() | ast.Lambda():
            defaults = filter(None, [*node.args.defaults, *node.args.kw_defaults])
            return [*getattr(node, "decorator_list", []), *defaults]
        case _:
            return [node.generators[0].iter]


def identifier(node):
    match node:
        case ast.Name(id=name) | ast.Attribute(attr=name) | ast.arg(arg=name) | ast.keyword(arg=name):
            return name


def field_in(node, scope):
    """Returns the name of an attribute that the node may give an object a value of its own for."""
    match node:
        case ast.Attribute(attr=name, ctx=ast.Store()) | ast.keyword(arg=name):
            return name
        case ast.AnnAssign(target=ast.Name(id=name)) if isinstance(scope.node, ast.ClassDef):
            return name


def note(scope, node):
    """Notes a name that the node binds or reads, or what it calls or raises."""
    match node:
        case ast.Call(func=callee):
            scope.mentions.callees.append((callee, scope))
            if isinstance(callee, ast.Attribute):
                note_method_call(scope, node, callee.value, callee.attr)
        case ast.Name(ctx=ast.Load()):
            note_read(scope, node)
        case ast.Attribute() | ast.Subscript() if node not in scope.mentions.dict_methods:
            if isinstance(node.ctx, ast.Load):
                note_read(scope, node)
            elif (lookup := as_lookup(node)) and lookup[1] != Key.unknown:
                scope.mentions.inside_reads.update(part for part, _ in lookups_in(node))
        case ast.Name(id=name, ctx=ast.Store()) | ast.arg(arg=name):
            (scope.defined if scope.has_constants else scope.variables).add(name)
        case ast.Raise(exc=ast.Call(func=ast.Attribute(value=error, attr="with_traceback")) | error) if error:
            scope.mentions.raised.append((error, scope))
        case ast.Global():
            scope.globals.update(node.names)
        case ast.Assign():
            for target in node.targets:
                note_assignment(scope, target, node.value)
        case ast.AnnAssign() | ast.AugAssign() if node.value:
            note_assignment(scope, node.target, node.value)
        case ast.NamedExpr(target=target, value=value) | ast.withitem(optional_vars=target, context_expr=value):
            if not scope.has_constants:
                note_assignment(scope, target, value)
        case ast.Import():
            for alias in node.names:
                module = alias.name if alias.asname else alias.name.partition(".")[0]
                scope.imports[alias.asname or module] = module
        case ast.ImportFrom():
            prefix = "." * node.level + (f"{node.module}." if node.module else "")
            for alias in node.names:
                if alias.name == "*":
                    scope.star_imports.append(prefix)
                else:
                    scope.imports[alias.asname or alias.name] = prefix + alias.name


def note_method_call(scope, call, container, method):
    if method in DICT_METHODS:  # ERRORS.items() doesn't read an entry that's named "items".
        scope.mentions.dict_methods.add(call.func)
    if as_lookup(call) is not None:
        note_read(scope, call)
    elif scope.has_constants and method == "update":
        note_constant(scope, container, ast.Call(ast.Name("dict"), call.args, call.keywords))
    elif scope.has_constants and method in ("append", "extend"):
        items = [*call.args, *(each.value for each in call.keywords)]
        note_constant(scope, container, ast.List(items if method == "append" else [*map(ast.Starred, items)]))


def note_read(scope, node):
    """Notes a.b.c, but not the a.b in it, which the walk comes to later."""
    if node not in scope.mentions.inside_reads:
        scope.mentions.reads[node] = scope
        scope.mentions.inside_reads.update(part for part, _ in lookups_in(node))


def note_assignment(scope, target, value):
    """Takes `a, b = c, d` apart. Each value that a variable is given is kept, since an `if` may choose between them."""
    match target, value:
        case ast.Tuple(elts=targets), ast.Tuple(elts=values) if len(targets) == len(values):
            for each_target, each_value in zip(targets, values):
                note_assignment(scope, each_target, each_value)
        case _ if scope.has_constants:
            note_constant(scope, target, value)
        case _:
            note_local(scope, target, value)


def note_constant(scope, target, value):
    """A module's or a class's variable keeps the whole expression, for its messages."""
    while isinstance(target, ast.Subscript):  # a["b"] = c gives a the value {"b": c}.
        target, value = target.value, ast.Dict([target.slice], [value])
    if isinstance(target, ast.Name):
        name = target.id
        if scope.parent and name not in scope.assignments:  # In a class, a = a reads the outer a.
            scope.read_before_bound.update(each for each in ast.walk(value) if dotted(each) == [name])
        scope.assignments.setdefault(name, []).append(value)


def note_local(scope, target, value):
    """A function's variable keeps only the names that it's given, which may lead to a class."""
    if isinstance(target, (ast.Name, ast.Attribute)) and (names := dotted(target))[0] != "?":
        scope.local_values.setdefault(tuple(names), {}).update(dict.fromkeys(names_for(value)))
