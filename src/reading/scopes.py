"""Follows the names that a function uses, as far as one file can tell."""
import ast
import builtins
import copy
import io
import re
import sys

from stet import Attribute, Body, Class, Function, Key, Read, Target, Use

from .keys import as_lookup, choices_in, lookups_in, text_of

FUNCTIONS = (ast.FunctionDef, ast.AsyncFunctionDef)
DEFINITIONS = (*FUNCTIONS, ast.ClassDef)
SCOPES = (*DEFINITIONS, ast.Lambda, ast.ListComp, ast.SetComp, ast.DictComp, ast.GeneratorExp)

SELF_NAMES = ("self", "cls", "super()")
DICT_METHODS = set(dir(dict))
BUILT_IN_EXCEPTIONS = {
    name for name, value in vars(builtins).items() if isinstance(value, type) and issubclass(value, BaseException)
}

# A call such as x.append() is far likelier to be on one of these than on a class of the tool's.
BUILT_IN_MEMBERS = {
    name for kind in (str, bytes, list, dict, set, io.TextIOWrapper, re.Match) for name in dir(kind)
}


class Mentions:
    """What one function calls, raises and reads, each with the scope that its name is looked up in."""

    def __init__(self):
        self.callees = []
        self.raised = []
        self.reads = {}
        self.inside_reads = set()
        self.dict_methods = set()


class Scope:
    """Where names are bound. What's written in any but a function counts for the scope around it."""

    def __init__(self, node, parent=None):
        self.node = node
        self.parent = parent
        self.path = parent.path if parent else []
        if isinstance(node, DEFINITIONS):
            self.path = self.path + [node.name]
        if parent is None or isinstance(node, FUNCTIONS):
            self.body, self.mentions = Body([], [], []), Mentions()
        else:
            self.body, self.mentions = parent.body, parent.mentions
        self.has_constants = isinstance(node, (ast.Module, ast.ClassDef))
        self.defined = set()
        self.variables = set()
        self.globals = set()
        self.imports = {}
        self.star_imports = []
        self.assignments = {}
        self.local_values = {}
        self.read_before_bound = set()

    def header(self):
        """Returns the scope of a default or a decorator, which counts for this one but is outside it."""
        header = copy.copy(self.parent)
        header.body, header.mentions = self.body, self.mentions
        return header

    def as_function(self):
        is_method = isinstance(self.parent.node, ast.ClassDef)
        calls, reads = first_calls(self.mentions.callees), first_reads(self.mentions.reads.items())
        node = self.node
        return Function(node.name, self.path[:-1], node.lineno, node.end_lineno, is_method, self.body, calls, reads)

    def as_class(self, constant):
        # The base in Rule[str] is Rule.
        bases = [each.value if isinstance(each, ast.Subscript) else each for each in self.node.bases]
        uses = [Use(self.parent.look_up(dotted(base), []), base.lineno) for base in bases]
        names = [self.node.name, *(dotted(base)[-1] for base in bases)]
        looks_like_exception = any(name.endswith(("Error", "Exception")) for name in names) or any(
            name in BUILT_IN_EXCEPTIONS and not use.targets for name, use in zip(names[1:], uses)
        )
        methods = [each.name for each in self.node.body if isinstance(each, DEFINITIONS)]
        return Class(".".join(self.path), uses, looks_like_exception, constant, methods)

    def owner(self):
        return next((each for each in self.outwards() if isinstance(each.node, ast.ClassDef)), None)

    def outwards(self):
        scope = self
        while scope:
            yield scope
            scope = scope.parent

    def note(self, node):
        """Notes a name that the node binds or reads, or what it calls or raises."""
        match node:
            case ast.Call(func=callee):
                self.mentions.callees.append((callee, self))
                if isinstance(callee, ast.Attribute):
                    self.note_method_call(node, callee.value, callee.attr)
            case ast.Name(ctx=ast.Load()):
                self.note_read(node)
            case ast.Attribute() | ast.Subscript() if node not in self.mentions.dict_methods:
                if isinstance(node.ctx, ast.Load):
                    self.note_read(node)
                elif (lookup := as_lookup(node)) and lookup[1] != Key.unknown:
                    self.mentions.inside_reads.update(part for part, _ in lookups_in(node))
            case ast.Name(id=name, ctx=ast.Store()) | ast.arg(arg=name):
                (self.defined if self.has_constants else self.variables).add(name)
            case ast.Raise(exc=ast.Call(func=ast.Attribute(value=error, attr="with_traceback")) | error) if error:
                self.mentions.raised.append((error, self))
            case ast.Global():
                self.globals.update(node.names)
            case ast.Assign():
                for target in node.targets:
                    self.note_assignment(target, node.value)
            case ast.AnnAssign() | ast.AugAssign() if node.value:
                self.note_assignment(node.target, node.value)
            case ast.NamedExpr(target=target, value=value) | ast.withitem(optional_vars=target, context_expr=value):
                if not self.has_constants:
                    self.note_assignment(target, value)
            case ast.Import():
                for alias in node.names:
                    module = alias.name if alias.asname else alias.name.partition(".")[0]
                    self.imports[alias.asname or module] = module
            case ast.ImportFrom():
                prefix = "." * node.level + (f"{node.module}." if node.module else "")
                for alias in node.names:
                    if alias.name == "*":
                        self.star_imports.append(prefix)
                    else:
                        self.imports[alias.asname or alias.name] = prefix + alias.name

    def note_method_call(self, call, container, method):
        if method in DICT_METHODS:  # ERRORS.items() doesn't read an entry that's named "items".
            self.mentions.dict_methods.add(call.func)
        if as_lookup(call) is not None:
            self.note_read(call)
        elif self.has_constants and method == "update":
            self.note_assignment(container, ast.Call(ast.Name("dict"), call.args, call.keywords))
        elif self.has_constants and method in ("append", "extend"):
            items = [*call.args, *(each.value for each in call.keywords)]
            self.note_assignment(container, ast.List(items if method == "append" else [*map(ast.Starred, items)]))

    def note_assignment(self, target, value):
        """Keeps each value that a variable is given, since an `if` may choose between them."""
        while self.has_constants and isinstance(target, ast.Subscript):  # a["b"] = c gives a the value {"b": c}.
            target, value = target.value, ast.Dict([target.slice], [value])
        match target, value:
            case ast.Name(id=name), _ if self.has_constants:
                if self.parent and name not in self.assignments:  # In a class, a = a reads the outer a.
                    self.read_before_bound.update(each for each in ast.walk(value) if dotted(each) == [name])
                self.assignments.setdefault(name, []).append(value)
            case ast.Name() | ast.Attribute(), _ if not self.has_constants and dotted(target)[0] != "?":
                self.local_values.setdefault(tuple(dotted(target)), {}).update(dict.fromkeys(names_for(value)))
            case ast.Tuple(elts=targets), ast.Tuple(elts=values) if len(targets) == len(values):
                for pair in zip(targets, values):
                    self.note_assignment(*pair)

    def note_read(self, node):
        """Notes a.b.c, but not the a.b in it, which the walk comes to later."""
        if node not in self.mentions.inside_reads:
            self.mentions.reads[node] = self
            self.mentions.inside_reads.update(part for part, _ in lookups_in(node))

    def origins(self, variable):
        """Yields each name that a function's variable may have its value from, with the name's scope
        and whether it's called. Call it after the walk."""
        pending, followed = [(self, variable)], set()
        for scope, names in pending:
            for holder in scope.outwards():
                if names in holder.local_values and (holder, names) not in followed:
                    followed.add((holder, names))
                    for origin, is_called in holder.local_values[names]:
                        yield holder, origin, is_called
                        if not is_called:
                            pending.append((holder, origin))
                if names[0] in holder.variables:
                    break

    def as_read(self, names, keys, is_called, line):
        head, of_self = names[0], None
        if head in SELF_NAMES and not is_called and keys and keys[0] != Key.unknown:
            names, keys = [head, text_of(keys[0])], keys[1:]
            if head != "super()" and (owner := self.owner()):
                of_self = Attribute(".".join(owner.path), names[1])
        if targets := self.targets(names, guess_members=False):
            return Read(Use(targets, line), list(keys), of_self, is_called)

    def targets(self, names, guess_members=True):
        head, *rest = names
        may_be_member = guess_members and rest and rest[-1] not in BUILT_IN_MEMBERS
        members = [Target.member(rest[-1])] if may_be_member else []
        if rest and head in SELF_NAMES and (owner := self.owner()):
            inherited = owner.inherited(rest)
            if head == "super()":
                return inherited
            return [Target.own(".".join(owner.path + rest)), *inherited, *members]
        return self.look_up(names, members)

    def inherited(self, names):
        """Returns where this class's bases may have the names."""
        return [target for base in self.node.bases for target in self.parent.look_up(dotted(base) + names, [])]

    def look_up(self, names, members):
        """Follows Python's rules of scope. `members` is what's left if the name is some object's."""
        head, *rest = names
        for scope in self.outwards():
            if scope is not self and isinstance(scope.node, ast.ClassDef):
                continue
            own = [Target.own(".".join([*scope.path, *names]))] if head in scope.defined else []
            if head in scope.imports:  # If it's defined here too, that's for when the import fails.
                full_name = ".".join([scope.imports[head], *rest])
                package, *below = full_name.split(".")
                is_object = len(below) > 1 and package not in sys.stdlib_module_names
                return [Target.imported(full_name), *own, *(members if is_object else [])]
            if own:
                return own + members
            if head in scope.variables and head not in scope.globals:
                return members
        stars = scope.star_imports if head.isidentifier() else []
        return [Target.imported(prefix + ".".join(names)) for prefix in stars] + members


def header_of(node):
    """Returns the parts of a scope's node that Python works out before it enters the scope."""
    match node:
        case ast.ClassDef():
            return [*node.decorator_list, *node.bases, *node.keywords]
        case ast.FunctionDef() | ast.AsyncFunctionDef() | ast.Lambda():
            defaults = filter(None, [*node.args.defaults, *node.args.kw_defaults])
            return [*getattr(node, "decorator_list", []), *defaults]
        case _:
            return [node.generators[0].iter]


def first_calls(callees):
    """Returns the first call of each name. Call it after the walk, when every name is bound."""
    first_lines = {}
    for node, scope in callees:
        first_lines.setdefault((scope, tuple(dotted(node))), node.lineno)
    found = {}
    for (scope, names), line in first_lines.items():
        if targets := scope.targets(names):
            found.setdefault(repr(targets), Use(targets, line))
    return list(found.values())


def raised_in(mentions):
    """Yields the names that are raised, or called for what's raised."""
    for node, scope in mentions.raised:
        for names, is_called in names_for(node):
            for holder, origin, _ in [(scope, names, is_called), *scope.origins(names)]:
                if targets := holder.targets(origin, guess_members=False):
                    yield Use(targets, node.lineno)


def first_reads(reads):
    """Returns the first read of each name with the same keys. Call this after the walk too."""
    first_lines = {}
    for node, scope in reads:
        for part, keys in lookups_in(node):
            for seen_from, *read in reads_at(part, keys, scope):
                first_lines.setdefault((seen_from, *read), part.lineno)
    found = (scope.as_read(*read, line) for (scope, *read), line in first_lines.items())
    return [read for read in found if read is not None]


def reads_at(part, keys, scope):
    """Yields each name that the keys after a part may be read from, as its scope, the name, the keys
    and whether it's called. A function's variable is followed only if it may hold an object."""
    if isinstance(part, (ast.Name, ast.Call)):
        yield scope.parent if part in scope.read_before_bound else scope, tuple(dotted(part)), keys, False
    if isinstance(part, ast.Call):
        yield scope, tuple(dotted(part.func)), keys, True
    elif keys and isinstance(keys[0], Key.attribute):
        for holder, names, is_called in scope.origins(tuple(dotted(part))):
            if is_called:
                yield holder, names, keys, True
            else:
                yield holder, names[:1], (*map(Key.attribute, names[1:]), *keys), False


def names_for(node):
    """Yields each name that an expression's value may be, or be a call of, and whether it's called."""
    pending = [node]
    for choice in pending:
        pending += choices_in(choice)
        is_called = isinstance(choice, ast.Call)
        yield tuple(dotted(choice.func if is_called else choice)), is_called


def dotted(node):
    """Returns the names in a.b.c. The first is "?" if it's some other expression."""
    names = []
    while isinstance(node, ast.Attribute):
        names.append(node.attr)
        node = node.value
    match node:
        case ast.Name(id=head):
            pass
        case ast.Call(func=ast.Name(id="super")):
            head = "super()"
        case _:
            head = "?"
    return [head, *reversed(names)]
