"""Follows the names that a finished walk has collected, as far as one file can tell. It changes no scope."""
import ast
import builtins
import io
import re
import sys
from typing import NamedTuple

from stet import Alias, Attribute, Class, Function, Key, Read, Target, Use

from .keys import lookups_in, text_of
from .scopes import DEFINITIONS, Scope, dotted, names_for

SELF_NAMES = ("self", "cls", "super()")
BUILT_IN_EXCEPTIONS = {
    name for name, value in vars(builtins).items() if isinstance(value, type) and issubclass(value, BaseException)
}

# A call such as x.append() is far likelier to be on one of these than on a class of the tool's.
BUILT_IN_MEMBERS = {
    name for kind in (str, bytes, list, dict, set, io.TextIOWrapper, re.Match) for name in dir(kind)
}


def function_of(scope):
    node = scope.node
    return Function(
        name=node.name,
        owners=scope.path[:-1],
        line=node.lineno,
        last_line=node.end_lineno,
        is_method=isinstance(scope.parent.node, ast.ClassDef),
        body=scope.body,
        calls=first_calls(scope.mentions.callees),
        reads=first_reads(scope.mentions.reads.items()),
    )


def class_of(scope, constant):
    # The base in Rule[str] is Rule.
    bases = [each.value if isinstance(each, ast.Subscript) else each for each in scope.node.bases]
    uses = [Use(look_up(scope.parent, dotted(base), []), base.lineno) for base in bases]
    names = [scope.node.name, *(dotted(base)[-1] for base in bases)]
    looks_like_exception = any(name.endswith(("Error", "Exception")) for name in names) or any(
        name in BUILT_IN_EXCEPTIONS and not use.targets for name, use in zip(names[1:], uses)
    )
    methods = [each.name for each in scope.node.body if isinstance(each, DEFINITIONS)]
    return Class(".".join(scope.path), uses, looks_like_exception, constant, methods)


def imports_in(module):
    imports = [Alias(name, [Target.imported(source)]) for name, source in module.imports.items()]
    return [*imports, Alias("", [Target.imported(prefix) for prefix in reversed(module.star_imports)])]


def bases_of(scope):
    return Alias(".".join(scope.path), inherited(scope, []))


def second_names_in(module):
    return [
        Alias(name, look_up(module, dotted(value), []))
        for name, values in module.assignments.items()
        for value in values
        if isinstance(value, (ast.Name, ast.Attribute))
    ]


def first_calls(callees):
    """Returns the first call of each name."""
    first_lines = {}
    for node, scope in callees:
        first_lines.setdefault((scope, tuple(dotted(node))), node.lineno)
    found = {}
    for (scope, names), line in first_lines.items():
        if targets := targets_of(scope, names):
            found.setdefault(repr(targets), Use(targets, line))
    return list(found.values())


def raised_in(mentions):
    """Yields the names that are raised, or called for what's raised."""
    for node, scope in mentions.raised:
        for names, is_called in names_for(node):
            for holder, origin, _ in [(scope, names, is_called), *origins(scope, names)]:
                if targets := targets_of(holder, origin, guess_members=False):
                    yield Use(targets, node.lineno)


class WrittenRead(NamedTuple):
    """A read whose name hasn't been looked up yet."""

    scope: Scope
    names: tuple
    keys: tuple
    is_called: bool = False


def first_reads(nodes):
    """Returns the first read of each name with the same keys."""
    first_lines = {}
    for node, scope in nodes:
        for part, keys in lookups_in(node):
            for written in reads_at(part, keys, scope):
                first_lines.setdefault(written, part.lineno)
    found = (as_read(written, line) for written, line in first_lines.items())
    return [read for read in found if read is not None]


def reads_at(part, keys, scope):
    """Yields each name that the keys after a part may be read from. A function's variable is followed
    only if it may hold an object."""
    if isinstance(part, (ast.Name, ast.Call)):
        yield WrittenRead(scope.parent if part in scope.read_before_bound else scope, tuple(dotted(part)), keys)
    if isinstance(part, ast.Call):
        yield WrittenRead(scope, tuple(dotted(part.func)), keys, is_called=True)
    elif keys and isinstance(keys[0], Key.attribute):
        for holder, names, is_called in origins(scope, tuple(dotted(part))):
            if is_called:
                yield WrittenRead(holder, names, keys, is_called=True)
            else:
                yield WrittenRead(holder, names[:1], (*map(Key.attribute, names[1:]), *keys))


def as_read(written, line):
    names, keys = written.names, written.keys
    head, of_self = names[0], None
    if head in SELF_NAMES and not written.is_called and keys and keys[0] != Key.unknown:
        names, keys = [head, text_of(keys[0])], keys[1:]
        if head != "super()" and (owner := written.scope.owner()):
            of_self = Attribute(".".join(owner.path), names[1])
    if targets := targets_of(written.scope, names, guess_members=False):
        return Read(Use(targets, line), list(keys), of_self, written.is_called)


def origins(scope, variable):
    """Yields each name that a function's variable may have its value from, with the name's scope
    and whether it's called."""
    pending, followed = [(scope, variable)], set()
    for start, names in pending:
        for holder in start.outwards():
            if names in holder.local_values and (holder, names) not in followed:
                followed.add((holder, names))
                for origin, is_called in holder.local_values[names]:
                    yield holder, origin, is_called
                    if not is_called:
                        pending.append((holder, origin))
            if names[0] in holder.variables:
                break


def targets_of(scope, names, guess_members=True):
    head, *rest = names
    may_be_member = guess_members and rest and rest[-1] not in BUILT_IN_MEMBERS
    members = [Target.member(rest[-1])] if may_be_member else []
    if rest and head in SELF_NAMES and (owner := scope.owner()):
        from_bases = inherited(owner, rest)
        if head == "super()":
            return from_bases
        return [Target.own(".".join(owner.path + rest)), *from_bases, *members]
    return look_up(scope, names, members)


def inherited(scope, names):
    """Returns where a class's bases may have the names."""
    return [target for base in scope.node.bases for target in look_up(scope.parent, dotted(base) + names, [])]


def look_up(scope, names, members):
    """Follows Python's rules of scope. `members` is what's left if the name is some object's."""
    head, *rest = names
    for each in scope.outwards():
        if each is not scope and isinstance(each.node, ast.ClassDef):
            continue
        own = [Target.own(".".join([*each.path, *names]))] if head in each.defined else []
        if head in each.imports:  # If it's defined here too, that's for when the import fails.
            full_name = ".".join([each.imports[head], *rest])
            package, *below = full_name.split(".")
            is_object = len(below) > 1 and package not in sys.stdlib_module_names
            return [Target.imported(full_name), *own, *(members if is_object else [])]
        if own:
            return own + members
        if head in each.variables and head not in each.globals:
            return members
    stars = each.star_imports if head.isidentifier() else []
    return [Target.imported(prefix + ".".join(names)) for prefix in stars] + members
