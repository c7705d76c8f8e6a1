"""Reads the keys and attributes that pick out a part of a value."""
import ast

from stet import Key

from .strings import encodable, literal_text


def text_of(key):
    match key:
        case Key.literal(text) | Key.named(text) | Key.attribute(text):
            return text


def key_of(node):
    match node:
        case ast.Constant() if (text := literal_text(node)) is not None:
            return Key.literal(encodable(text).replace(".", " "))
        case ast.Constant(value=int(number)):  # Python won't print a very long one in decimal.
            return Key.literal(str(number) if number < 2**64 else hex(number))
        case ast.Name(id=name) | ast.Attribute(attr=name) if name.isupper():
            return Key.named(name)
    return Key.unknown


def as_lookup(node):
    """Returns the a and the key b of a.b, a[b] or a.get(b), or None for anything else."""
    match node:
        case ast.Attribute(value=container, attr=name):
            return container, Key.attribute(name)
        case ast.Subscript(value=container, slice=key) | ast.Call(
            func=ast.Attribute(value=container, attr="get"), args=[key, *_]
        ) if not isinstance(key, ast.Slice):
            return container, key_of(key)


def choices_in(node):
    """Returns the parts of an expression that may be its value."""
    match node:
        case ast.BoolOp():
            return node.values
        case ast.IfExp():
            return [node.body, node.orelse]
        case ast.Call(func=ast.Attribute(attr="get"), args=[_, default]):
            return [default]
    return []


def lookups_in(node):
    """Yields a.b.c, the a.b in it and the a, each with the keys that follow it."""
    pending = [(node, ())]
    for part, keys in pending:
        yield part, keys
        if (lookup := as_lookup(part)) is not None:
            container, key = lookup
            pending.append((container, (key, *keys)))
        for choice in choices_in(part):
            pending.append((choice, keys))
