"""Tells messages from keys, and finds the gaps in a message where values are filled in."""
import ast
import re

# The placeholders of %, str.format and Template. Any string may have them, since they're often filled
# in later. A $NAME in capitals is likelier to be printed as it is.
PLACEHOLDER = re.compile(
    r"%(?:\([\w. -]+\))?[-+#0]?[\d*]*(?:\.[\d*]+)?[hlL]?[sdiuoxXeEfFgGcra]"
    r"|\{(?:[\w.]|\[[\w. -]*\])*(?:![rsa])?(?::(?:[^{}]|\{\w*\})*)?\}"
    r"|\$[a-z]\w*"
)

# A terminal's colors, which nobody sees as text.
COLOR = re.compile(r"\x1b\[[\d;]*m")


def is_string(node):
    return isinstance(node, ast.Constant) and isinstance(node.value, str)


def keys_in(node):
    """Returns the strings that only name something, as in row["total"], and so aren't messages."""
    match node:
        case ast.Subscript(slice=key) | ast.Call(func=ast.Attribute(attr="get"), args=[key, *_]):
            keys = [key]
        case ast.Dict(keys=keys):
            pass
        case _:
            return ()
    return dict.fromkeys(key for key in keys if is_string(key) and key.value.isidentifier())


def message_parts(node):
    """Returns the texts and the values' nodes that make up a string, or None if it isn't one."""
    match node:
        case ast.Call(func=ast.Name(id="print"), args=[_, _, *_]):
            options = {each.arg: each.value for each in node.keywords}
            separator = options["sep"].value if is_string(options.get("sep")) else " "
            pending = [part for value in node.args for part in (separator, value)][1:] + node.keywords
        case ast.BinOp(op=ast.Add()) | ast.JoinedStr() | ast.Constant(value=str()):
            pending = [node]
        case _:
            return None

    parts = []
    pending.reverse()
    while pending:
        match part := pending.pop():
            case ast.BinOp(op=ast.Add()):
                pending += [part.right, part.left]
            case ast.JoinedStr():
                pending += reversed(part.values)
            case ast.FormattedValue():
                parts.append(part.value)
            case _:
                parts.append(part.value if is_string(part) else part)
    return parts


def message_pieces(parts):
    pieces = [[]]
    for part in parts:
        if isinstance(part, str):
            first, *rest = PLACEHOLDER.split(COLOR.sub("", encodable(part)))
            pieces[-1].append(first)
            pieces.extend([piece] for piece in rest)
        elif not isinstance(part, ast.keyword):
            pieces.append([])
    return ["".join(piece) for piece in pieces]


def encodable(text):
    """Replaces lone surrogates, which a Python string can hold and UTF-8 can't."""
    return text.encode("utf-8", "replace").decode("utf-8")
