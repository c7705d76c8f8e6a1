"""Tells messages from keys, and finds the gaps in a message where values are filled in."""
import ast
import contextlib
import re

# The placeholders of %, str.format and Template. Any string may have them, since they're often filled
# in later. A $NAME in capitals is likelier to be printed as it is.
PLACEHOLDER = re.compile(
    r"%(?:\([\w. -]+\))?[-+#0]?[\d*]*(?:\.[\d*]+)?[hlL]?[sdiuoxXeEfFgGcra]"
    r"|\{(?:[\w.]|\[[\w. -]*\])*(?:![rsa])?(?::(?:[^{}]|\{\w*\})*)?\}"
    r"|\$[a-z]\w*"
)

# A terminal's colors, which nobody sees as text. A ticket loses those in JSON's spelling too, so a
# message has to, or it couldn't be quoted exactly.
COLOR = re.compile(r"(?:\x1b|(?i:\\u001b))\[[\d;]*m")


def is_string(node):
    return isinstance(node, ast.Constant) and isinstance(node.value, str)


def literal_text(node):
    """Returns the text of a string, or of bytes that are UTF-8, or else None."""
    match node:
        case ast.Constant(value=str(text)):
            return text
        case ast.Constant(value=bytes(data)):
            with contextlib.suppress(UnicodeDecodeError):
                return data.decode("utf-8")


def keys_in(node):
    """Returns the strings that only name something, as in row["total"], and so aren't messages."""
    match node:
        case ast.Subscript(slice=key) | ast.Call(func=ast.Attribute(attr="get"), args=[key, *_]):
            keys = [key]
        case ast.Dict(keys=keys):
            pass
        case _:
            return {}
    return {key: text for key in keys if (text := literal_text(key)) and text.isidentifier()}


def message_parts(node):
    """Returns the texts and the values' nodes that make up a string, or None if it isn't one."""
    match node:
        case ast.Call(func=ast.Name(id="print"), args=[_, _, *_]):
            options = {each.arg: each.value for each in node.keywords}
            separator = options["sep"].value if is_string(options.get("sep")) else " "
            pending = [part for value in node.args for part in (separator, value)][1:] + node.keywords
        case ast.BinOp(op=ast.Add()) | ast.JoinedStr():
            pending = [node]
        case ast.Constant() if (text := literal_text(node)) is not None:
            return [text]
        case _:
            return None

    parts = []
    pending.reverse()
    while pending:
        match part := pending.pop():
            case ast.BinOp(op=ast.Add()):
                pending += [part.right, part.left]
            case ast.JoinedStr():
                pending += reversed(part.values)
            case ast.FormattedValue():
                parts.append(part.value)
            case ast.Constant(value=bytes()) if isinstance(node, ast.Call):  # print shows it as b'...'.
                parts.append(part)
            case _:
                text = literal_text(part)
                parts.append(part if text is None else text)
    return parts


def message_pieces(parts):
    pieces = [[]]
    for part in parts:
        if isinstance(part, str):
            first, *rest = PLACEHOLDER.split(COLOR.sub("", encodable(part)))
            pieces[-1].append(first)
            pieces.extend([piece] for piece in rest)
        elif not isinstance(part, ast.keyword):
            pieces.append([])
    return ["".join(piece) for piece in pieces]


def encodable(text):
    """Replaces lone surrogates, which a Python string can hold and UTF-8 can't."""
    return text.encode("utf-8", "replace").decode("utf-8")
