"""The Python side of outline.stet: finds a file's functions, and what's written in each."""
import ast
import io
import tokenize
import warnings
from importlib.util import decode_source

from reading.comments import read_docstring, share_out_comments
from reading.constants import constants_in
from reading.scopes import DEFINITIONS, FUNCTIONS, SCOPES, Scope, dotted, header_of, raised_in
from reading.strings import encodable, keys_in, message_parts, message_pieces
from stet import Alias, Message, Name, Outline, Target, Unparsable

# The parser warns about things like "\d", which are no concern of someone who's searching.
warnings.simplefilter("ignore")


def outline(source: bytes) -> Outline:
    try:
        text = decode_source(source)
        tree = ast.parse(text)
        tokens = tokenize.generate_tokens(io.StringIO(text).readline)
        comments = {token.start[0]: token for token in tokens if token.type == tokenize.COMMENT}
    except SyntaxError as error:
        raise Unparsable(f"line {error.lineno}: {error.msg}" if error.lineno else error.msg)
    except (RecursionError, MemoryError):
        raise Unparsable("it's nested too deeply")
    except (ValueError, LookupError, tokenize.TokenError) as error:
        raise Unparsable(encodable(str(error)))

    reader = Reader(tree)
    share_out_comments(comments, text.split("\n"), reader.functions, reader.module)
    functions = [scope.as_function() for scope in reader.functions]
    constants, class_constants = constants_in(reader.module, reader.classes, reader.messages)
    classes = [scope.as_class(constant) for scope, constant in zip(reader.classes, class_constants)]
    raised = [use for scope in [reader.module, *reader.functions] for use in raised_in(scope.mentions)]
    second_names, fields = reader.second_names(), sorted(reader.fields)
    imports, bases = reader.imports(), reader.bases()
    return Outline(functions, constants, imports, bases, second_names, classes, raised, fields, reader.module.body)


class Reader:
    """Walks a tree in source order. It keeps its own stack, since a long chain of + is very deep."""

    def __init__(self, tree):
        self.module = Scope(tree)
        self.functions = []
        self.classes = []
        self.messages = {}
        self.fields = set()
        self.headers = {}
        pending = [(child, self.module) for child in reversed(read_docstring(self.module))]
        while pending:
            node, scope = pending.pop()
            scope = self.headers.pop(node, scope)
            if isinstance(node, SCOPES):
                scope = Scope(node, scope)
                children = self.enter(node, scope)
            else:
                scope.note(node)
                children = self.read(node, scope)
            pending.extend((child, scope) for child in reversed(children))

    def enter(self, node, scope):
        """Notes a new scope, and returns the nodes in it."""
        header = scope.header()
        self.headers.update(dict.fromkeys(header_of(node), header))
        if not isinstance(node, DEFINITIONS):
            return list(ast.iter_child_nodes(node))

        scope.parent.defined.add(node.name)
        scope.mentions.callees += [(decorator, header) for decorator in node.decorator_list]
        if isinstance(node, FUNCTIONS):
            self.functions.append(scope)
        else:
            self.classes.append(scope)
            scope.body.names.append(Name(node.name, node.lineno))
        return read_docstring(scope)

    def read(self, node, scope):
        """Notes what one node says, and returns the nodes in it that are still to be read."""
        if (parts := message_parts(node)) is not None:
            pieces = message_pieces(parts)
            if any(char.isalnum() for piece in pieces for char in piece):
                self.messages[node] = Message(pieces, node.lineno)
                scope.body.messages.append(self.messages[node])
            return [part for part in parts if not isinstance(part, str)]

        if name := identifier(node):
            scope.body.names.append(Name(name, node.lineno))
        if name := field_in(node, scope):
            self.fields.add(name)
        keys = keys_in(node)
        scope.body.names.extend(Name(text, key.lineno) for key, text in keys.items())
        return [child for child in ast.iter_child_nodes(node) if child not in keys]

    def imports(self):
        imports = [Alias(name, [Target.imported(source)]) for name, source in self.module.imports.items()]
        stars = Alias("", [Target.imported(prefix) for prefix in reversed(self.module.star_imports)])
        return [*imports, stars]

    def bases(self):
        return [Alias(".".join(each.path), each.inherited([])) for each in self.classes]

    def second_names(self):
        return [
            Alias(name, self.module.look_up(dotted(value), []))
            for name, values in self.module.assignments.items()
            for value in values
            if isinstance(value, (ast.Name, ast.Attribute))
        ]


def identifier(node):
    match node:
        case ast.Name(id=name) | ast.Attribute(attr=name) | ast.arg(arg=name) | ast.keyword(arg=name):
            return name


def field_in(node, scope):
    """Returns the name of an attribute that the node may give an object a value of its own for."""
    match node:
        case ast.Attribute(attr=name, ctx=ast.Store()) | ast.keyword(arg=name):
            return name
        case ast.AnnAssign(target=ast.Name(id=name)) if isinstance(scope.node, ast.ClassDef):
            return name
