"""The Python side of outline.stet: finds a file's functions, and what's written in each."""
import ast
import io
import re
import sys
import tokenize
import warnings
from importlib.util import decode_source

from stet import Body, Comment, Constant, Function, Message, Name, Outline, Target, Unparsable, Use

# The parser warns about things like "\d", which are no concern of someone who's searching.
warnings.simplefilter("ignore")

FUNCTIONS = (ast.FunctionDef, ast.AsyncFunctionDef)

# A call such as x.append() is far likelier to be on one of these than on a class of the tool's.
BUILT_IN_MEMBERS = {
    name for kind in (str, bytes, list, dict, set, io.TextIOWrapper, re.Match) for name in dir(kind)
}

# The placeholders of % and str.format. Any string may have them, since logging fills them in later.
PLACEHOLDER = re.compile(
    r"%(?:\(\w+\))?[-+#0]?[\d*]*(?:\.[\d*]+)?[sdrifgexXa]"
    r"|\{[\w.\[\]]*(?:![rsa])?(?::[^{}]*)?\}"
)


def outline(source: bytes) -> Outline:
    try:
        text = decode_source(source)
        tree = ast.parse(text)
        tokens = tokenize.generate_tokens(io.StringIO(text).readline)
        comments = {token.start[0]: token for token in tokens if token.type == tokenize.COMMENT}
    except SyntaxError as error:
        raise Unparsable(f"line {error.lineno}: {error.msg}" if error.lineno else error.msg)
    except (RecursionError, MemoryError):
        raise Unparsable("it's nested too deeply")
    except (ValueError, LookupError, tokenize.TokenError) as error:
        raise Unparsable(encodable(str(error)))

    reader = Reader(tree)
    share_out_comments(comments, text.split("\n"), reader.functions, reader.module)
    functions = [scope.as_function() for scope in reader.functions]
    return Outline(functions, reader.constants(), reader.module.body)


class Scope:
    """A module, a class or a function. What's written in a class counts for the scope around it."""

    def __init__(self, node, parent=None):
        self.node = node
        self.parent = parent
        self.path = parent.path + [node.name] if parent else []
        self.body = parent.body if isinstance(node, ast.ClassDef) else Body([], [], [])
        self.defined = set()
        self.variables = set()
        self.imports = {}
        self.star_imports = []
        self.callees = []
        self.assignments = []
        self.reads = []
        self.inside_reads = set()

    def as_function(self):
        is_method = isinstance(self.parent.node, ast.ClassDef)
        calls = uses(self.callees, dotted, self.targets)
        reads = uses(self.reads, dotted_with_keys, self.constant_targets)
        node = self.node
        return Function(node.name, self.path[:-1], node.lineno, is_method, self.body, calls, reads)

    def outwards(self):
        scope = self
        while scope:
            yield scope
            scope = scope.parent

    def note(self, node):
        """Notes a name that the node binds or reads, or what it calls."""
        match node:
            case ast.Call(func=callee):
                self.callees.append(callee)
                if (lookup := as_lookup(node)) is not None:
                    self.note_read(node, node.func, lookup[0])
            case ast.Name(ctx=ast.Load()):
                self.note_read(node)
            case ast.Attribute(ctx=ast.Load()) | ast.Subscript(ctx=ast.Load()):
                if (lookup := as_lookup(node)) is not None:
                    self.note_read(node, lookup[0])
            case ast.Name(id=name, ctx=ast.Store()) | ast.arg(arg=name):
                (self.variables if isinstance(self.node, FUNCTIONS) else self.defined).add(name)
            case ast.Assign(targets=[ast.Name(id=name), *_]) | ast.AnnAssign(target=ast.Name(id=name)):
                if node.value and not isinstance(self.node, FUNCTIONS):
                    self.assignments.append((name, node.value))
            case ast.Import():
                for alias in node.names:
                    module = alias.name if alias.asname else alias.name.partition(".")[0]
                    self.imports[alias.asname or module] = module
            case ast.ImportFrom():
                prefix = "." * node.level + (f"{node.module}." if node.module else "")
                for alias in node.names:
                    if alias.name == "*":
                        self.star_imports.append(prefix)
                    else:
                        self.imports[alias.asname or alias.name] = prefix + alias.name

    def note_read(self, node, *inner):
        """Notes a.b.c, but not the a.b in it, which the walk comes to later."""
        if node not in self.inside_reads:
            self.reads.append(node)
        self.inside_reads.update(inner)

    def constant_targets(self, names):
        """In ERRORS.late.format, the constant is the longest beginning that's defined."""
        beginnings = (names[:size] for size in range(len(names), 0, -1))
        return [target for each in beginnings for target in self.targets(each, guess_members=False)]

    def targets(self, names, guess_members=True):
        head, *rest = names
        may_be_member = guess_members and rest and rest[-1] not in BUILT_IN_MEMBERS
        members = [Target.member(rest[-1])] if may_be_member else []
        owner = next((each for each in self.outwards() if isinstance(each.node, ast.ClassDef)), None)
        if owner and rest and head in ("self", "cls", "super()"):
            bases = (dotted(base) + rest for base in owner.node.bases)
            inherited = [target for names in bases for target in owner.parent.look_up(names, [])]
            if head == "super()":
                return inherited
            return [Target.own(".".join(owner.path + rest)), *inherited, *members]
        return self.look_up(names, members)

    def look_up(self, names, members):
        """Follows Python's rules of scope. `members` is what's left if the name is some object's."""
        head, *rest = names
        for scope in self.outwards():
            if scope is not self and isinstance(scope.node, ast.ClassDef):
                continue
            if head in scope.imports:
                full_name = ".".join([scope.imports[head], *rest])
                package, *below = full_name.split(".")
                is_object = len(below) > 1 and package not in sys.stdlib_module_names
                return [Target.imported(full_name), *(members if is_object else [])]
            if head in scope.defined:
                return [Target.own(".".join([*scope.path, *names])), *members]
            if head in scope.variables:
                return members
        stars = scope.star_imports if head.isidentifier() else []
        return [Target.imported(prefix + ".".join(names)) for prefix in stars] + members


def uses(nodes, names_of, targets_of):
    """Returns the first use of each name. Call it after the walk, when every name is bound."""
    first_lines = {}
    for node in nodes:
        first_lines.setdefault(tuple(names_of(node)), node.lineno)
    found = (Use(targets_of(names), line) for names, line in first_lines.items())
    return [use for use in found if use.targets]


def key_name(node):
    if isinstance(node, ast.Constant) and isinstance(node.value, (str, int)):
        return encodable(str(node.value)).replace(".", " ")


def as_lookup(node):
    """Returns the a and the "b" of a.b, a["b"] or a.get("b"), or None for anything else."""
    match node:
        case ast.Attribute(value=container, attr=name):
            return container, name
        case ast.Subscript(value=container, slice=key) | ast.Call(
            func=ast.Attribute(value=container, attr="get"), args=[key, *_]
        ):
            name = key_name(key)
            return None if name is None else (container, name)


def dotted_with_keys(node):
    keys = []
    while (lookup := as_lookup(node)) is not None:
        node, key = lookup
        keys.append(key)
    return dotted(node) + keys[::-1]


def dotted(node):
    """Returns the names in a.b.c. The first is "?" if it's some other expression."""
    names = []
    while isinstance(node, ast.Attribute):
        names.append(node.attr)
        node = node.value
    match node:
        case ast.Name(id=head):
            pass
        case ast.Call(func=ast.Name(id="super")):
            head = "super()"
        case _:
            head = "?"
    return [head, *reversed(names)]


class Reader:
    """Walks a tree in source order. It keeps its own stack, since a long chain of + is very deep."""

    def __init__(self, tree):
        self.module = Scope(tree)
        self.functions = []
        self.classes = []
        self.messages = {}
        pending = [(child, self.module) for child in reversed(read_docstring(self.module))]
        while pending:
            node, scope = pending.pop()
            if isinstance(node, (*FUNCTIONS, ast.ClassDef)):
                scope.defined.add(node.name)
                scope = Scope(node, scope)
                scope.callees += node.decorator_list
                children = read_docstring(scope)
                (self.functions if isinstance(node, FUNCTIONS) else self.classes).append(scope)
            else:
                scope.note(node)
                children = self.read(node, scope)
            pending.extend((child, scope) for child in reversed(children))

    def read(self, node, scope):
        """Notes what one node says, and returns the nodes in it that are still to be read."""
        if (parts := message_parts(node)) is not None:
            pieces = message_pieces(parts)
            if any(char.isalnum() for piece in pieces for char in piece):
                self.messages[node] = Message(pieces, node.lineno)
                scope.body.messages.append(self.messages[node])
            return [part for part in parts if not isinstance(part, str)]

        if name := identifier(node):
            scope.body.names.append(Name(name, node.lineno))
        keys = keys_in(node)
        scope.body.names.extend(Name(key.value, key.lineno) for key in keys)
        return [child for child in ast.iter_child_nodes(node) if child not in keys]

    def constants(self):
        pending = []
        for scope in [self.module, *self.classes]:
            pending += [(scope.path + [name], [value]) for name, value in scope.assignments]
            if is_exception(scope.node):
                pending.append((scope.path, [value for _, value in scope.assignments]))

        constants = []
        for path, values in pending:  # The entries of a dict join the end of the list.
            nodes = (node for value in values for node in ast.walk(value))
            if messages := [self.messages[node] for node in nodes if node in self.messages]:
                constants.append(Constant(".".join(path), messages))
                if isinstance(values[0], ast.Dict):
                    entries = zip(map(key_name, values[0].keys), values[0].values)
                    pending += [(path + [key], [value]) for key, value in entries if key is not None]
        return constants


def is_exception(node):
    if not isinstance(node, ast.ClassDef):
        return False
    names = [node.name, *(dotted(base)[-1] for base in node.bases)]
    return any(name.endswith(("Error", "Exception")) for name in names)


def read_docstring(scope):
    """Notes the scope's docstring, and returns its other children."""
    children = list(ast.iter_child_nodes(scope.node))
    if (text := ast.get_docstring(scope.node, clean=False)) is not None:
        docstring = scope.node.body[0]
        line = getattr(scope.node, "lineno", docstring.lineno)
        scope.body.comments.append(Comment(encodable(text), line, docstring.end_lineno))
        children.remove(docstring)
    return children


def identifier(node):
    match node:
        case ast.Name(id=name) | ast.Attribute(attr=name) | ast.arg(arg=name) | ast.keyword(arg=name):
            return name


def is_string(node):
    return isinstance(node, ast.Constant) and isinstance(node.value, str)


def keys_in(node):
    """Returns the strings that only name something, as in row["total"], and so aren't messages."""
    match node:
        case ast.Subscript(slice=key) | ast.Call(func=ast.Attribute(attr="get"), args=[key, *_]):
            keys = [key]
        case ast.Dict(keys=keys):
            pass
        case _:
            return ()
    return dict.fromkeys(key for key in keys if is_string(key) and key.value.isidentifier())


def message_parts(node):
    """Returns the texts and the values' nodes that make up a string, or None if it isn't one."""
    match node:
        case ast.Call(func=ast.Name(id="print"), args=[_, _, *_]):
            pending = [part for value in node.args for part in (" ", value)][1:] + node.keywords
        case ast.BinOp(op=ast.Add()) | ast.JoinedStr() | ast.Constant(value=str()):
            pending = [node]
        case _:
            return None

    parts = []
    pending.reverse()
    while pending:
        match part := pending.pop():
            case ast.BinOp(op=ast.Add()):
                pending += [part.right, part.left]
            case ast.JoinedStr():
                pending += reversed(part.values)
            case ast.FormattedValue():
                parts.append(part.value)
            case _:
                parts.append(part.value if is_string(part) else part)
    return parts


def message_pieces(parts):
    pieces = [[]]
    for part in parts:
        if isinstance(part, str):
            first, *rest = PLACEHOLDER.split(encodable(part))
            pieces[-1].append(first)
            pieces.extend([piece] for piece in rest)
        elif not isinstance(part, ast.keyword):
            pieces.append([])
    return ["".join(piece) for piece in pieces]


def encodable(text):
    """Replaces lone surrogates, which a Python string can hold and UTF-8 can't."""
    return text.encode("utf-8", "replace").decode("utf-8")


def share_out_comments(comments, lines, functions, module):
    """Gives each run of comment lines to the function that it's in, or directly above."""
    indents = {
        line: token.start[1] for line, token in comments.items() if token.line.lstrip().startswith("#")
    }
    owners = {}
    for scope in functions:  # An inner function comes after its outer one, and takes its lines over.
        node = scope.node
        first, last = min(each.lineno for each in [node, *node.decorator_list]), node.end_lineno
        while indents.get(first - 1) == node.col_offset:
            first -= 1
        while last < len(lines) and (indents.get(last + 1, 0) > node.col_offset or not lines[last].strip()):
            last += 1
        owners.update(dict.fromkeys(range(first, last + 1), scope))

    runs = []
    for line in comments:
        if line in indents and line - 1 in indents and owners.get(line) is owners.get(line - 1):
            runs[-1].append(line)
        else:
            runs.append([line])

    for run in runs:
        owner = owners.get(run[0], module)
        text = "\n".join(comments[line].string.lstrip("#").strip() for line in run)
        owner.body.comments.append(Comment(text, run[0], max(run[-1], getattr(owner.node, "lineno", 1))))
