"""What's known of each scope's names. walk.py fills that in, and then resolve.py looks names up in it."""
import ast
import copy

from stet import Body

from .keys import choices_in

FUNCTIONS = (ast.FunctionDef, ast.AsyncFunctionDef)
DEFINITIONS = (*FUNCTIONS, ast.ClassDef)


class Mentions:
    """What one function calls, raises and reads, each with the scope that its name is looked up in."""

    def __init__(self):
        self.callees = []
        self.raised = []
        self.reads = {}
        self.inside_reads = set()
        self.dict_methods = set()


class Scope:
    """Where names are bound. What's written in any but a function counts for the scope around it."""

    def __init__(self, node, parent=None):
        self.node = node
        self.parent = parent
        self.path = parent.path if parent else []
        if isinstance(node, DEFINITIONS):
            self.path = self.path + [node.name]
        if parent is None or isinstance(node, FUNCTIONS):
            self.body, self.mentions = Body([], [], []), Mentions()
        else:
            self.body, self.mentions = parent.body, parent.mentions
        self.has_constants = isinstance(node, (ast.Module, ast.ClassDef))
        self.defined = set()
        self.variables = set()
        self.globals = set()
        self.imports = {}
        self.star_imports = []
        self.assignments = {}
        self.local_values = {}
        self.read_before_bound = set()

    def header(self):
        """Returns the scope of a default or a decorator, which counts for this one but is outside it."""
        header = copy.copy(self.parent)
        header.body, header.mentions = self.body, self.mentions
        return header

    def owner(self):
        return next((each for each in self.outwards() if isinstance(each.node, ast.ClassDef)), None)

    def outwards(self):
        scope = self
        while scope:
            yield scope
            scope = scope.parent


def names_for(node):
    """Yields each name that an expression's value may be, or be a call of, and whether it's called."""
    pending = [node]
    for choice in pending:
        pending += choices_in(choice)
        is_called = isinstance(choice, ast.Call)
        yield tuple(dotted(choice.func if is_called else choice)), is_called


def dotted(node):
    """Returns the names in a.b.c. The first is "?" if it's some other expression."""
    names = []
    while isinstance(node, ast.Attribute):
        names.append(node.attr)
        node = node.value
    match node:
        case ast.Name(id=head):
            pass
        case ast.Call(func=ast.Name(id="super")):
            head = "super()"
        case _:
            head = "?"
    return [head, *reversed(names)]
