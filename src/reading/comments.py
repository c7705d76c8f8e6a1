"""Decides which function each comment and docstring belongs to."""
import ast

from stet import Comment

from .strings import encodable


def read_docstring(scope):
    """Notes the scope's docstring, and returns its other children."""
    children = list(ast.iter_child_nodes(scope.node))
    if (text := ast.get_docstring(scope.node, clean=False)) is not None:
        docstring = scope.node.body[0]
        line = getattr(scope.node, "lineno", docstring.lineno)
        scope.body.comments.append(Comment(encodable(text), line, docstring.end_lineno))
        children.remove(docstring)
    return children


def share_out_comments(comments, lines, functions, module):
    """Gives each run of comment lines to the function that it's in, or directly above."""
    indents = {
        line: token.start[1] for line, token in comments.items() if token.line.lstrip().startswith("#")
    }
    owners = {}
    for scope in functions:  # An inner function comes after its outer one, and takes its lines over.
        node = scope.node
        first, last = min(each.lineno for each in [node, *node.decorator_list]), node.end_lineno
        while indents.get(first - 1) == node.col_offset:
            first -= 1
        while last < len(lines) and (indents.get(last + 1, 0) > node.col_offset or not lines[last].strip()):
            last += 1
        owners.update(dict.fromkeys(range(first, last + 1), scope))

    runs = []
    for line in comments:
        if line in indents and line - 1 in indents and owners.get(line) is owners.get(line - 1):
            runs[-1].append(line)
        else:
            runs.append([line])

    for run in runs:
        owner = owners.get(run[0], module)
        text = "\n".join(comments[line].string.lstrip("#").strip() for line in run)
        owner.body.comments.append(Comment(text, run[0], max(run[-1], getattr(owner.node, "lineno", 1))))
