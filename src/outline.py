"""The Python side of outline.stet: finds a file's functions, and what's written in each."""
import ast
import io
import tokenize
import warnings
from importlib.util import decode_source

from reading.comments import share_out_comments
from reading.constants import constants_in
from reading.resolve import bases_of, class_of, function_of, imports_in, raised_in, second_names_in
from reading.strings import encodable
from reading.walk import Walk
from stet import Context, Outline, Unparsable

# The parser warns about things like "\d", which are no concern of someone who's searching.
warnings.simplefilter("ignore")


def outline(source: bytes) -> Outline:
    try:
        text = decode_source(source)
        tree = ast.parse(text)
        tokens = tokenize.generate_tokens(io.StringIO(text).readline)
        comments = {token.start[0]: token for token in tokens if token.type == tokenize.COMMENT}
    except SyntaxError as error:
        raise Unparsable(f"line {error.lineno}: {error.msg}" if error.lineno else error.msg)
    except (RecursionError, MemoryError):
        raise Unparsable("it's nested too deeply")
    except (ValueError, LookupError, tokenize.TokenError) as error:
        raise Unparsable(encodable(str(error)))

    walk = Walk(tree)
    module = walk.module
    share_out_comments(comments, text.split("\n"), walk.functions, module)
    constants, class_constants = constants_in(module, walk.classes, walk.messages)
    context = Context(
        constants=constants,
        imports=imports_in(module),
        bases=[bases_of(scope) for scope in walk.classes],
        second_names=second_names_in(module),
        classes=[class_of(scope, constant) for scope, constant in zip(walk.classes, class_constants)],
        raised=[use for scope in [module, *walk.functions] for use in raised_in(scope.mentions)],
        fields=sorted(walk.fields),
        outside=module.body,
    )
    return Outline(functions=[function_of(scope) for scope in walk.functions], context=context)
