// Which definition a name leads to, as shown by the message that a function gets from it.
import ./calls
import ./samples { codebase_of, messages_in }

test "a constant is found as a method's default, and as the fallback for an import" {
  source = each(
    "class Form:\n  LATE = 'Order is late'\n  def f(self, text=LATE): log(text)",
    "try: from local import LATE\nexcept ImportError: LATE = 'Order is late'\ndef f(): log(LATE)",
  )
  expect messages_in([("app.py", source)]) == "Order is late"
}

// A method that mentions `text`, and whose `text` Python would give it.
table Mention  | parameters: Str | statement: Str                        | sees: Str {
  plain        | ""              | "log(text)"                           | "Module"
  attribute    | ""              | "log(self.text)"                      | "Class"
  as_default   | "shown=text"    | "pass"                                | "Class"
  own_default  | "*, text=text"  | "log(text)"                           | "Class"
  parameter    | "text"          | "log(text)"                           | ""
  local        | ""              | "text = 1; log(text)"                 | ""
  declared     | ""              | "global text; log(text); text = None" | "Module"
  in_lambda    | ""              | "log(lambda: text)"                   | "Module"
  lambda_value | ""              | "log(lambda text=text: 1)"            | "Module"
  in_loop      | ""              | "log([text for x in self])"           | "Module"
  loop_source  | ""              | "log(\{text for text in text})"       | "Module"
  in_class     | ""              | "class Inner: label = text"           | "Module"
}

// A statement with a `text` of its own, which hides nothing from the rest of the method.
table Bystander | statement: Str {
  in_lambda     | "sorted(self, key=lambda text: text)"
  in_list       | "[text for text in self]"
  in_dict       | "\{text: 1 for _, text in self}"
  in_generator  | "any(text for row in self for text in row)"
}

test "a name means what it does in Python" (mention: Mention, bystanders: List<Bystander>) {
  definition = each("text = 'Module'", "try: from local import text\nexcept: text = 'Module'")
  statements = bystanders.map(it => it.statement) + [mention.statement]
  source = "{definition}\nclass Form:\n  text = 'Class'\n  def f(self, {mention.parameters}):\n"
    + statements.map(statement => "    {statement}\n").join("")
  expect messages_in([("app.py", source)]) == mention.sees
}

test "a constant is found through a module that passes it on, or a grandparent class" {
  late = "LATE = 'Order is late'"
  app = ("app.py", "from common import LATE\ndef f(): log(LATE)")
  expect messages_in([app, ("common.py", "from texts import *"), ("texts.py", late)])
    == "Order is late"
  classes = "class A: {late}\nclass B(A): pass\nclass C(B):\n  def f(self): log(self.LATE)"
  expect messages_in([("app.py", classes)]) == "Order is late"
}

test "a constant isn't taken from another package's module of the same name" {
  found = messages_in([
    ("shop/app.py", "from .texts import LATE\ndef f(): log(LATE)"),
    ("shop/texts.py", "LATE = load()"),
    ("stock/texts.py", "LATE = 'Delivery is late'"),
  ])
  expect found == ""
}

// How a module passes on the class that the one before it has under the name FROM.
table Relay | code: Str                                   | passes_as: Str {
  absolute  | "from shop.BEFORE import FROM"              | "FROM"
  relative  | "from .BEFORE import FROM"                  | "FROM"
  renamed   | "from .BEFORE import FROM as new"           | "new"
  starred   | "from os import *\nfrom .BEFORE import *"   | "FROM"
  guarded   | "try: from .BEFORE import FROM\nexcept: FROM = None" | "FROM"
  circular  | "from .BEFORE import *\nfrom .app import *" | "FROM"
  derived   | "from . import BEFORE\nclass Sub(Mixin, BEFORE.FROM): pass" | "Sub"
}

type Relays = List<Relay> where it.size <= 5

test "a constant and a call reach their definition, however many steps away it is" (
  relays: Relays,
) {
  var files = List<(Text, Text)>(), name = "Base"
  for (package, text) in [("shop", "Order is late"), ("stock", "Delivery is late")] {
    files.push(("{package}/step0.py", "class Base:\n  LATE = '{text}'\n  def check(self): pass"))
  }

  for at, relay in relays {
    code = relay.code.replace("BEFORE", "step{at}").replace("FROM", name)
    name = relay.passes_as.replace("FROM", name)
    files.push(("shop/step{at + 1}.py", code))
    files.push(("stock/step{at + 1}.py", "class {name}:\n  LATE = 'No'\n  def check(self): pass"))
  }

  user =
    each("def f(): NAME.check(NAME.LATE)", "class A(NAME):\n def f(self): self.check(self.LATE)")
  app = "from .step{relays.size} import {name}\n{user.replace("NAME", name)}"
  files.insert(0, ("shop/app.py", app))
  codebase = codebase_of(files)
  expect codebase.entries[0].function.body.messages.map(it => it.text()) == ["Order is late"]
  expect calls.callers(codebase).find([0]) == 1
}

test "names that are defined by each other lead nowhere" {
  source = each(
    "class A(B): pass\nclass B(A): pass",
    "class A(A.first, A.second): pass",
    "from app.A.inner import A",
    "from app import *",
  )
  expect messages_in([("app.py", "{source}\ndef f(): log(A.LATE)")]) == ""
}

test "a .pyw file is imported, unless a .py file has its name" {
  app = ("app.pyw", "from .texts import LATE\ndef f(): log(LATE)")
  name = each("texts", "texts/__init__")
  (plain, windowed) = ("{name}.py", "{name}.pyw")
  expect messages_in([app, (windowed, "LATE = 'Late'")]) == "Late"
  expect messages_in([app, (plain, "LATE = 'Late'"), (windowed, "LATE = 'No'")]) == "Late"
}
