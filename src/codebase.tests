import ./calls
import ./samples { codebase_of }

const texts = """
  LATE = "Order is late"
  ERRORS = \{"lost": "Order is lost", 404: "No such order"}
  class Labels:
      PAY: str = "Pay now"
      SAVE = "Save"
  class Declined(ValueError):
      detail = "Card declined"
  FULL = NO_ROOM = "Disk is full"
  OPEN, LOW = "Tray is open", "Toner is low"
  if windows: HINT = \{"open": "Use the menu", "close": "Use the cross"}
  else: HINT = \{"open": "Use the dock"}
  USAGE = "Name a file"
  USAGE += "Or a folder"
  """

fn messages_of(expression: Str) -> List<Message> {
  source = "import texts\nfrom texts import LATE, ERRORS\nclass Form(texts.Labels):\n"
    + "  def f(self, key): return {expression}"
  codebase_of([("app.py", source), ("texts.py", texts)]).entries[0].function.body.messages
}

test "a function contains the messages of the constants that it uses" {
  expect messages_of("LATE") == [Message { pieces: ["Order is late"], line: 4, constant: "LATE" }]
  (expression, expected) = each(
    ("texts.LATE.upper()", "Order is late"),
    (`ERRORS["lost"]`, "Order is lost"),
    ("ERRORS.get(404)", "No such order"),
    ("ERRORS[key]", "Order is lost; No such order"),
    ("texts.Labels.PAY", "Pay now"),
    ("self.SAVE", "Save"),
    ("texts.Declined()", "Card declined"),
    ("texts.NO_ROOM", "Disk is full"),
    ("texts.LOW", "Toner is low"),
    (`texts.HINT["open"]`, "Use the menu; Use the dock"),
    ("texts.USAGE", "Name a file; Or a folder"),
    ("texts.Labels()", ""),
    ("key.LATE", ""),
    ("[LATE for LATE in key]", ""),
  )
  expect messages_of(expression).map(message => message.text()).join("; ") == expected
}

// Returns the messages of the last function in the first file.
fn messages_in(files: [(Str, Str)]) -> Text {
  last = codebase_of(files).entries.last_where(entry => entry.file == 0) else panic("it has none")
  last.function.body.messages.map(message => message.text()).join("; ")
}

test "a function has the entry that it reads, and not the others" {
  settings = `SETTINGS = {"timeout": 30, "get": "Cannot fetch", "post": "Cannot save"}` + "\n"
  expect messages_in([("app.py", settings + "def wait(): sleep(SETTINGS['timeout'])")]) == ""
  expect messages_in([("app.py", settings + "def fail(verb): log(SETTINGS.get(verb))")])
    == "Cannot fetch; Cannot save"
}

test "a function has an entry that was added to the dict later" {
  source = "ERRORS = \{}\nERRORS['late'] = 'Order is late'\ndef f(): log(ERRORS['late'])"
  expect messages_in([("app.py", source)]) == "Order is late"
}

// A dict's keys, some of which are also the names of its methods.
table Key | code: Str {
  late    | `"late"`
  get     | `"get"`
  items   | `"items"`
  number  | "404"
  named   | "Code.LOST"
}

// How an entry gets into the dict. Those that are `initial` are in its first value.
table Entering | code: Str {
  initial      | ""
  assigned     | "TABLE[KEY] = VALUE"
  updated      | "TABLE.update(\{KEY: VALUE})"
  merged       | "TABLE |= \{KEY: VALUE}"
}

table Reading | code: Str                  | is_of_all: Bool {
  indexed     | "log(TABLE[KEY])"          | false
  got         | "log(TABLE.get(KEY))"      | false
  formatted   | "TABLE[KEY].format(other)" | false
  any_indexed | "log(TABLE[other])"        | true
  any_got     | "log(TABLE.get(other))"    | true
  looped      | "log(*TABLE.items())"      | true
}

data Row { key: Key, entering: Entering, is_message: Bool }

test "a function has just the messages that it can read from a dict" (
  first: Row,
  others: List<Row>,
  reading: Reading,
) {
  var initial = "", statements = "", expected = List<Text>()
  for at, row in [first] + others {
    value = if row.is_message { "'Text {at}'" } else { "{at}" }
    if row.entering == :initial { initial += "{row.key.code}: {value}, " }
    statements += row.entering.code.replace("KEY", row.key.code).replace("VALUE", value) + "\n"
    if row.is_message and (reading.is_of_all or row.key == first.key) { expected.push("Text {at}") }
  }

  function = "def f(other): " + reading.code.replace("KEY", first.key.code)
  value = each("\{ROWS}", "dict(\{ROWS})").replace("ROWS", initial)
  found = messages_in([("app.py", "TABLE = {value}\n{statements}{function}")])
  expect found.split_text("; ").filter(text => not text.is_empty()).sorted().join("; ")
    == expected.sorted().join("; ")
}

test "a named part of any constant has its own messages, and storing one doesn't read any" {
  source = """
    class Declined(Exception):
        code = 402
        detail = "Card declined"
    STATE = dict(count=0, late="Order is late", lost="Order is lost")
    TIPS = ["Use the menu"]
    TIPS.append("Use the dock")
    def f():
    """
  (statement, expected) = each(
    ("return Declined.code", ""),
    ("return Declined.detail", "Card declined"),
    ("return STATE['lost']", "Order is lost"),
    ("STATE['count'] += 1", ""),
    ("del STATE['late']", ""),
    ("return TIPS[1]", "Use the menu; Use the dock"),
  )
  expect messages_in([("app.py", "{source} {statement}")]) == expected
}

test "a constant is found as a method's default, and as the fallback for an import" {
  source = each(
    "class Form:\n  LATE = 'Order is late'\n  def f(self, text=LATE): log(text)",
    "try: from local import LATE\nexcept ImportError: LATE = 'Order is late'\ndef f(): log(LATE)",
  )
  expect messages_in([("app.py", source)]) == "Order is late"
}

// A method that mentions `text`, and whose `text` Python would give it.
table Mention  | parameters: Str | statement: Str                        | sees: Str {
  plain        | ""              | "log(text)"                           | "Module"
  attribute    | ""              | "log(self.text)"                      | "Class"
  as_default   | "shown=text"    | "pass"                                | "Class"
  own_default  | "*, text=text"  | "log(text)"                           | "Class"
  parameter    | "text"          | "log(text)"                           | ""
  local        | ""              | "text = 1; log(text)"                 | ""
  declared     | ""              | "global text; log(text); text = None" | "Module"
  in_lambda    | ""              | "log(lambda: text)"                   | "Module"
  lambda_value | ""              | "log(lambda text=text: 1)"            | "Module"
  in_loop      | ""              | "log([text for x in self])"           | "Module"
  loop_source  | ""              | "log(\{text for text in text})"       | "Module"
  in_class     | ""              | "class Inner: label = text"           | "Module"
}

// A statement with a `text` of its own, which hides nothing from the rest of the method.
table Bystander | statement: Str {
  in_lambda     | "sorted(self, key=lambda text: text)"
  in_list       | "[text for text in self]"
  in_dict       | "\{text: 1 for _, text in self}"
  in_generator  | "any(text for row in self for text in row)"
}

test "a name means what it does in Python" (mention: Mention, bystanders: List<Bystander>) {
  definition = each("text = 'Module'", "try: from local import text\nexcept: text = 'Module'")
  statements = bystanders.map(it => it.statement) + [mention.statement]
  source = "{definition}\nclass Form:\n  text = 'Class'\n  def f(self, {mention.parameters}):\n"
    + statements.map(statement => "    {statement}\n").join("")
  expect messages_in([("app.py", source)]) == mention.sees
}

test "a constant is found through a module that passes it on, or a grandparent class" {
  late = "LATE = 'Order is late'"
  app = ("app.py", "from common import LATE\ndef f(): log(LATE)")
  expect messages_in([app, ("common.py", "from texts import *"), ("texts.py", late)])
    == "Order is late"
  classes = "class A: {late}\nclass B(A): pass\nclass C(B):\n  def f(self): log(self.LATE)"
  expect messages_in([("app.py", classes)]) == "Order is late"
}

test "a constant isn't taken from another package's module of the same name" {
  found = messages_in([
    ("shop/app.py", "from .texts import LATE\ndef f(): log(LATE)"),
    ("shop/texts.py", "LATE = load()"),
    ("stock/texts.py", "LATE = 'Delivery is late'"),
  ])
  expect found == ""
}

// How a module passes on the class that the one before it has under the name FROM.
table Relay | code: Str                                   | passes_as: Str {
  absolute  | "from shop.BEFORE import FROM"              | "FROM"
  relative  | "from .BEFORE import FROM"                  | "FROM"
  renamed   | "from .BEFORE import FROM as new"           | "new"
  starred   | "from os import *\nfrom .BEFORE import *"   | "FROM"
  guarded   | "try: from .BEFORE import FROM\nexcept: FROM = None" | "FROM"
  circular  | "from .BEFORE import *\nfrom .app import *" | "FROM"
  derived   | "from . import BEFORE\nclass Sub(Mixin, BEFORE.FROM): pass" | "Sub"
}

type Relays = List<Relay> where it.size <= 5

test "a constant and a call reach their definition, however many steps away it is" (
  relays: Relays,
) {
  var files = List<(Text, Text)>(), name = "Base"
  for (package, text) in [("shop", "Order is late"), ("stock", "Delivery is late")] {
    files.push(("{package}/step0.py", "class Base:\n  LATE = '{text}'\n  def check(self): pass"))
  }

  for at, relay in relays {
    code = relay.code.replace("BEFORE", "step{at}").replace("FROM", name)
    name = relay.passes_as.replace("FROM", name)
    files.push(("shop/step{at + 1}.py", code))
    files.push(("stock/step{at + 1}.py", "class {name}:\n  LATE = 'No'\n  def check(self): pass"))
  }

  user =
    each("def f(): NAME.check(NAME.LATE)", "class A(NAME):\n def f(self): self.check(self.LATE)")
  app = "from .step{relays.size} import {name}\n{user.replace("NAME", name)}"
  files.insert(0, ("shop/app.py", app))
  codebase = codebase_of(files.map(((path, source)) => (path[..], source[..])))
  expect codebase.entries[0].function.body.messages.map(it => it.text()) == ["Order is late"]
  expect calls.callers(codebase).find([0]) == 1
}

test "names that are defined by each other lead nowhere" {
  source = each(
    "class A(B): pass\nclass B(A): pass",
    "class A(A.first, A.second): pass",
    "from app.A.inner import A",
    "from app import *",
  )
  expect messages_in([("app.py", "{source}\ndef f(): log(A.LATE)")]) == ""
}

test "a .pyw file is imported, unless a .py file has its name" {
  app = ("app.pyw", "from .texts import LATE\ndef f(): log(LATE)")
  name = each("texts", "texts/__init__")
  (plain, windowed) = ("{name}.py", "{name}.pyw")
  expect messages_in([app, (windowed, "LATE = 'Late'")]) == "Late"
  expect messages_in([app, (plain, "LATE = 'Late'"), (windowed, "LATE = 'No'")]) == "Late"
}

// Returns each message that the first file's last function has from a constant, with its origin.
fn origins_in(files: [(Str, Str)]) -> List<Text> {
  last = codebase_of(files).entries.last_where(entry => entry.file == 0) else panic("it has none")
  last.function.body.messages.filter_map(it => "{it.text()} from {try it.constant}").sorted()
}

// A way to look into a dict whose keys are a and b.
table Lookup  | code: Str      | finds: Str {
  indexed     | `["a"]`        | "a"
  got         | `.get("b")`    | "b"
  unknown     | "[x]"          | "a b"
  unknown_got | ".get(x, \{})" | "a b"
  computed    | "[x.lower()]"  | "a b"
  setting     | "[x.LANGUAGE]" | "a b"
}

type Lookups = List<Lookup> where it.size <= 3

// Each message in the table is its own path.
fn table_of(path: Str, depth: Int) -> Text {
  if depth == 0 { return "'{path}'" }
  "\{'a': {table_of("{path}.a", depth - 1)}, 'b': {table_of("{path}.b", depth - 1)}}"
}

test "a read has just the entries that its keys may lead to" (outer: Lookups) {
  lookups = outer + [each(Lookup.indexed, Lookup.got)]
  var paths: List<Text> = ["T"]
  for lookup in lookups {
    paths = paths.flat_map(path => lookup.finds.words().map(key => "{path}.{key}"))
  }

  read = lookups.map(lookup => lookup.code).join("")
  expect origins_in([("app.py", "T = {table_of("T", lookups.size)}\ndef f(x): return T{read}")])
    == paths.map(path => "{path} from {path}")
}

test "a read has just the entries that its keys may lead to, past a fallback" {
  source = "T = \{'en': \{'late': 'Late', 'lost': 'Lost'}, 'fr': \{'lost': 'Perdu'}}"
  language = each("T.get(x, T['en'])", "(T.get(x) or T['en'])", "(T[x] if x else T['en'])")
  expect origins_in([("app.py", "{source}\ndef f(x): return {language}['late'].format(x)")])
    == ["Late from T.en.late"]
}

test "a read has just the entries that its keys may lead to, however the table is built" {
  (source, read, expected) = each(
    (`T = {"en": EN, "name": "Shop", "all": ["English"]}`, `T[x]["late"]`, "Late from T.en.late"),
    (`T = {"en": EN}; T.update(load("more"))`, `T[x]["late"]`, "Late from T.en.late; more from T"),
    (`T = {}; T["en"] = dict(late="Late", lost="Lost")`, `T[x]["late"]`, "Late from T.en.late"),
    (`T = {"en": {**EN} | {"gone": "Gone"}}`, `T[x]["late"]`, "Late from T.en.late"),
    (`T = {Lang.en: EN}`, `T[x]["late"]`, "Late from T.late"),
    (`T = {each: EN for each in languages}`, `T[x]["late"]`, "Late from T.late"),
    (`T = [EN]`, `T[0]["late"]`, "Late from T.late"),
    (`T = []; T.append(EN)`, `T[x]["late"]`, "Late from T.late"),
    (
      `T = {"en": {Code.LATE: "Late", Code.LOST: "Lost"}}`,
      `T[x][Code.LATE]`,
      "Late from T.en.LATE",
    ),
    (`T = {"en": EN}`, `T[x]["gone"]`, ""),

    // What can't be told apart is all kept.
    (`T = {"en": EN}`, `T[x][KEY]`, "Late from T; Lost from T"),
    (`T = {"en": EN}`, `T["en"][x].upper()`, "Late from T.en; Lost from T.en"),
    (`T = {"en": {LATE: "Late"}}`, `T[x]["late"]`, "Late from T.en.LATE"),
    (`T = {"en": frozen(EN)}`, `T[x]["late"]`, "Late from T.en; Lost from T.en"),
    (`T = dict([(en, EN)])`, `T[x]["late"]`, "Late from T; Lost from T"),
    (`T = {"en": ("Late", 404)}`, `T[x][0]`, "Late from T.en"),
    (`class T(Enum): LATE = ("Late", 404)`, `T.LATE.value[0]`, "Late from T.LATE"),
  )
  definition = source.replace("EN", `{"late": "Late", "lost": "Lost"}`)
  expect origins_in([("app.py", "{definition}\ndef f(x): return {read}")]).join("; ") == expected
}

test "a function has a constant that's inside the entry that it reads" {
  source = "GONE = 'That page has moved'\nERRORS = \{404: GONE}\ndef reply(): return ERRORS[404]"
  expect origins_in([("app.py", source)]) == ["That page has moved from GONE"]
}

// How a module's KEPT holds a value, and how to get that back out.
table Holding | code: Str                                      | way_back: Str {
  renamed     | "KEPT = VALUE"                                 | ""
  chosen      | "KEPT = None if x else VALUE"                  | ""
  fallback    | "try: from local import KEPT\nexcept: KEPT = VALUE" | ""
  entry       | "KEPT = \{404: VALUE, 500: OTHER}"             | "[404]"
  any_entry   | "KEPT = dict(a=VALUE)"                         | "[x]"
  added       | "KEPT = \{'b': OTHER}\nKEPT['a'] = VALUE"      | ".get('a')"
  spread      | "A = \{'a': VALUE}\nKEPT = \{**A, 'b': OTHER}" | "['a']"
  replacing   | "A = \{'a': OTHER}\nKEPT = \{**A, 'a': VALUE}" | "['a']"
  by_keyword  | "A = \{'a': OTHER}\nKEPT = dict(A, a=VALUE)"   | "['a']"
  translated  | "A = \{'a': VALUE, 'b': OTHER}\nKEPT = \{'en': A}" | "[x]['a']"
  listed      | "KEPT = [VALUE]"                               | "[0]"
  appended    | "KEPT = []\nKEPT.append((1, VALUE))"           | "[x][1]"
  in_class    | "class A:\n  a = VALUE\n  b = OTHER\nKEPT = A" | ".a"
  namesake    | "a = VALUE\nclass KEPT: a = a"                 | ".a"
  in_module   | "import SELF\nA = VALUE\nKEPT = [SELF]"        | "[x].A"
}

type Holdings = List<(Holding, Bool)> where it.size <= 5

test "a function has just the constant that it reads, however it's held" (holdings: Holdings) {
  var files: List<(Text, Text)> = [("step0.py", "GONE = 'Gone'\nKEPT = GONE")], way_back = ""
  for at, (holding, takes_out) in holdings {
    value = "step{at}.KEPT{if takes_out { way_back } else { "" }}"
    way_back = holding.way_back + if takes_out { "" } else { way_back }
    code = holding.code.replace("VALUE", value).replace("SELF", "step{at + 1}")
    files.push(("step{at + 1}.py", "import step{at}\nOTHER = 'Other'\n{code}"))
  }

  files.insert(0, ("app.py", "from step{holdings.size} import KEPT\ndef f(x): log(KEPT{way_back})"))
  expect origins_in(files.map(((path, source)) => (path[..], source[..]))) == ["Gone from GONE"]
}

test "a constant that's read whole has another, however it's held, but not one it's built from" {
  (source, is_held) = each(
    ("T = [\{'a': (GONE, GONE)}]", true),
    ("T = frozen(\{404: GONE})", true),
    ("T = [1] + [*[GONE]]", true),
    ("T = settings.get('a', GONE)", true),
    ("class T(Exception): detail = GONE", true),
    ("A = [T]\nT = [A, GONE]", true),
    ("T = GONE\n" + "T = T.next\nT = T[x]\n".repeat(30), true),
    ("T = GONE + tail", false),
    ("T = f'\{GONE}!'", false),
    ("T = form % (GONE, 1)", false),
    ("T = ' '.join([GONE, tail])", false),
    ("T = [(GONE, 1) for GONE in rows]", false),
  )
  expect origins_in([("app.py", "GONE = 'Gone'\n{source}\ndef f(): log(T)")]).join("; ")
    == if is_held { "Gone from GONE" } else { "" }
}

test "an import is passed on beside its fallback, however it's held" {
  expect origins_in([
    ("app.py", "from common import LATE\ndef f(): log(LATE)"),
    ("common.py", "SLOW = 'Slow'\ntry: from texts import LATE\nexcept: LATE = SLOW"),
    ("texts.py", "LATE = 'Late'"),
  ]) == ["Late from LATE", "Slow from SLOW"]
}

// Each class has a module of its own, and derives from some of those before it.
data Derived { base: u8, second_base: u8?, sets_text: Bool }
type Family = List<Derived> where it.size <= 6

test "a method has the text of each of its class's subclasses, and of no other" (family: Family) {
  (setting, read, origin) = each(
    ("text = 'N'", "self.text", "CN.text"),
    ("text = \{'late': 'N', 'lost': 'No'}", "cls.text['late']", "CN.text.late"),
    ("text = [OWN]", "self.text[0]", "OWN"),
    ("class Meta: text = 'N'", "self.Meta.text", "CN.Meta.text"),
  )
  var files: List<(Text, Text)> = [
    ("c0.py", "class C0:\n  def warn(self): print({read})"),
    ("c1.py", "class C1: pass\nclass C0: pass\nclass Namesake(C0): text = 'No'"),
  ]
  var is_below: List<Bool> = [true, false], setters: List<Int?> = [none, none]
  var expected = List<Text>()
  for derived in family {
    at = files.size
    bases = [derived.base, derived.second_base else derived.base].map(base => Int(base) % at)
    imports = bases.map(base => "from c{base} import C{base}\n").join("")
    body = if derived.sets_text { setting.replace("'N'", "'{at}'") } else { "other = 'No'" }
    header = "class C{at}({bases.map(base => "C{base}").join(", ")}):"
    files.push(("c{at}.py", "{imports}OWN = '{at}'\n{header}\n  {body}"))
    is_below.push(bases.any(base => is_below[base]))
    setters.push(if derived.sets_text { at } else { setters[bases[0]] else setters[bases[1]] })
    if is_below[at] and setters[at] is some(setter) {
      expected.push_unique("{setter} from {origin.replace("CN", "C{setter}")}")
    }
  }

  expect origins_in(files.map(((path, source)) => (path[..], source[..]))) == expected.sorted()
}

test "only a read of self has its class's subclasses' texts, and it keeps its own" {
  source = """
    class Rule:
        text = "Invalid"
        def warn(self): print(READ)
    class Zip(Rule[str]): text = "Bad postcode"
    class Polite: text = "Sorry"
    class Mixed(Polite, Rule): pass
    class Loop(Rule, Again): pass
    class Again(Loop): pass
    """
  (read, expected) = each(
    ("self.text", "Invalid; Bad postcode; Sorry"),
    ("Rule.text", "Invalid"),
    ("super().text", ""),
  )
  expect messages_in([("app.py", source.replace("READ", read))]) == expected
}

// What a class does about one of its attributes.
table Setting | code: Str                           | replaces: Bool {
  inherited   | "pass"                              | false
  annotated   | "NAME: str"                         | false
  written     | "NAME = 'TEXT'"                     | true
  cleared     | "NAME = None"                       | true
  computed    | "@property\n  def NAME(self): pass" | true
}

// Each class has a module of its own, and derives from the one before.
data Heir { is_named_error: Bool, renames_base: Bool, message: Setting, hint: Setting }
type Heirs = List<Heir> where 1 <= it.size <= 4

table Root  | code: Str {
  built_in  | "Exception"
  interrupt | "KeyboardInterrupt"
  library   | "web.NotFound"
}

table Raising | code: Str {
  called      | "raise CLASS(x)"
  bare        | "raise CLASS from x"
  chosen      | "raise x or CLASS()"
  traced      | "raise CLASS().with_traceback(x)"
  kept        | "error = CLASS(); raise error"
}

test "an exception has its own messages and those it inherits, whatever the classes are called" (
  heirs: Heirs,
  root: Root,
  raising: Raising,
) {
  var files = List<(Text, Text)>(), shown = Map<Text, Text>(), class: Text = root.code
  for at, heir in heirs {
    var source = "import web, step{at}\n"
    if heir.renames_base { source += "Base = {class}\n" }
    name = if heir.is_named_error { "C{at}Error" } else { "C{at}" }
    source += "class {name}({if heir.renames_base { "Base" } else { class[..] }}):\n"
    for (attribute, setting) in [("message", heir.message), ("hint", heir.hint)] {
      text = "{attribute} {at}"
      source += "  {setting.code.replace("NAME", attribute).replace("TEXT", text)}\n"
      if setting.replaces { _ = shown.swap_remove(attribute) }
      if setting == :written { shown[attribute] = "{text} from {name}" }
    }

    files.push(("step{at + 1}.py", source))
    class = "step{at + 1}.{name}"
  }

  statement = raising.code.replace("CLASS", class)
  files.insert(0, ("app.py", "import step{heirs.size}\ndef f(x): {statement}"))
  expect origins_in(files.map(((path, source)) => (path[..], source[..])))
    == shown.values().sorted()
}

test "an exception inherits from each of its bases, in Python's order" {
  source = """
    class Shop(Exception): message = "Wrong"
    class Logged(Shop): hint = "See the log"
    class Card(Shop): message = "Declined"
    class Polite: message = "Sorry"
    class Pay(BASES): pass
    def f(): raise Pay()
    """
  (bases, expected) = each(
    ("Logged, Card", "Declined from Card; See the log from Logged"),
    ("Polite, Card", "Sorry from Polite"),
    ("Card, Polite", "Declined from Card"),
    ("Polite, NotFound", "Sorry from Polite"),

    // Python refuses these, but the source may be anything.
    ("Shop, Card", "Wrong from Shop"),
    ("Pay, Card", "Declined from Card"),
  )
  expect origins_in([("app.py", source.replace("BASES", bases))]).join("; ") == expected
}

test "an exception needn't be raised by its name, and its other relatives have no messages" {
  source = """
    class Polite: hint = "Sorry"
    class Shop(SystemExit): message = "Wrong"
    class Closed(Shop): message = "Closed"
    class Late(Polite, Closed): pass
    class Form(Polite): title = "Order"
    KINDS = \{423: Closed}
    def f(x):
    """
  (statement, expected) = each(
    ("raise KINDS[x]()", "Closed from Closed"),
    ("raise Closed.since(x)", "Closed from Closed"),
    ("return Late()", "Closed from Closed; Sorry from Polite"),
    ("return Late.message", "Closed from Closed.message"),
    ("return Form(), Polite()", ""),
    ("raise Form.refusal()", ""),
  )
  expect origins_in([("app.py", "{source} {statement}")]).join("; ") == expected
}

test "an exception is passed on beside the class that stands in for it" {
  expect origins_in([
    ("app.py", "from common import Late\ndef f(): raise Late()"),
    ("common.py", "try: from faults import Late\nexcept:\n  class Late(Exception): pass"),
    ("faults.py", "class Late(Exception): message = 'Late'"),
  ]) == ["Late from Late"]
}

const wording = """
  GONE = "Gone"
  class Base:
      LATE = "Overdue"
      LOST = "Lost"
  class Texts(Base):
      LATE = "Late"
      MOVED = GONE
      CODES = \{404: "Missing", 500: "Broken"}
      class Short: LATE = "Due"
      def show(self): pass
  class Loud(Texts): LATE = "Very late"
  Wording = Texts
  shared = Texts()
  """

// How a function comes by an OBJECT of the CLASS.
table Making  | top: Str                     | inside: Str                      | object: Str {
  at_top      | "t = CLASS()"                | "pass"                           | "t"
  with_values | "t: T = CLASS('English', 1)" | "pass"                           | "t"
  renamed     | "a = CLASS(); t = a"         | "pass"                           | "t"
  in_table    | "T = \{'en': CLASS()}"       | "pass"                           | "T['en']"
  in_class    | "class A: t = CLASS()"       | "pass"                           | "A.t"
  imported    | "from wording import shared" | "pass"                           | "shared"
  in_module   | ""                           | "pass"                           | "wording.shared"
  on_the_spot | ""                           | "pass"                           | "CLASS()"
  local       | "t = wording.Loud()"         | "t = CLASS()"                    | "t"
  paired      | ""                           | "t, u = CLASS(), wording.Loud()" | "t"
  chosen      | ""                           | "a: T = x or CLASS(); t = a"     | "t"
  handed_down | "a = CLASS()"                | "t = a"                          | "t"
  named_in_if | ""                           | "if t := CLASS(): pass"          | "t"
  entered     | ""                           | "with CLASS() as t: pass"        | "t"
  kept        | ""                           | "x.t = CLASS()"                  | "x.t"
  declared    | ""                           | "global t; t = CLASS()"          | "t"
}

table Picking | code: Str         | finds: Str {
  own         | ".LATE"           | "Late from Texts.LATE"
  inherited   | ".LOST.format(x)" | "Lost from Base.LOST"
  second_name | ".MOVED"          | "Gone from GONE"
  entry       | ".CODES[404]"     | "Missing from Texts.CODES.404"
  nested      | ".Short.LATE"     | "Due from Texts.Short.LATE"
}

test "an object gives just the texts that its class would, wherever it's made" {
  (making, class) = (each(Making.all), each("Texts", "wording.Wording"))
  picking = each(Picking.all)
  for object in [class, making.object] {
    source = "import wording\nfrom wording import Texts\n{making.top}\n"
      + "def f(x):\n  {making.inside}\n  log(lambda: {object}{picking.code})"
    expect origins_in([("app.py", source.replace("CLASS", class)), ("wording.py", wording)])
      == [picking.finds]
  }
}

test "a function has no text of an object that it doesn't read, or can't know" {
  function = each(
    "def f(): log(shared, Texts())",
    "def f(): shared.show(); Texts().show()",
    "def f(): t = Texts(); t.show(); t.LATE = 1",
    "def f(): log(shared.other.LATE)",
    "def f(shared): log(shared.LATE)",
    "def f(): shared = load(); log(shared.LATE)",
    "def g(): t = Texts()\ndef f(t): log(t.LATE)",
    "def g():\n  t = Texts()\n  def f(t): log(t.LATE)",
    "def f(): t = Texts(); log([t.LATE for t in rows])",
    "def f(): t = u; u = t; log(t.LATE)",
    "T = GONE.format()\ndef f(): log(T.LATE)",
  )
  expect origins_in([("app.py", "{wording}\n{function}")]) == []
}

test "an object keeps what it's made with, if that may be the text that's read" {
  (class, arguments) = each(
    ("@dataclass\nclass Page: title: str = 'Untitled'", "'Orders'"),
    ("class Page(web.Page): title = 'Untitled'", "title='Orders'"),
    ("class Page:\n  title = 'Untitled'\n  def __init__(self, it): self.title = it", "'Orders'"),
  )
  expect origins_in([("app.py", "{class}\npage = Page({arguments})\ndef f(): log(page.title)")])
    == ["Orders from page", "Untitled from Page.title"]
}

test "an exception that's made at the top of a file has its messages where it's raised" {
  source = "class Late(Exception): message = 'Late'\nLATE = Late()\ndef f(): raise LATE"
  expect origins_in([("app.py", source)]) == ["Late from Late"]
}
