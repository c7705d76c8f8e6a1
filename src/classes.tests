// Which messages a function has by way of a class: a subclass's, an exception's or an object's.
import ./samples { messages_in, origins_in }

// Each class has a module of its own, and derives from some of those before it.
data Derived { base: u8, second_base: u8?, sets_text: Bool }

type Family = List<Derived> where it.size <= 6

test "a method has the text of each of its class's subclasses, and of no other" (family: Family) {
  (setting, read, origin) = each(
    ("text = 'N'", "self.text", "CN.text"),
    ("text = \{'late': 'N', 'lost': 'No'}", "cls.text['late']", "CN.text.late"),
    ("text = [OWN]", "self.text[0]", "OWN"),
    ("class Meta: text = 'N'", "self.Meta.text", "CN.Meta.text"),
  )
  var files: List<(Text, Text)> = [
    ("c0.py", "class C0:\n  def warn(self): print({read})"),
    ("c1.py", "class C1: pass\nclass C0: pass\nclass Namesake(C0): text = 'No'"),
  ]
  var is_below: List<Bool> = [true, false], setters: List<Int?> = [none, none]
  var expected = List<Text>()
  for derived in family {
    at = files.size
    bases = [derived.base, derived.second_base else derived.base].map(base => Int(base) % at)
    imports = bases.map(base => "from c{base} import C{base}\n").join("")
    body = if derived.sets_text { setting.replace("'N'", "'{at}'") } else { "other = 'No'" }
    header = "class C{at}({bases.map(base => "C{base}").join(", ")}):"
    files.push(("c{at}.py", "{imports}OWN = '{at}'\n{header}\n  {body}"))
    is_below.push(bases.any(base => is_below[base]))
    setters.push(if derived.sets_text { at } else { setters[bases[0]] else setters[bases[1]] })
    if is_below[at] and setters[at] is some(setter) {
      expected.push_unique("{setter} from {origin.replace("CN", "C{setter}")}")
    }
  }

  expect origins_in(files) == expected.sorted()
}

test "only a read of self has its class's subclasses' texts, and it keeps its own" {
  source = """
    class Rule:
        text = "Invalid"
        def warn(self): print(READ)
    class Zip(Rule[str]): text = "Bad postcode"
    class Polite: text = "Sorry"
    class Mixed(Polite, Rule): pass
    class Loop(Rule, Again): pass
    class Again(Loop): pass
    """
  (read, expected) = each(
    ("self.text", "Invalid; Bad postcode; Sorry"),
    ("Rule.text", "Invalid"),
    ("super().text", ""),
  )
  expect messages_in([("app.py", source.replace("READ", read))]) == expected
}

// What a class does about one of its attributes.
table Setting | code: Str                           | replaces: Bool {
  inherited   | "pass"                              | false
  annotated   | "NAME: str"                         | false
  written     | "NAME = 'TEXT'"                     | true
  cleared     | "NAME = None"                       | true
  computed    | "@property\n  def NAME(self): pass" | true
}

// Each class has a module of its own, and derives from the one before.
data Heir { is_named_error: Bool, renames_base: Bool, message: Setting, hint: Setting }

type Heirs = List<Heir> where 1 <= it.size <= 4

table Root  | code: Str {
  built_in  | "Exception"
  interrupt | "KeyboardInterrupt"
  library   | "web.NotFound"
}

table Raising | code: Str {
  called      | "raise CLASS(x)"
  bare        | "raise CLASS from x"
  chosen      | "raise x or CLASS()"
  traced      | "raise CLASS().with_traceback(x)"
  kept        | "error = CLASS(); raise error"
}

test "an exception has its own messages and those it inherits, whatever the classes are called" (
  heirs: Heirs,
  root: Root,
  raising: Raising,
) {
  var files = List<(Text, Text)>(), shown = Map<Text, Text>(), class: Text = root.code
  for at, heir in heirs {
    var source = "import web, step{at}\n"
    if heir.renames_base { source += "Base = {class}\n" }
    name = if heir.is_named_error { "C{at}Error" } else { "C{at}" }
    source += "class {name}({if heir.renames_base { "Base" } else { class[..] }}):\n"
    for (attribute, setting) in [("message", heir.message), ("hint", heir.hint)] {
      text = "{attribute} {at}"
      source += "  {setting.code.replace("NAME", attribute).replace("TEXT", text)}\n"
      if setting.replaces { _ = shown.swap_remove(attribute) }
      if setting == :written { shown[attribute] = "{text} from {name}" }
    }

    files.push(("step{at + 1}.py", source))
    class = "step{at + 1}.{name}"
  }

  statement = raising.code.replace("CLASS", class)
  files.insert(0, ("app.py", "import step{heirs.size}\ndef f(x): {statement}"))
  expect origins_in(files) == shown.values().sorted()
}

test "an exception inherits from each of its bases, in Python's order" {
  source = """
    class Shop(Exception): message = "Wrong"
    class Logged(Shop): hint = "See the log"
    class Card(Shop): message = "Declined"
    class Polite: message = "Sorry"
    class Pay(BASES): pass
    def f(): raise Pay()
    """
  (bases, expected) = each(
    ("Logged, Card", "Declined from Card; See the log from Logged"),
    ("Polite, Card", "Sorry from Polite"),
    ("Card, Polite", "Declined from Card"),
    ("Polite, NotFound", "Sorry from Polite"),

    // Python refuses these, but the source may be anything.
    ("Shop, Card", "Wrong from Shop"),
    ("Pay, Card", "Declined from Card"),
  )
  expect origins_in([("app.py", source.replace("BASES", bases))]).join("; ") == expected
}

test "if two bases share a parent, one name is found depth first, and a whole exception isn't" {
  source = """
    class Shop(Exception): message = "Wrong"
    class Logged(Shop): pass
    class Card(Shop): message = "Declined"
    class Pay(Logged, Card):
        def f(self):
    """
  (statement, expected) = each(
    ("raise Pay()", "Declined from Card"),
    ("return Pay.message", "Wrong from Shop.message"),
    ("return self.message", "Wrong from Shop.message"),
  )
  expect origins_in([("app.py", "{source} {statement}")]) == [expected]
}

test "an exception needn't be raised by its name, and its other relatives have no messages" {
  source = """
    class Polite: hint = "Sorry"
    class Shop(SystemExit): message = "Wrong"
    class Closed(Shop): message = "Closed"
    class Late(Polite, Closed): pass
    class Form(Polite): title = "Order"
    KINDS = \{423: Closed}
    def f(x):
    """
  (statement, expected) = each(
    ("raise KINDS[x]()", "Closed from Closed"),
    ("raise Closed.since(x)", "Closed from Closed"),
    ("return Late()", "Closed from Closed; Sorry from Polite"),
    ("return Late.message", "Closed from Closed.message"),
    ("return Form(), Polite()", ""),
    ("raise Form.refusal()", ""),
  )
  expect origins_in([("app.py", "{source} {statement}")]).join("; ") == expected
}

test "an exception is passed on beside the class that stands in for it" {
  expect origins_in([
    ("app.py", "from common import Late\ndef f(): raise Late()"),
    ("common.py", "try: from faults import Late\nexcept:\n  class Late(Exception): pass"),
    ("faults.py", "class Late(Exception): message = 'Late'"),
  ]) == ["Late from Late"]
}

const wording = """
  GONE = "Gone"
  class Base:
      LATE = "Overdue"
      LOST = "Lost"
  class Texts(Base):
      LATE = "Late"
      MOVED = GONE
      CODES = \{404: "Missing", 500: "Broken"}
      class Short: LATE = "Due"
      def show(self): pass
  class Loud(Texts): LATE = "Very late"
  Wording = Texts
  shared = Texts()
  """

// How a function comes by an OBJECT of the CLASS.
table Making  | top: Str                     | inside: Str                      | object: Str {
  at_top      | "t = CLASS()"                | "pass"                           | "t"
  with_values | "t: T = CLASS('English', 1)" | "pass"                           | "t"
  renamed     | "a = CLASS(); t = a"         | "pass"                           | "t"
  in_table    | "T = \{'en': CLASS()}"       | "pass"                           | "T['en']"
  in_class    | "class A: t = CLASS()"       | "pass"                           | "A.t"
  imported    | "from wording import shared" | "pass"                           | "shared"
  in_module   | ""                           | "pass"                           | "wording.shared"
  on_the_spot | ""                           | "pass"                           | "CLASS()"
  local       | "t = wording.Loud()"         | "t = CLASS()"                    | "t"
  paired      | ""                           | "t, u = CLASS(), wording.Loud()" | "t"
  chosen      | ""                           | "a: T = x or CLASS(); t = a"     | "t"
  handed_down | "a = CLASS()"                | "t = a"                          | "t"
  named_in_if | ""                           | "if t := CLASS(): pass"          | "t"
  entered     | ""                           | "with CLASS() as t: pass"        | "t"
  kept        | ""                           | "x.t = CLASS()"                  | "x.t"
  declared    | ""                           | "global t; t = CLASS()"          | "t"
}

table Picking | code: Str         | finds: Str {
  own         | ".LATE"           | "Late from Texts.LATE"
  inherited   | ".LOST.format(x)" | "Lost from Base.LOST"
  second_name | ".MOVED"          | "Gone from GONE"
  entry       | ".CODES[404]"     | "Missing from Texts.CODES.404"
  nested      | ".Short.LATE"     | "Due from Texts.Short.LATE"
}

test "an object gives just the texts that its class would, wherever it's made" {
  (making, class) = (each(Making.all), each("Texts", "wording.Wording"))
  picking = each(Picking.all)
  for object in [class, making.object] {
    source = "import wording\nfrom wording import Texts\n{making.top}\n"
      + "def f(x):\n  {making.inside}\n  log(lambda: {object}{picking.code})"
    expect origins_in([("app.py", source.replace("CLASS", class)), ("wording.py", wording)])
      == [picking.finds]
  }
}

test "a function has no text of an object that it doesn't read, or can't know" {
  function = each(
    "def f(): log(shared, Texts())",
    "def f(): shared.show(); Texts().show()",
    "def f(): t = Texts(); t.show(); t.LATE = 1",
    "def f(): log(shared.other.LATE)",
    "def f(shared): log(shared.LATE)",
    "def f(): shared = load(); log(shared.LATE)",
    "def g(): t = Texts()\ndef f(t): log(t.LATE)",
    "def g():\n  t = Texts()\n  def f(t): log(t.LATE)",
    "def f(): t = Texts(); log([t.LATE for t in rows])",
    "def f(): t = u; u = t; log(t.LATE)",
    "T = GONE.format()\ndef f(): log(T.LATE)",
  )
  expect origins_in([("app.py", "{wording}\n{function}")]) == []
}

test "an object keeps what it's made with, if that may be the text that's read" {
  (class, arguments) = each(
    ("@dataclass\nclass Page: title: str = 'Untitled'", "'Orders'"),
    ("class Page(web.Page): title = 'Untitled'", "title='Orders'"),
    ("class Page:\n  title = 'Untitled'\n  def __init__(self, it): self.title = it", "'Orders'"),
  )
  expect origins_in([("app.py", "{class}\npage = Page({arguments})\ndef f(): log(page.title)")])
    == ["Orders from page", "Untitled from Page.title"]
}

test "an exception that's made at the top of a file has its messages where it's raised" {
  source = "class Late(Exception): message = 'Late'\nLATE = Late()\ndef f(): raise LATE"
  expect origins_in([("app.py", source)]) == ["Late from Late"]
}
