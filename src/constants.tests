// Which messages a function has by way of a constant, and the keys that it reads one by.
import ./samples { codebase_of, messages_in, origins_in }

const texts = """
  LATE = "Order is late"
  ERRORS = \{"lost": "Order is lost", 404: "No such order"}
  class Labels:
      PAY: str = "Pay now"
      SAVE = "Save"
  class Declined(ValueError):
      detail = "Card declined"
  FULL = NO_ROOM = "Disk is full"
  OPEN, LOW = "Tray is open", "Toner is low"
  if windows: HINT = \{"open": "Use the menu", "close": "Use the cross"}
  else: HINT = \{"open": "Use the dock"}
  USAGE = "Name a file"
  USAGE += "Or a folder"
  """

fn messages_of(expression: Str) -> List<Message> {
  source = "import texts\nfrom texts import LATE, ERRORS\nclass Form(texts.Labels):\n"
    + "  def f(self, key): return {expression}"
  codebase_of([("app.py", source), ("texts.py", texts)]).entries[0].function.body.messages
}

test "a function contains the messages of the constants that it uses" {
  expect messages_of("LATE") == [Message { pieces: ["Order is late"], line: 4, constant: "LATE" }]
  (expression, expected) = each(
    ("texts.LATE.upper()", "Order is late"),
    (`ERRORS["lost"]`, "Order is lost"),
    ("ERRORS.get(404)", "No such order"),
    ("ERRORS[key]", "Order is lost; No such order"),
    ("texts.Labels.PAY", "Pay now"),
    ("self.SAVE", "Save"),
    ("texts.Declined()", "Card declined"),
    ("texts.NO_ROOM", "Disk is full"),
    ("texts.LOW", "Toner is low"),
    (`texts.HINT["open"]`, "Use the menu; Use the dock"),
    ("texts.USAGE", "Name a file; Or a folder"),
    ("texts.Labels()", ""),
    ("key.LATE", ""),
    ("[LATE for LATE in key]", ""),
  )
  expect messages_of(expression).map(message => message.text()).join("; ") == expected
}

test "a function has the entry that it reads, and not the others" {
  settings = `SETTINGS = {"timeout": 30, "get": "Cannot fetch", "post": "Cannot save"}` + "\n"
  expect messages_in([("app.py", settings + "def wait(): sleep(SETTINGS['timeout'])")]) == ""
  expect messages_in([("app.py", settings + "def fail(verb): log(SETTINGS.get(verb))")])
    == "Cannot fetch; Cannot save"
}

test "a function has an entry that was added to the dict later" {
  source = "ERRORS = \{}\nERRORS['late'] = 'Order is late'\ndef f(): log(ERRORS['late'])"
  expect messages_in([("app.py", source)]) == "Order is late"
}

// A dict's keys, some of which are also the names of its methods.
table DictKey | code: Str {
  late        | `"late"`
  get         | `"get"`
  items       | `"items"`
  number      | "404"
  named       | "Code.LOST"
}

// How an entry gets into the dict. Those that are `initial` are in its first value.
table Entering | code: Str {
  initial      | ""
  assigned     | "TABLE[KEY] = VALUE"
  updated      | "TABLE.update(\{KEY: VALUE})"
  merged       | "TABLE |= \{KEY: VALUE}"
}

table Reading | code: Str                  | is_of_all: Bool {
  indexed     | "log(TABLE[KEY])"          | false
  got         | "log(TABLE.get(KEY))"      | false
  formatted   | "TABLE[KEY].format(other)" | false
  any_indexed | "log(TABLE[other])"        | true
  any_got     | "log(TABLE.get(other))"    | true
  looped      | "log(*TABLE.items())"      | true
}

data Row { key: DictKey, entering: Entering, is_message: Bool }

test "a function has just the messages that it can read from a dict" (
  first: Row,
  others: List<Row>,
  reading: Reading,
) {
  var initial = "", statements = "", expected = List<Text>()
  for at, row in [first] + others {
    value = if row.is_message { "'Text {at}'" } else { "{at}" }
    if row.entering == :initial { initial += "{row.key.code}: {value}, " }
    statements += row.entering.code.replace("KEY", row.key.code).replace("VALUE", value) + "\n"
    if row.is_message and (reading.is_of_all or row.key == first.key) { expected.push("Text {at}") }
  }

  function = "def f(other): " + reading.code.replace("KEY", first.key.code)
  value = each("\{ROWS}", "dict(\{ROWS})").replace("ROWS", initial)
  found = messages_in([("app.py", "TABLE = {value}\n{statements}{function}")])
  expect found.split_text("; ").filter(text => not text.is_empty()).sorted().join("; ")
    == expected.sorted().join("; ")
}

test "a named part of any constant has its own messages, and storing one doesn't read any" {
  source = """
    class Declined(Exception):
        code = 402
        detail = "Card declined"
    STATE = dict(count=0, late="Order is late", lost="Order is lost")
    TIPS = ["Use the menu"]
    TIPS.append("Use the dock")
    def f():
    """
  (statement, expected) = each(
    ("return Declined.code", ""),
    ("return Declined.detail", "Card declined"),
    ("return STATE['lost']", "Order is lost"),
    ("STATE['count'] += 1", ""),
    ("del STATE['late']", ""),
    ("return TIPS[1]", "Use the menu; Use the dock"),
  )
  expect messages_in([("app.py", "{source} {statement}")]) == expected
}

// A way to look into a dict whose keys are a and b.
table Lookup  | code: Str      | finds: Str {
  indexed     | `["a"]`        | "a"
  got         | `.get("b")`    | "b"
  unknown     | "[x]"          | "a b"
  unknown_got | ".get(x, \{})" | "a b"
  computed    | "[x.lower()]"  | "a b"
  setting     | "[x.LANGUAGE]" | "a b"
}

type Lookups = List<Lookup> where it.size <= 3

// Each message in the table is its own path.
fn table_of(path: Str, depth: Int) -> Text {
  if depth == 0 { return "'{path}'" }
  "\{'a': {table_of("{path}.a", depth - 1)}, 'b': {table_of("{path}.b", depth - 1)}}"
}

test "a read has just the entries that its keys may lead to" (outer: Lookups) {
  lookups = outer + [each(Lookup.indexed, Lookup.got)]
  var paths: List<Text> = ["T"]
  for lookup in lookups {
    paths = paths.flat_map(path => lookup.finds.words().map(key => "{path}.{key}"))
  }

  read = lookups.map(lookup => lookup.code).join("")
  expect origins_in([("app.py", "T = {table_of("T", lookups.size)}\ndef f(x): return T{read}")])
    == paths.map(path => "{path} from {path}")
}

test "a read has just the entries that its keys may lead to, past a fallback" {
  source = "T = \{'en': \{'late': 'Late', 'lost': 'Lost'}, 'fr': \{'lost': 'Perdu'}}"
  language = each("T.get(x, T['en'])", "(T.get(x) or T['en'])", "(T[x] if x else T['en'])")
  expect origins_in([("app.py", "{source}\ndef f(x): return {language}['late'].format(x)")])
    == ["Late from T.en.late"]
}

test "a read has just the entries that its keys may lead to, however the table is built" {
  (source, read, expected) = each(
    (`T = {"en": EN, "name": "Shop", "all": ["English"]}`, `T[x]["late"]`, "Late from T.en.late"),
    (`T = {"en": EN}; T.update(load("more"))`, `T[x]["late"]`, "Late from T.en.late; more from T"),
    (`T = {}; T["en"] = dict(late="Late", lost="Lost")`, `T[x]["late"]`, "Late from T.en.late"),
    (`T = {"en": {**EN} | {"gone": "Gone"}}`, `T[x]["late"]`, "Late from T.en.late"),
    (`T = {Lang.en: EN}`, `T[x]["late"]`, "Late from T.late"),
    (`T = {each: EN for each in languages}`, `T[x]["late"]`, "Late from T.late"),
    (`T = [EN]`, `T[0]["late"]`, "Late from T.late"),
    (`T = []; T.append(EN)`, `T[x]["late"]`, "Late from T.late"),
    (
      `T = {"en": {Code.LATE: "Late", Code.LOST: "Lost"}}`,
      `T[x][Code.LATE]`,
      "Late from T.en.LATE",
    ),
    (`T = {"en": EN}`, `T[x]["gone"]`, ""),

    // What can't be told apart is all kept.
    (`T = {"en": EN}`, `T[x][KEY]`, "Late from T; Lost from T"),
    (`T = {"en": EN}`, `T["en"][x].upper()`, "Late from T.en; Lost from T.en"),
    (`T = {"en": {LATE: "Late"}}`, `T[x]["late"]`, "Late from T.en.LATE"),
    (`T = {"en": frozen(EN)}`, `T[x]["late"]`, "Late from T.en; Lost from T.en"),
    (`T = dict([(en, EN)])`, `T[x]["late"]`, "Late from T; Lost from T"),
    (`T = {"en": ("Late", 404)}`, `T[x][0]`, "Late from T.en"),
    (`class T(Enum): LATE = ("Late", 404)`, `T.LATE.value[0]`, "Late from T.LATE"),
  )
  definition = source.replace("EN", `{"late": "Late", "lost": "Lost"}`)
  expect origins_in([("app.py", "{definition}\ndef f(x): return {read}")]).join("; ") == expected
}

test "a function has a constant that's inside the entry that it reads" {
  source = "GONE = 'That page has moved'\nERRORS = \{404: GONE}\ndef reply(): return ERRORS[404]"
  expect origins_in([("app.py", source)]) == ["That page has moved from GONE"]
}

// How a module's KEPT holds a value, and how to get that back out.
table Holding | code: Str                                      | way_back: Str {
  renamed     | "KEPT = VALUE"                                 | ""
  chosen      | "KEPT = None if x else VALUE"                  | ""
  fallback    | "try: from local import KEPT\nexcept: KEPT = VALUE" | ""
  entry       | "KEPT = \{404: VALUE, 500: OTHER}"             | "[404]"
  any_entry   | "KEPT = dict(a=VALUE)"                         | "[x]"
  added       | "KEPT = \{'b': OTHER}\nKEPT['a'] = VALUE"      | ".get('a')"
  spread      | "A = \{'a': VALUE}\nKEPT = \{**A, 'b': OTHER}" | "['a']"
  replacing   | "A = \{'a': OTHER}\nKEPT = \{**A, 'a': VALUE}" | "['a']"
  by_keyword  | "A = \{'a': OTHER}\nKEPT = dict(A, a=VALUE)"   | "['a']"
  translated  | "A = \{'a': VALUE, 'b': OTHER}\nKEPT = \{'en': A}" | "[x]['a']"
  listed      | "KEPT = [VALUE]"                               | "[0]"
  appended    | "KEPT = []\nKEPT.append((1, VALUE))"           | "[x][1]"
  in_class    | "class A:\n  a = VALUE\n  b = OTHER\nKEPT = A" | ".a"
  namesake    | "a = VALUE\nclass KEPT: a = a"                 | ".a"
  in_module   | "import SELF\nA = VALUE\nKEPT = [SELF]"        | "[x].A"
}

type Holdings = List<(Holding, Bool)> where it.size <= 5

test "a function has just the constant that it reads, however it's held" (holdings: Holdings) {
  var files: List<(Text, Text)> = [("step0.py", "GONE = 'Gone'\nKEPT = GONE")], way_back = ""
  for at, (holding, takes_out) in holdings {
    value = "step{at}.KEPT{if takes_out { way_back } else { "" }}"
    way_back = holding.way_back + if takes_out { "" } else { way_back }
    code = holding.code.replace("VALUE", value).replace("SELF", "step{at + 1}")
    files.push(("step{at + 1}.py", "import step{at}\nOTHER = 'Other'\n{code}"))
  }

  files.insert(0, ("app.py", "from step{holdings.size} import KEPT\ndef f(x): log(KEPT{way_back})"))
  expect origins_in(files) == ["Gone from GONE"]
}

test "a constant that's read whole has another, however it's held, but not one it's built from" {
  (source, is_held) = each(
    ("T = [\{'a': (GONE, GONE)}]", true),
    ("T = frozen(\{404: GONE})", true),
    ("T = [1] + [*[GONE]]", true),
    ("T = settings.get('a', GONE)", true),
    ("class T(Exception): detail = GONE", true),
    ("A = [T]\nT = [A, GONE]", true),
    ("T = GONE\n" + "T = T.next\nT = T[x]\n".repeat(30), true),
    ("T = GONE + tail", false),
    ("T = f'\{GONE}!'", false),
    ("T = form % (GONE, 1)", false),
    ("T = ' '.join([GONE, tail])", false),
    ("T = [(GONE, 1) for GONE in rows]", false),
  )
  expect origins_in([("app.py", "GONE = 'Gone'\n{source}\ndef f(): log(T)")]).join("; ")
    == if is_held { "Gone from GONE" } else { "" }
}

test "an import is passed on beside its fallback, however it's held" {
  expect origins_in([
    ("app.py", "from common import LATE\ndef f(): log(LATE)"),
    ("common.py", "SLOW = 'Slow'\ntry: from texts import LATE\nexcept: LATE = SLOW"),
    ("texts.py", "LATE = 'Late'"),
  ]) == ["Late from LATE", "Slow from SLOW"]
}
