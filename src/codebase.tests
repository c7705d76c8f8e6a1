import ./samples { codebase_of }

const texts = """
  LATE = "Order is late"
  ERRORS = \{"lost": "Order is lost", 404: "No such order"}
  class Labels:
      PAY: str = "Pay now"
      SAVE = "Save"
  class Declined(ValueError):
      detail = "Card declined"
  FULL = NO_ROOM = "Disk is full"
  OPEN, LOW = "Tray is open", "Toner is low"
  if windows: HINT = \{"open": "Use the menu", "close": "Use the cross"}
  else: HINT = \{"open": "Use the dock"}
  USAGE = "Name a file"
  USAGE += "Or a folder"
  """

fn messages_of(expression: Str) -> List<Message> {
  source = "import texts\nfrom texts import LATE, ERRORS\nclass Form(texts.Labels):\n"
    + "  def f(self, key): return {expression}"
  codebase_of([("app.py", source), ("texts.py", texts)]).entries[0].function.body.messages
}

test "a function contains the messages of the constants that it uses" {
  expect messages_of("LATE") == [Message { pieces: ["Order is late"], line: 4, constant: "LATE" }]
  (expression, expected) = each(
    ("texts.LATE.upper()", "Order is late"),
    (`ERRORS["lost"]`, "Order is lost"),
    ("ERRORS.get(404)", "No such order"),
    ("ERRORS[key]", "Order is lost; No such order"),
    ("texts.Labels.PAY", "Pay now"),
    ("self.SAVE", "Save"),
    ("texts.Declined()", "Card declined"),
    ("texts.NO_ROOM", "Disk is full"),
    ("texts.LOW", "Toner is low"),
    (`texts.HINT["open"]`, "Use the menu; Use the dock"),
    ("texts.USAGE", "Name a file; Or a folder"),
    ("texts.Labels()", ""),
    ("key.LATE", ""),
    ("[LATE for LATE in key]", ""),
  )
  expect messages_of(expression).map(message => message.text()).join("; ") == expected
}

// Returns the messages of the last function in the first file.
fn messages_in(files: [(Str, Str)]) -> Text {
  last = codebase_of(files).entries.last_where(entry => entry.file == 0) else panic("it has none")
  last.function.body.messages.map(message => message.text()).join("; ")
}

test "a function has the entry that it reads, and not the others" {
  settings = `SETTINGS = {"timeout": 30, "get": "Cannot fetch", "post": "Cannot save"}` + "\n"
  expect messages_in([("app.py", settings + "def wait(): sleep(SETTINGS['timeout'])")]) == ""
  expect messages_in([("app.py", settings + "def fail(verb): log(SETTINGS.get(verb))")])
    == "Cannot fetch; Cannot save"
}

test "a function has an entry that was added to the dict later" {
  source = "ERRORS = \{}\nERRORS['late'] = 'Order is late'\ndef f(): log(ERRORS['late'])"
  expect messages_in([("app.py", source)]) == "Order is late"
}
