// Tries quotes from the text of a ticket to their points, and so all that chooses among matches.
import ./outline { Message }
import ./reasons { total }
import ./samples { one_file }
import ./wording { Phrase }

fn quoted(source: Str, ticket: Str) -> List<List<Reason>> {
  quoted_messages(one_file(source), Ticket(ticket))
}

// Returns what each function earns for its quotes.
fn points(source: Str, ticket: Str) -> List<Int> { quoted(source, ticket).map(it => total(it)) }

const payments = """
  def pay(e): log(f"Payment failed: \{e}"); log("Payment failed")
  def charge(): log("The card was declined")
  def label(): log("card was")
  def retry(): log("Payment failed: no reply")
  """

test "a message that's built by two functions credits both, but not a scrap of it" {
  expect points(payments, `"Payment failed: the card was declined"`) == [50, 100, 0, 0]
}

test "every function that could have printed the quote is credited" {
  expect points(payments, `"Payment failed: no reply"`) == [50, 0, 0, 100]
}

test "a quote may have an accent for its apostrophe" {
  expect points(`def f(): log("Can't print")`, `It says "Can´t print"`)[0] == 50
}

test "it makes no difference which apostrophe the ticket has, or the message" {
  apostrophes = "'’‘´`ʼ′＇".char_list()
  (typed, written) = (each(apostrophes), each(apostrophes))
  (quote, message) =
    each(("Can't print", "Can't print"), ("Ann's order is late", "\{x}'s order is late"))
  source = "def f(x): log(f\"{message.replace("'", "{written}")}\")"
  ticket = "I don't know why it says \"{quote}\", it's new".replace("'", "{typed}")
  expect points(source, ticket)[0] == if quote.starts_with("Can") { 50 } else { 75 }
}

test "quoting a message twice counts once" {
  expect points(payments, `"The card was declined" and again "the card was declined!"`)
    == [0, 100, 0, 0]
}

test "a message counts once, even if it's quoted with different values" {
  expect points(payments, `"Payment failed: code 7", then "Payment failed: code 8"`)
    == [50, 0, 0, 0]
}

table Retelling | text: Str                                     | points: Int {
  whole         | "Order VALUE failed to ship on time"          | 150
  prefixed      | "Error VALUE: order 1 failed to ship on time" | 150
  beginning     | "Order VALUE failed to ship"                  | 100
  ending        | "ship on time"                                | 75
}

test "a message is worth its fullest quote, however often it's quoted" (retold: List<Retelling>) {
  var ticket = ""
  for at, each in retold { ticket += "\"{each.text.replace("VALUE", "{at}")}\", " }
  found = quoted("def f(x): log(f'Order \{x} failed to ship on time')", ticket)[0]
  expect found.size <= 1
  expect total(found) == (retold.map(each => each.points).max() else 0)
}

test "a quoted value doesn't hide the pasted message that it's in" {
  source = "def a(name): log(f'The field \{name!r} is required')\ndef b(): ask('email')"
  (start, expected) = each(("Error", [100, 25]), ("ValueError", [100, 0]))
  expect points(source, "{start}: The field 'email' is required") == expected
}

test "a message needs no quotation marks, even if another one has them" {
  expect points(payments, `I click "Buy" and get: The card was declined`) == [0, 100, 0, 0]
  expect points(payments, `The card was declined, I think. It says "no reply"`) == [0, 100, 0, 50]
}

const form = """
  def pay(): log("Declined")
  def button(): label("Save order")
  def check(name): log(f"Unknown field \{name!r}"); log(f"\{name!r} is required")
  def ask(): prompt("email")
  def refuse(why): log(f"Refused: \{why}")
  """

test "a message is found in a quote inside another" {
  expect points(form, `Ann wrote: "it says 'Declined' when I pay"`) == [25, 0, 0, 0, 0]
  expect points(form, `"I click Save order and get 'Declined'"`) == [25, 50, 0, 0, 0]
  expect points(form, `"It says Declined", I mean "It says 'Declined'"`) == [25, 0, 0, 0, 0]
  expect points(form, `Since the '90s it says "Declined" on the users' page`) == [25, 0, 0, 0, 0]
}

test "an inner quote adds nothing if it's a value in a message, or was found already" {
  ticket = each(
    `"Unknown field of the kind 'email'"`,
    `"ValueError: Unknown field 'email' (line 7)"`,
    `"ValueError: 'email' is required (line 7)"`,
    `Ann wrote: "it says 'Unknown field post code' again"`,
  )
  expect points(form, ticket) == [0, 0, 50, 0, 0]
}

test "a quote isn't lost because it's also there without its colon" {
  expect points(form, `"Refused, no such card", I mean "Refused: no such card"`)[4] == 25
  expect points(form, `"Refused: no such card", or "Refused, no such card"`)[4] == 25
}

test "a function gets a reason for each quote, from its message that fits best" {
  expect points(form, `"Unknown field zip" and "zip is required"`)[2] == 100
  source = "def a(e): log(f'Payment failed: \{e}'); log('Payment failed: no reply')"
  expect points(source, `"Payment failed: no reply"`)[0] == 100
}

test "a message gives way to a closer one once its values are over half of the quote" {
  source = "def a(e): log(f'Cannot open \{e}')\ndef b(e): log(f'Cannot open file \{e}')"
  (ticket, expected) = each((`"Cannot open file a"`, [50, 75]), (`"Cannot open file a b"`, [0, 75]))
  expect points(source, ticket) == expected
}

// Ways to write the same two words.
table Joint  | text: Str | is_label: Bool {
  spaced     | "10 30"   | false
  time       | "10:30"   | false
  after      | "10: 30"  | true
  before     | "10 :30"  | true
  also_first | ":10:30"  | true
  also_last  | "10:30:"  | true
}

test "one own word will do just if some quote has a colon that isn't between digits" (
  joints: List<Joint>,
) {
  ticket = joints.map(joint => "\"Refused{joint.text}for the card\"").join(", ")
  expect points(form, ticket)[4] == if joints.any(joint => joint.is_label) { 25 } else { 0 }
}

// What else a ticket may quote. The last two have the pasted message's words in them.
table Aside      | text: Str {
  value          | "email"
  button         | "Save order"
  unknown        | "Nothing prints this"
  same_function  | "Checking the card with the bank now"
  longer         | "The card was declined by the bank"
  part_of_longer | "The card was declined by"
}

fn quoting(asides: [Aside]) -> Text { asides.map(aside => "then \"{aside.text}\",").join(" ") }

const checkout = """
  def pay(): log("Checking the card with the bank now"); log("The card was declined")
  def form(): ask("email"); button("Save order")
  def bank(): log("The card was declined by the bank")
  """

test "a message counts just if it's pasted, whatever else is quoted" (
  before: List<Aside>,
  after: List<Aside>,
  is_pasted: Bool,
) {
  message = "The card was declined"
  ticket = "{quoting(before)} {if is_pasted { message } else { "" }} {quoting(after)}"
  found = quoted(checkout, ticket)[0]
  expect found.any(reason => reason.why is :quote(had) and had.text() == message) == is_pasted
}

table Value | text: Str             | is_filler: Bool {
  word      | "post"                | false
  number    | "17"                  | false
  letter    | "B"                   | false
  path      | "/srv/in/report.csv"  | false
  echo      | "/no/such/missing/it" | false
  address   | "ann@example.com"     | false
  filler    | "is"                  | true
  bracketed | "(The)"               | true
}

type Values = List<Value> where it.size <= 3

fn spaced(values: [Value]) -> Text { values.map(value => value.text).join(" ") }

test "a short message counts whenever its values are two words at most, and not filler" {
  plain = Value.all.filter(value => not value.is_filler)
  (first, second) = (each(plain).text, each(plain).text)
  message = each("Missing A B", "No such A B", "A missing B", "A B, no such", "A missing=B")
  code = "def f(): log('{message.replace("A", "%s").replace("B", "%s")}')"
  quote = message.replace("B", second).replace("A", first)
  expect quoted(code, "It says \"{quote}\"")[0].size == 1
}

test "a short message of filler counts with no other values" (before: Values, after: Values) {
  source = "def f(): log('%s no such %s')"
  found = quoted(source, "It says \"{spaced(before)} no such {spaced(after)}\"")[0]
  values = before + after
  expect found.is_empty() == (values.size > 2 or values.any(value => value.is_filler))
}

test "a short message only counts if nothing else fits, and hides no inner quote" {
  source = """
    def check(x): log(f"Missing \{x}")
    def post(): log("Missing post code or town")
    def ask(): prompt("email")
    """
  (ticket, expected) = each(
    (`"Missing house number"`, [25, 0, 0]),
    (`"Missing - house number!"`, [25, 0, 0]),
    (`"Missing the number"`, [0, 0, 0]),
    (`"Missing new house number"`, [0, 0, 0]),
    (`"Still missing house number"`, [0, 0, 0]),
    (`"Missing new house number", I mean "Missing new/house/number"`, [25, 0, 0]),
    (`Ann wrote: "it says 'Missing house number' again"`, [25, 0, 0]),
    (`"Missing post code"`, [0, 75, 0]),
    (`"Missing post code" and "Missing house number"`, [25, 75, 0]),
    (`"Missing field 'email'"`, [25, 0, 25]),
  )
  expect points(source, ticket) == expected
}

// What a page's source may have, and what its reader then sees.
table Markup | written: Str                           | seen: Str          | own_words: Int {
  bold       | "<b>tray</b>"                          | "tray"             | 1
  initial    | "<U>P</U>aper"                         | "Paper"            | 1
  lines      | "top<br/>left"                         | "top left"         | 2
  cells      | "<td>net</td><td>tax</td>"             | "net tax"          | 2
  value      | "<em>%s</em>"                          | "HP4"              | 0
  link       | `<a href="/%s" title="a > b">help</a>` | "help"             | 1
  comment    | "<!-- to do -->"                       | ""                 | 0
  ampersand  | "R&amp;D"                              | "R&D"              | 2
  numbered   | "can&#39;t won&#x27;t"                 | "can't won't"      | 2
  accented   | "caf&eacute;&nbsp;bar"                 | "café bar"         | 2
  escaped    | "&lt;file&gt;"                         | "<file>"           | 1
  compared   | "low < high > low"                     | "low < high > low" | 3
}

test "a page is quoted by what's seen of it, and earns points for just that" (page: List<Markup>) {
  written = "<p>The printer {page.map(each => each.written).join(" ")} is offline</p>"
  seen = "The printer {page.map(each => each.seen).join(" ")} is offline"
  ticket = each("It says \"{seen}\"", "It says \"Error: {seen}\"", "It says {seen}")
  own_words = 4 + page.sum(each => each.own_words)
  message = Message { pieces: written.split_text("%s").map(piece => copy piece), line: 1 }

  // Without quotation marks, values may be half of the words at most, and HP4 is two.
  is_quote = ticket.has('"') or 2 * page.count(each => each == :value) <= own_words
  expect quoted("def f(): return '{written}'", ticket)[0]
    == if is_quote { [Reason { points: 25 * own_words, why: :quote(message) }] } else { [] }
}

test "a page is quoted with its tags as text, or as spaces" {
  (written, quote, expected) = each(
    ("Usage: export <file> now", "Usage: export <file> now", 100),
    ("Usage: export <file> &amp; exit", "Usage: export <file> & exit", 100),
    ("Fish &amp; <b>chips</b>", "Fish &amp; <b>chips</b>", 125),
    ("<span>Total</span><span>due</span>", "Total due", 50),
    ("<b>Total</b> <limit", "Total <limit", 50),
    ("Total <limit", "Total", 0),
  )
  expect points("def f(): log('{written}')", "\"{quote}\"")[0] == expected
}

test "a page is quoted without hiding an inner quote" {
  source = "def show(e): log(f'<b>Error:</b> \{e}')\ndef pay(): log('Declined')"
  expect points(source, `"Error: the bank says 'Declined'"`) == [25, 25]
}

// Some text as Python's source has it, and as JSON does.
table Escaped | source: Str        | json: Str {
  line        | `top\nleft`        | `top\nleft`
  controls    | `a1\r\tb2\fc3\bd4` | `a1\r\tb2\fc3\bd4`
  accented    | "fermé Été"        | `ferm\u00e9 \u00C9t\u00e9`
  apostrophe  | "can’t"            | `can\u2019t`
  paired      | "𠮷"               | `\ud842\udfb7`
  slash       | "and/or"           | `and\/or`
  path        | `C:\\new`          | `C:\\new`
  folder      | `D:\\`             | `D:\\`
  quoted      | `"name"`           | `\"name\"`
  line_end    | `end\n`            | `end\n`
}

test "a message has all its words despite JSON's escapes" (first: Escaped, others: List<Escaped>) {
  parts = [first] + others
  (start, ticket) = each(
    ("", `{"level": "warn", "detail": "TEXT"}`),
    ("", `{"detail":"TEXT","code":7}`),
    ("Shop is closed for ", "detail=TEXT code=7"),
  )
  source = "def f(): log('{start}{parts.map(part => part.source).join(" ")}')"
  message = one_file(source).entries[0].function.body.messages[0]
  logged = ticket.replace("TEXT", start + parts.map(part => part.json).join(" "))
  expect points(source, logged)[0] == 25 * Phrase(message.text()).words.size
}

test "a quote matches with or without JSON's escapes, and lesser messages give way in both" {
  source = """
    def fixed(): log(r"Cannot open C:\\new folder")
    def any_path(x): log(f"Cannot open \{x}")
    def shut(): log("Shop is closed\\nTry later")
    def sign(): log("Shop is closed")
    def check(x): log(f"Missing \{x}")
    def menu(): log("Missing café menu")
    """
  (ticket, expected) = each(
    (`"Cannot open C:\new folder"`, [125, 0, 0, 0, 0, 0]),
    (`"Cannot open C:\\new folder"`, [125, 0, 0, 0, 0, 0]),
    (`Cannot open C:\new folder, then "Shop is closed\nTry later"`, [125, 0, 125, 0, 0, 0]),
    (`"C:\data\ud800\u12: Shop is closed\nTry later"`, [0, 0, 125, 0, 0, 0]),
    (`"Missing caf\u00e9 menu"`, [0, 0, 0, 0, 0, 75]),
    (`"\tMissing caf\u00e9 sign"`, [0, 0, 0, 0, 25, 0]),
    (`"Ann saw \u201cMissing postcode\u201d again"`, [0, 0, 0, 0, 25, 0]),
    (`"Ann saw \"Missing postcode\" again"`, [0, 0, 0, 0, 25, 0]),
  )
  expect points(source, ticket) == expected
}

// The places where an error may be, with ERROR standing for it.
table Setting | text: Str {
  line        | "Déjà vu\r\nERROR\r\nThanks"
  mailed      | "> >   ERROR"
  quote       | `It says "ERROR" again`
  spaced      | "It says « ERROR » again"
  nested      | "Ann wrote: \"it says `ERROR` again\""
  fenced      | "```\n12:00 started\nERROR\n12:01 stopped\n```"
  logged      | `{"log": "ERROR\n", "code": 7}`
}

test "what follows the colon is a quote, if the name ends in Error after other letters" {
  (start, is_error) = each(
    ("ValueError: ", true),
    ("ValueError:", true),
    ("bank.CardError: ", true),
    ("pay.<locals>.CardError: ", true),
    ("csv.Error: ", true),
    ("S3Error: ", true),
    ("Error: ", false),
    ("_Error: ", false),
    ("Valueerror: ", false),
    ("ValueErrors: ", false),
    ("ValueError ", false),
    ("A ValueError: ", false),
    ("bank.Refusal: ", false),
  )
  ticket = each(Setting.all).text.replace("ERROR", "{start}Declined")
  expect points(form, ticket) == [if is_error { 25 } else { 0 }, 0, 0, 0, 0]
}

const frame = "  File \"a.py\", line 1, in pay\n"

test "a traceback's error line may have any name, but only the first one does" {
  expect points(form, "{frame}Refusal: Declined\nNote: email") == [25, 0, 0, 0, 0]
  expect points(form, "{frame}    ValueError: Declined") == [0, 0, 0, 0, 0]
}

test "an error keeps the quotes that are in it, and the one that it's in" {
  expect points(form, `ValueError: the bank said "Declined" to 'Save order'`) == [25, 50, 0, 0, 0]
  source = "def f(x): log(f'ConfigError: \{x} is unset')"
  expect points(source, `"ConfigError: HOME is unset"`)[0] == 75
}

test "an error isn't cut short at an escaped mark" {
  expect points(form, `{"error": "ValueError: Declined \"cards\" are listed"}`) == [0, 0, 0, 0, 0]
}

const fields = """
  def one(): get("name")
  def two(): get("user_id")
  def four(): log("The card was declined")
  def labeled(x): log(f"\{x} name")
  def check(x): log(f"Unknown field \{x!r}")
  def fixed(): log("Missing 'name' column")
  """

test "a lone word in single marks is no quote in an error" {
  detail = each(
    "'name'",
    "‘name’.",
    "''name''",
    "' name'",
    "'user_id'",
    "'the_card_was_declined'",
    `'C:\\user\\id'`,
    "('name', 'user_id')",
    "'name' object has no attribute 'user_id'",
  )
  ticket = each(Setting.all).text.replace("ERROR", "KeyError: {detail}")
  expect points(fields, ticket) == [0, 0, 0, 0, 0, 0]
}

test "a value is no quote in a traceback's error line, or with its marks escaped" {
  ticket = each(
    "{frame}bank.Refusal: 'name'",
    "```\n12:00 started\n{frame}bank.Refusal: no 'name' or 'user_id'\n```",
    `{"error": "KeyError: \u0027name\u0027"}`,
  )
  expect points(fields, ticket) == [0, 0, 0, 0, 0, 0]
}

test "what only looks like a value is still a quote" {
  (ticket, expected) = each(
    (`KeyError: "name"`, [25, 0, 0, 25, 0, 0]),
    ("KeyError: 'user id'", [0, 50, 0, 0, 0, 0]),
    ("Error: 'name'", [25, 0, 0, 25, 0, 0]),
    ("I type 'name'\nKeyError: 'name'", [25, 0, 0, 25, 0, 0]),
    ("KeyError: 'name'\nfor 'name'", [25, 0, 0, 25, 0, 0]),
    (`I get "KeyError: 'name'" for 'name'`, [25, 0, 0, 25, 0, 0]),
    ("KeyError: bad user id for 'user_id' here", [0, 50, 0, 0, 0, 0]),
    ("KeyError: bad 'user_id' for user id here", [0, 50, 0, 0, 0, 0]),
  )
  expect points(fields, ticket) == expected
}

test "a value may be a part of a message" {
  (detail, expected) = each(
    ("Unknown field 'name'", [0, 0, 0, 0, 50, 0]),
    ("Missing 'name' column", [0, 0, 0, 0, 0, 75]),
    ("Row 7, missing 'name' column", [0, 0, 0, 0, 0, 75]),
  )
  ticket = each(Setting.all).text.replace("ERROR", "KeyError: {detail}")
  expect points(fields, ticket) == expected
}

test "a JSON string with a traceback has its error, and its other lines and neighbors are quotes" {
  string =
    `Save\norder\n  File \"a.py\", line 1, in pay\n    ask(\"email\")\nRefusal: D\u00e9clined`
  ticket = `{"exc": "STRING", "why": "Unknown field zip"}`.replace("STRING", string)
  expect points(form, ticket) == [25, 50, 50, 0, 0]
}
