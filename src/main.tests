// These tests run the real main, with the real Python, on a simulated disk.
import file_details
import server/scenarios { CommandResult, run_command, write_file }

const billing = """
  def print_invoice(invoice):
      if not printer.ready:
          raise OSError("The printer is offline")

  def refund(order):
      pass  # Voids the invoice.
  """

// Runs the scene on a disk that has these paths and sources.
fn with_files(files: [(Str, Str)], scene: fn()) {
  on_disk = files.map(((path, source)) => (path, source.bytes))
  scenarios.run(main, autostart: false, files: on_disk, scene)
}

fn with_tool(scene: fn()) { with_files([("tool/billing.py", billing)], scene) }

fn expect_answer_from(files: [(Str, Str)], ticket: Str, stdout: Str, command: Str = "tool") {
  with_files(files, () => {
    expect run_command(command, input: ticket) == CommandResult { stdout }
  })
}

fn expect_answer(source: Str, ticket: Str, stdout: Str) {
  expect_answer_from([("tool/a.py", source)], ticket, stdout)
}

const voiding_answer = """
  1. refund (billing.py:5)  score 33
      +20  word "voiding" in a comment as voids (line 6, in 1 function)
      +13  word "invoices" in a comment as invoice (line 6, in 2 functions)

  2. print_invoice (billing.py:1)  score 21
      +21  word "invoices" in its name as print_invoice (in 2 functions)

  Searched 2 functions in 1 file.

  """

test "a ticket is an argument or standard input, and the source a folder or a file" with scenarios {
  with_tool(() => {
    expected = CommandResult { stdout: voiding_answer }
    expect run_command("tool 'Voiding invoices is slow'") == expected
    expect run_command("tool", input: "Voiding\ninvoices") == expected
    expect run_command("tool/billing.py 'voiding invoices'") == expected
    expect not run_command("tool 'voiding invoices' -n 1").stdout.contains("2. ")
  })
}

fn utf16(text: Str, is_little_endian: Bool) -> List<u8> {
  var bytes = List<u8>()
  for unit in "\u{feff}{text}".to_utf16() {
    if is_little_endian { bytes.put_le16(unit) } else { bytes.put_be16(unit) }
  }

  bytes
}

test "a ticket may be in UTF-16, as Windows saves it" with scenarios {
  with_tool(() => {
    expect run_command("tool", input: utf16("Voiding invoices", true)).stdout == voiding_answer
  })
}

test "a ticket gets the same answer in each encoding" with scenarios {
  with_tool(() => {
    write_file("tool/menu.py", `def order(): log("Café’s œufs: zéro")`)
    ticket = "It says “Café’s œufs: zéro”"
    input = each(
      concat(["\u{feff}{ticket}"]),
      utf16(ticket, true),
      utf16(ticket, false),
      concat([
        "It says ",
        [0x93],
        "Caf",
        [0xe9, 0x92],
        "s ",
        [0x9c],
        "ufs: z",
        [0xe9],
        "ro",
        [0x94],
      ]),
      concat([ticket, [0xff]]),
    )
    expected = run_command("tool", input: ticket)
    expect expected.stdout.contains("+75  quoted message")
    expect run_command("tool", input: input) == expected
    if not input.has(0) {
      expect run_command("tool '{system.decode_file_name(input)}'") == expected
    }
  })
}

test "five functions are listed, unless more are asked for" with scenarios {
  with_tool(() => {
    for at in 0..8 { write_file("tool/part{at}.py", "def coffee(): pass") }
    expect run_command("tool coffee").stdout.count("  score ") == 5
    expect run_command("tool coffee -n 7").stdout.count("  score ") == 7
  })
}

test "a quoted message comes first, with the points that put it there" with scenarios {
  with_tool(() => {
    expect run_command("tool", input: `Voiding a refund says "is offline"`).stdout == """
      1. print_invoice (billing.py:1)  score 125
          +50  quoted message "The printer is offline" (line 3)
          +22  word "offline" in a message (line 3, in 1 function)
          +53  for a quote, to put it above every function without one

      2. refund (billing.py:5)  score 53
          +33  word "refund" in its name (in 1 function)
          +20  word "voiding" in a comment as voids (line 6, in 1 function)

      Searched 2 functions in 1 file.

      """
  })
}

test "a function is listed for a call, with the link that it came by" with scenarios {
  with_tool(() => {
    write_file("tool/menu.py", "from billing import *\ndef undo(): refund()\ndef drop(): refund()")
    expect run_command("tool voiding -n 2").stdout == """
      1. refund (billing.py:5)  score 29
          +29  word "voiding" in a comment as voids (line 6, in 1 function)

      2. undo (menu.py:2)  score 4
           +4  calls refund (billing.py:5), divided among 2 callers

      Searched 4 functions in 2 files.

      """
  })
}

test "a quote's points cross a call, but its lead doesn't" with scenarios {
  with_tool(() => {
    write_file("tool/card.py", "NO = 'Not now'\ndef charge(): log(NO)\ndef pay(): charge()")
    expect run_command("tool", input: `It says "not now"`).stdout == """
      1. charge (card.py:2)  score 65
          +50  quoted message "Not now" (line 2, from NO)
          +15  for a quote, to put it above every function without one

      2. pay (card.py:3)  score 15
          +15  calls charge (card.py:2)

      Searched 4 functions in 2 files.

      """
  })
}

test "a package that's the source may import from itself by its name" with scenarios {
  with_tool(() => {
    write_file("tool/__init__.py", "NO = 'Not now'")
    write_file("tool/card.py", "from tool import NO\ndef charge(): log(NO)")
    source = each("tool", "tool/", "./tool")
    expect run_command(source, input: `It says "not now"`).stdout.starts_with("1. charge ")
  })
}

test "an abbreviation is matched, with the comment that it was learned from" with scenarios {
  with_tool(() => {
    write_file("tool/limits.py", "MAX_QTY = 9  # the largest quantity")
    write_file("tool/stock.py", "def set_qty(): pass")
    expect run_command("tool quantities").stdout == """
      1. set_qty (stock.py:1)  score 34
          +34  word "quantities" in its name as set_qty (in 1 function), short for "quantity" by limits.py:1

      Searched 3 functions in 3 files.

      """
  })
}

test "a ticket with no matching words gets an empty answer" with scenarios {
  with_tool(() => {
    stdout = "No function matches this ticket.\nSearched 2 functions in 1 file.\n"
    for input in ["The coffee is not hot", "", "?!"] {
      expect run_command("tool", input: input) == CommandResult { stdout }
    }
  })
}

test "a file that can't be parsed is named, and the rest are searched" with scenarios {
  with_tool(() => {
    write_file("tool/old.py", "def coffee(:\n")
    expect run_command("tool coffee") == CommandResult {
      exit_code: 1,
      stdout: "No function matches this ticket.\nSearched 2 functions in 1 file.\n"
        + "This answer may be incomplete: 1 file or folder couldn't be searched.\n",
      stderr: "ticketfinder: skipped old.py: line 1: invalid syntax\n",
    }
  })
}

test "each file and folder that can't be read is named, and the rest are searched" with scenarios {
  with_tool(() => {
    write_file("tool/payroll.py", "def void(): pass")
    write_file("tool/private/keys.py", "def void(): pass")
    file_details.chmod("tool/payroll.py", 0)
    file_details.chmod("tool/private", 0)
    expect run_command("tool 'voiding invoices'") == CommandResult {
      exit_code: 1,
      stdout: voiding_answer
        + "This answer may be incomplete: 2 files or folders couldn't be searched.\n",
      stderr: "ticketfinder: skipped private: access is denied\n"
        + "ticketfinder: skipped payroll.py: access is denied\n",
    }
  })
}

test "a skipped file is named even if nothing is left to search" with scenarios {
  with_tool(() => {
    write_file("old/a.py", "def coffee(:\n")
    source = each("old", "old/a.py")
    expect run_command("{source} coffee") == CommandResult {
      exit_code: 2,
      stderr: "ticketfinder: skipped a.py: line 1: invalid syntax\n"
        + "ticketfinder: {source} has no Python file that can be searched\n",
    }
  })
}

test "tests, hidden files and installed packages are left out" with scenarios {
  with_tool(() => {
    for name in ["test_a.py", ".git/a.py", "._a.py", "env/site-packages/a.py", "a.txt"] {
      write_file("tool/{name}", "def coffee(): pass")
    }

    expect run_command("tool coffee").stdout
      .ends_with("Searched 2 functions in 1 file.\nLeft out 1 test file (see --tests).\n")
    expect run_command("tool coffee --tests").stdout.ends_with("Searched 3 functions in 2 files.\n")
  })
}

test "a file's name can't steer the terminal" with scenarios {
  with_tool(() => {
    write_file("tool/\u{1b}[2J.py", "def coffee(): pass")
    expect run_command("tool coffee").stdout.starts_with("1. coffee (\u{fffd}[2J.py:1)")
  })
}

test "with nothing to search there's no answer" with scenarios {
  with_tool(() => {
    write_file("docs/a.txt", "")
    expect run_command("docs a") == CommandResult {
      exit_code: 2,
      stderr: "ticketfinder: docs has no Python file that can be searched\n",
    }

    expect run_command("gone a")
      == CommandResult { exit_code: 2, stderr: "ticketfinder: \"gone\": no such file or folder\n" }
    expect run_command("tool a -n 0").exit_code == 2
  })
}

test "a time in a quote doesn't make a false one" with scenarios {
  source = """
    def label(u, n):
        return f"\{u} order \{n}"
    def pay():
        print("Declined")
    def declined_order():
        pass
    """
  expect_answer(
    source,
    `"At 10:30 my order says 'Declined'"`,
    """
      1. pay (a.py:3)  score 100
          +25  quoted message "Declined" (line 4)
          +19  word "declined" in a message (line 4, in 2 functions)
          +56  for a quote, to put it above every function without one

      2. declined_order (a.py:5)  score 56
          +28  word "order" in its name as declined_order (in 2 functions)
          +28  word "declined" in its name as declined_order (in 2 functions)

      3. label (a.py:1)  score 19
          +19  word "order" in a message (line 2, in 2 functions)

      Searched 3 functions in 1 file.

      """,
  )
}

test "a quoted button doesn't hide a pasted message" with scenarios {
  source = """
    def form():
        button("Save order")
    def pay():
        print("The card was declined")
    def card_declined():
        pass
    """
  expect_answer(
    source,
    `I click "Save order" and get: The card was declined`,
    """
      1. pay (a.py:3)  score 194
         +100  quoted message "The card was declined" (line 4)
          +19  word "card" in a message (line 4, in 2 functions)
          +19  word "declined" in a message (line 4, in 2 functions)
          +56  for a quote, to put it above every function without one

      2. form (a.py:1)  score 162
          +50  quoted message "Save order" (line 2)
          +28  word "save" in a message (line 2, in 1 function)
          +28  word "order" in a message (line 2, in 1 function)
          +56  for a quote, to put it above every function without one

      3. card_declined (a.py:5)  score 56
          +28  word "card" in its name as card_declined (in 2 functions)
          +28  word "declined" in its name as card_declined (in 2 functions)

      Searched 3 functions in 1 file.

      """,
  )
}

test "a short message with a short value is a quote" with scenarios {
  source = """
    def check(f):
        print(f"Missing \{f}")
    def post_code():
        pass
    def label(n):
        return f"Invoice \{n}"
    """
  expect_answer(
    source,
    `It says "Missing post code", and Ann adds "Invoice total is wrong"`,
    """
      1. check (a.py:1)  score 137
          +25  quoted message "Missing \{…}" (line 2)
          +28  word "missing" in a message (line 2, in 1 function)
          +84  for a quote, to put it above every function without one

      2. post_code (a.py:3)  score 84
          +42  word "post" in its name as post_code (in 1 function)
          +42  word "code" in its name as post_code (in 1 function)

      3. label (a.py:5)  score 28
          +28  word "invoice" in a message (line 6, in 1 function)

      Searched 3 functions in 1 file.

      """,
  )
}

test "a message on a web page is quoted without its tags" with scenarios {
  source = """
    def status(n):
        return f"Printer <b>\{n}</b> is offline"
    def printer_offline():
        pass
    """
  expect_answer(
    source,
    `"Printer HP4 is offline"`,
    """
      1. status (a.py:1)  score 145
          +75  quoted message "Printer <b>\{…}</b> is offline" (line 2)
          +14  word "printer" in a message (line 2, in 2 functions)
          +14  word "offline" in a message (line 2, in 2 functions)
          +42  for a quote, to put it above every function without one

      2. printer_offline (a.py:3)  score 42
          +21  word "printer" in its name as printer_offline (in 2 functions)
          +21  word "offline" in its name as printer_offline (in 2 functions)

      Searched 2 functions in 1 file.

      """,
  )
}

test "a message is quoted in pasted JSON" with scenarios {
  source = """
    def shut(s):
        s.send(b"Shop is closed\\nTry later")
    def shop_closed():
        pass
    """
  expect_answer(
    source,
    `{"detail": "Shop is closed\nTry later"}`,
    """
      1. shut (a.py:1)  score 217
         +125  quoted message "Shop is closed Try later" (line 2)
          +22  word "later" in a message (line 2, in 1 function)
          +14  word "shop" in a message (line 2, in 2 functions)
          +14  word "closed" in a message (line 2, in 2 functions)
          +42  for a quote, to put it above every function without one

      2. shop_closed (a.py:3)  score 42
          +21  word "shop" in its name as shop_closed (in 2 functions)
          +21  word "closed" in its name as shop_closed (in 2 functions)

      Searched 2 functions in 1 file.

      """,
  )
}

test "the answer says that a test file was left out" with scenarios {
  files = [
    ("tool/scan.pyw", "def feed():\n    print(\"The tray is jammed\")\n"),
    ("tool/test_connection.py", "def ping():\n    print(\"The tray is jammed\")\n"),
  ]
  stdout = """
    1. feed (scan.pyw:1)  score 128
       +100  quoted message "The tray is jammed" (line 2)
        +14  word "tray" in a message (line 2, in 1 function)
        +14  word "jammed" in a message (line 2, in 1 function)

    Searched 1 function in 1 file.
    Left out 1 test file (see --tests).

    """
  expect_answer_from(files, `"The tray is jammed"`, stdout)
}

table Extra  | path: Str                 | is_test: Bool {
  plain      | "N.py"                    | false
  prefixed   | "test_N.py"               | true
  suffixed   | "deep/N_test.pyw"         | true
  not_python | "test_N.txt"              | false
  in_folder  | "test_N.py.d/a.py"        | false
  hidden     | ".N_test.py"              | false
  installed  | "site-packages/test_N.py" | false
}

type Extras = List<Extra> where it.size <= 6

test "the test files that were left out are counted, and nothing else is" (
  extras: Extras,
  is_broken: Bool,
) with scenarios {
  with_tool(() => {
    for at, extra in extras { write_file("tool/{extra.path.replace("N", "part{at}")}", "") }
    if is_broken { write_file("tool/old.py", "def (") }
    answer = run_command("tool coffee")
    expect answer.exit_code == if is_broken { 1 } else { 0 }
    match extras.count(extra => extra.is_test) {
      0 => expect not answer.stdout.contains("Left out")
      1 => expect answer.stdout.lines().get(2) == "Left out 1 test file (see --tests)."
      count => expect answer.stdout.lines().get(2) == "Left out {count} test files (see --tests)."
    }

    expect not run_command("tool coffee --tests").stdout.contains("Left out")
  })
}

test "if every file is a test, the error says that they were left out" with scenarios {
  with_tool(() => {
    write_file("checks/test_connection.py", "")
    expect run_command("checks a") == CommandResult {
      exit_code: 2,
      stderr: "ticketfinder: checks has no Python file that can be searched\n"
        + "ticketfinder: Left out 1 test file (see --tests).\n",
    }
  })
}

test "a function has one entry of each language, and no other" with scenarios {
  source = """
    TEXTS = \{"en": \{"late": "Your parcel is delayed", "lost": "We mislaid it"}, "fr": \{"late": "Colis en retard", "lost": "Colis perdu"}}
    def one(language):
        return TEXTS[language]["lost"]
    def two(language):
        return TEXTS[language]["late"]
    """
  expect_answer(
    source,
    `"Your parcel is delayed"`,
    """
      1. two (a.py:4)  score 144
         +100  quoted message "Your parcel is delayed" (line 5, from TEXTS.en.late)
          +22  word "parcel" in a message (line 5, in 1 function)
          +22  word "delayed" in a message (line 5, in 1 function)

      Searched 2 functions in 1 file.

      """,
  )
}

test "a message is found in a constant inside another, and in a subclass" with scenarios {
  source = """
    GONE = "That page has moved away"
    ERRORS = \{404: GONE}
    def reply():
        return ERRORS[404]
    class Rule:
        def warn(self):
            print(self.text)
    class Zip(Rule):
        text = "Enter a valid postcode"
    """
  expect_answer(
    source,
    `"That page has moved away" and then "Enter a valid postcode"`,
    """
      1. reply (a.py:3)  score 191
         +125  quoted message "That page has moved away" (line 4, from GONE)
          +22  word "page" in a message (line 4, in 1 function)
          +22  word "moved" in a message (line 4, in 1 function)
          +22  word "away" in a message (line 4, in 1 function)

      2. Rule.warn (a.py:6)  score 166
         +100  quoted message "Enter a valid postcode" (line 7, from Zip.text)
          +22  word "enter" in a message (line 7, in 1 function)
          +22  word "valid" in a message (line 7, in 1 function)
          +22  word "postcode" in a message (line 7, in 1 function)

      Searched 2 functions in 1 file.

      """,
  )
}

test "a frame that names no function is counted, and earns nothing" with scenarios {
  source = """
    def connect():
        print("site-packages")
    """
  ticket = """
    Traceback (most recent call last):
      File "/opt/env/site-packages/mailer/client.py", line 30, in connect
        self.socket.connect(address)
    TimeoutError: timed out

    """
  expect_answer(source, ticket, """
    No function matches this ticket.
    Matched 0 of 1 traceback frame.
    Searched 1 function in 1 file.

    """)
}

test "a frame's file is chosen by its folders, and its function by its line" with scenarios {
  shop = """
    class Cart:
        def save(self):
            pass
    class Basket:
        def save(self):
            pass
    """
  depot = """
    class Crate:
        def save(self):
            pass
    class Pallet:
        def save(self):
            pass
    """
  ticket = """
      File "/opt/app/depot/models.py", line 1, in save
      File "/opt/app/shop/models.py", line 9, in save
      File "models.py", line 3, in save
      File "/opt/env/orm/models.py", line 3, in save
    TimeoutError: timed out

    """
  stdout = """
    1. Basket.save (src/shop/models.py:5)  score 300
       +200  crashed here (traceback, line 9)
       +100  for a crash, to put it above every function without one

    2. Crate.save (src/depot/models.py:2)  score 100
       +100  led to the crash (traceback, line 1)

    Matched 2 of 4 traceback frames.
    Searched 4 functions in 2 files.

    """
  files = [("tool/src/shop/models.py", shop), ("tool/src/depot/models.py", depot)]
  expect_answer_from(files, ticket, stdout)
}

test "each of two joined tracebacks has its crash" with scenarios {
  source = """
    def start(tree):
        return walk(tree)
    def walk(tree):
        return [walk(each) for each in rank(tree)]
    def rank(tree):
        return sorted(tree, key=lambda each: 1 / each)
    """
  ticket = """
    Traceback (most recent call last):
      File "/srv/a.py", line 2, in start
        return walk(tree)
      File "/srv/a.py", line 4, in walk
      File "/srv/a.py", line 4, in walk
      [Previous line repeated 5 more times]
      File "/srv/a.py", line 6, in <lambda>
    ZeroDivisionError: division by zero

    During handling of the above exception, another exception occurred:

    Traceback (most recent call last):
      File "/srv/a.py", line 2, in start
        return walk(tree)
    RuntimeError: gave up

    """
  expect_answer(source, ticket, """
    1. start (a.py:1)  score 450
       +200  crashed here (traceback, line 2)
        +30  calls walk (a.py:3)
       +220  for a crash, to put it above every function without one

    2. rank (a.py:5)  score 450
       +200  crashed here (traceback, line 6)
        +30  called by walk (a.py:3)
       +220  for a crash, to put it above every function without one

    3. walk (a.py:3)  score 220
       +100  led to the crash (traceback, line 4)
        +60  called by start (a.py:1)
        +60  calls rank (a.py:5)

    Matched 5 of 5 traceback frames.
    Searched 3 functions in 1 file.

    """)
}

test "a traceback is read through a mail's marks, and its error line is a quote" with scenarios {
  source = """
    def form():
        button("Save order")
    def pay():
        raise Refusal("Declined")
    def save_order():
        pass
    """
  ticket = """
    I click "Save order" and get this\r
    > Traceback (most recent call last):\r
    >   File “/srv/tool/a.py”, line 4, in pay\r
    >     raise Refusal(“Declined”)\r
    > bank.Refusal: Declined\r

    """
  expect_answer(source, ticket, """
    1. pay (a.py:3)  score 414
       +200  crashed here (traceback, line 4)
        +25  quoted message "Declined" (line 4)
        +28  word "declined" in a message (line 4, in 1 function)
        +17  word "refusal" in its code as Refusal (line 4, in 1 function)
       +144  for a crash, to put it above every function without one

    2. form (a.py:1)  score 144
        +50  quoted message "Save order" (line 2)
        +19  word "save" in a message (line 2, in 2 functions)
        +19  word "order" in a message (line 2, in 2 functions)
        +56  for a quote, to put it above every function without one

    3. save_order (a.py:5)  score 56
        +28  word "save" in its name as save_order (in 2 functions)
        +28  word "order" in its name as save_order (in 2 functions)

    Matched 1 of 1 traceback frame.
    Searched 3 functions in 1 file.

    """)
}

test "an error line is a quote without its traceback" with scenarios {
  source = """
    def pay():
        fail("Declined")
    def declined_value():
        pass
    """
  ticket = """
    All that I kept is
    ValueError: Declined

    """
  expect_answer(source, ticket, """
    1. pay (a.py:1)  score 93
        +25  quoted message "Declined" (line 2)
        +14  word "declined" in a message (line 2, in 2 functions)
        +54  for a quote, to put it above every function without one

    2. declined_value (a.py:3)  score 54
        +33  word "value" in its name as declined_value (in 1 function)
        +21  word "declined" in its name as declined_value (in 2 functions)

    Searched 2 functions in 1 file.

    """)
}

test "a traceback leads to its crash, and neither its paths nor its value are quotes"
    with scenarios {
  source = """
    def reserve(sku):
        return shelves[sku]
    def place(sku):
        reserve(sku)
    def about():
        print("version")
        print("site-packages")
    """
  ticket = """
    Traceback (most recent call last):
      File "C:\\new\\tool\\stock.py", line 40, in <module>
        place(sku)
      File "C:\\new\\tool\\stock.py", line 14, in place
        reserve(sku)
      File "C:\\new\\tool\\stock.py", line 12, in reserve
        return shelves[sku]
               ~~~~~~~^^^^^
      File "C:\\env\\site-packages\\cache\\store.py", line 77, in __getitem__
        raise KeyError(key)
    KeyError: 'version'

    """
  stdout = """
    1. reserve (stock.py:1)  score 390
       +200  crashed here (traceback, line 12)
        +30  called by place (stock.py:3)
       +160  for a crash, to put it above every function without one

    2. place (stock.py:3)  score 160
       +100  led to the crash (traceback, line 14)
        +60  calls reserve (stock.py:1)

    3. about (stock.py:5)  score 28
        +28  word "version" in a message (line 6, in 1 function)

    Matched 2 of 4 traceback frames.
    Searched 3 functions in 1 file.

    """
  expect_answer_from([("tool/stock.py", source)], ticket, stdout)
}

test "a traceback in a JSON string has its crash" with scenarios {
  source = """
    def split(bill, guests):
        return bill / guests
    def dinner_tips():
        pass
    """
  ticket = """
    The dinner tips are broken
    \{"exc": "Traceback (most recent call last):\\n  File \\"C:\\\\new\\\\a.py\\", line 2, in split\\n    return bill / guests\\nZeroDivisionError: division by zero"}

    """
  stdout = """
    1. split (a.py:1)  score 266
       +200  crashed here (traceback, line 2)
        +66  for a crash, to put it above every function without one

    Matched 1 of 1 traceback frame.
    Searched 2 functions in 1 file.

    """
  expect_answer_from([("tool/a.py", source)], ticket, stdout, command: "tool -n 1")
}

const parcels = """
  def print_label(parcel):
      pass
  def notify_sender(parcel):
      pass
  def delete_recipient(name):
      notify_sender(name)
  def weigh(parcel):
      raise ValueError("The scale is not ready")

  """

test "a signature's words list no function, and the answer says where it starts" with scenarios {
  ticket = """
    The label is blank.

    Kind regards,
    Dana
    If you aren't the recipient, notify the sender and delete this.

    """
  expect_answer(parcels, ticket, """
    1. print_label (a.py:1)  score 49
        +49  word "label" in its name as print_label (in 1 function)

    Searched 4 functions in 1 file.
    Left out the signature, from line 3.

    """)
}

test "the signature's line is given when nothing matches too" with scenarios {
  ticket = "The coffee is cold\r\n-- \r\nDana, Parcel Desk\r\n"
  expect_answer(parcels, ticket, """
    No function matches this ticket.
    Searched 4 functions in 1 file.
    Left out the signature, from line 2.

    """)
}

test "the signature starts at the first sign-off, and takes in older replies" with scenarios {
  ticket = """
    The label is blank, and it says "The scale is not ready"
      THANK YOU!
    Dana

    Did you notify the sender?
    Regards
    Sam

    """
  expect_answer(parcels, ticket, """
    1. weigh (a.py:7)  score 240
       +125  quoted message "The scale is not ready" (line 8)
        +33  word "scale" in a message (line 8, in 1 function)
        +33  word "ready" in a message (line 8, in 1 function)
        +49  for a quote, to put it above every function without one

    2. print_label (a.py:1)  score 49
        +49  word "label" in its name as print_label (in 1 function)

    Searched 4 functions in 1 file.
    Left out the signature, from line 2.

    """)
}

test "a mail that opens with thanks isn't all signature" with scenarios {
  ticket = "\nThanks,\nthe label is still blank.\nthanks\nDana, Label Desk, for each recipient\n"
  expect_answer(parcels, ticket, """
    1. print_label (a.py:1)  score 49
        +49  word "label" in its name as print_label (in 1 function)

    Searched 4 functions in 1 file.
    Left out the signature, from line 4.

    """)
}

test "a line that only looks like a sign-off starts no signature" with scenarios {
  ticket = "> Try again.\n> Regards,\n> Sam\nThanks for that\n---\nThe label is still blank\n"
  expect_answer(parcels, ticket, """
    1. print_label (a.py:1)  score 49
        +49  word "label" in its name as print_label (in 1 function)

    Searched 4 functions in 1 file.

    """)
}

test "the signature's line is the ticket's own, whatever a traceback leaves out" with scenarios {
  ticket = """
    Traceback (most recent call last):
      File "/srv/a.py", line 2, in print_label
        printer.send(parcel)
    TimeoutError: timed out

    Best regards.
    Dana, Parcel Desk

    """
  stdout = """
    1. print_label (a.py:1)  score 220
       +200  crashed here (traceback, line 2)
        +20  for a crash, to put it above every function without one

    Matched 1 of 1 traceback frame.
    Searched 4 functions in 1 file.
    Left out 1 test file (see --tests).
    Left out the signature, from line 6.

    """
  files = [("tool/a.py", parcels), ("tool/test_a.py", "def test_it():\n    pass\n")]
  expect_answer_from(files, ticket, stdout, command: "tool -n 1")
}

test "the signature's line comes last, even after a warning about skipped files" with scenarios {
  with_tool(() => {
    write_file("tool/broken.py", "def (")
    ticket = "\nThe coffee is cold\nRegards\nRefund Desk"
    run = match each(0..3) {
      0 => run_command("tool '{ticket}'")
      1 => run_command("tool", input: "\u{feff}{ticket}")
      else => run_command("tool", input: utf16(ticket, true))
    }

    expect run.exit_code == 1
    expect run.stdout == """
      No function matches this ticket.
      Searched 2 functions in 1 file.
      This answer may be incomplete: 1 file or folder couldn't be searched.
      Left out the signature, from line 3.

      """
  })
}

test "a message that's quoted below the sign-off is first, but earns nothing for its words"
    with scenarios {
  postscript = each(
    `P.S. It says "The scale is not ready"`,
    "> The scale is not ready",
    "ValueError: The scale is not ready",
  )
  expect_answer(
    parcels,
    "The label is blank.\nThanks,\nDana, Parcel Desk\n{postscript}\n",
    """
      1. weigh (a.py:7)  score 174
         +125  quoted message "The scale is not ready" (line 8)
          +49  for a quote, to put it above every function without one

      2. print_label (a.py:1)  score 49
          +49  word "label" in its name as print_label (in 1 function)

      Searched 4 functions in 1 file.
      Left out the signature, from line 2.

      """,
  )
}

test "a crash below the sign-off is first, but its error line gives no words" with scenarios {
  ticket = """
    The label is blank.
    --
    Dana
    Traceback (most recent call last):
      File "/srv/a.py", line 8, in weigh
    TimeoutError: no recipient
    """
  expect_answer(parcels, ticket, """
    1. weigh (a.py:7)  score 249
       +200  crashed here (traceback, line 8)
        +49  for a crash, to put it above every function without one

    2. print_label (a.py:1)  score 49
        +49  word "label" in its name as print_label (in 1 function)

    Matched 1 of 1 traceback frame.
    Searched 4 functions in 1 file.
    Left out the signature, from line 2.

    """)
}

const refusals = """
  class ShopError(Exception):
      message = "Something went wrong"
  class Refused(ShopError):
      message = "The order was refused"
  class Unavailable(Refused):
      message = "That item is sold out"
  def reserve():
      raise Unavailable()
  def item_sold():
      pass

  """

test "a function that raises an exception has that class's message" with scenarios {
  expect_answer(
    refusals,
    `It says "That item is sold out"`,
    """
      1. reserve (a.py:7)  score 195
         +125  quoted message "That item is sold out" (line 8, from Unavailable)
          +14  word "item" in a message (line 8, in 2 functions)
          +14  word "sold" in a message (line 8, in 2 functions)
          +42  for a quote, to put it above every function without one

      2. item_sold (a.py:9)  score 42
          +21  word "item" in its name as item_sold (in 2 functions)
          +21  word "sold" in its name as item_sold (in 2 functions)

      Searched 2 functions in 1 file.

      """,
  )
}

test "a function that raises an exception lacks a parent's message that the class replaces"
    with scenarios {
  expect_answer(
    refusals,
    `It says "The order was refused"`,
    """
      No function matches this ticket.
      Searched 2 functions in 1 file.

      """,
  )
}

test "a word with an ending joins the in or out after it" with scenarios {
  source = """
    def login():
        pass
    def logout():
        pass
    def set_timeout(seconds):
        pass
    def checkout():
        pass

    """
  ticket = "Logging in timed out, and then I was logged out."
  expect_answer(source, ticket, """
    1. login (a.py:1)  score 49
        +49  word "login" in its name (in 1 function)

    2. logout (a.py:3)  score 49
        +49  word "logout" in its name (in 1 function)

    3. set_timeout (a.py:5)  score 49
        +49  word "timeout" in its name as set_timeout (in 1 function)

    Searched 4 functions in 1 file.

    """)
}

const counter = """
  def print_label(parcel):
      pass
  def refund(order):
      print("Please contact customer service for a refund")
  def weigh(parcel):
      print("\\x1b[31mScale is not ready\\x1b[0m")
  def scale_ready():
      pass

  """

test "an error with no text ends its traceback" with scenarios {
  ticket = """
    The parcel label does not print.
      File "/srv/lib/spool.py", line 2, in send
    AssertionError

    Dana
    Team: Customer Service

    """
  expect_answer(counter, ticket, """
    1. print_label (a.py:1)  score 89
        +49  word "label" in its name as print_label (in 1 function)
        +26  word "print" in its name as print_label (in 3 functions)
        +14  word "parcel" in its code (line 1, in 2 functions)

    2. refund (a.py:3)  score 77
        +33  word "customer" in a message (line 4, in 1 function)
        +33  word "service" in a message (line 4, in 1 function)
        +11  word "print" in its code (line 4, in 3 functions)

    3. weigh (a.py:5)  score 25
        +14  word "parcel" in its code (line 5, in 2 functions)
        +11  word "print" in its code (line 6, in 3 functions)

    Matched 0 of 1 traceback frame.
    Searched 4 functions in 1 file.

    """)
}

test "a line of the signature isn't the error of a traceback that's cut short" with scenarios {
  ticket = """
    The label is blank.
      File "/srv/lib/spool.py", line 2, in send

    Regards,
    Team: Customer Service

    """
  expect_answer(counter, ticket, """
    1. print_label (a.py:1)  score 49
        +49  word "label" in its name as print_label (in 1 function)

    Matched 0 of 1 traceback frame.
    Searched 4 functions in 1 file.
    Left out the signature, from line 4.

    """)
}

test "a class's message is found when it's read through an object" with scenarios {
  wording = """
    class Texts:
        LATE = "The parcel is late"
        LOST = "The parcel is lost"
    texts = Texts()

    """
  source = """
    from wording import texts
    def track():
        print(texts.LATE)
    def trace():
        print(texts.LOST)
    def late_parcels():
        pass

    """
  stdout = """
    1. track (a.py:2)  score 182
       +100  quoted message "The parcel is late" (line 3, from Texts.LATE)
        +19  word "late" in a message (line 3, in 2 functions)
        +14  word "parcel" in a message (line 3, in 3 functions)
        +49  for a quote, to put it above every function without one

    2. late_parcels (a.py:6)  score 49
        +28  word "late" in its name as late_parcels (in 2 functions)
        +21  word "parcel" in its name as late_parcels (in 3 functions)

    3. trace (a.py:4)  score 14
        +14  word "parcel" in a message (line 5, in 3 functions)

    Searched 3 functions in 2 files.

    """
  files = [("tool/a.py", source), ("tool/wording.py", wording)]
  expect_answer_from(files, `It says "The parcel is late"`, stdout)
}

test "a message in a JSON log is a quote with its colors" with scenarios {
  ticket = `{"log":"\u001b[31mScale is not ready\u001b[0m\n"}`
  expect_answer(counter, ticket, """
    1. weigh (a.py:5)  score 210
       +100  quoted message "Scale is not ready" (line 6)
        +22  word "scale" in a message (line 6, in 2 functions)
        +22  word "ready" in a message (line 6, in 2 functions)
        +66  for a quote, to put it above every function without one

    2. scale_ready (a.py:7)  score 66
        +33  word "scale" in its name as scale_ready (in 2 functions)
        +33  word "ready" in its name as scale_ready (in 2 functions)

    Searched 4 functions in 1 file.

    """)
}

test "a colored traceback has its crash" with scenarios {
  ticket = """
    Traceback (most recent call last):
      File \u{1b}[35m"/srv/a.py"\u{1b}[0m, line \u{1b}[35m2\u{1b}[0m, in \u{1b}[35mprint_label\u{1b}[0m
        \u{1b}[1;31mrefund(parcel)\u{1b}[0m
    \u{1b}[1;35mOSError\u{1b}[0m: \u{1b}[35mScale is not ready\u{1b}[0m

    """
  expect_answer(counter, ticket, """
    1. print_label (a.py:1)  score 410
       +200  crashed here (traceback, line 2)
       +210  for a crash, to put it above every function without one

    2. weigh (a.py:5)  score 210
       +100  quoted message "Scale is not ready" (line 6)
        +22  word "scale" in a message (line 6, in 2 functions)
        +22  word "ready" in a message (line 6, in 2 functions)
        +66  for a quote, to put it above every function without one

    3. scale_ready (a.py:7)  score 66
        +33  word "scale" in its name as scale_ready (in 2 functions)
        +33  word "ready" in its name as scale_ready (in 2 functions)

    Matched 1 of 1 traceback frame.
    Searched 4 functions in 1 file.

    """)
}

table Color | code: Str {
  red       | "\u{1b}[31m"
  reset     | "\u{1b}[m"
  bright    | "\u{1b}[1;38;5;208m"
  escaped   | `\u001b[0m`
  capital   | `\u001B[1;35m`
}

const full_ticket = """
  The café's label isn't printing, and logging in says "Scale is not ready"
  \{"log": "File \\"a.py\\", line 2, in print_label\\nAssertionError"}
    File "/srv/a.py", line 4, in refund
      scale_ready()
  OSError: 'service'\r
  Kind regards,
  Team: Customer Service
  """

test "colors make no difference, wherever they are" (colors: List<(u16, Color)>) with scenarios {
  // A color may even land inside an earlier one.
  var chars = full_ticket.char_list()
  for (position, color) in colors {
    at = Int(position) % (chars.size + 1)
    chars = chars[..at] + color.code.char_list() + chars[at..]
  }

  code = each(Color.all).code
  with_files([("tool/a.py", counter)], () => {
    expected = run_command("tool", input: full_ticket)
    expect run_command("tool", input: chars.map(c => "{c}").join("")) == expected
    expect run_command("tool", input: chars.map(c => "{c}{code}").join("")) == expected
  })
}

test "a message that spells out a color is still quoted exactly" with scenarios {
  with_tool(() => {
    write_file("tool/a.py", `def hint(): print(r"Type \u001b[31m for red")`)
    expect run_command(`tool '"Type \u001b[31m for red"'`).stdout.contains("quoted message")
  })
}
