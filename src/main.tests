// These tests run the real main, with the real Python, on a simulated disk. They try its options,
// its input and the files that it searches. Those in answers/ try the ranking in the same way.
import file_details
import server/scenarios { CommandResult, run_command, write_file }

// Runs the scene on a disk that has these paths and sources.
pub fn with_files(files: [(Str, Str)], scene: fn()) {
  on_disk = files.map(((path, source)) => (path, source.bytes))
  scenarios.run(main, autostart: false, files: on_disk, scene)
}

const billing = """
  def print_invoice(invoice):
      if not printer.ready:
          raise OSError("The printer is offline")

  def refund(order):
      pass  # Voids the invoice.
  """

pub fn with_tool(scene: fn()) { with_files([("tool/billing.py", billing)], scene) }

pub fn expect_answer_from(files: [(Str, Str)], ticket: Str, stdout: Str, command: Str = "tool") {
  with_files(files, () => {
    expect run_command(command, input: ticket) == CommandResult { stdout }
  })
}

pub fn expect_answer(source: Str, ticket: Str, stdout: Str) {
  expect_answer_from([("tool/a.py", source)], ticket, stdout)
}

pub fn utf16(text: Str, is_little_endian: Bool) -> List<u8> {
  var bytes = List<u8>()
  for unit in "\u{feff}{text}".to_utf16() {
    if is_little_endian { bytes.put_le16(unit) } else { bytes.put_be16(unit) }
  }

  bytes
}

const voiding_answer = """
  1. refund (billing.py:5)  score 33
      +20  word "voiding" in a comment as voids (line 6, in 1 function)
      +13  word "invoices" in a comment as invoice (line 6, in 2 functions)

  2. print_invoice (billing.py:1)  score 21
      +21  word "invoices" in its name as print_invoice (in 2 functions)

  Searched 2 functions in 1 file.

  """

test "a ticket is an argument or standard input, and the source a folder or a file" with scenarios {
  with_tool(() => {
    expected = CommandResult { stdout: voiding_answer }
    expect run_command("tool 'Voiding invoices is slow'") == expected
    expect run_command("tool", input: "Voiding\ninvoices") == expected
    expect run_command("tool/billing.py 'voiding invoices'") == expected
    expect not run_command("tool 'voiding invoices' -n 1").stdout.contains("2. ")
  })
}

test "five functions are listed, unless more are asked for" with scenarios {
  with_tool(() => {
    for at in 0..8 { write_file("tool/part{at}.py", "def coffee(): pass") }
    expect run_command("tool coffee").stdout.count("  score ") == 5
    expect run_command("tool coffee -n 7").stdout.count("  score ") == 7
  })
}

test "a ticket may be in UTF-16, as Windows saves it" with scenarios {
  with_tool(() => {
    expect run_command("tool", input: utf16("Voiding invoices", true)).stdout == voiding_answer
  })
}

test "a ticket gets the same answer in each encoding" with scenarios {
  with_tool(() => {
    write_file("tool/menu.py", `def order(): log("Café’s œufs: zéro")`)
    ticket = "It says “Café’s œufs: zéro”"
    input = each(
      concat(["\u{feff}{ticket}"]),
      utf16(ticket, true),
      utf16(ticket, false),
      concat([
        "It says ",
        [0x93],
        "Caf",
        [0xe9, 0x92],
        "s ",
        [0x9c],
        "ufs: z",
        [0xe9],
        "ro",
        [0x94],
      ]),
      concat([ticket, [0xff]]),
    )
    expected = run_command("tool", input: ticket)
    expect expected.stdout.contains("+75  quoted message")
    expect run_command("tool", input: input) == expected
    if not input.has(0) {
      expect run_command("tool '{system.decode_file_name(input)}'") == expected
    }
  })
}

test "a file that can't be parsed is named, and the rest are searched" with scenarios {
  with_tool(() => {
    write_file("tool/old.py", "def coffee(:\n")
    expect run_command("tool coffee") == CommandResult {
      exit_code: 1,
      stdout: "No function matches this ticket.\nSearched 2 functions in 1 file.\n"
        + "This answer may be incomplete: 1 file or folder couldn't be searched.\n",
      stderr: "ticketfinder: skipped old.py: line 1: invalid syntax\n",
    }
  })
}

test "a function is still listed beside a file that can't be parsed" with scenarios {
  files = [("tool/a.py", "def refund(order):\n    pass\n"), ("tool/old.py", "def refund_all(:\n")]
  stdout = """
    1. refund (a.py:1)  score 21
        +21  word "refund" in its name (in 1 function)

    Searched 1 function in 1 file.
    This answer may be incomplete: 1 file or folder couldn't be searched.

    """
  stderr = "ticketfinder: skipped old.py: line 1: invalid syntax\n"
  with_files(files, () => {
    expect run_command("tool 'Where is my refund?'")
      == CommandResult { exit_code: 1, stdout, stderr }
  })
}

test "each file and folder that can't be read is named, and the rest are searched" with scenarios {
  with_tool(() => {
    write_file("tool/payroll.py", "def void(): pass")
    write_file("tool/private/keys.py", "def void(): pass")
    file_details.chmod("tool/payroll.py", 0)
    file_details.chmod("tool/private", 0)
    expect run_command("tool 'voiding invoices'") == CommandResult {
      exit_code: 1,
      stdout: voiding_answer
        + "This answer may be incomplete: 2 files or folders couldn't be searched.\n",
      stderr: "ticketfinder: skipped private: access is denied\n"
        + "ticketfinder: skipped payroll.py: access is denied\n",
    }
  })
}

test "a skipped file is named even if nothing is left to search" with scenarios {
  with_tool(() => {
    write_file("old/a.py", "def coffee(:\n")
    source = each("old", "old/a.py")
    expect run_command("{source} coffee") == CommandResult {
      exit_code: 2,
      stderr: "ticketfinder: skipped a.py: line 1: invalid syntax\n"
        + "ticketfinder: {source} has no Python file that can be searched\n",
    }
  })
}

test "with nothing to search there's no answer" with scenarios {
  with_tool(() => {
    write_file("docs/a.txt", "")
    expect run_command("docs a") == CommandResult {
      exit_code: 2,
      stderr: "ticketfinder: docs has no Python file that can be searched\n",
    }

    expect run_command("gone a")
      == CommandResult { exit_code: 2, stderr: "ticketfinder: \"gone\": no such file or folder\n" }
    expect run_command("tool a -n 0").exit_code == 2
  })
}

test "a file's name can't steer the terminal" with scenarios {
  with_tool(() => {
    write_file("tool/\u{1b}[2J.py", "def coffee(): pass")
    expect run_command("tool coffee").stdout.starts_with("1. coffee (\u{fffd}[2J.py:1)")
  })
}

test "tests, hidden files and installed packages are left out" with scenarios {
  with_tool(() => {
    for name in ["test_a.py", ".git/a.py", "._a.py", "env/site-packages/a.py", "a.txt"] {
      write_file("tool/{name}", "def coffee(): pass")
    }

    expect run_command("tool coffee").stdout
      .ends_with("Searched 2 functions in 1 file.\nLeft out 1 test file (see --tests).\n")
    expect run_command("tool coffee --tests").stdout.ends_with("Searched 3 functions in 2 files.\n")
  })
}

test "asking for tests brings in no hidden folder or virtual environment" with scenarios {
  files = [
    ("tool/a.py", "def refund():\n    pass\n"),
    ("tool/test_a.py", "def test_refund():\n    pass\n"),
    ("tool/.old/a.py", "def refund():\n    pass\n"),
    ("tool/env/pyvenv.cfg", ""),
    ("tool/env/b.py", "def refund():\n    pass\n"),
  ]
  stdout = """
    1. refund (a.py:1)  score 21
        +21  word "refund" in its name (in 2 functions)

    2. test_refund (test_a.py:1)  score 21
        +21  word "refund" in its name as test_refund (in 2 functions)

    Searched 2 functions in 2 files.

    """
  expect_answer_from(files, "", stdout, command: "tool refund --tests")
}

test "the answer says that a test file was left out" with scenarios {
  files = [
    ("tool/scan.pyw", "def feed():\n    print(\"The tray is jammed\")\n"),
    ("tool/test_connection.py", "def ping():\n    print(\"The tray is jammed\")\n"),
  ]
  stdout = """
    1. feed (scan.pyw:1)  score 128
       +100  quoted message "The tray is jammed" (line 2)
        +14  word "tray" in a message (line 2, in 1 function)
        +14  word "jammed" in a message (line 2, in 1 function)

    Searched 1 function in 1 file.
    Left out 1 test file (see --tests).

    """
  expect_answer_from(files, `"The tray is jammed"`, stdout)
}

table Extra  | path: Str                 | is_test: Bool {
  plain      | "N.py"                    | false
  prefixed   | "test_N.py"               | true
  suffixed   | "deep/N_test.pyw"         | true
  not_python | "test_N.txt"              | false
  in_folder  | "test_N.py.d/a.py"        | false
  hidden     | ".N_test.py"              | false
  installed  | "site-packages/test_N.py" | false
}

type Extras = List<Extra> where it.size <= 6

test "the test files that were left out are counted, and nothing else is" (
  extras: Extras,
  is_broken: Bool,
) with scenarios {
  with_tool(() => {
    for at, extra in extras { write_file("tool/{extra.path.replace("N", "part{at}")}", "") }
    if is_broken { write_file("tool/old.py", "def (") }
    answer = run_command("tool coffee")
    expect answer.exit_code == if is_broken { 1 } else { 0 }
    match extras.count(extra => extra.is_test) {
      0 => expect not answer.stdout.contains("Left out")
      1 => expect answer.stdout.lines().get(2) == "Left out 1 test file (see --tests)."
      count => expect answer.stdout.lines().get(2) == "Left out {count} test files (see --tests)."
    }

    expect not run_command("tool coffee --tests").stdout.contains("Left out")
  })
}

test "if every file is a test, the error says that they were left out" with scenarios {
  with_tool(() => {
    write_file("checks/test_connection.py", "")
    expect run_command("checks a") == CommandResult {
      exit_code: 2,
      stderr: "ticketfinder: checks has no Python file that can be searched\n"
        + "ticketfinder: Left out 1 test file (see --tests).\n",
    }
  })
}

test "a test file that matches gives no answer unless it's asked for" with scenarios {
  with_files([("tool/test_a.py", "def test_refund():\n    pass\n")], () => {
    run = run_command("tool refund")
    expect run.exit_code == 2 and run.stdout == "" and run.stderr.contains("--tests")
  })
}
