// Whole answers to tickets with a terminal's colors.
import server/scenarios { run_command, write_file }
import ../main { expect_answer, with_files, with_tool }
import ../samples { counter }

test "a message in a JSON log is a quote with its colors" with scenarios {
  ticket = `{"log":"\u001b[31mScale is not ready\u001b[0m\n"}`
  expect_answer(counter, ticket, """
    1. weigh (a.py:5)  score 210
       +100  quoted message "Scale is not ready" (line 6)
        +22  word "scale" in a message (line 6, in 2 functions)
        +22  word "ready" in a message (line 6, in 2 functions)
        +66  for a quote, to put it above every function without one

    2. scale_ready (a.py:7)  score 66
        +33  word "scale" in its name as scale_ready (in 2 functions)
        +33  word "ready" in its name as scale_ready (in 2 functions)

    Searched 4 functions in 1 file.

    """)
}

test "a colored traceback has its crash" with scenarios {
  ticket = """
    Traceback (most recent call last):
      File \u{1b}[35m"/srv/a.py"\u{1b}[0m, line \u{1b}[35m2\u{1b}[0m, in \u{1b}[35mprint_label\u{1b}[0m
        \u{1b}[1;31mrefund(parcel)\u{1b}[0m
    \u{1b}[1;35mOSError\u{1b}[0m: \u{1b}[35mScale is not ready\u{1b}[0m

    """
  expect_answer(counter, ticket, """
    1. print_label (a.py:1)  score 410
       +200  crashed here (traceback, line 2)
       +210  for a crash, to put it above every function without one

    2. weigh (a.py:5)  score 210
       +100  quoted message "Scale is not ready" (line 6)
        +22  word "scale" in a message (line 6, in 2 functions)
        +22  word "ready" in a message (line 6, in 2 functions)
        +66  for a quote, to put it above every function without one

    3. scale_ready (a.py:7)  score 66
        +33  word "scale" in its name as scale_ready (in 2 functions)
        +33  word "ready" in its name as scale_ready (in 2 functions)

    Matched 1 of 1 traceback frame.
    Searched 4 functions in 1 file.

    """)
}

table Color | code: Str {
  red       | "\u{1b}[31m"
  reset     | "\u{1b}[m"
  bright    | "\u{1b}[1;38;5;208m"
  escaped   | `\u001b[0m`
  capital   | `\u001B[1;35m`
}

const full_ticket = """
  The café's label isn't printing, and logging in says "Scale is not ready"
  \{"log": "File \\"a.py\\", line 2, in print_label\\nAssertionError"}
    File "/srv/a.py", line 4, in refund
      scale_ready()
  OSError: 'service'\r
  Kind regards,
  Team: Customer Service
  """

test "colors make no difference, wherever they are" (colors: List<(u16, Color)>) with scenarios {
  // A color may even land inside an earlier one.
  var chars = full_ticket.char_list()
  for (position, color) in colors {
    at = Int(position) % (chars.size + 1)
    chars = chars[..at] + color.code.char_list() + chars[at..]
  }

  code = each(Color.all).code
  with_files([("tool/a.py", counter)], () => {
    expected = run_command("tool", input: full_ticket)
    expect run_command("tool", input: chars.map(c => "{c}").join("")) == expected
    expect run_command("tool", input: chars.map(c => "{c}{code}").join("")) == expected
  })
}

test "a message that spells out a color is still quoted exactly" with scenarios {
  with_tool(() => {
    write_file("tool/a.py", `def hint(): print(r"Type \u001b[31m for red")`)
    expect run_command(`tool '"Type \u001b[31m for red"'`).stdout.contains("quoted message")
  })
}
