// Whole answers to tickets that share words with the source.
import server/scenarios { CommandResult, run_command, write_file }
import ../main { expect_answer, with_tool }

test "a ticket with no matching words gets an empty answer" with scenarios {
  with_tool(() => {
    stdout = "No function matches this ticket.\nSearched 2 functions in 1 file.\n"
    for input in ["The coffee is not hot", "", "?!"] {
      expect run_command("tool", input: input) == CommandResult { stdout }
    }
  })
}

test "an abbreviation is matched, with the comment that it was learned from" with scenarios {
  with_tool(() => {
    write_file("tool/limits.py", "MAX_QTY = 9  # the largest quantity")
    write_file("tool/stock.py", "def set_qty(): pass")
    expect run_command("tool quantities").stdout == """
      1. set_qty (stock.py:1)  score 34
          +34  word "quantities" in its name as set_qty (in 1 function), short for "quantity" by limits.py:1

      Searched 3 functions in 3 files.

      """
  })
}

test "a word with an ending joins the in or out after it" with scenarios {
  source = """
    def login():
        pass
    def logout():
        pass
    def set_timeout(seconds):
        pass
    def checkout():
        pass

    """
  ticket = "Logging in timed out, and then I was logged out."
  expect_answer(source, ticket, """
    1. login (a.py:1)  score 49
        +49  word "login" in its name (in 1 function)

    2. logout (a.py:3)  score 49
        +49  word "logout" in its name (in 1 function)

    3. set_timeout (a.py:5)  score 49
        +49  word "timeout" in its name as set_timeout (in 1 function)

    Searched 4 functions in 1 file.

    """)
}

test "a function is listed for a call, with the link that it came by" with scenarios {
  with_tool(() => {
    write_file("tool/menu.py", "from billing import *\ndef undo(): refund()\ndef drop(): refund()")
    expect run_command("tool voiding -n 2").stdout == """
      1. refund (billing.py:5)  score 29
          +29  word "voiding" in a comment as voids (line 6, in 1 function)

      2. undo (menu.py:2)  score 4
           +4  calls refund (billing.py:5), divided among 2 callers

      Searched 4 functions in 2 files.

      """
  })
}
