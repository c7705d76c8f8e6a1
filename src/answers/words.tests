// Whole answers to tickets that share words with the source.
import server/scenarios { CommandResult, run_command, write_file }
import ../main { expect_answer, expect_answer_from, with_tool }

test "a ticket with no matching words gets an empty answer" with scenarios {
  with_tool(() => {
    stdout = "No function matches this ticket.\nSearched 2 functions in 1 file.\n"
    for input in ["The coffee is not hot", "", "?!"] {
      expect run_command("tool", input: input) == CommandResult { stdout }
    }
  })
}

test "an abbreviation is matched, with the comment that it was learned from" with scenarios {
  with_tool(() => {
    write_file("tool/limits.py", "MAX_QTY = 9  # the largest quantity")
    write_file("tool/stock.py", "def set_qty(): pass")
    expect run_command("tool quantities").stdout == """
      1. set_qty (stock.py:1)  score 34
          +34  word "quantities" in its name as set_qty (in 1 function), short for "quantity" by limits.py:1

      Searched 3 functions in 3 files.

      """
  })
}

test "a word with an ending joins the in or out after it" with scenarios {
  source = """
    def login():
        pass
    def logout():
        pass
    def set_timeout(seconds):
        pass
    def checkout():
        pass

    """
  ticket = "Logging in timed out, and then I was logged out."
  expect_answer(source, ticket, """
    1. login (a.py:1)  score 49
        +49  word "login" in its name (in 1 function)

    2. logout (a.py:3)  score 49
        +49  word "logout" in its name (in 1 function)

    3. set_timeout (a.py:5)  score 49
        +49  word "timeout" in its name as set_timeout (in 1 function)

    Searched 4 functions in 1 file.

    """)
}

test "a function is listed for a call, with the link that it came by" with scenarios {
  with_tool(() => {
    write_file("tool/menu.py", "from billing import *\ndef undo(): refund()\ndef drop(): refund()")
    expect run_command("tool voiding -n 2").stdout == """
      1. refund (billing.py:5)  score 29
          +29  word "voiding" in a comment as voids (line 6, in 1 function)

      2. undo (menu.py:2)  score 4
           +4  calls refund (billing.py:5), divided among 2 callers

      Searched 4 functions in 2 files.

      """
  })
}

test "a helper's share of each caller's words is divided among its callers" with scenarios {
  source = """
    def reserve(qty):
        # Checks the quantity first.
        audit(qty)
    def set_qty():
        audit(0)
    def audit(entry):
        pass
    """
  stdout = """
    1. set_qty (stock.py:4)  score 22
        +22  word "quantity" in its name as set_qty (in 2 functions), short for "quantity" by stock.py:2

    2. reserve (stock.py:1)  score 17
        +17  word "quantity" in a comment (line 2, in 2 functions)

    3. audit (stock.py:6)  score 5
         +3  called by set_qty (stock.py:4), divided among 2 callers
         +2  called by reserve (stock.py:1), divided among 2 callers

    Searched 3 functions in 1 file.

    """
  expect_answer_from([("tool/stock.py", source)], "The quantity is wrong", stdout)
}

test "a plain pair also matches a name that has it with an ending" with scenarios {
  source = """
    def login():
        pass
    def is_logged_in():
        pass
    """
  stdout = """
    1. is_logged_in (a.py:3)  score 66
        +33  word "log" in its name as is_logged_in (in 1 function)
        +33  word "loggedin" in its name as is_logged_in (in 1 function)

    2. login (a.py:1)  score 33
        +33  word "login" in its name (in 1 function)

    Searched 2 functions in 1 file.

    """
  expect_answer(source, "I cannot log in", stdout)
}
