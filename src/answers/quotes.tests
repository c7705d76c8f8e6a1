// Whole answers to tickets that quote a message.
import server/scenarios { run_command, write_file }
import ../main { expect_answer, with_tool }

test "a quoted message comes first, with the points that put it there" with scenarios {
  with_tool(() => {
    expect run_command("tool", input: `Voiding a refund says "is offline"`).stdout == """
      1. print_invoice (billing.py:1)  score 125
          +50  quoted message "The printer is offline" (line 3)
          +22  word "offline" in a message (line 3, in 1 function)
          +53  for a quote, to put it above every function without one

      2. refund (billing.py:5)  score 53
          +33  word "refund" in its name (in 1 function)
          +20  word "voiding" in a comment as voids (line 6, in 1 function)

      Searched 2 functions in 1 file.

      """
  })
}

test "a quote's points cross a call, but its lead doesn't" with scenarios {
  with_tool(() => {
    write_file("tool/card.py", "NO = 'Not now'\ndef charge(): log(NO)\ndef pay(): charge()")
    expect run_command("tool", input: `It says "not now"`).stdout == """
      1. charge (card.py:2)  score 65
          +50  quoted message "Not now" (line 2, from NO)
          +15  for a quote, to put it above every function without one

      2. pay (card.py:3)  score 15
          +15  calls charge (card.py:2)

      Searched 4 functions in 2 files.

      """
  })
}

test "a time in a quote doesn't make a false one" with scenarios {
  source = """
    def label(u, n):
        return f"\{u} order \{n}"
    def pay():
        print("Declined")
    def declined_order():
        pass
    """
  expect_answer(
    source,
    `"At 10:30 my order says 'Declined'"`,
    """
      1. pay (a.py:3)  score 100
          +25  quoted message "Declined" (line 4)
          +19  word "declined" in a message (line 4, in 2 functions)
          +56  for a quote, to put it above every function without one

      2. declined_order (a.py:5)  score 56
          +28  word "order" in its name as declined_order (in 2 functions)
          +28  word "declined" in its name as declined_order (in 2 functions)

      3. label (a.py:1)  score 19
          +19  word "order" in a message (line 2, in 2 functions)

      Searched 3 functions in 1 file.

      """,
  )
}

test "a quoted button doesn't hide a pasted message" with scenarios {
  source = """
    def form():
        button("Save order")
    def pay():
        print("The card was declined")
    def card_declined():
        pass
    """
  expect_answer(
    source,
    `I click "Save order" and get: The card was declined`,
    """
      1. pay (a.py:3)  score 194
         +100  quoted message "The card was declined" (line 4)
          +19  word "card" in a message (line 4, in 2 functions)
          +19  word "declined" in a message (line 4, in 2 functions)
          +56  for a quote, to put it above every function without one

      2. form (a.py:1)  score 162
          +50  quoted message "Save order" (line 2)
          +28  word "save" in a message (line 2, in 1 function)
          +28  word "order" in a message (line 2, in 1 function)
          +56  for a quote, to put it above every function without one

      3. card_declined (a.py:5)  score 56
          +28  word "card" in its name as card_declined (in 2 functions)
          +28  word "declined" in its name as card_declined (in 2 functions)

      Searched 3 functions in 1 file.

      """,
  )
}

test "a short message with a short value is a quote" with scenarios {
  source = """
    def check(f):
        print(f"Missing \{f}")
    def post_code():
        pass
    def label(n):
        return f"Invoice \{n}"
    """
  expect_answer(
    source,
    `It says "Missing post code", and Ann adds "Invoice total is wrong"`,
    """
      1. check (a.py:1)  score 137
          +25  quoted message "Missing \{…}" (line 2)
          +28  word "missing" in a message (line 2, in 1 function)
          +84  for a quote, to put it above every function without one

      2. post_code (a.py:3)  score 84
          +42  word "post" in its name as post_code (in 1 function)
          +42  word "code" in its name as post_code (in 1 function)

      3. label (a.py:5)  score 28
          +28  word "invoice" in a message (line 6, in 1 function)

      Searched 3 functions in 1 file.

      """,
  )
}

test "a message on a web page is quoted without its tags" with scenarios {
  source = """
    def status(n):
        return f"Printer <b>\{n}</b> is offline"
    def printer_offline():
        pass
    """
  expect_answer(
    source,
    `"Printer HP4 is offline"`,
    """
      1. status (a.py:1)  score 145
          +75  quoted message "Printer <b>\{…}</b> is offline" (line 2)
          +14  word "printer" in a message (line 2, in 2 functions)
          +14  word "offline" in a message (line 2, in 2 functions)
          +42  for a quote, to put it above every function without one

      2. printer_offline (a.py:3)  score 42
          +21  word "printer" in its name as printer_offline (in 2 functions)
          +21  word "offline" in its name as printer_offline (in 2 functions)

      Searched 2 functions in 1 file.

      """,
  )
}

test "a message is quoted in pasted JSON" with scenarios {
  source = """
    def shut(s):
        s.send(b"Shop is closed\\nTry later")
    def shop_closed():
        pass
    """
  expect_answer(
    source,
    `{"detail": "Shop is closed\nTry later"}`,
    """
      1. shut (a.py:1)  score 217
         +125  quoted message "Shop is closed Try later" (line 2)
          +22  word "later" in a message (line 2, in 1 function)
          +14  word "shop" in a message (line 2, in 2 functions)
          +14  word "closed" in a message (line 2, in 2 functions)
          +42  for a quote, to put it above every function without one

      2. shop_closed (a.py:3)  score 42
          +21  word "shop" in its name as shop_closed (in 2 functions)
          +21  word "closed" in its name as shop_closed (in 2 functions)

      Searched 2 functions in 1 file.

      """,
  )
}
