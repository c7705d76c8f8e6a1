// Whole answers to tickets with a traceback or an error line.
import server/scenarios
import ../main { expect_answer, expect_answer_from }
import ../samples { counter }

test "a traceback leads to its crash, and neither its paths nor its value are quotes"
    with scenarios {
  source = """
    def reserve(sku):
        return shelves[sku]
    def place(sku):
        reserve(sku)
    def about():
        print("version")
        print("site-packages")
    """
  ticket = """
    Traceback (most recent call last):
      File "C:\\new\\tool\\stock.py", line 40, in <module>
        place(sku)
      File "C:\\new\\tool\\stock.py", line 14, in place
        reserve(sku)
      File "C:\\new\\tool\\stock.py", line 12, in reserve
        return shelves[sku]
               ~~~~~~~^^^^^
      File "C:\\env\\site-packages\\cache\\store.py", line 77, in __getitem__
        raise KeyError(key)
    KeyError: 'version'

    """
  stdout = """
    1. reserve (stock.py:1)  score 390
       +200  crashed here (traceback, line 12)
        +30  called by place (stock.py:3)
       +160  for a crash, to put it above every function without one

    2. place (stock.py:3)  score 160
       +100  led to the crash (traceback, line 14)
        +60  calls reserve (stock.py:1)

    3. about (stock.py:5)  score 28
        +28  word "version" in a message (line 6, in 1 function)

    Matched 2 of 4 traceback frames.
    Searched 3 functions in 1 file.

    """
  expect_answer_from([("tool/stock.py", source)], ticket, stdout)
}

test "a frame that names no function is counted, and earns nothing" with scenarios {
  source = """
    def connect():
        print("site-packages")
    """
  ticket = """
    Traceback (most recent call last):
      File "/opt/env/site-packages/mailer/client.py", line 30, in connect
        self.socket.connect(address)
    TimeoutError: timed out

    """
  expect_answer(source, ticket, """
    No function matches this ticket.
    Matched 0 of 1 traceback frame.
    Searched 1 function in 1 file.

    """)
}

test "a frame's file is chosen by its folders, and its function by its line" with scenarios {
  shop = """
    class Cart:
        def save(self):
            pass
    class Basket:
        def save(self):
            pass
    """
  depot = """
    class Crate:
        def save(self):
            pass
    class Pallet:
        def save(self):
            pass
    """
  ticket = """
      File "/opt/app/depot/models.py", line 1, in save
      File "/opt/app/shop/models.py", line 9, in save
      File "models.py", line 3, in save
      File "/opt/env/orm/models.py", line 3, in save
    TimeoutError: timed out

    """
  stdout = """
    1. Basket.save (src/shop/models.py:5)  score 300
       +200  crashed here (traceback, line 9)
       +100  for a crash, to put it above every function without one

    2. Crate.save (src/depot/models.py:2)  score 100
       +100  led to the crash (traceback, line 1)

    Matched 2 of 4 traceback frames.
    Searched 4 functions in 2 files.

    """
  files = [("tool/src/shop/models.py", shop), ("tool/src/depot/models.py", depot)]
  expect_answer_from(files, ticket, stdout)
}

test "each of two joined tracebacks has its crash" with scenarios {
  source = """
    def start(tree):
        return walk(tree)
    def walk(tree):
        return [walk(each) for each in rank(tree)]
    def rank(tree):
        return sorted(tree, key=lambda each: 1 / each)
    """
  ticket = """
    Traceback (most recent call last):
      File "/srv/a.py", line 2, in start
        return walk(tree)
      File "/srv/a.py", line 4, in walk
      File "/srv/a.py", line 4, in walk
      [Previous line repeated 5 more times]
      File "/srv/a.py", line 6, in <lambda>
    ZeroDivisionError: division by zero

    During handling of the above exception, another exception occurred:

    Traceback (most recent call last):
      File "/srv/a.py", line 2, in start
        return walk(tree)
    RuntimeError: gave up

    """
  expect_answer(source, ticket, """
    1. start (a.py:1)  score 450
       +200  crashed here (traceback, line 2)
        +30  calls walk (a.py:3)
       +220  for a crash, to put it above every function without one

    2. rank (a.py:5)  score 450
       +200  crashed here (traceback, line 6)
        +30  called by walk (a.py:3)
       +220  for a crash, to put it above every function without one

    3. walk (a.py:3)  score 220
       +100  led to the crash (traceback, line 4)
        +60  called by start (a.py:1)
        +60  calls rank (a.py:5)

    Matched 5 of 5 traceback frames.
    Searched 3 functions in 1 file.

    """)
}

test "a traceback is read through a mail's marks, and its error line is a quote" with scenarios {
  source = """
    def form():
        button("Save order")
    def pay():
        raise Refusal("Declined")
    def save_order():
        pass
    """
  ticket = """
    I click "Save order" and get this\r
    > Traceback (most recent call last):\r
    >   File “/srv/tool/a.py”, line 4, in pay\r
    >     raise Refusal(“Declined”)\r
    > bank.Refusal: Declined\r

    """
  expect_answer(source, ticket, """
    1. pay (a.py:3)  score 414
       +200  crashed here (traceback, line 4)
        +25  quoted message "Declined" (line 4)
        +28  word "declined" in a message (line 4, in 1 function)
        +17  word "refusal" in its code as Refusal (line 4, in 1 function)
       +144  for a crash, to put it above every function without one

    2. form (a.py:1)  score 144
        +50  quoted message "Save order" (line 2)
        +19  word "save" in a message (line 2, in 2 functions)
        +19  word "order" in a message (line 2, in 2 functions)
        +56  for a quote, to put it above every function without one

    3. save_order (a.py:5)  score 56
        +28  word "save" in its name as save_order (in 2 functions)
        +28  word "order" in its name as save_order (in 2 functions)

    Matched 1 of 1 traceback frame.
    Searched 3 functions in 1 file.

    """)
}

test "a traceback in a JSON string has its crash" with scenarios {
  source = """
    def split(bill, guests):
        return bill / guests
    def dinner_tips():
        pass
    """
  ticket = """
    The dinner tips are broken
    \{"exc": "Traceback (most recent call last):\\n  File \\"C:\\\\new\\\\a.py\\", line 2, in split\\n    return bill / guests\\nZeroDivisionError: division by zero"}

    """
  stdout = """
    1. split (a.py:1)  score 266
       +200  crashed here (traceback, line 2)
        +66  for a crash, to put it above every function without one

    Matched 1 of 1 traceback frame.
    Searched 2 functions in 1 file.

    """
  expect_answer_from([("tool/a.py", source)], ticket, stdout, command: "tool -n 1")
}

test "an error line is a quote without its traceback" with scenarios {
  source = """
    def pay():
        fail("Declined")
    def declined_value():
        pass
    """
  ticket = """
    All that I kept is
    ValueError: Declined

    """
  expect_answer(source, ticket, """
    1. pay (a.py:1)  score 93
        +25  quoted message "Declined" (line 2)
        +14  word "declined" in a message (line 2, in 2 functions)
        +54  for a quote, to put it above every function without one

    2. declined_value (a.py:3)  score 54
        +33  word "value" in its name as declined_value (in 1 function)
        +21  word "declined" in its name as declined_value (in 2 functions)

    Searched 2 functions in 1 file.

    """)
}

test "an error with no text ends its traceback" with scenarios {
  ticket = """
    The parcel label does not print.
      File "/srv/lib/spool.py", line 2, in send
    AssertionError

    Dana
    Team: Customer Service

    """
  expect_answer(counter, ticket, """
    1. print_label (a.py:1)  score 89
        +49  word "label" in its name as print_label (in 1 function)
        +26  word "print" in its name as print_label (in 3 functions)
        +14  word "parcel" in its code (line 1, in 2 functions)

    2. refund (a.py:3)  score 77
        +33  word "customer" in a message (line 4, in 1 function)
        +33  word "service" in a message (line 4, in 1 function)
        +11  word "print" in its code (line 4, in 3 functions)

    3. weigh (a.py:5)  score 25
        +14  word "parcel" in its code (line 5, in 2 functions)
        +11  word "print" in its code (line 6, in 3 functions)

    Matched 0 of 1 traceback frame.
    Searched 4 functions in 1 file.

    """)
}
