// Whole answers for messages that are kept in a constant, an object or an exception.
import server/scenarios { run_command, write_file }
import ../main { expect_answer, expect_answer_from, with_tool }

test "a function has one entry of each language, and no other" with scenarios {
  source = """
    TEXTS = \{"en": \{"late": "Your parcel is delayed", "lost": "We mislaid it"}, "fr": \{"late": "Colis en retard", "lost": "Colis perdu"}}
    def one(language):
        return TEXTS[language]["lost"]
    def two(language):
        return TEXTS[language]["late"]
    """
  expect_answer(
    source,
    `"Your parcel is delayed"`,
    """
      1. two (a.py:4)  score 144
         +100  quoted message "Your parcel is delayed" (line 5, from TEXTS.en.late)
          +22  word "parcel" in a message (line 5, in 1 function)
          +22  word "delayed" in a message (line 5, in 1 function)

      Searched 2 functions in 1 file.

      """,
  )
}

test "a message is found in a constant inside another, and in a subclass" with scenarios {
  source = """
    GONE = "That page has moved away"
    ERRORS = \{404: GONE}
    def reply():
        return ERRORS[404]
    class Rule:
        def warn(self):
            print(self.text)
    class Zip(Rule):
        text = "Enter a valid postcode"
    """
  expect_answer(
    source,
    `"That page has moved away" and then "Enter a valid postcode"`,
    """
      1. reply (a.py:3)  score 191
         +125  quoted message "That page has moved away" (line 4, from GONE)
          +22  word "page" in a message (line 4, in 1 function)
          +22  word "moved" in a message (line 4, in 1 function)
          +22  word "away" in a message (line 4, in 1 function)

      2. Rule.warn (a.py:6)  score 166
         +100  quoted message "Enter a valid postcode" (line 7, from Zip.text)
          +22  word "enter" in a message (line 7, in 1 function)
          +22  word "valid" in a message (line 7, in 1 function)
          +22  word "postcode" in a message (line 7, in 1 function)

      Searched 2 functions in 1 file.

      """,
  )
}

test "a package that's the source may import from itself by its name" with scenarios {
  with_tool(() => {
    write_file("tool/__init__.py", "NO = 'Not now'")
    write_file("tool/card.py", "from tool import NO\ndef charge(): log(NO)")
    source = each("tool", "tool/", "./tool")
    expect run_command(source, input: `It says "not now"`).stdout.starts_with("1. charge ")
  })
}

test "a class's message is found when it's read through an object" with scenarios {
  wording = """
    class Texts:
        LATE = "The parcel is late"
        LOST = "The parcel is lost"
    texts = Texts()

    """
  source = """
    from wording import texts
    def track():
        print(texts.LATE)
    def trace():
        print(texts.LOST)
    def late_parcels():
        pass

    """
  stdout = """
    1. track (a.py:2)  score 182
       +100  quoted message "The parcel is late" (line 3, from Texts.LATE)
        +19  word "late" in a message (line 3, in 2 functions)
        +14  word "parcel" in a message (line 3, in 3 functions)
        +49  for a quote, to put it above every function without one

    2. late_parcels (a.py:6)  score 49
        +28  word "late" in its name as late_parcels (in 2 functions)
        +21  word "parcel" in its name as late_parcels (in 3 functions)

    3. trace (a.py:4)  score 14
        +14  word "parcel" in a message (line 5, in 3 functions)

    Searched 3 functions in 2 files.

    """
  files = [("tool/a.py", source), ("tool/wording.py", wording)]
  expect_answer_from(files, `It says "The parcel is late"`, stdout)
}

const refusals = """
  class ShopError(Exception):
      message = "Something went wrong"
  class Refused(ShopError):
      message = "The order was refused"
  class Unavailable(Refused):
      message = "That item is sold out"
  def reserve():
      raise Unavailable()
  def item_sold():
      pass

  """

test "a function that raises an exception has that class's message" with scenarios {
  expect_answer(
    refusals,
    `It says "That item is sold out"`,
    """
      1. reserve (a.py:7)  score 195
         +125  quoted message "That item is sold out" (line 8, from Unavailable)
          +14  word "item" in a message (line 8, in 2 functions)
          +14  word "sold" in a message (line 8, in 2 functions)
          +42  for a quote, to put it above every function without one

      2. item_sold (a.py:9)  score 42
          +21  word "item" in its name as item_sold (in 2 functions)
          +21  word "sold" in its name as item_sold (in 2 functions)

      Searched 2 functions in 1 file.

      """,
  )
}

test "a function that raises an exception lacks a parent's message that the class replaces"
    with scenarios {
  expect_answer(
    refusals,
    `It says "The order was refused"`,
    """
      No function matches this ticket.
      Searched 2 functions in 1 file.

      """,
  )
}

test "a text that an object is made with is quoted from that object" with scenarios {
  source = """
    class Page:
        title = "Untitled"
    page = Page(title="Your orders")
    def show():
        print(page.title)
    def list_orders():
        pass
    """
  stdout = """
    1. show (a.py:4)  score 85
        +50  quoted message "Your orders" (line 5, from page)
        +14  word "orders" in a message (line 5, in 2 functions)
        +21  for a quote, to put it above every function without one

    2. list_orders (a.py:6)  score 21
        +21  word "orders" in its name as list_orders (in 2 functions)

    Searched 2 functions in 1 file.

    """
  expect_answer(source, `It says "Your orders"`, stdout)
}

test "an exception has its second base's message, and not one that it overrides" with scenarios {
  source = """
    class Shop(Exception):
        message = "Something went wrong"
    class Logged(Shop):
        pass
    class Card(Shop):
        message = "The card was declined"
    class Pay(Logged, Card):
        pass
    def charge():
        raise Pay()
    """
  stdout = """
    1. charge (a.py:9)  score 128
       +100  quoted message "The card was declined" (line 10, from Card)
        +14  word "card" in a message (line 10, in 1 function)
        +14  word "declined" in a message (line 10, in 1 function)

    Searched 1 function in 1 file.

    """
  expect_answer(source, `It says "The card was declined", not "Something went wrong"`, stdout)
}
