import ./samples { codebase_of, one_file }

fn learned(source: Str, short: Str) -> Text? {
  Glossary(one_file(source + "\ndef other(): pass")).meaning(short, 0, 0)?.long
}

test "beginnings, outlines and initials are learned" {
  (short, comment, long) = each(
    ("inv", "Look up the invoice", "invoice"),
    ("qty", "The quantity in stock", "quantity"),
    ("msgs", "Resend missing messages", "messages"),
    ("po", "One purchase order each", "purchase order"),
    ("vat", "Value added tax", "value added tax"),
  )
  expect learned("def f(): use({short}_list)  # {comment}", short) == long
  expect learned("def get_{short}():\n  '{comment}'", short) == long
  expect learned("# {comment}\nMAX_{short.upper_ascii()} = 3", short) == long
}

test "an abbreviation in a class's name is learned from its docstring" {
  expect learned("class InvMgr:\n  'Invoice manager'", "inv") == "invoice"
}

test "whole words and chance likenesses aren't learned" {
  (short, comment) = each(
    ("pay", "Run the payroll"),
    ("file", "Check the filename"),
    ("sync", "Start syncing"),
    ("cot", "The customer's account"),
    ("int", "Charge interest"),
    ("it", "Invoice total"),
    ("po", "Print on paper"),
  )
  expect learned("def f(): use({short})  # {comment}", short) is none
}

test "a comment has to be near the name" {
  expect learned("def f():\n  # invoice\n  a()\n  use(inv)", "inv") == "invoice"
  expect learned("def f():\n  # invoice\n  a()\n  b()\n  use(inv)", "inv") is none
}

test "any name learns from a comment within two lines of it, and from no other" {
  line = each("inv = 1", "def load_inv(): pass", "class InvMgr: pass", "async def inv(): pass")
  gap = each(0..4)
  between = "\n".repeat(gap)
  source =
    each("# invoice\n{between}{line}", "{line}\n{between}# invoice", "'invoice'\n{between}{line}")
  expect (learned(source + "\n\n\n", "inv") == "invoice") == (gap < 2)
}

test "the nearest meaning wins, and then the commonest" {
  glossary = Glossary(codebase_of([
    ("stock.py", "def a(inv): pass  # inventory\ndef b(inv): pass"),
    (
      "bills.py",
      "def c(inv): pass  # invoice\ndef d(inv): pass  # invoices\ndef e(inv): pass  # investor",
    ),
    ("other.py", "def f(inv): pass"),
  ]))
  expect glossary.meaning("inv", 1, 0)?.long == "inventory"
  expect glossary.meaning("inv", 4, 1)?.long == "investor"
  expect glossary.meaning("inv", 5, 2) == Meaning { long: "invoice", file: 1, line: 1 }
}

test "a comment may be ruled off with Arabic's stretching stroke" {
  expect learned("def f(inv): pass  # \u{640}\u{640}\u{640} invoice", "inv") == "invoice"
}
