import ./samples { codebase_of, one_file }

// Returns "path:name" for each function that the one named `main` calls.
fn called_by_main(codebase: Codebase) -> List<Text> {
  var found = List<Text>()
  for callee, ids in callers(codebase) {
    entry = codebase.entries[callee]
    if ids.any(id => codebase.entries[id].function.name == "main") {
      found.push("{codebase.files[entry.file].path}:{entry.function.full_name()}")
    }
  }

  found
}

test "a call is followed through each kind of import" {
  (statement, call) = each(
    ("from shop.tax import rate", "rate"),
    ("from shop.tax import rate as r", "r"),
    ("from shop.tax import *", "rate"),
    ("import shop.tax", "shop.tax.rate"),
    ("import tax", "tax.rate"),
    ("from . import tax", "tax.rate"),
    ("from .tax import rate", "rate"),
    ("from ..shop.tax import rate", "rate"),
    ("from shop import rate", "rate"),
    ("from company.shop.tax import rate", "rate"),
  )
  codebase = codebase_of([
    ("src/old/tax.py", "def rate(): pass"),
    ("src/shop/app.py", "{statement}\ndef main(): {call}()"),
    ("src/shop/tax.py", "def rate(): pass"),
    ("src/zoo/tax.py", "def rate(): pass"),
  ])
  expect called_by_main(codebase) == ["src/shop/tax.py:rate"]
}

test "a library's function isn't taken for one of the same name" {
  source = """
    import json
    class Cart:
        def load(self): pass
        def append(self): pass
    def load(): pass
    def main(items): json.load(); items.append(1)
    """
  expect called_by_main(one_file(source)) == []
}

test "constructors and methods are followed, unless several classes could be meant" {
  source = """
    class Base:
        def check(self): pass
        def send(self): pass
    class Mail(Base):
        def __init__(self): pass
        def main(self, other): self.check(); Mail(); other.send(); other.ring()
    class Phone:
        def check(self): pass
        def send(self): pass
        def ring(self): pass
    """
  expect called_by_main(one_file(source))
    == ["app.py:Base.check", "app.py:Mail.__init__", "app.py:Phone.ring"]
}

test "of several classes with a method, the one in the caller's file is meant" {
  codebase = codebase_of([
    ("mail.py", "class Mail:\n  def send(self): pass"),
    ("phone.py", "class Phone:\n  def send(self): pass\ndef main(other): other.send()"),
  ])
  expect called_by_main(codebase) == ["phone.py:Phone.send"]
}

test "a caller counts once, and never for itself" {
  source = "import app\ndef a(): a(); b(); app.b()\ndef b(): a()"
  expect callers(one_file(source)) == [[1], [0]]
}
