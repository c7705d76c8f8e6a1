fn body_of(statements: Str) -> Body {
  Python.outline("def f():\n  {statements}\n").functions[0].body
}

test "functions are found at any depth, and keep what's written in them" {
  found = Python.outline("""
    limit = 3
    class Cart:
        async def total(self, tax):
            def rounded(cents):
                return cents
            return self.price(rate=tax)
    """)
  expect found.functions.map(each => (each.full_name(), each.line))
    == [("Cart.total", 3), ("Cart.total.rounded", 4)]
  expect found.functions[0].body.names.map(name => name.text)
    == ["self", "tax", "price", "self", "rate", "tax"]
  expect found.context.outside.names
    == [Name { text: "limit", line: 1 }, Name { text: "Cart", line: 2 }]
}

test "a message has a gap wherever a value is filled in" {
  code = each(
    `log(f"Order {id:>5} is late")`,
    `log("Order %s is late", id)`,
    `log("Order %(id)05d is late" % values)`,
    `log("Order {0.id!r} is late".format(order))`,
    `log("Order " + str(id) + " is " "late")`,
    `print("Order", id, "is late", file=log)`,
  )
  expect body_of(code).messages == [Message { pieces: ["Order ", " is late"], line: 2 }]
}

test "each of Python's conversions leaves a gap" {
  conversion = each("s d i u o x X e E f F g G c r a ld -8.2f".words().list())
  expect body_of("log('Order %{conversion} is late')").messages[0].pieces == ["Order ", " is late"]
}

test "a Template's placeholder leaves a gap" {
  expect body_of(`log(Template("Order $id is late").substitute(id=7))`).messages[0].pieces
    == ["Order ", " is late"]
}

test "any placeholder that Python fills in leaves a gap" {
  name = each("id", "order_id2", "order.id", "order id")
  placeholder = each(
    "%(NAME)s",
    "%(NAME)-*.2f",
    "\{row[NAME]}",
    "\{row[NAME]!r:>9}",
    "\{row[NAME]:\{fill}>\{width}}",
    "${name.replace(".", "_").replace(" ", "_")}",
  )
  expect body_of("log('Order {placeholder.replace("NAME", name)} is late')").messages[0].pieces
    == ["Order ", " is late"]
}

test "print puts its separator between its values" {
  (separator, expected) = each(("''", "Orders"), ("'-'", "Order-s"), ("None", "Order s"))
  expect body_of("print('Order', 's', sep={separator})").messages[0].text() == expected
}

test "a price or a variable of the shell isn't a placeholder" {
  text = each("It costs $5", "Missing $DB_HOST")
  expect body_of("log('{text}')").messages[0].pieces == [text]
}

test "a terminal's colors aren't part of a message" {
  expect body_of(`print("\033[1;31mPayment failed\033[0m")`).messages[0].text() == "Payment failed"
}

test "a percent sign alone leaves no gap" {
  expect body_of(`log("100% done")`).messages[0].text() == "100% done"
}

test "bytes are a message" {
  expect body_of(`line.send(b"Line is busy now")`).messages
    == [Message { pieces: ["Line is busy now"], line: 2 }]
}

test "bytes are read as their text would be, wherever they are" {
  code = each(
    `send(@"Line %s is busy" % name)`,
    `send(@"Line " + name + @" is " @"busy")`,
    `print(@"Line is busy")`,
    `return {@"net": row[@"total"], @"Amount due": row.get(@"tax", @"unknown")}`,
  )
  expect body_of(code.replace("@", "b")) == body_of(code.replace("@", ""))
}

test "bytes are a message only if they're UTF-8, and are a value when they're printed among text" {
  (code, expected) = each(
    (`send(b"Caf\xc3\xa9 is shut")`, "Café is shut"),
    (`send(b"Caf\xe9 is shut")`, ""),
    (`send(b"\xff" + b"Shut")`, "\{…}Shut"),
    (`print("It replied", b"OK")`, "It replied \{…}; OK"),
    (`log(f"It replied {b'OK'}")`, "It replied \{…}; OK"),
  )
  expect body_of(code).messages.map(message => message.text()).join("; ") == expected
}

test "keys are names and not messages" {
  body = body_of(`return {"net": row["total"], "Amount due": row.get("tax", "unknown")}`)
  expect body.messages.map(message => message.text()) == ["Amount due", "unknown"]
  expect body.names.map(name => name.text) == ["net", "total", "row", "tax", "get", "row"]
}

test "a comment belongs to the function that it's in, or directly above" {
  found = Python.outline("""
    # Licence

    # Above
    # first
    @cached
    def first():
        'Docstring'
        x = "# not a comment"  # Beside

        # After
    # Above second
    def second(): pass
    y = 1  # Outside
    """)
  expect found.functions[0].body.comments == [
    Comment { text: "Docstring", line: 6, last_line: 7 },
    Comment { text: "Above\nfirst", line: 3, last_line: 6 },
    Comment { text: "Beside", line: 8, last_line: 8 },
    Comment { text: "After", line: 10, last_line: 10 },
  ]
  expect found.functions[1].body.comments.map(comment => comment.text) == ["Above second"]
  expect found.context.outside.comments.map(comment => comment.text) == ["Licence", "Outside"]
}

test "a call says where its function may be defined" {
  found = Python.outline("""
    import json, shop.tax as tax
    from ..mail import send as post, outbox
    from money import *
    def helper(): pass
    class Cart(tax.Taxed):
        def helper(self): pass
        @post
        def total(self, shadowed):
            helper(); helper()
            tax.rate(); json.load(); cents()
            self.add_up(); super().total()
            outbox.empty(); shadowed().weigh(); shadowed.append(1)
    def shadowed(): pass
    """)
  expected: List<List<Target>> = [
    [:imported("..mail.send")],
    [:own("helper")],
    [:imported("shop.tax.rate"), :member("rate")],
    [:imported("json.load")],
    [:imported("money.cents")],
    [:own("Cart.add_up"), :imported("shop.tax.Taxed.add_up"), :member("add_up")],
    [:imported("shop.tax.Taxed.total")],
    [:imported("money.super")],
    [:imported("..mail.outbox.empty"), :member("empty")],
    [:member("weigh")],
  ]
  expect found.functions[2].calls.map(call => call.targets) == expected
}

test "a file's own encoding and line endings are followed" {
  found = Python.outline(concat(["# coding: latin-1\r\ndef f():\r  log('caf", [0xe9], "')\r"]))
  expect found.functions[0].body.messages == [Message { pieces: ["café"], line: 3 }]
  expect body_of(`log("bad \ud800")`).messages[0].text() == "bad ?"
}

test "what Python can't parse is refused with a reason" {
  expect Python.outline("x = 1\ndef (") fails Unparsable { why: "line 2: invalid syntax" }
  source = each(
    concat(["x = 1\n\nx = '", [0xff], "'"]),
    concat(["x = ", [0]]),
    concat(["# coding: nonsense"]),
    concat(["# coding: hex"]),
    concat(["x = ", "-".repeat(100_000), "1"]),
    concat(["x = 1", " + 1".repeat(100_000)]),
  )
  expect Python.outline(source) fails Unparsable { .. }
}

test "a long chain of additions is read" {
  expect body_of("return 'a'" + " + x".repeat(1500)).names.size == 1500
}

test "a key may be a number that's too long for Python to print" {
  expect body_of("return primes[0x{"f".repeat(5000)}]").names == [Name { text: "primes", line: 2 }]
}

test "whatever parses is read, however large its parts are" {
  part = each(
    "0x" + "f".repeat(5000),
    "a" + "[0]".repeat(1500),
    "a" + ".b()".repeat(700),
    "lambda: ".repeat(900) + "0",
    "dict(".repeat(150) + "a='b'" + ")".repeat(150),
  )
  place = each("x = PART", "x[PART] = 'a'", "x = \{PART: 'a'}", "(PART)[0] = 'a'", "f(x.get(PART))")
  statement = place.replace("PART", part)
  expect Python.outline("{statement}\ndef f(): {statement}").functions.size == 1
}

test "whatever a function's variable is given, it may be raised or read" {
  change =
    each("e.append(A())", "e.extend(x)", "e.update(a=A())", "e[0] = A()", "e += e", "e, x = x")
  expect Python.outline("def f(x):\n  {change}\n  log(e.text)\n  raise e").functions.size == 1
}

test "a damaged file is read or refused" (position: u16, byte: u8) {
  var source =
    copy "# a\nclass A:\n  def f(s, x):\n    'b'\n    print(f'c \{x}', s['d'])  # e\n".bytes
  source[Int(position) % source.size] = byte
  _ = Python.outline(source) catch Unparsable(_) { return }
}
