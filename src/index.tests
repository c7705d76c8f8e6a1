import ./reasons { total }
import ./samples { codebase_of, one_file }

fn points(source: Str, ticket: Str) -> List<Int> {
  Index(one_file(source)).shared_words(ticket).map(found => total(found))
}

test "a word is worth more where it says more, and a rare word more than a common one" {
  source = """
    def refund_order(): pass
    def second(): log("Order refunded")
    def third(): pass  # Refunds an order.
    def fourth(): order.refund()
    def fifth(): order.ship()
    """

  // 10 × ln(1 + 5/4) is 8.11, and 10 × ln(1 + 5/1) is 17.92.
  expect points(source, "refunds") == [25, 17, 15, 10, 0]
  expect points(source, "shipping") == [0, 0, 0, 0, 22]
}

test "repeating a word gains nothing, in the ticket or in the source" {
  expect points("def tax(): pass\ndef taxes(tax): log('tax', tax)", "tax taxes TAX") == [21, 21]
}

test "a word counts where it's worth most, even if it's seen elsewhere first" {
  expect points("class Tax:\n  def first(self): log('tax')\n  def second(self): tax()", "tax")
    == [14, 11]
}

test "a word counts for less in the body of a long function" {
  source = "def short(): tax()\ndef long(): tax(" + "other_thing, ".repeat(400) + ")"
  expect points(source, "tax") == [9, 5]
}

test "a class's name and a file's name count for the functions in them" {
  index = Index(codebase_of([("billing/__init__.py", "class Invoice:\n  def send(self): pass")]))
  found = index.shared_words("billing invoices")[0]
  expect found.map(reason => reason.points) == [11, 6]
  expect found[0].why is :word(shared)
    and shared.sighting == Sighting { written: "Invoice", place: :owner, line: 2 }
}

test "a plural matches its singular, and another word doesn't" {
  expect points("def show_menu(): pass", "The menus are blank") == [21]
  expect points("def open_file(): pass", "Please fill the coffee machine") == [0]
}

test "filler matches nothing" {
  expect points("def get_it(): log('Please try again')", "Please get it, I tried again") == [0]
}

test "words match whether or not they're run together" {
  (name, ticket) = each(
    ("sendinvoice", "invoices"),
    ("log_in", "login"),
    ("PayPalClient", "paypal"),
    ("paypal_client", "PayPal"),
    ("checkout", "I can't check out"),
  )
  expect points("def {name}(): pass\ndef other(): send(invoice)", ticket)[0] > 0
}

// Returns each function's reasons for the joined words, which are the ones that aren't typed.
fn joined_reasons(index: Index, ticket: Str) -> List<Text> {
  index.shared_words(ticket).map(reasons => {
    reasons
      .filter_map(reason => {
        :word(shared) = reason.why else return none
        if words.split(ticket).has(shared.word) { none } else { "{shared.word} {reason.points}" }
      })
      .join(", ")
  })
}

test "any forms of a word join the next as the plain one does, and count once" {
  forms = words.split(
    each(
      "log logs logged logging",
      "time times timed timing",
      "check checks checked checking",
      "roll rolls rolled rolling",
      "press presses pressed pressing",
      "add adds added adding",
      "carry carries carried carrying",
      "pay pays paid paying",
      "write writes wrote writing",
      "keep keeps keeping",
      "free frees freed freeing",
      "tie ties tied tying",
    )
  )
  next = each("in", "out", "on", "off", "up", "down", "back")
  word = forms[0] + next
  index = Index(one_file("def {word}(): pass\ndef {forms[0]}_{next}(): pass\ndef other(): pass"))
  pairs = forms.map(form => "{form} {next}")
  for ticket in pairs + [pairs.join(", "), pairs.reversed().join(", ").upper_ascii()] {
    expect joined_reasons(index, ticket) == ["{word} 28", "{word} 28", ""]
  }
}

test "a name with an ending is matched by any form too, unless its function has the plain one" {
  source = "def login(): pass\ndef is_logged_in(): pass\ndef greet(logged_in): login()"
  ticket = each("log in", "logged in", "logging in", "logged in, log in")
  expect joined_reasons(Index(one_file(source)), ticket) == ["login 28", "loggedin 28", "login 11"]
}

test "a pair adds nothing to the same word typed as one" {
  source = "def login(logged_in): pass"
  expect points(source, each("login, logging in", "logging in to logins"))
    == points(source, "log in")
}

test "other pairs aren't joined, and nor is a word that only looks like a form" {
  (name, ticket) = each(
    ("handover", "handing over"),
    ("password", "passing word"),
    ("getup", "getting up"),
    ("login", "logged out"),
    ("latin", "late in"),
    ("common", "comes on"),
    ("basin", "based in"),
  )
  expect points("def {name}(): pass", ticket) == [0]
}
