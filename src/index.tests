import ./reasons { total }
import ./samples { codebase_of, one_file }

fn points(source: Str, ticket: Str) -> List<Int> {
  Index(one_file(source)).shared_words(ticket).map(found => total(found))
}

test "a word is worth more where it says more, and a rare word more than a common one" {
  source = """
    def refund_order(): pass
    def second(): log("Order refunded")
    def third(): pass  # Refunds an order.
    def fourth(): order.refund()
    def fifth(): order.ship()
    """

  // 10 × ln(1 + 5/4) is 8.11, and 10 × ln(1 + 5/1) is 17.92.
  expect points(source, "refunds") == [25, 17, 15, 10, 0]
  expect points(source, "shipping") == [0, 0, 0, 0, 22]
}

test "repeating a word gains nothing, in the ticket or in the source" {
  expect points("def tax(): pass\ndef taxes(tax): log('tax', tax)", "tax taxes TAX") == [21, 21]
}

test "a word counts where it's worth most, even if it's seen elsewhere first" {
  expect points("class Tax:\n  def first(self): log('tax')\n  def second(self): tax()", "tax")
    == [14, 11]
}

test "a word counts for less in the body of a long function" {
  source = "def short(): tax()\ndef long(): tax(" + "other_thing, ".repeat(400) + ")"
  expect points(source, "tax") == [9, 5]
}

test "a class's name and a file's name count for the functions in them" {
  index = Index(codebase_of([("billing/__init__.py", "class Invoice:\n  def send(self): pass")]))
  found = index.shared_words("billing invoices")[0]
  expect found.map(reason => reason.points) == [11, 6]
  expect found[0].why is :word(shared)
    and shared.sighting == Sighting { written: "Invoice", place: :owner, line: 2 }
}

test "a plural matches its singular, and another word doesn't" {
  expect points("def show_menu(): pass", "The menus are blank") == [21]
  expect points("def open_file(): pass", "Please fill the coffee machine") == [0]
}

test "filler matches nothing" {
  expect points("def get_it(): log('Please try again')", "Please get it, I tried again") == [0]
}

test "words match whether or not they're run together" {
  (name, ticket) = each(
    ("sendinvoice", "invoices"),
    ("log_in", "login"),
    ("PayPalClient", "paypal"),
    ("paypal_client", "PayPal"),
    ("checkout", "I can't check out"),
  )
  expect points("def {name}(): pass\ndef other(): send(invoice)", ticket)[0] > 0
}
