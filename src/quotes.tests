import ./reasons { total }
import ./samples { one_file }

test "any kind of quotation mark makes a quote" {
  (start, end) = each(("\"", "\""), ("“", "”"), ("'", "'"), ("‘", "’"), ("`", "`"), ("```", "```"))
  found = quoted_texts("The users' page isn't up: {start}Can't log in{end}.")
  expect found.filter(text => not text.is_empty()) == ["Can't log in"]
}

test "stray, loose and nested marks don't hide a quote" {
  expect quoted_texts(`The 5" label says "No paper" and "No ink"`) == ["No paper", "No ink"]
  expect quoted_texts(`It says"No paper", then " No ink ".`) == ["No paper", " No ink "]
  expect quoted_texts(`"File "/a.txt" has no 'id' column"`) == [`File "/a.txt" has no 'id' column`]
  expect quoted_texts(`Since the '90s it says "No paper"`) == ["No paper"]
  expect quoted_texts(`It says "No paper`) == []
}

test "any text can be searched for quotes" (ticket: Text) {
  for text in quoted_texts(ticket) { expect ticket.contains(text) }
}

const source = """
  def pay(e): log(f"Payment failed: \{e}"); log("Payment failed")
  def charge(): log("The card was declined")
  def label(): log("card was")
  def retry(): log("Payment failed: no reply")
  """

fn points(ticket: Str) -> List<Int> {
  quoted_messages(one_file(source), ticket).map(found => total(found))
}

test "a message that's built by two functions credits both, but not a scrap of it" {
  expect points(`"Payment failed: the card was declined"`) == [50, 100, 0, 0]
}

test "every function that could have printed the quote is credited" {
  expect points(`"Payment failed: no reply"`) == [50, 0, 0, 100]
}

test "quoting a message twice counts once" {
  expect points(`"The card was declined" and again "the card was declined!"`) == [0, 100, 0, 0]
}

test "a quoted value doesn't hide the pasted message that it's in" {
  codebase = one_file("def a(name): log(f'The field \{name!r} is required')\ndef b(): ask('email')")
  found = quoted_messages(codebase, "ValueError: The field 'email' is required")
  expect found.map(reasons => total(reasons)) == [100, 25]
}

test "a message needs no quotation marks, unless another one has them" {
  expect points(`I click "Buy" and get: The card was declined`) == [0, 100, 0, 0]
  expect points(`The card was declined, I think. It says "no reply"`) == [0, 0, 0, 50]
}
