import ./colors
import ./samples { quotation_marks }

fn quoted_texts(ticket: Str) -> List<Text> { quotes_in(Ticket(ticket)).map(quote => quote.text) }

test "any kind of quotation mark makes a quote" {
  (start, end) = each(quotation_marks)
  found = quoted_texts("The users' page isn't up: {start}Can't log in{end}.")
  expect found.filter(text => not text.is_empty()) == ["Can't log in"]
}

test "stray, loose and nested marks don't hide a quote" {
  expect quoted_texts(`The 5" label says "No paper" and "No ink"`) == ["No paper", "No ink"]
  expect quoted_texts(`It says"No paper", then " No ink ".`) == ["No paper", " No ink "]
  expect quoted_texts(`"File "/a.txt" has no 'id' column"`) == [`File "/a.txt" has no 'id' column`]
  expect quoted_texts(`Since the '90s it says "No paper"`) == ["No paper"]
  expect quoted_texts(`It says "No paper`) == []
}

test "marks for menus, inches and owners don't start a quote" {
  expect quoted_texts("Home » Orders » New, or Home › Orders › New") == []
  expect quoted_texts("It says 'Open File › Print first'") == ["Open File › Print first"]
  expect quoted_texts(`The 5" label says:"No paper"`) == ["No paper"]
  expect quoted_texts(`At 5", it says "Declined", and at 6" too`) == ["Declined"]
  expect quoted_texts(`The users' page says "Declined", as does the admins' one`) == ["Declined"]
}

test "a quote may have doubled marks, spaces or lines inside them, or no spaces around them" {
  ticket = each(
    `It says ""No paper"" again`,
    "It says ''No paper'' again",
    "It says ``No paper`` again",
    "It says « No paper » again",
    "It says\n```\nNo paper\n```\nagain",
    "显示‘No paper’的错误",
  )
  expect quoted_texts(ticket).flat_map(text => Phrase(text).words) == ["no", "paper"]
}

test "an empty value doesn't end the quote that it's in" {
  expect quoted_texts(`It says "Name "" is taken" again`) == [`Name "" is taken`]
}

test "every quote is found, however many there are and whatever is between them" (
  quotes: List<(u8, u8)>,
) {
  betweens = [" ", " and then ", ".\n", "), (", ", it's the 5\" one: ", " on the users' page, "]
  var ticket = "", expected = List<Text>()
  for at, (marks, between) in quotes {
    (start, end) = quotation_marks[marks % quotation_marks.size]
    expected.push("Can't print page {at}")
    ticket += "{start}{expected[at]}{end}{betweens[between % betweens.size]}"
  }

  expect quoted_texts(ticket).filter(text => not text.is_empty()) == expected
}

test "a quote keeps the innermost ones in it" {
  found = quotes_in(Ticket("'a' \"b 'c' 'd `e` `f`' g\" 'h'"))
  expect found.map(quote => quote.inner.join(" ")) == ["", "c e f", ""]
}

test "any text can be searched for quotes" (ticket: Text) {
  for text in quoted_texts(ticket) { expect colors.removed(ticket).contains(text) }
}
