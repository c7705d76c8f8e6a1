// An underscore is a gap.
fn pattern(text: Str) -> Pattern {
  var pieces = List<Text>()
  for piece in text.split('_') { pieces.push(piece) }
  Pattern(Message { pieces, line: 1 })
}

fn extent(quote: Str, message: Str) -> Extent? {
  Phrase(quote).fit_quoted(pattern(message))?.extent
}

test "a quote is the message, however it's typed and whatever was filled in" {
  (quote, message) = each(
    ("printer is\n  OFFLINE", "Printer is offline."),
    ("Can’t reach Paypal", "Can't reach PayPal"),
    ("Declined", "Declined"),
    ("Not now", "Not now!"),
    ("Order 17 not found", "Order _ not found"),
    ("Order not found", "Order _ not found"),
    ("Cannot open /srv/files/2027/a.csv", "Cannot open _"),
    ("Error 504", "Error _"),
    ("Missing postcode", "Missing _"),
    ("Declined: the card has expired", "Declined: _"),
    ("Only 3 items left", "Only _ item_ left"),
    ("Ann's order is late", "_'s order is late"),
    ("Ann’s order is late", "_’s order is late"),
    ("Impossible d'ouvrir le fichier", "Impossible d'_ le fichier"),
    ("No converter pdftotext exists", "No converter _to_ exists"),
    ("Order not reopened today", "Order not re_ed today"),
    ("发票17不存在", "发票_不存在"),
  )
  expect extent(quote, message) == :same
}

test "a quote may have more than the message, or less" {
  expect extent("ValueError: order 17 not found (code 5)", "Order _ not found") == :within_phrase
  expect extent("Please try again", "Saving failed. Please try again.") == :within_message
  expect extent("Invoice 17 cannot be printed", "Invoice _ cannot be printed, as it's void")
    == :within_message
}

test "sharing words isn't quoting" {
  (quote, message) = each(
    ("Printer is offline", "Offline is printer"),
    ("Printer is offline", "Printer is not offline"),
    ("Printers are offline", "Printer is offline"),
    ("Printer is offline", "printer"),
    ("printer", "Printer is offline"),
    ("Order 17 not found", "Order 18 not found"),
    ("Invoice total cannot be negative", "Invoice _"),
    ("Invoice total wrong", "Sending invoice total _ to the server"),
    ("Total is not right", "_ is not _"),
    ("Refund failed", "re_"),
    ("Anything at all", "_: _"),
    ("", "_"),
  )
  expect extent(quote, message) is none
}

// README.md gives these limits, under "What counts as a quote". Each is tried from both sides.
test extent {
  // The whole message.
  "No", "No"                                         => :same
  "Missing postcode", "Missing _"                    => :same
  "Missing post code", "Missing _"                   => none
  "Missing row 17.5", "Missing _"                    => :same
  "Missing: post code", "Missing _"                  => :same
  "No: postcode", "No _"                             => none
  "No such postcode", "No such _"                    => none
  "There is no post code", "There is no _"           => :same
  "The post code is missing", "_ is missing"         => :same
  "3 items", "_ item_"                               => none

  // More than the message.
  "Error: no paper", "No paper"                      => :within_phrase
  "Error: declined", "Declined"                      => none
  "Error: not now", "Not now"                        => none
  "Error: please try again", "Please try again"      => :within_phrase

  // Part of the message.
  "no paper", "There is no paper left"               => :within_message
  "is no", "There is no paper left"                  => none
  "There is no", "There is no paper left"            => :within_message
  "Order 17 failed", "Order _ failed to ship"        => none
  "Order 17 B failed to", "Order _ failed to ship"   => :within_message
  "Order 17 B 2 failed to", "Order _ failed to ship" => none
  "Order 17 ship", "Order _ ship 17 boxes"           => none
  "Order to ship 2 failed to", "Order _ failed to ship it" => none
}

fn is_pasted(ticket: Str, message: Str) -> Bool {
  Phrase(ticket).fit_pasted(pattern(message), (_, _) => true) is not none
}

test is_pasted {
  "I get the order is late again", "The order is late" => true
  "I get it is too late again", "It is too late"       => false
  "The order a b c d is late", "The order _ is late"   => true
  "The order a b c d e is late", "The order _ is late" => false
  "The order is late", "The order is late today"       => false
}

test "a pasted message needs four words, close together" {
  ticket = Phrase("The order is late. It says order 17 was not found, and the printer is offline")
  expect ticket.fit_pasted(pattern("Order _ was not found"), (_, _) => true)?.supplied
    == [6, 8, 9, 10]
  expect ticket.fit_pasted(pattern("Printer is offline"), (_, _) => true) is none
  expect ticket.fit_pasted(pattern("The order _ is offline"), (_, _) => true) is none
}

test "a pasted message is found even if the ticket uses its last word again" {
  ticket = "Could not reach printer HP4 today. I have to get all of this done today"
  expect is_pasted(ticket, "Could not reach printer _ today")
}

type Token = order | late | tax | value

test "any message of two words or more fits whatever it prints" (
  tokens: List<(Token, List<Token>)>,
) {
  var message = "Order failed", printed = "Order failed"
  for (token, filling) in tokens {
    message += if token == :value { " _" } else { " {token.name}" }
    printed += " " + if token == :value { filling.map(it => it.name).join(" ") } else { token.name }
  }

  expect extent(printed, message) == :same
}

// The message's words, which its user may well repeat.
type Echo = order | was | found | was_not_found | order_and_more | more

fn prose_of(echoes: [Echo]) -> Text {
  echoes.map(echo => echo.name.replace("more", "a b c d e")).join(" ")
}

test "a pasted message is found, whatever is written before it and after it" (
  before: List<Echo>,
  after: List<Echo>,
) {
  message = each("Order _ was not found", "Order _ was _ not _ found", "_ order _ was not found _")
  expect is_pasted("{prose_of(before)} {message.replace("_", "17")} {prose_of(after)}", message)
}

table Scrap        | text: Str {
  word             | "tax"
  capital          | "Re"
  number           | "17"
  space            | " "
  comma            | ","
  apostrophe       | "'"
  curly_apostrophe | "’"
  accented         | "É"
  ideograph        | "票"
}

type Piece = own(Scrap) | value(List<Scrap>)

test "a message fits what it prints, however its values run into its words" (pieces: List<Piece>) {
  var message = "Order ", printed = "Order "
  for piece in pieces {
    match piece {
      :own(scrap) => {
        message += scrap.text
        printed += scrap.text
      }
      :value(scraps) => {
        message += "_"
        printed += scraps.map(scrap => scrap.text).join("")
      }
    }
  }

  expect extent("{printed} failed", "{message} failed") == :same
  expect extent("Error: {printed} failed again", "{message} failed") == :within_phrase
}
