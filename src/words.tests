test "compound names come apart" {
  expect split("print_invoice") == ["print", "invoice"]
  expect split("printInvoice") == ["print", "invoice"]
  expect split("HTTPServerError") == ["http", "server", "error"]
  expect split("exportPDFs") == ["export", "pdfs"]
  expect split("__MAX_RETRIES2__") == ["max", "retries", "2"]
}

test "prose loses its case, accents and punctuation" {
  expect split("Can't open the Café’s 'menu'!") == ["cant", "open", "the", "cafes", "menu"]
  expect split("cafe\u{301} au lait") == ["cafe", "au", "lait"]
  expect split("发票17") == ["发", "票", "17"]
  expect split(" … \u{301}") == []
  expect split_ignoring_case("PayPal") == ["paypal"]
}

test "the forms of a word share a stem" {
  forms = each(
    "invoice invoices invoiced invoicing",
    "ship ships shipped shipping shipment",
    "pay pays paid paying payment payments",
    "copy copies copied copying",
    "address addresses addressed",
    "status statuses",
    "calculate calculated calculation",
    "cancel canceled cancelled",
    "add adds added adding",
    "tax taxes",
    "exceed exceeds exceeded",
    "send sent",
  )
  expect Set.of(split(forms).map(word => stem(word))).size == 1
}

test "different words keep different stems" {
  (first, second) =
    each(("string", "str"), ("station", "state"), ("1000", "100"), ("comment", "com"))
  expect stem(first) != stem(second)
}

test "filler and short numbers mean nothing" {
  expect split("Hi, I can never get my 2 refunds: error 504").filter(word => is_meaningful(word))
    == ["refunds", "error", "504"]
}

test "any text can be split and stemmed" (text: Text) {
  for word in split(text) { expect not stem(word).is_empty() }
}

test "no character makes an empty word" {
  characters = List.filled_by(0x20000, code => Char.of(u32(code)) else ' ')
  expect characters.filter(c => split("{c}").has("")) == []
}

test "a single letter means nothing in any alphabet, but an ideograph is a word" {
  expect split("x é я в λ на 票").filter(word => is_meaningful(word)) == ["на", "票"]
}
