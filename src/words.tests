test "compound names come apart" {
  expect split("print_invoice") == ["print", "invoice"]
  expect split("printInvoice") == ["print", "invoice"]
  expect split("HTTPServerError") == ["http", "server", "error"]
  expect split("exportPDFs") == ["export", "pdfs"]
  expect split("__MAX_RETRIES2__") == ["max", "retries", "2"]
}

test "prose loses its case, accents and punctuation" {
  expect split("Can't open the Café’s 'menu'!") == ["cant", "open", "the", "cafes", "menu"]
  expect split("cafe\u{301} au lait") == ["cafe", "au", "lait"]
  expect split("发票17") == ["发", "票", "17"]
  expect split(" … \u{301}") == []
  expect split_ignoring_case("PayPal") == ["paypal"]
}

test "the forms of a word share a stem" {
  forms = each(
    "invoice invoices invoiced invoicing",
    "ship ships shipped shipping shipment",
    "pay pays paid paying payment payments",
    "copy copies copied copying",
    "address addresses addressed",
    "status statuses",
    "calculate calculated calculation",
    "cancel canceled cancelled",
    "add adds added adding",
    "tax taxes",
    "exceed exceeds exceeded",
    "send sent",
  )
  expect Set.of(split(forms).map(word => stem(word))).size == 1
}

// Words of a help desk, with one line for each way that English adds endings.
const families = """
  menu/s sku/s cpu/s id/s api/s key/s fee/s user/s order/s/ed/ing
  bus/es alias/es bonus/es status/es focus/es/ed/ing box/es/ed/ing pass/es/ed/ing loss/es
  us|e/es/ed/ing fil|e/es/ed/ing rol|e/es pol|e/es clos|e/es/ed/ing caus|e/es/ed/ing
  fill/s/ed/ing roll/s/ed/ing poll/s/ed/ing bill/s/ed/ing staff/ed/ing los|e/es/ing
  log/s/ged/ging embed/s/ded/ding submit/s/ted/ting label/s/ed/led/ling install/s/ed/ing
  repl|y/ies/ied/ying quer|y/ies/ied need/s/ed/ing
  """

// "log/s/ged" is log, logs and logged, and "rol|e/es" is role and roles.
fn forms_in(family: Str) -> List<Text> {
  plain = family.replace("|", "/")
  (start, endings) = plain.cut('/')
  forms = (endings else "").split('/').map(ending => "{start}{ending}")
  if family.has('|') { forms } else { forms + [start] }
}

test "two words have the same stem just when they're forms of one word" {
  var words = List<(Text, Text)>()
  for family in families.words() { words += forms_in(family).map(form => (form, copy family)) }
  var wrong = List<Text>()
  for (first, family) in words {
    for (second, other) in words {
      if first < second and (stem(first) == stem(second)) != (family == other) {
        wrong.push("{first} {second}")
      }
    }
  }

  expect wrong == []
}

test "different words keep different stems" {
  (first, second) =
    each(("string", "str"), ("station", "state"), ("1000", "100"), ("comment", "com"))
  expect stem(first) != stem(second)
}

test "filler and short numbers mean nothing" {
  expect split("Hi, I can never get my 2 refunds: error 504").filter(word => is_meaningful(word))
    == ["refunds", "error", "504"]
}

test "any text can be split and stemmed" (text: Text) {
  for word in split(text) { expect not stem(word).is_empty() }
}

test "no character makes an empty word" {
  characters = List.filled_by(0x20000, code => Char.of(u32(code)) else ' ')
  expect characters.filter(c => split("{c}").has("")) == []
}

test "a single letter means nothing in any alphabet, but an ideograph is a word" {
  expect split("x é я в λ на 票").filter(word => is_meaningful(word)) == ["на", "票"]
}
