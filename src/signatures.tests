test "a sign-off may have any case, one closing mark and spaces around it" {
  phrase = each("Thanks", "Thank you", "Regards", "Kind regards", "Best regards")
  mark = each("", ",", ".", "!")
  space = each("", "  ", "\t", "\u{a0}")
  for written in [copy phrase, phrase.upper_ascii(), phrase.lower_ascii()] {
    expect is_sign_off("{space}{written}{mark}{space}")
  }

  expect is_sign_off("{space}--{space}")
}

test "nothing else is a sign-off" {
  expect not is_sign_off(each("", ",", "-", "---", "- -", "--,", "--.", "--!", "-- Dana", "—"))
}

test "a sign-off has nothing else on its line" {
  line = each(
    "> Regards,",
    "Thanks for that",
    "Thanks, Dana",
    "Many thanks",
    "Warm regards",
    "Best",
    "Thankyou",
    "Thank  you",
    "Thanks!!",
    "Thanks!,",
    "Thanks,.",
    "Thanks ,",
    "Thanks?",
    "Regards:",
    "\"Thanks\"",
  )
  expect not is_sign_off(line)
}

table Line | text: Str          | is_blank: Bool | is_sign_off: Bool {
  empty    | ""                 | true           | false
  spaces   | " \t\u{a0}"        | true           | false
  prose    | "Thanks for that"  | false          | false
  mark     | ">"                | false          | false
  dashes   | "-- "              | false          | true
  regards  | "  Kind Regards, " | false          | true
}

test "the signature starts at the first sign-off with a line above it that isn't blank" (
  lines: List<Line>,
  has_crlf: Bool,
) {
  mail = lines.map(line => line.text).join(if has_crlf { "\r\n" } else { "\n" })
  expected = List
    .filled_by(lines.size, at => at)
    .find_where(at => lines[at].is_sign_off and lines[..at].any(line => not line.is_blank))
  expect start_in(mail.lines()) == expected
}

expect start_in([]) is none
expect start_in(["", "Thanks,", "it's blank"]) is none
expect start_in(["Thanks,", "Thanks,"]) == 1
expect start_in(["It's blank", "", "--", "Dana", "Regards"]) == 2
