fn frame(name: Str) -> Text { "  File \"a.py\", line 1, in {name}\n" }

test "a frame below the sign-off has its error line, and one above it doesn't" {
  (above, below) = (each("", frame("a")), each("", frame("b")))
  ticket = Ticket("It fails\n{above}Regards,\n{below}Refusal: no\nValueError: no")
  expect ticket.whole.details.size == if below.is_empty() { 1 } else { 2 }
}

test "a traceback in the signature doesn't take a heading out of the complaint" {
  complaint = "Traceback (most recent call last):"
  ticket = Ticket("{complaint}\nRegards,\n{frame("a")}")
  expect ticket.complaint == complaint and not ticket.whole.text.contains("Traceback")
}

test "any text can be read around a frame" (before: Text, after: Text) {
  expect Ticket("{before}\n{frame("a")}{after}").whole.tracebacks.size > 0
}
