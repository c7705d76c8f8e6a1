import json

test "whatever JSON escapes is undone" (text: Text) {
  expect undo(json.encode(text)) == "\"{text}\""
}

test "a broken escape is left as it is" {
  text = each(`\`, `C:\data`, `\u`, `\u12`, `\u+123`, `\u123é`, `\é`)
  expect undo(text) == text
}
