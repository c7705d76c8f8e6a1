import ./samples { one_file }

const source = """
  def sendinvoices(password, carpet):
      # Send the invoice by car, and pass the word on if the password is wrong.
      pass
  """

test "a name is cut into words that the source uses elsewhere" {
  vocabulary = Vocabulary(one_file(source))
  expect vocabulary.halves("sendinvoices") == ["send", "invoices"]
  expect vocabulary.halves(each("password", "carpet", "car", "")) == []
}

test "neighbors are run together" {
  expect joined(["log", "in", "user"]) == ["login", "inuser"]
  expect joined(["log"]) == [] and joined([]) == []
}
