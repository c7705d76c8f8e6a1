test "each stem is looked for once, and a pair by the source's spellings" {
  source_stems = Set.of(words.split("signedof signup signof sign"))
  found = to_find("Signing off, I signed late", source_stems).values()
  pair = Phrasal { root: "sign", particle: "off" }
  expect found == [
    Term { word: "signing", phrasal: none },
    Term { word: "signoff", phrasal: pair },
    Term { word: "signedoff", phrasal: pair },
  ]
}
