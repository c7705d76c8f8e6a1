// Puts the evidence for a ticket together.
import ./codebase { Codebase }
import ./index { Index }
import ./quotes
import ./ranking { Finding, Limit }

pub fn search(codebase: Codebase, ticket: Str, limit: Limit) -> List<Finding> {
  var evidence = quotes.quoted_messages(codebase, ticket)
  for function, shared in take Index(codebase).shared_words(ticket) { evidence[function] += shared }
  ranking.rank(evidence, limit)
}
