// Puts the evidence for a ticket together.
import ./codebase { Codebase }
import ./index { Index }
import ./ranking { Finding, Limit }

pub fn search(codebase: Codebase, ticket: Str, limit: Limit) -> List<Finding> {
  ranking.rank(Index(codebase).shared_words(ticket), limit)
}
