// Puts the evidence for a ticket together.
import ./calls
import ./codebase { Codebase }
import ./index { Index }
import ./links
import ./quotes
import ./ranking { Finding, Limit }
import ./reasons { Reason }

// Returns each function's reasons from both lists.
fn merged(first: [List<Reason>], second: [List<Reason>]) -> List<List<Reason>> {
  require first.size == second.size

  List.filled_by(first.size, function => first[function] + second[function])
}

fn weigh(
  quoted: [List<Reason>],
  shared: [List<Reason>],
  callers: [List<Size>],
  limit: Limit,
) -> List<Finding> {
  require quoted.size == shared.size
  claim result.is_empty() == every function in 0..quoted.size {
    quoted[function].is_empty() and shared[function].is_empty()
  }

  claim ranking.quotes_come_first(result)
  claim every function, reasons in quoted {
    if ranking.is_quoted(reasons) { ranking.is_not_crowded_out(function, result, limit) }
  }

  direct = merged(quoted, shared)
  ranking.rank(merged(direct, links.spread(direct, callers)), limit)
}

pub fn search(codebase: Codebase, ticket: Str, limit: Limit) -> List<Finding> {
  quoted = quotes.quoted_messages(codebase, ticket)
  shared = Index(codebase).shared_words(ticket)
  weigh(quoted, shared, calls.callers(codebase), limit)
}
