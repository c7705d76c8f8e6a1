// Spreads some credit along calls: the fault behind a message is often one call away from it.
import ./reasons { Link, Reason, total }

const share_percent = 30

// Without a limit, a dispatcher would rise on the number of functions that it calls.
const max_links = 3

// Returns what crosses a call, in either direction, from a function with this score. It's divided
// among the callers of the one that's called, since using what everything uses says little.
fn share(score: Int, caller_count: Int) -> Int {
  require caller_count >= 1, score >= 0

  // All of a helper's callers together get no more than 30% of its score.
  claim 0 <= result and result * caller_count * 10 <= score * 3

  score * share_percent / (100 * caller_count)
}

// Keeps the link if it's one of a function's strongest.
fn offer(edit links: List<Reason>, score: Int, link: Link) {
  claim if score == 0 { links == old links }

  points = share(score, link.caller_count)
  if points < 1 { return }
  reason = Reason { points, why: :link(link) }

  // Two functions that call each other are still one link.
  if links.find_where(each => each.why is :link(had) and had.other == link.other) is some(at) {
    if links[at].points < points { links[at] = reason }
  } else {
    links.push(reason)
  }

  links.sort_with((a, b) => a.points > b.points)
  links.truncate(max_links)
}

// Returns the credit that each function gets from its neighbors. `direct` has what each one matches
// by itself, so credit travels along one call and no further.
pub fn spread(direct: [List<Reason>], callers: [List<Size>]) -> List<List<Reason>> {
  require callers.size == direct.size
  claim result.size == direct.size
  claim if every reasons in direct { reasons.is_empty() } {
    every links in result { links.is_empty() }
  }

  var links = List.filled(direct.size, List<Reason>())
  for callee, ids in callers {
    for caller in ids {
      down = Link { direction: :calls, other: callee, caller_count: ids.size }
      offer(edit links[caller], total(direct[callee]), down)
      up = Link { direction: :called_by, other: caller, caller_count: ids.size }
      offer(edit links[callee], total(direct[caller]), up)
    }
  }

  links
}
