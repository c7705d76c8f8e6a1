// Spreads some credit along calls: the fault behind a message is often one call away from it.
import ./reasons { Link, Reason, points_in, total }

const share_percent = 30

// Without a limit, a dispatcher would rise on the number of functions that it calls.
const max_links = 3

// 30% of the score, divided among the callers and rounded down.
pub spec fn due(score: Int, caller_count: Int) -> Int {
  opaque
  if caller_count < 1 { 0 } else { score * 30 / (100 * caller_count) }
}

// The link is a call to or from the function, and has the right number of callers.
pub spec fn is_call(function: Int, link: Link, callers: [List<Size>]) -> Bool {
  caller = if link.direction == :calls { function } else { link.other }
  callee = if link.direction == :calls { link.other } else { function }
  link.other < callers.size
    and 0 <= callee < callers.size
    and link.caller_count == callers[callee].size
    and any each in callers[callee] { each == caller }
}

// The links have at least these points from `other`, unless there are three that are as strong.
spec fn is_counted(links: [Reason], other: Int, points: Int) -> Bool {
  points < 1
    or (any each in links {
      each.why is :link(link) and link.other == other and each.points >= points
    })
    or (links.size == 3 and every each in links { each.points >= points })
}

// Each end of a call has its share of the other's score.
spec fn is_credited(
  caller: Int,
  callee: Int,
  caller_count: Int,
  direct: [List<Reason>],
  links: [List<Reason>],
) -> Bool {
  if not (links.size == direct.size and 0 <= caller < links.size and 0 <= callee < links.size) {
    return false
  }

  is_counted(links[caller], callee, due(points_in(direct[callee]), caller_count))
    and is_counted(links[callee], caller, due(points_in(direct[caller]), caller_count))
}

spec fn is_earned(
  function: Int,
  reason: Reason,
  direct: [List<Reason>],
  callers: [List<Size>],
) -> Bool {
  reason.why is :link(link)
    and is_call(function, link, callers)
    and link.other < direct.size
    and reason.points == due(points_in(direct[link.other]), link.caller_count)
}

// Returns what crosses a call, in either direction, from a function with this score. It's divided
// among the callers of the one that's called, since using what everything uses says little.
fn share(score: Int, caller_count: Int) -> Int {
  require caller_count >= 1, score >= 0

  // All of a helper's callers together get no more than 30% of its score.
  claim 0 <= result and result * caller_count * 10 <= score * 3
  claim result == due(score, caller_count)

  score * share_percent / (100 * caller_count)
}

// Keeps the link if it's one of a function's strongest.
fn offer(edit links: List<Reason>, score: Int, link: Link) {
  proved require links.size <= 3
  claim if score == 0 { links == old links }
  claim links.size <= 3
  claim every each in links {
    (old links).has(each)
      or (each.why == :link(link) and each.points == due(score, link.caller_count))
  }

  claim is_counted(links, link.other, due(score, link.caller_count))
  claim every other: Size {
    every least: Int {
      if is_counted(old links, other, least) { is_counted(links, other, least) }
    }
  }

  points = share(score, link.caller_count)
  if points < 1 { return }
  reason = Reason { points, why: :link(link) }

  // Two functions that call each other are still one link.
  if links.find_where(each => each.why is :link(had) and had.other == link.other) is some(at) {
    if links[at].points < points { links[at] = reason }
  } else {
    links.push(reason)
  }

  links.sort_with((a, b) => a.points > b.points)
  links.truncate(max_links)
}

// Returns the credit that each function gets from its neighbors. `direct` has what each one matches
// by itself, so credit travels along one call and no further.
pub fn spread(direct: [List<Reason>], callers: [List<Size>]) -> List<List<Reason>> {
  require callers.size == direct.size
  claim result.size == direct.size
  claim if every reasons in direct { reasons.is_empty() } {
    every links in result { links.is_empty() }
  }

  // No credit is made up.
  claim every function, links in result {
    links.size <= 3 and every reason in links { is_earned(function, reason, direct, callers) }
  }

  // No call is passed over, in either direction.
  claim every callee, ids in callers {
    every caller in ids { is_credited(caller, callee, ids.size, direct, result) }
  }

  var links = List.filled(direct.size, List<Reason>())
  for callee, ids in callers {
    invariant every done in 0..callee {
      every each in callers[done] { is_credited(each, done, callers[done].size, direct, links) }
    }

    for at, caller in ids {
      invariant every done in 0..callee {
        every each in callers[done] { is_credited(each, done, callers[done].size, direct, links) }
      }

      invariant every each in ids[..at] { is_credited(each, callee, ids.size, direct, links) }

      down = Link { direction: :calls, other: callee, caller_count: ids.size }
      offer(edit links[caller], total(direct[callee]), down)
      up = Link { direction: :called_by, other: caller, caller_count: ids.size }
      offer(edit links[callee], total(direct[caller]), up)
    }
  }

  links
}
