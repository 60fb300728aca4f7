// Works out which of a caller's decisions still stand.

import ./plan { Plan }
import ./report { Outcome }
import ./request { Acceptance, Ban, Request }

// Leaves out the acceptances that change nothing: repeats, and those of a category's own seeds.
pub fn tidy(request: Request) -> Request {
  claim result == Request { ..request, acceptances: result.acceptances }
  claim is_tidy(request, result.acceptances)
  claim every each: Acceptance {
    result.acceptances.has(each)
      == (request.acceptances.has(each) and not request.has_seed(each.category, each.item))
  }

  claim every category: Text, item: Text {
    result.starts_with(category, item) == request.starts_with(category, item)
  }

  claim if is_tidy(request, request.acceptances) { result == request }

  if request.acceptances.is_empty() { return request }

  var acceptances = List<Acceptance>()
  var seen = Set.of(request.categories.flat_map(category => {
    category.seeds.map(item => Acceptance { item, category: category.name })
  }))

  for at, acceptance in request.acceptances {
    invariant every each: Acceptance {
      seen.has(each)
        == (request.has_seed(each.category, each.item) or request.acceptances[..at].has(each))
    }

    invariant every each: Acceptance {
      acceptances.has(each)
        == (request.acceptances[..at].has(each) and not request.has_seed(each.category, each.item))
    }

    // A request that's already tidy loses nothing, and keeps its order.
    invariant if is_tidy(request, request.acceptances) { acceptances == request.acceptances[..at] }

    if seen.add(acceptance) { acceptances.push(acceptance) }
  }

  Request { ..request, acceptances }
}

pub spec fn is_tidy(request: Request, acceptances: [Acceptance]) -> Bool {
  acceptances.all_distinct(each => each)
    and every each in acceptances { not request.has_seed(each.category, each.item) }
}

// Whether a request has some new decisions, and those of an earlier one that they don't overrule.
pub spec fn is_revision(
  revised: Request,
  earlier: Request,
  acceptances: [Acceptance],
  bans: [Ban],
) -> Bool {
  revised == Request { ..earlier, bans: revised.bans, acceptances: revised.acceptances }
    and revised.bans == earlier.bans.filter(ban => not is_lifted(ban, acceptances)) + bans
    and revised.acceptances
      == earlier.acceptances.filter(each => not is_taken_back(earlier, each, acceptances, bans))
        + acceptances
}

pub spec fn is_lifted(ban: Ban, acceptances: [Acceptance]) -> Bool {
  any each in acceptances { each.item == ban.item and ban.category == each.category }
}

pub spec fn is_taken_back(
  request: Request,
  earlier: Acceptance,
  acceptances: [Acceptance],
  bans: [Ban],
) -> Bool {
  any ban in bans { ban.covers(earlier.category, earlier.item) }
    or (not request.finished.has(earlier.category) and any each in acceptances {
      each.item == earlier.item and request.are_rivals(earlier.category, each.category)
    })
}

// Adds one call's decisions to a request, and drops the earlier ones that they overrule. Decisions
// that can't both stand are left in, so that the request is refused as a fresh one would be.
pub fn revise(request: Request, plan: Plan, acceptances: [Acceptance], bans: [Ban]) -> Request {
  proved require every a: Text, b: Text {
    plan.are_rivals_by_name(a, b) == request.are_rivals(a, b)
  }

  proved require every name: Text { plan.is_finished_by_name(name) == request.finished.has(name) }
  claim is_revision(result, request, acceptances, bans)

  (accepted, banned) = (Set.of(acceptances), Set.of(bans))
  kept_bans = request.bans.filter(ban => {
    not (ban.category is some(category) and accepted.has(Acceptance { item: ban.item, category }))
  })

  by_item = acceptances.group_by(each => copy each.item)
  prove every earlier in request.acceptances {
    has_rival_in(plan, by_item, earlier) == any each in acceptances {
      each.item == earlier.item and request.are_rivals(earlier.category, each.category)
    }
  }

  prove every earlier in request.acceptances {
    is_covered(banned, earlier) == any ban in bans { ban.covers(earlier.category, earlier.item) }
  }

  // A finished category doesn't give an item up to a rival.
  kept_acceptances = request.acceptances.filter(each => {
    not is_covered(banned, each)
      and (plan.is_finished_by_name(each.category) or not has_rival_in(plan, by_item, each))
  })

  Request { ..request, bans: kept_bans + bans, acceptances: kept_acceptances + acceptances }
}

// Accepts a category's additions, and names it as finished.
pub fn finish(request: Request, outcome: Outcome) -> Request {
  added = outcome.additions.map(each => Acceptance { item: each.item, category: outcome.name })
  Request {
    ..request,
    acceptances: request.acceptances + added,
    finished: request.finished + [copy outcome.name],
  }
}

fn is_covered(bans: Set<Ban>, acceptance: Acceptance) -> Bool {
  Acceptance { item, category } = acceptance
  bans.has(Ban { item }) or bans.has(Ban { item, category })
}

fn has_rival_in(plan: Plan, by_item: Map<Text, List<Acceptance>>, acceptance: Acceptance) -> Bool {
  by_item.get(acceptance.item) is some(others)
    and others.any(other => plan.are_rivals_by_name(acceptance.category, other.category))
}
