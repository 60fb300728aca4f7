// Works out which of a caller's acceptances and bans still stand.

import ./plan { Plan }
import ./request { Acceptance, Ban, Request }

// Leaves out the acceptances that change nothing: repeats, and those of a category's own seeds.
pub fn tidy(request: Request) -> Request {
  claim result == Request { ..request, acceptances: result.acceptances }
  claim result.acceptances.all_distinct(each => each)
  claim every each: Acceptance {
    result.acceptances.has(each)
      == (request.acceptances.has(each) and not request.has_seed(each.category, each.item))
  }

  if request.acceptances.is_empty() { return request }

  seeds = Set.of(request.categories.flat_map(category => {
    category.seeds.map(item => Acceptance { item, category: category.name })
  }))

  Request { ..request, acceptances: Set.of(request.acceptances).difference(seeds).keys() }
}

// Adds one call's decisions to a request, and drops the earlier ones that they overrule. Decisions
// that can't both stand are left in, so that the request is refused as a fresh one would be.
pub fn revise(request: Request, plan: Plan, acceptances: [Acceptance], bans: [Ban]) -> Request {
  (accepted, banned) = (Set.of(acceptances), Set.of(bans))
  kept_bans = request.bans.filter(ban => {
    not (ban.category is some(category) and accepted.has(Acceptance { item: ban.item, category }))
  })

  by_item = acceptances.group_by(each => copy each.item)
  kept_acceptances = request.acceptances.filter(earlier => {
    not banned.has(Ban { item: earlier.item })
      and not banned.has(Ban { item: earlier.item, category: earlier.category })
      and not (by_item.get(earlier.item) is some(later)
        and later.any(each => plan.names_rivals(earlier.category, each.category)))
  })

  Request { ..request, bans: kept_bans + bans, acceptances: kept_acceptances + acceptances }
}
