// Works out which of a caller's acceptances and bans still stand.

import ./request { Acceptance, Request }

// Leaves out the acceptances that change nothing: repeats, and those of a category's own seeds.
pub fn tidy(request: Request) -> Request {
  claim result == Request { ..request, acceptances: result.acceptances }
  claim result.acceptances.all_distinct(each => each)
  claim every each: Acceptance {
    result.acceptances.has(each)
      == (request.acceptances.has(each) and not request.has_seed(each.category, each.item))
  }

  if request.acceptances.is_empty() { return request }

  seeds = Set.of(request.categories.flat_map(category => {
    category.seeds.map(item => Acceptance { item, category: category.name })
  }))

  Request { ..request, acceptances: Set.of(request.acceptances).difference(seeds).keys() }
}
