// Decides between the categories that want the same item in the same round.

import ./plan { CategoryId, Plan }

// `support` is the number of the category's picked contexts that list the item.
pub data Bid { category: CategoryId, support: Size }

// A bid that's in neither list was outvoted.
pub data Ruling { unopposed: List<Bid>, contested: List<Bid> }

pub fn judge(plan: Plan, bids: [Bid]) -> Ruling {
  proved require every bid in bids { Int(bid.category) < plan.categories.size }

  // Two rivals never both win an item, and nobody wins one that its rival is contesting.
  claim every winner in result.unopposed {
    every other in result.unopposed + result.contested {
      not plan.opposes(winner.category, other.category)
    }
  }

  // It takes two rivals to set an item aside.
  claim every bid in result.contested {
    any other in result.contested { plan.opposes(bid.category, other.category) }
  }

  // A bid is only dropped for a rival with the winning ratio.
  claim every bid in bids {
    (result.unopposed.has(bid) or result.contested.has(bid)) == not any other in bids {
      plan.opposes(other.category, bid.category)
        and plan.options.winning_ratio is some(ratio)
        and other.support >= ratio * bid.support
    }
  }

  // No bid is made up or repeated.
  claim every bid in result.unopposed + result.contested { bids.has(bid) }
  claim if bids.all_distinct(bid => bid.category) {
    result.unopposed.all_distinct(bid => bid.category)
  }

  standing = bids.filter(bid => not bids.any(other => outvotes(plan, other, bid)))

  // allow(slow-guard): testing the ids costs less than comparing each pair of bids did.
  Ruling {
    unopposed: standing.filter(bid => not is_opposed(plan, bid, standing)),
    contested: standing.filter(bid => is_opposed(plan, bid, standing)),
  }
}

fn outvotes(plan: Plan, winner: Bid, loser: Bid) -> Bool {
  require Int(winner.category) < plan.categories.size and Int(loser.category) < plan.categories.size

  plan.options.winning_ratio is some(ratio)
    and winner.support / ratio >= loser.support
    and plan.are_rivals(winner.category, loser.category)
}

fn is_opposed(plan: Plan, bid: Bid, standing: [Bid]) -> Bool {
  require Int(bid.category) < plan.categories.size
  require every other in standing { Int(other.category) < plan.categories.size }

  standing.any(other => plan.are_rivals(bid.category, other.category))
}
