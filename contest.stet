// Decides between the categories that want the same item in the same round.

import ./plan { CategoryId, Plan }

// `support` is the number of the category's picked contexts that list the item.
pub data Bid { category: CategoryId, support: Size }

// A bid that's in neither list was outvoted.
pub data Ruling { unopposed: List<Bid>, contested: List<Bid> }

pub fn judge(plan: Plan, bids: [Bid]) -> Ruling {
  standing = bids.filter(bid => not bids.any(other => outvotes(plan, other, bid)))
  Ruling {
    unopposed: standing.filter(bid => not is_opposed(plan, bid, standing)),
    contested: standing.filter(bid => is_opposed(plan, bid, standing)),
  }
}

fn outvotes(plan: Plan, winner: Bid, loser: Bid) -> Bool {
  plan.options.winning_ratio is some(ratio)
    and winner.support / ratio >= loser.support
    and plan.are_rivals(winner.category, loser.category)
}

fn is_opposed(plan: Plan, bid: Bid, standing: [Bid]) -> Bool {
  standing.any(other => plan.are_rivals(bid.category, other.category))
}
