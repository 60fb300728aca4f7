// Decides between the categories that want the same item in the same round.

import ./company { Share }
import ./plan { CategoryId, Plan }
import ./rivalry { Field, rivals_are_in_the_field }

// `support` is the number of the category's picked contexts that list the item. `score` has no say
// here, and is kept to rank the item if the bid wins.
pub data Bid { category: CategoryId, support: Size, score: Share = 0 }

// A bid that's in neither list was outvoted.
pub data Ruling { unopposed: List<Bid>, contested: List<Bid> }

pub spec fn is_outvoted(plan: Plan, bids: [Bid], bid: Bid) -> Bool {
  any other in bids {
    plan.opposes(other.category, bid.category)
      and plan.options.winning_ratio is some(ratio)
      and other.support >= ratio * bid.support
  }
}

pub fn judge(plan: Plan, bids: [Bid]) -> Ruling {
  proved require every bid in bids { Int(bid.category) < plan.categories.size }

  // Two rivals never both win an item, and nobody wins one that its rival is contesting.
  claim every winner in result.unopposed {
    every other in result.unopposed + result.contested {
      not plan.opposes(winner.category, other.category)
    }
  }

  // It takes two rivals to set an item aside.
  claim every bid in result.contested {
    any other in result.contested { plan.opposes(bid.category, other.category) }
  }

  // A bid is only dropped for a rival with the winning ratio.
  claim every bid in bids {
    (result.unopposed.has(bid) or result.contested.has(bid)) == not is_outvoted(plan, bids, bid)
  }

  // No bid is made up or repeated.
  claim every bid in result.unopposed + result.contested { bids.has(bid) }
  claim if bids.all_distinct(bid => bid.category) {
    result.unopposed.all_distinct(bid => bid.category)
  }

  // Most items have one bid, which isn't worth sorting into groups.
  if bids.size == 1 { return Ruling { unopposed: copy bids, contested: [] } }

  standing = drop_outvoted(plan, bids)
  field = Field.of(plan.rivalry, standing)
  prove every bid in standing {
    field.has_rival(plan.rivalry, bid.category, 0)
      == any other in standing { plan.opposes(bid.category, other.category) }
  } by {
    rivals_are_in_the_field(plan.rivalry, standing, field, bid.category, 0)
  }

  prove every bid in standing {
    every other in standing {
      if plan.opposes(bid.category, other.category) {
        field.has_rival(plan.rivalry, other.category, 0)
      }
    }
  }

  Ruling {
    unopposed: standing.filter(bid => not field.has_rival(plan.rivalry, bid.category, 0)),
    contested: standing.filter(bid => field.has_rival(plan.rivalry, bid.category, 0)),
  }
}

fn drop_outvoted(plan: Plan, bids: [Bid]) -> List<Bid> {
  proved require every bid in bids { Int(bid.category) < plan.categories.size }
  claim every bid in result { bids.has(bid) }
  claim every bid in bids { result.has(bid) == not is_outvoted(plan, bids, bid) }
  claim if bids.all_distinct(bid => bid.category) { result.all_distinct(bid => bid.category) }

  ratio = plan.options.winning_ratio else return copy bids
  field = Field.of(plan.rivalry, bids)
  prove every bid in bids {
    field.has_rival(plan.rivalry, bid.category, i128(ratio) * bid.support)
      == is_outvoted(plan, bids, bid)
  } by {
    rivals_are_in_the_field(plan.rivalry, bids, field, bid.category, i128(ratio) * bid.support)
  }

  bids.filter(bid => not field.has_rival(plan.rivalry, bid.category, i128(ratio) * bid.support))
}

// Returns the rivals whose bids have the winning ratio over a bid.
pub fn outvoters(plan: Plan, bids: [Bid], bid: Bid) -> List<CategoryId> {
  proved require Int(bid.category) < plan.categories.size
  proved require every other in bids { Int(other.category) < plan.categories.size }

  // This names someone for exactly the bids that `judge` drops.
  claim result.is_empty() == not is_outvoted(plan, bids, bid)
  claim every other in result { plan.opposes(other, bid.category) }

  ratio = plan.options.winning_ratio else return []
  stronger = bids.filter(other => other.support >= i128(ratio) * bid.support)
  stronger.map(other => other.category).filter(other => plan.are_rivals(other, bid.category))
}
