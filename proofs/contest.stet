// Shows that going through a category's groups and pairs finds the bids of all its rivals, and no
// others.

part of contest

spec fn is_in(groups: Groups, group: Int, bid: Bid) -> Bool {
  groups.get(group) is some(bids) and bids.has(bid)
}

spec fn are_groups_of(plan: Plan, bids: [Bid], groups: Groups) -> Bool {
  every group: Int, bid: Bid {
    is_in(groups, group, bid)
      == (bids.has(bid)
        and Int(bid.category) < plan.categories.size
        and plan.categories[bid.category].groups.has(group))
  }
}

spec fn Field.is_of(self, plan: Plan, bids: [Bid]) -> Bool {
  are_groups_of(plan, bids, @by_group) and every category: CategoryId, bid: Bid {
    (@by_paired.get(category) is some(own) and own.has(bid))
      == (bids.has(bid)
        and bid.category == category
        and plan.paired.get(category) is some(rivals)
        and not rivals.is_empty())
  }
}

proof fn rivals_are_in_the_field(
  plan: Plan,
  bids: [Bid],
  field: Field,
  category: CategoryId,
  support: i128,
) {
  require field.is_of(plan, bids), Int(category) < plan.categories.size
  claim field.has_rival(plan, category, support) == any other in bids {
    plan.opposes(category, other.category) and other.support >= support
  }
}
