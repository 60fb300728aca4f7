// Shows that going through a category's groups finds the bids of all its rivals, and no others.

part of contest

spec fn is_in(groups: Groups, group: Int, bid: Bid) -> Bool {
  groups.get(group) is some(bids) and bids.has(bid)
}

spec fn are_groups_of(plan: Plan, bids: [Bid], groups: Groups) -> Bool {
  every group: Int, bid: Bid {
    is_in(groups, group, bid)
      == (bids.has(bid)
        and Int(bid.category) < plan.categories.size
        and plan.categories[bid.category].groups.has(group))
  }
}

proof fn rivals_share_a_group(
  plan: Plan,
  bids: [Bid],
  groups: Groups,
  category: CategoryId,
  support: i128,
) {
  require are_groups_of(plan, bids, groups), Int(category) < plan.categories.size
  claim has_rival(plan, groups, category, support) == any other in bids {
    plan.opposes(category, other.category) and other.support >= support
  }
}
