// Shows that going through a category's groups and pairs finds the bids of all its rivals, and no
// others.

part of rivalry

spec fn is_filed(filed: BidsByGroup, group: Int, bid: Bid) -> Bool {
  filed.get(group) is some(bids) and bids.has(bid)
}

spec fn are_filed_by_group(groups: Memberships, bids: [Bid], filed: BidsByGroup) -> Bool {
  every group: Int, bid: Bid {
    is_filed(filed, group, bid) == (bids.has(bid) and is_in_group(groups, bid.category, group))
  }
}

pub spec fn Field.is_of(self, rivalry: Rivalry, bids: [Bid]) -> Bool {
  are_filed_by_group(rivalry.groups, bids, @by_group) and every category: CategoryId, bid: Bid {
    (@by_paired.get(category) is some(own) and own.has(bid))
      == (bids.has(bid)
        and bid.category == category
        and rivalry.paired.get(category) is some(rivals)
        and not rivals.is_empty())
  }
}

pub proof fn rivals_are_in_the_field(
  rivalry: Rivalry,
  bids: [Bid],
  field: Field,
  category: CategoryId,
  support: i128,
) {
  require field.is_of(rivalry, bids), Int(category) < rivalry.category_count()
  claim field.has_rival(rivalry, category, support) == any other in bids {
    rivalry.opposes(category, other.category) and other.support >= support
  }
}
