// Records which categories are rivals, and finds a category's rivals among the bids for an item.
//
// An exclusive group is kept in one of two shapes, and no other module knows which:
// - *Whole.* Each of its categories has its number. That takes little room however large it is, and
//   an item's bids can be filed by group. But a category's groups are searched one by one.
// - *As pairs.* Each of its categories has the set of its rivals, where one step finds any of them.
//   But a large group would make too many pairs.

import ./contest { Bid }
import ./plan { CategoryId }

part proofs/rivalry

// A group with more names than this is always kept whole.
const few_names = 8

// The rivals that each category has from the groups that are kept as pairs.
type Pairs = SideTable<CategoryId, Set<CategoryId>>

// The numbers of the whole groups that name each category.
type Memberships = SideTable<CategoryId, Set<Int>>

pub type Rivalry { groups: Memberships, paired: Pairs, group_count: Int }
  claim @paired.items.size == @groups.items.size
  claim every a: CategoryId, b: CategoryId { has_pair(@paired, a, b) == has_pair(@paired, b, a) }
  claim every a: CategoryId, group: Int {
    if is_in_group(@groups, a, group) { group < @group_count }
  }

pub spec fn Rivalry.category_count(self) -> Int { @groups.items.size }

// The claims use this in place of `are_rivals`, since it has an answer for any ids.
pub spec fn Rivalry.opposes(self, a: CategoryId, b: CategoryId) -> Bool {
  a != b
    and Int(a) < @category_count()
    and Int(b) < @category_count()
    and (has_pair(@paired, a, b) or any group in @groups[a] { @groups[b].has(group) })
}

spec fn has_pair(paired: Pairs, a: CategoryId, b: CategoryId) -> Bool {
  paired.get(a) is some(rivals) and rivals.has(b)
}

spec fn is_in_group(groups: Memberships, category: CategoryId, group: Int) -> Bool {
  groups.get(category) is some(own) and own.has(group)
}

pub fn Rivalry.new(category_count: Size) -> Rivalry {
  claim result.category_count() == category_count
  claim every a: CategoryId, b: CategoryId { not result.opposes(a, b) }

  Rivalry {
    groups: Memberships.with_size(category_count, Set()),
    paired: Pairs.with_size(category_count, Set()),
    group_count: 0,
  }
}

// Makes some categories each other's rivals.
pub fn Rivalry.add_group(edit self, named: [CategoryId]) {
  proved require every id in named { Int(id) < @category_count() }
  claim @category_count() == (old self).category_count()
  claim every a: CategoryId, b: CategoryId {
    @opposes(a, b) == ((old self).opposes(a, b) or (a != b and named.has(a) and named.has(b)))
  }

  if @suits_pairs(named) {
    pair_up(edit @paired, Set.of(named))
  } else {
    add_to_group(edit @groups, named, @group_count)
    @group_count += 1
  }
}

// Pairs only pay where a category would otherwise gather many groups, as it may gather thousands of
// small ones. A group that overlaps no earlier whole one adds nothing to that search, and is
// quicker whole: as pairs, separate teams of eight that want each other's items took 40% longer.
fn Rivalry.suits_pairs(self, named: [CategoryId]) -> Bool {
  proved require every id in named { Int(id) < @category_count() }

  named.size <= few_names and named.any(id => not @groups[id].is_empty())
}

fn add_to_group(edit groups: Memberships, ids: [CategoryId], group: Int) {
  proved require every id in ids { Int(id) < groups.items.size }
  claim groups.items.size == old groups.items.size
  claim every a: CategoryId, other: Int {
    is_in_group(groups, a, other)
      == (is_in_group(old groups, a, other) or (other == group and ids.has(a)))
  }

  for at, id in ids {
    invariant every a: CategoryId, other: Int {
      is_in_group(groups, a, other)
        == (is_in_group(old groups, a, other) or (other == group and ids[..at].has(a)))
    }

    groups[id].add(group)
  }
}

fn pair_up(edit paired: Pairs, ids: Set<CategoryId>) {
  proved require every id in ids { Int(id) < paired.items.size }
  claim paired.items.size == old paired.items.size
  claim every a: CategoryId, b: CategoryId {
    has_pair(paired, a, b) == (has_pair(old paired, a, b) or (a != b and ids.has(a) and ids.has(b)))
  }

  for first in ids {
    invariant every a: CategoryId, b: CategoryId {
      has_pair(paired, a, b)
        == (has_pair(old paired, a, b)
          or (a != b and ids.has(a) and not _rest.has(a) and ids.has(b)))
    }

    spec before = paired
    for second in ids {
      invariant every a: CategoryId, b: CategoryId {
        has_pair(paired, a, b)
          == (has_pair(before, a, b) or (a == first and a != b and ids.has(b) and not _rest.has(b)))
      }

      if first != second { paired[first].add(second) }
    }
  }
}

// This is asked for each item of each context that might be picked. Without `inline`, a run with
// many rivals takes about 5% more instructions.
pub inline fn Rivalry.are_rivals(self, a: CategoryId, b: CategoryId) -> Bool {
  proved require Int(a) < @category_count() and Int(b) < @category_count()
  claim result == @opposes(a, b)

  // Most requests have no pairs, and this is asked too often to search an empty set.
  is_paired = not @paired[a].is_empty() and @paired[a].has(b)
  a != b and (is_paired or @groups[a].has_any(@groups[b]))
}

pub fn Rivalry.may_have_rivals(self, category: CategoryId) -> Bool {
  proved require Int(category) < @category_count()
  claim result or every other: CategoryId { not @opposes(category, other) }

  not @groups[category].is_empty() or not @paired[category].is_empty()
}

// The bids for an item, filed so that a bid needn't be compared with those of categories that
// aren't its rivals, of which there may be thousands.
pub type Field { by_group: BidsByGroup, by_paired: Map<CategoryId, List<Bid>> }

type BidsByGroup = Map<Int, List<Bid>>

pub fn Field.of(rivalry: Rivalry, bids: [Bid]) -> Field {
  proved require every bid in bids { Int(bid.category) < rivalry.category_count() }
  claim result.is_of(rivalry, bids)

  paired = bids.filter(bid => not rivalry.paired[bid.category].is_empty())
  Field {
    by_group: file_by_group(rivalry.groups, bids),
    by_paired: paired.group_by(bid => bid.category),
  }
}

fn file_by_group(groups: Memberships, bids: [Bid]) -> BidsByGroup {
  proved require every bid in bids { Int(bid.category) < groups.items.size }
  claim are_filed_by_group(groups, bids, result)

  var filed = BidsByGroup()
  for at, bid in bids {
    invariant are_filed_by_group(groups, bids[..at], filed)

    spec before = filed
    own = groups[bid.category]
    for group in own {
      invariant every other: Int, each: Bid {
        is_filed(filed, other, each)
          == (is_filed(before, other, each)
            or (each == bid and own.has(other) and not _rest.has(other)))
      }

      filed.get_or_insert(group, []).push(bid)
    }
  }

  filed
}

// Whether a rival of a category has a bid with at least this much support.
pub fn Field.has_rival(self, rivalry: Rivalry, category: CategoryId, support: i128) -> Bool {
  // With `proved require`, the prover can't follow a `filter` that calls this.
  require Int(category) < rivalry.groups.items.size

  in_a_group = rivalry.groups[category].any(group => {
    @by_group.get(group) is some(bids) and has_other(bids, category, support)
  })

  if in_a_group { return true }

  // This goes through the paired rivals or the bidders, whichever are fewer.
  rivals = rivalry.paired[category]
  if rivals.size <= @by_paired.size {
    rivals.any(rival => @by_paired.get(rival) is some(bids) and has_other(bids, category, support))
  } else {
    @by_paired.any((bidder, bids) => has_other(bids, category, support) and rivals.has(bidder))
  }
}

fn has_other(bids: [Bid], category: CategoryId, support: i128) -> Bool {
  bids.any(other => other.category != category and other.support >= support)
}
