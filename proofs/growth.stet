// Says what a proposal has to be like for the roster to accept all of it.

part of growth

// Whether a survey's picked contexts support an item, as they have to before it's bid for.
spec fn picked_contexts_support(roster: Roster, survey: Survey, item: ItemId) -> Bool {
  survey.candidates.get(item) is some(support) and support >= roster.plan.options.min_support
}

spec fn may_bid(
  roster: Roster,
  surveys: SideTable<CategoryId, Survey>,
  category: CategoryId,
  item: ItemId,
) -> Bool {
  roster.is_free(category, item)
    and surveys.get(category) is some(survey)
    and picked_contexts_support(roster, survey, item)
    and survey.is_within(roster.incidence)
    and survey.scorer.score(roster, item) >= survey.scorer.bar
}

// Whether each side of a contest that's been recorded since an earlier roster had the right to bid.
spec fn are_new_sides_bids(
  roster: Roster,
  earlier: Roster,
  surveys: SideTable<CategoryId, Survey>,
) -> Bool {
  every item: ItemId, side: Contestant {
    if roster.has_side(item, side) and not earlier.has_side(item, side) {
      may_bid(earlier, surveys, side.category, item)
    }
  }
}

// Whether the winners and the contests could all be recorded, in any order, without breaking a
// rule.
spec fn Proposal.fits(self, roster: Roster) -> Bool {
  @surveys.items.size == roster.plan.categories.size
    and every id, survey in @surveys.items { survey.is_of(roster, CategoryId(id)) }
    and every id, survey in @surveys.items {
      every context, _ in survey.picked { roster.spares_rivals(CategoryId(id), context) }
    }
    and are_fair_wins(roster, @surveys, @won)
    and are_fair_contests(roster, @surveys, @won, @contests)
}

spec fn has_won(
  won: SideTable<CategoryId, List<Candidate>>,
  category: CategoryId,
  item: ItemId,
) -> Bool {
  won.get(category) is some(candidates) and any each in candidates { each.item == item }
}

spec fn are_fair_wins(
  roster: Roster,
  surveys: SideTable<CategoryId, Survey>,
  won: SideTable<CategoryId, List<Candidate>>,
) -> Bool {
  won.items.size == roster.plan.categories.size
    and every candidates in won.items { candidates.all_distinct(each => each.item) }
    and every category: CategoryId, item: ItemId {
      if has_won(won, category, item) { may_bid(roster, surveys, category, item) }
    }
    and every a: CategoryId, b: CategoryId, item: ItemId {
      if has_won(won, a, item) and has_won(won, b, item) { not roster.plan.opposes(a, b) }
    }
}

spec fn are_opposed(roster: Roster, bids: [Bid]) -> Bool {
  not bids.is_empty() and every bid in bids {
    any other in bids { roster.plan.opposes(bid.category, other.category) }
  }
}

spec fn are_fair_contests(
  roster: Roster,
  surveys: SideTable<CategoryId, Survey>,
  won: SideTable<CategoryId, List<Candidate>>,
  contests: [(ItemId, List<Bid>)],
) -> Bool {
  contests.all_distinct(each => each.0) and every each in contests {
    are_opposed(roster, each.1) and every bid in each.1 {
      may_bid(roster, surveys, bid.category, each.0) and every winner: CategoryId {
        if has_won(won, winner, each.0) { not roster.plan.excludes(winner, bid.category) }
      }
    }
  }
}

spec fn are_fair_bids(
  roster: Roster,
  surveys: SideTable<CategoryId, Survey>,
  bids: Map<ItemId, List<Bid>>,
) -> Bool {
  every item, offers in bids {
    every bid in offers { may_bid(roster, surveys, bid.category, item) }
  }
}

spec fn are_settled(
  roster: Roster,
  won: SideTable<CategoryId, List<Candidate>>,
  item: ItemId,
  bids: [Bid],
) -> Bool {
  every bid in bids {
    contest.is_outvoted(roster.plan, bids, bid) or has_won(won, bid.category, item)
  }
}

// Whether a look was taken at the roster as it is now. Unless `max_rounds` cut the run short, every
// bid that stands in it is from a category that's finished or full.
pub spec fn LastLook.is_of(self, roster: Roster) -> Bool {
  roster.is_within_limit()
    and roster.plan.has_fair_seeds(roster.incidence)
    and @surveys.items.size == roster.plan.categories.size
    and every id, survey in @surveys.items { survey.is_of(roster, CategoryId(id)) }
    and every id, survey in @surveys.items {
      are_left_out(roster, CategoryId(id), survey.candidates)
    }
    and are_fair_bids(roster, @surveys, @bids)
    and (roster.plan.options.max_rounds is not none or every _, bids in @bids {
      every bid in bids {
        contest.is_outvoted(roster.plan, bids, bid) or is_capped(roster, bid.category)
      }
    })
}
