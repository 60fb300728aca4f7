// Grows the categories in rounds. Everything in a round is decided from the roster as it was when
// the round began, so no category gains by being listed first.

import ./contest { Bid }
import ./incidence { ItemId }
import ./plan { CategoryId }
import ./roster { Contestant, Member, Roster }
import ./survey { Candidate, Survey }

// What a round would do.
type Proposal {
  surveys: SideTable<CategoryId, Survey>,
  // The candidates that each category won and that reach its bar, the best first.
  shortlists: SideTable<CategoryId, List<Candidate>>,
  contests: List<(ItemId, List<Bid>)>,
}

pub fn grow(edit roster: Roster) {
  var round = 1
  loop {
    proposal = propose(roster)
    if not proposal.changes_anything() { return }
    proposal.carry_out(edit roster, round)
    round += 1
  }
}

fn propose(roster: Roster) -> Proposal {
  var surveys = SideTable<CategoryId, Survey>(), bids = Map<ItemId, List<Bid>>()
  for category: CategoryId, _ in roster.plan.categories {
    surveys.push(Survey.of(roster, category))
    for candidate in surveys[category].candidates {
      if is_supported(roster, candidate) and roster.is_open(category, candidate.item) {
        bids.get_or_insert(candidate.item, []).push(Bid { category, support: candidate.support })
      }
    }
  }

  var won = Set<(CategoryId, ItemId)>(), contests = List<(ItemId, List<Bid>)>()
  for item, item_bids in bids {
    ruling = contest.judge(roster.plan, item_bids)
    for bid in ruling.unopposed { won.add((bid.category, item)) }
    if not ruling.contested.is_empty() { contests.push((item, ruling.contested)) }
  }

  contests.sort_by(((item, _)) => item)

  var shortlists = SideTable<CategoryId, List<Candidate>>()
  for category: CategoryId, _ in roster.plan.categories {
    survey = surveys[category]
    shortlist =
      survey.candidates.filter(each => each.score >= survey.bar and won.has((category, each.item)))
    shortlists.push(shortlist.sorted_by(each => (-each.score, each.item)))
  }

  Proposal { surveys, shortlists, contests }
}

fn is_supported(roster: Roster, candidate: Candidate) -> Bool {
  candidate.support >= roster.plan.options.min_support
}

// How many items a category may add in the next round.
fn quota(roster: Roster, category: CategoryId) -> Int {
  // A product that overflows is far more than there are items.
  size = roster.members[category].size
  size.mul_div(roster.plan.options.growth_percent, 100, :ceiling) else roster.incidence.items.size
}

fn Proposal.changes_anything(self) -> Bool {
  not @contests.is_empty() or @shortlists.items.any(shortlist => not shortlist.is_empty())
}

fn Proposal.carry_out(self, edit roster: Roster, round: Size) {
  for (item, bids) in @contests {
    contestants = bids.map(bid => {
      support = @surveys[bid.category].support_for(roster, item)
      Contestant { category: bid.category, round, support }
    })

    roster.set_aside(item, contestants)
  }

  for position, shortlist in @shortlists.items {
    category = CategoryId(position)
    for candidate in shortlist.first_items(quota(roster, category)) {
      support = @surveys[category].support_for(roster, candidate.item)
      roster.admit(category, candidate.item, Member { round, score: candidate.score, support })
    }
  }
}
