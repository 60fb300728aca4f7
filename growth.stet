// Grows the categories in rounds. Everything in a round is decided from the roster as it was when
// the round began, so no category gains by being listed first.

import ./contest { Bid }
import ./incidence { ItemId }
import ./plan { CategoryId }
import ./roster { Contestant, Member, Roster }
import ./survey { Survey }

// Why a category stopped growing. The cases follow the steps of a round backward, and the one
// that's given is the step that stopped the item that got furthest.
pub table Stop         | description: Str {
  addition_limit       | "it has as many additions as max_additions allows"
  round_limit          | "it was still growing after max_rounds"
  poor_fit             | "the items left mostly keep other company"
  rivals               | "its rivals hold or dispute the items left"
  too_little_support   | "too few of its contexts agree on any item left"
  exhausted            | "its most specific contexts list nothing new"
  no_specific_contexts | "no context is specific to it"
}

type Candidate { item: ItemId, score: Int }

// What a round would do.
type Proposal {
  surveys: SideTable<CategoryId, Survey>,
  // The items that each category bid for and that no rival opposed, the best first.
  won: SideTable<CategoryId, List<Candidate>>,
  contests: List<(ItemId, List<Bid>)>,
}

// Runs rounds until one would change nothing. A category that adds nothing in one round may still
// add something in a later one, so the reasons for stopping all come from that last look.
pub fn grow(edit roster: Roster) -> SideTable<CategoryId, Stop> {
  var round = 1
  loop {
    proposal = propose(roster)
    is_past_limit = roster.plan.options.max_rounds is some(limit) and round > limit
    if is_past_limit or not proposal.changes_anything(roster) {
      return SideTable { items: roster.plan.ids().map(category => proposal.stop(roster, category)) }
    }

    proposal.carry_out(edit roster, round)
    round += 1
  }
}

fn propose(roster: Roster) -> Proposal {
  surveys = SideTable<CategoryId, Survey> {
    items: roster.plan.ids().map(id => Survey.of(roster, id)),
  }

  var won = SideTable<CategoryId, List<Candidate>>.filled(roster.plan.categories, [])
  var contests = List<(ItemId, List<Bid>)>()
  for item, bids in collect_bids(roster, surveys) {
    ruling = contest.judge(roster.plan, bids)
    for bid in ruling.unopposed {
      won[bid.category].push(Candidate { item, score: surveys[bid.category].score(roster, item) })
    }

    if not ruling.contested.is_empty() { contests.push((item, ruling.contested)) }
  }

  for edit candidates in won.items { candidates.sort_by(each => (-each.score, each.item)) }
  contests.sort_by(((item, _)) => item)
  Proposal { surveys, won, contests }
}

fn collect_bids(roster: Roster, surveys: SideTable<CategoryId, Survey>) -> Map<ItemId, List<Bid>> {
  var bids = Map<ItemId, List<Bid>>()
  for category in roster.plan.ids() {
    for item, support in surveys[category].candidates {
      if is_enough(roster, support) and roster.is_open(category, item) {
        bids.get_or_insert(item, []).push(Bid { category, support })
      }
    }
  }

  bids
}

fn is_enough(roster: Roster, support: Int) -> Bool { support >= roster.plan.options.min_support }

// How many items a category may add in the next round.
fn quota(roster: Roster, category: CategoryId) -> Size {
  options = roster.plan.options
  size = roster.members[category].size
  var most = (i128(size) * options.growth_percent + 99) / 100
  if options.max_additions is some(limit) {
    most = min(most, limit - (size - roster.plan.categories[category].seeds.size))
  }

  Size(min(most, roster.incidence.items.size))
}

// Returns the items that a category won and that reach its bar.
fn Proposal.shortlist(self, category: CategoryId) -> [Candidate] {
  @won[category][..@won[category].partition_point(each => each.score >= @surveys[category].bar)]
}

fn Proposal.admitted(self, roster: Roster, category: CategoryId) -> List<Candidate> {
  copy @shortlist(category).first_items(quota(roster, category))
}

fn Proposal.changes_anything(self, roster: Roster) -> Bool {
  not @contests.is_empty() or roster.plan.ids().any(id => not @admitted(roster, id).is_empty())
}

fn Proposal.stop(self, roster: Roster, category: CategoryId) -> Stop {
  survey = @surveys[category]
  if not @shortlist(category).is_empty() {
    return if quota(roster, category) == 0 { :addition_limit } else { :round_limit }
  }

  if not @won[category].is_empty() { return :poor_fit }
  if survey.candidates.any((_, support) => is_enough(roster, support)) { return :rivals }
  if not survey.candidates.is_empty() { return :too_little_support }
  if survey.picked.is_empty() { :no_specific_contexts } else { :exhausted }
}

fn Proposal.carry_out(self, edit roster: Roster, round: Size) {
  for (item, bids) in @contests {
    contestants = bids.map(bid => {
      support = @surveys[bid.category].support_for(roster, item)
      Contestant { category: bid.category, round, support }
    })

    // allow(slow-guard): the roster's claims rest on this check, which runs once a contest.
    roster.set_aside(item, contestants)
  }

  for category in roster.plan.ids() {
    for candidate in @admitted(roster, category) {
      support = @surveys[category].support_for(roster, candidate.item)

      // allow(slow-guard): the roster's claims rest on this check, which runs once an addition.
      roster.admit(category, candidate.item, Member { round, score: candidate.score, support })
    }
  }
}
