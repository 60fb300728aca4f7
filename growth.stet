// Grows the categories in rounds. Everything in a round is decided from the roster as it was when
// the round began, so no category gains by being listed first.

import ./company { Share }
import ./contest { Bid }
import ./incidence { ItemId }
import ./plan { CategoryId }
import ./roster { Contestant, Member, Roster, closing_leaves_fewer }
import ./survey { Survey }
import ./tally { are_left_out }

part proofs/growth

// Why a category stopped growing. Unless it's finished, the one that's given is the first that's
// true of an item left.
pub table Stop         | description: Str {
  finished             | "it was marked as finished"
  addition_limit       | "it has as many additions as max_additions allows"
  round_limit          | "it was still growing after max_rounds"
  poor_fit             | "the items left mostly keep other company"
  rivals               | "its rivals hold or dispute the items left"
  too_little_support   | "too few of its contexts agree on any item left"
  exhausted            | "its most specific contexts list nothing new"
  no_specific_contexts | "no context is specific to it"
}

type Candidate { item: ItemId, score: Share }

// What a round would do.
type Proposal {
  surveys: SideTable<CategoryId, Survey>,
  bids: Map<ItemId, List<Bid>>,
  // The items that each category bid for and that no rival opposed, the best first.
  won: SideTable<CategoryId, List<Candidate>>,
  contests: List<(ItemId, List<Bid>)>,
}

// The round that would have come next, which says why each category stopped and what it left out.
pub data LastLook {
  stops: SideTable<CategoryId, Stop>,
  surveys: SideTable<CategoryId, Survey>,
  bids: Map<ItemId, List<Bid>>,
}

pub spec fn is_full(roster: Roster, category: CategoryId) -> Bool {
  roster.plan.options.max_additions is some(limit) and roster.addition_count(category) == limit
}

pub spec fn is_capped(roster: Roster, category: CategoryId) -> Bool {
  roster.plan.finished.has(category) or is_full(roster, category)
}

// Runs rounds until one would change nothing. A category that adds nothing in one round may still
// add something in a later one, so the reasons for stopping all come from that last look.
pub fn grow(edit roster: Roster) -> LastLook {
  proved require roster.is_before(1) and roster.is_within_limit()
  proved require roster.plan.has_fair_seeds(roster.incidence)
  claim roster.extends(old roster) and result.is_of(roster)
  claim terminates

  // The limits are kept, and one is only given as the reason if it applies.
  claim roster.is_within_limit()
  claim if roster.plan.options.max_rounds is some(limit) { roster.is_before(limit + 1) }
  claim result.stops.items.size == roster.plan.categories.size
    and every id, stop in result.stops.items {
      (stop is not :addition_limit or is_full(roster, CategoryId(id)))
        and (stop is not :round_limit or roster.plan.options.max_rounds is not none)
        and (stop is :finished) == roster.plan.finished.has(CategoryId(id))
    }

  var round: Size = 1
  loop {
    // Every member joined in an earlier round.
    invariant round >= 1 and roster.is_before(round) and roster.extends(old roster)
    invariant roster.is_within_limit()

    // The last look may be one round past the limit.
    invariant if roster.plan.options.max_rounds is some(limit) { round <= limit + 1 }

    // Each round closes some item to some category, and nothing opens one again.
    decreases roster.free_pairs()

    proposal = propose(roster)
    is_past_limit = roster.plan.options.max_rounds is some(limit) and round > limit
    if is_past_limit or not proposal.changes_anything(roster) {
      stops = roster.plan.ids().map(category => proposal.stop(roster, category))
      Proposal { surveys, bids, .. } = take proposal
      return LastLook { stops: SideTable { items: stops }, surveys, bids }
    }

    spec before = roster
    proposal.carry_out(edit roster, round)
    proof closing_leaves_fewer(roster, before)
    round += 1
  }
}

fn propose(roster: Roster) -> Proposal {
  claim result.fits(roster) and are_fair_bids(roster, result.surveys, result.bids)
  claim every id, survey in result.surveys.items {
    are_left_out(roster, CategoryId(id), survey.candidates)
  }

  // A bid that stands is won or contested.
  claim result.contests.size > 0
    or every item, bids in result.bids { are_settled(roster, result.won, item, bids) }

  surveys = SideTable<CategoryId, Survey> {
    items: roster.plan.ids().map(id => Survey.of(roster, id)),
  }

  var won = SideTable<CategoryId, List<Candidate>>.filled(roster.plan.categories, [])
  var contests = List<(ItemId, List<Bid>)>()
  bids_by_item = collect_bids(roster, surveys)
  for item, bids in bids_by_item {
    invariant are_fair_wins(roster, surveys, won)
    invariant are_fair_contests(roster, surveys, won, contests)
    invariant every category: CategoryId, each: ItemId {
      if has_won(won, category, each) { not _rest.has(each) }
    }

    invariant every each in contests { not _rest.has(each.0) }
    invariant contests.size > 0 or every each, offers in bids_by_item {
      _rest.has(each) or are_settled(roster, won, each, offers)
    }

    ruling = contest.judge(roster.plan, bids)
    prove every a in ruling.unopposed {
      every b in ruling.unopposed { not roster.plan.opposes(a.category, b.category) }
    }

    prove every a in ruling.unopposed {
      every b in ruling.contested { not roster.plan.opposes(a.category, b.category) }
    }

    prove every a in ruling.unopposed {
      every b in ruling.contested { a.category != b.category }
    }

    prove every category: CategoryId { not has_won(won, category, item) }
    record_wins(edit won, item, ruling.unopposed)
    prove every category: CategoryId {
      if has_won(won, category, item) {
        any bid in ruling.unopposed { bid.category == category }
      }
    }

    if not ruling.contested.is_empty() { contests.push((item, ruling.contested)) }
  }

  rank(edit won)
  prove are_fair_wins(roster, surveys, won)
  prove are_fair_contests(roster, surveys, won, contests)
  contests.sort_by(((item, _)) => item)
  prove are_fair_contests(roster, surveys, won, contests)
  Proposal { surveys, bids: bids_by_item, won, contests }
}

// Lists an item under each category that won it.
fn record_wins(edit won: SideTable<CategoryId, List<Candidate>>, item: ItemId, winners: [Bid]) {
  proved require every bid in winners { Int(bid.category) < won.items.size }
  proved require winners.all_distinct(bid => bid.category)
    and every bid in winners { not has_won(won, bid.category, item) }
  proved require every candidates in won.items { candidates.all_distinct(each => each.item) }
  claim won.items.size == old won.items.size
    and every candidates in won.items { candidates.all_distinct(each => each.item) }
  claim every category: CategoryId, each: ItemId {
    has_won(won, category, each)
      == (has_won(old won, category, each)
        or (each == item and any bid in winners { bid.category == category }))
  }

  for at, bid in winners {
    invariant every category: CategoryId, each: ItemId {
      has_won(won, category, each)
        == (has_won(old won, category, each)
          or (each == item and any done in winners[..at] { done.category == category }))
    }

    won[bid.category].push(Candidate { item, score: bid.score })
  }
}

// Puts each category's best candidates first.
fn rank(edit won: SideTable<CategoryId, List<Candidate>>) {
  proved require every candidates in won.items { candidates.all_distinct(each => each.item) }
  claim won.items.size == old won.items.size
  claim every candidates in won.items { candidates.all_distinct(each => each.item) }
  claim every category: CategoryId, item: ItemId {
    has_won(won, category, item) == has_won(old won, category, item)
  }

  for edit candidates in won.items { candidates.sort_by(each => (-each.score, each.item)) }
}

fn collect_bids(roster: Roster, surveys: SideTable<CategoryId, Survey>) -> Map<ItemId, List<Bid>> {
  proved require surveys.items.size == roster.plan.categories.size
  proved require every id, survey in surveys.items { survey.is_of(roster, CategoryId(id)) }

  // Only a bid can contest or outvote, and each is for an item that reaches the bidder's bar.
  claim every item, offers in result {
    offers.all_distinct(bid => bid.category)
      and every bid in offers { may_bid(roster, surveys, bid.category, item) }
  }

  var bids = Map<ItemId, List<Bid>>()
  for at, category in roster.plan.ids() {
    invariant every item, offers in bids {
      offers.all_distinct(bid => bid.category) and every bid in offers {
        may_bid(roster, surveys, bid.category, item) and Int(bid.category) < at
      }
    }

    survey = surveys[category]
    for item, support in survey.candidates {
      invariant every each, offers in bids {
        offers.all_distinct(bid => bid.category) and every bid in offers {
          may_bid(roster, surveys, bid.category, each)
            and (Int(bid.category) < at or (bid.category == category and not _rest.has(each)))
        }
      }

      if not is_enough(roster, support) or not roster.is_open(category, item) { continue }
      score = survey.scorer.fit(roster, item) else continue
      bids.get_or_insert(item, []).push(Bid { category, support, score })
    }
  }

  bids
}

fn is_enough(roster: Roster, support: Int) -> Bool { support >= roster.plan.options.min_support }

pub fn has_room(roster: Roster, category: CategoryId) -> Bool {
  proved require Int(category) < roster.plan.categories.size and roster.is_within_limit()
  claim if roster.plan.has_fair_seeds(roster.incidence) {
    result == not is_capped(roster, category)
  }

  quota(roster, category) > 0
}

// How many items a category may add in the next round.
fn quota(roster: Roster, category: CategoryId) -> Size {
  proved require Int(category) < roster.plan.categories.size and roster.is_within_limit()
  claim if roster.plan.options.max_additions is some(limit) {
    roster.addition_count(category) + result <= limit
  }

  claim if roster.plan.finished.has(category) { result == 0 }
  claim if roster.plan.has_fair_seeds(roster.incidence) {
    (result == 0) == is_capped(roster, category)
  }

  if roster.plan.finished.has(category) { return 0 }

  options = roster.plan.options
  size = roster.members[category].size
  var most = (i128(size) * options.growth_percent + 99) / 100
  if options.max_additions is some(limit) {
    most = min(most, limit - (size - roster.plan.categories[category].seeds.size))
  }

  Size(min(most, roster.incidence.items.size))
}

fn Proposal.admitted(self, roster: Roster, category: CategoryId) -> List<Candidate> {
  proved require Int(category) < roster.plan.categories.size and roster.is_within_limit()
  require Int(category) < @won.items.size
  claim result.is_prefix_of(@won[category])
  claim result.size == min(@won[category].size, quota(roster, category))

  copy @won[category].first_items(quota(roster, category))
}

fn Proposal.changes_anything(self, roster: Roster) -> Bool {
  proved require @fits(roster) and roster.is_within_limit()
  claim result
    == (@contests.size > 0
      or any id in 0..roster.plan.categories.size { @admitted(roster, CategoryId(id)).size > 0 })

  not @contests.is_empty() or roster.plan.ids().any(id => not @admitted(roster, id).is_empty())
}

fn Proposal.stop(self, roster: Roster, category: CategoryId) -> Stop {
  proved require @fits(roster)
    and Int(category) < roster.plan.categories.size
    and roster.is_within_limit()
  proved require roster.plan.has_fair_seeds(roster.incidence)
  claim (result is :finished) == roster.plan.finished.has(category)
  claim if result is :addition_limit { is_full(roster, category) }
  claim if result is :round_limit { not @admitted(roster, category).is_empty() }

  if roster.plan.finished.has(category) { return :finished }

  survey = @surveys[category]
  if not @won[category].is_empty() {
    return if quota(roster, category) == 0 { :addition_limit } else { :round_limit }
  }

  has_poor_fit = survey.candidates.any((item, support) => {
    is_enough(roster, support)
      and roster.is_open(category, item)
      and survey.scorer.fit(roster, item) is none
  })

  if has_poor_fit { return :poor_fit }
  if survey.candidates.any((_, support) => is_enough(roster, support)) { return :rivals }
  if not survey.candidates.is_empty() { return :too_little_support }
  if survey.picked.is_empty() { :no_specific_contexts } else { :exhausted }
}

fn Proposal.carry_out(self, edit roster: Roster, round: Size) {
  proved require @fits(roster) and round >= 1 and roster.is_before(round)
  proved require roster.is_within_limit() and @changes_anything(roster)
  claim roster.extends(old roster) and roster.is_before(round + 1) and roster.is_within_limit()
  claim roster.has_closed_a_pair(old roster)

  // No supporting context listed more than half of a rival's members as the round began.
  claim roster.has_spared_rivals_since(old roster)

  // A category only contests an item that reaches its own bar.
  claim are_new_sides_bids(roster, old roster, @surveys)

  @set_contests_aside(edit roster, round)
  for at, category in roster.plan.ids() {
    invariant roster.extends(old roster) and roster.is_before(round + 1)
    invariant every other: CategoryId, item: ItemId {
      if Int(other) >= at and has_won(@won, other, item) { roster.is_free(other, item) }
    }

    invariant roster.is_within_limit() and roster.has_spared_rivals_since(old roster)
    invariant are_new_sides_bids(roster, old roster, @surveys)
    invariant every later in at..roster.plan.categories.size {
      roster.members.items[later].size == (old roster).members.items[later].size
    }

    invariant every each in @contests {
      every bid in each.1 { not roster.is_free(bid.category, each.0) }
    }

    invariant every done in 0..at {
      every each in @admitted(old roster, CategoryId(done)) {
        not roster.is_free(CategoryId(done), each.item)
      }
    }

    admitted = @admitted(roster, category)
    prove admitted == @admitted(old roster, category)
    prove every each in admitted { has_won(@won, category, each.item) }
    prove @surveys[category].is_of(old roster, category)
    admit_all(edit roster, category, @surveys[category], admitted, round)
  }

  // Either the first contest or some category's first addition closed an item.
  prove if @contests.size > 0 {
    (old roster).is_free(@contests[0].1[0].category, @contests[0].0)
      and not roster.is_free(@contests[0].1[0].category, @contests[0].0)
  }

  prove every id in 0..roster.plan.categories.size {
    if @admitted(old roster, CategoryId(id)).first() is some(each) {
      has_won(@won, CategoryId(id), each.item)
        and (old roster).is_free(CategoryId(id), each.item)
        and not roster.is_free(CategoryId(id), each.item)
    }
  }
}

fn Proposal.set_contests_aside(self, edit roster: Roster, round: Size) {
  proved require @fits(roster)
  claim roster.extends(old roster) and identical(roster.members, old roster.members)
  claim roster.has_spared_rivals_since(old roster)
  claim are_new_sides_bids(roster, old roster, @surveys)
  claim every category: CategoryId, item: ItemId {
    if has_won(@won, category, item) { roster.is_free(category, item) }
  }

  claim every each in @contests {
    every bid in each.1 { not roster.is_free(bid.category, each.0) }
  }

  for at, (item, bids) in @contests {
    invariant every each in @contests[..at] {
      every bid in each.1 { not roster.is_free(bid.category, each.0) }
    }

    // Setting an item aside changes no member, so the surveys still describe the roster.
    invariant roster.extends(old roster) and identical(roster.members, old roster.members)
    invariant roster.has_spared_rivals_since(old roster)
    invariant are_new_sides_bids(roster, old roster, @surveys)
    invariant every category: CategoryId, each: ItemId {
      if has_won(@won, category, each) { roster.is_free(category, each) }
    }

    invariant every later in at..@contests.size {
      every bid in @contests[later].1 { roster.is_free(bid.category, @contests[later].0) }
    }

    contestants =
      bids.map(bid => side_for(roster, bid.category, @surveys[bid.category], item, round))
    prove every side in contestants {
      every each in side.support { (old roster).spares_rivals(side.category, each.context) }
    }

    roster.set_aside(item, contestants)
  }
}

// Returns a category's side of a contest, with all of the picked contexts that list the item.
fn side_for(
  roster: Roster,
  category: CategoryId,
  survey: Survey,
  item: ItemId,
  round: Size,
) -> Contestant {
  proved require survey.is_of(roster, category) and picked_contexts_support(roster, survey, item)
  claim result.category == category and result.round == round and roster.is_backed(item, result)
  claim every each in result.support { survey.picked.has(each.context) }

  Contestant { category, round, support: survey.support_for(roster, item) }
}

// Adds some candidates to a category, each with all of the picked contexts that list it.
fn admit_all(
  edit roster: Roster,
  category: CategoryId,
  survey: Survey,
  candidates: [Candidate],
  round: Size,
) {
  proved require round >= 1 and roster.is_before(round + 1) and survey.is_of(roster, category)
  proved require every _, overlap in survey.picked {
    roster.members[category][overlap.via].round < round
  }

  proved require candidates.all_distinct(each => each.item)
  proved require every each in candidates {
    roster.is_free(category, each.item) and picked_contexts_support(roster, survey, each.item)
  }

  claim roster.extends(old roster) and roster.is_before(round + 1)
  claim identical(roster.contests, old roster.contests)
  claim every other: CategoryId, item: ItemId {
    if roster.has(other, item) and not (old roster).has(other, item) {
      other == category
        and every each in roster.members[other][item].support { survey.picked.has(each.context) }
    }
  }

  claim every other: CategoryId, item: ItemId {
    roster.is_free(other, item)
      == ((old roster).is_free(other, item)
        and not (any each in candidates { each.item == item }
          and roster.plan.excludes(other, category)))
  }

  claim every id, members in roster.members.items {
    members.size
      == (old roster).members.items[id].size + if id == Int(category) { candidates.size } else { 0 }
  }

  claim every other: CategoryId {
    roster.addition_count(other)
      == (old roster).addition_count(other) + if other == category { candidates.size } else { 0 }
  }

  for at, candidate in candidates {
    invariant roster.extends(old roster) and roster.is_before(round + 1)
    invariant every other: CategoryId, item: ItemId {
      roster.is_free(other, item)
        == ((old roster).is_free(other, item)
          and not (any each in candidates[..at] { each.item == item }
            and roster.plan.excludes(other, category)))
    }

    support = survey.support_for(roster, candidate.item)
    roster.admit(category, candidate.item, Member { round, score: candidate.score, support })
  }
}
