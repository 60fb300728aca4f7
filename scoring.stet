// Scores items for a category, and says which reach its bar. These are steps 3 and 4 of README.md's
// "How it chooses".

import ./company { Overlaps, Share, are_overlaps, others_in, whole }
import ./incidence { Incidence, ItemId }
import ./plan { CategoryId }
import ./roster { Overlap, Roster }
import ./sum { Sum }
import ./tally { Tally, listed_by_one_more, times_listed }

// An item that's in no more contexts than this is always quick to score by itself.
const few_contexts = 64

// Scores items for one category, as its members were when a round began.
pub type Scorer {
  // Every context that lists a member.
  overlaps: Overlaps,
  pub readonly bar: Int,
  // The scores that were quicker to work out together.
  common_scores: Map<ItemId, Share>,
}

pub spec fn Scorer.is_within(self, incidence: Incidence) -> Bool {
  every _, overlap in @overlaps { Int(overlap.context) < incidence.contexts.size }
}

// It can score any item. `candidates` only says which ones are about to be asked for.
pub fn Scorer.of(
  roster: Roster,
  category: CategoryId,
  take overlaps: Overlaps,
  bar: Int,
  candidates: Tally,
) -> Scorer {
  require Int(category) < roster.plan.categories.size
  proved require are_overlaps(roster, category, overlaps)
  proved require every item, _ in candidates { Int(item) < roster.incidence.items.size }
  claim result.is_within(roster.incidence) and result.bar == bar

  common = find_common(roster, category, overlaps, bar, candidates)
  common_scores = score_together(roster, overlaps, common)
  Scorer { overlaps, bar, common_scores }
}

// A non-member's average company. That's over all of its contexts, so a word that's everywhere
// scores badly. Counting one more, with no members in it, favors the item that has more evidence.
pub fn Scorer.score(self, roster: Roster, item: ItemId) -> Share {
  proved require Int(item) < roster.incidence.items.size and @is_within(roster.incidence)

  if @common_scores.get(item) is some(score) { return score }

  contexts = roster.incidence.items[item].contexts
  var total = Sum()
  for at, context in contexts {
    invariant total.rounded_down <= at * (whole << 32)

    if @overlaps.get(context) is some(overlap) { add_company(edit total, roster, overlap) }
  }

  average(total, contexts.size)
}

// Returns a candidate's score if it reaches the bar.
pub fn Scorer.fit(self, roster: Roster, item: ItemId) -> Share? {
  proved require Int(item) < roster.incidence.items.size and @is_within(roster.incidence)
  claim if result is some(score) { score == @score(roster, item) and score >= @bar }

  contexts = roster.incidence.items[item].contexts.size
  if highest_score(@overlaps.size, contexts) < @bar { return none }
  score = @score(roster, item)
  if score >= @bar { score } else { none }
}

// What an item would score if it had only members for company in every context that lists one.
fn highest_score(overlaps: Size, contexts: Size) -> i128 { i128(overlaps) * whole / (contexts + 1) }

fn add_company(edit total: Sum, roster: Roster, overlap: Overlap) {
  proved require Int(overlap.context) < roster.incidence.contexts.size
  proved require total.rounded_down <= (1 << 56) * (whole << 32)
  claim total.rounded_down <= old total.rounded_down + (whole << 32)

  total.add(overlap.members * whole, others_in(roster, overlap.context))
}

fn average(total: Sum, contexts: Size) -> Share {
  proved require total.rounded_down <= contexts * (whole << 32)

  Share(total.rounded_down / (contexts + 1))
}

// Returns the candidates that are quicker to score from the category's contexts than from their
// own. A word such as "etc" is everywhere, and as nobody bids for it, it's scored again in every
// round.
fn find_common(
  roster: Roster,
  category: CategoryId,
  overlaps: Overlaps,
  bar: Int,
  candidates: Tally,
) -> Set<ItemId> {
  require Int(category) < roster.plan.categories.size
  proved require are_overlaps(roster, category, overlaps)
  proved require every item, _ in candidates { Int(item) < roster.incidence.items.size }
  claim every item in result { candidates.has(item) }

  incidence = roster.incidence
  common = candidates.keys().filter(item => {
    contexts = incidence.items[item].contexts.size
    contexts > few_contexts
      and highest_score(overlaps.size, contexts) >= bar
      and candidates[item] >= roster.plan.options.min_support
      and roster.is_open(category, item)
  })

  if common.is_empty() { return Set() }
  apart = common.sum(item => i128(incidence.items[item].contexts.size))
  together = overlaps.keys().sum(context => i128(incidence.cost_of_finding(context, common.size)))
  if together < apart { Set.of(common) } else { Set() }
}

// Gives some items the scores that they'd get one by one, in one pass over the category's contexts.
fn score_together(roster: Roster, overlaps: Overlaps, items: Set<ItemId>) -> Map<ItemId, Share> {
  proved require every context, overlap in overlaps {
    overlap.context == context and Int(context) < roster.incidence.contexts.size
  }

  proved require every item in items { Int(item) < roster.incidence.items.size }
  claim every item, _ in result { items.has(item) }

  if items.is_empty() { return Map() }

  var totals = Map<ItemId, Sum>()
  incidence = roster.incidence
  contexts = overlaps.keys()
  for at, context in contexts {
    invariant every item, total in totals {
      items.has(item)
        and total.rounded_down <= times_listed(incidence, contexts[..at], item) * (whole << 32)
    }

    listed = incidence.listed_among(context, items)
    for done, item in listed {
      invariant every each, total in totals {
        items.has(each)
          and total.rounded_down
            <= (times_listed(incidence, contexts[..at], each) + Int(listed[..done].has(each)))
              * (whole << 32)
      }

      add_company(edit totals.get_or_insert(item, Sum()), roster, overlaps.value_at(at))
    }

    prove every item in items {
      times_listed(incidence, contexts[..at + 1], item)
        == times_listed(incidence, contexts[..at], item) + Int(listed.has(item))
    } by {
      prove contexts[..at + 1] == contexts[..at] + [context]
      listed_by_one_more(incidence, contexts[..at], context)
    }
  }

  // With `map`, a caller's release can't prove what `average` requires.
  var scores = Map<ItemId, Share>()
  for item, total in totals {
    scores[item] = average(total, incidence.items[item].contexts.size)
  }

  scores
}
