// What one category sees as a round begins: its picked contexts, the items that they list, and how
// any item scores.

import ./company { Overlaps, are_overlaps, find_bar, find_overlaps, specificity }
import ./incidence { ContextId, Incidence, ItemId }
import ./picking { pick_contexts }
import ./plan { CategoryId }
import ./roster { Overlap, Roster }
import ./scoring { Scorer }
import ./tally { Tally, are_left_out, find_candidates, times_listed }

part proofs/survey

pub type Survey {
  pub readonly picked: Overlaps,
  // How many picked contexts list each item, leaving out members and banned items.
  pub readonly candidates: Tally,
  pub readonly scorer: Scorer,
}
  claim every context, overlap in @picked { overlap.context == context }

// Whether a survey's evidence is real: each picked context lists a member, and a candidate's count
// is the number of picked contexts that list it.
pub spec fn Survey.is_of(self, roster: Roster, category: CategoryId) -> Bool {
  @is_within(roster.incidence)
    and are_overlaps(roster, category, @picked)
    and every item, count in @candidates {
      Int(item) < roster.incidence.items.size
        and count == times_listed(roster.incidence, @picked.keys(), item)
    }
}

pub spec fn Survey.is_within(self, incidence: Incidence) -> Bool {
  @scorer.is_within(incidence)
    and every _, overlap in @picked { Int(overlap.context) < incidence.contexts.size }
}

pub fn Survey.of(roster: Roster, category: CategoryId) -> Survey {
  require Int(category) < roster.plan.categories.size
  claim result.is_of(roster, category)
  claim every context, _ in result.picked { roster.spares_rivals(category, context) }
  claim are_left_out(roster, category, result.candidates)

  overlaps = find_overlaps(roster, category)
  bar = find_bar(roster, overlaps)
  picked = pick_contexts(roster, category, overlaps, bar)
  candidates = find_candidates(roster, category, picked)
  scorer = Scorer.of(roster, category, overlaps, bar, candidates)
  Survey { picked, candidates, scorer }
}

// Returns the picked contexts that list an item, the most specific first.
pub fn Survey.support_for(self, roster: Roster, item: ItemId) -> List<Overlap> {
  proved require Int(item) < roster.incidence.items.size and @is_within(roster.incidence)

  // Every picked context that lists the item is there once, and no other is.
  claim result.size == times_listed(roster.incidence, @picked.keys(), item)
  claim every context, overlap in @picked {
    if roster.incidence.appears(item, context) { result.has(overlap) }
  }

  claim every each in result {
    @picked.get(each.context) == each and roster.incidence.appears(item, each.context)
  }

  claim result.all_distinct(each => each.context)

  var support = roster.incidence.items[item].contexts.filter_map(id => @picked.get(id))
  proof found_once(roster.incidence.items[item].contexts, @picked)
  support.sort_by(each => -specificity(roster, each))
  support
}
