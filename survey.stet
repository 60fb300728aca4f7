// Picks the contexts that are most specific to a category, and scores the items that they list.
//
// Everything is measured by an item's company: the share of the other items in a context that are
// members. That's about the same for a member as for an item that deserves to be one, however much
// of the category has been found, so the members themselves can set the bar.

import ./incidence { ContextId, ItemId }
import ./plan { CategoryId }
import ./roster { Roster, Support }

// Shares are whole numbers of billionths, so that sums and ties are exact.
pub const whole = 1_000_000_000

pub type Survey {
  // Every context that lists a member.
  overlaps: Map<ContextId, Support>,
  pub readonly bar: Int,
  pub readonly picked: Map<ContextId, Support>,
  // How many picked contexts list each item, leaving out members and banned items.
  pub readonly candidates: Map<ItemId, Int>,
}

pub fn Survey.of(roster: Roster, category: CategoryId) -> Survey {
  overlaps = find_overlaps(roster, category)
  bar = cohesion(roster, overlaps) * roster.plan.options.strictness / 100
  picked = pick_contexts(roster, category, overlaps, bar)
  candidates = find_candidates(roster, category, picked)
  Survey { overlaps, bar, picked, candidates }
}

// A candidate's average company. That's over all of its contexts, so a word that's everywhere
// scores badly. Counting one more, with no members in it, favors the item that has more evidence.
pub fn Survey.score(self, roster: Roster, item: ItemId) -> Int {
  contexts = roster.incidence.items[item].contexts
  var total = 0
  for context in contexts {
    if @overlaps.get(context) is some(overlap) { total += specificity(roster, overlap) }
  }

  total / (contexts.size + 1)
}

// Returns the picked contexts that list an item, the most specific first.
pub fn Survey.support_for(self, roster: Roster, item: ItemId) -> List<Support> {
  var support = roster.incidence.items[item].contexts.filter_map(id => @picked.get(id))
  support.sort_by(each => -specificity(roster, each))
  support
}

// The company that a context offers to an item that isn't a member.
pub fn specificity(roster: Roster, overlap: Support) -> Int {
  company(roster, overlap.context, overlap.members)
}

fn company(roster: Roster, context: ContextId, other_members: Int) -> Int {
  other_members * whole / (roster.incidence.contexts[context].items.size - 1)
}

fn find_overlaps(roster: Roster, category: CategoryId) -> Map<ContextId, Support> {
  var overlaps = Map<ContextId, Support>()
  for via, _ in roster.members[category] {
    for context in roster.incidence.items[via].contexts {
      overlaps.get_or_insert(context, Support { context, members: 0, via }).members += 1
    }
  }

  overlaps
}

// The members' average company, over all of their appearances.
fn cohesion(roster: Roster, overlaps: Map<ContextId, Support>) -> Int {
  var total = 0, appearances = 0
  for context, overlap in overlaps {
    total += overlap.members * company(roster, context, overlap.members - 1)
    appearances += overlap.members
  }

  if appearances == 0 { 0 } else { total / appearances }
}

fn pick_contexts(
  roster: Roster,
  category: CategoryId,
  overlaps: Map<ContextId, Support>,
  bar: Int,
) -> Map<ContextId, Support> {
  var most_members = 0
  for _, overlap in overlaps { most_members = max(most_members, overlap.members) }
  min_members = min(roster.plan.options.min_members, most_members)

  overlaps.filter((context, overlap) => {
    items = roster.incidence.contexts[context].items
    overlap.members >= min_members
      and specificity(roster, overlap) >= bar
      and overlap.members > items.count(item => roster.is_held_by_rival(category, item))
  })
}

fn find_candidates(
  roster: Roster,
  category: CategoryId,
  picked: Map<ContextId, Support>,
) -> Map<ItemId, Int> {
  var votes = Map<ItemId, Int>()
  for context, _ in picked {
    for item in roster.incidence.contexts[context].items { votes.increment(item) }
  }

  votes.retain(
    (item, _) => not roster.members[category].has(item)
      and not roster.plan.is_banned(category, item)
  )
  votes
}
