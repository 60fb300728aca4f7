// Counts how many of some contexts list each item, which says whether they support it.

import ./company { Overlaps, are_overlaps }
import ./incidence { ContextId, Incidence, ItemId }
import ./plan { CategoryId }
import ./roster { Roster }

part proofs/tally

// How many of some contexts list each item.
pub type Tally = Map<ItemId, Int>

pub spec fn times_listed(incidence: Incidence, contexts: [ContextId], item: ItemId) -> Int {
  incidence.items[item].contexts.count(context => contexts.has(context))
}

// Whether `min_support` of some contexts list an item that's neither a member nor banned.
pub spec fn support_some_item(roster: Roster, category: CategoryId, contexts: [ContextId]) -> Bool {
  any item: ItemId {
    Int(item) < roster.incidence.items.size
      and not roster.has(category, item)
      and not roster.plan.bars(category, item)
      and times_listed(roster.incidence, contexts, item) >= roster.plan.options.min_support
  }
}

pub spec fn are_left_out(roster: Roster, category: CategoryId, candidates: Tally) -> Bool {
  every item, _ in candidates {
    not roster.has(category, item) and not roster.plan.bars(category, item)
  }
}

// A candidate is an item that's neither a member nor banned, whoever holds or contests it.
fn is_candidate(roster: Roster, category: CategoryId, item: ItemId) -> Bool {
  require Int(category) < roster.plan.categories.size

  not roster.members[category].has(item) and not roster.plan.is_banned(category, item)
}

// Returns the tally of the candidates that some contexts list.
pub fn find_candidates(roster: Roster, category: CategoryId, picked: Overlaps) -> Tally {
  require Int(category) < roster.plan.categories.size
  proved require are_overlaps(roster, category, picked)
  claim every item, count in result {
    Int(item) < roster.incidence.items.size
      and count == times_listed(roster.incidence, picked.keys(), item)
  }

  claim are_left_out(roster, category, result)

  var tally = tally_of(roster.incidence, picked.keys())
  tally.retain((item, _) => is_candidate(roster, category, item))
  tally
}

// Returns one of some items that a tally's contexts support.
pub fn find_supported_item(
  roster: Roster,
  category: CategoryId,
  tally: Tally,
  items: [ItemId],
) -> ItemId? {
  require Int(category) < roster.plan.categories.size
  proved require every item in items { tally.has(item) }
  claim if result is some(item) {
    tally.get(item) is some(count)
      and count >= roster.plan.options.min_support
      and is_candidate(roster, category, item)
  }

  items.first_where(item => {
    tally[item] >= roster.plan.options.min_support and is_candidate(roster, category, item)
  })
}

pub fn tally_of(incidence: Incidence, contexts: [ContextId]) -> Tally {
  proved require every context in contexts { Int(context) < incidence.contexts.size }
  proved require contexts.all_distinct(context => context)
  claim every item, count in result {
    Int(item) < incidence.items.size and count == times_listed(incidence, contexts, item)
  }

  var tally = Tally()
  for at, context in contexts {
    invariant is_tally_of(incidence, contexts[..at], tally)

    prove contexts[..at + 1] == contexts[..at] + [context]
    proof listed_by_one_more(incidence, contexts[..at], context)
    add_to_tally(edit tally, incidence.contexts[context].items)
  }

  tally
}

pub fn add_to_tally(edit tally: Tally, items: [ItemId]) {
  proved require items.all_distinct(item => item) and every _, count in tally { count <= 1 << 56 }
  claim every item: ItemId {
    tally.has(item) == ((old tally).has(item) or items.has(item))
      and (tally.get(item) else 0) == ((old tally).get(item) else 0) + Int(items.has(item))
  }

  for done, item in items {
    invariant every each: ItemId {
      tally.has(each) == ((old tally).has(each) or items[..done].has(each))
        and (tally.get(each) else 0)
          == ((old tally).get(each) else 0) + Int(items[..done].has(each))
    }

    tally.increment(item)
  }
}
