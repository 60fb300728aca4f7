// Lemmas for counting the contexts that list an item.

part of tally

// Whether a tally says how many of some contexts list each item.
pub spec fn is_tally_of(incidence: Incidence, contexts: [ContextId], tally: Tally) -> Bool {
  every item, count in tally { Int(item) < incidence.items.size and count <= contexts.size }
    and every item: ItemId {
      if Int(item) < incidence.items.size {
        (tally.get(item) else 0) == times_listed(incidence, contexts, item)
      }
    }
}

pub proof fn listed_by_one_more(incidence: Incidence, contexts: [ContextId], context: ContextId) {
  require not contexts.has(context), Int(context) < incidence.contexts.size
  claim every item: ItemId {
    if Int(item) < incidence.items.size {
      times_listed(incidence, contexts + [context], item)
        == times_listed(incidence, contexts, item) + Int(incidence.appears(item, context))
    }
  }
}

pub proof fn listed_at_most_once_by_each(incidence: Incidence, contexts: [ContextId]) {
  require contexts.all_distinct(context => context)
  require every context in contexts { Int(context) < incidence.contexts.size }
  claim every item: ItemId {
    if Int(item) < incidence.items.size { times_listed(incidence, contexts, item) <= contexts.size }
  }

  if contexts.last() is some(last) {
    earlier = contexts[..contexts.size - 1]
    listed_at_most_once_by_each(incidence, earlier)
    listed_by_one_more(incidence, earlier, last)
  }
}

pub proof fn more_contexts_keep_support(
  roster: Roster,
  category: CategoryId,
  fewer: [ContextId],
  more: [ContextId],
) {
  require support_some_item(roster, category, fewer), every context in fewer { more.has(context) }
  claim support_some_item(roster, category, more)
}
