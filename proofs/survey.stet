// Lemmas for counting the picked contexts that list an item.

part of survey

proof fn one_more_voter(contexts: [ContextId], voters: [ContextId], at: Int) {
  require 0 <= at < voters.size,
    not voters[..at].has(voters[at]),
    contexts.all_distinct(context => context)
  claim contexts.count(context => voters[..at + 1].has(context))
    == contexts.count(context => voters[..at].has(context))
      + if contexts.has(voters[at]) { 1 } else { 0 }
}

// Whether some votes say how many of some contexts list each item.
spec fn are_votes_of(incidence: Incidence, voters: [ContextId], votes: Map<ItemId, Int>) -> Bool {
  every item, count in votes { Int(item) < incidence.items.size and count <= voters.size }
    and every item: ItemId {
      if Int(item) < incidence.items.size {
        (votes.get(item) else 0) == votes_for(incidence, voters, item)
      }
    }
}

proof fn one_more_vote(incidence: Incidence, voters: [ContextId], context: ContextId) {
  require not voters.has(context), Int(context) < incidence.contexts.size
  claim every item: ItemId {
    if Int(item) < incidence.items.size {
      votes_for(incidence, voters + [context], item)
        == votes_for(incidence, voters, item) + Int(incidence.appears(item, context))
    }
  }
}

proof fn one_vote_each(contexts: [ContextId], voters: [ContextId]) {
  require contexts.all_distinct(context => context), voters.all_distinct(context => context)
  claim contexts.count(context => voters.has(context)) <= voters.size

  if voters.size > 0 {
    one_vote_each(contexts, voters[..voters.size - 1])
    one_more_voter(contexts, voters, voters.size - 1)
  }
}

proof fn support_takes_enough(roster: Roster, category: CategoryId, voters: [ContextId]) {
  require voters.all_distinct(context => context)
  claim if has_support(roster, category, voters) { voters.size >= roster.plan.options.min_support }

  prove every item in roster.incidence.items {
    item.contexts.count(context => voters.has(context)) <= voters.size
  } by {
    one_vote_each(item.contexts, voters)
  }
}

proof fn found_once(contexts: [ContextId], picked: Map<ContextId, Support>) {
  require contexts.all_distinct(context => context),
    every context, overlap in picked { overlap.context == context }
  claim contexts.filter_map(id => picked.get(id)).all_distinct(each => each.context)
  claim every each in contexts.filter_map(id => picked.get(id)) { contexts.has(each.context) }

  if contexts.size > 0 { found_once(contexts[..contexts.size - 1], picked) }
}
