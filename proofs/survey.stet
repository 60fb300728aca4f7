// Lemmas for counting the picked contexts that list an item.

part of survey

proof fn one_more_voter(contexts: [ContextId], voters: [ContextId], at: Int) {
  require 0 <= at < voters.size,
    not voters[..at].has(voters[at]),
    contexts.all_distinct(context => context)
  claim contexts.count(context => voters[..at + 1].has(context))
    == contexts.count(context => voters[..at].has(context))
      + if contexts.has(voters[at]) { 1 } else { 0 }
}

proof fn found_once(contexts: [ContextId], picked: Map<ContextId, Support>) {
  require contexts.all_distinct(context => context),
    every context, overlap in picked { overlap.context == context }
  claim contexts.filter_map(id => picked.get(id)).all_distinct(each => each.context)
  claim every each in contexts.filter_map(id => picked.get(id)) { contexts.has(each.context) }

  if contexts.size > 0 { found_once(contexts[..contexts.size - 1], picked) }
}
