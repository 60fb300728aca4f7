// Shows that no context is counted twice in an item's support.

part of survey

proof fn found_once(contexts: [ContextId], picked: Overlaps) {
  require contexts.all_distinct(context => context),
    every context, overlap in picked { overlap.context == context }
  claim contexts.filter_map(id => picked.get(id)).all_distinct(each => each.context)
  claim every each in contexts.filter_map(id => picked.get(id)) { contexts.has(each.context) }

  if contexts.size > 0 { found_once(contexts[..contexts.size - 1], picked) }
}
