// Picks the contexts that are most specific to a category. This is step 2 of README.md's "How it
// chooses", with the rules for small categories.

import ./company { Overlaps, are_overlaps, specificity }
import ./incidence { ContextId }
import ./plan { CategoryId }
import ./roster { Overlap, Roster }
import ./tally {
  Tally, add_to_tally, find_supported_item, is_tally_of, listed_at_most_once_by_each,
  listed_by_one_more, more_contexts_keep_support, support_some_item, tally_of,
}

// A category is small in a round that it begins with no more members than this.
const few_members = 3

// A small category picks no context that's over this many times as long as it needs them to be.
const length_ratio = 10

pub fn pick_contexts(
  roster: Roster,
  category: CategoryId,
  overlaps: Overlaps,
  bar: Int,
) -> Overlaps {
  require Int(category) < roster.plan.categories.size
  proved require are_overlaps(roster, category, overlaps)

  // Only usable contexts are picked, and none is passed over if too few are left to support an
  // item.
  claim has_only_usable(roster, category, overlaps, bar, result)
  claim result.size >= roster.plan.options.min_support
    or has_all_usable(roster, category, overlaps, bar, result)

  // If a small category's usable contexts support some item, so do those that it picks.
  claim roster.members[category].size > 3 or keeps_support(roster, category, overlaps, bar, result)

  // A small category has little to go on. Its bar may be too low to keep out long, unrelated lists,
  // and its few contexts with several members may list nothing new.
  picked = if roster.members[category].size <= few_members {
    lower_until_supported(roster, category, find_short(roster, category, overlaps, bar))
  } else {
    lower_until_enough(roster, category, overlaps, bar)
  }

  proof listed_at_most_once_by_each(roster.incidence, picked.keys())
  picked
}

// This looks inside the context, which is slow if it lists everything. So it's only asked of those
// that would otherwise be picked.
fn is_usable(roster: Roster, category: CategoryId, overlap: Overlap, bar: Int) -> Bool {
  require Int(category) < roster.plan.categories.size
  require Int(overlap.context) < roster.incidence.contexts.size

  items = roster.incidence.contexts[overlap.context].items
  specificity(roster, overlap) >= bar
    and overlap.members > items.count(item => roster.is_held_by_rival(category, item))
    and not roster.lists_most_of_a_rival(category, overlap.context)
}

spec fn has_only_usable(
  roster: Roster,
  category: CategoryId,
  overlaps: Overlaps,
  bar: Int,
  picked: Overlaps,
) -> Bool {
  Int(category) < roster.plan.categories.size and every context, overlap in picked {
    overlaps.get(context) == overlap
      and Int(overlap.context) < roster.incidence.contexts.size
      and is_usable(roster, category, overlap, bar)
  }
}

spec fn has_all_usable(
  roster: Roster,
  category: CategoryId,
  overlaps: Overlaps,
  bar: Int,
  picked: Overlaps,
) -> Bool {
  Int(category) < roster.plan.categories.size and every context, overlap in overlaps {
    Int(overlap.context) < roster.incidence.contexts.size
      and (picked.has(context) or not is_usable(roster, category, overlap, bar))
  }
}

// Whether some contexts are usable, and support some item if all of the usable ones do.
spec fn keeps_support(
  roster: Roster,
  category: CategoryId,
  overlaps: Overlaps,
  bar: Int,
  picked: Overlaps,
) -> Bool {
  has_only_usable(roster, category, overlaps, bar, picked)
    and (support_some_item(roster, category, picked.keys())
      or has_all_usable(roster, category, overlaps, bar, picked))
}

// Picks the usable contexts that list `min_members` members. It lowers that as far as it takes to
// pick `min_support` of them, since fewer couldn't support any item.
fn lower_until_enough(
  roster: Roster,
  category: CategoryId,
  overlaps: Overlaps,
  bar: Int,
) -> Overlaps {
  require Int(category) < roster.plan.categories.size
  proved require are_overlaps(roster, category, overlaps)
  claim has_only_usable(roster, category, overlaps, bar, result)
  claim result.size >= roster.plan.options.min_support
    or has_all_usable(roster, category, overlaps, bar, result)

  var needed: Int = roster.plan.options.min_members
  loop {
    decreases needed

    picked = overlaps.filter((_, overlap) => {
      overlap.members >= needed and is_usable(roster, category, overlap, bar)
    })

    if picked.size >= roster.plan.options.min_support { return picked }

    fewer = overlaps.values().filter(overlap => overlap.members < needed)
    needed = fewer.max_by(overlap => overlap.members)?.members else return picked
  }
}

// Picks those of a small category's usable contexts that list `min_members` members. It lowers that
// as far as it takes for them to support some item, or else to 1.
fn lower_until_supported(roster: Roster, category: CategoryId, take usable: Overlaps) -> Overlaps {
  require Int(category) < roster.plan.categories.size
  proved require are_overlaps(roster, category, usable)
  claim every context, overlap in result { (old usable).get(context) == overlap }
  claim support_some_item(roster, category, result.keys()) or identical(result, old usable)

  for needed in reverse 2..=min(roster.plan.options.min_members, few_members) {
    picked = usable.filter((_, overlap) => overlap.members >= needed)
    tally = tally_of(roster.incidence, picked.keys())
    if find_supported_item(roster, category, tally, tally.keys()) is not none { return picked }
  }

  usable
}

// Returns the usable contexts that are within a small category's limit on length.
fn find_short(roster: Roster, category: CategoryId, overlaps: Overlaps, bar: Int) -> Overlaps {
  require Int(category) < roster.plan.categories.size
  proved require are_overlaps(roster, category, overlaps)
  claim keeps_support(roster, category, overlaps, bar, result)

  by_length = overlaps.keys().sorted_by(context => length_of(roster, context))
  var (short, last_needed) = take_until_supported(roster, category, overlaps, bar, by_length)
  last = last_needed else return short
  limit = length_of(roster, by_length[last]) * length_ratio

  spec needed = short
  for context in by_length[last + 1..] {
    invariant every each, _ in needed { short.has(each) }

    if length_of(roster, context) > limit { break }
    if is_usable(roster, category, overlaps[context], bar) { short[context] = overlaps[context] }
  }

  proof more_contexts_keep_support(roster, category, needed.keys(), short.keys())
  short
}

// Takes the usable contexts in some order, until they support an item. Returns them, and the
// position of the last one that it needed, which is none if they never do.
fn take_until_supported(
  roster: Roster,
  category: CategoryId,
  overlaps: Overlaps,
  bar: Int,
  order: [ContextId],
) -> (Overlaps, Size?) {
  require Int(category) < roster.plan.categories.size
  proved require are_overlaps(roster, category, overlaps)
  proved require order.all_distinct(each => each)
    and every each: ContextId { order.has(each) == overlaps.has(each) }
  claim has_only_usable(roster, category, overlaps, bar, result.0)
  claim match result.1 {
    some(last) => last < order.size and support_some_item(roster, category, result.0.keys())
    none => has_all_usable(roster, category, overlaps, bar, result.0)
  }

  var taken = Overlaps(), tally = Tally()
  for at, context in order {
    invariant has_only_usable(roster, category, overlaps, bar, taken)
    invariant every each: ContextId {
      taken.has(each)
        == (order[..at].has(each) and is_usable(roster, category, overlaps[each], bar))
    }

    invariant is_tally_of(roster.incidence, taken.keys(), tally)

    if not is_usable(roster, category, overlaps[context], bar) { continue }

    spec before = taken.keys()
    taken[context] = overlaps[context]
    prove taken.keys() == before + [context]
    proof listed_by_one_more(roster.incidence, before, context)

    items = roster.incidence.contexts[context].items
    add_to_tally(edit tally, items)
    if find_supported_item(roster, category, tally, items) is not none { return (taken, at) }
  }

  (taken, none)
}

fn length_of(roster: Roster, context: ContextId) -> Size {
  require Int(context) < roster.incidence.contexts.size

  roster.incidence.contexts[context].items.size
}
