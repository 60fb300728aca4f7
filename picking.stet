// Picks the contexts that are most specific to a category. This is step 2 of README.md's "How it
// chooses", with the rules for small categories.

import ./company { Overlaps, are_overlaps, specificity }
import ./plan { CategoryId }
import ./roster { Overlap, Roster }
import ./tally {
  Tally, add_to_tally, find_supported_item, is_candidate, is_tally_of, listed_at_most_once_by_each,
  listed_by_one_more, support_some_item,
}

// A category is small in a round that it begins with no more members than this.
const few_members = 3

// A small category picks no context that's over this many times as long as it needs them to be.
const length_ratio = 10

pub fn pick_contexts(
  roster: Roster,
  category: CategoryId,
  overlaps: Overlaps,
  bar: Int,
) -> Overlaps {
  require Int(category) < roster.plan.categories.size
  proved require are_overlaps(roster, category, overlaps)
  claim every context, overlap in result { overlaps.get(context) == overlap }

  // Only usable contexts are picked, and none is passed over if too few are left to support an
  // item.
  claim every _, overlap in result { is_usable(roster, category, overlap, bar) }
  claim result.size >= roster.plan.options.min_support or every context, overlap in overlaps {
    if is_usable(roster, category, overlap, bar) { result.has(context) }
  }

  // If a small category's usable contexts support some item, so do those that it picks.
  claim roster.members[category].size > 3
    or support_some_item(roster, category, result.keys())
    or every context, overlap in overlaps {
      if is_usable(roster, category, overlap, bar) { result.has(context) }
    }

  if roster.members[category].size <= few_members {
    picked = pick_while_small(roster, category, overlaps, bar)
    proof listed_at_most_once_by_each(roster.incidence, picked.keys())
    return picked
  }

  var needed: Int = roster.plan.options.min_members
  loop {
    decreases needed

    picked = overlaps.filter((_, overlap) => {
      overlap.members >= needed and is_usable(roster, category, overlap, bar)
    })

    if picked.size >= roster.plan.options.min_support { return picked }

    // So few couldn't support any item, so it tries those with the next most members too.
    fewer = overlaps.values().filter(overlap => overlap.members < needed)
    needed = fewer.max_by(overlap => overlap.members)?.members else return picked
  }
}

fn is_usable(roster: Roster, category: CategoryId, overlap: Overlap, bar: Int) -> Bool {
  require Int(category) < roster.plan.categories.size
  require Int(overlap.context) < roster.incidence.contexts.size

  items = roster.incidence.contexts[overlap.context].items
  specificity(roster, overlap) >= bar
    and overlap.members > items.count(item => roster.is_held_by_rival(category, item))
    and not roster.lists_most_of_a_rival(category, overlap.context)
}

// A small category has little to go on. Its bar may be too low to keep out long, unrelated lists,
// and its few contexts with several members may list nothing new.
fn pick_while_small(
  roster: Roster,
  category: CategoryId,
  overlaps: Overlaps,
  bar: Int,
) -> Overlaps {
  require Int(category) < roster.plan.categories.size
  proved require are_overlaps(roster, category, overlaps)
  claim every context, overlap in result { overlaps.get(context) == overlap }
  claim every _, overlap in result { is_usable(roster, category, overlap, bar) }
  claim support_some_item(roster, category, result.keys()) or every context, overlap in overlaps {
    if is_usable(roster, category, overlap, bar) { result.has(context) }
  }

  short = find_short(roster, category, overlaps, bar)
  for needed in reverse 2..=min(roster.plan.options.min_members, few_members) {
    picked = short.filter((_, overlap) => overlap.members >= needed)
    if find_supported_item(roster, category, picked) is not none { return picked }
  }

  short
}

// Returns the usable contexts that aren't too long for a small category. It takes the shortest
// until they support an item, which sets the limit. So it needn't look inside a list of everything.
fn find_short(roster: Roster, category: CategoryId, overlaps: Overlaps, bar: Int) -> Overlaps {
  require Int(category) < roster.plan.categories.size
  proved require are_overlaps(roster, category, overlaps)
  claim every context, overlap in result { overlaps.get(context) == overlap }
  claim every _, overlap in result { is_usable(roster, category, overlap, bar) }
  claim support_some_item(roster, category, result.keys()) or every context, overlap in overlaps {
    if is_usable(roster, category, overlap, bar) { result.has(context) }
  }

  var short = Overlaps(), tally = Tally(), limit: Int? = none
  incidence = roster.incidence
  by_length = overlaps.keys().sorted_by(each => incidence.contexts[each].items.size)
  prove by_length.all_distinct(each => each)
  for at, context in by_length {
    invariant every each, overlap in short {
      by_length[..at].has(each)
        and overlaps.get(each) == overlap
        and is_usable(roster, category, overlap, bar)
    }

    // Until they support an item, every usable context is taken and its items are tallied.
    invariant limit is none or support_some_item(roster, category, short.keys())
    invariant limit is not none or every each in by_length[..at] {
      short.has(each) or not is_usable(roster, category, overlaps[each], bar)
    }

    invariant limit is not none or is_tally_of(incidence, short.keys(), tally)

    items = incidence.contexts[context].items
    if limit is some(longest) and items.size > longest { break }
    if not is_usable(roster, category, overlaps[context], bar) { continue }

    spec contexts = short.keys()
    short[context] = overlaps[context]
    prove short.keys() == contexts + [context]
    proof listed_by_one_more(incidence, contexts, context)
    if limit is not none { continue }

    add_to_tally(edit tally, items)
    is_enough = items.any(item => {
      tally[item] >= roster.plan.options.min_support and is_candidate(roster, category, item)
    })

    if is_enough { limit = items.size * length_ratio }
  }

  short
}
