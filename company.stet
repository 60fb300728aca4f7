// Finds the contexts that list a category's members, and measures the company that they offer.
//
// An item's company is the share of the other items in a context that are members. That's about the
// same for a member as for an item that deserves to be one, however much of the category has been
// found, so the members themselves can set the bar.

import ./incidence { ContextId }
import ./plan { CategoryId }
import ./roster { Overlap, Roster }
import ./sum { Sum }

// Shares are whole numbers of billionths. Each is rounded down just once, after any adding up, so
// that equal shares tie.
pub const whole = 1_000_000_000

// A share is really at most `whole`. This looser limit needs no counting to prove, and is enough to
// rule out an overflow, since shares are added up in 128 bits.
pub type Share = Int where 0 <= it <= whole << 32

pub type Overlaps = Map<ContextId, Overlap>

pub spec fn are_overlaps(roster: Roster, category: CategoryId, overlaps: Overlaps) -> Bool {
  every context, overlap in overlaps {
    overlap.context == context
      and overlap.members >= 1
      and roster.has(category, overlap.via)
      and roster.incidence.appears(overlap.via, context)
  }
}

// Returns every context that lists a member.
pub fn find_overlaps(roster: Roster, category: CategoryId) -> Overlaps {
  require Int(category) < roster.plan.categories.size
  claim are_overlaps(roster, category, result)

  var overlaps = Overlaps()
  members = roster.members[category]
  for via, _ in members {
    invariant are_overlaps(roster, category, overlaps)
    invariant every _, overlap in overlaps { overlap.members <= members.size - _rest.size() }

    spec before = overlaps
    contexts = roster.incidence.items[via].contexts
    prove every _, overlap in overlaps { overlap.members < 1 << 32 }
    for at, context in contexts {
      invariant are_overlaps(roster, category, overlaps)
      invariant every each, overlap in overlaps {
        overlap.members
          <= (before.get(each)?.members else 0) + if contexts[..at].has(each) { 1 } else { 0 }
      }

      overlaps.get_or_insert(context, Overlap { context, members: 0, via }).members += 1
    }
  }

  overlaps
}

// Returns `strictness` percent of the members' average company, over all of their appearances.
pub fn find_bar(roster: Roster, overlaps: Overlaps) -> Share {
  proved require every context, overlap in overlaps {
    Int(context) < roster.incidence.contexts.size and overlap.members >= 1
  }

  strictness = roster.plan.options.strictness * (whole / 100)
  var total = Sum(), appearances = i128(0)
  for context, overlap in overlaps {
    invariant 0 <= appearances <= (overlaps.size - _rest.size()) << 32
    invariant total.rounded_down <= appearances * (whole << 32)

    total.add(
      i128(overlap.members) * ((overlap.members - 1) * strictness),
      others_in(roster, context),
    )
    appearances += overlap.members
  }

  if appearances == 0 { 0 } else { Share(total.rounded_down / appearances) }
}

// The company that a context offers to an item that isn't a member.
pub fn specificity(roster: Roster, overlap: Overlap) -> Share {
  require Int(overlap.context) < roster.incidence.contexts.size

  overlap.members * whole / others_in(roster, overlap.context)
}

// How many other items a context lists beside each of its items.
pub fn others_in(roster: Roster, context: ContextId) -> Int {
  require Int(context) < roster.incidence.contexts.size

  roster.incidence.contexts[context].items.size - 1
}
