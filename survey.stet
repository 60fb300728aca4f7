// Picks the contexts that are most specific to a category, and scores the items that they list.
//
// Everything is measured by an item's company: the share of the other items in a context that are
// members. That's about the same for a member as for an item that deserves to be one, however much
// of the category has been found, so the members themselves can set the bar.

import ./incidence { ContextId, Incidence, ItemId }
import ./plan { CategoryId }
import ./roster { Overlap, Roster }
import ./sum { Sum }

part proofs/survey

// Shares are whole numbers of billionths. Each is rounded down just once, after any adding up, so
// that equal shares tie.
pub const whole = 1_000_000_000

// A share is really at most `whole`. This looser limit needs no counting to prove, and is enough to
// rule out an overflow, since shares are added up in 128 bits.
pub type Share = Int where 0 <= it <= whole << 32

// An item that's in no more contexts than this is always quick to score by itself.
const few_contexts = 64

// A category is small in a round that it begins with no more members than this.
const few_members = 3

// A small category picks no context that's over this many times as long as it needs them to be.
const length_ratio = 10

pub type Survey {
  // Every context that lists a member.
  overlaps: Map<ContextId, Overlap>,
  pub readonly bar: Int,
  pub readonly picked: Map<ContextId, Overlap>,
  // How many picked contexts list each item, leaving out members and banned items.
  pub readonly candidates: Map<ItemId, Int>,
  // The scores that were quicker to work out together.
  common_scores: Map<ItemId, Share>,
}
  claim every context, overlap in @picked { overlap.context == context }

// Whether a survey's evidence is real: each picked context lists a member, and a candidate's count
// is the number of picked contexts that list it.
pub spec fn Survey.is_of(self, roster: Roster, category: CategoryId) -> Bool {
  @is_within(roster.incidence)
    and are_overlaps(roster, category, @picked)
    and every item, count in @candidates {
      Int(item) < roster.incidence.items.size
        and count == times_listed(roster.incidence, @picked.keys(), item)
    }
}

pub spec fn Survey.is_within(self, incidence: Incidence) -> Bool {
  every _, overlap in @overlaps { Int(overlap.context) < incidence.contexts.size }
    and every _, overlap in @picked { Int(overlap.context) < incidence.contexts.size }
}

spec fn are_overlaps(
  roster: Roster,
  category: CategoryId,
  overlaps: Map<ContextId, Overlap>,
) -> Bool {
  every context, overlap in overlaps {
    overlap.context == context
      and overlap.members >= 1
      and roster.has(category, overlap.via)
      and roster.incidence.appears(overlap.via, context)
  }
}

pub spec fn are_left_out(
  roster: Roster,
  category: CategoryId,
  candidates: Map<ItemId, Int>,
) -> Bool {
  every item, _ in candidates {
    not roster.has(category, item) and not roster.plan.bars(category, item)
  }
}

spec fn times_listed(incidence: Incidence, contexts: [ContextId], item: ItemId) -> Int {
  incidence.items[item].contexts.count(context => contexts.has(context))
}

// Whether `min_support` of some contexts list an item that's neither a member nor banned.
spec fn support_some_item(roster: Roster, category: CategoryId, contexts: [ContextId]) -> Bool {
  any item: ItemId {
    Int(item) < roster.incidence.items.size
      and not roster.has(category, item)
      and not roster.plan.bars(category, item)
      and times_listed(roster.incidence, contexts, item) >= roster.plan.options.min_support
  }
}

pub fn Survey.of(roster: Roster, category: CategoryId) -> Survey {
  require Int(category) < roster.plan.categories.size
  claim result.is_of(roster, category)
  claim every context, _ in result.picked { roster.spares_rivals(category, context) }
  claim are_left_out(roster, category, result.candidates)

  overlaps = find_overlaps(roster, category)
  bar = find_bar(roster, overlaps)
  picked = pick_contexts(roster, category, overlaps, bar)
  candidates = find_candidates(roster, category, picked)
  common = find_common(roster, category, overlaps, bar, candidates)
  common_scores = score_together(roster, overlaps, common)
  Survey { overlaps, bar, picked, candidates, common_scores }
}

// Returns a candidate's score if it reaches the bar.
pub fn Survey.fit(self, roster: Roster, item: ItemId) -> Share? {
  proved require Int(item) < roster.incidence.items.size and @is_within(roster.incidence)
  claim if result is some(score) { score == @score(roster, item) and score >= @bar }

  contexts = roster.incidence.items[item].contexts.size
  if highest_score(@overlaps.size, contexts) < @bar { return none }
  score = @score(roster, item)
  if score >= @bar { score } else { none }
}

// What an item would score if it had only members for company in every context that lists one.
fn highest_score(overlaps: Size, contexts: Size) -> i128 { i128(overlaps) * whole / (contexts + 1) }

// A non-member's average company. That's over all of its contexts, so a word that's everywhere
// scores badly. Counting one more, with no members in it, favors the item that has more evidence.
pub fn Survey.score(self, roster: Roster, item: ItemId) -> Share {
  proved require Int(item) < roster.incidence.items.size and @is_within(roster.incidence)

  if @common_scores.get(item) is some(score) { return score }

  contexts = roster.incidence.items[item].contexts
  var total = Sum()
  for at, context in contexts {
    invariant total.rounded_down <= at * (whole << 32)

    if @overlaps.get(context) is some(overlap) { add_company(edit total, roster, overlap) }
  }

  average(total, contexts.size)
}

fn add_company(edit total: Sum, roster: Roster, overlap: Overlap) {
  proved require Int(overlap.context) < roster.incidence.contexts.size
  proved require total.rounded_down <= (1 << 56) * (whole << 32)
  claim total.rounded_down <= old total.rounded_down + (whole << 32)

  total.add(overlap.members * whole, others_in(roster, overlap.context))
}

fn average(total: Sum, contexts: Size) -> Share {
  proved require total.rounded_down <= contexts * (whole << 32)

  Share(total.rounded_down / (contexts + 1))
}

// Returns the candidates that are quicker to score from the category's contexts than from their
// own. A word such as "etc" is everywhere, and as nobody bids for it, it's scored again in every
// round.
fn find_common(
  roster: Roster,
  category: CategoryId,
  overlaps: Map<ContextId, Overlap>,
  bar: Int,
  candidates: Map<ItemId, Int>,
) -> Set<ItemId> {
  require Int(category) < roster.plan.categories.size
  proved require are_overlaps(roster, category, overlaps)
  proved require every item, _ in candidates { Int(item) < roster.incidence.items.size }
  claim every item in result { candidates.has(item) }

  incidence = roster.incidence
  common = candidates.keys().filter(item => {
    contexts = incidence.items[item].contexts.size
    contexts > few_contexts
      and highest_score(overlaps.size, contexts) >= bar
      and candidates[item] >= roster.plan.options.min_support
      and roster.is_open(category, item)
  })

  if common.is_empty() { return Set() }
  apart = common.sum(item => i128(incidence.items[item].contexts.size))
  together = overlaps.keys().sum(context => i128(incidence.cost_of_finding(context, common.size)))
  if together < apart { Set.of(common) } else { Set() }
}

// Gives some items the scores that they'd get one by one, in one pass over the category's contexts.
fn score_together(
  roster: Roster,
  overlaps: Map<ContextId, Overlap>,
  items: Set<ItemId>,
) -> Map<ItemId, Share> {
  proved require every context, overlap in overlaps {
    overlap.context == context and Int(context) < roster.incidence.contexts.size
  }

  proved require every item in items { Int(item) < roster.incidence.items.size }
  claim every item, _ in result { items.has(item) }

  if items.is_empty() { return Map() }

  var totals = Map<ItemId, Sum>()
  incidence = roster.incidence
  contexts = overlaps.keys()
  for at, context in contexts {
    invariant every item, total in totals {
      items.has(item)
        and total.rounded_down <= times_listed(incidence, contexts[..at], item) * (whole << 32)
    }

    listed = incidence.listed_among(context, items)
    for done, item in listed {
      invariant every each, total in totals {
        items.has(each)
          and total.rounded_down
            <= (times_listed(incidence, contexts[..at], each) + Int(listed[..done].has(each)))
              * (whole << 32)
      }

      add_company(edit totals.get_or_insert(item, Sum()), roster, overlaps.value_at(at))
    }

    prove every item in items {
      times_listed(incidence, contexts[..at + 1], item)
        == times_listed(incidence, contexts[..at], item) + Int(listed.has(item))
    } by {
      prove contexts[..at + 1] == contexts[..at] + [context]
      listed_by_one_more(incidence, contexts[..at], context)
    }
  }

  // With `map`, a caller's release can't prove what `average` requires.
  var scores = Map<ItemId, Share>()
  for item, total in totals {
    scores[item] = average(total, incidence.items[item].contexts.size)
  }

  scores
}

// Returns the picked contexts that list an item, the most specific first.
pub fn Survey.support_for(self, roster: Roster, item: ItemId) -> List<Overlap> {
  proved require Int(item) < roster.incidence.items.size and @is_within(roster.incidence)

  // Every picked context that lists the item is there once, and no other is.
  claim result.size == times_listed(roster.incidence, @picked.keys(), item)
  claim every context, overlap in @picked {
    if roster.incidence.appears(item, context) { result.has(overlap) }
  }

  claim every each in result {
    @picked.get(each.context) == each and roster.incidence.appears(item, each.context)
  }

  claim result.all_distinct(each => each.context)

  var support = roster.incidence.items[item].contexts.filter_map(id => @picked.get(id))
  proof found_once(roster.incidence.items[item].contexts, @picked)
  support.sort_by(each => -specificity(roster, each))
  support
}

// The company that a context offers to an item that isn't a member.
pub fn specificity(roster: Roster, overlap: Overlap) -> Share {
  require Int(overlap.context) < roster.incidence.contexts.size

  overlap.members * whole / others_in(roster, overlap.context)
}

// How many other items a context lists beside each of its items.
fn others_in(roster: Roster, context: ContextId) -> Int {
  require Int(context) < roster.incidence.contexts.size

  roster.incidence.contexts[context].items.size - 1
}

fn find_overlaps(roster: Roster, category: CategoryId) -> Map<ContextId, Overlap> {
  require Int(category) < roster.plan.categories.size
  claim are_overlaps(roster, category, result)

  var overlaps = Map<ContextId, Overlap>()
  members = roster.members[category]
  for via, _ in members {
    invariant are_overlaps(roster, category, overlaps)
    invariant every _, overlap in overlaps { overlap.members <= members.size - _rest.size() }

    spec before = overlaps
    contexts = roster.incidence.items[via].contexts
    prove every _, overlap in overlaps { overlap.members < 1 << 32 }
    for at, context in contexts {
      invariant are_overlaps(roster, category, overlaps)
      invariant every each, overlap in overlaps {
        overlap.members
          <= (before.get(each)?.members else 0) + if contexts[..at].has(each) { 1 } else { 0 }
      }

      overlaps.get_or_insert(context, Overlap { context, members: 0, via }).members += 1
    }
  }

  overlaps
}

// Returns `strictness` percent of the members' average company, over all of their appearances.
fn find_bar(roster: Roster, overlaps: Map<ContextId, Overlap>) -> Share {
  proved require every context, overlap in overlaps {
    Int(context) < roster.incidence.contexts.size and overlap.members >= 1
  }

  strictness = roster.plan.options.strictness * (whole / 100)
  var total = Sum(), appearances = i128(0)
  for context, overlap in overlaps {
    invariant 0 <= appearances <= (overlaps.size - _rest.size()) << 32
    invariant total.rounded_down <= appearances * (whole << 32)

    total.add(
      i128(overlap.members) * ((overlap.members - 1) * strictness),
      others_in(roster, context),
    )
    appearances += overlap.members
  }

  if appearances == 0 { 0 } else { Share(total.rounded_down / appearances) }
}

fn pick_contexts(
  roster: Roster,
  category: CategoryId,
  overlaps: Map<ContextId, Overlap>,
  bar: Int,
) -> Map<ContextId, Overlap> {
  require Int(category) < roster.plan.categories.size
  proved require are_overlaps(roster, category, overlaps)
  claim every context, overlap in result { overlaps.get(context) == overlap }

  // Only usable contexts are picked, and none is passed over if too few are left to support an
  // item.
  claim every _, overlap in result { is_usable(roster, category, overlap, bar) }
  claim result.size >= roster.plan.options.min_support or every context, overlap in overlaps {
    if is_usable(roster, category, overlap, bar) { result.has(context) }
  }

  // If a small category's usable contexts support some item, so do those that it picks.
  claim roster.members[category].size > 3
    or support_some_item(roster, category, result.keys())
    or every context, overlap in overlaps {
      if is_usable(roster, category, overlap, bar) { result.has(context) }
    }

  if roster.members[category].size <= few_members {
    picked = pick_while_small(roster, category, overlaps, bar)
    proof listed_at_most_once_by_each(roster.incidence, picked.keys())
    return picked
  }

  var needed: Int = roster.plan.options.min_members
  loop {
    decreases needed

    picked = overlaps.filter((_, overlap) => {
      overlap.members >= needed and is_usable(roster, category, overlap, bar)
    })

    if picked.size >= roster.plan.options.min_support { return picked }

    // So few couldn't support any item, so it tries those with the next most members too.
    fewer = overlaps.values().filter(overlap => overlap.members < needed)
    needed = fewer.max_by(overlap => overlap.members)?.members else return picked
  }
}

// A small category has little to go on. Its bar may be too low to keep out long, unrelated lists,
// and its few contexts with several members may list nothing new.
fn pick_while_small(
  roster: Roster,
  category: CategoryId,
  overlaps: Map<ContextId, Overlap>,
  bar: Int,
) -> Map<ContextId, Overlap> {
  require Int(category) < roster.plan.categories.size
  proved require are_overlaps(roster, category, overlaps)
  claim every context, overlap in result { overlaps.get(context) == overlap }
  claim every _, overlap in result { is_usable(roster, category, overlap, bar) }
  claim support_some_item(roster, category, result.keys()) or every context, overlap in overlaps {
    if is_usable(roster, category, overlap, bar) { result.has(context) }
  }

  short = find_short(roster, category, overlaps, bar)
  for needed in reverse 2..=min(roster.plan.options.min_members, few_members) {
    picked = short.filter((_, overlap) => overlap.members >= needed)
    if find_supported_item(roster, category, picked) is not none { return picked }
  }

  short
}

// Returns the usable contexts that aren't too long for a small category. It takes the shortest
// until they support an item, which sets the limit. So it needn't look inside a list of everything.
fn find_short(
  roster: Roster,
  category: CategoryId,
  overlaps: Map<ContextId, Overlap>,
  bar: Int,
) -> Map<ContextId, Overlap> {
  require Int(category) < roster.plan.categories.size
  proved require are_overlaps(roster, category, overlaps)
  claim every context, overlap in result { overlaps.get(context) == overlap }
  claim every _, overlap in result { is_usable(roster, category, overlap, bar) }
  claim support_some_item(roster, category, result.keys()) or every context, overlap in overlaps {
    if is_usable(roster, category, overlap, bar) { result.has(context) }
  }

  var short = Map<ContextId, Overlap>(), tally = Map<ItemId, Int>(), limit: Int? = none
  incidence = roster.incidence
  by_length = overlaps.keys().sorted_by(each => incidence.contexts[each].items.size)
  prove by_length.all_distinct(each => each)
  for at, context in by_length {
    invariant every each, overlap in short {
      by_length[..at].has(each)
        and overlaps.get(each) == overlap
        and is_usable(roster, category, overlap, bar)
    }

    // Until they support an item, every usable context is taken and its items are tallied.
    invariant limit is none or support_some_item(roster, category, short.keys())
    invariant limit is not none or every each in by_length[..at] {
      short.has(each) or not is_usable(roster, category, overlaps[each], bar)
    }

    invariant limit is not none or is_tally_of(incidence, short.keys(), tally)

    items = incidence.contexts[context].items
    if limit is some(longest) and items.size > longest { break }
    if not is_usable(roster, category, overlaps[context], bar) { continue }

    spec contexts = short.keys()
    short[context] = overlaps[context]
    prove short.keys() == contexts + [context]
    proof listed_by_one_more(incidence, contexts, context)
    if limit is not none { continue }

    add_to_tally(edit tally, items)
    is_enough = items.any(item => {
      tally[item] >= roster.plan.options.min_support and is_candidate(roster, category, item)
    })

    if is_enough { limit = items.size * length_ratio }
  }

  short
}

fn find_supported_item(
  roster: Roster,
  category: CategoryId,
  picked: Map<ContextId, Overlap>,
) -> ItemId? {
  require Int(category) < roster.plan.categories.size
  proved require are_overlaps(roster, category, picked)
  claim if result is not none { support_some_item(roster, category, picked.keys()) }

  candidates = find_candidates(roster, category, picked)
  candidates.keys().first_where(item => candidates[item] >= roster.plan.options.min_support)
}

fn is_usable(roster: Roster, category: CategoryId, overlap: Overlap, bar: Int) -> Bool {
  require Int(category) < roster.plan.categories.size
  require Int(overlap.context) < roster.incidence.contexts.size

  items = roster.incidence.contexts[overlap.context].items
  specificity(roster, overlap) >= bar
    and overlap.members > items.count(item => roster.is_held_by_rival(category, item))
    and not roster.lists_most_of_a_rival(category, overlap.context)
}

fn find_candidates(
  roster: Roster,
  category: CategoryId,
  picked: Map<ContextId, Overlap>,
) -> Map<ItemId, Int> {
  require Int(category) < roster.plan.categories.size
  proved require are_overlaps(roster, category, picked)
  claim every item, count in result {
    Int(item) < roster.incidence.items.size
      and count == times_listed(roster.incidence, picked.keys(), item)
  }

  claim are_left_out(roster, category, result)

  var tally = tally_of(roster.incidence, picked.keys())
  tally.retain((item, _) => is_candidate(roster, category, item))
  tally
}

fn is_candidate(roster: Roster, category: CategoryId, item: ItemId) -> Bool {
  require Int(category) < roster.plan.categories.size

  not roster.members[category].has(item) and not roster.plan.is_banned(category, item)
}

// Returns how many of some contexts list each item.
fn tally_of(incidence: Incidence, contexts: [ContextId]) -> Map<ItemId, Int> {
  proved require every context in contexts { Int(context) < incidence.contexts.size }
  proved require contexts.all_distinct(context => context)
  claim every item, count in result {
    Int(item) < incidence.items.size and count == times_listed(incidence, contexts, item)
  }

  var tally = Map<ItemId, Int>()
  for at, context in contexts {
    invariant is_tally_of(incidence, contexts[..at], tally)

    prove contexts[..at + 1] == contexts[..at] + [context]
    proof listed_by_one_more(incidence, contexts[..at], context)
    add_to_tally(edit tally, incidence.contexts[context].items)
  }

  tally
}

fn add_to_tally(edit tally: Map<ItemId, Int>, items: [ItemId]) {
  proved require items.all_distinct(item => item) and every _, count in tally { count <= 1 << 56 }
  claim every item: ItemId {
    tally.has(item) == ((old tally).has(item) or items.has(item))
      and (tally.get(item) else 0) == ((old tally).get(item) else 0) + Int(items.has(item))
  }

  for done, item in items {
    invariant every each: ItemId {
      tally.has(each) == ((old tally).has(each) or items[..done].has(each))
        and (tally.get(each) else 0)
          == ((old tally).get(each) else 0) + Int(items[..done].has(each))
    }

    tally.increment(item)
  }
}
