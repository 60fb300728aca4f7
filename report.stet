// What a caller gets back: the roster, with names in place of ids.

import ./company
import ./growth { Stop }
import ./incidence { Incidence, ItemId }
import ./plan { CategoryId }
import ./roster as records { Member, Overlap, Roster }

// A context that supported an item. `specificity` is the share of its other items that were members
// at the time, from 0 to 1, and `via` is the first of those to have joined.
pub data Support { context: Text, specificity: F64, via: Text }

// Rounds count from 1. `score` is between 0 and 1, and says how much of the item's company, in all
// of its contexts, was members in that round. `support` has the most specific context first.
pub data Addition { item: Text, round: Int, score: F64, support: List<Support> }

// `accepted` is in order of name. `additions` are ranked by round, then by score, and then by name.
pub data Outcome { name: Text, accepted: List<Text> = [], additions: List<Addition>, stop: Stop }

// An item that was set aside, and the categories that wanted it, by round and then by name.
pub data Contest { item: Text, contestants: List<Contestant> }
pub data Contestant { category: Text, round: Int, support: List<Support> }

// One step toward the seeds: `item` joined in `round`, and `context` lists it beside `via`, which
// is a seed, was accepted or joined in an earlier round.
pub data Link { item: Text, round: Int, context: Text, via: Text }

// Returns just the additions' names, in their ranked order.
pub fn Outcome.items(self) -> List<Text> { @additions.map(addition => addition.item) }

// Whether some outcomes have all of a roster's additions, and no others.
pub spec fn are_outcomes_of(roster: Roster, reported: [Outcome]) -> Bool {
  reported.size == roster.plan.categories.size and every id, outcome in reported {
    outcome.name == roster.plan.categories[id].name
      and are_additions_of(roster, CategoryId(id), outcome.additions)
  }
}

pub spec fn are_accepted_of(roster: Roster, category: CategoryId, reported: [Text]) -> Bool {
  Int(category) < roster.plan.categories.size
    and every name in reported {
      any item in roster.plan.categories[category].accepted { is_name_of(roster, item, name) }
    }
    and every item in roster.plan.categories[category].accepted {
      any name in reported { is_name_of(roster, item, name) }
    }
}

spec fn are_additions_of(roster: Roster, category: CategoryId, reported: [Addition]) -> Bool {
  reported.size == roster.addition_count(category)
    and every addition in reported {
      any item, member in roster.members[category] {
        member.round > 0 and is_addition_of(roster, item, member, addition)
      }
    }
    and every item, member in roster.members[category] {
      member.round == 0
        or any addition in reported { is_addition_of(roster, item, member, addition) }
    }
}

pub spec fn is_addition_of(
  roster: Roster,
  item: ItemId,
  member: Member,
  reported: Addition,
) -> Bool {
  is_name_of(roster, item, reported.item)
    and reported.round == member.round
    and is_support_of(roster, member.support, reported.support)
}

// Whether some contests are all of a roster's, with all of their sides.
pub spec fn are_contests_of(roster: Roster, reported: [Contest]) -> Bool {
  reported.size == roster.contests.size and every at, contest in reported {
    is_name_of(roster, roster.contests.keys()[at], contest.item)
      and are_sides_of(roster, roster.contests.values()[at], contest.contestants)
  }
}

spec fn are_sides_of(roster: Roster, sides: [records.Contestant], reported: [Contestant]) -> Bool {
  reported.size == sides.size
    and every each in reported {
      any side in sides { is_side_of(roster, side, each) }
    }
    and every side in sides {
      any each in reported { is_side_of(roster, side, each) }
    }
}

spec fn is_side_of(roster: Roster, side: records.Contestant, reported: Contestant) -> Bool {
  Int(side.category) < roster.plan.categories.size
    and reported.category == roster.plan.categories[side.category].name
    and reported.round == side.round
    and is_support_of(roster, side.support, reported.support)
}

spec fn is_support_of(roster: Roster, support: [Overlap], reported: [Support]) -> Bool {
  reported.size == support.size and every at, each in support {
    Int(each.context) < roster.incidence.contexts.size
      and reported[at].context == roster.incidence.contexts[each.context].name
      and is_name_of(roster, each.via, reported[at].via)
  }
}

pub spec fn is_name_of(roster: Roster, item: ItemId, name: Str) -> Bool {
  Int(item) < roster.incidence.items.size and roster.incidence.items[item].name == name
}

spec fn can_name(roster: Roster, support: [Overlap]) -> Bool {
  every each in support {
    Int(each.context) < roster.incidence.contexts.size
      and Int(each.via) < roster.incidence.items.size
  }
}

pub fn outcomes(roster: Roster, stops: SideTable<CategoryId, Stop>) -> List<Outcome> {
  proved require stops.items.size == roster.plan.categories.size
  proved require roster.plan.has_fair_seeds(roster.incidence)
  claim are_outcomes_of(roster, result)
  claim every id, outcome in result { outcome.stop == stops.items[id] }
  claim every id, outcome in result { are_accepted_of(roster, CategoryId(id), outcome.accepted) }

  roster.plan.ids().map(id => {
    Outcome {
      name: roster.plan.categories[id].name,
      accepted: accepted(roster, id),
      additions: additions(roster, id),
      stop: stops[id],
    }
  })
}

pub fn contests(roster: Roster) -> List<Contest> {
  claim are_contests_of(roster, result)

  roster.contests.keys().map(item => named_contest(roster, item))
}

fn named_contest(roster: Roster, item: ItemId) -> Contest {
  proved require roster.contests.has(item)
  claim is_name_of(roster, item, result.item)
    and are_sides_of(roster, roster.contests[item], result.contestants)

  sides = roster.contests[item]
  Contest { item: item_name(roster, item), contestants: named_sides(roster, sides) }
}

// Whether some links lead on from an item, each to an earlier round, by contexts that list both
// ends.
pub spec fn is_trace(incidence: Incidence, start: Str, links: [Link]) -> Bool {
  every at, link in links {
    link.item == (if at == 0 { start } else { links[at - 1].via })
      and link.round >= 1
      and (at == 0 or link.round < links[at - 1].round)
      and incidence.has_appearance(link.item, link.context)
      and incidence.has_appearance(link.via, link.context)
  }
}

pub spec fn end_of(start: Str, links: [Link]) -> Str {
  if links.size == 0 { start } else { links[links.size - 1].via }
}

// Whether a link gives an addition's round and its first support.
pub spec fn is_link_of(roster: Roster, category: CategoryId, link: Link) -> Bool {
  roster.members.get(category) is some(members) and any item, member in members {
    member.round > 0
      and is_name_of(roster, item, link.item)
      and link.round == member.round
      and member.support.first() is some(best)
      and Int(best.context) < roster.incidence.contexts.size
      and link.context == roster.incidence.contexts[best.context].name
      and is_name_of(roster, best.via, link.via)
  }
}

pub fn trace(roster: Roster, category: CategoryId, start: ItemId) -> List<Link> {
  proved require roster.has(category, start)
  spec name = roster.incidence.items[start].name
  claim is_trace(roster.incidence, name, result)
  claim every link in result { is_link_of(roster, category, link) }
  claim any seed in roster.plan.categories[category].seeds {
    is_name_of(roster, seed, end_of(name, result))
  }

  lineage = roster.lineage(category, start)
  lineage[..lineage.size - 1].map(item => first_link(roster, category, item))
}

fn first_link(roster: Roster, category: CategoryId, item: ItemId) -> Link {
  spec recorded = roster.members[category][item]
  proved require roster.has(category, item) and roster.members[category][item].round > 0
  claim is_name_of(roster, item, result.item)
    and result.round == recorded.round
    and is_name_of(roster, recorded.support[0].via, result.via)
  claim is_link_of(roster, category, result)
  claim roster.incidence.has_appearance(result.item, result.context)
    and roster.incidence.has_appearance(result.via, result.context)

  member = roster.members[category][item]
  best = named_support(roster, member.support[0])
  Link { item: item_name(roster, item), round: member.round, context: best.context, via: best.via }
}

fn accepted(roster: Roster, id: CategoryId) -> List<Text> {
  proved require Int(id) < roster.plan.categories.size
    and roster.plan.has_fair_seeds(roster.incidence)
  claim are_accepted_of(roster, id, result)

  category = roster.plan.categories[id]
  category.seeds.filter(seed => category.accepted.has(seed)).map(seed => item_name(roster, seed))
}

fn additions(roster: Roster, category: CategoryId) -> List<Addition> {
  require Int(category) < roster.plan.categories.size
  claim are_additions_of(roster, category, result)

  // With `filter_map`, this takes so long a search that a caller's release may not prove it.
  var reported = List<Addition>()
  members = roster.members[category]
  for at in 0..members.size {
    invariant reported.size == members.entry_list()[..at].count(entry => entry.value.round > 0)

    // The prover can find these two, but they spare it a long search.
    invariant every addition in reported {
      any item, member in members {
        member.round > 0 and is_addition_of(roster, item, member, addition)
      }
    }

    // So far, every addition is reported.
    invariant every done in 0..at {
      members.value_at(done).round == 0 or any addition in reported {
        is_addition_of(roster, members.key_at(done), members.value_at(done), addition)
      }
    }

    (item, member) = (members.key_at(at), members.value_at(at))
    prove roster.has(category, item) and roster.traces_back(category, item, member)
    if member.round > 0 { reported.push(named_addition(roster, item, member)) }
  }

  reported
}

fn named_addition(roster: Roster, item: ItemId, member: Member) -> Addition {
  proved require Int(item) < roster.incidence.items.size and can_name(roster, member.support)
  claim is_addition_of(roster, item, member, result)

  Addition {
    item: item_name(roster, item),
    round: member.round,
    score: fraction(member.score),
    support: named_supports(roster, member.support),
  }
}

fn named_sides(roster: Roster, sides: [records.Contestant]) -> List<Contestant> {
  proved require every side in sides {
    Int(side.category) < roster.plan.categories.size and can_name(roster, side.support)
  }

  claim are_sides_of(roster, sides, result)

  var contestants = sides.map(side => Contestant {
    category: roster.plan.categories[side.category].name,
    round: side.round,
    support: named_supports(roster, side.support),
  })

  contestants.sort_by(side => (side.round, side.category[..]))
  contestants
}

pub fn named_supports(roster: Roster, support: [Overlap]) -> List<Support> {
  proved require can_name(roster, support)
  claim is_support_of(roster, support, result)

  support.map(each => named_support(roster, each))
}

fn named_support(roster: Roster, support: Overlap) -> Support {
  proved require can_name(roster, [support])

  Support {
    context: roster.incidence.contexts[support.context].name,
    specificity: fraction(company.specificity(roster, support)),
    via: item_name(roster, support.via),
  }
}

pub fn item_name(roster: Roster, item: ItemId) -> Text {
  require Int(item) < roster.incidence.items.size

  roster.incidence.items[item].name
}

pub fn fraction(share: Int) -> F64 { F64(share) / F64(company.whole) }
