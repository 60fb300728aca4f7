// What a caller gets back: the roster, with names in place of ids.

import ./growth { Stop }
import ./incidence { ItemId }
import ./plan { CategoryId }
import ./roster as records { Roster }
import ./survey

// A context that supported an item. `specificity` is the share of its other items that were members
// at the time, from 0 to 1, and `via` is the first of those to have joined.
pub data Support { context: Text, specificity: F64, via: Text }

// Rounds count from 1. `score` is between 0 and 1, and says how much of the item's company, in all
// of its contexts, was members in that round. `support` has the most specific context first.
pub data Addition { item: Text, round: Int, score: F64, support: List<Support> }

// `additions` are ranked by round, then by score, and then by name.
pub data Outcome { name: Text, additions: List<Addition>, stop: Stop }

// An item that was set aside, and the categories that wanted it, by round and then by name.
pub data Contest { item: Text, contestants: List<Contestant> }
pub data Contestant { category: Text, round: Int, support: List<Support> }

// One step toward the seeds: `item` joined in `round`, and `context` lists it beside `via`, which
// is a seed or joined in an earlier round.
pub data Link { item: Text, round: Int, context: Text, via: Text }

// Returns just the additions' names, in their ranked order.
pub fn Outcome.items(self) -> List<Text> { @additions.map(addition => addition.item) }

pub fn outcomes(roster: Roster, stops: SideTable<CategoryId, Stop>) -> List<Outcome> {
  roster.plan.ids().map(id => {
    Outcome {
      name: roster.plan.categories[id].name,
      additions: additions(roster, id),
      stop: stops[id],
    }
  })
}

pub fn contests(roster: Roster) -> List<Contest> {
  roster.contests.map((item, sides) => {
    var contestants = sides.map(side => Contestant {
      category: roster.plan.categories[side.category].name,
      round: side.round,
      support: side.support.map(each => named_support(roster, each)),
    })

    contestants.sort_by(side => (side.round, side.category[..]))
    Contest { item: item_name(roster, item), contestants }
  })
}

pub fn trace(roster: Roster, category: CategoryId, start: ItemId) -> List<Link> {
  lineage = roster.lineage(category, start)
  lineage[..lineage.size - 1].map(item => {
    member = roster.members[category][item]
    best = named_support(roster, member.support[0])
    Link {
      item: item_name(roster, item),
      round: member.round,
      context: best.context,
      via: best.via,
    }
  })
}

fn additions(roster: Roster, category: CategoryId) -> List<Addition> {
  roster.members[category].filter_map((item, member) => {
    if member.round == 0 { return none }

    Addition {
      item: item_name(roster, item),
      round: member.round,
      score: fraction(member.score),
      support: member.support.map(each => named_support(roster, each)),
    }
  })
}

fn named_support(roster: Roster, support: records.Support) -> Support {
  Support {
    context: roster.incidence.contexts[support.context].name,
    specificity: fraction(survey.specificity(roster, support)),
    via: item_name(roster, support.via),
  }
}

fn item_name(roster: Roster, item: ItemId) -> Text { roster.incidence.items[item].name }

fn fraction(share: Int) -> F64 { F64(share) / F64(survey.whole) }
