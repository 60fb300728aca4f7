// Says why a category left an item out, from the round that would have come next.

import ./company { Share }
import ./contest
import ./growth { LastLook }
import ./incidence { ItemId }
import ./plan { CategoryId, Plan }
import ./report { Support }
import ./roster { Contestant, Roster }
import ./survey { Survey }

part proofs/review

// The one that's given is the first that applies. Rivals are in order of name.
pub type Verdict =
  | unknown
  | member
  | banned
  | held(List<Text>)
  | set_aside
  | too_little_support
  | poor_fit
  | outvoted(List<Text>)
  | finished
  | full
  | out_of_rounds

Verdict is Shown {
  fn text(self) -> Text {
    match self {
      :unknown => "It isn't in the corpus."
      :member => "It's already in the category."
      :banned => "It's banned from the category."
      :held(rivals) => "It's held by {quoted(rivals)}."
      :set_aside => "It was set aside, as the category or a rival contested it."
      :too_little_support => "Too few of the category's picked contexts list it."
      :poor_fit => "Its score is under the category's bar."
      :outvoted(rivals) => "The category's bid for it is outvoted by {quoted(rivals)}."
      :finished => "The bid for it stands, but the category is finished."
      :full =>
        "The bid for it stands, but the category has as many additions as max_additions allows."
      :out_of_rounds => "The bid for it stands, but max_rounds ended the run."
    }
  }
}

fn quoted(names: [Text]) -> Text { names.map(name => "\"{name}\"").join(" and ") }

// `support` is the picked contexts that list the item, the most specific first. There may be none.
pub data Evidence { score: F64, bar: F64, support: List<Support> }

// There's no evidence for an item that's unknown, a member or banned.
pub data Answer { item: Text, verdict: Verdict, evidence: Evidence? = none }

// Whether a verdict is `set_aside` or later.
pub spec fn is_near_miss(verdict: Verdict) -> Bool {
  verdict is not :unknown | :member | :banned | :held(_)
}

pub type Count = Int where it >= 0

// Returns the answers for the items that picked contexts list and that no rival holds, the best
// first.
pub fn near_misses(
  roster: Roster,
  look: LastLook,
  category: CategoryId,
  at_most: Count,
) -> List<Answer> {
  proved require look.is_of(roster) and Int(category) < roster.plan.categories.size
  claim result.size <= at_most and every each in result {
    is_near_miss(each.verdict) and any item: ItemId { is_answer_of(roster, category, item, each) }
  }

  ranked = rank_misses(roster, look.surveys[category], category)
  ranked.first_items(at_most).map(item => answer(roster, look, category, item))
}

fn rank_misses(roster: Roster, survey: Survey, category: CategoryId) -> List<ItemId> {
  proved require Int(category) < roster.plan.categories.size and survey.is_of(roster, category)
  claim every item in result {
    survey.candidates.has(item) and not is_held(roster, category, item)
  }

  var scored = List<(ItemId, Share)>()
  for item, _ in survey.candidates {
    if not roster.is_held_by_rival(category, item) {
      scored.push((item, survey.scorer.score(roster, item)))
    }
  }

  scored.sort_by(((item, score)) => (-score, item))
  scored.map(((item, _)) => item)
}

pub fn answer(roster: Roster, look: LastLook, category: CategoryId, item: ItemId) -> Answer {
  proved require look.is_of(roster) and Int(category) < roster.plan.categories.size
  proved require Int(item) < roster.incidence.items.size
  claim is_answer_of(roster, category, item, result)
  claim is_near_miss(result.verdict)
    == not (roster.has(category, item)
      or roster.plan.bars(category, item)
      or is_held(roster, category, item))

  name = report.item_name(roster, item)
  if roster.members[category].has(item) { return Answer { item: name, verdict: :member } }
  if roster.plan.is_banned(category, item) { return Answer { item: name, verdict: :banned } }

  survey = look.surveys[category]
  (score, support) = (survey.scorer.score(roster, item), survey.support_for(roster, item))
  named = report.named_supports(roster, support)

  // This spares the prover a long search.
  prove named.all_distinct(each => each.context)
  prove every at, each in named {
    roster.has(category, support[at].via)
      and report.is_name_of(roster, support[at].via, each.via)
      and roster.incidence.has_appearance(name, each.context)
      and roster.incidence.has_appearance(each.via, each.context)
  }

  Answer {
    item: name,
    verdict: verdict(roster, look, category, item, support.size, score),
    evidence: Evidence {
      score: report.fraction(score),
      bar: report.fraction(survey.scorer.bar),
      support: named,
    },
  }
}

// Judges an item that's neither a member nor banned, given how many picked contexts list it.
fn verdict(
  roster: Roster,
  look: LastLook,
  category: CategoryId,
  item: ItemId,
  support: Size,
  score: Int,
) -> Verdict {
  proved require look.is_of(roster) and Int(category) < roster.plan.categories.size
  proved require Int(item) < roster.incidence.items.size
  proved require not roster.has(category, item) and not roster.plan.bars(category, item)
  claim is_verdict_of(roster, category, item, support, result)

  holders = roster.rivals_holding(category, item)
  if not holders.is_empty() { return :held(names_of(roster.plan, holders)) }
  if not roster.is_open(category, item) { return :set_aside }
  if support < roster.plan.options.min_support { return :too_little_support }
  if score < look.surveys[category].scorer.bar { return :poor_fit }

  bids = look.bids.get(item) else panic("a free item that's supported and fits has bids")
  bid = bids.first_where(each => each.category == category)
    else panic("a category bids for each free item that's supported and fits")
  outvoters = contest.outvoters(roster.plan, bids, bid)
  if not outvoters.is_empty() { return :outvoted(names_of(roster.plan, outvoters)) }
  if roster.plan.finished.has(category) { return :finished }

  // With room for the item, this bid would have won it or set it aside, had the rounds gone on.
  if growth.has_room(roster, category) { :out_of_rounds } else { :full }
}

fn names_of(plan: Plan, categories: [CategoryId]) -> List<Text> {
  proved require every id in categories { Int(id) < plan.categories.size }
  claim result.size == categories.size and every name: Text {
    result.has(name) == any id in categories { plan.categories[id].name == name }
  }

  categories.map(id => copy plan.categories[id].name).sorted()
}
