// Says why a category left an item out, from the round that would have come next.

import ./contest { Bid }
import ./growth { LastLook }
import ./incidence { ItemId }
import ./plan { CategoryId, Plan }
import ./report { Support }
import ./roster { Roster }

// The one that's given is the first that applies. Rivals are in order of name.
pub type Verdict =
  | unknown
  | member
  | banned
  | held(List<Text>)
  | set_aside
  | too_little_support
  | poor_fit
  | outvoted(List<Text>)
  | full
  | out_of_rounds

Verdict is Shown {
  fn text(self) -> Text {
    match self {
      :unknown => "It isn't in the corpus."
      :member => "It's already in the category."
      :banned => "It's banned from the category."
      :held(rivals) => "It's held by {quoted(rivals)}."
      :set_aside => "It was set aside, as the category or a rival contested it."
      :too_little_support => "Too few of the category's picked contexts list it."
      :poor_fit => "Its score is under the category's bar."
      :outvoted(rivals) => "The category's bid for it is outvoted by {quoted(rivals)}."
      :full =>
        "The bid for it stands, but the category has as many additions as max_additions allows."
      :out_of_rounds => "The bid for it stands, but max_rounds ended the run."
    }
  }
}

fn quoted(names: [Text]) -> Text { names.map(name => "\"{name}\"").join(" and ") }

// `support` is the picked contexts that list the item, the most specific first. There may be none.
pub data Evidence { score: F64, bar: F64, support: List<Support> }

// There's no evidence for an item that's unknown, a member or banned.
pub data Answer { item: Text, verdict: Verdict, evidence: Evidence? = none }

pub type Count = Int where it >= 0

// Returns the answers for the items that picked contexts list and that no rival holds, the best
// first.
pub fn near_misses(
  roster: Roster,
  look: LastLook,
  category: CategoryId,
  at_most: Count,
) -> List<Answer> {
  proved require look.is_of(roster) and Int(category) < roster.plan.categories.size

  survey = look.surveys[category]
  missed = survey.candidates.keys().filter(item => not roster.is_held_by_rival(category, item))
  var scored = missed.map(item => (item, survey.score(roster, item)))
  scored.sort_by(((item, score)) => (-score, item))
  scored.first_items(at_most).map(((item, _)) => answer(roster, look, category, item))
}

pub fn answer(roster: Roster, look: LastLook, category: CategoryId, item: ItemId) -> Answer {
  proved require look.is_of(roster) and Int(category) < roster.plan.categories.size
  proved require Int(item) < roster.incidence.items.size

  name = report.item_name(roster, item)
  if roster.members[category].has(item) { return Answer { item: name, verdict: :member } }
  if roster.plan.is_banned(category, item) { return Answer { item: name, verdict: :banned } }

  survey = look.surveys[category]
  (score, support) = (survey.score(roster, item), survey.support_for(roster, item))
  Answer {
    item: name,
    verdict: verdict(roster, look, item, Bid { category, support: support.size, score }),
    evidence: Evidence {
      score: report.fraction(score),
      bar: report.fraction(survey.bar),
      support: report.named_supports(roster, support),
    },
  }
}

// Judges an item that's neither a member nor banned. `bid` is what the category would offer for it.
fn verdict(roster: Roster, look: LastLook, item: ItemId, bid: Bid) -> Verdict {
  proved require look.is_of(roster) and Int(bid.category) < roster.plan.categories.size

  holders = roster.rivals_holding(bid.category, item)
  if not holders.is_empty() { return :held(names_of(roster.plan, holders)) }
  if not roster.is_open(bid.category, item) { return :set_aside }
  if bid.support < roster.plan.options.min_support { return :too_little_support }
  if bid.score < look.surveys[bid.category].bar { return :poor_fit }

  bids =
    look.bids.get(item) else panic("a category bids for each free item that's supported and fits")
  outvoters = contest.outvoters(roster.plan, bids, bid)
  if not outvoters.is_empty() { return :outvoted(names_of(roster.plan, outvoters)) }

  // With room for the item, this bid would have won it or set it aside, had the rounds gone on.
  if growth.has_room(roster, bid.category) { :out_of_rounds } else { :full }
}

fn names_of(plan: Plan, categories: [CategoryId]) -> List<Text> {
  proved require every id in categories { Int(id) < plan.categories.size }

  categories.map(id => copy plan.categories[id].name).sorted()
}
