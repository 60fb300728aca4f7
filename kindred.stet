// Grows a few seed items into the category that they suggest, working from the lists and other
// contexts that items share.

pub module

// A panic here would be one in the caller's program, so each index and sum has to be proved.
must only panic explicitly

import ./decisions
import ./growth { LastLook }
import ./incidence { Builder, Incidence, ItemId }
import ./plan { CategoryId, Plan, has_mistake, names_as_asked }
import ./report
import ./request as input
import ./review
import ./roster { Roster }

// terms.stet defines the terms that the claims here use, and proofs/kindred.stet has the lemmas.
part terms, proofs/kindred

// request.stet, report.stet and review.stet describe these.
pub type Request = input.Request
pub type Category = input.Category
pub type Ban = input.Ban
pub type Acceptance = input.Acceptance
pub type Options = input.Options
pub type Positive = input.Positive
pub type Several = input.Several
pub type Percent = input.Percent
pub type Problem = input.Problem
pub type Seed = input.Seed
pub type SharedSeed = input.SharedSeed
pub type Clash = input.Clash

pub type Outcome = report.Outcome
pub type Stop = growth.Stop
pub type Addition = report.Addition
pub type Support = report.Support
pub type Link = report.Link
pub type Contest = report.Contest
pub type Contestant = report.Contestant

pub type Answer = review.Answer
pub type Verdict = review.Verdict
pub type Evidence = review.Evidence
pub type Count = review.Count

// A list, a table's column, a phrase such as "an alloy of _", or anywhere else that items appear.
pub data Context { name: Text, items: List<Text> }

// Which items appear in which contexts. It never changes, and its copies share their memory.
// Names are compared exactly. An item counts once in a context however often it's repeated, and
// contexts with the same name are one context.
pub type Corpus { incidence: Frozen<Incidence> }

// Makes a corpus from lists.
pub fn Corpus.of(contexts: [Context]) -> Corpus {
  // The corpus has exactly what it was given, but for the contexts that have only one item.
  claim every item: Text {
    result.has_item(item) == any context in contexts { context.items.has(item) }
  }

  claim every item: Text, context: Text {
    if result.has_appearance(item, context) { is_listed(contexts, item, context) }
  }

  claim every item: Text, other: Text, context: Text {
    if is_listed(contexts, item, context)
        and is_listed(contexts, other, context)
        and item != other {
      result.has_appearance(item, context)
    }
  }

  var builder = Builder()
  for at, context in contexts {
    invariant every name: Text {
      builder.has_item(name) == any each in contexts[..at] { each.items.has(name) }
    }

    invariant every name: Text, list: Text {
      builder.has_appearance(name, list) == is_listed(contexts[..at], name, list)
    }

    builder.add_all(context.items, context.name)
  }

  Corpus { incidence: Frozen.of(builder.finish()) }
}

// Makes a corpus from (item, context) pairs.
pub fn Corpus.of_pairs(pairs: [(Str, Str)]) -> Corpus {
  claim every item: Text {
    result.has_item(item) == any pair in pairs { pair.0 == item }
  }

  claim every item: Text, context: Text {
    if result.has_appearance(item, context) { is_paired(pairs, item, context) }
  }

  claim every item: Text, other: Text, context: Text {
    if is_paired(pairs, item, context) and is_paired(pairs, other, context) and item != other {
      result.has_appearance(item, context)
    }
  }

  var builder = Builder()
  for at, (item, context) in pairs {
    invariant every name: Text {
      builder.has_item(name) == any pair in pairs[..at] { pair.0 == name }
    }

    invariant every name: Text, list: Text {
      builder.has_appearance(name, list) == is_paired(pairs[..at], name, list)
    }

    builder.add(item, context)
  }

  Corpus { incidence: Frozen.of(builder.finish()) }
}

// Whether an item is known, as every seed and accepted item has to be.
pub fn Corpus.has_item(self, item: Str) -> Bool {
  claim result == @incidence.has_item(item)

  @incidence.find_item(item) is not none
}

// What a request grew into. It never changes, so each decision returns a new one.
pub type Expansion {
  // What was asked for, with just the decisions that still stand.
  pub readonly request: Request,
  // These are in the request's order.
  pub readonly categories: List<Outcome>,
  // The items that were set aside, the earliest first.
  pub readonly contested: List<Contest>,
  corpus: Corpus,
  roster: Roster,
  // This is kept so that a question needn't run a round.
  last_look: Frozen<LastLook>,
}
  // The private fields describe the same run as the public ones.
  claim is_report_of(@roster, @request, @categories)
    and report.are_contests_of(@roster, @contested)
    and identical(@roster.incidence, @corpus.incidence)
  claim @last_look.is_of(@roster)
  claim is_sound(@corpus.incidence, @request) and decisions.is_tidy(@request, @request.acceptances)

  // Each category lists just the items that the request accepts into it.
  claim every outcome in @categories { lists_its_acceptances(@request, outcome) }

  // No item is in two categories that the request declares exclusive.
  claim every a: Text, b: Text, item: Text {
    if @has(a, item) and @has(b, item) { not @request.are_rivals(a, b) }
  }

  // No category has an item that the request bans from it.
  claim every category: Text, item: Text {
    if @has(category, item) { not @request.is_banned(category, item) }
  }

  // An item that was set aside is in none of the contestants, and none of their rivals.
  claim every contest in @contested {
    every side in contest.contestants {
      every category: Text {
        if @has(category, contest.item) {
          category != side.category and not @request.are_rivals(category, side.category)
        }
      }
    }
  }

  // An item is only set aside if rivals wanted it in the same round.
  claim every contest in @contested { is_between_rivals(@request, contest) }

  // Enough different contexts list each addition beside a seed, an accepted item or an addition
  // from an earlier round.
  claim every outcome in @categories {
    every addition in outcome.additions {
      is_well_supported(@corpus.incidence, @request, outcome, addition)
    }
  }

  // The request's limits are kept, and one is only given as the reason for stopping if it applies.
  claim every outcome in @categories {
    keeps_max_additions(@request.options, outcome) and keeps_max_rounds(@request.options, outcome)
  }

  // Just the finished categories stop as `finished`, and they add nothing.
  claim every outcome in @categories { is_finished_as_asked(@request, outcome) }

// Grows all of the request's categories together, in rounds, until none of them can grow.
pub fn expand(corpus: Corpus, request: Request) -> Expansion fails Problem {
  claim terminates
  claim if succeeds {
    result.request == decisions.tidy(request) and identical(result.corpus, corpus)
  }

  // A request is refused exactly when it has a mistake, and for one that it has.
  claim if fails problem { has_mistake(corpus.incidence, request, problem) }
  claim if succeeds {
    every problem: Problem { not has_mistake(corpus.incidence, request, problem) }
  }

  standing = decisions.tidy(request)
  var roster = Roster.of_seeds(corpus.incidence, Plan(corpus.incidence, standing))

  // This spares the prover a long search.
  proof tidying_hides_no_mistake(corpus.incidence, request, standing)
  last_look = growth.grow(edit roster)
  categories = report.outcomes(roster, last_look.stops)
  contested = report.contests(roster)
  proof acceptances_are_listed(roster, standing, categories)
  proof rounds_keep_their_limit(roster, categories)
  proof members_are_in_the_roster(roster, standing, categories)
  proof names_keep_the_rules(roster, standing, categories, contested)
  proof contests_are_between_rivals(roster, standing, contested)
  Expansion {
    request: standing,
    categories,
    contested,
    corpus,
    roster,
    last_look: Frozen.of(last_look),
  }
}

// Returns a category's accepted items, its additions and why it stopped.
pub fn Expansion.category(self, name: Str) -> read Outcome fails Problem {
  claim succeeds == @request.has_category(name)
  claim if succeeds {
    result.name == name and any outcome in @categories { identical(outcome, result) }
  }

  @categories[Int(@roster.plan.id_of(name))]
}

// Returns the steps from an item back to one of a category's seeds or accepted items. Those need no
// steps, and an item that isn't in the category gives none.
pub fn Expansion.trace(self, category: Str, item: Str) -> List<Link>? fails Problem {
  claim terminates
  claim succeeds == @request.has_category(category)
  claim if succeeds { (result is not none) == @has(category, item) }

  // The steps lead from the item to one of those without a break, and each is a real appearance.
  claim if succeeds and result is some(links) {
    report.is_trace(@corpus.incidence, item, links)
      and @request.starts_with(category, report.end_of(item, links))
  }

  // Each step is one of the category's additions, with its round and one of its supports.
  claim if succeeds and result is some(links) {
    every link in links { is_step_of(@categories, category, link) }
  }

  proof members_are_in_the_roster(@roster, @request, @categories)
  id = @roster.plan.id_of(category)
  member = try @roster.incidence.find_item(item)
  if not @roster.members[id].has(member) { return none }

  proof member_is_reported(@roster, @request, @categories, id, member)
  links = report.trace(@roster, id, member)
  proof seeds_were_given(@roster, @request, id)
  prove every link in links { is_step_of(@categories, category, link) } by {
    link_is_reported(@roster, @categories, id, link)
  }

  links
}

// Says why a category didn't add an item, as judged in the round that would have come next.
pub fn Expansion.why_not(self, category: Str, item: Str) -> Answer fails Problem {
  claim succeeds == @request.has_category(category)
  claim if succeeds { result.item == item and @agrees_with(category, result) }

  id = @roster.plan.id_of(category)
  known = @roster.incidence.find_item(item) else return Answer { item, verdict: :unknown }
  answer = review.answer(@roster, @last_look, id, known)
  proof answer_agrees(self, id, known, answer)
  answer
}

// Returns `why_not`'s answers for the items that a category's picked contexts list, but for those
// that are members, banned or held by rivals. The best score is first, with ties by name.
pub fn Expansion.near_misses(self, category: Str, at_most: Count) -> List<Answer> fails Problem {
  claim succeeds == @request.has_category(category)
  claim if succeeds { result.size <= at_most }
  claim if succeeds {
    every answer in result {
      review.is_near_miss(answer.verdict) and @agrees_with(category, answer)
    }
  }

  id = @roster.plan.id_of(category)
  answers = review.near_misses(@roster, @last_look, id, at_most)
  prove every answer in answers {
    every item: ItemId {
      if review.is_answer_of(@roster, id, item, answer) { @agrees_with(category, answer) }
    }
  } by {
    answer_agrees(self, id, item, answer)
  }

  answers
}

// Returns the expansion that there would have been if an item had been banned from a category from
// the start. The item needn't be an addition, since an earlier rejection may have taken it away.
// If the category had accepted it, that's taken back.
pub fn Expansion.reject(self, category: Str, item: Str) -> Expansion fails Problem {
  claim if succeeds { not result.has(category, item) }

  @with_bans([Ban { item, category }])
}

// Rejects several items for the price of one.
pub fn Expansion.with_bans(self, bans: [Ban]) -> Expansion fails Problem {
  claim if succeeds {
    result.request
      == Request { ..@request, bans: @request.bans + bans, acceptances: result.request.acceptances }
  }

  @with_decisions([], bans)
}

// Returns the expansion that there would have been if an item had been one of a category's seeds.
// That lifts the category's own ban of the item, and takes back any rival's acceptance of it.
// But if that rival is finished, it keeps the item, and this is refused.
pub fn Expansion.accept(self, category: Str, item: Str) -> Expansion fails Problem {
  claim if succeeds { result.request.starts_with(category, item) }

  @with_decisions([Acceptance { item, category }], [])
}

// Accepts and rejects several items for the price of one. These decisions overrule earlier ones,
// and are refused if they contradict each other.
pub fn Expansion.with_decisions(self, acceptances: [Acceptance], bans: [Ban]) -> Expansion
    fails Problem {
  // It's what a fresh request gives, and is refused exactly when that would be.
  spec standing = decisions.revise(@request, @roster.plan, acceptances, bans)
  claim if succeeds { identical(result, expand(@corpus, standing)) }
  claim if expand(@corpus, standing) returns _ { succeeds }

  // A finished category stays so, and only changes by what's accepted into it or banned from it.
  claim if succeeds { result.request.finished == @request.finished }
  claim if succeeds { result.changes_finished_as_told(self, acceptances, bans) }

  proof names_as_asked(@roster.plan, @roster.incidence, @request)

  // Removing an item and what traces through it wouldn't do. It also took a place in its round,
  // moved the bar and held off rivals, so the rounds are run again.
  revised = decisions.revise(@request, @roster.plan, acceptances, bans)
  decided = expand(@corpus, revised)
  proof finished_only_change_as_told(self, acceptances, bans, revised, decided)
  decided
}

// Returns the expansion in which a category has its additions as accepted items, and adds no more.
// Its items then change only when one is accepted into it or rejected from it.
pub fn Expansion.finish(self, category: Str) -> Expansion fails Problem {
  claim succeeds == @request.has_category(category)
  claim if succeeds and @request.finished.has(category) { identical(result, self) }
  claim if succeeds {
    every name: Text {
      result.request.finished.has(name) == (name == category or @request.finished.has(name))
    }
  }

  // It's what a fresh request gives, and no other category's decisions change.
  claim if succeeds and not @request.finished.has(category) {
    identical(result, expand(@corpus, decisions.finish(@request, @category(category))))
  }

  claim if succeeds {
    result.request == Request {
      ..@request,
      acceptances: result.request.acceptances,
      finished: result.request.finished,
    }
      and every name: Text, item: Text {
        name == category
          or result.request.starts_with(name, item) == @request.starts_with(name, item)
      }
  }

  // It has the items that it had, and so does each category that was already finished.
  claim if succeeds { result.has_items_of(self, result.request.finished) }

  outcome = @category(category)
  if @request.finished.has(category) { return self }

  revised = decisions.finish(@request, outcome)
  proof additions_are_accepted(self, outcome, revised)
  proof accepting_members_is_sound(self, revised)
  finished = expand(@corpus, revised)
  proof finishing_keeps_items(self, category, revised, finished)
  finished
}

// Returns the expansion in which a finished category may grow again. It keeps its accepted items.
pub fn Expansion.reopen(self, category: Str) -> Expansion fails Problem {
  claim succeeds == @request.has_category(category)
  claim if succeeds and not @request.finished.has(category) { identical(result, self) }
  claim if succeeds {
    result.request
      == Request { ..@request, finished: @request.finished.filter(name => name != category) }
  }

  claim if succeeds and @request.finished.has(category) {
    identical(result, expand(@corpus, result.request))
  }

  // Each category that's still finished has the items that it had.
  claim if succeeds { result.has_items_of(self, result.request.finished) }

  if not @roster.plan.finished.has(@roster.plan.id_of(category)) { return self }

  revised = Request { ..@request, finished: @request.finished.filter(name => name != category) }
  proof reopening_is_sound(@corpus.incidence, @request, revised)
  reopened = expand(@corpus, revised)

  // Before and after, a finished category has just what its request gives it.
  proof finished_have_what_was_given(self)
  proof finished_have_what_was_given(reopened)
  reopened
}
