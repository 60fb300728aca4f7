// Defines the terms that the claims in kindred.stet use, in the order in which they come up there.
// None of this runs. The lemmas that prove those claims are in proofs/kindred.stet.

part of kindred

pub spec fn Corpus.has_appearance(self, item: Str, context: Str) -> Bool {
  @incidence.has_appearance(item, context)
}

spec fn is_listed(contexts: [Context], item: Str, context: Str) -> Bool {
  any each in contexts { each.name == context and each.items.has(item) }
}

spec fn is_paired(pairs: [(Str, Str)], item: Str, context: Str) -> Bool {
  any pair in pairs { pair.0 == item and pair.1 == context }
}

// Whether a roster was made for a request, and some outcomes report it.
spec fn is_report_of(roster: Roster, request: Request, outcomes: [Outcome]) -> Bool {
  roster.plan.follows(roster.incidence, request)
    and report.are_outcomes_of(roster, outcomes)
    and every id, category in roster.plan.categories {
      every seed in category.seeds { roster.has(CategoryId(id), seed) }
    }
}

// Whether a request has no mistake.
spec fn is_sound(incidence: Incidence, request: Request) -> Bool {
  opaque

  every problem: Problem { not has_mistake(incidence, request, problem) }
}

spec fn lists_its_acceptances(request: Request, outcome: Outcome) -> Bool {
  every item: Text {
    outcome.accepted.has(item) == request.has_accepted(outcome.name, item)
  }
}

// Whether an item is a member of a category: a seed, an accepted item or an addition.
spec fn Expansion.has(self, category: Str, item: Str) -> Bool {
  @request.starts_with(category, item) or any outcome in @categories {
    outcome.name == category and any addition in outcome.additions { addition.item == item }
  }
}

spec fn is_between_rivals(request: Request, contest: Contest) -> Bool {
  not contest.contestants.is_empty() and every side in contest.contestants {
    side.support.size >= request.options.min_support and any other in contest.contestants {
      other.round == side.round and request.are_rivals(side.category, other.category)
    }
  }
}

spec fn is_well_supported(
  incidence: Incidence,
  request: Request,
  outcome: Outcome,
  addition: Addition,
) -> Bool {
  addition.round >= 1
    and addition.support.size >= request.options.min_support
    and addition.support.all_distinct(support => support.context)
    and every support in addition.support {
      incidence.has_appearance(addition.item, support.context)
        and incidence.has_appearance(support.via, support.context)
        and (request.starts_with(outcome.name, support.via) or any earlier in outcome.additions {
          earlier.item == support.via and earlier.round < addition.round
        })
    }
}

spec fn keeps_max_additions(options: Options, outcome: Outcome) -> Bool {
  match options.max_additions {
    some(limit) => outcome.additions.size <= limit
      and (outcome.stop is not :addition_limit or outcome.additions.size == limit)
    none => outcome.stop is not :addition_limit
  }
}

spec fn keeps_max_rounds(options: Options, outcome: Outcome) -> Bool {
  match options.max_rounds {
    some(limit) => every addition in outcome.additions { addition.round <= limit }
    none => outcome.stop is not :round_limit
  }
}

spec fn is_finished_as_asked(request: Request, outcome: Outcome) -> Bool {
  (outcome.stop is :finished) == request.finished.has(outcome.name)
    and (outcome.stop is not :finished or outcome.additions.is_empty())
}

spec fn is_step_of(outcomes: [Outcome], category: Str, link: Link) -> Bool {
  any outcome in outcomes {
    outcome.name == category and any addition in outcome.additions {
      addition.item == link.item
        and addition.round == link.round
        and any support in addition.support {
          support.context == link.context and support.via == link.via
        }
    }
  }
}

// Whether an answer agrees with the corpus, the request, the additions and the contests, and no
// earlier verdict applies. This says nothing of scores, or of which contexts were picked.
spec fn Expansion.agrees_with(self, category: Str, answer: Answer) -> Bool {
  @is_verdict(category, answer.item, answer.support().size, answer.verdict)
    and (answer.evidence is none) == (answer.verdict is :unknown | :member | :banned)
    and answer.support().all_distinct(each => each.context)
    and every each in answer.support() {
      @corpus.has_appearance(answer.item, each.context)
        and @corpus.has_appearance(each.via, each.context)
        and @has(category, each.via)
    }
}

spec fn Expansion.is_verdict(
  self,
  category: Str,
  item: Str,
  support: Int,
  verdict: Verdict,
) -> Bool {
  is_known = @corpus.incidence.has_item(item)
  is_left = is_known and not @has(category, item) and not @request.is_banned(category, item)
  is_unheld = is_left and every rival: Text { not @is_held_by(category, rival, item) }
  is_free = is_unheld and not @is_set_aside(category, item)
  is_supported = is_free and support >= @request.options.min_support
  is_finished = @request.finished.has(category)
  match verdict {
    :unknown => not is_known
    :member => is_known and @has(category, item)
    :banned => is_known and @request.is_banned(category, item)
    :held(rivals) => is_left
      and not rivals.is_empty()
      and every rival: Text { rivals.has(rival) == @is_held_by(category, rival, item) }
    :set_aside => is_unheld and @is_set_aside(category, item)
    :too_little_support => is_free and not is_supported
    :poor_fit => is_supported
    :outvoted(rivals) => is_supported
      and not rivals.is_empty()
      and every rival in rivals { @request.are_rivals(category, rival) }
    :finished => is_supported and is_finished
    :full => is_supported and not is_finished and @is_full(category)
    :out_of_rounds => is_supported
      and not is_finished
      and not @is_full(category)
      and @request.options.max_rounds is not none
  }
}

spec fn Expansion.is_held_by(self, category: Str, rival: Str, item: Str) -> Bool {
  @request.are_rivals(category, rival) and @has(rival, item)
}

spec fn Expansion.is_set_aside(self, category: Str, item: Str) -> Bool {
  any contest in @contested {
    contest.item == item and any side in contest.contestants {
      side.category == category or @request.are_rivals(category, side.category)
    }
  }
}

spec fn Expansion.is_full(self, category: Str) -> Bool {
  any outcome in @categories {
    outcome.name == category
      and @request.options.max_additions is some(limit)
      and outcome.additions.size == limit
  }
}

spec fn Expansion.changes_finished_as_told(
  self,
  earlier: Expansion,
  acceptances: [Acceptance],
  bans: [Ban],
) -> Bool {
  opaque

  every category in earlier.request.finished {
    every item: Text {
      @has(category, item)
        == (acceptances.has(Acceptance { item, category })
          or (earlier.has(category, item) and every ban in bans { not ban.covers(category, item) }))
    }
  }
}

spec fn Expansion.has_items_of(self, earlier: Expansion, categories: [Text]) -> Bool {
  opaque

  every category in categories {
    every item: Text { @has(category, item) == earlier.has(category, item) }
  }
}
