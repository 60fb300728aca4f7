// Carries the roster's rules, which are about ids, over to the names that a caller sees. A
// term is only defined here if no claim outside this file uses it. The others are in terms.stet.

part of kindred

spec fn has_by_name(roster: Roster, category: Str, item: Str) -> Bool {
  any c: CategoryId, i: ItemId {
    roster.has(c, i)
      and roster.plan.categories[c].name == category
      and report.is_name_of(roster, i, item)
  }
}

proof fn members_are_in_the_roster(roster: Roster, request: Request, outcomes: [Outcome]) {
  require is_report_of(roster, request, outcomes)
  claim every category: Text, item: Text {
    if request.starts_with(category, item) { has_by_name(roster, category, item) }
  }

  claim every outcome in outcomes {
    every addition in outcome.additions { has_by_name(roster, outcome.name, addition.item) }
  }
}

proof fn names_keep_the_rules(
  roster: Roster,
  request: Request,
  outcomes: [Outcome],
  contested: [Contest],
) {
  require is_report_of(roster, request, outcomes), report.are_contests_of(roster, contested)
  claim every a: Text, b: Text, item: Text {
    if has_by_name(roster, a, item) and has_by_name(roster, b, item) {
      not request.are_rivals(a, b)
    }
  }

  claim every category: Text, item: Text {
    if has_by_name(roster, category, item) { not request.is_banned(category, item) }
  }

  claim every contest in contested {
    every side in contest.contestants {
      every category: Text {
        if has_by_name(roster, category, contest.item) {
          category != side.category and not request.are_rivals(category, side.category)
        }
      }
    }
  }

  claim every outcome in outcomes {
    every addition in outcome.additions {
      is_well_supported(roster.incidence, request, outcome, addition)
    }
  }

  // This spares the prover a long search.
  prove every contest in contested {
    every side in contest.contestants {
      every category: Text {
        if has_by_name(roster, category, contest.item) {
          category != side.category and not request.are_rivals(category, side.category)
        }
      }
    }
  } by {
    contest_is_in_the_roster(roster, contested, contest, side)
  }

  prove every id, outcome in outcomes {
    every addition in outcome.additions {
      is_well_supported(roster.incidence, request, outcome, addition)
    }
  } by {
    supports_keep_their_names(roster, request, outcomes, CategoryId(id))
  }
}

proof fn contest_is_in_the_roster(
  roster: Roster,
  contested: [Contest],
  contest: Contest,
  side: Contestant,
) {
  require report.are_contests_of(roster, contested)
  require any each in contested { identical(each, contest) }
  require any each in contest.contestants { identical(each, side) }
  claim any item, sides in roster.contests {
    report.is_name_of(roster, item, contest.item)
      and any each in sides { roster.plan.categories[each.category].name == side.category }
  }
}

proof fn contests_are_between_rivals(roster: Roster, request: Request, contested: [Contest]) {
  require roster.plan.follows(roster.incidence, request), report.are_contests_of(roster, contested)
  claim every contest in contested { is_between_rivals(request, contest) }

  prove every at, contest in contested { is_between_rivals(request, contest) } by {
    sides = roster.contests.value_at(at)
    prove roster.is_dispute(sides)
    prove every side in sides { roster.has_side(roster.contests.key_at(at), side) }
    prove every side in sides { side.support.size >= request.options.min_support }
  }
}

proof fn supports_keep_their_names(
  roster: Roster,
  request: Request,
  outcomes: [Outcome],
  category: CategoryId,
) {
  require is_report_of(roster, request, outcomes), Int(category) < outcomes.size
  claim every addition in outcomes[Int(category)].additions {
    is_well_supported(roster.incidence, request, outcomes[Int(category)], addition)
  }

  outcome = outcomes[Int(category)]
  prove every addition in outcome.additions {
    every item, member in roster.members[category] {
      if member.round > 0 and report.is_addition_of(roster, item, member, addition) {
        is_well_supported(roster.incidence, request, outcome, addition)
      }
    }
  } by {
    prove roster.traces_back(category, item, member)
    prove addition.support.all_distinct(support => support.context)
    prove every at, support in addition.support {
      roster.incidence.has_appearance(addition.item, support.context)
        and roster.incidence.has_appearance(support.via, support.context)
    }

    prove every at, support in addition.support {
      request.starts_with(outcome.name, support.via) or any earlier in outcome.additions {
        earlier.item == support.via and earlier.round < addition.round
      }
    } by {
      member_is_reported(roster, request, outcomes, category, member.support[at].via)
    }
  }
}

// Whatever is wrong with accepting a category's own seed is also wrong with that seed.
proof fn tidying_hides_no_mistake(incidence: Incidence, request: Request, tidied: Request) {
  require tidied == Request { ..request, acceptances: tidied.acceptances }
  require every each in request.acceptances { tidied.starts_with(each.category, each.item) }
  require every problem: Problem { not has_mistake(incidence, tidied, problem) }
  claim every problem: Problem { not has_mistake(incidence, request, problem) }

  prove every category: Text, item: Text {
    if tidied.starts_with(category, item) {
      tidied.has_category(category)
        and incidence.has_item(item)
        and not tidied.is_banned(category, item)
    }
  } by {
    prove not has_mistake(incidence, tidied, :unknown_category(category))
    prove not has_mistake(incidence, tidied, :unknown_seed(Seed { category, item }))
    prove not has_mistake(incidence, tidied, :banned_seed(Seed { category, item }))
    prove not has_mistake(incidence, tidied, :accepted_unknown(Acceptance { category, item }))
    prove not has_mistake(incidence, tidied, :accepted_and_banned(Acceptance { category, item }))
    prove not has_mistake(incidence, tidied, :accepted_and_banned_from_all(Acceptance {
      category,
      item,
    }))
  }

  prove every category: Text, rival: Text, item: Text {
    if tidied.starts_with(category, item) and tidied.starts_with(rival, item) {
      not tidied.are_rivals(category, rival)
    }
  } by {
    prove not has_mistake(incidence, tidied, :shared_seed(SharedSeed { item, category, rival }))
    prove not has_mistake(incidence, tidied, :accepted_rivals_seed(Clash { item, category, rival }))
    prove not has_mistake(incidence, tidied, :accepted_rivals_seed(Clash {
      item,
      category: rival,
      rival: category,
    }))

    prove not has_mistake(incidence, tidied, :accepted_by_rivals(Clash { item, category, rival }))
  }
}

proof fn acceptances_are_listed(roster: Roster, request: Request, outcomes: [Outcome]) {
  require is_report_of(roster, request, outcomes)
  require every id, outcome in outcomes {
    report.are_accepted_of(roster, CategoryId(id), outcome.accepted)
  }

  claim every outcome in outcomes { lists_its_acceptances(request, outcome) }
}

proof fn membership_keeps_its_names(expansion: Expansion, category: CategoryId, item: ItemId) {
  spec roster = expansion.roster

  require Int(category) < roster.plan.categories.size, Int(item) < roster.incidence.items.size

  claim roster.has(category, item)
    == expansion.has(roster.plan.categories[category].name, roster.incidence.items[item].name)

  members_are_in_the_roster(roster, expansion.request, expansion.categories)
  if roster.has(category, item) {
    member_is_reported(roster, expansion.request, expansion.categories, category, item)
  }
}

proof fn holders_keep_their_names(expansion: Expansion, category: CategoryId, item: ItemId) {
  spec roster = expansion.roster

  require Int(category) < roster.plan.categories.size, Int(item) < roster.incidence.items.size

  claim every rival: Text {
    expansion.is_held_by(
      roster.plan.categories[category].name,
      rival,
      roster.incidence.items[item].name,
    )
      == any other: CategoryId {
        roster.has(other, item)
          and roster.plan.opposes(category, other)
          and roster.plan.categories[other].name == rival
      }
  }

  members_are_in_the_roster(roster, expansion.request, expansion.categories)
  prove every other: CategoryId {
    if roster.has(other, item) {
      expansion.has(roster.plan.categories[other].name, roster.incidence.items[item].name)
    }
  } by {
    membership_keeps_its_names(expansion, other, item)
  }
}

proof fn contests_keep_their_names(expansion: Expansion, category: CategoryId, item: ItemId) {
  spec roster = expansion.roster

  require Int(category) < roster.plan.categories.size, Int(item) < roster.incidence.items.size

  claim expansion.is_set_aside(
    roster.plan.categories[category].name,
    roster.incidence.items[item].name,
  )
    == (roster.contests.get(item) is some(sides)
      and any side in sides { roster.plan.excludes(category, side.category) })

  spec name = roster.plan.categories[category].name
  prove every id, other in roster.plan.categories {
    roster.plan.excludes(category, CategoryId(id))
      == (other.name == name or expansion.request.are_rivals(name, other.name))
  }

  prove every at, contest in expansion.contested {
    (contest.item == roster.incidence.items[item].name) == (roster.contests.position(item) == at)
  }

  prove every at, contest in expansion.contested {
    (any side in contest.contestants {
      side.category == name or expansion.request.are_rivals(name, side.category)
    }) == any side in roster.contests.value_at(at) { roster.plan.excludes(category, side.category) }
  }
}

proof fn verdict_agrees(
  expansion: Expansion,
  category: CategoryId,
  item: ItemId,
  support: Int,
  verdict: Verdict,
) {
  spec roster = expansion.roster

  require Int(category) < roster.plan.categories.size, Int(item) < roster.incidence.items.size
  require review.is_verdict_of(roster, category, item, support, verdict)

  claim expansion.is_verdict(
    roster.plan.categories[category].name,
    roster.incidence.items[item].name,
    support,
    verdict,
  )

  membership_keeps_its_names(expansion, category, item)
  holders_keep_their_names(expansion, category, item)
  contests_keep_their_names(expansion, category, item)
  prove expansion.is_full(roster.plan.categories[category].name) == growth.is_full(roster, category)
}

proof fn answer_agrees(expansion: Expansion, category: CategoryId, item: ItemId, answer: Answer) {
  spec roster = expansion.roster

  require Int(category) < roster.plan.categories.size,
    review.is_answer_of(roster, category, item, answer)

  claim expansion.agrees_with(roster.plan.categories[category].name, answer)

  verdict_agrees(expansion, category, item, answer.support().size, answer.verdict)
  prove every via: ItemId {
    if roster.has(category, via) {
      expansion.has(roster.plan.categories[category].name, roster.incidence.items[via].name)
    }
  } by {
    membership_keeps_its_names(expansion, category, via)
  }
}

proof fn seeds_were_given(roster: Roster, request: Request, category: CategoryId) {
  require roster.plan.follows(roster.incidence, request),
    Int(category) < roster.plan.categories.size
  claim every seed in roster.plan.categories[category].seeds {
    request.starts_with(roster.plan.categories[category].name, roster.incidence.items[seed].name)
  }
}

proof fn member_is_reported(
  roster: Roster,
  request: Request,
  outcomes: [Outcome],
  category: CategoryId,
  item: ItemId,
) {
  require is_report_of(roster, request, outcomes), roster.has(category, item)

  spec name = roster.incidence.items[item].name
  claim request.starts_with(outcomes[Int(category)].name, name)
    or any addition in outcomes[Int(category)].additions {
      addition.item == name and addition.round == roster.members[category][item].round
    }
}

proof fn link_is_reported(roster: Roster, outcomes: [Outcome], category: CategoryId, link: Link) {
  require report.are_outcomes_of(roster, outcomes), Int(category) < outcomes.size
  require report.is_link_of(roster, category, link)
  claim is_step_of(outcomes, roster.plan.categories[category].name, link)
}

proof fn rounds_keep_their_limit(roster: Roster, outcomes: [Outcome]) {
  require report.are_outcomes_of(roster, outcomes)
  claim if roster.plan.options.max_rounds is some(limit) and roster.is_before(limit + 1) {
    every outcome in outcomes {
      every addition in outcome.additions { addition.round <= limit }
    }
  }
}

proof fn finished_have_what_was_given(expansion: Expansion) {
  claim every category in expansion.request.finished {
    every item: Text {
      expansion.has(category, item) == expansion.request.starts_with(category, item)
    }
  }
}

proof fn finished_only_change_as_told(
  earlier: Expansion,
  acceptances: [Acceptance],
  bans: [Ban],
  revised: Request,
  later: Expansion,
) {
  require decisions.is_revision(revised, earlier.request, acceptances, bans)
  require later.request == Request { ..revised, acceptances: later.request.acceptances }
  require every each: Acceptance {
    later.request.acceptances.has(each)
      == (revised.acceptances.has(each) and not revised.has_seed(each.category, each.item))
  }

  claim later.changes_finished_as_told(earlier, acceptances, bans)

  // A finished category adds nothing, so it's enough to compare the two requests.
  finished_have_what_was_given(earlier)
  finished_have_what_was_given(later)
  prove every category in earlier.request.finished {
    every item: Text {
      later.request.starts_with(category, item)
        == (acceptances.has(Acceptance { item, category })
          or (earlier.request.starts_with(category, item)
            and every ban in bans { not ban.covers(category, item) }))
    }
  } by {
    spec each = Acceptance { item, category }
    prove if later.request.has_seed(category, item) { not later.request.is_banned(category, item) }
    prove revised.acceptances.has(each)
      == (acceptances.has(each)
        or (earlier.request.acceptances.has(each)
          and every ban in bans { not ban.covers(category, item) }))
  }
}

proof fn additions_are_accepted(expansion: Expansion, outcome: Outcome, revised: Request) {
  require any each in expansion.categories { identical(each, outcome) }
  require revised.categories == expansion.request.categories
  require revised.acceptances
    == expansion.request.acceptances + outcome.additions.map(addition => Acceptance {
      item: addition.item,
      category: outcome.name,
    })

  claim every category: Text, item: Text {
    revised.starts_with(category, item)
      == if category == outcome.name {
        expansion.has(category, item)
      } else {
        expansion.request.starts_with(category, item)
      }
  }
}

// An expansion's members obey all of the rules that acceptances have to.
proof fn accepting_members_is_sound(expansion: Expansion, revised: Request) {
  spec request = expansion.request

  require revised
    == Request { ..request, acceptances: revised.acceptances, finished: revised.finished }
  require every name in revised.finished { request.has_category(name) }
  require every category: Text, item: Text {
    if revised.starts_with(category, item) { expansion.has(category, item) }
  }

  claim is_sound(expansion.corpus.incidence, revised)

  members_are_in_the_roster(expansion.roster, request, expansion.categories)
  prove every category: Text, item: Text {
    if revised.starts_with(category, item) {
      request.has_category(category)
        and expansion.corpus.incidence.has_item(item)
        and not request.is_banned(category, item)
    }
  }

  fair_decisions_are_sound(expansion.corpus.incidence, request, revised)
}

proof fn fair_decisions_are_sound(incidence: Incidence, request: Request, revised: Request) {
  require is_sound(incidence, request)
  require revised
    == Request { ..request, acceptances: revised.acceptances, finished: revised.finished }
  require every name in revised.finished { request.has_category(name) }
  require every category: Text, item: Text {
    if revised.starts_with(category, item) {
      revised.has_category(category)
        and incidence.has_item(item)
        and not revised.is_banned(category, item)
    }
  }

  require every a: Text, b: Text, item: Text {
    if revised.starts_with(a, item) and revised.starts_with(b, item) {
      not revised.are_rivals(a, b)
    }
  }

  claim is_sound(incidence, revised)

  prove every problem: Problem { not has_mistake(incidence, revised, problem) } by {
    prove every each in revised.acceptances { revised.starts_with(each.category, each.item) }
  }
}

proof fn reopening_is_sound(incidence: Incidence, request: Request, revised: Request) {
  require is_sound(incidence, request)
  require revised == Request { ..request, finished: revised.finished }
  require every name in revised.finished { request.finished.has(name) }
  claim is_sound(incidence, revised)
}

proof fn finishing_keeps_items(earlier: Expansion, name: Str, revised: Request, later: Expansion) {
  require every category: Text, item: Text {
    revised.starts_with(category, item)
      == if category == name {
        earlier.has(category, item)
      } else {
        earlier.request.starts_with(category, item)
      }
  }

  require every category: Text, item: Text {
    later.request.starts_with(category, item) == revised.starts_with(category, item)
  }

  require every category in later.request.finished {
    category == name or earlier.request.finished.has(category)
  }

  claim later.has_items_of(earlier, later.request.finished)
}
