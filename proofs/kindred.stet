// Carries the roster's rules, which are about ids, over to the names that a caller sees.

part of kindred

// Whether a roster was made for a request, and some outcomes report it.
spec fn is_report_of(roster: Roster, request: Request, outcomes: [Outcome]) -> Bool {
  roster.plan.follows(roster.incidence, request)
    and report.are_outcomes_of(roster, outcomes)
    and every id, category in roster.plan.categories {
      every seed in category.seeds { roster.has(CategoryId(id), seed) }
    }
}

spec fn has_by_name(roster: Roster, category: Str, item: Str) -> Bool {
  any c: CategoryId, i: ItemId {
    roster.has(c, i)
      and roster.plan.categories[c].name == category
      and report.is_name_of(roster, i, item)
  }
}

proof fn members_are_in_the_roster(roster: Roster, request: Request, outcomes: [Outcome]) {
  require is_report_of(roster, request, outcomes)
  claim every category: Text, item: Text {
    if is_member(request, outcomes, category, item) { has_by_name(roster, category, item) }
  }
}

proof fn names_keep_the_rules(
  roster: Roster,
  request: Request,
  outcomes: [Outcome],
  contested: [Contest],
) {
  require is_report_of(roster, request, outcomes), report.are_contests_of(roster, contested)
  claim every a: Text, b: Text, item: Text {
    if is_member(request, outcomes, a, item) and is_member(request, outcomes, b, item) {
      not request.are_rivals(a, b)
    }
  }

  claim every category: Text, item: Text {
    if is_member(request, outcomes, category, item) { not request.is_banned(category, item) }
  }

  claim every contest in contested {
    every side in contest.contestants {
      every category: Text {
        if is_member(request, outcomes, category, contest.item) {
          category != side.category and not request.are_rivals(category, side.category)
        }
      }
    }
  }

  claim every outcome in outcomes {
    every addition in outcome.additions {
      is_well_supported(roster.incidence, request, outcome, addition)
    }
  }

  members_are_in_the_roster(roster, request, outcomes)
  prove every id, outcome in outcomes {
    every addition in outcome.additions {
      is_well_supported(roster.incidence, request, outcome, addition)
    }
  } by {
    supports_keep_their_names(roster, request, outcomes, CategoryId(id))
  }
}

proof fn supports_keep_their_names(
  roster: Roster,
  request: Request,
  outcomes: [Outcome],
  category: CategoryId,
) {
  require is_report_of(roster, request, outcomes), Int(category) < outcomes.size
  claim every addition in outcomes[Int(category)].additions {
    is_well_supported(roster.incidence, request, outcomes[Int(category)], addition)
  }
}
