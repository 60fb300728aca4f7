// Describes a plan that has only been given some of its groups, bans and acceptances, and carries
// what's true of a whole plan over to its request.

part of plan

spec fn Plan.has_groups(self, groups: [List<Text>]) -> Bool {
  every a, first in @categories {
    every b, second in @categories {
      @opposes(CategoryId(a), CategoryId(b))
        == (a != b and any group in groups { group.has(first.name) and group.has(second.name) })
    }
  }
}

spec fn Plan.has_bans(self, incidence: Incidence, bans: [Ban]) -> Bool {
  every category in @categories {
    every id, item in incidence.items {
      (@banned_everywhere.has(ItemId(id)) or category.banned.has(ItemId(id)))
        == any ban in bans { ban.covers(category.name, item.name) }
    }
  }
}

spec fn Plan.has_bans_from_all(self, incidence: Incidence, bans: [Ban]) -> Bool {
  every id, item in incidence.items {
    @banned_everywhere.has(ItemId(id))
      == any ban in bans { ban.category is none and ban.item == item.name }
  }
}

spec fn Plan.allows_acceptances(self) -> Bool {
  every category in @categories {
    every item in category.accepted {
      not @banned_everywhere.has(item) and not category.banned.has(item)
    }
  }
}

proof fn one_more_acceptance(
  plan: Plan,
  before: Plan,
  incidence: Incidence,
  acceptances: [Acceptance],
  at: Int,
) {
  require 0 <= at < acceptances.size, before.has_acceptances(incidence, acceptances[..at])
  require plan.categories.size == before.categories.size
  require incidence.find_item(acceptances[at].item) is some(item)
    and every id, was in before.categories {
      plan.categories[id].name == was.name and every other: ItemId {
        plan.categories[id].accepted.has(other)
          == (was.accepted.has(other) or (other == item and was.name == acceptances[at].category))
      }
    }

  claim plan.has_acceptances(incidence, acceptances[..at + 1])
}

proof fn seeds_are_fair(plan: Plan, incidence: Incidence, request: Request) {
  require plan.follows(incidence, request)
  require every category in request.categories { not category.seeds.is_empty() }
  require every a, first in plan.categories {
    every seed in first.seeds {
      not plan.bars(CategoryId(a), seed) and every b, second in plan.categories {
        if second.seeds.has(seed) { not plan.opposes(CategoryId(a), CategoryId(b)) }
      }
    }
  }

  claim plan.has_fair_seeds(incidence)

  // A category's first seed has an id.
  prove every id, category in plan.categories {
    any seed in category.seeds {
      incidence.items[seed].name == request.categories[id].seeds[0]
    }
  }
}

pub proof fn names_as_asked(plan: Plan, incidence: Incidence, request: Request) {
  require plan.follows(incidence, request)
  claim every a: Text, b: Text { plan.are_rivals_by_name(a, b) == request.are_rivals(a, b) }
  claim every name: Text { plan.is_finished_by_name(name) == request.finished.has(name) }
}

proof fn sharing_is_a_mistake(plan: Plan, incidence: Incidence, request: Request) {
  require plan.follows(incidence, request)
  claim every a, first in plan.categories {
    every b, second in plan.categories {
      every seed in first.seeds {
        if second.seeds.has(seed) and plan.opposes(CategoryId(b), CategoryId(a)) {
          has_mistake(
            incidence,
            request,
            sharing_problem(first, second, seed, incidence.items[seed].name),
          )
        }
      }
    }
  }
}

proof fn fair_seeds_leave_no_mistake(plan: Plan, incidence: Incidence, request: Request) {
  require plan.follows(incidence, request), plan.has_fair_seeds(incidence)
  require every category in request.categories { not category.seeds.is_empty() }
  require every ban in request.bans {
    if ban.category is some(name) { request.has_category(name) }
  }

  claim every problem: Problem { not has_mistake(incidence, request, problem) }

  prove every name: Text, item: Text {
    if request.starts_with(name, item) {
      any category in plan.categories {
        category.name == name and any seed in category.seeds { incidence.items[seed].name == item }
      }
    }
  }

  prove every name: Text, item: Text {
    if request.starts_with(name, item) {
      incidence.has_item(item) and not request.is_banned(name, item)
    }
  }

  prove every a: Text, b: Text, item: Text {
    if request.starts_with(a, item) and request.starts_with(b, item) {
      not request.are_rivals(a, b)
    }
  }
}
