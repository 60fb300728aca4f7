// Says what each step of `Plan.new` makes of its part of a request, and carries what's true of a
// whole plan over to that request.

part of plan

spec fn is_directory_of(by_name: Directory, request: Request) -> Bool {
  request.categories.size <= 1 << 32
    and every name, id in by_name {
      Int(id) < request.categories.size and request.categories[Int(id)].name == name
    }
    and every id, category in request.categories { by_name.get(category.name) == CategoryId(id) }
}

// Whether a rivalry has just some of a request's groups, and those only name its categories.
spec fn has_groups(rivalry: Rivalry, request: Request, groups: [List<Text>]) -> Bool {
  rivalry.category_count() == request.categories.size
    and request.categories.size <= 1 << 32
    and every group in groups {
      every name in group { request.has_category(name) }
    }
    and every a, first in request.categories {
      every b, second in request.categories {
        rivalry.opposes(CategoryId(a), CategoryId(b))
          == (a != b and any group in groups { group.has(first.name) and group.has(second.name) })
      }
    }
}

// The same, for some of its bans.
spec fn has_bans(bans: Bans, incidence: Incidence, request: Request, asked: [Ban]) -> Bool {
  bans.from_one.items.size == request.categories.size
    and every ban in asked {
      if ban.category is some(name) { request.has_category(name) }
    }
    and every id, item in incidence.items {
      bans.from_all.has(ItemId(id))
        == any ban in asked { ban.category is none and ban.item == item.name }
    }
    and every at, own in bans.from_one.items {
      every id, item in incidence.items {
        own.has(ItemId(id)) == any ban in asked {
          ban.category == request.categories[at].name and ban.item == item.name
        }
      }
    }
}

// The same, for some of its acceptances.
spec fn has_accepted(
  accepted: ItemsByCategory,
  incidence: Incidence,
  request: Request,
  asked: [Acceptance],
) -> Bool {
  accepted.items.size == request.categories.size
    and every each in asked { request.has_category(each.category) }
    and every at, own in accepted.items {
      are_accepted_by(incidence, own, request.categories[at].name, asked)
    }
}

spec fn allows(bans: Bans, accepted: ItemsByCategory) -> Bool {
  every id: CategoryId, item: ItemId {
    if accepted.get(id) is some(own) and own.has(item) { not bans.cover(id, item) }
  }
}

// Whether some categories are a request's first ones, each with its seeds and its accepted items.
spec fn are_seeded(
  categories: [Category],
  incidence: Incidence,
  request: Request,
  bans: Bans,
  accepted: ItemsByCategory,
) -> Bool {
  categories.size <= request.categories.size
    and categories.size <= accepted.items.size
    and categories.size <= 1 << 32
    and every id, category in categories {
      category.name == request.categories[id].name
        and identical(category.accepted, accepted.items[id])
        and not request.categories[id].seeds.is_empty()
        and are_ids_of(incidence, category.seeds, request.categories[id].seeds, category.accepted)
        and every seed in category.seeds { not bans.cover(CategoryId(id), seed) }
    }
}

// Whether none of the categories before `end` shares a seed with an earlier rival.
spec fn Plan.has_no_shared_seed_before(self, end: Int) -> Bool {
  end <= @categories.size and every b in 0..end {
    every a in 0..b {
      every seed in @categories[a].seeds {
        if @categories[b].seeds.has(seed) { not @opposes(CategoryId(b), CategoryId(a)) }
      }
    }
  }
}

proof fn seeds_are_fair(plan: Plan, incidence: Incidence, request: Request) {
  require plan.follows(incidence, request)
  require every category in request.categories { not category.seeds.is_empty() }
  require every id, category in plan.categories {
    every seed in category.seeds { not plan.bars(CategoryId(id), seed) }
  }

  require plan.has_no_shared_seed_before(plan.categories.size)
  claim plan.has_fair_seeds(incidence)

  // Comparing each category with the earlier ones is enough, as rivalry is mutual.
  prove every a: CategoryId, b: CategoryId { plan.opposes(a, b) == plan.opposes(b, a) }
  prove every a, first in plan.categories {
    every b, second in plan.categories {
      every seed in first.seeds {
        if second.seeds.has(seed) { not plan.opposes(CategoryId(a), CategoryId(b)) }
      }
    }
  }

  // A category's first seed has an id.
  prove every id, category in plan.categories {
    any seed in category.seeds {
      incidence.items[seed].name == request.categories[id].seeds[0]
    }
  }
}

pub proof fn names_as_asked(plan: Plan, incidence: Incidence, request: Request) {
  require plan.follows(incidence, request)
  claim every a: Text, b: Text { plan.are_rivals_by_name(a, b) == request.are_rivals(a, b) }
  claim every name: Text { plan.is_finished_by_name(name) == request.finished.has(name) }
}

proof fn sharing_is_a_mistake(plan: Plan, incidence: Incidence, request: Request) {
  require plan.follows(incidence, request)
  claim every a, first in plan.categories {
    every b, second in plan.categories {
      every seed in first.seeds {
        if second.seeds.has(seed) and plan.opposes(CategoryId(b), CategoryId(a)) {
          has_mistake(
            incidence,
            request,
            sharing_problem(first, second, seed, incidence.items[seed].name),
          )
        }
      }
    }
  }
}

proof fn fair_seeds_leave_no_mistake(plan: Plan, incidence: Incidence, request: Request) {
  require plan.follows(incidence, request), plan.has_fair_seeds(incidence)
  require every category in request.categories { not category.seeds.is_empty() }
  require every ban in request.bans {
    if ban.category is some(name) { request.has_category(name) }
  }

  claim every problem: Problem { not has_mistake(incidence, request, problem) }

  prove every name: Text, item: Text {
    if request.starts_with(name, item) {
      any category in plan.categories {
        category.name == name and any seed in category.seeds { incidence.items[seed].name == item }
      }
    }
  }

  prove every name: Text, item: Text {
    if request.starts_with(name, item) {
      incidence.has_item(item) and not request.is_banned(name, item)
    }
  }

  prove every a: Text, b: Text, item: Text {
    if request.starts_with(a, item) and request.starts_with(b, item) {
      not request.are_rivals(a, b)
    }
  }
}
