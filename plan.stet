// Checks a request against a corpus, and replaces its names with ids.

import ./incidence { Incidence, ItemId }
import ./request { Acceptance, Ban, Clash, Options, Problem, Request, Seed, SharedSeed }
import ./rivalry { Rivalry }

part proofs/plan

// Categories are numbered in the request's order.
pub type CategoryId = index of Plan.categories

pub data Category {
  name: Text,
  // These include the accepted items, which the rounds treat as seeds.
  seeds: List<ItemId> = [],
  accepted: Set<ItemId> = Set(),
  banned: Set<ItemId> = Set(),
}

pub type Plan {
  pub readonly categories: List<Category>,
  pub readonly rivalry: Rivalry,
  pub readonly options: Options,
  pub readonly finished: Set<CategoryId>,
  by_name: Map<Text, CategoryId>,
  banned_everywhere: Set<ItemId>,
}
  claim @categories.size <= 1 << 32
  claim every name, id in @by_name { Int(id) < @categories.size and @categories[id].name == name }
  claim every id, category in @categories { @by_name.get(category.name) == CategoryId(id) }
  claim @rivalry.category_count() == @categories.size

// Whether a plan says of ids just what a request says of their names.
pub spec fn Plan.follows(self, incidence: Incidence, request: Request) -> Bool {
  @has_names_of(request)
    and @options == request.options
    and @has_acceptances(incidence, request.acceptances)
    and every each in request.acceptances { request.has_category(each.category) }
    and every name in request.finished { request.has_category(name) }
    and every id, category in @categories {
      @finished.has(CategoryId(id)) == request.finished.has(category.name)
    }
    and every group in request.exclusive {
      every name in group { request.has_category(name) }
    }
    and every id, category in request.categories {
      are_ids_of(incidence, @categories[id].seeds, category.seeds, @categories[id].accepted)
    }
    and every a, first in @categories {
      every b, second in @categories {
        @opposes(CategoryId(a), CategoryId(b)) == request.are_rivals(first.name, second.name)
      }
    }
    and every a, category in @categories {
      every id, item in incidence.items {
        @bars(CategoryId(a), ItemId(id)) == request.is_banned(category.name, item.name)
      }
    }
}

spec fn Plan.has_names_of(self, request: Request) -> Bool {
  @categories.size == request.categories.size
    and every id, category in @categories { category.name == request.categories[id].name }
}

spec fn Plan.has_acceptances(self, incidence: Incidence, acceptances: [Acceptance]) -> Bool {
  every category in @categories {
    every id in category.accepted {
      Int(id) < incidence.items.size and any each in acceptances {
        each.category == category.name and each.item == incidence.items[id].name
      }
    }
      and every each in acceptances {
        each.category != category.name
          or any id in category.accepted { incidence.items[id].name == each.item }
      }
  }
}

// Whether some ids are those of a category's own seeds and its accepted items, in order.
spec fn are_ids_of(
  incidence: Incidence,
  ids: [ItemId],
  names: [Text],
  accepted: Set<ItemId>,
) -> Bool {
  ids.strictly_sorted((a, b) => a < b)
    and every id in ids {
      Int(id) < incidence.items.size and (names.has(incidence.items[id].name) or accepted.has(id))
    }
    and every id in accepted { ids.has(id) }
    and every name in names {
      any id in ids { incidence.items[id].name == name }
    }
}

// Whether every category can be given its seeds.
pub spec fn Plan.has_fair_seeds(self, incidence: Incidence) -> Bool {
  every a, category in @categories {
    not category.seeds.is_empty()
      and category.seeds.all_distinct(seed => seed)
      and every item in category.accepted { category.seeds.has(item) }
      and every seed in category.seeds {
        Int(seed) < incidence.items.size
          and not @bars(CategoryId(a), seed)
          and every b, other in @categories {
            if other.seeds.has(seed) { not @opposes(CategoryId(a), CategoryId(b)) }
          }
      }
  }
}

// Whether what a refusal says is true of a request. The claims count on this to cover every mistake
// that NOTES.md lists.
pub spec fn has_mistake(incidence: Incidence, request: Request, problem: Problem) -> Bool {
  match problem {
    :repeated_category(name) => any b in 0..request.categories.size {
      request.categories[b].name == name and any a in 0..b { request.categories[a].name == name }
    }
    :unknown_category(name) => not request.has_category(name)
      and (any group in request.exclusive { group.has(name) }
        or any ban in request.bans { ban.category == name }
        or any each in request.acceptances { each.category == name }
        or request.finished.has(name))
    :no_seeds(name) => any category in request.categories {
      category.name == name and category.seeds.is_empty()
    }
    :unknown_seed(seed) =>
      request.has_seed(seed.category, seed.item) and not incidence.has_item(seed.item)
    :banned_seed(seed) =>
      request.has_seed(seed.category, seed.item) and request.is_banned(seed.category, seed.item)
    :shared_seed(seed) => request.has_seed(seed.category, seed.item)
      and request.has_seed(seed.rival, seed.item)
      and request.are_rivals(seed.category, seed.rival)
    :accepted_unknown(each) =>
      request.has_accepted(each.category, each.item) and not incidence.has_item(each.item)
    :accepted_and_banned(each) => request.has_accepted(each.category, each.item)
      and any ban in request.bans { ban.item == each.item and ban.category == each.category }
    :accepted_and_banned_from_all(each) => request.has_accepted(each.category, each.item)
      and any ban in request.bans { ban.item == each.item and ban.category is none }
    :accepted_rivals_seed(clash) => request.has_accepted(clash.category, clash.item)
      and request.has_seed(clash.rival, clash.item)
      and request.are_rivals(clash.category, clash.rival)
    :accepted_by_rivals(clash) => request.has_accepted(clash.category, clash.item)
      and request.has_accepted(clash.rival, clash.item)
      and request.are_rivals(clash.category, clash.rival)
  }
}

pub fn Plan.new(incidence: Incidence, request: Request) -> Plan fails Problem {
  // The plan has the request's categories, seeds, rivals and decisions, and no others.
  claim if succeeds { result.follows(incidence, request) }
  claim if succeeds { result.has_fair_seeds(incidence) }

  // A request is refused exactly when it has a mistake, and for one that it has.
  claim if fails problem { has_mistake(incidence, request, problem) }
  claim if succeeds {
    every problem: Problem { not has_mistake(incidence, request, problem) }
  }

  var plan = Plan.of_names(request)
  for group, names in request.exclusive {
    invariant plan.has_names_of(request) and plan.options == request.options
    invariant plan.has_groups(request.exclusive[..group]) and plan.has_bans(incidence, [])
    invariant plan.has_bans_from_all(incidence, [])
    invariant every category in plan.categories { category.accepted.is_empty() }
    invariant every done in request.exclusive[..group] {
      every name in done { request.has_category(name) }
    }

    plan.rivalry.add_group(plan.ids_of(names))
  }

  for at, ban in request.bans {
    invariant plan.has_names_of(request) and plan.options == request.options
    invariant plan.has_groups(request.exclusive) and plan.has_bans(incidence, request.bans[..at])
    invariant plan.has_bans_from_all(incidence, request.bans[..at])
    invariant every category in plan.categories { category.accepted.is_empty() }
    invariant every done in request.bans[..at] {
      if done.category is some(name) { request.has_category(name) }
    }

    plan.add_ban(incidence, ban)
  }

  for at, acceptance in request.acceptances {
    invariant plan.has_names_of(request) and plan.options == request.options
    invariant plan.has_groups(request.exclusive) and plan.has_bans(incidence, request.bans)
    invariant plan.has_bans_from_all(incidence, request.bans)
    invariant plan.has_acceptances(incidence, request.acceptances[..at])
    invariant plan.allows_acceptances()
    invariant every done in request.acceptances[..at] { request.has_category(done.category) }

    spec before = plan
    plan.add_acceptance(incidence, acceptance)

    // This spares the prover a long search.
    proof one_more_acceptance(plan, before, incidence, request.acceptances, at)
  }

  for id, category in request.categories {
    invariant plan.has_names_of(request) and plan.options == request.options
    invariant plan.has_groups(request.exclusive) and plan.has_bans(incidence, request.bans)
    invariant plan.has_acceptances(incidence, request.acceptances) and plan.allows_acceptances()
    invariant every done in 0..id {
      not request.categories[done].seeds.is_empty()
        and are_ids_of(
          incidence,
          plan.categories[done].seeds,
          request.categories[done].seeds,
          plan.categories[done].accepted,
        )
        and every seed in plan.categories[done].seeds { not plan.bars(CategoryId(done), seed) }
    }

    plan.categories[id].seeds = plan.find_seeds(incidence, CategoryId(id), category.seeds)
  }

  plan.finished = Set.of(plan.ids_of(request.finished))
  prove every a, first in plan.categories {
    every b, second in plan.categories {
      plan.opposes(CategoryId(a), CategoryId(b)) == request.are_rivals(first.name, second.name)
    }
  }

  proof sharing_is_a_mistake(plan, incidence, request)
  plan.refuse_shared_seeds(incidence)

  // That only compared each category with the earlier ones, which is enough as rivalry is mutual.
  prove every a: CategoryId, b: CategoryId { plan.opposes(a, b) == plan.opposes(b, a) }
  prove every a, first in plan.categories {
    every b, second in plan.categories {
      every seed in first.seeds {
        if second.seeds.has(seed) { not plan.opposes(CategoryId(a), CategoryId(b)) }
      }
    }
  } by {
    cases a < b
  }

  // This spares the prover a long search.
  proof seeds_are_fair(plan, incidence, request)
  proof fair_seeds_leave_no_mistake(plan, incidence, request)
  plan
}

// Returns a plan that has a request's categories, with nothing in them yet.
fn Plan.of_names(request: Request) -> Plan fails Problem {
  claim if succeeds {
    result.has_names_of(request)
      and result.options == request.options
      and result.banned_everywhere.is_empty()
      and every a: CategoryId, b: CategoryId { not result.opposes(a, b) }
  }

  claim if succeeds {
    every category in result.categories {
      category.banned.is_empty() and category.accepted.is_empty()
    }
  }

  claim if fails problem {
    problem is :repeated_category(name) and any b in 0..request.categories.size {
      request.categories[b].name == name and any a in 0..b { request.categories[a].name == name }
    }
  }

  var categories = List<Category>(), by_name = Map<Text, CategoryId>()
  for id, category in request.categories {
    invariant categories.size == id and id <= 1 << 32
    invariant every at, each in categories {
      each.name == request.categories[at].name
        and each.banned.is_empty()
        and each.accepted.is_empty()
    }

    invariant every name, at in by_name { Int(at) < id and categories[Int(at)].name == name }

    if by_name.has(category.name) { fail :repeated_category(category.name) }
    by_name[category.name] = CategoryId(id)
    categories.push(Category { name: category.name })
  }

  rivalry = Rivalry(categories.size)
  Plan {
    categories,
    rivalry,
    options: request.options,
    finished: Set(),
    by_name,
    banned_everywhere: Set(),
  }
}

pub fn Plan.ids(self) -> List<CategoryId> { List.filled_by(@categories.size, at => CategoryId(at)) }

pub fn Plan.id_of(self, name: Str) -> CategoryId fails Problem {
  claim if succeeds {
    Int(result) < @categories.size and @categories[result].name == name
  }

  claim if fails problem {
    problem is :unknown_category(missing)
      and missing == name
      and every category in @categories { category.name != name }
  }

  @by_name.get(name) else fail :unknown_category(name)
}

fn Plan.ids_of(self, names: [Text]) -> List<CategoryId> fails Problem {
  claim if succeeds {
    every id in result { Int(id) < @categories.size }
  }

  claim if succeeds {
    every id, category in @categories { result.has(CategoryId(id)) == names.has(category.name) }
      and every name in names {
        any category in @categories { category.name == name }
      }
  }

  claim if fails problem {
    problem is :unknown_category(name)
      and names.has(name)
      and every category in @categories { category.name != name }
  }

  names.map(name => @id_of(name))
}

// The claims use `opposes` and `bars` in place of `are_rivals` and `is_banned`, since these have an
// answer for any id.
pub spec fn Plan.opposes(self, a: CategoryId, b: CategoryId) -> Bool { @rivalry.opposes(a, b) }

pub spec fn Plan.bars(self, category: CategoryId, item: ItemId) -> Bool {
  @banned_everywhere.has(item)
    or (Int(category) < @categories.size and @categories[category].banned.has(item))
}

pub fn Plan.are_rivals(self, a: CategoryId, b: CategoryId) -> Bool {
  require Int(a) < @categories.size and Int(b) < @categories.size
  claim result == @opposes(a, b)

  @rivalry.are_rivals(a, b)
}

pub fn Plan.may_have_rivals(self, category: CategoryId) -> Bool {
  require Int(category) < @categories.size
  claim result or every other: CategoryId { not @opposes(category, other) }

  @rivalry.may_have_rivals(category)
}

pub fn Plan.are_rivals_by_name(self, a: Str, b: Str) -> Bool {
  @by_name.get(a) is some(first) and @by_name.get(b) is some(second) and @are_rivals(first, second)
}

pub fn Plan.is_finished_by_name(self, name: Str) -> Bool {
  @by_name.get(name) is some(id) and @finished.has(id)
}

// Whether an item's going to one category closes it to the other.
pub spec fn Plan.excludes(self, a: CategoryId, b: CategoryId) -> Bool { a == b or @opposes(a, b) }

pub fn Plan.is_banned(self, category: CategoryId, item: ItemId) -> Bool {
  require Int(category) < @categories.size
  claim result == @bars(category, item)

  @banned_everywhere.has(item) or @categories[category].banned.has(item)
}

fn Plan.add_ban(edit self, incidence: Incidence, ban: Ban) fails Problem {
  claim @options == old @options and @categories.size == old @categories.size
  claim every id, was in old @categories {
    @categories[id].name == was.name and identical(@categories[id].accepted, was.accepted)
  }

  claim if succeeds {
    every category, was in old @categories {
      every id, item in incidence.items {
        @bars(CategoryId(category), ItemId(id))
          == ((old self).bars(CategoryId(category), ItemId(id)) or ban.covers(was.name, item.name))
      }
    }
  }

  claim if succeeds {
    every id, item in incidence.items {
      @banned_everywhere.has(ItemId(id))
        == ((old @banned_everywhere).has(ItemId(id))
          or (ban.category is none and ban.item == item.name))
    }
  }

  claim if succeeds and ban.category is some(name) {
    any category in @categories { category.name == name }
  }

  claim if fails problem {
    problem is :unknown_category(name)
      and ban.category == name
      and every category in @categories { category.name != name }
  }

  edit banned = match ban.category {
    some(name) => @categories[@id_of(name)].banned
    none => @banned_everywhere
  }

  // An item that the corpus lacks can't be proposed anyway, so one stop list can serve any corpus.
  if incidence.find_item(ban.item) is some(item) { banned.add(item) }
}

fn Plan.add_acceptance(edit self, incidence: Incidence, acceptance: Acceptance) fails Problem {
  claim @options == old @options
    and identical(@banned_everywhere, old @banned_everywhere)
    and @categories.size == old @categories.size
  claim every id, was in old @categories {
    @categories[id].name == was.name and identical(@categories[id].banned, was.banned)
  }

  claim if succeeds {
    incidence.find_item(acceptance.item) is some(item)
      and any id, category in @categories {
        category.name == acceptance.category and not @bars(CategoryId(id), item)
      }
      and every id, was in old @categories {
        every other: ItemId {
          @categories[id].accepted.has(other)
            == (was.accepted.has(other) or (other == item and was.name == acceptance.category))
        }
      }
  }

  claim if fails problem {
    match problem {
      :unknown_category(name) => name == acceptance.category
        and every category in @categories { category.name != name }
      :accepted_unknown(each) => each == acceptance and not incidence.has_item(each.item)
      :accepted_and_banned_from_all(each) => each == acceptance
        and incidence.find_item(each.item) is some(item)
        and @banned_everywhere.has(item)
      :accepted_and_banned(each) => each == acceptance
        and incidence.find_item(each.item) is some(item)
        and not @banned_everywhere.has(item)
        and any category in @categories {
          category.name == each.category and category.banned.has(item)
        }
      else => false
    }
  }

  id = @id_of(acceptance.category)
  item = incidence.find_item(acceptance.item) else fail :accepted_unknown(acceptance)
  if @banned_everywhere.has(item) { fail :accepted_and_banned_from_all(acceptance) }
  if @categories[id].banned.has(item) { fail :accepted_and_banned(acceptance) }
  @categories[id].accepted.add(item)
}

// Returns a category's own seeds and its accepted items, in order and without repeats.
fn Plan.find_seeds(self, incidence: Incidence, id: CategoryId, names: [Text]) -> List<ItemId>
    fails Problem {
  require Int(id) < @categories.size
  proved require every item in @categories[id].accepted {
    Int(item) < incidence.items.size and not @bars(id, item)
  }

  claim if succeeds {
    not names.is_empty() and are_ids_of(incidence, result, names, @categories[id].accepted)
  }

  claim if succeeds {
    every seed in result { not @bars(id, seed) }
  }

  claim if fails problem {
    match problem {
      :no_seeds(name) => name == @categories[id].name and names.is_empty()
      :unknown_seed(seed) => seed.category == @categories[id].name
        and names.has(seed.item)
        and not incidence.has_item(seed.item)
      :banned_seed(seed) => seed.category == @categories[id].name
        and names.has(seed.item)
        and any at, item in incidence.items { item.name == seed.item and @bars(id, ItemId(at)) }
      else => false
    }
  }

  category = @categories[id].name
  if names.is_empty() { fail :no_seeds(category) }

  var seeds = List<ItemId>()
  for at, item in names {
    invariant seeds.size == at
    invariant every done, seed in seeds {
      Int(seed) < incidence.items.size
        and incidence.items[seed].name == names[done]
        and not @bars(id, seed)
    }

    // A misspelled seed would otherwise change the category without anyone noticing.
    seed = incidence.find_item(item) else fail :unknown_seed(Seed { category, item })
    if @is_banned(id, seed) { fail :banned_seed(Seed { category, item }) }
    seeds.push(seed)
  }

  seeds.append(@categories[id].accepted.keys())
  seeds.sort()
  seeds.dedup()
  seeds
}

fn Plan.refuse_shared_seeds(self, incidence: Incidence) fails Problem {
  proved require every category in @categories {
    every seed in category.seeds { Int(seed) < incidence.items.size }
  }

  claim if succeeds {
    every b in 0..@categories.size {
      every a in 0..b {
        every seed in @categories[a].seeds {
          if @categories[b].seeds.has(seed) { not @opposes(CategoryId(b), CategoryId(a)) }
        }
      }
    }
  }

  claim if fails problem {
    any b in 0..@categories.size {
      any a in 0..@categories.size {
        @opposes(CategoryId(b), CategoryId(a)) and any seed in @categories[a].seeds {
          @categories[b].seeds.has(seed)
            and Int(seed) < incidence.items.size
            and problem
              == sharing_problem(@categories[a], @categories[b], seed, incidence.items[seed].name)
        }
      }
    }
  }

  var owners = Map<ItemId, List<CategoryId>>()
  for id: CategoryId, category in @categories {
    invariant every seed, ids in owners {
      every owner in ids {
        Int(owner) < @categories.size and @categories[owner].seeds.has(seed)
      }
    }

    invariant every a in 0..Int(id) {
      every seed in @categories[a].seeds {
        owners.get(seed) is some(ids) and ids.has(CategoryId(a))
      }
    }

    invariant every b in 0..Int(id) {
      every a in 0..b {
        every seed in @categories[a].seeds {
          if @categories[b].seeds.has(seed) { not @opposes(CategoryId(b), CategoryId(a)) }
        }
      }
    }

    for at, seed in category.seeds {
      invariant every each, ids in owners {
        every owner in ids {
          Int(owner) < @categories.size and @categories[owner].seeds.has(each)
        }
      }

      invariant every a in 0..Int(id) {
        every each in @categories[a].seeds {
          owners.get(each) is some(ids) and ids.has(CategoryId(a))
        }
      }

      invariant every each in category.seeds[..at] { owners.get(each) is some(ids) and ids.has(id) }
      invariant every a in 0..Int(id) {
        every each in category.seeds[..at] {
          if @categories[a].seeds.has(each) { not @opposes(id, CategoryId(a)) }
        }
      }

      edit earlier = owners.get_or_insert(seed, [])
      if earlier.first_where(other => @are_rivals(id, other)) is some(other) {
        fail sharing_problem(@categories[other], category, seed, incidence.items[seed].name)
      }

      earlier.push(id)
    }
  }
}

// Says what's wrong when two rivals start with the same item, by how each came to have it.
fn sharing_problem(a: Category, b: Category, id: ItemId, item: Str) -> Problem {
  match (a.accepted.has(id), b.accepted.has(id)) {
    (false, false) => :shared_seed(SharedSeed { item, category: a.name, rival: b.name })
    (true, false) => :accepted_rivals_seed(Clash { item, category: a.name, rival: b.name })
    (false, true) => :accepted_rivals_seed(Clash { item, category: b.name, rival: a.name })
    (true, true) => :accepted_by_rivals(Clash { item, category: a.name, rival: b.name })
  }
}
