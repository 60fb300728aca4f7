// Checks a request against a corpus, and replaces its names with ids.

import ./incidence { Incidence, ItemId }
import ./request as input { Acceptance, Ban, Clash, Options, Problem, Request, Seed, SharedSeed }
import ./rivalry { Rivalry }

part proofs/plan

// Categories are numbered in the request's order.
pub type CategoryId = index of Plan.categories

pub data Category {
  name: Text,
  // These include the accepted items, which the rounds treat as seeds.
  seeds: List<ItemId>,
  accepted: Set<ItemId>,
}

// The id of each category, by its name.
type Directory = Map<Text, CategoryId>

type ItemsByCategory = SideTable<CategoryId, Set<ItemId>>
type Bans { from_all: Set<ItemId>, from_one: ItemsByCategory }

pub type Plan {
  pub readonly categories: List<Category>,
  pub readonly rivalry: Rivalry,
  pub readonly options: Options,
  pub readonly finished: Set<CategoryId>,
  by_name: Directory,
  bans: Bans,
}
  claim @categories.size <= 1 << 32
  claim every name, id in @by_name { Int(id) < @categories.size and @categories[id].name == name }
  claim every id, category in @categories { @by_name.get(category.name) == CategoryId(id) }
  claim @rivalry.category_count() == @categories.size
    and @bans.from_one.items.size == @categories.size

// Whether a plan says of ids just what a request says of their names.
pub spec fn Plan.follows(self, incidence: Incidence, request: Request) -> Bool {
  @has_names_of(request)
    and @options == request.options
    and every category in @categories {
      are_accepted_by(incidence, category.accepted, category.name, request.acceptances)
    }
    and every each in request.acceptances { request.has_category(each.category) }
    and every name in request.finished { request.has_category(name) }
    and every id, category in @categories {
      @finished.has(CategoryId(id)) == request.finished.has(category.name)
    }
    and every group in request.exclusive {
      every name in group { request.has_category(name) }
    }
    and every id, category in request.categories {
      are_ids_of(incidence, @categories[id].seeds, category.seeds, @categories[id].accepted)
    }
    and every a, first in @categories {
      every b, second in @categories {
        @opposes(CategoryId(a), CategoryId(b)) == request.are_rivals(first.name, second.name)
      }
    }
    and every a, category in @categories {
      every id, item in incidence.items {
        @bars(CategoryId(a), ItemId(id)) == request.is_banned(category.name, item.name)
      }
    }
}

spec fn Plan.has_names_of(self, request: Request) -> Bool {
  @categories.size == request.categories.size
    and every id, category in @categories { category.name == request.categories[id].name }
}

// Whether some ids are those of the items that some acceptances put in a category.
spec fn are_accepted_by(
  incidence: Incidence,
  ids: Set<ItemId>,
  category: Str,
  acceptances: [Acceptance],
) -> Bool {
  every id in ids {
    Int(id) < incidence.items.size and any each in acceptances {
      each.category == category and each.item == incidence.items[id].name
    }
  }
    and every each in acceptances {
      each.category != category or any id in ids { incidence.items[id].name == each.item }
    }
}

// Whether some ids are those of a category's own seeds and its accepted items, in order.
spec fn are_ids_of(
  incidence: Incidence,
  ids: [ItemId],
  names: [Text],
  accepted: Set<ItemId>,
) -> Bool {
  ids.strictly_sorted((a, b) => a < b)
    and every id in ids {
      Int(id) < incidence.items.size and (names.has(incidence.items[id].name) or accepted.has(id))
    }
    and every id in accepted { ids.has(id) }
    and every name in names {
      any id in ids { incidence.items[id].name == name }
    }
}

// Whether every category can be given its seeds.
pub spec fn Plan.has_fair_seeds(self, incidence: Incidence) -> Bool {
  every a, category in @categories {
    not category.seeds.is_empty()
      and category.seeds.all_distinct(seed => seed)
      and every item in category.accepted { category.seeds.has(item) }
      and every seed in category.seeds {
        Int(seed) < incidence.items.size
          and not @bars(CategoryId(a), seed)
          and every b, other in @categories {
            if other.seeds.has(seed) { not @opposes(CategoryId(a), CategoryId(b)) }
          }
      }
  }
}

// Whether what a refusal says is true of a request. The claims count on this to cover every mistake
// that NOTES.md lists.
pub spec fn has_mistake(incidence: Incidence, request: Request, problem: Problem) -> Bool {
  match problem {
    :repeated_category(name) => any b in 0..request.categories.size {
      request.categories[b].name == name and any a in 0..b { request.categories[a].name == name }
    }
    :unknown_category(name) => not request.has_category(name)
      and (any group in request.exclusive { group.has(name) }
        or any ban in request.bans { ban.category == name }
        or any each in request.acceptances { each.category == name }
        or request.finished.has(name))
    :no_seeds(name) => any category in request.categories {
      category.name == name and category.seeds.is_empty()
    }
    :unknown_seed(seed) =>
      request.has_seed(seed.category, seed.item) and not incidence.has_item(seed.item)
    :banned_seed(seed) =>
      request.has_seed(seed.category, seed.item) and request.is_banned(seed.category, seed.item)
    :shared_seed(seed) => request.has_seed(seed.category, seed.item)
      and request.has_seed(seed.rival, seed.item)
      and request.are_rivals(seed.category, seed.rival)
    :accepted_unknown(each) =>
      request.has_accepted(each.category, each.item) and not incidence.has_item(each.item)
    :accepted_and_banned(each) => request.has_accepted(each.category, each.item)
      and any ban in request.bans { ban.item == each.item and ban.category == each.category }
    :accepted_and_banned_from_all(each) => request.has_accepted(each.category, each.item)
      and any ban in request.bans { ban.item == each.item and ban.category is none }
    :accepted_rivals_seed(clash) => request.has_accepted(clash.category, clash.item)
      and request.has_seed(clash.rival, clash.item)
      and request.are_rivals(clash.category, clash.rival)
    :accepted_by_rivals(clash) => request.has_accepted(clash.category, clash.item)
      and request.has_accepted(clash.rival, clash.item)
      and request.are_rivals(clash.category, clash.rival)
  }
}

pub fn Plan.ids(self) -> List<CategoryId> { List.filled_by(@categories.size, at => CategoryId(at)) }

pub fn Plan.id_of(self, name: Str) -> CategoryId fails Problem {
  claim if succeeds {
    Int(result) < @categories.size and @categories[result].name == name
  }

  claim if fails problem {
    problem is :unknown_category(missing)
      and missing == name
      and every category in @categories { category.name != name }
  }

  find_id(@by_name, name)
}

fn find_id(by_name: Directory, name: Str) -> CategoryId fails Problem {
  by_name.get(name) else fail :unknown_category(name)
}

// The claims use `opposes` and `bars` in place of `are_rivals` and `is_banned`, since these have an
// answer for any id.
pub spec fn Plan.opposes(self, a: CategoryId, b: CategoryId) -> Bool { @rivalry.opposes(a, b) }

pub spec fn Plan.bars(self, category: CategoryId, item: ItemId) -> Bool {
  @bans.cover(category, item)
}

spec fn Bans.cover(self, category: CategoryId, item: ItemId) -> Bool {
  @from_all.has(item) or (@from_one.get(category) is some(own) and own.has(item))
}

pub fn Plan.are_rivals(self, a: CategoryId, b: CategoryId) -> Bool {
  require Int(a) < @categories.size and Int(b) < @categories.size
  claim result == @opposes(a, b)

  @rivalry.are_rivals(a, b)
}

pub fn Plan.may_have_rivals(self, category: CategoryId) -> Bool {
  require Int(category) < @categories.size
  claim result or every other: CategoryId { not @opposes(category, other) }

  @rivalry.may_have_rivals(category)
}

pub fn Plan.are_rivals_by_name(self, a: Str, b: Str) -> Bool {
  @by_name.get(a) is some(first) and @by_name.get(b) is some(second) and @are_rivals(first, second)
}

pub fn Plan.is_finished_by_name(self, name: Str) -> Bool {
  @by_name.get(name) is some(id) and @finished.has(id)
}

// Whether an item's going to one category closes it to the other.
pub spec fn Plan.excludes(self, a: CategoryId, b: CategoryId) -> Bool { a == b or @opposes(a, b) }

pub fn Plan.is_banned(self, category: CategoryId, item: ItemId) -> Bool {
  require Int(category) < @categories.size
  claim result == @bars(category, item)

  @bans.has(category, item)
}

fn Bans.has(self, category: CategoryId, item: ItemId) -> Bool {
  proved require Int(category) < @from_one.items.size
  claim result == @cover(category, item)

  @from_all.has(item) or @from_one[category].has(item)
}

// Each step reads one part of the request, so their order says which of several mistakes is named.
pub fn Plan.new(incidence: Incidence, request: Request) -> Plan fails Problem {
  // The plan has the request's categories, seeds, rivals and decisions, and no others.
  claim if succeeds { result.follows(incidence, request) }
  claim if succeeds { result.has_fair_seeds(incidence) }

  // A request is refused exactly when it has a mistake, and for one that it has.
  claim if fails problem { has_mistake(incidence, request, problem) }
  claim if succeeds {
    every problem: Problem { not has_mistake(incidence, request, problem) }
  }

  by_name = read_names(request)
  rivalry = read_groups(request, by_name)
  bans = read_bans(incidence, request, by_name)
  accepted = read_acceptances(incidence, request, by_name, bans)
  categories = read_seeds(incidence, request, bans, accepted)
  finished = Set.of(find_ids(request, by_name, request.finished))
  plan = Plan { categories, rivalry, options: request.options, finished, by_name, bans }
  prove plan.follows(incidence, request)

  proof sharing_is_a_mistake(plan, incidence, request)
  plan.refuse_shared_seeds(incidence)
  proof seeds_are_fair(plan, incidence, request)
  proof fair_seeds_leave_no_mistake(plan, incidence, request)
  plan
}

fn read_names(request: Request) -> Directory fails Problem {
  claim if succeeds { is_directory_of(result, request) }
  claim if fails problem {
    problem is :repeated_category(name) and any b in 0..request.categories.size {
      request.categories[b].name == name and any a in 0..b { request.categories[a].name == name }
    }
  }

  var by_name = Directory()
  for id, category in request.categories {
    invariant every name, at in by_name {
      Int(at) < id and request.categories[Int(at)].name == name
    }

    if by_name.has(category.name) { fail :repeated_category(category.name) }
    by_name[category.name] = CategoryId(id)
  }

  by_name
}

fn find_ids(request: Request, by_name: Directory, names: [Text]) -> List<CategoryId> fails Problem {
  proved require is_directory_of(by_name, request)
  claim if succeeds {
    every id in result { Int(id) < request.categories.size }
  }

  claim if succeeds {
    every id, category in request.categories {
      result.has(CategoryId(id)) == names.has(category.name)
    } and every name in names { request.has_category(name) }
  }

  claim if fails problem {
    problem is :unknown_category(name) and names.has(name) and not request.has_category(name)
  }

  names.map(name => find_id(by_name, name))
}

fn read_groups(request: Request, by_name: Directory) -> Rivalry fails Problem {
  proved require is_directory_of(by_name, request)
  claim if succeeds { has_groups(result, request, request.exclusive) }
  claim if fails problem {
    problem is :unknown_category(name)
      and not request.has_category(name)
      and any group in request.exclusive { group.has(name) }
  }

  var rivalry = Rivalry(request.categories.size)
  for at, group in request.exclusive {
    invariant has_groups(rivalry, request, request.exclusive[..at])

    rivalry.add_group(find_ids(request, by_name, group))
  }

  rivalry
}

fn read_bans(incidence: Incidence, request: Request, by_name: Directory) -> Bans fails Problem {
  proved require is_directory_of(by_name, request)
  claim if succeeds { has_bans(result, incidence, request, request.bans) }
  claim if fails problem { has_mistake(incidence, request, problem) }

  var bans = Bans { from_all: Set(), from_one: ItemsByCategory.filled(request.categories, Set()) }
  for at, ban in request.bans {
    invariant has_bans(bans, incidence, request, request.bans[..at])

    edit banned = match ban.category {
      some(name) => bans.from_one[find_id(by_name, name)]
      none => bans.from_all
    }

    // An item that the corpus lacks can't be proposed anyway, so one stop list can serve any
    // corpus.
    if incidence.find_item(ban.item) is some(item) { banned.add(item) }
  }

  bans
}

fn read_acceptances(
  incidence: Incidence,
  request: Request,
  by_name: Directory,
  bans: Bans,
) -> ItemsByCategory fails Problem {
  proved require is_directory_of(by_name, request)
    and has_bans(bans, incidence, request, request.bans)
  claim if succeeds {
    has_accepted(result, incidence, request, request.acceptances) and allows(bans, result)
  }

  claim if fails problem { has_mistake(incidence, request, problem) }

  var accepted = ItemsByCategory.filled(request.categories, Set())
  for at, acceptance in request.acceptances {
    invariant has_accepted(accepted, incidence, request, request.acceptances[..at])

    id = find_id(by_name, acceptance.category)
    item = incidence.find_item(acceptance.item) else fail :accepted_unknown(acceptance)
    if bans.from_all.has(item) { fail :accepted_and_banned_from_all(acceptance) }
    if bans.from_one[id].has(item) { fail :accepted_and_banned(acceptance) }
    accepted[id].add(item)
  }

  accepted
}

fn read_seeds(
  incidence: Incidence,
  request: Request,
  bans: Bans,
  accepted: ItemsByCategory,
) -> List<Category> fails Problem {
  proved require request.categories.size <= 1 << 32
    and has_bans(bans, incidence, request, request.bans)
  proved require has_accepted(accepted, incidence, request, request.acceptances)
    and allows(bans, accepted)
  claim if succeeds {
    result.size == request.categories.size
      and are_seeded(result, incidence, request, bans, accepted)
  }

  claim if fails problem { has_mistake(incidence, request, problem) }

  var categories = List<Category>()
  for at, asked in request.categories {
    invariant categories.size == at and are_seeded(categories, incidence, request, bans, accepted)

    id = CategoryId(at)
    seeds = find_seeds(incidence, bans, id, asked, accepted[id])
    categories.push(Category { name: asked.name, seeds, accepted: accepted[id] })
  }

  categories
}

// Returns a category's own seeds and its accepted items, in order and without repeats.
fn find_seeds(
  incidence: Incidence,
  bans: Bans,
  id: CategoryId,
  asked: input.Category,
  accepted: Set<ItemId>,
) -> List<ItemId> fails Problem {
  proved require Int(id) < bans.from_one.items.size
  proved require every item in accepted {
    Int(item) < incidence.items.size and not bans.cover(id, item)
  }

  claim if succeeds {
    not asked.seeds.is_empty() and are_ids_of(incidence, result, asked.seeds, accepted)
  }

  claim if succeeds {
    every seed in result { not bans.cover(id, seed) }
  }

  claim if fails problem {
    match problem {
      :no_seeds(name) => name == asked.name and asked.seeds.is_empty()
      :unknown_seed(seed) => seed.category == asked.name
        and asked.seeds.has(seed.item)
        and not incidence.has_item(seed.item)
      :banned_seed(seed) => seed.category == asked.name
        and asked.seeds.has(seed.item)
        and any at, item in incidence.items {
          item.name == seed.item and bans.cover(id, ItemId(at))
        }
      else => false
    }
  }

  category = asked.name
  if asked.seeds.is_empty() { fail :no_seeds(category) }

  var seeds = List<ItemId>()
  for at, item in asked.seeds {
    invariant seeds.size == at
    invariant every done, seed in seeds {
      Int(seed) < incidence.items.size
        and incidence.items[seed].name == asked.seeds[done]
        and not bans.cover(id, seed)
    }

    // A misspelled seed would otherwise change the category without anyone noticing.
    seed = incidence.find_item(item) else fail :unknown_seed(Seed { category, item })
    if bans.has(id, seed) { fail :banned_seed(Seed { category, item }) }
    seeds.push(seed)
  }

  seeds.append(accepted.keys())
  seeds.sort()
  seeds.dedup()
  seeds
}

fn Plan.refuse_shared_seeds(self, incidence: Incidence) fails Problem {
  proved require every category in @categories {
    every seed in category.seeds { Int(seed) < incidence.items.size }
  }

  claim if succeeds { @has_no_shared_seed_before(@categories.size) }
  claim if fails problem {
    any b in 0..@categories.size {
      any a in 0..@categories.size {
        @opposes(CategoryId(b), CategoryId(a)) and any seed in @categories[a].seeds {
          @categories[b].seeds.has(seed)
            and Int(seed) < incidence.items.size
            and problem
              == sharing_problem(@categories[a], @categories[b], seed, incidence.items[seed].name)
        }
      }
    }
  }

  var owners = Map<ItemId, List<CategoryId>>()
  for id: CategoryId, category in @categories {
    invariant every seed, ids in owners {
      every owner in ids {
        Int(owner) < @categories.size and @categories[owner].seeds.has(seed)
      }
    }

    invariant every a in 0..Int(id) {
      every seed in @categories[a].seeds {
        owners.get(seed) is some(ids) and ids.has(CategoryId(a))
      }
    }

    invariant @has_no_shared_seed_before(Int(id))

    for at, seed in category.seeds {
      invariant every each, ids in owners {
        every owner in ids {
          Int(owner) < @categories.size and @categories[owner].seeds.has(each)
        }
      }

      invariant every a in 0..Int(id) {
        every each in @categories[a].seeds {
          owners.get(each) is some(ids) and ids.has(CategoryId(a))
        }
      }

      invariant every each in category.seeds[..at] { owners.get(each) is some(ids) and ids.has(id) }
      invariant every a in 0..Int(id) {
        every each in category.seeds[..at] {
          if @categories[a].seeds.has(each) { not @opposes(id, CategoryId(a)) }
        }
      }

      edit earlier = owners.get_or_insert(seed, [])
      if earlier.first_where(other => @are_rivals(id, other)) is some(other) {
        fail sharing_problem(@categories[other], category, seed, incidence.items[seed].name)
      }

      earlier.push(id)
    }
  }
}

// Says what's wrong when two rivals start with the same item, by how each came to have it.
fn sharing_problem(a: Category, b: Category, id: ItemId, item: Str) -> Problem {
  match (a.accepted.has(id), b.accepted.has(id)) {
    (false, false) => :shared_seed(SharedSeed { item, category: a.name, rival: b.name })
    (true, false) => :accepted_rivals_seed(Clash { item, category: a.name, rival: b.name })
    (false, true) => :accepted_rivals_seed(Clash { item, category: b.name, rival: a.name })
    (true, true) => :accepted_by_rivals(Clash { item, category: a.name, rival: b.name })
  }
}
