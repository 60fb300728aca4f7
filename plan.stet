// Checks a request against a corpus, and replaces its names with ids.

import ./incidence { Incidence, ItemId }
import ./request { Ban, Options, Problem, Request, Seed, SharedSeed }

// Categories are numbered in the request's order.
pub type CategoryId = index of Plan.categories

pub data Category {
  name: Text,
  seeds: List<ItemId> = [],
  banned: Set<ItemId> = Set(),
  // The positions of the exclusive groups that name this category.
  groups: Set<Int> = Set(),
}

pub type Plan {
  pub readonly categories: List<Category>,
  pub readonly options: Options,
  by_name: Map<Text, CategoryId>,
  banned_everywhere: Set<ItemId>,
}

pub fn Plan.new(incidence: Incidence, request: Request) -> Plan fails Problem {
  var plan = Plan {
    categories: [],
    options: request.options,
    by_name: Map(),
    banned_everywhere: Set(),
  }

  for id, category in request.categories {
    if plan.by_name.has(category.name) { fail :repeated_category(category.name) }
    plan.by_name[category.name] = CategoryId(id)
    plan.categories.push(Category { name: category.name })
  }

  for group, names in request.exclusive {
    for name in names { plan.categories[plan.id_of(name)].groups.add(group) }
  }

  for ban in request.bans { plan.add_ban(incidence, ban) }
  for id, category in request.categories {
    plan.categories[id].seeds = plan.find_seeds(incidence, CategoryId(id), category.seeds)
  }

  plan.refuse_shared_seeds(incidence)
  plan
}

pub fn Plan.ids(self) -> List<CategoryId> { List.filled_by(@categories.size, at => CategoryId(at)) }

pub fn Plan.id_of(self, name: Str) -> CategoryId fails Problem {
  @by_name.get(name) else fail :unknown_category(name)
}

pub fn Plan.are_rivals(self, a: CategoryId, b: CategoryId) -> Bool {
  claim result
    == (a != b and any group in @categories[a].groups { @categories[b].groups.has(group) })

  a != b and @categories[a].groups.has_any(@categories[b].groups)
}

pub fn Plan.is_banned(self, category: CategoryId, item: ItemId) -> Bool {
  @banned_everywhere.has(item) or @categories[category].banned.has(item)
}

fn Plan.add_ban(edit self, incidence: Incidence, ban: Ban) fails Problem {
  edit banned = match ban.category {
    some(name) => @categories[@id_of(name)].banned
    none => @banned_everywhere
  }

  // An item that the corpus lacks can't be proposed anyway, so one stop list can serve any corpus.
  if incidence.find_item(ban.item) is some(item) { banned.add(item) }
}

// Returns a category's seeds in order, without repeats.
fn Plan.find_seeds(self, incidence: Incidence, id: CategoryId, names: [Text]) -> List<ItemId>
    fails Problem {
  category = @categories[id].name
  if names.is_empty() { fail :no_seeds(category) }

  var seeds = List<ItemId>()
  for item in names {
    // A misspelled seed would otherwise change the category without anyone noticing.
    seed = incidence.find_item(item) else fail :unknown_seed(Seed { category, item })
    if @is_banned(id, seed) { fail :banned_seed(Seed { category, item }) }
    seeds.push(seed)
  }

  seeds.sort()
  seeds.dedup()
  seeds
}

fn Plan.refuse_shared_seeds(self, incidence: Incidence) fails Problem {
  var owners = Map<ItemId, List<CategoryId>>()
  for id: CategoryId, category in @categories {
    for seed in category.seeds {
      edit earlier = owners.get_or_insert(seed, [])
      if earlier.first_where(other => @are_rivals(id, other)) is some(other) {
        item = incidence.items[seed].name
        fail :shared_seed(SharedSeed {
          item,
          category: @categories[other].name,
          rival: category.name,
        })
      }

      earlier.push(id)
    }
  }
}
