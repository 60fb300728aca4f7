// Checks which requests are refused, against a list of their mistakes that's made from the names.

import kindred {
  Acceptance, Ban, Category, Clash, Context, Options, Problem, Request, Seed, SharedSeed,
}
import random
import ./worlds { World }

// Returns everything that NOTES.md says is wrong with a request.
fn mistakes(world: World) -> List<Problem> {
  request = world.request
  names = request.categories.map(category => category.name)
  var found = List<Problem>()
  for name in request.exclusive.flat_map(group => copy group)
      + request.bans.filter_map(ban => ban.category)
      + request.acceptances.map(each => copy each.category)
      + request.finished {
    if not names.has(name) { found.push(:unknown_category(name)) }
  }

  for at, category in request.categories {
    if names[..at].has(category.name) { found.push(:repeated_category(category.name)) }
    if category.seeds.is_empty() { found.push(:no_seeds(category.name)) }
    for item in category.seeds {
      seed = Seed { category: category.name, item }
      if not world.contexts.any(context => context.items.has(item)) {
        found.push(:unknown_seed(seed))
      }

      if world.is_banned(category.name, item) { found.push(:banned_seed(seed)) }
      for later in request.categories[at + 1..] {
        if later.seeds.has(item) and world.are_rivals(category.name, later.name) {
          found.push(:shared_seed(SharedSeed { item, category: category.name, rival: later.name }))
        }
      }
    }
  }

  found + request.acceptances.flat_map(each => acceptance_mistakes(world, each))
}

fn acceptance_mistakes(world: World, acceptance: Acceptance) -> List<Problem> {
  Acceptance { item, category } = acceptance
  var found = List<Problem>()
  if not world.items().has(item) { found.push(:accepted_unknown(acceptance)) }
  if world.request.bans.has(Ban { item, category }) { found.push(:accepted_and_banned(acceptance)) }
  if world.request.bans.has(Ban { item }) { found.push(:accepted_and_banned_from_all(acceptance)) }
  for at, rival in world.names() {
    if not world.are_rivals(category, rival) { continue }
    clash = Clash { item, category, rival }
    if world.has_seed(rival, item) { found.push(:accepted_rivals_seed(clash)) }
    if world.names()[..at].has(category)
        and world.request.acceptances.has(Acceptance { item, category: rival }) {
      found.push(:accepted_by_rivals(clash))
    }
  }

  found
}

// Makes a request in which seeds, decisions and names are drawn with no regard for each other. Most
// of the slips are rare, so that one often stands alone.
fn careless_world(seed: u64) -> World {
  var rng = random.new(seed)
  count = 1 + rng.below(8)
  items = List.filled_by(2 + rng.below(20), at => "item {at}")
  categories = List.filled_by(count, at => Category {
    name: "category {if rng.below(40) == 0 { rng.below(count) } else { at }}",
    seeds: List.filled_by(
      if rng.below(40) == 0 { 0 } else { 1 + rng.below(2) },
      _ => any_name(edit rng, "item", items.size),
    ),
  })

  exclusive = List.filled_by(rng.below(6), _ => {
    List.filled_by(rng.below(4), _ => any_name(edit rng, "category", count))
  })

  bans = List.filled_by(rng.below(3), _ => Ban {
    item: any_name(edit rng, "item", items.size),
    category: if rng.below(4) == 0 { none } else { any_name(edit rng, "category", count) },
  })

  // These come from the first few items, so that rivals often accept the same one.
  acceptances = List.filled_by(rng.below(2) * rng.below(6), _ => Acceptance {
    item: any_name(edit rng, "item", 1 + rng.below(items.size)),
    category: any_name(edit rng, "category", count),
  })

  finished = List.filled_by(rng.below(3), _ => any_name(edit rng, "category", count))
  World {
    contexts: [Context { name: "a", items }, Context { name: "b", items }],
    request: Request {
      categories,
      exclusive,
      bans,
      acceptances,
      finished,
      options: Options { max_rounds: 1 },
    },
  }
}

// Returns one of `count` names, or now and then one that's misspelled.
fn any_name(edit rng: random.Rng, kind: Str, count: Int) -> Text {
  if rng.below(60) == 0 { "no such {kind}" } else { "{kind} {rng.below(count)}" }
}

// Returns what the request was refused for.
fn checked_refusal(world: World) -> Problem? {
  _ = world.expanded() catch problem {
    expect mistakes(world).has(problem)
    return problem
  }

  expect mistakes(world) == []
  none
}

test "a request is refused exactly when it has a mistake, and for one that it has" (seed: u64) {
  _ = checked_refusal(careless_world(seed))
}

test "the careless requests include valid ones, and each kind of mistake on its own" {
  var counts = Map<Text, Int>()
  for seed in 0..4000 {
    world = careless_world(u64(seed))
    kind = match checked_refusal(world) {
      none => "valid"
      some(:repeated_category(_)) => "repeated_category"
      some(:unknown_category(_)) => "unknown_category"
      some(:no_seeds(_)) => "no_seeds"
      some(:unknown_seed(_)) => "unknown_seed"
      some(:banned_seed(_)) => "banned_seed"
      some(:shared_seed(_)) => "shared_seed"
      some(:accepted_unknown(_)) => "accepted_unknown"
      some(:accepted_and_banned(_)) => "accepted_and_banned"
      some(:accepted_and_banned_from_all(_)) => "accepted_and_banned_from_all"
      some(:accepted_rivals_seed(_)) => "accepted_rivals_seed"
      some(:accepted_by_rivals(_)) => "accepted_by_rivals"
    }

    if mistakes(world).size <= 1 { counts.increment(kind) }
  }

  expect counts.size == 12 and counts.all((_, count) => count >= 5)
}
