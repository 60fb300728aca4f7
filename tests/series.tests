// Compares series of decisions with a model that applies them one at a time, on names alone.

import kindred { Acceptance, Ban, Expansion }
import random
import ./examples { expect_fresh }
import ./worlds { Shape, World, random_world }

type Call { acceptances: List<Acceptance>, bans: List<Ban> }

fn covers(ban: Ban, acceptance: Acceptance) -> Bool {
  ban.item == acceptance.item and (ban.category is none or ban.category == acceptance.category)
}

fn clash(world: World, a: Acceptance, b: Acceptance) -> Bool {
  a.item == b.item and world.are_rivals(a.category, b.category)
}

fn robs_a_finished_rival(world: World, call: Call, acceptance: Acceptance) -> Bool {
  world.request.acceptances.any(kept => {
    world.is_finished(kept.category)
      and clash(world, acceptance, kept)
      and not call.bans.any(ban => covers(ban, kept))
  })
}

fn is_refused(world: World, call: Call) -> Bool {
  bans_a_seed = call.bans.any(ban => world.names().any(name => {
    world.has_seed(name, ban.item) and (ban.category is none or ban.category == name)
  }))

  bans_a_seed or call.acceptances.any(each => {
    world.request.bans.has(Ban { item: each.item })
      or world.names()
        .any(name => world.are_rivals(name, each.category) and world.has_seed(name, each.item))
      or call.bans.any(ban => covers(ban, each))
      or call.acceptances.any(other => clash(world, each, other))
      or robs_a_finished_rival(world, call, each)
  })
}

fn apply(edit world: World, call: Call) {
  before = copy world
  for each in call.acceptances {
    if world.has_seed(each.category, each.item) { continue }
    world.request.bans.retain(ban => ban != Ban { item: each.item, category: each.category })
    world.request.acceptances.retain(other => not clash(before, each, other))
    world.request.acceptances.push_unique(each)
  }

  for ban in call.bans {
    world.request.acceptances.retain(each => not covers(ban, each))
    world.request.bans.push(ban)
  }
}

fn random_call(names: [Text], items: [Text], edit rng: random.Rng) -> Call {
  Call {
    acceptances: List.filled_by(rng.below(3), _ => Acceptance {
      item: items[rng.below(items.size)],
      category: names[rng.below(names.size)],
    }),
    bans: List.filled_by(rng.below(2) * rng.below(3), _ => Ban {
      item: items[rng.below(items.size)],
      category: if rng.below(8) == 0 { none } else { rng.choice(names) },
    }),
  }
}

// Finishes or reopens any category, in the model and in the package.
fn finish_or_reopen(edit world: World, expansion: Expansion, edit rng: random.Rng) -> Expansion {
  category = rng.choice(world.names()) else panic("a world has a category")
  if rng.below(3) == 0 {
    world.request.finished.retain(name => name != category)
    return expansion.reopen(category)
  }

  for item in expansion.category(category).items() {
    world.request.acceptances.push(Acceptance { item, category })
  }

  world.request.finished.push_unique(category)
  finished = expansion.finish(category)
  expect items_of(finished, category) == items_of(expansion, category)
  finished
}

// A category's items, but for its seeds.
fn items_of(expansion: Expansion, name: Str) -> Set<Text> {
  outcome = expansion.category(name)
  Set.of(outcome.accepted + outcome.items())
}

// Checks that a call only changed a finished category by what it said of that category.
fn expect_kept(before: Expansion, after: Expansion, call: Call) {
  for category in before.request.finished.filter(name => after.request.finished.has(name)) {
    (was, now) = (items_of(before, category), items_of(after, category))
    for item in now.difference(was) { expect call.acceptances.has(Acceptance { item, category }) }
    for item in was.difference(now) {
      expect call.bans.any(ban => covers(ban, Acceptance { item, category }))
    }
  }
}

// Makes a series of calls about a few items, so that they often meet, and counts what happened.
fn check_series(seed: u64, shape: Shape, edit counts: Map<Text, Int>) {
  var rng = random.new(seed), world = random_world(seed, shape), expansion = world.expanded()
  var items = world.items()
  rng.shuffle(edit items)
  items.truncate(5)
  world.request = expansion.request
  for _ in 0..8 {
    if rng.below(4) == 0 {
      next = finish_or_reopen(edit world, expansion, edit rng)
      expect_fresh(next, world.contexts, world.request)
      expect_kept(expansion, next, Call { acceptances: [], bans: [] })
      expansion = next
    }

    call = random_call(world.names(), items, edit rng)
    if call.acceptances.any(each => robs_a_finished_rival(world, call, each)) {
      counts.increment("kept")
    }

    result: Expansion? = expansion.with_decisions(call.acceptances, call.bans) catch _ { none }
    expect (result is none) == is_refused(world, call)
    before = copy world.request
    decided = result else {
      counts.increment("refused")
      continue
    }

    apply(edit world, call)
    expect_fresh(decided, world.contexts, world.request)
    expect_kept(expansion, decided, call)
    expansion = decided

    if before.bans.any(ban => not world.request.bans.has(ban)) { counts.increment("lifted") }
    for each in before.acceptances.filter(each => not world.request.acceptances.has(each)) {
      counts.increment(if world.is_banned(each.category, each.item) { "banned" } else { "taken" })
    }
  }
}

test "any series of decisions is the same as a fresh request with those that stand" (seed: u64) {
  var counts = Map<Text, Int>()
  check_series(seed, each(Shape.all), edit counts)
}

test "the random series include refusals, items that a rival keeps, and each way of overruling" {
  var counts = Map<Text, Int>()
  for seed in 0..200 { check_series(u64(seed), :small, edit counts) }
  expect counts.size == 5 and counts.all((_, count) => count >= 20)
}
