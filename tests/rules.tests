// Checks the rules in NOTES.md on what a caller gets back, without regard to how it was chosen.

import kindred { Ban, Category, Contestant, Corpus, Expansion, Options, Outcome, Request, expand }
import random
import ./worlds { Shape, World, random_world }

// Returns the round in which each of a category's members joined it. It starts in round 0.
fn rounds(world: World, expansion: Expansion, name: Str) -> Map<Text, Int> {
  var joined = Map.of(world.first_members(name), item => (copy item, 0))
  for addition in expansion.category(name).additions {
    expect not joined.has(addition.item)
    joined[addition.item] = addition.round
  }

  joined
}

test "rivals share no item, and no category has one that's banned from it" (seed: u64) {
  world = random_world(seed, each(Shape.all))
  expansion = world.expanded()
  for name in world.names() {
    for item, _ in rounds(world, expansion, name) {
      expect not world.is_banned(name, item)
      for rival in world.names().filter(other => world.are_rivals(name, other)) {
        expect not rounds(world, expansion, rival).has(item)
      }
    }
  }
}

test "a contested item had rival contestants, and goes to neither them nor their rivals" (
  seed: u64,
) {
  world = random_world(seed, each(Shape.all))
  expansion = world.expanded()
  for contest in expansion.contested {
    for side in contest.contestants {
      expect side.support.size >= world.request.options.min_support
      expect contest.contestants.any(
        other => other.round == side.round and world.are_rivals(side.category, other.category)
      )
      for name in world.names()
          .filter(name => name == side.category or world.are_rivals(name, side.category)) {
        expect not rounds(world, expansion, name).has(contest.item)
      }
    }
  }
}

test "several different contexts list each addition beside an earlier member" (seed: u64) {
  world = random_world(seed, each(Shape.all))
  expansion = world.expanded()
  for outcome in expansion.categories {
    joined = rounds(world, expansion, outcome.name)
    for addition in outcome.additions {
      contexts = Set.of(addition.support.map(support => copy support.context))
      expect contexts.size >= world.request.options.min_support
      for support in addition.support {
        expect joined[support.via] < addition.round
        expect world.lists(support.context, addition.item)
          and world.lists(support.context, support.via)
        expect 0.0 < support.specificity <= 1.0 and 0.0 < addition.score < 1.0
      }
    }
  }
}

fn members_before(world: World, expansion: Expansion, name: Str, round: Int) -> List<Text> {
  rounds(world, expansion, name).filter((_, joined) => joined < round).keys()
}

test "no supporting context listed more than half of a rival as its round began" (seed: u64) {
  world = random_world(seed, each(Shape.all))
  expansion = world.expanded()
  additions = expansion.categories.flat_map(outcome => outcome.additions.map(addition => {
    Contestant { category: outcome.name, round: addition.round, support: addition.support }
  }))

  for side in additions + expansion.contested.flat_map(contest => copy contest.contestants) {
    for rival in world.names().filter(other => world.are_rivals(side.category, other)) {
      members = members_before(world, expansion, rival, side.round)
      for support in side.support {
        expect members.count(item => world.lists(support.context, item)) * 2 <= members.size
      }
    }
  }
}

// A small category's limit on length is ten times that of some context, which has at least two
// items. So it never rules out a context of this length or less.
const least_length_limit = 10 * 2

test "a category only contests an item that it would have taken if it had been alone" (seed: u64) {
  world = random_world(seed, each(Shape.all))
  expansion = world.expanded()

  // These leave the bar as it was, and nothing else that could keep out a supported item.
  options = Options {
    strictness: world.request.options.strictness,
    min_members: 1,
    growth_percent: Int.max_value(),
    max_rounds: 1,
  }

  for contest in expansion.contested {
    for side in contest.contestants {
      seeds = members_before(world, expansion, side.category, side.round)
      var request = Request { categories: [Category { name: side.category, seeds }], options }

      // Alone, a small category may find some other item in far shorter lists, and keep to those.
      if seeds.size <= 3
          and side.support.any(each => world.length_of(each.context) > least_length_limit) {
        request.bans = world.items()
          .filter(item => item != contest.item and not seeds.has(item))
          .map(item => Ban { item })
      }

      expect World { ..world, request }.expanded().categories[0].items().has(contest.item)
    }
  }
}

test "each member's trace is an unbroken chain that ends at a seed or an accepted item" (
  seed: u64,
) {
  world = random_world(seed, each(Shape.all))
  expansion = world.expanded()
  for name in world.names() {
    joined = rounds(world, expansion, name)
    for item, _ in joined {
      var last = copy item
      for link in expansion.trace(name, item) else panic("a member has no trace") {
        expect link.item == last and link.round == joined[last] and joined[link.via] < link.round
        expect world.lists(link.context, link.item) and world.lists(link.context, link.via)
        last = link.via
      }

      expect joined[last] == 0
    }
  }
}

test "rejecting additions one after another is the same as banning them from the start" (
  seed: u64,
) {
  world = random_world(seed, each(Shape.all))
  var rng = random.new(seed), expansion = world.expanded(), request = copy world.request
  for _ in 0..3 {
    name = rng.choice(world.names()) else panic("a world has a category")
    item = rng.choice(expansion.category(name).items()) else continue
    expansion = expansion.reject(name, item)
    request.bans.insert(0, Ban { item, category: name })

    banned = expand(Corpus.of(world.contexts), request)
    expect expansion.categories == banned.categories and expansion.contested == banned.contested
    expect expansion.trace(name, item) is none
  }
}

test "what's said of the items left out agrees with the reason for stopping" (seed: u64) {
  world = random_world(seed, each(Shape.all))
  expansion = world.expanded()
  for outcome in expansion.categories {
    answers = world.items().map(item => expansion.why_not(outcome.name, item))
    verdicts = answers.map(answer => answer.verdict)
    most_support = answers.map(answer => answer.evidence?.support.size else 0).max() else 0
    is_supported = most_support >= world.request.options.min_support
    is_limited = verdicts.has(:full) or verdicts.has(:out_of_rounds)
    expect match outcome.stop {
      :finished => world.is_finished(outcome.name) and not is_limited
      :addition_limit => verdicts.has(:full) and not verdicts.has(:out_of_rounds)
      :round_limit => verdicts.has(:out_of_rounds) and not verdicts.has(:full)
      :poor_fit => verdicts.has(:poor_fit)
      :rivals => is_supported and not verdicts.has(:poor_fit)
      :too_little_support => most_support > 0 and not is_supported
      :exhausted | :no_specific_contexts => most_support == 0
    }

    if verdicts.has(:finished) { expect outcome.stop == :finished }

    // Unless the run was cut short, a bid that stands has won, and so only wants room.
    if world.request.options.max_rounds is none {
      expect is_limited == (outcome.stop == :addition_limit)
    }
  }
}

test "an item that's out of rounds is added or contested in one more, if there's room" (seed: u64) {
  var world = random_world(seed, each(Shape.all))
  world.request.options = Options {
    ..world.request.options,
    max_rounds: 0,
    max_additions: none,
    growth_percent: Int.max_value(),
  }

  before = world.expanded()
  world.request.options.max_rounds = 1
  after = world.expanded()
  for name in world.names() {
    contested = after.contested.filter(each => each.contestants.any(side => side.category == name))
    if world.is_finished(name) {
      expect contested.all(each => before.why_not(name, each.item).verdict == :finished)
      continue
    }

    missed =
      before.near_misses(name, Int.max_value()).filter(each => each.verdict == :out_of_rounds)
    expect Set.of(missed.map(each => copy each.item))
      == Set.of(after.category(name).items() + contested.map(each => copy each.item))
  }
}

test "an accepted item acts just as a seed would have" (seed: u64) {
  world = random_world(seed, each(Shape.all))
  categories = world.names().map(name => Category { name, seeds: world.first_members(name) })
  seeded = World { ..world, request: Request { ..world.request, categories, acceptances: [] } }
  (expansion, expected) = (world.expanded(), seeded.expanded())
  expect expansion.categories.map(each => Outcome { ..each, accepted: [] }) == expected.categories
  expect expansion.contested == expected.contested
}

test "the order of the input makes no difference" (seed: u64) {
  world = random_world(seed, each(Shape.all))
  var rng = random.new(seed), shuffled = copy world
  rng.shuffle(edit shuffled.contexts)
  rng.shuffle(edit shuffled.request.categories)
  rng.shuffle(edit shuffled.request.exclusive)
  rng.shuffle(edit shuffled.request.bans)
  rng.shuffle(edit shuffled.request.acceptances)
  rng.shuffle(edit shuffled.request.finished)
  for edit context in shuffled.contexts { rng.shuffle(edit context.items) }
  for edit category in shuffled.request.categories { rng.shuffle(edit category.seeds) }
  for edit group in shuffled.request.exclusive { rng.shuffle(edit group) }

  (before, after) = (world.expanded(), shuffled.expanded())
  expect world.names().all(name => before.category(name) == after.category(name))
  expect before.contested == after.contested
}

test "the same rivals give the same answers in pairs, in groups or in both" (seed: u64) {
  world = random_world(seed, each(Shape.all))
  var rng = random.new(seed), pairs = List<List<Text>>()
  for a in world.names() {
    for b in world.names() {
      if a < b and world.are_rivals(a, b) { pairs.push([a, b]) }
    }
  }

  // Repeating its names makes a group large, with no more rivals in it.
  large = world.request.exclusive.map(group => List.filled(9, group).flat_map(names => copy names))
  mixed = pairs.map(pair => List.filled(1 + rng.below(9), pair).flat_map(names => copy names))
  expected = world.expanded()
  for exclusive in [pairs, large, mixed, large + pairs] {
    expansion = World { ..world, request: Request { ..world.request, exclusive } }.expanded()
    expect expansion.categories == expected.categories and expansion.contested == expected.contested
    for name in world.names() {
      for item in world.items() {
        expect expansion.why_not(name, item) == expected.why_not(name, item)
      }
    }
  }
}
