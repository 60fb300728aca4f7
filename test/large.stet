// Runs large corpora of several shapes through the package, checks what comes out and prints the
// times. An argument multiplies their sizes.

import kindred {
  Acceptance, Ban, Category, Context, Corpus, Expansion, Options, Outcome, Request, expand,
}
import random

data Wrong { what: Text }

fn check(holds: Bool, what: Str) {
  if not holds { fail Wrong { what } }
}

fn timed(name: Str, contexts: [Context], request: Request) -> Expansion {
  start = Clock.monotonic()
  corpus = Corpus.of(contexts)
  indexed = Clock.monotonic()
  expansion = expand(corpus, request)
  Console.print(
    "{name}: {contexts.sum(each => each.items.size)} appearances, indexed in {indexed - start}, expanded in {Clock.monotonic() - indexed}"
  )
  expansion
}

// Plants categories of `size` items, whose lists favor some items over others. A tenth of each list
// comes from other categories, a third of the lists end with "etc", and two contexts list every
// item.
fn planted_lists(category_count: Int, size: Int, lists_each: Int) -> List<Context> {
  var rng = random.new(1), contexts = List<Context>()
  for list in 0..category_count * lists_each {
    var items = List.filled_by(3 + rng.below(15), _ => {
      category = if rng.below(10) == 0 { rng.below(category_count) } else { list % category_count }
      "{category}/{rng.below(1 + rng.below(size))}"
    })

    if rng.below(3) == 0 { items.push("etc") }
    contexts.push(Context { name: "list {list}", items })
  }

  everything = List.filled_by(category_count * size, at => "{at / size}/{at % size}")
  for name in ["the _", "a _"] { contexts.push(Context { name, items: everything }) }
  contexts
}

// The first `wanted` of the planted categories are asked for, as rivals.
fn planted(category_count: Int, wanted: Int) {
  contexts = planted_lists(category_count, 500, 2000)
  categories =
    List.filled_by(wanted, at => Category { name: "{at}/", seeds: ["{at}/0", "{at}/1", "{at}/2"] })
  request = Request { categories, exclusive: [categories.map(each => each.name)] }
  expansion = timed("{wanted} of {category_count} planted categories", contexts, request)
  for outcome in expansion.categories {
    right = outcome.items().count(item => item.starts_with(outcome.name))
    check(right == outcome.additions.size, "{outcome.name} drifted")
    check(right >= 450, "{outcome.name} found only {right} items")
  }
}

// Questions shouldn't run the rounds again, and any number of decisions should cost about one run.
fn review(category_count: Int, wanted: Int) {
  corpus = Corpus.of(planted_lists(category_count, 500, 2000))
  names = List.filled_by(wanted, at => "{at}/")
  categories = names.map(name => Category { name, seeds: ["{name}0", "{name}1", "{name}2"] })
  start = Clock.monotonic()
  expansion = expand(corpus, Request { categories, exclusive: [names] })
  expanded = Clock.monotonic()
  answers = List.filled_by(1000, at => {
    expansion.why_not(names[at % wanted], "{at * 7 % category_count}/{at % 500}")
  })

  asked = Clock.monotonic()
  missed = names.flat_map(name => expansion.near_misses(name, Int.max_value()))
  listed = Clock.monotonic()

  // Each category accepts 400 of its items. The second call overrules every one of those.
  acceptances = names.flat_map(category => {
    List.filled_by(400, at => Acceptance { item: "{category}{at + 3}", category })
  })

  accepted = expansion.with_decisions(acceptances, [])
  bans = acceptances.map(each => Ban { item: each.item, category: each.category })
  banned = accepted.with_bans(bans)
  restored = banned.with_decisions(acceptances, [])
  (time_run, time_decided) = (expanded - start, (Clock.monotonic() - listed) / 3)

  Console.print(
    "a review of {wanted}: {time_run} to run, {asked - expanded} for 1000 questions, {listed - asked} for {missed.size} near misses, and {time_decided} for {bans.size} decisions"
  )
  check(answers.count(each => each.evidence is not none) >= 900, "the questions were too easy")
  check(asked - expanded < time_run + 200ms, "the questions took longer than the run")
  check(listed - asked < time_run + 200ms, "the near misses took longer than the run")
  check(banned.request.acceptances.is_empty(), "the bans left acceptances standing")
  check(
    restored.request == accepted.request and restored.categories == accepted.categories,
    "accepting didn't lift the bans",
  )
  check(time_decided < time_run * 2 + 500ms, "the decisions took longer than a run")
}

// Reviews some rivals one at a time. Each takes its best near misses, loses its last addition and
// is finished, and should then be left alone by the work on the others.
fn finishing(category_count: Int, wanted: Int, reviewed: Int) {
  corpus = Corpus.of(planted_lists(category_count, 500, 200))
  names = List.filled_by(wanted, at => "{at}/")
  categories = names.map(name => Category { name, seeds: ["{name}0", "{name}1", "{name}2"] })
  var expansion = expand(corpus, Request { categories, exclusive: [names] })
  var as_left = List<Outcome>(), time_finishing = 0s, time_running = 0s
  for category in names[..reviewed] {
    missed =
      expansion.near_misses(category, 10).map(each => Acceptance { item: each.item, category })
    last = expansion.category(category).items().last_items(1).map(item => Ban { item, category })
    decided = expansion.with_decisions(missed, last)
    outcome = decided.category(category)

    start = Clock.monotonic()
    expansion = decided.finish(category)
    middle = Clock.monotonic()
    saved = expand(corpus, expansion.request)
    time_finishing += middle - start
    time_running += Clock.monotonic() - middle

    check(saved.categories == expansion.categories, "the saved review differs")
    check(not outcome.additions.is_empty(), "{category} had nothing to keep")
    accepted = (outcome.accepted + outcome.items()).sorted()
    as_left.push(Outcome { name: category, accepted, additions: [], stop: :finished })
  }

  start = Clock.monotonic()
  reopened = expansion.reopen(names[0])
  time_reopening = Clock.monotonic() - start

  Console.print(
    "finishing {reviewed} of {wanted}: {time_running / reviewed} to run, {time_finishing / reviewed} to finish one, and {time_reopening} to reopen one"
  )
  check(expansion.categories[..reviewed] == as_left, "a finished category changed")
  check(reopened.categories[1..reviewed] == as_left[1..], "reopening changed another category")
  check(time_finishing < time_running * 2 + 500ms, "finishing took longer than a run")
  check(time_reopening < time_running / reviewed * 2 + 500ms, "reopening took longer than a run")
}

// The lists are few and the seeds are rare, so most pairs only meet where every item does.
fn rare_seeds(count: Int) {
  categories =
    List.filled_by(count, at => Category { name: "{at}/", seeds: ["{at}/60", "{at}/61"] })
  request = Request { categories, exclusive: [categories.map(each => each.name)] }
  outcomes = timed("rare seeds", planted_lists(count, 200, 200), request).categories
  started = outcomes.count(outcome => not outcome.additions.is_empty())
  check(started * 100 >= count * 95, "only {started} categories grew from rare seeds")

  right = outcomes.sum(outcome => outcome.items().count(item => item.starts_with(outcome.name)))
  check(right * 100 >= outcomes.sum(outcome => outcome.additions.size) * 99, "rare seeds drifted")
}

// One seed sets no bar, so only their length keeps it from the lists of everything.
fn single_seeds(count: Int) {
  corpus = Corpus.of(planted_lists(count, 200, 100))
  names = List.filled_by(count, at => "{at}/")
  options = Options { max_additions: 10 }
  threes = names.map(name => Category { name, seeds: ["{name}0", "{name}1", "{name}2"] })
  ones = names.map(name => Category { name, seeds: ["{name}0"] })

  start = Clock.monotonic()
  _ = expand(corpus, Request { categories: threes, options })
  middle = Clock.monotonic()
  outcomes = expand(corpus, Request { categories: ones, options }).categories
  (time_three, time_one) = (middle - start, Clock.monotonic() - middle)

  added = outcomes.sum(outcome => outcome.additions.size)
  right = outcomes.sum(outcome => outcome.items().count(item => item.starts_with(outcome.name)))
  Console.print(
    "single seeds: {added} additions in {time_one}, against {time_three} with three seeds each"
  )
  check(time_one < time_three * 3 + 1s, "single seeds were slow")
  check(right == added, "single seeds drifted")
  check(added >= count * 9, "single seeds only added {added} items")
}

// Words that are in every category's lists fit none of them, so they stay free, and are scored in
// every round. That should take about as long as passing over them because they're banned.
fn common_words(category_count: Int, word_count: Int) {
  var rng = random.new(2), contexts = planted_lists(category_count, 100, 200)
  words = List.filled_by(word_count, at => "word {at}")
  for at in 0..category_count * 2000 {
    items = List.filled_by(5, _ => words[rng.below(word_count)])
    if at < contexts.size {
      contexts[at].items.push(items[0])
    } else {
      contexts.push(Context { name: "prose {at}", items })
    }
  }

  categories = List.filled_by(category_count, at => Category {
    name: "{at}/",
    seeds: ["{at}/0", "{at}/1", "{at}/2"],
  })

  corpus = Corpus.of(contexts)
  request = request_for([categories], Options {})
  start = Clock.monotonic()
  banned = expand(corpus, Request { ..request, bans: words.map(item => Ban { item }) })
  middle = Clock.monotonic()
  free = expand(corpus, request)
  (time_banned, time_free) = (middle - start, Clock.monotonic() - middle)

  Console.print("{word_count} common words: {time_banned} banned, and {time_free} free")
  check(
    free.categories.map(each => each.items()) == banned.categories.map(each => each.items())
      and free.contested == banned.contested,
    "common words changed the results",
  )
  check(time_free < time_banned * 3 + 500ms, "common words slowed the categories down")
}

// Categories in different teams aren't rivals, so asking for the teams together should give what
// asking for each does, in about the same time.
fn check_teams(name: Str, contexts: [Context], teams: [List<Category>], options: Options) {
  corpus = Corpus.of(contexts)
  start = Clock.monotonic()
  apart = teams.flat_map(team => copy expand(corpus, request_for([team], options)).categories)
  middle = Clock.monotonic()
  together = expand(corpus, request_for(teams, options)).categories
  (time_apart, time_together) = (middle - start, Clock.monotonic() - middle)

  Console.print("{name}: {time_apart} apart, and {time_together} together")
  check(together.any(outcome => not outcome.additions.is_empty()), "{name} never bid")
  check(together == apart, "{name} changed each other's results")
  check(time_together < time_apart * 10 + 1s, "{name} slowed each other down")
}

fn request_for(teams: [List<Category>], options: Options) -> Request {
  Request {
    categories: teams.flat_map(team => copy team),
    exclusive: teams.filter(team => team.size > 1).map(team => team.map(each => each.name)),
    options,
  }
}

// Each category has one seed, whose only contexts list everything. With no shorter list to keep it
// from those, every category bids for every item.
fn crowds(count: Int) {
  items = List.filled_by(50, at => "{at}")
  contexts = [Context { name: "a", items }, Context { name: "b", items }]
  loners =
    List.filled_by(count, at => List.filled(1, Category { name: "{at}", seeds: ["{at % 50}"] }))
  check_teams("categories with no rivals", contexts, loners, Options {})
}

// Two lists have half of every category's seeds. Only a team's first category has enough seeds to
// pick them, so it bids for the other teams' seeds.
fn crowded_teams(count: Int, size: Int) {
  teams = List.filled_by(count, team => List.filled_by(size, at => Category {
    name: "{team}/{at}",
    seeds: List.filled_by(if at == 0 { 2 * size } else { 2 }, seed => "{team}/{at}/{seed}"),
  }))

  categories = teams.flat_map(team => copy team)
  items = categories.flat_map(each => copy each.seeds[..each.seeds.size / 2])
  alone = categories.flat_map(each => each.seeds.map(seed => Context { name: seed, items: [seed] }))
  contexts = alone + [Context { name: "a", items }, Context { name: "b", items }]
  check_teams("teams of {size}", contexts, teams, Options { max_rounds: 1 })
}

// Each ten children have a parent, whose seeds are their first seeds. Any two categories are
// rivals, but for a parent and its own child. Returns the request that says so in the fewest
// groups.
fn families(count: Int) -> Request {
  children = List.filled_by(count * 10, at => "{at}/")
  parents = List.filled_by(count, at => "parent {at}")
  var request = Request {
    categories: children.map(name => Category { name, seeds: ["{name}0", "{name}1", "{name}2"] }),
    exclusive: [children, parents],
  }

  for at, name in parents {
    own = children[at * 10..at * 10 + 10]
    request.categories.push(Category { name, seeds: own.map(child => "{child}0") })
    request.exclusive.push(children.filter(child => not own.has(child)) + [copy name])
  }

  request
}

// Declares a request's rivals in pairs, each once.
fn in_pairs(request: Request) -> Request {
  var pairs = Set<List<Text>>()
  for group in request.exclusive {
    for at, first in group {
      for second in group[at + 1..] { pairs.add([first, second]) }
    }
  }

  Request { ..request, exclusive: pairs.keys() }
}

// Rivals in pairs should give what they do in groups, in about the same time. So should a decision.
fn paired_families(count: Int) {
  corpus = Corpus.of(planted_lists(count * 10, 100, 400))
  var runs = List<Expansion>(), times = List<Duration>()
  for request in [families(count), in_pairs(families(count))] {
    start = Clock.monotonic()
    expansion = expand(corpus, request)
    middle = Clock.monotonic()
    rejected = expansion.reject("0/", "0/3")
    times.append([middle - start, Clock.monotonic() - middle])
    runs.append([expansion, rejected])
  }

  Console.print(
    "{count} families: {times[0]} and {times[1]} to run and reject in {runs[0].request.exclusive.size} groups, and {times[2]} and {times[3]} in {runs[2].request.exclusive.size} pairs"
  )
  check(runs[0].categories != runs[1].categories, "the rejection changed nothing")
  for at in 0..2 {
    (grouped, paired) = (runs[at], runs[at + 2])
    check(
      paired.categories == grouped.categories and paired.contested == grouped.contested,
      "pairs changed the results",
    )
    check(times[at + 2] < times[at] * 2 + 500ms, "pairs were slower than groups")
  }
}

// Any small groups that make everyone rivals should take about as long as one group does. These
// come in no order, and each names two blocks of categories.
fn small_groups(count: Int) {
  corpus = Corpus.of(planted_lists(count, 30, 150))
  names = List.filled_by(count, at => "{at}/")
  categories = names.map(name => Category { name, seeds: ["{name}0", "{name}1", "{name}2"] })
  var request = Request { categories, exclusive: [names] }
  start = Clock.monotonic()
  whole = expand(corpus, request)
  time_whole = Clock.monotonic() - start

  var rng = random.new(3)
  for size in 1..=4 {
    blocks = names.chunks(size).map(block => copy block)
    var exclusive = List<List<Text>>()
    for at, first in blocks {
      for second in blocks[..at] { exclusive.push(first + second) }
    }

    rng.shuffle(edit exclusive)
    request.exclusive = exclusive
    before = Clock.monotonic()
    split = expand(corpus, request)
    time_split = Clock.monotonic() - before

    Console.print("groups of {2 * size}: {time_split}, against {time_whole} for one group")
    check(
      split.categories == whole.categories and split.contested == whole.contested,
      "groups of {2 * size} changed the results",
    )
    check(time_split < time_whole * 2 + 500ms, "groups of {2 * size} were slow")
  }
}

// Two lists of the same items, each of which supports every addition.
fn long_lists(size: Int) {
  items = List.filled_by(size, at => "{at}")
  contexts = [Context { name: "a", items }, Context { name: "b", items }]
  request = Request { categories: [Category { name: "all", seeds: ["0", "1"] }] }
  expansion = timed("two long lists", contexts, request)
  check(expansion.categories[0].additions.size == size - 2, "the lists weren't finished")

  start = Clock.monotonic()
  accepted = expansion.with_decisions(items.map(item => Acceptance { item, category: "all" }), [])
  Console.print("accepting all of them: {Clock.monotonic() - start}")
  check(accepted.categories[0].accepted.size == size - 2, "the lists weren't accepted")

  middle = Clock.monotonic()
  finished = expansion.finish("all")
  Console.print("finishing them: {Clock.monotonic() - middle}")
  check(finished.categories[0].accepted.size == size - 2, "finishing lost some items")
}

// Each item leads only to the next, so there are as many rounds as items.
fn chain(size: Int) {
  contexts = List.filled_by(2 * size, at => Context {
    name: "{at}",
    items: List.filled_by(3, step => "{at / 2 + step}"),
  })

  request = Request { categories: [Category { name: "chain", seeds: ["0", "1"] }] }
  trace = timed("a chain", contexts, request).trace("chain", "{size + 1}")
  check(trace is some(links) and links[0].round == size, "the chain's end wasn't reached")
}

fn main() {
  scale = match Env.args() {
    [arg] => arg.to_int() else fail Wrong { what: "the scale isn't a number" }
    else => 1
  }

  planted(50 * scale, 1)
  planted(50 * scale, 50 * scale)
  review(50 * scale, 1)
  review(50 * scale, 50 * scale)
  finishing(8, 8, 8)
  finishing(50 * scale, 50 * scale, 4)
  rare_seeds(100 * scale)
  single_seeds(500 * scale)
  for word_count in [10, 100, 1000] { common_words(100 * scale, word_count) }
  crowds(3000 * scale)
  for size in 2..=4 { crowded_teams(400 * scale, size) }
  paired_families(25 * scale)
  small_groups(1000 * scale)
  long_lists(200_000 * scale)
  chain(2000 * scale)
}
