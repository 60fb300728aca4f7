// Runs large corpora of several shapes through the package, checks what comes out and prints the
// times. An argument multiplies their sizes.

import kindred {
  Acceptance, Ban, Category, Context, Corpus, Expansion, Options, Outcome, Request, expand,
}
import random

data Wrong { what: Text }

fn check(holds: Bool, what: Str) {
  if not holds { fail Wrong { what } }
}

data Timed<T: Owned> { value: T, time: Duration }

fn timed<T: Owned, E>(work: fn() -> T fails E) -> Timed<T> fails E {
  start = Clock.monotonic()
  value = work()
  Timed { value, time: Clock.monotonic() - start }
}

fn check_time(what: Str, time: Duration, limit: Duration) {
  Console.print("{what}: {time}, with a limit of {limit}")
  check(time < limit, "{what} took too long")
}

fn timed_run(corpus: Corpus, request: Request) -> Timed<Expansion> {
  timed(() => expand(corpus, request))
}

// Indexes and expands a corpus whose times are only printed.
fn run(name: Str, contexts: [Context], request: Request) -> Expansion {
  corpus = timed(() => Corpus.of(contexts))
  expansion = timed_run(corpus.value, request)
  size = contexts.sum(each => each.items.size)
  Console.print(
    "{name}: {size} appearances, indexed in {corpus.time}, expanded in {expansion.time}"
  )
  expansion.value
}

fn have_same_results(a: Expansion, b: Expansion) -> Bool {
  a.categories == b.categories and a.contested == b.contested
}

fn names_of(categories: [Category]) -> List<Text> { categories.map(each => each.name) }

fn as_rivals(categories: [Category]) -> Request {
  Request { categories, exclusive: [names_of(categories)] }
}

// Plants categories of `size` items, whose lists favor some items over others. A tenth of each list
// comes from other categories, a third of the lists end with "etc", and two contexts list every
// item.
fn planted_lists(category_count: Int, size: Int, lists_each: Int) -> List<Context> {
  var rng = random.new(1), contexts = List<Context>()
  for list in 0..category_count * lists_each {
    var items = List.filled_by(3 + rng.below(15), _ => {
      category = if rng.below(10) == 0 { rng.below(category_count) } else { list % category_count }
      "{category}/{rng.below(1 + rng.below(size))}"
    })

    if rng.below(3) == 0 { items.push("etc") }
    contexts.push(Context { name: "list {list}", items })
  }

  everything = List.filled_by(category_count * size, at => "{at / size}/{at % size}")
  for name in ["the _", "a _"] { contexts.push(Context { name, items: everything }) }
  contexts
}

// The first of the planted categories. Their seeds are by default their three commonest items.
fn planted_categories(count: Int, seeds: [Int] = [0, 1, 2]) -> List<Category> {
  List.filled_by(count, at => Category { name: "{at}/", seeds: seeds.map(seed => "{at}/{seed}") })
}

fn count_added(outcomes: [Outcome]) -> Int { outcomes.sum(outcome => outcome.additions.size) }

// Counts the additions that were planted in the category that took them.
fn count_right(outcomes: [Outcome]) -> Int {
  outcomes.sum(outcome => outcome.items().count(item => item.starts_with(outcome.name)))
}

// The first `wanted` of the planted categories are asked for, as rivals.
fn planted(category_count: Int, wanted: Int) {
  name = "{wanted} of {category_count} planted categories"
  contexts = planted_lists(category_count, 500, 2000)
  for outcome in run(name, contexts, as_rivals(planted_categories(wanted))).categories {
    right = count_right([outcome])
    check(right == outcome.additions.size, "{outcome.name} drifted")
    check(right >= 450, "{outcome.name} found only {right} items")
  }
}

// Questions shouldn't run the rounds again, and any number of decisions should cost about one run.
fn review(category_count: Int, wanted: Int) {
  corpus = Corpus.of(planted_lists(category_count, 500, 2000))
  first = timed_run(corpus, as_rivals(planted_categories(wanted)))
  Console.print("a review of {wanted}: {first.time} to run")
  check_questions(first.value, category_count, limit: first.time + 200ms)
  check_decisions(first.value, limit: first.time * 2 + 500ms)
}

fn check_questions(expansion: Expansion, category_count: Int, limit: Duration) {
  names = names_of(expansion.request.categories)
  answers = timed(() => List.filled_by(1000, at => {
    expansion.why_not(names[at % names.size], "{at * 7 % category_count}/{at % 500}")
  }))

  check(
    answers.value.count(each => each.evidence is not none) >= 900,
    "the questions were too easy",
  )
  check_time("1000 questions", answers.time, limit)

  missed = timed(() => names.flat_map(name => expansion.near_misses(name, Int.max_value())))
  check_time("{missed.value.size} near misses", missed.time, limit)
}

// Each category accepts 400 of its items. Each later call overrules all of the one before it.
fn check_decisions(expansion: Expansion, limit: Duration) {
  acceptances = names_of(expansion.request.categories).flat_map(category => {
    List.filled_by(400, at => Acceptance { item: "{category}{at + 3}", category })
  })

  bans = acceptances.map(each => Ban { item: each.item, category: each.category })
  accepted = timed(() => expansion.with_decisions(acceptances, []))
  banned = timed(() => accepted.value.with_bans(bans))
  restored = timed(() => banned.value.with_decisions(acceptances, []))

  check(banned.value.request.acceptances.is_empty(), "the bans left acceptances standing")
  check(
    restored.value.request == accepted.value.request
      and have_same_results(restored.value, accepted.value),
    "accepting didn't lift the bans",
  )
  check_time("{bans.size} decisions", (accepted.time + banned.time + restored.time) / 3, limit)
}

// Reviews some rivals one at a time. Each takes its best near misses, loses its last addition and
// is finished, and should then be left alone by the work on the others.
fn finishing(category_count: Int, wanted: Int, reviewed: Int) {
  corpus = Corpus.of(planted_lists(category_count, 500, 200))
  categories = planted_categories(wanted)
  var expansion = expand(corpus, as_rivals(categories))
  var as_left = List<Outcome>(), time_finishing = 0s, time_running = 0s
  for category in names_of(categories[..reviewed]) {
    missed =
      expansion.near_misses(category, 10).map(each => Acceptance { item: each.item, category })
    last = expansion.category(category).items().last_items(1).map(item => Ban { item, category })
    decided = expansion.with_decisions(missed, last)
    outcome = decided.category(category)
    finished = timed(() => decided.finish(category))
    saved = timed_run(corpus, finished.value.request)
    check(saved.value.categories == finished.value.categories, "the saved review differs")
    check(not outcome.additions.is_empty(), "{category} had nothing to keep")

    accepted = (outcome.accepted + outcome.items()).sorted()
    as_left.push(Outcome { name: category, accepted, additions: [], stop: :finished })
    time_finishing += finished.time
    time_running += saved.time
    expansion = finished.value
  }

  check(expansion.categories[..reviewed] == as_left, "a finished category changed")
  check_time("finishing {reviewed} of {wanted}", time_finishing, time_running * 2 + 500ms)

  reopened = timed(() => expansion.reopen(categories[0].name))
  check(
    reopened.value.categories[1..reviewed] == as_left[1..],
    "reopening changed another category",
  )
  check_time("reopening one", reopened.time, time_running / reviewed * 2 + 500ms)
}

// The lists are few and the seeds are rare, so most pairs only meet where every item does.
fn rare_seeds(count: Int) {
  request = as_rivals(planted_categories(count, seeds: [60, 61]))
  outcomes = run("rare seeds", planted_lists(count, 200, 200), request).categories
  started = outcomes.count(outcome => not outcome.additions.is_empty())
  check(started * 100 >= count * 95, "only {started} categories grew from rare seeds")
  check(count_right(outcomes) * 100 >= count_added(outcomes) * 99, "rare seeds drifted")
}

// One seed sets no bar, so only their length keeps it from the lists of everything.
fn single_seeds(count: Int) {
  corpus = Corpus.of(planted_lists(count, 200, 100))
  options = Options { max_additions: 10 }
  three = timed_run(corpus, Request { categories: planted_categories(count), options })
  one = timed_run(corpus, Request { categories: planted_categories(count, seeds: [0]), options })

  added = count_added(one.value.categories)
  check(count_right(one.value.categories) == added, "single seeds drifted")
  check(added >= count * 9, "single seeds only added {added} items")
  check_time("{added} additions from single seeds", one.time, three.time * 3 + 1s)
}

// Words that are in every category's lists fit none of them, so they stay free, and are scored in
// every round. That should take about as long as passing over them because they're banned.
fn common_words(category_count: Int, word_count: Int) {
  var rng = random.new(2), contexts = planted_lists(category_count, 100, 200)
  words = List.filled_by(word_count, at => "word {at}")
  for at in 0..category_count * 2000 {
    items = List.filled_by(5, _ => words[rng.below(word_count)])
    if at < contexts.size {
      contexts[at].items.push(items[0])
    } else {
      contexts.push(Context { name: "prose {at}", items })
    }
  }

  corpus = Corpus.of(contexts)
  request = as_rivals(planted_categories(category_count))
  banned = timed_run(corpus, Request { ..request, bans: words.map(item => Ban { item }) })
  free = timed_run(corpus, request)
  check(
    free.value.categories.map(each => each.items())
        == banned.value.categories.map(each => each.items())
      and free.value.contested == banned.value.contested,
    "common words changed the results",
  )
  check_time("{word_count} common words", free.time, banned.time * 3 + 500ms)
}

// Categories in different teams aren't rivals, so asking for the teams together should give what
// asking for each does, in about the same time.
fn check_teams(name: Str, contexts: [Context], teams: [List<Category>], options: Options) {
  corpus = Corpus.of(contexts)
  apart = timed(
    () => teams.flat_map(team => copy expand(corpus, request_for([team], options)).categories)
  )
  together = timed_run(corpus, request_for(teams, options))
  check(count_added(together.value.categories) > 0, "{name} never bid")
  check(together.value.categories == apart.value, "{name} changed each other's results")
  check_time(name, together.time, apart.time * 10 + 1s)
}

fn request_for(teams: [List<Category>], options: Options) -> Request {
  Request {
    categories: teams.flat_map(team => copy team),
    exclusive: teams.filter(team => team.size > 1).map(team => names_of(team)),
    options,
  }
}

// Each category has one seed, whose only contexts list everything. With no shorter list to keep it
// from those, every category bids for every item.
fn crowds(count: Int) {
  items = List.filled_by(50, at => "{at}")
  contexts = [Context { name: "a", items }, Context { name: "b", items }]
  loners =
    List.filled_by(count, at => List.filled(1, Category { name: "{at}", seeds: ["{at % 50}"] }))
  check_teams("categories with no rivals", contexts, loners, Options {})
}

// Two lists have half of every category's seeds. Only a team's first category has enough seeds to
// pick them, so it bids for the other teams' seeds.
fn crowded_teams(count: Int, size: Int) {
  teams = List.filled_by(count, team => List.filled_by(size, at => Category {
    name: "{team}/{at}",
    seeds: List.filled_by(if at == 0 { 2 * size } else { 2 }, seed => "{team}/{at}/{seed}"),
  }))

  categories = teams.flat_map(team => copy team)
  items = categories.flat_map(each => copy each.seeds[..each.seeds.size / 2])
  alone = categories.flat_map(each => each.seeds.map(seed => Context { name: seed, items: [seed] }))
  contexts = alone + [Context { name: "a", items }, Context { name: "b", items }]
  check_teams("teams of {size}", contexts, teams, Options { max_rounds: 1 })
}

// Each ten children have a parent, whose seeds are their first seeds. Any two categories are
// rivals, but for a parent and its own child. Returns the request that says so in the fewest
// groups.
fn families(count: Int) -> Request {
  var request = as_rivals(planted_categories(count * 10))
  children = names_of(request.categories)
  parents = List.filled_by(count, at => "parent {at}")
  request.exclusive.push(parents)
  for at, name in parents {
    own = children[at * 10..at * 10 + 10]
    request.categories.push(Category { name, seeds: own.map(child => "{child}0") })
    request.exclusive.push(children.filter(child => not own.has(child)) + [copy name])
  }

  request
}

// Declares a request's rivals in pairs, each once.
fn in_pairs(request: Request) -> Request {
  var pairs = Set<List<Text>>()
  for group in request.exclusive {
    for at, first in group {
      for second in group[at + 1..] { pairs.add([first, second]) }
    }
  }

  Request { ..request, exclusive: pairs.keys() }
}

// Two ways of declaring the same rivals should give the same results, in about the same time.
fn check_same_rivals(name: Str, split: Timed<Expansion>, whole: Timed<Expansion>) {
  check(have_same_results(split.value, whole.value), "{name} changed the results")
  check_time(name, split.time, whole.time * 2 + 500ms)
}

// Rivals in pairs should give what they do in groups, in about the same time. So should a decision.
fn paired_families(count: Int) {
  corpus = Corpus.of(planted_lists(count * 10, 100, 400))
  grouped = timed_run(corpus, families(count))
  paired = timed_run(corpus, in_pairs(families(count)))
  check_same_rivals("{paired.value.request.exclusive.size} pairs", paired, grouped)

  grouped_rejection = timed(() => grouped.value.reject("0/", "0/3"))
  paired_rejection = timed(() => paired.value.reject("0/", "0/3"))
  check(
    grouped_rejection.value.categories != grouped.value.categories,
    "the rejection changed nothing",
  )
  check_same_rivals("a rejection among those pairs", paired_rejection, grouped_rejection)
}

// Any small groups that make everyone rivals should take about as long as one group does. These
// come in no order, and each names two blocks of categories.
fn small_groups(count: Int) {
  corpus = Corpus.of(planted_lists(count, 30, 150))
  categories = planted_categories(count)
  whole = timed_run(corpus, as_rivals(categories))

  var rng = random.new(3)
  for size in 1..=4 {
    blocks = categories.chunks(size).map(block => names_of(block))
    var exclusive = List<List<Text>>()
    for at, first in blocks {
      for second in blocks[..at] { exclusive.push(first + second) }
    }

    rng.shuffle(edit exclusive)
    split = timed_run(corpus, Request { categories: copy categories, exclusive })
    check_same_rivals("groups of {2 * size}", split, whole)
  }
}

// Two lists of the same items, each of which supports every addition.
fn long_lists(size: Int) {
  items = List.filled_by(size, at => "{at}")
  contexts = [Context { name: "a", items }, Context { name: "b", items }]
  request = Request { categories: [Category { name: "all", seeds: ["0", "1"] }] }
  expansion = run("two long lists", contexts, request)
  check(expansion.categories[0].additions.size == size - 2, "the lists weren't finished")

  acceptances = items.map(item => Acceptance { item, category: "all" })
  accepted = timed(() => expansion.with_decisions(acceptances, []))
  finished = timed(() => expansion.finish("all"))
  Console.print("all of their items: accepted in {accepted.time}, finished in {finished.time}")
  check(accepted.value.categories[0].accepted.size == size - 2, "the lists weren't accepted")
  check(finished.value.categories[0].accepted.size == size - 2, "finishing lost some items")
}

// Each item leads only to the next, so there are as many rounds as items.
fn chain(size: Int) {
  contexts = List.filled_by(2 * size, at => Context {
    name: "{at}",
    items: List.filled_by(3, step => "{at / 2 + step}"),
  })

  request = Request { categories: [Category { name: "chain", seeds: ["0", "1"] }] }
  trace = run("a chain", contexts, request).trace("chain", "{size + 1}")
  check(trace is some(links) and links[0].round == size, "the chain's end wasn't reached")
}

fn main() {
  scale = match Env.args() {
    [arg] => arg.to_int() else fail Wrong { what: "the scale isn't a number" }
    else => 1
  }

  planted(50 * scale, 1)
  planted(50 * scale, 50 * scale)
  review(50 * scale, 1)
  review(50 * scale, 50 * scale)
  finishing(8, 8, 8)
  finishing(50 * scale, 50 * scale, 4)
  rare_seeds(100 * scale)
  single_seeds(500 * scale)
  for word_count in [10, 100, 1000] { common_words(100 * scale, word_count) }
  crowds(3000 * scale)
  for size in 2..=4 { crowded_teams(400 * scale, size) }
  paired_families(25 * scale)
  small_groups(1000 * scale)
  long_lists(200_000 * scale)
  chain(2000 * scale)
}
