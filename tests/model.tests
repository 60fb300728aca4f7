// Compares the package with a slow version that works on names, keeps no index and works every
// number out afresh. It follows "How it chooses" in README.md, and calls none of the package's
// code.

import kindred {
  Addition, Answer, Contest, Contestant, Context, Evidence, Expansion, Outcome, Stop, Support,
  Verdict,
}
import ./worlds { World, random_world }

const billion = 1_000_000_000

type Model {
  world: World,
  contexts: Map<Text, Set<Text>>,
  // Every share is a whole number of parts in this many, so shares add up exactly.
  parts: Int,
  items: List<Text>,
  members: Map<Text, List<Text>>,
  additions: Map<Text, List<Addition>>,
  contests: Map<Text, List<Contestant>> = Map(),
}

fn Model.new(world: World) -> Model {
  var contexts = Map<Text, Set<Text>>()
  for context in world.contexts.sorted_by(each => each.name[..]) {
    contexts.get_or_insert(context.name, Set()).extend(context.items)
  }

  contexts.retain((_, items) => items.size > 1)
  var parts = 1
  for _, items in contexts { parts *= (items.size - 1) / parts.gcd(items.size - 1) }

  categories = world.request.categories
  Model {
    world,
    contexts,
    parts,
    items: world.items(),
    members: Map.of(categories, each => (copy each.name, world.first_members(each.name))),
    additions: Map.of(categories, each => (copy each.name, List<Addition>())),
  }
}

fn Model.rivals(self, name: Str) -> List<Text> {
  @members.keys().filter(other => @world.are_rivals(name, other))
}

fn Model.contexts_of(self, item: Str) -> List<Text> {
  @contexts.keys().filter(context => @contexts[context].has(item))
}

fn Model.members_in(self, name: Str, context: Str) -> List<Text> {
  @members[name].filter(member => @contexts[context].has(member))
}

fn Model.company(self, name: Str, context: Str, item: Str) -> Int {
  @members_in(name, context).count(member => member != item) * @parts
    / (@contexts[context].size - 1)
}

// Divides a sum of shares, and rounds the answer down to nine places. Nothing else is rounded.
fn Model.billionths(self, total: Int, divisor: Int) -> Int {
  Int(i128(total) * billion / (i128(@parts) * divisor))
}

fn Model.specificity(self, name: Str, context: Str) -> Int {
  @billionths(@company(name, context, ""), 1)
}

fn Model.bar(self, name: Str) -> Int {
  shares = @members[name].flat_map(
    member => @contexts_of(member).map(context => @company(name, context, member))
  )
  if shares.is_empty() { return 0 }
  @billionths(shares.sum() * @world.request.options.strictness, shares.size * 100)
}

fn Model.score(self, name: Str, item: Str) -> Int {
  contexts = @contexts_of(item)
  @billionths(contexts.sum(context => @company(name, context, item)), contexts.size + 1)
}

fn Model.usable(self, name: Str) -> List<Text> {
  bar = @bar(name)
  @contexts.keys().filter(context => {
    theirs = Set.of(@rivals(name).flat_map(rival => @members_in(rival, context))).size
    @members_in(name, context).size > theirs
      and @specificity(name, context) >= bar
      and @rivals(name).all(rival => @members_in(rival, context).size * 2 <= @members[rival].size)
  })
}

fn Model.support_an_item(self, name: Str, contexts: [Text]) -> Bool {
  @items.any(item => {
    @votes(contexts, item) >= @world.request.options.min_support
      and not @members[name].has(item)
      and not @world.is_banned(name, item)
  })
}

fn Model.picked_while_small(self, name: Str) -> List<Text> {
  usable = @usable(name)
  least = usable.map(context => @contexts[context].size).sorted().first_where(length => {
    @support_an_item(name, usable.filter(context => @contexts[context].size <= length))
  })

  left =
    usable.filter(context => not (least is some(length) and @contexts[context].size > 10 * length))
  for min_members in reverse 1..=@world.request.options.min_members {
    picked = left.filter(context => @members_in(name, context).size >= min_members)
    if @support_an_item(name, picked) { return picked }
  }

  left
}

fn Model.picked(self, name: Str) -> List<Text> {
  if @members[name].size <= 3 { return @picked_while_small(name) }

  (options, usable) = (@world.request.options, @usable(name))
  counts = usable.map(context => @members_in(name, context).size)
  usable.filter(context => {
    own = @members_in(name, context).size
    own >= options.min_members or counts.count(other => other > own) < options.min_support
  })
}

// What one category sees in a round. Each list of items is a part of the one before it.
type View {
  picked: List<Text>,
  listed: List<Text>,
  supported: List<Text>,
  free: List<Text>,
  bids: List<Text>,
}

fn Model.view(self, name: Str) -> View {
  picked = @picked(name)
  listed = @items.filter(item => {
    @votes(picked, item) > 0 and not @members[name].has(item) and not @world.is_banned(name, item)
  })

  supported = listed.filter(item => @votes(picked, item) >= @world.request.options.min_support)
  free = supported.filter(item => {
    (@rivals(name) + [copy name]).all(other => {
      not @members[other].has(item)
        and not (@contests.get(item) is some(sides) and sides.any(side => side.category == other))
    })
  })

  bar = @bar(name)
  View { picked, listed, supported, free, bids: free.filter(item => @score(name, item) >= bar) }
}

fn Model.votes(self, picked: [Text], item: Str) -> Int {
  picked.count(context => @contexts[context].has(item))
}

fn Model.stands(self, views: Map<Text, View>, name: Str, item: Str) -> Bool {
  views[name].bids.has(item) and not @rivals(name).any(rival => {
    views[rival].bids.has(item)
      and @world.request.options.winning_ratio is some(ratio)
      and @votes(views[rival].picked, item) >= ratio * @votes(views[name].picked, item)
  })
}

fn Model.support(self, name: Str, view: View, item: Str) -> List<Support> {
  contexts = view.picked.filter(context => @contexts[context].has(item))
  contexts.sorted_by(context => -@specificity(name, context)).map(context => Support {
    context,
    specificity: F64(@specificity(name, context)) / F64(billion),
    via: @members_in(name, context)[0],
  })
}

// Returns the model after a round, and why each category would have stopped without that round.
fn Model.after(self, round: Int) -> (Model, Map<Text, Stop>) {
  options = @world.request.options
  views = Map.of(@members.keys(), name => (copy name, @view(name)))
  var next = copy self, stops = Map<Text, Stop>()
  for item in @items {
    for name in @members.keys().sorted() {
      if @stands(views, name, item) and @rivals(name).any(rival => @stands(views, rival, item)) {
        support = @support(name, views[name], item)
        next.contests.get_or_insert(item, []).push(Contestant { category: name, round, support })
      }
    }
  }

  for name, view in views {
    won = view.bids.filter(
      item => @stands(views, name, item)
        and not @rivals(name).any(rival => @stands(views, rival, item))
    )
    for taken, item in won.sorted_by(each => -@score(name, each)) {
      if @world.is_finished(name) { break }
      if taken * 100 >= @members[name].size * options.growth_percent { break }
      if next.additions[name].size == options.max_additions { break }
      score = F64(@score(name, item)) / F64(billion)
      next.members[name].push(item)
      next.additions[name].push(Addition {
        item,
        round,
        score,
        support: @support(name, view, item),
      })
    }

    var stop = Stop.no_specific_contexts
    if view.picked.size > 0 { stop = :exhausted }
    if view.listed.size > 0 { stop = :too_little_support }
    if view.supported.size > 0 { stop = :rivals }
    if view.free.size > view.bids.size { stop = :poor_fit }
    if won.size > 0 { stop = :addition_limit }
    if next.members[name] != @members[name] { stop = :round_limit }
    if @world.is_finished(name) { stop = :finished }
    stops[name] = stop
  }

  (next, stops)
}

// Returns the model as the rounds end, and why each category stopped.
fn last_round(world: World) -> (Model, Map<Text, Stop>) {
  var model = Model(world), round = 0
  loop {
    (next, stops) = model.after(round + 1)
    is_settled = next.members == model.members and next.contests == model.contests
    if is_settled or round == world.request.options.max_rounds { return (model, stops) }
    model = next
    round += 1
  }
}

fn Model.verdict(self, views: Map<Text, View>, name: Str, item: Str) -> Verdict {
  (options, rivals) = (@world.request.options, @rivals(name).sorted())
  votes = @votes(views[name].picked, item)
  holders = rivals.filter(rival => @members[rival].has(item))
  outvoters = rivals.filter(rival => {
    views[rival].bids.has(item)
      and options.winning_ratio is some(ratio)
      and @votes(views[rival].picked, item) >= ratio * votes
  })

  if not @items.has(item) { return :unknown }
  if @members[name].has(item) { return :member }
  if @world.is_banned(name, item) { return :banned }
  if holders.size > 0 { return :held(holders) }
  if @contests.get(item) is some(sides)
      and sides.any(side => side.category == name or rivals.has(side.category)) {
    return :set_aside
  }

  if votes < options.min_support { return :too_little_support }
  if @score(name, item) < @bar(name) { return :poor_fit }
  if outvoters.size > 0 { return :outvoted(outvoters) }
  if @world.is_finished(name) { return :finished }
  if @additions[name].size == options.max_additions { return :full }
  expect options.max_rounds is not none
  :out_of_rounds
}

fn Model.answer(self, views: Map<Text, View>, name: Str, item: Str) -> Answer {
  verdict = @verdict(views, name, item)
  if verdict is :unknown | :member | :banned { return Answer { item, verdict } }
  Answer {
    item,
    verdict,
    evidence: Evidence {
      score: F64(@score(name, item)) / F64(billion),
      bar: F64(@bar(name)) / F64(billion),
      support: @support(name, views[name], item),
    },
  }
}

// Returns the package's expansion, once it's been compared with the model's.
fn checked(world: World) -> Expansion {
  (model, stops) = last_round(world)
  expansion = world.expanded()
  expect expansion.categories == model.additions.map((name, additions) => {
    Outcome { name, accepted: world.accepted(name), additions, stop: stops[name] }
  })

  expect expansion.contested
    == model.contests.map((item, contestants) => Contest { item, contestants })

  views = Map.of(world.names(), name => (copy name, model.view(name)))
  for name in world.names() {
    answers = (model.items + ["no such item"]).map(item => model.answer(views, name, item))
    for answer in answers { expect expansion.why_not(name, answer.item) == answer }

    missed = answers.filter(answer => {
      answer.evidence is some(evidence)
        and evidence.support.size > 0
        and answer.verdict is not :held(_)
    })

    ranked = missed.sorted_by(answer => -model.score(name, answer.item))
    for at_most in [0, 2, Int.max_value()] {
      expect expansion.near_misses(name, at_most) == ranked.first_items(at_most)
    }
  }

  expansion
}

test "it agrees with the model" (seed: u64) {
  world = random_world(seed, :small)
  _ = checked(world)
}

test "it agrees with the model on many categories, groups and bans" {
  world = random_world(u64(each(0..30)), :wide)
  _ = checked(world)
}

test "it agrees with the model on lists of very different lengths" {
  world = random_world(u64(each(0..60)), :long)
  _ = checked(world)
}

test "it agrees with the model on words that are in far more contexts than any category" {
  var world = random_world(u64(each(0..30)), :small)
  world.request.options.strictness = each(0, 5)
  for at in 0..70 {
    world.contexts.push(Context { name: "prose {at}", items: ["common 0", "common 1", "the"] })
  }

  _ = checked(world)
}

test "the random worlds reach contests, late rounds, every reason for stopping and every verdict" {
  var stops = Set<Stop>(), verdicts = Set<Verdict>(), contests = 0, late_additions = 0
  for seed in 0..300 {
    world = random_world(u64(seed), :small)
    expansion = checked(world)
    contests += expansion.contested.size
    for outcome in expansion.categories {
      stops.add(outcome.stop)
      late_additions += outcome.additions.count(addition => addition.round >= 3)
      for item in world.items() + ["no such item"] {
        verdicts.add(match expansion.why_not(outcome.name, item).verdict {
          :held(_) => :held([])
          :outvoted(_) => :outvoted([])
          other => other
        })
      }
    }
  }

  expect stops == Set.of(Stop.all) and contests >= 50 and late_additions >= 50
  expect verdicts.size == 11
}
