// Makes small random corpora and requests, in which categories overlap and often collide.

import kindred { Acceptance, Ban, Category, Context, Corpus, Expansion, Options, Request, expand }
import random

pub data World { contexts: List<Context>, request: Request }

pub fn World.expanded(self) -> Expansion { expand(Corpus.of(@contexts), @request) }

pub fn World.are_rivals(self, a: Str, b: Str) -> Bool {
  a != b and @request.exclusive.any(group => group.has(a) and group.has(b))
}

pub fn World.is_banned(self, category: Str, item: Str) -> Bool {
  @request.bans.any(ban => ban.item == item and (ban.category is none or ban.category == category))
}

pub fn World.is_finished(self, name: Str) -> Bool { @request.finished.has(name) }

pub fn World.has_seed(self, name: Str, item: Str) -> Bool {
  @request.categories.any(category => category.name == name and category.seeds.has(item))
}

// A category's accepted items, in order of name. Accepting its own seed changes nothing.
pub fn World.accepted(self, name: Str) -> List<Text> {
  own = @request.acceptances.filter(
    each => each.category == name and not @has_seed(name, each.item)
  )
  Set.of(own.map(each => copy each.item)).keys().sorted()
}

// What a category has before the first round, in order of name.
pub fn World.first_members(self, name: Str) -> List<Text> {
  category =
    @request.categories.first_where(each => each.name == name) else panic("no such category")
  Set.of(category.seeds + @accepted(name)).keys().sorted()
}

pub fn World.items(self) -> List<Text> {
  Set.of(@contexts.flat_map(each => copy each.items)).keys().sorted()
}

pub fn World.names(self) -> List<Text> { @request.categories.map(category => category.name) }

pub fn World.lists(self, context: Str, item: Str) -> Bool {
  @contexts.any(each => each.name == context and each.items.has(item))
}

pub fn World.length_of(self, context: Str) -> Size {
  Set.of(@contexts.filter(each => each.name == context).flat_map(each => copy each.items)).size
}

// A small world has up to 4 categories, 3 groups and 5 bans. A wide one has 5 to 12 categories, and
// up to 12 groups and 60 bans. A long one is a small one that also has a few long lists.
pub type Shape = small | wide | long

// The items stand in a ring, and most of a context's items come from one stretch of it. A few
// common items turn up anywhere, which makes for contests. The request is always valid, since each
// category draws its seeds from three items of its own, and isn't banned from those that it drew.
pub fn random_world(seed: u64, shape: Shape) -> World {
  var rng = random.new(seed), world = World { contexts: [], request: Request { categories: [] } }
  category_count = if shape is :wide { 5 + rng.below(8) } else { 1 + rng.below(4) }
  item_count = category_count * (4 + rng.below(3))
  stride = item_count / category_count
  for _ in 0..rng.below(item_count * 4) {
    start = rng.below(item_count)
    var items = List.filled_by(rng.below(7), _ => {
      "item {(start + rng.below(if rng.below(8) == 0 { item_count } else { 6 })) % item_count}"
    })

    if rng.below(2) == 0 { items.push("common {rng.below(3)}") }
    world.contexts.push(Context { name: "context {rng.below(200)}", items })
  }

  for at in 0..category_count {
    name = "category {at}"
    seeds = List.filled_by(1 + rng.below(3), _ => "item {at * stride + rng.below(3)}")
    for item in seeds {
      world.contexts.push(Context { name: "only {item}", items: [item] })
    }

    world.request.categories.push(Category { name, seeds })

    item = "item {rng.below(item_count)}"
    if rng.below(3) == 0 and not seeds.has(item) {
      world.request.bans.push(Ban { item, category: name })
    }
  }

  if rng.below(4) == 0 { world.request.bans.push(Ban { item: "item 3" }) }

  names = world.request.categories.map(category => category.name)
  world.request.exclusive =
    List.filled_by(1 + rng.below(3), _ => names.filter(_ => rng.below(3) > 0))
  if rng.below(3) > 0 { world.request.options = random_options(edit rng) }
  if shape is :wide { widen(edit world.request, item_count, edit rng) }
  if shape is :long { lengthen(edit world, edit rng) }
  if rng.below(3) == 0 { accept_some(edit world, edit rng) }
  if rng.below(4) == 0 {
    world.request.finished = names.filter(_ => rng.below(2) == 0)
  }

  world
}

// Accepts any items that the request allows, which now and then are repeats or a category's seeds.
fn accept_some(edit world: World, edit rng: random.Rng) {
  (names, items) = (world.names(), world.items())
  for _ in 0..=rng.below(3 * names.size) {
    (category, item) = (names[rng.below(names.size)], items[rng.below(items.size)])
    is_taken =
      names.any(other => world.are_rivals(category, other) and world.first_members(other).has(item))
    if not is_taken and not world.is_banned(category, item) {
      world.request.acceptances.push(Acceptance { item, category })
    }
  }
}

// Adds lists that are ten times as long as some others, or just longer. They're filled up with
// words, of which two lists may share a few.
fn lengthen(edit world: World, edit rng: random.Rng) {
  known = world.items()
  for list in 0..2 + rng.below(3) {
    length = 10 * (2 + rng.below(3)) + rng.below(2)
    own = known.filter(_ => rng.below(3) == 0).first_items(length - 2)
    filler = List.filled_by(length - own.size, at => "word {list * 20 + at}")
    world.contexts.push(Context { name: "long {list}", items: own + filler })
  }
}

// Adds small groups, each of which is likely to make new rivals, and bans on anything but seeds.
fn widen(edit request: Request, item_count: Int, edit rng: random.Rng) {
  names = request.categories.map(category => category.name)
  for _ in 0..rng.below(10) {
    at = rng.below(names.size - 1)
    request.exclusive.push([names[at], names[at + 1]])
  }

  for _ in 0..rng.below(48) {
    item = "item {rng.below(item_count)}"
    if request.categories.any(category => category.seeds.has(item)) { continue }
    request.bans.push(Ban {
      item,
      category: if rng.below(8) == 0 { none } else { rng.choice(names) },
    })
  }
}

fn random_options(edit rng: random.Rng) -> Options {
  Options {
    min_support: 2 + rng.below(4) / 3,
    min_members: 1 + rng.below(3),
    strictness: [0, 0, 20, 40, 100][rng.below(5)],
    winning_ratio: if rng.below(4) == 0 { none } else { 2 + rng.below(2) },
    growth_percent: [1, 50, 300][rng.below(3)],
    max_additions: if rng.below(4) == 0 { rng.below(4) } else { none },
    max_rounds: if rng.below(4) == 0 { rng.below(4) } else { none },
  }
}
