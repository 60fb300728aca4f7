// Examples of making a corpus, growing categories and reading what comes back. tests/ has those of
// rivals, small categories, reviewing, deciding and finishing, and the checks on random corpora.

import ./samples { category, metals, vocabulary, words }
import ./tests/examples { added, grow, lists, rivals, run, summary }

test "lists and pairs make the same corpus, whatever their order and repeats" {
  from_lists = Corpus.of([
    Context { name: "ores", items: ["tin", "iron", "tin"] },
    Context { name: "coins", items: ["zinc", "tin"] },
    Context { name: "ores", items: ["lead"] },
  ])

  from_pairs = Corpus.of_pairs([
    ("tin", "coins"),
    ("lead", "ores"),
    ("zinc", "coins"),
    ("iron", "ores"),
    ("tin", "ores"),
  ])

  expect from_lists.incidence == from_pairs.incidence
  expect from_lists.has_item("lead") and not from_lists.has_item("Lead")
}

test "lists with the same name are merged, which can change what's added" {
  (first, second) = (words("copper zinc iron"), words("red green gold"))
  others = lists(1, "copper zinc iron") + lists(1, "copper zinc green")
  for (second_name, expected) in [
    ("See also", "metals: green 1, iron 2, too_little_support"),
    ("Colors", "metals: iron 1, too_little_support"),
  ] {
    two = [Context { name: "See also", items: first }, Context { name: second_name, items: second }]
    expect summary(grow(two + others, metals("copper zinc"))) == [expected]
  }
}

test "an empty corpus has no items" { expect not Corpus.of([]).has_item("") }

test "copper, zinc and tin grow into the metals, and stop before the colors" {
  expect added(run(vocabulary, metals()))
    == ["lead nickel iron gold silver aluminum chromium titanium cobalt mercury palladium platinum"]
}

test "with no bar, the metals drift into the colors unless those are their rivals" {
  options = Options { strictness: 0 }
  alone = run(vocabulary, Request { ..metals(), options })
  expect alone.categories[0].items().last_items(6) == words("green red blue black white yellow")

  with_rival = run(vocabulary, Request { ..rivals(colors: "red blue green"), options })
  expect with_rival.categories[0].items().sorted().join(" ")
    == "aluminum chromium cobalt iron lead mercury nickel titanium"
}

test "an item that rivals both support is set aside, with each side's contexts" {
  expansion = run(vocabulary, rivals(colors: "red blue green"))
  expect added(expansion)
    == ["lead nickel iron aluminum chromium titanium cobalt mercury", "yellow black white"]
  expect expansion.contested.map(contest => copy contest.item) == ["gold", "silver"]

  sides = expansion.contested[0].contestants.map(side => {
    "{side.category} in round {side.round}: {side.support.map(each => copy each.context).join(", ")}"
  })

  expect sides
    == ["colors in round 1: car paints, crayons", "metals in round 1: coinage, known to the Romans"]
}

test "a second contest over an item is added to the first" {
  // The prizes and the ranks only come to gold in round 2, once they have a third member each.
  // It's in so many other lists that it only reaches a low bar.
  text = """
    a: tin zinc gold
    b: tin zinc gold
    c: red blue gold
    d: red blue gold
    e: cup vase plate
    f: cup vase plate
    g: cup plate gold
    h: vase plate gold
    i: one two top
    j: one two top
    k: one top gold
    l: two top gold
    """

  expansion = run(text, Request {
    categories: [
      category("metals", "tin zinc"),
      category("colors", "red blue"),
      category("prizes", "cup vase"),
      category("ranks", "one two"),
    ],
    exclusive: [words("metals colors"), words("prizes ranks")],
    options: Options { max_rounds: 5, strictness: 20 },
  })

  expect added(expansion) == ["", "", "plate", "top"]
  expect expansion.contested.map(contest => copy contest.item) == ["gold"]
  expect expansion.contested[0].contestants.map(side => "{side.category} {side.round}")
    == ["colors 1", "metals 1", "prizes 2", "ranks 2"]
}

test "a broad context that lists both seeds doesn't shut out the specific ones" {
  lists =
    "cans: tin iron lead\nfoil: tin iron lead\nwire: copper iron lead\npipes: copper iron lead"
  nouns = "tin copper iron lead red blue " + List.filled_by(200, at => "noun{at}").join(" ")
  expect ending("{lists}\nthe _: {nouns}", metals("tin copper")).0 == "iron lead"

  // With a rival, the broad contexts can't even be picked.
  request = Request {
    categories: [category("metals", "tin copper"), category("colors", "red blue")],
    exclusive: [words("metals colors")],
  }

  expect ending("{lists}\nthe _: {nouns}\na _: {nouns}", request).0 == "iron lead"
}

test "categories that aren't exclusive may share an item" {
  text = "a: tin zinc lead gold\nb: tin zinc lead gold\nc: red blue tan gold\nd: red blue tan gold"
  categories = [category("metals", "tin zinc lead"), category("colors", "red blue tan")]
  expansion = run(text, Request { categories })
  expect added(expansion) == ["gold", "gold"] and expansion.contested == []
}

test "an addition has its round, its score and its contexts" {
  expansion = run("cans: tin zinc iron foil lid\nores: tin zinc iron", metals("zinc tin"))
  support = [
    Support { context: "ores", specificity: 1.0, via: "tin" },
    Support { context: "cans", specificity: 0.5, via: "tin" },
  ]

  expect expansion.categories[0].additions
    == [Addition { item: "iron", round: 1, score: 0.5, support }]
}

test "an addition and each side of a contest report all of their contexts, however many" {
  count = each(31, 1000)
  ores = List.filled_by(count, at => "ore {at.zero_pad(4)}")
  paints = List.filled_by(count, at => "paint {at.zero_pad(4)}")
  lines =
    ores.map(name => "{name}: tin zinc iron gold") + paints.map(name => "{name}: red blue gold")
  categories = [category("metals", "tin zinc"), category("colors", "red blue")]
  expansion = run(lines.join("\n"), Request { categories, exclusive: [words("metals colors")] })

  expect added(expansion) == ["iron", ""]
  expect expansion.categories[0].additions[0].support.map(each => copy each.context) == ores
  expect expansion.contested[0].contestants.map(side => side.support.map(each => copy each.context))
    == [paints, ores]
}

test "a category grows by at most its percentage in each round" {
  text = "a: tin zinc c d e f g h i\nb: tin zinc c d e f g h i"
  growth_percent = each(1, 50, Int.max_value())
  outcome =
    run(text, Request { ..metals("tin zinc"), options: Options { growth_percent } }).categories[0]
  expect outcome.items().join(" ") == "c d e f g h i"
  expect outcome.additions.map(addition => "{addition.round}").join("") == match growth_percent {
    1 => "1234567"
    50 => "1223334"
    else => "1111111"
  }
}

// Returns the first category's additions, and why it stopped.
fn ending(text: Str, request: Request) -> (Text, Stop) {
  expansion = run(text, request)
  (added(expansion)[0], expansion.categories[0].stop)
}

test "items whose scores are equal are ranked by name, however their shares add up" {
  // Iron's company is 1/3 + 1/3 + 1/3, and lead's is 1/2 + 1/2 + 0.
  text = """
    a: tin zinc iron a1 a2 a3 a4
    b: tin zinc iron b1 b2 b3 b4
    c: tin zinc iron c1 c2 c3 c4
    d: tin zinc lead d1 d2
    e: tin zinc lead e1 e2
    f: lead pencil
    """

  request = Request { ..metals("tin zinc"), options: Options { max_additions: 1 } }
  expect run(text, request).categories[0].additions.map(each => (copy each.item, each.score))
    == [("iron", 0.25)]
}

test "an item whose score is exactly the bar is admitted" {
  // The bar is 40% of 2/8, and iron's score is (1 + 1 + 1/3 + 1/3 + 1/3) / 30. Both are 0.1.
  text = """
    a: tin zinc iron
    b: tin zinc iron
    c: tin iron c1 c2
    d: tin iron d1 d2
    e: tin iron e1 e2
    f: tin foil
    """

  elsewhere = List.filled_by(24, at => "\nother {at}: iron word{at}").join("")
  expect ending(text + elsewhere, metals("tin zinc")).0 == "iron"
}

test "a category says which step stopped it" {
  request = metals("tin zinc")
  expect ending("a: tin\nb: zinc", request) == ("", :no_specific_contexts)
  expect ending("a: tin zinc iron\nb: tin zinc iron", request) == ("iron", :exhausted)
  expect ending("a: tin zinc iron\nb: tin zinc lead", request) == ("", :too_little_support)

  elsewhere = words("red up pear cat oak").map(item => "\n{item}s: {item} etc").join("")
  expect ending("a: tin zinc etc\nb: tin zinc etc\nc: tin zinc" + elsewhere, request)
    == ("", :poor_fit)
}

test "a category says so when its rivals stop it" {
  categories = [category("metals", "tin zinc"), category("colors", "red blue")]
  request = Request { categories, exclusive: [words("metals colors")] }
  held = "a: tin zinc red\nb: tin zinc red\nc: red blue"
  contested = "a: tin zinc gold\nb: tin zinc gold\nc: red blue gold\nd: red blue gold"
  expect ending(each(held, contested), request) == ("", :rivals)
  expect ending("a: tin zinc red blue iron", request) == ("", :no_specific_contexts)
}

test "a poor fit comes before the rivals as a reason, if it's free to the category" {
  text = "a: tin zinc etc red\nb: tin zinc etc red\nc: red blue\nd: tin zinc"
    + words("up pear cat oak").map(item => "\n{item}s: {item} etc").join("")
  categories = [category("metals", "tin zinc"), category("colors", "red blue")]
  request = Request { categories, exclusive: [words("metals colors")] }
  expect ending(text, request) == ("", :poor_fit)
  expect ending(text, Request { ..request, bans: [Ban { item: "etc" }] }) == ("", :rivals)
}

test "an item that's set aside counts under the rivals, unless they're someone else's" {
  // Gold scores 1/4 for the metals and the colors, and 1/8 for the prizes, whose bar is 1/5.
  text = """
    a: tin zinc gold
    b: tin zinc gold
    c: red blue gold
    d: red blue gold
    e: cup vase gold e1 e2
    f: cup vase gold f1 f2
    g: cup vase
    h: gold leaf
    """

  categories = [
    category("prizes", "cup vase"),
    category("metals", "tin zinc"),
    category("colors", "red blue"),
  ]
  for (group, stop) in [("metals colors prizes", Stop.rivals), ("metals colors", Stop.poor_fit)] {
    expansion = run(text, Request { categories, exclusive: [words(group)] })
    expect expansion.categories[0].stop == stop
    expect expansion.contested[0].contestants.map(side => copy side.category)
      == ["colors", "metals"]
  }
}

test "an item that was under the bar may be added in a later round" {
  text = """
    a: tin zinc iron lead
    b: tin zinc iron lead
    c: tin zinc iron
    d: iron lead
    e: iron lead
    f: iron lead
    """

  request = Request {
    ..metals("tin zinc"),
    options: Options { strictness: 70, growth_percent: 100 },
  }

  expect run(text, request).categories[0].additions.map(each => (copy each.item, each.round))
    == [("iron", 1), ("lead", 2)]
}

test "a limit is the reason only if it kept an item out" {
  text = "a: tin zinc iron lead\nb: tin zinc iron lead"
  for (options, expected) in [
    (Options { max_additions: 0 }, ("", Stop.addition_limit)),
    (Options { max_additions: 1 }, ("iron", Stop.addition_limit)),
    (Options { max_additions: 2 }, ("iron lead", Stop.exhausted)),
    (Options { max_rounds: 0 }, ("", Stop.round_limit)),
    (Options { max_rounds: 1 }, ("iron", Stop.round_limit)),
    (Options { max_rounds: 2 }, ("iron lead", Stop.exhausted)),
  ] {
    expect ending(text, Request { ..metals("tin zinc"), options }) == expected
  }
}

test "max_rounds only looks one round ahead for its reason" {
  // The prizes outvote the colors for gold, and the colors outvote the metals. The colors only
  // stop bidding once the prizes hold it.
  lines = List.filled_by(2, at => "ore {at}: tin zinc lead gold")
    + List.filled_by(6, at => "paint {at}: red blue tan gold")
    + List.filled_by(18, at => "award {at}: cup vase plate gold")
  request = Request {
    categories: [
      category("metals", "tin zinc lead"),
      category("colors", "red blue tan"),
      category("prizes", "cup vase plate"),
    ],
    exclusive: [words("metals colors"), words("colors prizes")],
  }

  for (max_rounds, expected) in [
    (0, ("", Stop.rivals)),
    (1, ("", Stop.round_limit)),
    (2, ("gold", Stop.exhausted)),
  ] {
    options = Options { max_rounds, strictness: 0 }
    expect ending(lines.join("\n"), Request { ..request, options }) == expected
  }
}

test "each reason for stopping has its own description" {
  expect Stop.all.map(stop => "{stop.name}: {stop.description}") == [
    "finished: it was marked as finished",
    "addition_limit: it has as many additions as max_additions allows",
    "round_limit: it was still growing after max_rounds",
    "poor_fit: the items left mostly keep other company",
    "rivals: its rivals hold or dispute the items left",
    "too_little_support: too few of its contexts agree on any item left",
    "exhausted: its most specific contexts list nothing new",
    "no_specific_contexts: no context is specific to it",
  ]
}

test "a category that's full still contests its rival's items" {
  expansion = run(vocabulary, Request {
    ..rivals(colors: "red blue green"),
    options: Options { max_additions: 0 },
  })

  expect expansion.contested.map(contest => copy contest.item) == ["gold", "silver"]
}

test "a request with no categories has no outcomes" {
  expect run(vocabulary, Request { categories: [] }).categories == []
}

test "an addition traces back through earlier rounds to a seed" {
  expansion = run(vocabulary, metals())
  expect expansion.trace("metals", "platinum") == [
    Link { item: "platinum", round: 4, context: "bullion", via: "gold" },
    Link { item: "gold", round: 2, context: "coinage", via: "copper" },
  ]

  expect expansion.trace("metals", "tin") == []
  expect expansion.trace("metals", each("red", "unobtainium")) is none
  expect expansion.trace("medals", "tin") fails :unknown_category("medals")
}

test "a category's outcome can be looked up by its name" {
  expansion = run(vocabulary, rivals(colors: "red blue green"))
  expect expansion.category("colors").items() == words("yellow black white")
  expect expansion.category("colours") fails :unknown_category("colours")
}
