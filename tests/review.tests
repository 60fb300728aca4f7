// Examples of a review: asking what was left out, and then accepting and rejecting items.

import kindred {
  Acceptance, Ban, Category, Clash, Context, Corpus, Expansion, Link, Options, Request, Seed,
  expand,
}

fn words(text: Str) -> List<Text> { text.words().map(word => copy word) }

fn corpus() -> Corpus {
  Corpus.of([
    Context { name: "coins", items: words("copper zinc nickel gold") },
    Context { name: "alloys", items: words("copper tin nickel iron gold") },
    Context { name: "cans", items: words("zinc tin iron") },
    Context { name: "solder", items: words("copper tin lead") },
    Context { name: "bullion", items: words("gold nickel silver") },
    Context { name: "bars", items: words("gold silver iron") },
    Context { name: "flags", items: words("red blue green gold") },
    Context { name: "crayons", items: words("red blue green gold copper") },
  ])
}

fn rivals(metals: Str = "copper zinc tin") -> Request {
  Request {
    categories: [
      Category { name: "metals", seeds: words(metals) },
      Category { name: "colors", seeds: words("red blue") },
    ],
    exclusive: [words("metals colors")],
  }
}

fn into(category: Str, items: Str) -> List<Acceptance> {
  words(items).map(item => Acceptance { item, category })
}

// Returns each category's accepted items, its additions with their rounds, and why it stopped. Then
// come any contests.
fn summary(expansion: Expansion) -> List<Text> {
  outcomes = expansion.categories.map(outcome => {
    accepted = outcome.accepted.map(item => "{item} accepted, ")
    additions = outcome.additions.map(addition => "{addition.item} {addition.round}, ")
    "{outcome.name}: {accepted.join("")}{additions.join("")}{outcome.stop.name}"
  })

  outcomes + expansion.contested.map(contest => "set aside: {contest.item}")
}

fn expect_fresh(expansion: Expansion, request: Request) {
  fresh = expand(corpus(), request)
  expect expansion.request == request
  expect expansion.categories == fresh.categories and expansion.contested == fresh.contested
}

test "an accepted item settles a contest, changes other additions and may end a trace" {
  expect summary(expand(corpus(), rivals()))
    == ["metals: iron 1, nickel 1, rivals", "colors: green 1, rivals", "set aside: gold"]

  expansion = expand(corpus(), rivals()).accept("metals", "gold")
  expect_fresh(expansion, Request { ..rivals(), acceptances: into("metals", "gold") })
  expect summary(expansion) == [
    "metals: gold accepted, iron 1, nickel 1, silver 2, too_little_support",
    "colors: too_little_support",
  ]

  expect expansion.categories[0].additions[..2].all(addition => addition.score == 0.5625)
  expect expansion.trace("metals", "silver")
    == [Link { item: "silver", round: 2, context: "bars", via: "gold" }]
  expect expansion.trace("metals", "gold") == []
}

test "an accepted item doesn't count toward max_additions" {
  options = Options { max_additions: 1 }
  expansion = expand(corpus(), Request { ..rivals(), acceptances: into("metals", "lead"), options })
  expect summary(expansion)[0] == "metals: lead accepted, iron 1, addition_limit"
}

test "an expansion's request leaves out repeated acceptances, and those of a category's own seeds" {
  request = Request { ..rivals(), acceptances: into("metals", "lead tin iron lead") }
  expansion = expand(corpus(), request)
  expect expansion.request == Request { ..rivals(), acceptances: into("metals", "lead iron") }
  expect expansion.categories[0].accepted == ["iron", "lead"]
}

test "a category still needs a seed of its own" {
  request = Request { ..rivals(metals: ""), acceptances: into("metals", "tin") }
  expect expand(corpus(), request) fails :no_seeds("metals")
}

test "a later decision overrules an earlier one" {
  as_color = expand(corpus(), rivals()).accept("metals", "gold").accept("colors", "gold")
  expect summary(as_color)[0] == "metals: iron 1, nickel 1, rivals"
  expect as_color.categories[1].accepted == ["gold"] and as_color.categories[1].items() == ["green"]

  rejected = as_color.reject("colors", "gold")
  expect_fresh(rejected, Request { ..rivals(), bans: [Ban { item: "gold", category: "colors" }] })
  expect rejected.categories[0].additions.map(each => "{each.item} {each.round}")
    == ["iron 1", "nickel 1", "gold 2", "silver 3"]

  expect_fresh(rejected.accept("colors", "gold"), as_color.request)
  expect as_color.request == Request { ..rivals(), acceptances: into("colors", "gold") }
}

test "categories that aren't rivals may accept the same item, and a ban from all takes both back" {
  apart = Request { ..rivals(), exclusive: [] }
  both = expand(corpus(), apart).accept("metals", "gold").accept("colors", "gold")
  expect both.categories.map(outcome => copy outcome.accepted) == [["gold"], ["gold"]]
  expect both.reject("metals", "gold").request.acceptances == into("colors", "gold")
  expect_fresh(both.with_bans([Ban { item: "gold" }]), Request {
    ..apart,
    bans: [Ban { item: "gold" }],
  })
}

test "accepting a category's own seed, or an item that it has accepted, changes nothing" {
  expansion = expand(corpus(), Request { ..rivals(), acceptances: into("metals", "lead gold") })
  expect_fresh(expansion.accept("metals", each("tin", "lead")), expansion.request)
}

test "one call can make many decisions" {
  expansion = expand(corpus(), rivals())
    .with_decisions(into("metals", "tin lead iron"), [Ban { item: "nickel", category: "metals" }])
  expect summary(expansion) == [
    "metals: iron accepted, lead accepted, rivals",
    "colors: green 1, rivals",
    "set aside: gold",
  ]
  expect expansion.reject("metals", "tin") fails :banned_seed(Seed {
    category: "metals",
    item: "tin",
  })
}

test "a decision that can't stand is refused" {
  expansion = expand(corpus(), rivals())
  lead = Acceptance { item: "lead", category: "metals" }
  expect expansion.accept("fruit", "lead") fails :unknown_category("fruit")
  expect expansion.accept("metals", "Gold") fails :accepted_unknown(Acceptance {
    item: "Gold",
    category: "metals",
  })

  expect expansion.accept("metals", "red") fails :accepted_rivals_seed(Clash {
    item: "red",
    category: "metals",
    rival: "colors",
  })

  without_lead = expansion.with_bans([Ban { item: "lead" }])
  expect without_lead.accept("metals", "lead") fails :accepted_and_banned_from_all(Acceptance {
    item: "lead",
    category: "metals",
  })

  expect expansion.with_decisions(
    [lead],
    [Ban { item: "lead", category: "metals" }],
  ) fails :accepted_and_banned(Acceptance { item: "lead", category: "metals" })
  expect expansion.with_decisions(
    into("metals", "gold") + into("colors", "gold"),
    [],
  ) fails :accepted_by_rivals(Clash { item: "gold", category: "metals", rival: "colors" })
  expect expansion.reject("metals", "tin") fails :banned_seed(Seed {
    category: "metals",
    item: "tin",
  })
}
