// Examples of a review: asking what was left out, and then accepting and rejecting items.

import kindred { Acceptance, Category, Context, Corpus, Expansion, Link, Options, Request, expand }

fn words(text: Str) -> List<Text> { text.words().map(word => copy word) }

fn corpus() -> Corpus {
  Corpus.of([
    Context { name: "coins", items: words("copper zinc nickel gold") },
    Context { name: "alloys", items: words("copper tin nickel iron gold") },
    Context { name: "cans", items: words("zinc tin iron") },
    Context { name: "solder", items: words("copper tin lead") },
    Context { name: "bullion", items: words("gold nickel silver") },
    Context { name: "bars", items: words("gold silver iron") },
    Context { name: "flags", items: words("red blue green gold") },
    Context { name: "crayons", items: words("red blue green gold copper") },
  ])
}

fn rivals(metals: Str = "copper zinc tin") -> Request {
  Request {
    categories: [
      Category { name: "metals", seeds: words(metals) },
      Category { name: "colors", seeds: words("red blue") },
    ],
    exclusive: [words("metals colors")],
  }
}

fn into(category: Str, items: Str) -> List<Acceptance> {
  words(items).map(item => Acceptance { item, category })
}

// Returns each category's accepted items, its additions with their rounds, and why it stopped. Then
// come any contests.
fn summary(expansion: Expansion) -> List<Text> {
  outcomes = expansion.categories.map(outcome => {
    accepted = outcome.accepted.map(item => "{item} accepted, ")
    additions = outcome.additions.map(addition => "{addition.item} {addition.round}, ")
    "{outcome.name}: {accepted.join("")}{additions.join("")}{outcome.stop.name}"
  })

  outcomes + expansion.contested.map(contest => "set aside: {contest.item}")
}

test "an accepted item settles a contest, changes other additions and may end a trace" {
  expect summary(expand(corpus(), rivals()))
    == ["metals: iron 1, nickel 1, rivals", "colors: green 1, rivals", "set aside: gold"]

  expansion = expand(corpus(), Request { ..rivals(), acceptances: into("metals", "gold") })
  expect summary(expansion) == [
    "metals: gold accepted, iron 1, nickel 1, silver 2, too_little_support",
    "colors: too_little_support",
  ]

  expect expansion.categories[0].additions[..2].all(addition => addition.score == 0.5625)
  expect expansion.trace("metals", "silver")
    == [Link { item: "silver", round: 2, context: "bars", via: "gold" }]
  expect expansion.trace("metals", "gold") == []
}

test "an accepted item doesn't count toward max_additions" {
  options = Options { max_additions: 1 }
  expansion = expand(corpus(), Request { ..rivals(), acceptances: into("metals", "lead"), options })
  expect summary(expansion)[0] == "metals: lead accepted, iron 1, addition_limit"
}

test "an expansion's request leaves out repeated acceptances, and those of a category's own seeds" {
  request = Request { ..rivals(), acceptances: into("metals", "lead tin iron lead") }
  expansion = expand(corpus(), request)
  expect expansion.request == Request { ..rivals(), acceptances: into("metals", "lead iron") }
  expect expansion.categories[0].accepted == ["iron", "lead"]
}

test "a category still needs a seed of its own" {
  request = Request { ..rivals(metals: ""), acceptances: into("metals", "tin") }
  expect expand(corpus(), request) fails :no_seeds("metals")
}
