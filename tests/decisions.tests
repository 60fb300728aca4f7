// Examples of rejecting and accepting items. series.tests has random series of decisions.

import kindred { Acceptance, Ban, Clash, Link, Options, Request, Seed }
import tasks
import /samples { metals, vocabulary, words }
import ./examples {
  added, eight_lists, expect_fresh, grow, into, misses, rivals, run, share, summary,
}

test "rejecting an addition takes away what rested on it, as a ban would have" {
  rejected = run(vocabulary, metals()).reject("metals", "gold")
  banned = run(vocabulary, Request { ..metals(), bans: [Ban { item: "gold", category: "metals" }] })
  expect rejected.categories == banned.categories and rejected.request == banned.request
  expect rejected.trace("metals", each("gold", "platinum", "palladium")) is none
}

test "rejecting a contested item from one side gives it to the other" {
  expansion = run(vocabulary, rivals(colors: "red blue green")).reject("colors", "gold")
  expect expansion.category("metals").items().has("gold")
  expect expansion.contested.map(contest => copy contest.item) == ["silver"]
}

test "rejections add up, even of an item that an earlier one took away" {
  first = run(vocabulary, metals())
  one_by_one = first.reject("metals", "gold").reject("metals", "platinum")
  together = first.with_bans([Ban { item: "platinum" }, Ban { item: "gold" }])
  expect one_by_one.categories == together.categories and one_by_one.request.bans.size == 2
}

test "tasks that share an expansion each get their own rejection" {
  expansion = run(vocabulary, rivals(colors: "red blue green"))
  items = words("gold iron lead nickel")
  expect tasks.map(items, item => added(expansion.reject("metals", item)))
    == items.map(item => added(expansion.reject("metals", item)))
}

test "tasks that share an expansion each get their own acceptance" {
  expansion = run(vocabulary, rivals(colors: "red blue green"))
  items = words("gold silver bronze brass")
  expect tasks.map(items, item => expansion.accept("metals", item).categories)
    == items.map(item => expansion.accept("metals", item).categories)
}

test "a seed can't be rejected, and nor can an item of an unknown category" {
  expansion = run(vocabulary, metals())
  expect expansion.reject("metals", "tin") fails :banned_seed(Seed {
    category: "metals",
    item: "tin",
  })

  expect expansion.reject("medals", "gold") fails :unknown_category("medals")
}

test "a misspelled item can be rejected, to no effect, but can't be accepted" {
  expansion = grow(eight_lists(), rivals())
  rejected = expansion.reject("metals", "Nickel")
  expect rejected.request.bans == [Ban { item: "Nickel", category: "metals" }]
  expect summary(rejected)
    == ["metals: iron 1, nickel 1, rivals", "colors: green 1, rivals", "set aside: gold 1"]
  expect expansion.accept("metals", "Nickel") fails :accepted_unknown(Acceptance {
    item: "Nickel",
    category: "metals",
  })
}

test "an accepted item settles a contest, changes other additions and may end a trace" {
  expect summary(grow(eight_lists(), rivals()))
    == ["metals: iron 1, nickel 1, rivals", "colors: green 1, rivals", "set aside: gold 1"]

  expansion = grow(eight_lists(), rivals()).accept("metals", "gold")
  expect_fresh(expansion, eight_lists(), Request {
    ..rivals(),
    acceptances: into("metals", "gold"),
  })

  expect summary(expansion) == [
    "metals: gold accepted, iron 1, nickel 1, silver 2, too_little_support",
    "colors: too_little_support",
  ]

  expect expansion.categories[0].additions[..2].all(addition => addition.score == 0.5625)
  expect expansion.trace("metals", "silver")
    == [Link { item: "silver", round: 2, context: "bars", via: "gold" }]
  expect expansion.trace("metals", "gold") == []
  expect misses(expansion, "colors") == [("green", (:too_little_support, share(7, 18), "flags"))]
}

test "an accepted item doesn't count toward max_additions" {
  options = Options { max_additions: 1 }
  expansion =
    grow(eight_lists(), Request { ..rivals(), acceptances: into("metals", "lead"), options })
  expect summary(expansion)[0] == "metals: lead accepted, iron 1, addition_limit"
}

test "an expansion's request leaves out repeated acceptances, and those of a category's own seeds" {
  request = Request { ..rivals(), acceptances: into("metals", "lead tin iron lead") }
  expansion = grow(eight_lists(), request)
  expect expansion.request == Request { ..rivals(), acceptances: into("metals", "lead iron") }
  expect expansion.categories[0].accepted == ["iron", "lead"]
}

test "a category still needs a seed of its own" {
  request = Request { ..rivals(metals: ""), acceptances: into("metals", "tin") }
  expect grow(eight_lists(), request) fails :no_seeds("metals")
}

test "a later decision overrules an earlier one" {
  as_color = grow(eight_lists(), rivals()).accept("metals", "gold").accept("colors", "gold")
  expect summary(as_color)[0] == "metals: iron 1, nickel 1, rivals"
  expect as_color.categories[1].accepted == ["gold"] and as_color.categories[1].items() == ["green"]

  rejected = as_color.reject("colors", "gold")
  expect_fresh(rejected, eight_lists(), Request {
    ..rivals(),
    bans: [Ban { item: "gold", category: "colors" }],
  })

  expect rejected.categories[0].additions.map(each => "{each.item} {each.round}")
    == ["iron 1", "nickel 1", "gold 2", "silver 3"]
  expect rejected.why_not("colors", "gold").verdict == :banned

  expect_fresh(rejected.accept("colors", "gold"), eight_lists(), as_color.request)
  expect as_color.request == Request { ..rivals(), acceptances: into("colors", "gold") }
}

test "categories that aren't rivals may accept the same item, and a ban from all takes both back" {
  apart = Request { ..rivals(), exclusive: [] }
  both = grow(eight_lists(), apart).accept("metals", "gold").accept("colors", "gold")
  expect both.categories.map(outcome => copy outcome.accepted) == [["gold"], ["gold"]]
  expect both.reject("metals", "gold").request.acceptances == into("colors", "gold")
  expect_fresh(both.with_bans([Ban { item: "gold" }]), eight_lists(), Request {
    ..apart,
    bans: [Ban { item: "gold" }],
  })
}

test "accepting a category's own seed, or an item that it has accepted, changes nothing" {
  expansion = grow(eight_lists(), Request { ..rivals(), acceptances: into("metals", "lead gold") })
  expect_fresh(expansion.accept("metals", each("tin", "lead")), eight_lists(), expansion.request)
}

test "one call can make many decisions" {
  expansion = grow(eight_lists(), rivals())
    .with_decisions(into("metals", "tin lead iron"), [Ban { item: "nickel", category: "metals" }])
  expect summary(expansion) == [
    "metals: iron accepted, lead accepted, rivals",
    "colors: green 1, rivals",
    "set aside: gold 1",
  ]
  expect expansion.reject("metals", "tin") fails :banned_seed(Seed {
    category: "metals",
    item: "tin",
  })
}

test "a decision that can't stand is refused" {
  expansion = grow(eight_lists(), rivals())
  lead = Acceptance { item: "lead", category: "metals" }
  expect expansion.accept("fruit", "lead") fails :unknown_category("fruit")
  expect expansion.accept("metals", "Gold") fails :accepted_unknown(Acceptance {
    item: "Gold",
    category: "metals",
  })

  expect expansion.accept("metals", "red") fails :accepted_rivals_seed(Clash {
    item: "red",
    category: "metals",
    rival: "colors",
  })

  without_lead = expansion.with_bans([Ban { item: "lead" }])
  expect without_lead.accept("metals", "lead") fails :accepted_and_banned_from_all(Acceptance {
    item: "lead",
    category: "metals",
  })

  expect expansion.with_decisions(
    [lead],
    [Ban { item: "lead", category: "metals" }],
  ) fails :accepted_and_banned(Acceptance { item: "lead", category: "metals" })
  expect expansion.with_decisions(
    into("metals", "gold") + into("colors", "gold"),
    [],
  ) fails :accepted_by_rivals(Clash { item: "gold", category: "metals", rival: "colors" })
  expect expansion.reject("metals", "tin") fails :banned_seed(Seed {
    category: "metals",
    item: "tin",
  })
}
