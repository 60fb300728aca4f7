// Examples of finishing a category, deciding while it's finished, and reopening it.

import kindred { Ban, Clash, Options, Request }
import /samples { words }
import ./examples { eight_lists, expect_fresh, grow, into, lists, misses, rivals, share, summary }

test "a category that a request names as finished has just what it was given" {
  request = Request { ..rivals(), finished: ["metals"] }
  expect summary(grow(eight_lists(), request))
    == ["metals: finished", "colors: green 1, rivals", "set aside: gold 1"]
  expect summary(grow(eight_lists(), Request { ..request, acceptances: into("metals", "lead") }))[0]
    == "metals: lead accepted, finished"
  expect grow(eight_lists(), Request { ..rivals(), finished: ["fruit"] }) fails :unknown_category(
    "fruit"
  )
}

test "a finished category still outvotes its rival, and no limit is blamed for what it leaves" {
  contexts = lists(6, "copper zinc gold", label: "m") + lists(2, "red blue gold", label: "c")
  options = each(Options {}, Options { max_additions: 0 }, Options { max_rounds: 0 })
  request = Request { ..rivals(metals: "copper zinc"), finished: ["metals"], options }
  expansion = grow(contexts, request)
  expect summary(expansion) == ["metals: finished", "colors: rivals"]
  expect misses(expansion, "metals") == [("gold", (:finished, share(2, 3), "m0 m1 m2 m3 m4 m5"))]
  expect expansion.why_not("colors", "gold").verdict == :outvoted(["metals"])
}

test "a rival can't accept a finished category's item until it's been rejected from there" {
  request = Request { ..rivals(), acceptances: into("colors", "green"), finished: ["colors"] }
  expansion = grow(eight_lists(), request)
  expect expansion.accept("metals", "green") fails :accepted_by_rivals(Clash {
    item: "green",
    category: "metals",
    rival: "colors",
  })

  bans = [Ban { item: "green", category: "colors" }]
  moved = Request { ..request, acceptances: into("metals", "green"), bans }
  expect_fresh(expansion.with_decisions(into("metals", "green"), bans), eight_lists(), moved)
  expect_fresh(expansion.reject("colors", "green").accept("metals", "green"), eight_lists(), moved)

  // The other way round, the rival isn't finished, and so gives the item up.
  expect_fresh(grow(eight_lists(), moved).accept("colors", "green"), eight_lists(), request)
}

test "a ban from all categories rejects an item from a finished one too" {
  request = Request { ..rivals(), acceptances: into("colors", "green"), finished: ["colors"] }
  expansion = grow(eight_lists(), request).with_bans([Ban { item: "green" }])
  expect summary(expansion)[1] == "colors: finished"
}

test "a finished category keeps an item that a rival's acceptance would have cost it" {
  finished = grow(eight_lists(), rivals()).finish("colors")
  expect_fresh(finished, eight_lists(), Request {
    ..rivals(),
    acceptances: into("colors", "green"),
    finished: ["colors"],
  })

  expect summary(finished)
    == ["metals: iron 1, nickel 1, rivals", "colors: green accepted, finished", "set aside: gold 1"]
  expect summary(finished.accept("metals", "gold")) == [
    "metals: gold accepted, iron 1, nickel 1, silver 2, too_little_support",
    "colors: green accepted, finished",
  ]
}

test "a finished category doesn't take an item that a rival lets go, until it's reopened" {
  finished = grow(eight_lists(), rivals()).finish("metals")
  metals = "metals: iron accepted, nickel accepted, finished"
  expect summary(finished) == [metals, "colors: green 1, rivals", "set aside: gold 1"]

  rejected = finished.reject("colors", "gold")
  expect summary(rejected)[0] == metals and rejected.contested == []
  expect rejected.why_not("metals", "gold").verdict == :finished
  expect summary(rejected.reopen("metals"))[0]
    == "metals: iron accepted, nickel accepted, gold 1, silver 2, too_little_support"
}

test "accepting and rejecting still work in a finished category, and leave it finished" {
  expansion = grow(eight_lists(), rivals())
    .finish("metals")
    .accept("metals", "lead")
    .reject("metals", "nickel")
  expect summary(expansion) == [
    "metals: iron accepted, lead accepted, finished",
    "colors: green 1, rivals",
    "set aside: gold 1",
  ]

  expect_fresh(expansion, eight_lists(), expansion.request)
}

test "once a category is finished, a rejection leaves what the item led to" {
  expansion = grow(eight_lists(), rivals()).reject("colors", "gold")
  expect expansion.category("metals").items() == words("iron nickel gold silver")
  expect expansion.reject("metals", "gold").category("metals").items() == words("iron nickel")

  finished = expansion.finish("metals").reject("metals", "gold")
  expect summary(finished)[0] == "metals: iron accepted, nickel accepted, silver accepted, finished"
  expect finished.trace("metals", "silver") == []
}

test "finishing and reopening a full category gives it room again" {
  full = grow(eight_lists(), Request { ..rivals(), options: Options { max_additions: 1 } })
  expect full.categories[0].items() == ["iron"]
  expect summary(full.finish("metals"))[0] == "metals: iron accepted, finished"

  reopened = full.finish("metals").reopen("metals")
  expect summary(reopened)[0] == "metals: iron accepted, nickel 1, rivals"
  expect reopened.categories[0].additions[0].score == share(17, 48)
}

test "finishing twice or reopening what's open changes nothing, and the name has to be known" {
  expansion = grow(eight_lists(), rivals())
  finished = expansion.finish("colors")
  expect_fresh(finished.finish("colors"), eight_lists(), finished.request)
  expect_fresh(expansion.reopen("metals"), eight_lists(), rivals())
  expect_fresh(finished.reopen("metals"), eight_lists(), finished.request)
  expect expansion.finish("fruit") fails :unknown_category("fruit")
  expect expansion.reopen("fruit") fails :unknown_category("fruit")
}

test "one call reopens a category that a request named twice" {
  twice = grow(eight_lists(), Request { ..rivals(), finished: words("metals metals") })
  expect_fresh(twice.reopen("metals"), eight_lists(), rivals())
}
