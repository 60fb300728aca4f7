// Examples of a review: asking what was left out, and then accepting and rejecting items.

import kindred {
  Acceptance, Answer, Ban, Category, Clash, Context, Corpus, Evidence, Expansion, Link, Options,
  Request, Seed, Support, Verdict, expand,
}
import /samples { words }
import ./examples { eight_lists, expect_fresh, grow, into, lists, rivals, summary }

// Returns a fraction, rounded down to nine places.
fn share(numerator: Int, denominator: Int) -> F64 {
  F64(numerator * 1_000_000_000 / denominator) / 1_000_000_000.0
}

fn evidence(answer: Answer) -> Evidence { answer.evidence else panic("the answer has no evidence") }

// Returns an answer's verdict, its score and the names of its contexts.
fn gist(answer: Answer) -> (Verdict, F64, Text) {
  contexts = evidence(answer).support.map(each => copy each.context)
  (answer.verdict, evidence(answer).score, contexts.join(" "))
}

test "an item that's unknown, a member or banned gets a verdict and no evidence" {
  expansion = grow(eight_lists(), rivals())
  expect expansion.why_not("metals", "Gold") == Answer { item: "Gold", verdict: :unknown }
  item = each("copper", "iron")
  expect expansion.why_not("metals", item) == Answer { item, verdict: :member }
  expect expansion.why_not("fruit", item) fails :unknown_category("fruit")
  expect expansion.why_not("fruit", "Gold") fails :unknown_category("fruit")

  banned = expansion.with_bans([Ban { item: "Gold" }, Ban { item: "red", category: "metals" }])
  expect banned.why_not("metals", "Gold").verdict == :unknown
  expect banned.why_not("metals", "red") == Answer { item: "red", verdict: :banned }
}

test "any other item gets a score, the bar and the picked contexts that list it" {
  expansion = grow(eight_lists(), rivals())
  expect expansion.why_not("metals", "green") == Answer {
    item: "green",
    verdict: :held(["colors"]),
    evidence: Evidence { score: share(1, 12), bar: 0.24, support: [] },
  }

  expect gist(expansion.why_not("metals", "silver")) == (:too_little_support, share(1, 3), "")

  support = [Support { context: "crayons", specificity: 0.75, via: "blue" }]
  expect expansion.why_not("colors", "copper") == Answer {
    item: "copper",
    verdict: :held(["metals"]),
    evidence: Evidence { score: 0.15, bar: share(7, 30), support },
  }
}

test "a category that's full still outvotes its rival" {
  contexts = lists(6, "copper zinc gold", label: "m") + lists(2, "red blue gold", label: "c")
  request = Request { ..rivals(metals: "copper zinc"), options: Options { max_additions: 0 } }
  expansion = grow(contexts, request)
  expect gist(expansion.why_not("metals", "gold")) == (:full, share(2, 3), "m0 m1 m2 m3 m4 m5")

  lost = expansion.why_not("colors", "gold")
  expect gist(lost) == (:outvoted(["metals"]), share(2, 9), "c0 c1") and evidence(lost).bar == 0.2
}

test "a verdict names all of the rivals that outvote or hold, in order of name" {
  contexts = lists(6, "cup vase gold", label: "p")
    + lists(6, "copper zinc gold", label: "m")
    + lists(2, "red blue gold", label: "c")
  request = Request {
    categories: [Category { name: "prizes", seeds: words("cup vase") }]
      + rivals(metals: "copper zinc").categories,
    exclusive: [words("prizes colors"), words("metals colors")],
    options: Options { strictness: 0 },
  }

  held = grow(contexts, request)
  expect held.why_not("colors", "gold").verdict == :held(["metals", "prizes"])
  early = grow(contexts, Request { ..request, options: Options { strictness: 0, max_rounds: 0 } })

  expect early.why_not("colors", "gold").verdict == :outvoted(["metals", "prizes"])
}

test "a bid that was about to be contested still stands" {
  contexts = lists(2, "copper zinc gold", label: "m") + lists(2, "red blue gold", label: "c")
  for (options, verdict) in [
    (Options { max_rounds: 0 }, Verdict.out_of_rounds),
    (Options { max_rounds: 0, max_additions: 0 }, Verdict.full),
    (Options { max_rounds: 1, max_additions: 0 }, Verdict.set_aside),
  ] {
    expansion = grow(contexts, Request { ..rivals(metals: "copper zinc"), options })
    expect expansion.why_not("metals", "gold").verdict == verdict
    expect expansion.categories[0].stop == :rivals
  }
}

// Returns each of a category's near misses, with the gist of its answer.
fn misses(expansion: Expansion, category: Str) -> List<(Text, (Verdict, F64, Text))> {
  expansion.near_misses(category, 10).map(answer => (copy answer.item, gist(answer)))
}

test "the near misses have the best score first, and there are as many as were asked for" {
  expansion = grow(eight_lists(), rivals())
  expect misses(expansion, "metals") == [
    ("lead", (:too_little_support, 0.5, "solder")),
    ("gold", (:set_aside, share(13, 28), "alloys coins")),
  ]

  expect evidence(expansion.near_misses("metals", 10)[1]).support
    == words("alloys coins").map(context => Support { context, specificity: 1.0, via: "copper" })
  expect expansion.near_misses("metals", 1) == [expansion.why_not("metals", "lead")]
  expect expansion.near_misses("metals", 0) == []
  expect misses(expansion, "colors") == [("gold", (:set_aside, 0.25, "flags crayons"))]
  expect expansion.near_misses("fruit", each(0, 10)) fails :unknown_category("fruit")
}

test "the near misses include what a limit kept out" {
  acceptances = into("metals", "lead")
  full =
    grow(eight_lists(), Request { ..rivals(), acceptances, options: Options { max_additions: 1 } })
  expect full.near_misses("metals", 10)
      .map(each => (copy each.item, each.verdict, evidence(each).score))
    == [("nickel", :full, share(17, 48)), ("gold", :set_aside, share(13, 42))]

  early = grow(eight_lists(), Request { ..rivals(), options: Options { max_rounds: 0 } })
  expect early.near_misses("metals", 10)
      .map(each => (copy each.item, each.verdict, evidence(each).score))
    == [
      ("lead", :too_little_support, 0.5),
      ("iron", :out_of_rounds, share(3, 8)),
      ("nickel", :out_of_rounds, share(7, 24)),
      ("gold", :out_of_rounds, share(17, 84)),
    ]
}

test "a word that's everywhere is a near miss for both rivals, as a poor fit" {
  elsewhere = List.filled_by(6, at => Context { name: "other{at}", items: ["etc", "word{at}"] })
  contexts = lists(2, "red blue etc", label: "colors")
    + lists(2, "copper zinc etc", label: "metals")
    + elsewhere
  expansion = grow(contexts, rivals(metals: "copper zinc"))
  name = each("metals", "colors")
  expect misses(expansion, name) == [("etc", (:poor_fit, share(2, 11), "{name}0 {name}1"))]
  expect evidence(expansion.why_not(name, "etc")).bar == 0.2
}

test "each verdict reads as a sentence" {
  verdicts: List<Verdict> = [
    :unknown,
    :member,
    :banned,
    :held(["colors"]),
    :set_aside,
    :too_little_support,
    :poor_fit,
    :outvoted(["colors", "fruit"]),
    :finished,
    :full,
    :out_of_rounds,
  ]

  expect verdicts.map(verdict => "{verdict}") == [
    "It isn't in the corpus.",
    "It's already in the category.",
    "It's banned from the category.",
    `It's held by "colors".`,
    "It was set aside, as the category or a rival contested it.",
    "Too few of the category's picked contexts list it.",
    "Its score is under the category's bar.",
    `The category's bid for it is outvoted by "colors" and "fruit".`,
    "The bid for it stands, but the category is finished.",
    "The bid for it stands, but the category has as many additions as max_additions allows.",
    "The bid for it stands, but max_rounds ended the run.",
  ]
}

test "an accepted item settles a contest, changes other additions and may end a trace" {
  expect summary(grow(eight_lists(), rivals()))
    == ["metals: iron 1, nickel 1, rivals", "colors: green 1, rivals", "set aside: gold 1"]

  expansion = grow(eight_lists(), rivals()).accept("metals", "gold")
  expect_fresh(expansion, eight_lists(), Request {
    ..rivals(),
    acceptances: into("metals", "gold"),
  })

  expect summary(expansion) == [
    "metals: gold accepted, iron 1, nickel 1, silver 2, too_little_support",
    "colors: too_little_support",
  ]

  expect expansion.categories[0].additions[..2].all(addition => addition.score == 0.5625)
  expect expansion.trace("metals", "silver")
    == [Link { item: "silver", round: 2, context: "bars", via: "gold" }]
  expect expansion.trace("metals", "gold") == []
  expect misses(expansion, "colors") == [("green", (:too_little_support, share(7, 18), "flags"))]
}

test "an accepted item doesn't count toward max_additions" {
  options = Options { max_additions: 1 }
  expansion =
    grow(eight_lists(), Request { ..rivals(), acceptances: into("metals", "lead"), options })
  expect summary(expansion)[0] == "metals: lead accepted, iron 1, addition_limit"
}

test "an expansion's request leaves out repeated acceptances, and those of a category's own seeds" {
  request = Request { ..rivals(), acceptances: into("metals", "lead tin iron lead") }
  expansion = grow(eight_lists(), request)
  expect expansion.request == Request { ..rivals(), acceptances: into("metals", "lead iron") }
  expect expansion.categories[0].accepted == ["iron", "lead"]
}

test "a category still needs a seed of its own" {
  request = Request { ..rivals(metals: ""), acceptances: into("metals", "tin") }
  expect grow(eight_lists(), request) fails :no_seeds("metals")
}

test "a later decision overrules an earlier one" {
  as_color = grow(eight_lists(), rivals()).accept("metals", "gold").accept("colors", "gold")
  expect summary(as_color)[0] == "metals: iron 1, nickel 1, rivals"
  expect as_color.categories[1].accepted == ["gold"] and as_color.categories[1].items() == ["green"]

  rejected = as_color.reject("colors", "gold")
  expect_fresh(rejected, eight_lists(), Request {
    ..rivals(),
    bans: [Ban { item: "gold", category: "colors" }],
  })

  expect rejected.categories[0].additions.map(each => "{each.item} {each.round}")
    == ["iron 1", "nickel 1", "gold 2", "silver 3"]
  expect rejected.why_not("colors", "gold").verdict == :banned

  expect_fresh(rejected.accept("colors", "gold"), eight_lists(), as_color.request)
  expect as_color.request == Request { ..rivals(), acceptances: into("colors", "gold") }
}

test "categories that aren't rivals may accept the same item, and a ban from all takes both back" {
  apart = Request { ..rivals(), exclusive: [] }
  both = grow(eight_lists(), apart).accept("metals", "gold").accept("colors", "gold")
  expect both.categories.map(outcome => copy outcome.accepted) == [["gold"], ["gold"]]
  expect both.reject("metals", "gold").request.acceptances == into("colors", "gold")
  expect_fresh(both.with_bans([Ban { item: "gold" }]), eight_lists(), Request {
    ..apart,
    bans: [Ban { item: "gold" }],
  })
}

test "accepting a category's own seed, or an item that it has accepted, changes nothing" {
  expansion = grow(eight_lists(), Request { ..rivals(), acceptances: into("metals", "lead gold") })
  expect_fresh(expansion.accept("metals", each("tin", "lead")), eight_lists(), expansion.request)
}

test "one call can make many decisions" {
  expansion = grow(eight_lists(), rivals())
    .with_decisions(into("metals", "tin lead iron"), [Ban { item: "nickel", category: "metals" }])
  expect summary(expansion) == [
    "metals: iron accepted, lead accepted, rivals",
    "colors: green 1, rivals",
    "set aside: gold 1",
  ]
  expect expansion.reject("metals", "tin") fails :banned_seed(Seed {
    category: "metals",
    item: "tin",
  })
}

test "a decision that can't stand is refused" {
  expansion = grow(eight_lists(), rivals())
  lead = Acceptance { item: "lead", category: "metals" }
  expect expansion.accept("fruit", "lead") fails :unknown_category("fruit")
  expect expansion.accept("metals", "Gold") fails :accepted_unknown(Acceptance {
    item: "Gold",
    category: "metals",
  })

  expect expansion.accept("metals", "red") fails :accepted_rivals_seed(Clash {
    item: "red",
    category: "metals",
    rival: "colors",
  })

  without_lead = expansion.with_bans([Ban { item: "lead" }])
  expect without_lead.accept("metals", "lead") fails :accepted_and_banned_from_all(Acceptance {
    item: "lead",
    category: "metals",
  })

  expect expansion.with_decisions(
    [lead],
    [Ban { item: "lead", category: "metals" }],
  ) fails :accepted_and_banned(Acceptance { item: "lead", category: "metals" })
  expect expansion.with_decisions(
    into("metals", "gold") + into("colors", "gold"),
    [],
  ) fails :accepted_by_rivals(Clash { item: "gold", category: "metals", rival: "colors" })
  expect expansion.reject("metals", "tin") fails :banned_seed(Seed {
    category: "metals",
    item: "tin",
  })
}

test "a category that a request names as finished has just what it was given" {
  request = Request { ..rivals(), finished: ["metals"] }
  expect summary(grow(eight_lists(), request))
    == ["metals: finished", "colors: green 1, rivals", "set aside: gold 1"]
  expect summary(grow(eight_lists(), Request { ..request, acceptances: into("metals", "lead") }))[0]
    == "metals: lead accepted, finished"
  expect grow(eight_lists(), Request { ..rivals(), finished: ["fruit"] }) fails :unknown_category(
    "fruit"
  )
}

test "a finished category still outvotes its rival, and no limit is blamed for what it leaves" {
  contexts = lists(6, "copper zinc gold", label: "m") + lists(2, "red blue gold", label: "c")
  options = each(Options {}, Options { max_additions: 0 }, Options { max_rounds: 0 })
  request = Request { ..rivals(metals: "copper zinc"), finished: ["metals"], options }
  expansion = grow(contexts, request)
  expect summary(expansion) == ["metals: finished", "colors: rivals"]
  expect misses(expansion, "metals") == [("gold", (:finished, share(2, 3), "m0 m1 m2 m3 m4 m5"))]
  expect expansion.why_not("colors", "gold").verdict == :outvoted(["metals"])
}

test "a rival can't accept a finished category's item until it's been rejected from there" {
  request = Request { ..rivals(), acceptances: into("colors", "green"), finished: ["colors"] }
  expansion = grow(eight_lists(), request)
  expect expansion.accept("metals", "green") fails :accepted_by_rivals(Clash {
    item: "green",
    category: "metals",
    rival: "colors",
  })

  bans = [Ban { item: "green", category: "colors" }]
  moved = Request { ..request, acceptances: into("metals", "green"), bans }
  expect_fresh(expansion.with_decisions(into("metals", "green"), bans), eight_lists(), moved)
  expect_fresh(expansion.reject("colors", "green").accept("metals", "green"), eight_lists(), moved)

  // The other way round, the rival isn't finished, and so gives the item up.
  expect_fresh(grow(eight_lists(), moved).accept("colors", "green"), eight_lists(), request)
}

test "a ban from all categories rejects an item from a finished one too" {
  request = Request { ..rivals(), acceptances: into("colors", "green"), finished: ["colors"] }
  expansion = grow(eight_lists(), request).with_bans([Ban { item: "green" }])
  expect summary(expansion)[1] == "colors: finished"
}

test "a finished category keeps an item that a rival's acceptance would have cost it" {
  finished = grow(eight_lists(), rivals()).finish("colors")
  expect_fresh(finished, eight_lists(), Request {
    ..rivals(),
    acceptances: into("colors", "green"),
    finished: ["colors"],
  })

  expect summary(finished)
    == ["metals: iron 1, nickel 1, rivals", "colors: green accepted, finished", "set aside: gold 1"]
  expect summary(finished.accept("metals", "gold")) == [
    "metals: gold accepted, iron 1, nickel 1, silver 2, too_little_support",
    "colors: green accepted, finished",
  ]
}

test "a finished category doesn't take an item that a rival lets go, until it's reopened" {
  finished = grow(eight_lists(), rivals()).finish("metals")
  metals = "metals: iron accepted, nickel accepted, finished"
  expect summary(finished) == [metals, "colors: green 1, rivals", "set aside: gold 1"]

  rejected = finished.reject("colors", "gold")
  expect summary(rejected)[0] == metals and rejected.contested == []
  expect rejected.why_not("metals", "gold").verdict == :finished
  expect summary(rejected.reopen("metals"))[0]
    == "metals: iron accepted, nickel accepted, gold 1, silver 2, too_little_support"
}

test "accepting and rejecting still work in a finished category, and leave it finished" {
  expansion = grow(eight_lists(), rivals())
    .finish("metals")
    .accept("metals", "lead")
    .reject("metals", "nickel")
  expect summary(expansion) == [
    "metals: iron accepted, lead accepted, finished",
    "colors: green 1, rivals",
    "set aside: gold 1",
  ]

  expect_fresh(expansion, eight_lists(), expansion.request)
}

test "finishing and reopening a full category gives it room again" {
  full = grow(eight_lists(), Request { ..rivals(), options: Options { max_additions: 1 } })
  expect full.categories[0].items() == ["iron"]
  expect summary(full.finish("metals"))[0] == "metals: iron accepted, finished"

  reopened = full.finish("metals").reopen("metals")
  expect summary(reopened)[0] == "metals: iron accepted, nickel 1, rivals"
  expect reopened.categories[0].additions[0].score == share(17, 48)
}

test "finishing twice or reopening what's open changes nothing, and the name has to be known" {
  expansion = grow(eight_lists(), rivals())
  finished = expansion.finish("colors")
  expect_fresh(finished.finish("colors"), eight_lists(), finished.request)
  expect_fresh(expansion.reopen("metals"), eight_lists(), rivals())
  expect_fresh(finished.reopen("metals"), eight_lists(), finished.request)
  expect expansion.finish("fruit") fails :unknown_category("fruit")
  expect expansion.reopen("fruit") fails :unknown_category("fruit")
}

test "one call reopens a category that a request named twice" {
  twice = grow(eight_lists(), Request { ..rivals(), finished: words("metals metals") })
  expect_fresh(twice.reopen("metals"), eight_lists(), rivals())
}
