// Examples of asking what a category left out, and why.

import kindred { Answer, Ban, Category, Context, Evidence, Options, Request, Support, Verdict }
import /samples { words }
import ./examples { eight_lists, evidence, gist, grow, into, lists, misses, rivals, share }

test "an item that's unknown, a member or banned gets a verdict and no evidence" {
  expansion = grow(eight_lists(), rivals())
  expect expansion.why_not("metals", "Gold") == Answer { item: "Gold", verdict: :unknown }
  item = each("copper", "iron")
  expect expansion.why_not("metals", item) == Answer { item, verdict: :member }
  expect expansion.why_not("fruit", item) fails :unknown_category("fruit")
  expect expansion.why_not("fruit", "Gold") fails :unknown_category("fruit")

  banned = expansion.with_bans([Ban { item: "Gold" }, Ban { item: "red", category: "metals" }])
  expect banned.why_not("metals", "Gold").verdict == :unknown
  expect banned.why_not("metals", "red") == Answer { item: "red", verdict: :banned }
}

test "any other item gets a score, the bar and the picked contexts that list it" {
  expansion = grow(eight_lists(), rivals())
  expect expansion.why_not("metals", "green") == Answer {
    item: "green",
    verdict: :held(["colors"]),
    evidence: Evidence { score: share(1, 12), bar: 0.24, support: [] },
  }

  expect gist(expansion.why_not("metals", "silver")) == (:too_little_support, share(1, 3), "")

  support = [Support { context: "crayons", specificity: 0.75, via: "blue" }]
  expect expansion.why_not("colors", "copper") == Answer {
    item: "copper",
    verdict: :held(["metals"]),
    evidence: Evidence { score: 0.15, bar: share(7, 30), support },
  }
}

test "a category that's full still outvotes its rival" {
  contexts = lists(6, "copper zinc gold", label: "m") + lists(2, "red blue gold", label: "c")
  request = Request { ..rivals(metals: "copper zinc"), options: Options { max_additions: 0 } }
  expansion = grow(contexts, request)
  expect gist(expansion.why_not("metals", "gold")) == (:full, share(2, 3), "m0 m1 m2 m3 m4 m5")

  lost = expansion.why_not("colors", "gold")
  expect gist(lost) == (:outvoted(["metals"]), share(2, 9), "c0 c1") and evidence(lost).bar == 0.2
}

test "a verdict names all of the rivals that outvote or hold, in order of name" {
  contexts = lists(6, "cup vase gold", label: "p")
    + lists(6, "copper zinc gold", label: "m")
    + lists(2, "red blue gold", label: "c")
  request = Request {
    categories: [Category { name: "prizes", seeds: words("cup vase") }]
      + rivals(metals: "copper zinc").categories,
    exclusive: [words("prizes colors"), words("metals colors")],
    options: Options { strictness: 0 },
  }

  held = grow(contexts, request)
  expect held.why_not("colors", "gold").verdict == :held(["metals", "prizes"])
  early = grow(contexts, Request { ..request, options: Options { strictness: 0, max_rounds: 0 } })

  expect early.why_not("colors", "gold").verdict == :outvoted(["metals", "prizes"])
}

test "a bid that was about to be contested still stands" {
  contexts = lists(2, "copper zinc gold", label: "m") + lists(2, "red blue gold", label: "c")
  for (options, verdict) in [
    (Options { max_rounds: 0 }, Verdict.out_of_rounds),
    (Options { max_rounds: 0, max_additions: 0 }, Verdict.full),
    (Options { max_rounds: 1, max_additions: 0 }, Verdict.set_aside),
  ] {
    expansion = grow(contexts, Request { ..rivals(metals: "copper zinc"), options })
    expect expansion.why_not("metals", "gold").verdict == verdict
    expect expansion.categories[0].stop == :rivals
  }
}

test "the near misses have the best score first, and there are as many as were asked for" {
  expansion = grow(eight_lists(), rivals())
  expect misses(expansion, "metals") == [
    ("lead", (:too_little_support, 0.5, "solder")),
    ("gold", (:set_aside, share(13, 28), "alloys coins")),
  ]

  expect evidence(expansion.near_misses("metals", 10)[1]).support
    == words("alloys coins").map(context => Support { context, specificity: 1.0, via: "copper" })
  expect expansion.near_misses("metals", 1) == [expansion.why_not("metals", "lead")]
  expect expansion.near_misses("metals", 0) == []
  expect misses(expansion, "colors") == [("gold", (:set_aside, 0.25, "flags crayons"))]
  expect expansion.near_misses("fruit", each(0, 10)) fails :unknown_category("fruit")
}

test "the near misses include what a limit kept out" {
  acceptances = into("metals", "lead")
  full =
    grow(eight_lists(), Request { ..rivals(), acceptances, options: Options { max_additions: 1 } })
  expect full.near_misses("metals", 10)
      .map(each => (copy each.item, each.verdict, evidence(each).score))
    == [("nickel", :full, share(17, 48)), ("gold", :set_aside, share(13, 42))]

  early = grow(eight_lists(), Request { ..rivals(), options: Options { max_rounds: 0 } })
  expect early.near_misses("metals", 10)
      .map(each => (copy each.item, each.verdict, evidence(each).score))
    == [
      ("lead", :too_little_support, 0.5),
      ("iron", :out_of_rounds, share(3, 8)),
      ("nickel", :out_of_rounds, share(7, 24)),
      ("gold", :out_of_rounds, share(17, 84)),
    ]
}

test "a word that's everywhere is a near miss for both rivals, as a poor fit" {
  elsewhere = List.filled_by(6, at => Context { name: "other{at}", items: ["etc", "word{at}"] })
  contexts = lists(2, "red blue etc", label: "colors")
    + lists(2, "copper zinc etc", label: "metals")
    + elsewhere
  expansion = grow(contexts, rivals(metals: "copper zinc"))
  name = each("metals", "colors")
  expect misses(expansion, name) == [("etc", (:poor_fit, share(2, 11), "{name}0 {name}1"))]
  expect evidence(expansion.why_not(name, "etc")).bar == 0.2
}

test "each verdict reads as a sentence" {
  verdicts: List<Verdict> = [
    :unknown,
    :member,
    :banned,
    :held(["colors"]),
    :set_aside,
    :too_little_support,
    :poor_fit,
    :outvoted(["colors", "fruit"]),
    :finished,
    :full,
    :out_of_rounds,
  ]

  expect verdicts.map(verdict => "{verdict}") == [
    "It isn't in the corpus.",
    "It's already in the category.",
    "It's banned from the category.",
    `It's held by "colors".`,
    "It was set aside, as the category or a rival contested it.",
    "Too few of the category's picked contexts list it.",
    "Its score is under the category's bar.",
    `The category's bid for it is outvoted by "colors" and "fruit".`,
    "The bid for it stands, but the category is finished.",
    "The bid for it stands, but the category has as many additions as max_additions allows.",
    "The bid for it stands, but max_rounds ended the run.",
  ]
}
