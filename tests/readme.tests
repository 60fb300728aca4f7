// README.md's examples. slow/release.sh runs them as they're written there.

import ./examples { compete, six_lists, summary }

test "README.md's example sets gold aside" {
  left_out = each("", "solder")
  contexts = six_lists().filter(context => context.name != left_out)
  expansion = compete(contexts, ["metals: copper zinc tin", "colors: red blue"])
  expect summary(expansion)
    == ["metals: iron 1, nickel 1, rivals", "colors: green 1, rivals", "set aside: gold 1"]
  expect expansion.reject("metals", "nickel").category("metals").items() == ["iron"]
}

test "README.md's review accepts lead and gold, and the colors lose green" {
  expansion = compete(six_lists(), ["metals: copper zinc tin", "colors: red blue"])
  expect expansion.near_misses("metals", 10).map(answer => (copy answer.item, answer.verdict))
    == [("lead", :too_little_support), ("gold", :set_aside)]
  expect expansion.why_not("metals", "green").verdict == :held(["colors"])

  reviewed = expansion.accept("metals", "lead").accept("metals", "gold")
  expect reviewed.categories.map(outcome => (copy outcome.accepted, outcome.items()))
    == [(["gold", "lead"], ["iron", "nickel"]), ([], [])]
}
