// Examples of how a category with three members or fewer picks its contexts.

import kindred { Context, Options, Request }
import /samples { category }
import ./examples { added, compete, lists, padded, run, summary }

// Iron is only ever listed beside one of copper and zinc.
fn twice_then_iron(items: Str) -> List<Context> {
  lists(2, items) + lists(1, "copper iron") + lists(1, "zinc iron")
}

test "lists of just its own members don't stop a small category" {
  seeds = each("copper zinc", "copper zinc tin")
  expansion = compete(twice_then_iron(seeds), ["metals: {seeds}"])
  expect summary(expansion) == ["metals: iron 1, exhausted"]

  iron = expansion.category("metals").additions[0]
  expect iron.score == 0.666666666
  expect iron.support.map(each => copy each.context) == ["copper iron 0", "zinc iron 0"]
}

test "a category with four members doesn't lower min_members to find something new" {
  seeds = "copper zinc tin lead"
  expect summary(compete(twice_then_iron(seeds), ["metals: {seeds}"])) == ["metals: exhausted"]
}

test "a small category lowers min_members once its best lists have only members and banned items" {
  expansion = compete(twice_then_iron("copper zinc brass"), ["metals: copper zinc"])
  expect summary(expansion) == ["metals: brass 1, iron 2, exhausted"]
  expect summary(expansion.reject("metals", "brass")) == ["metals: iron 1, exhausted"]
}

test "a category with one seed goes on after its first addition" {
  contexts = lists(2, "copper zinc") + lists(2, "copper iron")
  expect summary(compete(contexts, ["metals: copper"])) == ["metals: iron 1, zinc 2, exhausted"]
}

test "a category that's still small can drift through an item that it shares" {
  text = "a: tin zinc gold\nb: tin zinc gold\nc: red blue gold\nd: red blue gold"
  categories = [category("metals", "tin zinc"), category("colors", "red blue")]
  expansion = run(text, Request { categories })
  expect added(expansion) == ["gold blue red", "gold tin zinc"] and expansion.contested == []
}

// The colors' own lists have three items each.
fn with_stray_lists(length: Size) -> List<Text> {
  contexts = lists(5, "copper zinc nickel")
    + lists(20, "red blue green")
    + padded(2, "red nickel", length - 2)
  summary(compete(contexts, ["metals: copper zinc", "colors: red"]))
}

test "a rival with one seed doesn't contest an item through lists over ten times as long as its own" {
  expect with_stray_lists(31)
    == ["metals: nickel 1, exhausted", "colors: blue 1, green 2, exhausted"]
  expect with_stray_lists(30).last() == "set aside: nickel 1"
}

fn other_metals() -> List<Text> { List.filled_by(47, at => "metal {at.zero_pad(2)}") }

fn long_lists() -> List<Context> {
  lists(5, "copper zinc tin").map(list => Context { ..list, items: list.items + other_metals() })
}

test "one short list can lift the bar over the long ones, unless strictness is lowered" {
  (contexts, metals) = (long_lists() + lists(1, "copper zinc"), "metals: copper zinc tin")
  expect summary(compete(contexts, [metals])) == ["metals: exhausted"]
  expect compete(contexts, [metals], Options { strictness: 20 }).categories[0].items()
    == other_metals()
}

test "short lists that support nothing don't keep one seed from the long ones" {
  contexts = long_lists() + padded(6, "copper", 1)
  expect compete(contexts, ["metals: copper"]).categories[0].items()
    == other_metals() + ["tin", "zinc"]
}
