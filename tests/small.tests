// Examples of how a category with three members or fewer picks its contexts.

import kindred { Context, Expansion, Options, Request }
import /samples { category, metals }
import ./examples { added, compete, grow, into, lists, padded, run, summary }

// Iron is only ever listed beside one of copper and zinc.
fn twice_then_iron(items: Str) -> List<Context> {
  lists(2, items) + lists(1, "copper iron") + lists(1, "zinc iron")
}

test "lists of just its own members don't stop a small category" {
  seeds = each("copper zinc", "copper zinc tin")
  expansion = compete(twice_then_iron(seeds), ["metals: {seeds}"])
  expect summary(expansion) == ["metals: iron 1, exhausted"]

  iron = expansion.category("metals").additions[0]
  expect iron.score == 0.666666666
  expect iron.support.map(each => copy each.context) == ["copper iron 0", "zinc iron 0"]
}

test "a category with four members doesn't lower min_members to find something new" {
  seeds = "copper zinc tin lead"
  expect summary(compete(twice_then_iron(seeds), ["metals: {seeds}"])) == ["metals: exhausted"]
}

test "accepted items count toward a category's size, so rejecting one can make it small" {
  request = Request { ..metals("copper zinc"), acceptances: into("metals", "tin lead") }
  expansion = grow(twice_then_iron("copper zinc tin lead"), request)
  expect summary(expansion) == ["metals: lead accepted, tin accepted, exhausted"]
  expect summary(expansion.reject("metals", "lead")) == ["metals: tin accepted, iron 1, exhausted"]
}

test "a small category lowers min_members once its best lists have only members and banned items" {
  expansion = compete(twice_then_iron("copper zinc brass"), ["metals: copper zinc"])
  expect summary(expansion) == ["metals: brass 1, iron 2, exhausted"]
  expect summary(expansion.reject("metals", "brass")) == ["metals: iron 1, exhausted"]
}

test "a category with one seed goes on after its first addition" {
  contexts = lists(2, "copper zinc") + lists(2, "copper iron")
  expect summary(compete(contexts, ["metals: copper"])) == ["metals: iron 1, zinc 2, exhausted"]
}

test "a category that's still small can drift through an item that it shares" {
  text = "a: tin zinc gold\nb: tin zinc gold\nc: red blue gold\nd: red blue gold"
  categories = [category("metals", "tin zinc"), category("colors", "red blue")]
  expansion = run(text, Request { categories })
  expect added(expansion) == ["gold blue red", "gold tin zinc"] and expansion.contested == []
}

// The colors' own lists have three items each.
fn with_stray_lists(length: Size) -> Expansion {
  contexts = lists(5, "copper zinc nickel")
    + lists(20, "red blue green")
    + padded(2, "red nickel", length - 2)
  compete(contexts, ["metals: copper zinc", "colors: red"])
}

test "a rival with one seed doesn't contest an item through lists over ten times as long as its own" {
  expect summary(with_stray_lists(31))
    == ["metals: nickel 1, exhausted", "colors: blue 1, green 2, exhausted"]
  expect summary(with_stray_lists(30)).last() == "set aside: nickel 1"
}

test "a small category picks its long lists once bans leave the short ones nothing to support" {
  one_ban = with_stray_lists(31).reject("colors", "blue")
  expect summary(one_ban) == ["metals: nickel 1, exhausted", "colors: green 1, exhausted"]
  expect summary(one_ban.reject("colors", "green"))
    == ["metals: rivals", "colors: rivals", "set aside: nickel 1"]
}

fn other_metals() -> List<Text> { List.filled_by(47, at => "metal {at.zero_pad(2)}") }

fn long_lists() -> List<Context> {
  lists(5, "copper zinc tin").map(list => Context { ..list, items: list.items + other_metals() })
}

test "one short list can lift the bar over the long ones, unless strictness is lowered" {
  contexts = long_lists() + lists(1, "copper zinc")
  expect summary(compete(contexts, ["metals: copper zinc tin"])) == ["metals: exhausted"]
  expect compete(contexts, ["metals: copper zinc tin"], Options { strictness: 20 }).categories[0]
      .items()
    == other_metals()
}

test "short lists that support nothing don't keep one seed from the long ones" {
  contexts = long_lists() + padded(6, "copper", 1)
  expect compete(contexts, ["metals: copper"]).categories[0].items()
    == other_metals() + ["tin", "zinc"]
}
