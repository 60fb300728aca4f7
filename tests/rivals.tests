// Examples in which a category might take or block an item that's plainly its rival's.

import kindred { Context, Expansion, Options, Request }
import /samples { category, words }
import ./examples { compete, grow, lists, padded, rivals, summary }

fn with_lists_of_everything(count: Size) -> List<Context> {
  (metals, colors) = ("copper zinc tin iron lead", "red blue green pink brown")
  lists(2, metals) + lists(2, colors) + lists(count, "{metals} {colors}")
}

test "lists of everything don't let a category swallow its rival" {
  expansion = compete(with_lists_of_everything(6), ["metals: copper zinc tin", "colors: red blue"])
  expect summary(expansion)
    == ["metals: iron 1, lead 1, exhausted", "colors: brown 1, green 2, pink 2, exhausted"]
}

test "lists of everything don't let a category contest its rival's items" {
  expect summary(compete(with_lists_of_everything(3), ["metals: copper zinc tin", "colors: red"]))
    == ["metals: iron 1, lead 1, exhausted", "colors: blue 1, brown 2, green 3, pink 3, exhausted"]
}

test "with no rival, only a higher bar keeps a category from drifting through such lists" {
  (contexts, metals) = (with_lists_of_everything(3), "metals: copper zinc tin")
  expect summary(compete(contexts, [metals]))
    == ["metals: iron 1, lead 1, blue 2, brown 2, green 2, pink 3, red 3, exhausted"]
  expect summary(compete(contexts, [metals], Options { strictness: 70 }))
    == ["metals: iron 1, lead 1, poor_fit"]
}

test "a rival doesn't stop drift through lists that have just half of its members" {
  contexts =
    with_lists_of_everything(0) + lists(6, "copper zinc tin iron lead red green pink brown")
  expect summary(grow(contexts, rivals()))
    == ["metals: iron 1, lead 1, brown 2, green 2, pink 2, rivals", "colors: no_specific_contexts"]
  expect summary(grow(contexts, rivals(colors: "red blue green")))
    == ["metals: iron 1, lead 1, exhausted", "colors: brown 1, pink 1, exhausted"]
}

test "a context may list half of each rival, and no more than half of any" {
  contexts =
    lists(2, "copper zinc tin iron red apple") + lists(1, "red blue") + lists(1, "apple pear")
  halves = compete(contexts, ["metals: copper zinc tin", "colors: red blue", "fruit: apple pear"])
  expect summary(halves)[0] == "metals: iron 1, rivals" and halves.contested == []
  expect halves.category("metals").additions[0].score == 0.4

  whole = compete(contexts, ["metals: copper zinc tin", "colors: red blue", "fruit: apple"])
  expect summary(whole)[0] == "metals: no_specific_contexts" and whole.contested == []
}

test "a category doesn't contest an item that scores under its bar" {
  contexts = lists(4, "copper zinc tin nickel")
    + lists(2, "red blue green")
    + lists(1, "red blue nickel")
    + lists(1, "red green nickel")
  expansion = compete(contexts, ["metals: copper zinc tin", "colors: red blue green"])
  expect summary(expansion) == ["metals: nickel 1, exhausted", "colors: rivals"]
  expect expansion.category("metals").additions[0].score == 0.571428571
}

// Gold scores 2/7 for both categories, and each list of just the metals' seeds raises their bar.
fn bids_for_gold(seed_lists: Size) -> List<Text> {
  contexts =
    lists(2, "red blue gold") + padded(4, "copper zinc gold", 2) + lists(seed_lists, "copper zinc")
  options = Options { strictness: 50, winning_ratio: 2 }
  summary(compete(contexts, ["metals: copper zinc", "colors: red blue"], options))
}

test "a category only outvotes for an item that reaches its bar" {
  expect bids_for_gold(3) == ["metals: gold 1, too_little_support", "colors: rivals"]
  expect bids_for_gold(4) == ["metals: rivals", "colors: gold 1, exhausted"]
}

fn bids_for_etc(other_lists: Size) -> List<Text> {
  contexts = lists(2, "red blue etc") + lists(2, "copper zinc etc") + padded(other_lists, "etc", 1)
  summary(compete(contexts, ["metals: copper zinc", "colors: red blue"]))
}

test "an item that fits neither rival is a poor fit for both, and isn't set aside" {
  expect bids_for_etc(5) == ["metals: rivals", "colors: rivals", "set aside: etc 1"]
  expect bids_for_etc(6) == ["metals: poor_fit", "colors: poor_fit"]
}

// Ten categories have lists of just their own seeds, but those of a, b and j also have gold.
fn ten_categories(exclusive: [List<Text>]) -> Expansion {
  categories = words("a b c d e f g h i j").map(name => category(name, "{name}1 {name}2 {name}3"))
  contexts = categories.flat_map(each => {
    gold = if words("a b j").has(each.name) { " gold" } else { "" }
    lists(if each.name == "j" { 6 } else { 2 }, each.seeds.join(" ") + gold)
  })

  grow(contexts, Request { categories, exclusive, options: Options { strictness: 20 } })
}

test "a bid that's outvoted in a small group contests nothing in a large one" {
  (nine, two) = (words("a b c d e f g h i"), words("a j"))
  var pairs: List<List<Text>> = [two]
  for at, first in nine {
    for second in nine[..at] { pairs.push([first, second]) }
  }

  expect pairs.size == 37
  for exclusive in [List.filled(1, nine) + [two], List.filled(1, two) + [nine], pairs] {
    expansion = ten_categories(exclusive)
    expect summary(expansion).filter(line => not line.ends_with(": exhausted"))
      == ["a: rivals", "b: gold 1, exhausted", "j: gold 1, exhausted"]
    expect expansion.why_not("a", "gold").verdict == :held(["b", "j"])
  }

  apart = ten_categories([nine])
  expect summary(apart).filter(line => not line.ends_with(": exhausted"))
    == ["a: rivals", "b: rivals", "j: gold 1, exhausted", "set aside: gold 1"]
  expect apart.contested[0].contestants.map(side => copy side.category) == ["a", "b"]
}
