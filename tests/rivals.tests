// Examples in which a category might take or block an item that's plainly its rival's.

import kindred { Category, Context, Corpus, Expansion, Options, Request, expand }

fn words(text: Str) -> List<Text> { text.words().map(word => copy word) }

// Returns some lists of the same items, each with its own name.
fn lists(count: Size, items: Str) -> List<Context> {
  List.filled_by(count, at => Context { name: "{items} {at}", items: words(items) })
}

// Grows categories that are all rivals. Each is written as its name, a colon and its seeds.
fn compete(contexts: [Context], rivals: [Str], options: Options = Options {}) -> Expansion {
  categories = rivals.map(rival => {
    (name, seeds) = rival.cut(':')
    Category { name, seeds: words(seeds else panic("a category needs seeds")) }
  })

  exclusive = [categories.map(category => category.name)]
  expand(Corpus.of(contexts), Request { categories, exclusive, options })
}

// Returns each category's additions, with their rounds, and why it stopped. Then come any contests.
fn summary(expansion: Expansion) -> List<Text> {
  outcomes = expansion.categories.map(outcome => {
    additions = outcome.additions.map(addition => "{addition.item} {addition.round}, ")
    "{outcome.name}: {additions.join("")}{outcome.stop.name}"
  })

  outcomes + expansion.contested.map(each => "set aside: {each.item} {each.contestants[0].round}")
}

fn with_lists_of_everything(count: Size) -> List<Context> {
  (metals, colors) = ("copper zinc tin iron lead", "red blue green pink brown")
  lists(2, metals) + lists(2, colors) + lists(count, "{metals} {colors}")
}

test "lists of everything don't let a category swallow its rival" {
  expansion = compete(with_lists_of_everything(6), ["metals: copper zinc tin", "colors: red blue"])
  expect summary(expansion)
    == ["metals: iron 1, lead 1, exhausted", "colors: brown 1, green 2, pink 2, exhausted"]
}

test "lists of everything don't let a category contest its rival's items" {
  expect summary(compete(with_lists_of_everything(3), ["metals: copper zinc tin", "colors: red"]))
    == ["metals: iron 1, lead 1, exhausted", "colors: blue 1, brown 2, green 3, pink 3, exhausted"]
}

test "a context may list half of each rival, and no more than half of any" {
  contexts =
    lists(2, "copper zinc tin iron red apple") + lists(1, "red blue") + lists(1, "apple pear")
  halves = compete(contexts, ["metals: copper zinc tin", "colors: red blue", "fruit: apple pear"])
  expect summary(halves)[0] == "metals: iron 1, rivals" and halves.contested == []
  expect halves.category("metals").additions[0].score == 0.4

  whole = compete(contexts, ["metals: copper zinc tin", "colors: red blue", "fruit: apple"])
  expect summary(whole)[0] == "metals: no_specific_contexts" and whole.contested == []
}
