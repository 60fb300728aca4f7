// Writes small examples in a few words, and says in a few words what they grow into.

import kindred { Category, Context, Corpus, Expansion, Options, Request, expand }

pub fn words(text: Str) -> List<Text> { text.words().map(word => copy word) }

// Returns some lists of the same items, each with its own name.
pub fn lists(count: Size, items: Str) -> List<Context> {
  List.filled_by(count, at => Context { name: "{items} {at}", items: words(items) })
}

// Grows categories that are all rivals. Each is written as its name, a colon and its seeds.
pub fn compete(contexts: [Context], rivals: [Str], options: Options = Options {}) -> Expansion {
  categories = rivals.map(rival => {
    (name, seeds) = rival.cut(':')
    Category { name, seeds: words(seeds else panic("a category needs seeds")) }
  })

  exclusive = [categories.map(category => category.name)]
  expand(Corpus.of(contexts), Request { categories, exclusive, options })
}

// Returns each category's additions, with their rounds, and why it stopped. Then come any contests.
pub fn summary(expansion: Expansion) -> List<Text> {
  outcomes = expansion.categories.map(outcome => {
    additions = outcome.additions.map(addition => "{addition.item} {addition.round}, ")
    "{outcome.name}: {additions.join("")}{outcome.stop.name}"
  })

  outcomes + expansion.contested.map(each => "set aside: {each.item} {each.contestants[0].round}")
}

// Returns some lists of the same items, each with `extra` more words that are in no other list.
pub fn padded(count: Size, items: Str, extra: Size) -> List<Context> {
  lists(count, items).map(list => Context {
    ..list,
    items: list.items + List.filled_by(extra, at => "word {at} of {list.name}"),
  })
}
