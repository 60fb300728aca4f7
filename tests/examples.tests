// Writes small examples in a few words, and says in a few words what they grow into. These helpers
// only use what a caller can. samples.tests has those that the modules' own tests need too.

import kindred {
  Acceptance, Answer, Context, Corpus, Evidence, Expansion, Options, Request, Verdict, expand,
}
import /samples { category, pairs_in, words }

// Returns some lists of the same items. Each is named by a label, or else its items, and a number.
pub fn lists(count: Size, items: Str, label: Text? = none) -> List<Context> {
  prefix = label else "{items} "
  List.filled_by(count, at => Context { name: "{prefix}{at}", items: words(items) })
}

// Returns some lists of the same items, each with `extra` more words that are in no other list.
pub fn padded(count: Size, items: Str, extra: Size) -> List<Context> {
  lists(count, items).map(list => Context {
    ..list,
    items: list.items + List.filled_by(extra, at => "word {at} of {list.name}"),
  })
}

// The lists in README.md's examples.
pub fn six_lists() -> List<Context> {
  [
    Context { name: "coins", items: words("copper zinc nickel gold") },
    Context { name: "alloys", items: words("copper tin nickel iron gold") },
    Context { name: "cans", items: words("zinc tin iron") },
    Context { name: "solder", items: words("copper tin lead") },
    Context { name: "flags", items: words("red blue green gold") },
    Context { name: "crayons", items: words("red blue green gold copper") },
  ]
}

// With these two more, gold leads on to silver.
pub fn eight_lists() -> List<Context> {
  six_lists() + [
    Context { name: "bullion", items: words("gold nickel silver") },
    Context { name: "bars", items: words("gold silver iron") },
  ]
}

// Asks for metals and colors as rivals, by default with README.md's seeds.
pub fn rivals(metals: Str = "copper zinc tin", colors: Str = "red blue") -> Request {
  Request {
    categories: [category("metals", metals), category("colors", colors)],
    exclusive: [words("metals colors")],
  }
}

pub fn into(name: Str, items: Str) -> List<Acceptance> {
  words(items).map(item => Acceptance { item, category: name })
}

pub fn grow(contexts: [Context], request: Request) -> Expansion {
  expand(Corpus.of(contexts), request)
}

// Each line of the text is a context, as in "ores: tin iron lead".
pub fn run(text: Str, request: Request) -> Expansion {
  expand(Corpus.of_pairs(pairs_in(text)), request)
}

// Grows categories that are all rivals. Each is written as its name, a colon and its seeds.
pub fn compete(contexts: [Context], written: [Str], options: Options = Options {}) -> Expansion {
  categories = written.map(each => {
    (name, seeds) = each.cut(':')
    category(name, seeds else panic("a category needs seeds"))
  })

  grow(contexts, Request { categories, exclusive: [categories.map(each => each.name)], options })
}

// Each category's additions, in their ranked order.
pub fn added(expansion: Expansion) -> List<Text> {
  expansion.categories.map(outcome => outcome.items().join(" "))
}

// Returns each category's accepted items, its additions with their rounds, and why it stopped. Then
// come any contests, with their first rounds.
pub fn summary(expansion: Expansion) -> List<Text> {
  outcomes = expansion.categories.map(outcome => {
    accepted = outcome.accepted.map(item => "{item} accepted, ")
    additions = outcome.additions.map(addition => "{addition.item} {addition.round}, ")
    "{outcome.name}: {accepted.join("")}{additions.join("")}{outcome.stop.name}"
  })

  outcomes + expansion.contested.map(each => "set aside: {each.item} {each.contestants[0].round}")
}

// Expects an expansion to have just this request, and to be what that gives when it's asked afresh.
pub fn expect_fresh(expansion: Expansion, contexts: [Context], request: Request) {
  fresh = grow(contexts, request)
  expect expansion.request == request and fresh.request == request
  expect expansion.categories == fresh.categories and expansion.contested == fresh.contested
}

// Returns a fraction, rounded down to nine places.
pub fn share(numerator: Int, denominator: Int) -> F64 {
  F64(numerator * 1_000_000_000 / denominator) / 1_000_000_000.0
}

pub fn evidence(answer: Answer) -> Evidence {
  answer.evidence else panic("the answer has no evidence")
}

// Returns an answer's verdict, its score and the names of its contexts.
pub fn gist(answer: Answer) -> (Verdict, F64, Text) {
  contexts = evidence(answer).support.map(each => copy each.context)
  (answer.verdict, evidence(answer).score, contexts.join(" "))
}

// Returns each of a category's near misses, with the gist of its answer.
pub fn misses(expansion: Expansion, category: Str) -> List<(Text, (Verdict, F64, Text))> {
  expansion.near_misses(category, 10).map(answer => (copy answer.item, gist(answer)))
}
