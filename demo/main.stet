// A vocabulary tool. It grows the metals alone, and then against the colors, and then corrects
// and reviews them.

import kindred { Acceptance, Ban, Category, Context, Corpus, Expansion, Request, expand }

// Each line is a list's name, a colon and its items.
const lists: [u8] = embed "lists.txt"

fn read_corpus() -> Corpus {
  contexts = lists.utf8_lossy().lines().map(line => {
    (name, items) = line.cut(':')
    Context { name, items: (items else panic("a list has no name")).words().map(word => copy word) }
  })

  Corpus.of(contexts)
}

fn show(title: Str, expansion: Expansion) {
  Console.print(title)
  for outcome in expansion.categories {
    Console.print("  {outcome.name}: {outcome.items().join(", ")}")
    if not outcome.accepted.is_empty() {
      Console.print("    accepted: {outcome.accepted.join(", ")}")
    }

    Console.print("    stopped because {outcome.stop.description}")
  }

  for contest in expansion.contested {
    sides = contest.contestants.map(side => side.category)
    Console.print("  set aside: {contest.item}, wanted by {sides.join(" and ")}")
  }
}

fn explain(expansion: Expansion, category: Str, item: Str) {
  Console.print("Why {item}?")
  links = expansion.trace(category, item) else return Console.print("  It wasn't added.")
  for link in links {
    Console.print("  round {link.round}: \"{link.context}\" lists {link.item} beside {link.via}")
  }
}

fn show_near_misses(expansion: Expansion, category: Str) {
  Console.print("Near misses of the {category}")
  for answer in expansion.near_misses(category, 6) {
    evidence = answer.evidence else panic("a near miss has evidence")
    Console.print("  {answer.item} ({evidence.score.to_fixed(2)}): {answer.verdict}")
  }
}

fn main() {
  corpus = read_corpus()
  metals = Category { name: "metals", seeds: ["copper", "zinc", "tin"] }
  colors = Category { name: "colors", seeds: ["red", "blue", "green"] }

  alone = expand(corpus, Request { categories: [metals] })
  show("From copper, zinc and tin", alone)
  explain(alone, "metals", "platinum")

  rivals =
    expand(corpus, Request { categories: [metals, colors], exclusive: [["metals", "colors"]] })
  show("With the colors as rivals", rivals)
  show(
    "After rejecting gold and silver as colors",
    rivals.reject("colors", "gold").reject("colors", "silver"),
  )

  show_near_misses(rivals, "metals")
  Console.print("Why not yellow? {rivals.why_not("metals", "yellow").verdict}")
  acceptances = ["gold", "silver", "steel"].map(item => Acceptance { item, category: "metals" })
  show(
    "After accepting gold, silver and steel as metals, and rejecting brass",
    rivals.with_decisions(acceptances, [Ban { item: "brass", category: "metals" }]),
  )
}
