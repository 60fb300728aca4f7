import ./request { Options, Request }
import ./samples { category, item_id, metals, seeded, words }
import ./survey { Survey }

const metal = CategoryId(0)

fn picked_names(text: Str, request: Request) -> List<Text> {
  roster = seeded(text, request)
  Survey.of(roster, metal).picked.map((id, _) => copy roster.incidence.contexts[id].name).sorted()
}

test "a context that lists the members among too much else isn't picked" {
  text = "ores: tin zinc iron\npair: tin zinc\nnouns: tin zinc a b c d e f g h i"

  // The members' company is 1/2, 1 and 1/10, and the nouns' specificity is 2/10.
  expect Survey.of(seeded(text, metals("tin zinc")), metal).scorer.bar == 213_333_333
  expect picked_names(text, metals("tin zinc")) == ["ores", "pair"]
  expect picked_names(text, Request { ..metals("tin zinc"), options: Options { strictness: 37 } })
    == ["nouns", "ores", "pair"]
}

test "one member isn't enough to pick a context, unless too few contexts have more" {
  text = "ores: tin zinc iron\ncans: tin foil\nwire: copper steel"
  solder = "\nsolder: tin zinc lead"
  expect picked_names(text + solder, metals("tin zinc copper steel")) == ["ores", "solder", "wire"]
  expect picked_names(text + solder + " iron", metals("tin zinc")) == ["ores", "solder"]
  expect picked_names(text + solder, metals("tin zinc")) == ["cans", "ores", "solder"]
  expect picked_names(text, metals("tin zinc")) == ["cans", "ores"]
  expect picked_names(text, metals("tin")) == ["cans", "ores"]
  expect picked_names(text, metals("tin copper")) == ["cans", "ores", "wire"]
}

test "min_members is only lowered until there are enough contexts to support an item" {
  text = "a: tin zinc lead iron\nb: tin zinc foil\nc: tin lead solder\nd: tin can\ne: gold"
  options = Options { min_members: each(3, Int.max_value()), strictness: 0 }
  expect picked_names(text, Request { ..metals("tin zinc lead gold"), options }) == ["a", "b", "c"]

  // For a small category, they have to support one.
  small = Request { ..metals("tin zinc lead"), options }
  expect picked_names(text + "\nb: iron", small) == ["a", "b", "c"]
  expect picked_names(text, small) == ["a", "b", "c", "d"]
}

test "a context isn't picked if rivals have as many of its items" {
  text = "ores: tin zinc red iron\npaints: tin zinc red blue\nfabrics: pink tan"
  colors = category("colors", each("red blue", "red blue pink tan"))
  request = Request { categories: [category("metals", "tin zinc"), colors] }
  expect picked_names(text, request) == ["ores", "paints"]
  expect picked_names(text, Request { ..request, exclusive: [words("metals colors")] }) == ["ores"]
}

test "a context with most of a rival is never picked, but counts in the bar and in scores" {
  text = "index: tin zinc lead iron red blue\ncans: tin iron\nflags: green white"
  categories = [category("metals", "tin zinc lead"), category("colors", "red blue green")]
  apart = Request { categories, options: Options { min_members: each(1, 2, 3) } }
  rivals = Request { ..apart, exclusive: [words("metals colors")] }
  expect picked_names(text, apart) == ["cans", "index"] and picked_names(text, rivals) == ["cans"]

  // The members' company is 2/5 three times and 0 once, and iron's is 3/5 and 1.
  roster = seeded(text, rivals)
  survey = Survey.of(roster, metal)
  expect survey.scorer.bar == 120_000_000
  expect survey.scorer.score(roster, item_id(roster.incidence, "iron")) == 533_333_333
}
