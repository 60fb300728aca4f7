test "lists and pairs make the same corpus, whatever their order and repeats" {
  from_lists = Corpus.of([
    Context { name: "ores", items: ["tin", "iron", "tin"] },
    Context { name: "coins", items: ["zinc", "tin"] },
    Context { name: "ores", items: ["lead"] },
  ])

  from_pairs = Corpus.of_pairs([
    ("tin", "coins"),
    ("lead", "ores"),
    ("zinc", "coins"),
    ("iron", "ores"),
    ("tin", "ores"),
  ])

  expect from_lists.incidence == from_pairs.incidence
  expect from_lists.has_item("lead") and not from_lists.has_item("Lead")
}

test "an empty corpus has no items" { expect not Corpus.of([]).has_item("") }
