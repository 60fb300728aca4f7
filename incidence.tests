type Name = Int where 0 <= it < 6

test "both directions list exactly the appearances that were added" (pairs: List<(Name, Name)>) {
  var builder = Builder()
  for (item, context) in pairs { builder.add("item {item}", "context {context}") }
  incidence = builder.finish()

  var expected = List<(Text, Text)>()
  for (item, context) in pairs {
    has_company = pairs.any(((other, its_context)) => its_context == context and other != item)
    if has_company { expected.push_unique(("item {item}", "context {context}")) }
  }

  by_item = incidence.items.flat_map(item => {
    item.contexts.map(id => (copy item.name, copy incidence.contexts[id].name))
  })

  by_context = incidence.contexts.flat_map(context => {
    context.items.map(id => (copy incidence.items[id].name, copy context.name))
  })

  expect by_item == expected.sorted() and by_context.sorted() == by_item
  for item in 0..6 {
    found = incidence.find_item("item {item}")
    expect (found is not none) == pairs.any(pair => pair.0 == item)
    if found is some(id) { expect incidence.items[id].name == "item {item}" }
  }
}
