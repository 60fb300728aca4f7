import ./samples { category, incidence_of, item_id, words }

fn corpus() -> Incidence { incidence_of("all: tin zinc gold red pear") }

fn three() -> Request {
  Request {
    categories: [category("metal", "tin"), category("color", "red"), category("fruit", "pear")],
  }
}

// Returns the message that a request is refused with.
fn refusal(request: Request) -> Text? {
  _ = Plan(corpus(), request) catch problem { return "{problem}" }
  none
}

test "only categories that share a group are rivals" {
  exclusive = [words("metal color metal"), words("color fruit")]
  plan = Plan(corpus(), Request { ..three(), exclusive })
  (metal, color, fruit) = (plan.id_of("metal"), plan.id_of("color"), plan.id_of("fruit"))
  expect plan.are_rivals(metal, color) and plan.are_rivals(color, metal)
  expect plan.are_rivals(color, fruit)
  expect not plan.are_rivals(metal, fruit) and not plan.are_rivals(metal, metal)
}

test "a ban covers one category or all of them, and may name an item that the corpus lacks" {
  bans = [Ban { item: "gold", category: "color" }, Ban { item: "zinc" }, Ban { item: "etc" }]
  plan = Plan(corpus(), Request { ..three(), bans })
  (metal, color) = (plan.id_of("metal"), plan.id_of("color"))
  (gold, zinc) = (item_id(corpus(), "gold"), item_id(corpus(), "zinc"))
  expect plan.is_banned(color, gold) and not plan.is_banned(metal, gold)
  expect plan.is_banned(color, zinc) and plan.is_banned(metal, zinc)
}

test "a repeated seed counts once" {
  plan = Plan(corpus(), Request { categories: [category("metal", "zinc tin zinc")] })
  expect plan.categories[0].seeds == [item_id(corpus(), "tin"), item_id(corpus(), "zinc")]
}

test "a category's name has to mean exactly one category" {
  expect refusal(Request { categories: [category("metal", "tin"), category("metal", "zinc")] })
    == `two categories are named "metal"`
  expect refusal(Request { ..three(), exclusive: [words("metal colour")] })
    == `no category is named "colour"`
  expect refusal(Request { ..three(), bans: [Ban { item: "etc", category: "colour" }] })
    == `no category is named "colour"`
}

test "a category needs seeds that are in the corpus and aren't banned from it" {
  expect refusal(Request { categories: [category("metal", "")] }) == `"metal" has no seeds`
  expect refusal(Request { categories: [category("metal", "tin zink")] })
    == `"zink", a seed of "metal", isn't in the corpus`
  expect refusal(Request { ..three(), bans: [Ban { item: "tin" }] })
    == `"tin" is a seed of "metal", so it can't be banned`
  expect refusal(Request { ..three(), bans: [Ban { item: "tin", category: "color" }] }) is none
}

test "categories may share a seed unless they're rivals" {
  request = Request { categories: [category("metal", "tin gold"), category("color", "gold red")] }
  expect refusal(request) is none
  expect refusal(Request { ..request, exclusive: [words("metal color")] })
    == `"gold" is a seed of both "metal" and its rival "color"`
}

test "rivals can't share a seed, though a category between them has it too" {
  categories = ["metal", "prize", "color"].map(name => category(name, "gold"))
  expect refusal(Request { categories, exclusive: [words("metal color")] })
    == `"gold" is a seed of both "metal" and its rival "color"`
}

test "a refused acceptance says what's wrong with it" {
  bans = [Ban { item: "zinc" }, Ban { item: "pear", category: "metal" }]
  for (text, message) in [
    ("medal gold", `no category is named "medal"`),
    ("metal Gold", `"Gold" isn't in the corpus, so "metal" can't accept it`),
    ("metal pear", `"pear" is both accepted into "metal" and banned from it`),
    ("metal zinc", `"zinc" is banned from all categories, so "metal" can't accept it`),
    ("metal red", `"red" is a seed of "color", so its rival "metal" can't accept it`),
    ("color tin", `"tin" is a seed of "metal", so its rival "color" can't accept it`),
    ("color gold metal gold", `"gold" is accepted into both "metal" and its rival "color"`),
  ] {
    acceptances = words(text).chunks(2).map(pair => Acceptance { category: pair[0], item: pair[1] })
    expect refusal(Request { ..three(), exclusive: [words("metal color")], bans, acceptances })
      == message
  }
}
