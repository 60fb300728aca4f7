import ./request { Ban, Request }
import ./samples { category, incidence_of, item_id, seeded, words }

const metal = CategoryId(0)
const color = CategoryId(1)
const prize = CategoryId(2)
const fruit = CategoryId(3)
const coins = ContextId(0)
const ores = ContextId(1)
const paints = ContextId(2)
const tints = ContextId(3)

const text = "coins: tin gold\nores: tin gold iron\npaints: red gold\ntints: red gold\ntrees: pear"

fn id(name: Str) -> ItemId { item_id(incidence_of(text), name) }

// Color is a rival of both metal and fruit, and prize is nobody's rival.
fn four_seeded() -> Roster {
  request = Request {
    categories: [
      category("metal", "tin"),
      category("color", "red"),
      category("prize", "tin"),
      category("fruit", "pear"),
    ],
    exclusive: [words("metal color"), words("color fruit")],
    bans: [Ban { item: "iron", category: "color" }],
  }

  seeded(text, request)
}

fn support(contexts: [ContextId], via: Str) -> List<Overlap> {
  contexts.map(context => Overlap { context, members: 1, via: id(via) })
}

fn addition(round: Size, contexts: [ContextId], via: Str) -> Member {
  Member { round, support: support(contexts, via) }
}

test "an item that joins a category is closed to it and its rivals, and to nobody else" {
  var roster = four_seeded()
  expect [metal, color, prize].all(each => roster.is_open(each, id("gold")))
  roster.admit(metal, id("gold"), addition(1, [coins, ores], "tin"))
  expect roster.members[metal].keys() == [id("tin"), id("gold")]
  expect not roster.is_open(metal, id("gold")) and not roster.is_open(color, id("gold"))
  expect roster.is_open(prize, id("gold"))
  expect roster.is_held_by_rival(color, id("gold"))
  expect not roster.is_held_by_rival(metal, id("gold"))
}

test "an item that's set aside is closed to the contestants and their rivals" {
  var roster = four_seeded()
  sides = [
    Contestant { category: metal, round: 1, support: support([coins, ores], "tin") },
    Contestant { category: color, round: 1, support: support([paints, tints], "red") },
  ]

  claim roster.is_dispute(sides) and every side in sides { roster.is_backed(id("gold"), side) }
  expect [metal, color, fruit].all(each => roster.is_open(each, id("gold")))
  roster.set_aside(id("gold"), sides)
  expect [metal, color, fruit].all(each => not roster.is_open(each, id("gold")))
  expect roster.is_open(prize, id("gold")) and not roster.is_held_by_rival(color, id("gold"))
}

test "a banned item isn't open" {
  expect not four_seeded().is_open(color, id("iron")) and four_seeded().is_open(metal, id("iron"))
}

test "a member has to be a seed, or share several contexts with earlier members" {
  (roster, gold) = (four_seeded(), id("gold"))
  claim roster.traces_back(metal, gold, addition(1, [coins, ores], "tin"))
  claim not roster.traces_back(metal, gold, Member { round: 0 })
  claim not roster.traces_back(metal, gold, addition(1, [coins], "tin"))
  claim not roster.traces_back(metal, gold, addition(1, [coins, coins], "tin"))
  claim not roster.traces_back(metal, gold, addition(1, [coins, paints], "tin"))
  claim not roster.traces_back(metal, gold, addition(1, [coins, ores], "gold"))
  claim not roster.traces_back(metal, id("iron"), addition(1, [coins, ores], "tin"))
}
