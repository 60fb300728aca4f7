import ./company { whole }
import ./request { Ban, Request }
import ./samples { item_id, metals, seeded }

const metal = CategoryId(0)

test "a candidate is scored on all of its contexts, and supported by the picked ones" {
  text = "a: tin zinc iron etc lead\nb: tin zinc iron\nc: tin iron foil\nd: iron starch"
  roster = seeded(text, Request { ..metals("tin zinc"), bans: [Ban { item: "etc" }] })
  (iron, lead) = (item_id(roster.incidence, "iron"), item_id(roster.incidence, "lead"))
  survey = Survey.of(roster, metal)

  // Iron's company is 1/2, 1, 1/2 and 0, and lead's is 1/2.
  expect survey.scorer.score(roster, iron) == 2 * whole / 5
    and survey.scorer.score(roster, lead) == whole / 4
  expect survey.candidates == Map.of_pairs([(iron, 2), (lead, 1)])

  support = survey.support_for(roster, iron)
  expect support.map(each => copy roster.incidence.contexts[each.context].name) == ["b", "a"]
}

test "a seed that's alone in its contexts suggests nothing" {
  expect Survey.of(seeded("cans: tin", metals("tin")), metal).candidates.is_empty()
}
