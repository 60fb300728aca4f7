// Small corpora and requests that several modules' tests share.

import ./incidence { Builder, Incidence, ItemId }
import ./request { Category }

pub fn words(text: Str) -> List<Text> { text.words().map(word => copy word) }

// Each line is a context, as in "ores: tin iron lead".
pub fn pairs_in(text: Str) -> List<(Str, Str)> {
  var pairs = List<(Str, Str)>()
  for line in text.lines() {
    (context, items) = line.cut(':')
    for item in (items else panic("a context needs a name")).words() { pairs.push((item, context)) }
  }

  pairs
}

pub fn incidence_of(text: Str) -> Incidence {
  var builder = Builder()
  for (item, context) in pairs_in(text) { builder.add(item, context) }
  builder.finish()
}

pub fn item_id(incidence: Incidence, name: Str) -> ItemId {
  incidence.find_item(name) else panic("the sample has no such item")
}

pub fn category(name: Str, seeds: Str) -> Category { Category { name, seeds: words(seeds) } }
