// Small corpora and requests that several modules' tests share.

import ./incidence { Builder, Incidence, ItemId }
import ./plan { Plan }
import ./request { Category, Request }
import ./roster { Roster }

pub fn words(text: Str) -> List<Text> { text.words().map(word => copy word) }

// Each line is a context, as in "ores: tin iron lead".
pub fn pairs_in(text: Str) -> List<(Str, Str)> {
  var pairs = List<(Str, Str)>()
  for line in text.lines() {
    (context, items) = line.cut(':')
    for item in (items else panic("a context needs a name")).words() { pairs.push((item, context)) }
  }

  pairs
}

pub fn incidence_of(text: Str) -> Incidence {
  var builder = Builder()
  for (item, context) in pairs_in(text) { builder.add(item, context) }
  builder.finish()
}

pub fn item_id(incidence: Incidence, name: Str) -> ItemId {
  incidence.find_item(name) else panic("the sample has no such item")
}

pub fn category(name: Str, seeds: Str) -> Category { Category { name, seeds: words(seeds) } }

pub fn metals(seeds: Str = "copper zinc tin") -> Request {
  Request { categories: [category("metals", seeds)] }
}

// Returns the roster that a request has before its first round.
pub fn seeded(text: Str, request: Request) -> Roster {
  incidence = incidence_of(text)
  Roster.of_seeds(Frozen.of(incidence), Plan(incidence, request))
}

// Gold and silver are both metals and colors, and orange is both a color and a fruit.
pub const vocabulary = """
  scrap prices: copper zinc tin iron lead nickel
  known to the Romans: copper tin iron gold silver lead mercury
  transition metals: zinc nickel iron cobalt copper titanium chromium
  coinage: copper zinc nickel silver gold tin
  aircraft parts: iron aluminum titanium chromium nickel cobalt
  roofing: aluminum copper lead zinc tin steel brass
  bullion: gold silver platinum palladium
  catalysts: platinum palladium nickel cobalt mercury
  medals: gold silver bronze
  rainbow: red orange yellow green blue violet
  flags: red blue green yellow black white
  car paints: red blue gold silver black white green
  crayons: gold silver copper red green blue pink
  nail polish: pink purple violet orange blue bronze
  orchard: apple orange pear plum cherry
  juices: apple pear cherry lemon orange
  """
