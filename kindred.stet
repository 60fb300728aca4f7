// Grows a few seed items into the category that they suggest, working from the lists and other
// contexts that items share.

pub module

import ./incidence { Builder, Incidence }

// A list, a table's column, a phrase such as "an alloy of _", or anywhere else that items appear.
pub data Context { name: Text, items: List<Text> }

// Which items appear in which contexts. It never changes, and its copies share their memory.
// Names are compared exactly. An item counts once in a context however often it's repeated, and
// contexts with the same name are one context.
pub type Corpus { incidence: Frozen<Incidence> }

pub fn Corpus.of(contexts: [Context]) -> Corpus {
  var builder = Builder()
  for context in contexts {
    for item in context.items { builder.add(item, context.name) }
  }

  Corpus { incidence: Frozen.of(builder.finish()) }
}

// Makes a corpus from (item, context) pairs.
pub fn Corpus.of_pairs(pairs: [(Str, Str)]) -> Corpus {
  var builder = Builder()
  for (item, context) in pairs { builder.add(item, context) }
  Corpus { incidence: Frozen.of(builder.finish()) }
}

pub fn Corpus.has_item(self, item: Str) -> Bool { @incidence.find_item(item) is not none }
