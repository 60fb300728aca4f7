// Records which items appear in which contexts, so that either can be looked up from the other.

// Items and contexts are numbered in the order of their names. So comparing two ids compares their
// names, and nothing that's worked out from ids depends on the order of the input.
pub type ItemId = index of Incidence.items
pub type ContextId = index of Incidence.contexts

// Both lists of ids are sorted, and have no repeats.
pub data Item { name: Text, contexts: List<ContextId> }
pub data Context { name: Text, items: List<ItemId> }

// Every context has at least two items.
pub type Incidence { pub readonly items: List<Item>, pub readonly contexts: List<Context> }

pub fn Incidence.find_item(self, name: Str) -> ItemId? {
  at = @items.partition_point(item => item.name < name)
  if at < @items.size and @items[at].name == name { ItemId(at) } else { none }
}

pub spec fn Incidence.appears(self, item: ItemId, context: ContextId) -> Bool {
  Int(context) < @contexts.size and @contexts[context].items.has(item)
}

pub fn Incidence.lists(self, context: ContextId, item: ItemId) -> Bool {
  claim if result { @appears(item, context) }

  items = @contexts[context].items
  items.get(items.partition_point(other => other < item)) == item
}

// Collects appearances in any order. Each context lists its items by their positions in `names`.
pub type Builder { names: Map<Text, Bool> = Map(), contexts: Map<Text, List<Int>> = Map() }

pub fn Builder.new() -> Builder { Builder {} }

pub fn Builder.add(edit self, item: Str, context: Str) {
  position = @names.position_or_insert(item, true)
  @contexts.get_or_insert(context, []).push(position)
}

pub fn Builder.finish(take self) -> Incidence {
  var incidence = Incidence { items: [], contexts: [] }, ids = List.filled(@names.size, ItemId(0))
  for position in in_key_order(@names) {
    ids[position] = ItemId(incidence.items.size)
    incidence.items.push(Item { name: @names.key_at(position), contexts: [] })
  }

  for position in in_key_order(@contexts) {
    var items = @contexts.value_at(position).map(at => ids[at])
    items.sort()
    items.dedup()

    // A context with one item relates it to nothing, and would only dilute its other contexts.
    if items.size < 2 { continue }
    for item in items {
      incidence.items[item].contexts.push(ContextId(incidence.contexts.size))
    }

    incidence.contexts.push(Context { name: @contexts.key_at(position), items })
  }

  incidence
}

// Returns the positions of a map's entries, sorted by their keys.
fn in_key_order<V: Any>(map: Map<Text, V>) -> List<Int> {
  var positions = List.filled_by(map.size, position => position)
  positions.sort_by(position => map.key_at(position)[..])
  positions
}
